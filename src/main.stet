// slips: files quotations under a word's senses, while editors split and merge those senses.
import cli
import error
import io
import printf
import settings
import system
import ./citation
import ./criteria { Test }
import ./entry { Entry }
import ./folder
import ./ids { SenseId }
import ./options { Command, Options }
import ./refusal { Refusal }
import ./report
import ./senses { Draft, Gloss, Number, Round, Stamp, Successor }

// No command writes in any other way, so each takes its turn and is all or nothing.
claim never uses files except [files.read, folder.create, folder.change]

fn main() -> u8 {
  options = cli.read<Options>("slips", reject_repeats: true) catch e { return cli.report(e) }
  lines = run(options) catch e {
    return complain(
      if e is Refusal(_) | folder.Problem(:no_such_word(_) | :word_exists(_)) { 1 } else { 2 },
      "{e}",
    )
  }

  // Nothing is printed until the change is saved, so a slow terminal holds nobody else up.
  io.with_stdout(
    add => for line in lines { add("{printf.replace_control_chars(line)}\n") }
  ) catch e {
    return complain(3, "the command was carried out, but its output was lost: {e}")
  }

  0
}

fn complain(exit_code: u8, message: Str) -> u8 {
  io.report(exit_code, "slips: {system.unquoted_line(message)}")
}

// Carries out the command, and returns the lines to print.
fn run(options: Options) -> List<Text> {
  shared = options.folder?.path() else settings.path("SLIPS_FOLDER") else "."
  match options.command {
    :words => folder.words(shared)
    :new(word) => {
      folder.create(shared, word)
      ["started {word}"]
    }
    :show(word) => report.overview(folder.load(shared, word))
    :retired(word) => report.retirements(folder.load(shared, word).senses)
    :list(word, sense) => report.listing(folder.load(shared, word), sense)
    :review(word) => report.spool(folder.load(shared, word))
    :history(word, id) => report.history(folder.load(shared, word), id)
    :define(word, number, gloss) => folder.change(shared, word, (edit entry) => {
      id = entry.define(number, gloss)
      ["defined {report.sense(entry.senses, id)}"]
    })
    :reword(word, id, gloss) => folder.change(shared, word, (edit entry) => {
      entry.reword(id, gloss)
      ["reworded {report.sense(entry.senses, id)}"]
    })
    :renumber(word, changes) => folder.change(shared, word, (edit entry) => {
      entry.renumber(changes.map(change => (change.sense, change.number)))
      changes.map(change => "renumbered {report.sense(entry.senses, change.sense)}")
    })
    :merge(word, merged, merge) => folder.change(shared, word, (edit entry) => {
      into = entry.merge(merged, merge.into.0, merge.into.1, stamp_now(options))
      ["merged {ids.listed(merged)} into {report.sense(entry.senses, into)}"]
    })
    :split(word, id, split) => {
      var drafts = split.into.map(((number, gloss, stated)) => draft(number, gloss, stated))
      if split.rest is some((number, gloss)) {
        drafts.push(Draft { number, gloss, criterion: none })
      }

      change_or_try(shared, word, split.dry_run, (edit entry) => {
        filed = entry.quotations_in(:sense(id))
        entry.split(id, drafts, stamp_now(options), has_rest: split.rest is not none)
        report.retirement(entry.senses, id)
          + filed.map(quotation => report.whereabouts(entry, quotation))
      })
    }
    :refine(word, id, refine) => {
      successors = refine.tests.map(((sense, stated)) => Successor {
        sense,
        criterion: parse_test("{sense}", stated),
      })

      change_or_try(shared, word, refine.dry_run, (edit entry) => {
        waiting =
          entry.quotations_in(:review).filter(each => entry.quotation(each).waits_on() == id)
        round = entry.refine(id, Round { successors, rest: refine.rest, stamp: stamp_now(options) })
        ["refined {id}: round {round}"] + report.outcomes(entry, waiting)
      })
    }
    :add(word, file, add) => {
      // The input is read before taking a turn, since it may be slow to come.
      citations = citation.parse_lines(io.reader_or_stdin(file?.path()).read_all())
      folder.change(shared, word, (edit entry) => {
        added = entry.add(citations, add.size, stamp_now(options))
        ["added {report.quotations(added)}, and skipped {citations.size - added} already there"]
      })
    }
    :take_batch(word, wanted) => folder.change(shared, word, (edit entry) => {
      stamp = stamp_now(options)
      batch = if wanted.review is some(size) {
        entry.take_review(size, stamp)
      } else {
        entry.take_batch(stamp)
      }

      report.sheet(entry, batch)
    })
    :sheet(word, batch) => report.sheet(folder.load(shared, word), batch)
    :file(word, batch, filings) => folder.change(shared, word, (edit entry) => {
      entry.file(batch, filings, stamp_now(options))
      filings.map(filing => report.whereabouts(entry, filing.quotation))
    })
    :release(word, batch) => folder.change(shared, word, (edit entry) => {
      left = entry.quotations_in(:batch(batch))
      place = entry.release(batch, stamp_now(options))
      ["what was left of {batch} is now in {report.place_name(place)}"]
        + entry.filed_among(left).map(quotation => report.whereabouts(entry, quotation))
    })
    :recall(word, id) => folder.change(shared, word, (edit entry) => {
      entry.recall(id, stamp_now(options))
      [report.whereabouts(entry, id)]
    })
    :redate(word, id, date) => folder.change(shared, word, (edit entry) => {
      entry.redate(id, date.years, stamp_now(options))
      report.correction(entry, id)
    })
  }
}

// A dry run makes the change to a copy of the entry, which isn't saved.
fn change_or_try<E>(
  shared: Path,
  word: Str,
  is_dry_run: Bool,
  apply: readonly fn(edit Entry) -> List<Text> fails E,
) -> List<Text> {
  if not is_dry_run { return folder.change(shared, word, apply) }
  var trial = folder.load(shared, word)
  apply(edit trial) + ["This was a dry run, so nothing has changed."]
}

fn draft(number: Number, gloss: Gloss, stated: Str) -> Draft {
  if stated.is_blank() { return Draft { number, gloss, criterion: none } }
  Draft { number, gloss, criterion: parse_test(number, stated) }
}

fn parse_test(successor: Str, stated: Str) -> Test {
  criteria.parse(stated) catch e {
    fail error.other(
      "the test for {successor}, at column {e.column}: {system.unquoted_line(e.message)}"
    )
  }
}

fn stamp_now(options: Options) -> Stamp {
  if options.by is some(name) { return Stamp { by: name, at: Clock.now() } }
  if Env.get("USER") is some(user) and not user.is_blank() {
    return Stamp { by: "{user}", at: Clock.now() }
  }

  fail error.other("say who you are, with --by NAME or in $USER")
}
