// Compares an Entry with a model, over long random runs. The model has no records of retirement to
// follow. It logs the editors' revisions, and plays them all over each filing.
import random
import ./criteria
import ./report
import ./samples { Rule, Slip }

type Revision = merged(List<Int>, into: Int) | split(Int, List<(Int, Rule)>)
data Sheet { batch: Int, numbers: Map<Text, Int>, is_review: Bool }

type Model {
  slips: List<Slip> = [],
  places: List<Text> = [],
  moved_at: List<Int> = [],
  deeds: List<List<Text>> = [],  // who did what to each quotation
  now: Int = 0,
  numbers: Map<Text, Int> = Map(),  // of the live senses
  sense_count: Int = 0,
  batch_count: Int = 0,
  waiting: List<Int> = [],
  sheets: Map<Text, Sheet> = Map(),  // by reader
  log: List<Revision> = [],
}

fn Model.move(edit self, quotation: Int, place: Str) {
  @places[quotation] = place
  @moved_at[quotation] = @now
}

fn Model.put(edit self, quotation: Int, start: Int) {
  var sense = start
  for revision in @log {
    if revision is :merged(merged, into) and merged.has(sense) { sense = into }
    if revision is :split(whole, parts) and whole == sense {
      possible = parts.filter(part => part.1.may_pass(@slips[quotation]))
      if possible.size != 1 or not possible[0].1.must_pass(@slips[quotation]) {
        @move(quotation, "review")
        return
      }

      sense = possible[0].0
    }
  }

  @move(quotation, "sense {sense}")
}

fn Model.at(self, place: Str) -> List<Int> {
  List.filled_by(@places.size, at => Int(at)).filter(at => @places[at] == place)
}

fn Model.revise(edit self, revision: Revision, retired: [Int]) {
  @log.push(revision)
  @numbers.retain((_, sense) => not retired.has(sense))
  for sense in retired {
    for quotation in @at("sense {sense}") { @put(quotation, sense) }
  }
}

// Gives a new sense the lowest free number, so that numbers are often used again.
fn Model.new_sense(edit self) -> Text {
  var number = 1
  while @numbers.has("{number}") { number += 1 }
  @numbers["{number}"] = @sense_count
  @sense_count += 1
  "{number}"
}

type Action =
  | define
  | add
  | take_batch
  | take_review
  | file
  | release
  | recall
  | renumber
  | reword
  | merge
  | split

type Run { entry: Entry, model: Model, rng: random.Rng }

fn Run.step(edit self, action: Action, stamp: Stamp) {
  var live = @model.numbers.values()
  @rng.shuffle(edit live)
  match action {
    :define => _ = @entry.define(@model.new_sense(), "gloss")
    :add => @add(stamp)
    :take_batch => @take_batch(stamp)
    :take_review => @take_review(stamp)
    :file => @file(stamp)
    :release => @release(stamp)
    :recall => if @model.places.find_where(place => place.starts_with("sense")) is some(at) {
      @entry.recall(QuotationId(at), stamp)
      @model.move(at, "review")
      @model.deeds[at].push("{stamp.by} recalled")
    }
    :renumber => {
      numbers = @model.numbers.keys()
      @entry.renumber(List.filled_by(live.size, at => (SenseId(live[at]), Number(numbers[at]))))
      for at, number in numbers { @model.numbers[number] = live[at] }
    }
    :reword => if live.first() is some(sense) { @entry.reword(SenseId(sense), "other") }
    :merge => if live.size >= 2 {
      merged = live.first_items(2 + @rng.below(2))
      @model.revise(:merged(merged, @model.sense_count), merged)
      _ = @entry.merge(merged.map(sense => SenseId(sense)), @model.new_sense(), "gloss", stamp)
    }
    :split => if live.first() is some(sense) { @split(sense, stamp) }
  }
}

fn Run.add(edit self, stamp: Stamp) {
  (count, size) = (1 + @rng.below(5), 1 + @rng.below(4))
  var citations = @model.slips.last_items(1).map(slip => slip.citation())  // This is a repeat.
  for at in 0..count {
    if at % size == 0 {
      @model.waiting.push(@model.batch_count)
      @model.batch_count += 1
    }

    slip = Slip.draw(edit @rng, @model.slips.size)
    citations.push(slip.citation())
    @model.slips.push(slip)
    @model.places.push("batch {@model.batch_count - 1}")
    @model.moved_at.push(@model.now)
    @model.deeds.push(["{stamp.by} added"])
  }

  expect @entry.add(citations + citations, size, stamp) == count
}

fn Run.take_batch(edit self, stamp: Stamp) {
  if not @model.sheets.has(stamp.by) {
    if @model.waiting.is_empty() {
      expect @entry.take_batch(stamp) fails Refusal.nothing_waiting
      return
    }

    batch = @model.waiting.remove(0)
    @model.sheets[stamp.by] = Sheet { batch, numbers: @model.numbers, is_review: false }
    for quotation in @model.at("batch {batch}") { @model.deeds[quotation].push("{stamp.by} took") }
  }

  expect Int(@entry.take_batch(stamp)) == @model.sheets[stamp.by].batch
}

fn Run.take_review(edit self, stamp: Stamp) {
  size = [1, 2, 1000][@rng.below(3)]
  if not @model.sheets.has(stamp.by) {
    spool = @model.at("review").sorted_by(quotation => @model.moved_at[quotation])
    if spool.is_empty() {
      expect @entry.take_review(size, stamp) fails Refusal.spool_is_empty
      return
    }

    for quotation in spool.first_items(size) {
      @model.move(quotation, "batch {@model.batch_count}")
      @model.deeds[quotation].push("{stamp.by} took")
    }

    @model.sheets[stamp.by] = Sheet {
      batch: @model.batch_count,
      numbers: @model.numbers,
      is_review: true,
    }

    @model.batch_count += 1
  }

  expect Int(@entry.take_review(size, stamp)) == @model.sheets[stamp.by].batch
}

fn Run.file(edit self, stamp: Stamp) {
  sheet = copy @model.sheets.get(stamp.by) else return
  numbers = sheet.numbers.keys()

  // The sheet that the reader sees has just these numbers, each beside its sense.
  printed = report.sheet(@entry, BatchId(sheet.batch))
    .filter(line => line.contains(" [s") and not line.starts_with("  ["))
  expect printed.map(line => copy line.trim().cut(']').0).sorted()
    == sheet.numbers.map((number, sense) => "{number} [s{sense + 1}").sorted()

  var filings = List<Filing>()
  for quotation in @model.at("batch {sheet.batch}").first_items(2) {
    pick = @rng.below(numbers.size + 1)
    choice: Choice = if numbers.get(pick) is some(number) {
      @model.put(quotation, sheet.numbers[number])
      if @rng.below(4) == 0 { :sense(SenseId(sheet.numbers[number])) } else { :number(number) }
    } else {
      @model.move(quotation, "review")
      :review
    }

    @model.deeds[quotation].push("{stamp.by} filed")
    filings.push(Filing { quotation: QuotationId(quotation), choice })
  }

  // A reader may send them again, with more of them the second time.
  @entry.file(BatchId(sheet.batch), filings.first_items(@rng.below(3)), stamp)
  @entry.file(BatchId(sheet.batch), filings, stamp)
  if @model.at("batch {sheet.batch}").is_empty() { _ = @model.sheets.swap_remove(stamp.by) }
}

fn Run.release(edit self, stamp: Stamp) {
  sheet = @model.sheets.swap_remove(stamp.by) else return
  _ = @entry.release(BatchId(sheet.batch), stamp)
  for quotation in @model.at("batch {sheet.batch}") {
    @model.move(quotation, if sheet.is_review { "review" } else { "batch {@model.batch_count}" })
    @model.deeds[quotation].push("{stamp.by} released")
  }

  if not sheet.is_review {
    @model.waiting.push(@model.batch_count)
    @model.batch_count += 1
  }
}

fn Run.split(edit self, sense: Int, stamp: Stamp) {
  var rules = List<Rule>()
  for _ in 0..2 + @rng.below(2) {
    rules.push(if @rng.below(5) == 0 { Rule.untested() } else { Rule.draw(edit @rng) })
  }

  parts = List.filled_by(rules.size, at => (@model.sense_count + at, rules[at]))
  @model.revise(:split(sense, parts), [sense])
  drafts = rules.map(rule => Draft {
    number: @model.new_sense(),
    gloss: "gloss",
    criterion: if rule.stated().is_empty() { none } else { criteria.parse(rule.stated()) },
  })

  @entry.split(SenseId(sense), drafts, stamp)
}

fn Entry.places(self) -> List<Text> {
  @quotations.map(quotation => match quotation.place {
    :sense(id) => "sense {Int(id)}"
    :batch(id) => "batch {Int(id)}"
    :review => "review"
  })
}

fn deed(event: Event) -> Text? {
  verb = match event.step {
    :added(_) => "added"
    :taken(_) => "took"
    :filed(_, _, _) => "filed"
    :released(_) => "released"
    :recalled(_) => "recalled"
    :redirected(_) => return none
  }

  "{event.stamp.by} {verb}"
}

fn checked_run(seed: Int) -> Entry {
  var run = Run { entry: Entry("bank"), model: Model {}, rng: random.new(seed) }
  actions: List<Action> = Action.all + [:take_batch, :file, :file, :file, :merge]
  for now in 0..120 {
    run.model.now = now
    action = actions[run.rng.below(actions.size)]
    run.step(action, Stamp { by: "reader {run.rng.below(3)}", at: Moment.epoch() + 1ms * now })

    senses = run.entry.senses
    expect run.entry.places() == run.model.places
    expect senses.live().size == run.model.numbers.size
    expect run.model.numbers.all((number, sense) => senses.all[sense].number == number)
  }

  expect run.entry.quotations.map(each => each.history.filter_map(event => deed(event)))
    == run.model.deeds
  expect json.decode_saved<Entry>(json.encode(run.entry)) == run.entry
  run.entry
}

test "three readers and their editors leave each quotation where the model does" (seed: Int) {
  _ = checked_run(seed)
}

test "those runs often follow a merge, pass a split and stop at one" {
  var merged = 0, picked = 0, undecided = 0
  for seed in 0..20 {
    for event in checked_run(seed).quotations.flat_map(quotation => quotation.history) {
      match event.step {
        :redirected(:merged(_, _)) => merged += 1
        :redirected(:picked(_, _)) => picked += 1
        :redirected(:undecided(_, _)) => undecided += 1
        else => {}
      }
    }
  }

  expect merged >= 20 and picked >= 20 and undecided >= 20
}
