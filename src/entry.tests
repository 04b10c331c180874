// Compares an Entry with a model, over long random runs. The model has no records of retirement to
// follow. It logs the editors' revisions, and plays them all over each filing.
import random
import ./criteria
import ./report
import ./routing { Pick, Trial }
import ./samples { Rule, Slip }
import ./senses { Successor }

type Revision = merged(List<Int>, into: Int) | split(Int, rounds: List<Tests>)
data Tests { parts: List<(Int, Rule)>, rest: Int? }
data Wait { split: Int, rounds_tried: List<Int> }
data Sheet { batch: Int, numbers: Map<Text, Int>, is_review: Bool }

type Model {
  slips: List<Slip> = [],
  lines: List<Citation> = [],  // every quotation, with each date that it has had
  places: List<Text> = [],
  moved_at: List<Int> = [],
  filed_under: List<Int?> = [],  // the sense that a reader meant, unless it's been recalled since
  waits: List<Wait?> = [],
  deeds: List<List<Text>> = [],  // who did what to each quotation
  now: Int = 0,
  numbers: Map<Text, Int> = Map(),  // of the live senses
  sense_count: Int = 0,
  batch_count: Int = 0,
  waiting: List<Int> = [],
  sheets: Map<Text, Sheet> = Map(),  // by reader
  log: List<Revision> = [],
}

fn Model.move(edit self, quotation: Int, place: Str) {
  @places[quotation] = place
  @moved_at[quotation] = @now
}

fn Model.put(edit self, quotation: Int, start: Int) {
  var sense = start
  for revision in @log {
    if revision is :merged(merged, into) and merged.has(sense) { sense = into }
    if revision is :split(whole, rounds) and whole == sense {
      var rounds_tried = List<Int>()
      sense = successor_for(@slips[quotation], rounds, edit rounds_tried) else {
        @move(quotation, "review")
        @waits[quotation] = Wait { split: whole, rounds_tried }
        return
      }
    }
  }

  @move(quotation, "sense {sense}")
  @waits[quotation] = none
}

fn successor_for(slip: Slip, rounds: [Tests], edit tried: List<Int>) -> Int? {
  for at, round in rounds {
    tried.push(at + 1)
    passing = round.parts.filter(part => part.1.must_pass(slip))
    doubts = round.parts.count(part => part.1.may_pass(slip)) - passing.size
    if passing.size == 1 and doubts == 0 { return passing[0].0 }
    if doubts > 0 and passing.size < 2 { return none }

    so_far = rounds[..at + 1].flat_map(each => each.parts)
    if round.rest is not none and not so_far.any(part => part.1.may_pass(slip)) {
      return round.rest
    }
  }

  none
}

// Plays the reader's filing again from the start, as if it had only just come in.
fn Model.put_again(edit self, quotation: Int) {
  turn = @moved_at[quotation]
  @put(quotation, @filed_under[quotation] else return)
  if @places[quotation] == "review" { @moved_at[quotation] = turn }
}

fn Model.send_to_review(edit self, quotation: Int) {
  @move(quotation, "review")
  @filed_under[quotation] = none
  @waits[quotation] = none
}

fn Model.at(self, place: Str) -> List<Int> {
  List.filled_by(@places.size, at => Int(at)).filter(at => @places[at] == place)
}

fn Model.revise(edit self, revision: Revision, retired: [Int]) {
  @log.push(revision)
  @numbers.retain((_, sense) => not retired.has(sense))
  for sense in retired {
    for quotation in @at("sense {sense}") { @put(quotation, sense) }
  }
}

// Gives a new sense the lowest free number, so that numbers are often used again.
fn Model.new_sense(edit self) -> Text {
  var number = 1
  while @numbers.has("{number}") { number += 1 }
  @numbers["{number}"] = @sense_count
  @sense_count += 1
  "{number}"
}

type Action =
  | define
  | add
  | take_batch
  | take_review
  | file
  | release
  | recall
  | renumber
  | reword
  | merge
  | split
  | refine
  | redate
  | redate_past_split

type Run { entry: Entry, model: Model, rng: random.Rng }

fn Run.step(edit self, action: Action, stamp: Stamp) {
  var live = @model.numbers.values()
  @rng.shuffle(edit live)
  match action {
    :define => _ = @entry.define(@model.new_sense(), "gloss")
    :add => @add(stamp)
    :take_batch => @take_batch(stamp)
    :take_review => @take_review(stamp)
    :file => @file(stamp)
    :release => @release(stamp)
    :recall => if @model.places.find_where(place => place.starts_with("sense")) is some(at) {
      @entry.recall(QuotationId(at), stamp)
      @model.send_to_review(at)
      @model.deeds[at].push("{stamp.by} recalled")
    }
    :renumber => {
      numbers = @model.numbers.keys()
      @entry.renumber(List.filled_by(live.size, at => (SenseId(live[at]), Number(numbers[at]))))
      for at, number in numbers { @model.numbers[number] = live[at] }
    }
    :reword => if live.first() is some(sense) { @entry.reword(SenseId(sense), "other") }
    :merge => if live.size >= 2 {
      merged = live.first_items(2 + @rng.below(2))
      @model.revise(:merged(merged, @model.sense_count), merged)
      _ = @entry.merge(merged.map(sense => SenseId(sense)), @model.new_sense(), "gloss", stamp)
    }
    :split => {
      // It's likely to be one that has quotations.
      in_use = live.first_where(sense => @rng.below(2) == 0 and @model.places.has("sense {sense}"))
      if (in_use else live.first()) is some(sense) { @split(sense, stamp) }
    }
    :refine => @refine(stamp)
    :redate => @redate(List.filled_by(@model.slips.size, at => Int(at)), stamp)
    :redate_past_split => @redate(@entry.filed_past_split(), stamp)
  }
}

fn Run.add(edit self, stamp: Stamp) {
  (count, size) = (1 + @rng.below(5), 1 + @rng.below(4))
  var citations = copy @model.lines  // These are repeats.
  for at in 0..count {
    if at % size == 0 {
      @model.waiting.push(@model.batch_count)
      @model.batch_count += 1
    }

    slip = Slip.draw(edit @rng, @model.slips.size)
    citations.push(slip.citation())
    @model.slips.push(slip)
    @model.lines.push(slip.citation())
    @model.places.push("batch {@model.batch_count - 1}")
    @model.moved_at.push(@model.now)
    @model.filed_under.push(none)
    @model.waits.push(none)
    @model.deeds.push(["{stamp.by} added"])
  }

  expect @entry.add(citations + citations, size, stamp) == count
}

fn Run.take_batch(edit self, stamp: Stamp) {
  if not @model.sheets.has(stamp.by) {
    if @model.waiting.is_empty() {
      expect @entry.take_batch(stamp) fails Refusal.nothing_waiting
      return
    }

    batch = @model.waiting.remove(0)
    @model.sheets[stamp.by] = Sheet { batch, numbers: @model.numbers, is_review: false }
    for quotation in @model.at("batch {batch}") { @model.deeds[quotation].push("{stamp.by} took") }
  }

  expect Int(@entry.take_batch(stamp)) == @model.sheets[stamp.by].batch
}

fn Run.take_review(edit self, stamp: Stamp) {
  size = [1, 2, 1000][@rng.below(3)]
  if not @model.sheets.has(stamp.by) {
    spool = @model.at("review").sorted_by(quotation => @model.moved_at[quotation])
    if spool.is_empty() {
      expect @entry.take_review(size, stamp) fails Refusal.spool_is_empty
      return
    }

    for quotation in spool.first_items(size) {
      @model.move(quotation, "batch {@model.batch_count}")
      @model.deeds[quotation].push("{stamp.by} took")
    }

    @model.sheets[stamp.by] = Sheet {
      batch: @model.batch_count,
      numbers: @model.numbers,
      is_review: true,
    }

    @model.batch_count += 1
  }

  expect Int(@entry.take_review(size, stamp)) == @model.sheets[stamp.by].batch
}

fn Run.file(edit self, stamp: Stamp) {
  sheet = copy @model.sheets.get(stamp.by) else return
  numbers = sheet.numbers.keys()

  // The sheet that the reader sees has just these numbers, each beside its sense.
  printed = report.sheet(@entry, BatchId(sheet.batch))
    .filter(line => line.contains(" [s") and not line.starts_with("  ["))
  expect printed.map(line => copy line.trim().cut(']').0).sorted()
    == sheet.numbers.map((number, sense) => "{number} [s{sense + 1}").sorted()

  var filings = List<Filing>()
  for quotation in @model.at("batch {sheet.batch}").first_items(2) {
    pick = @rng.below(numbers.size + 1)
    choice: Choice = if numbers.get(pick) is some(number) {
      @model.put(quotation, sheet.numbers[number])
      @model.filed_under[quotation] = sheet.numbers[number]
      if @rng.below(4) == 0 { :sense(SenseId(sheet.numbers[number])) } else { :number(number) }
    } else {
      @model.send_to_review(quotation)
      :review
    }

    @model.deeds[quotation].push("{stamp.by} filed")
    filings.push(Filing { quotation: QuotationId(quotation), choice })
  }

  // A reader may send them again, with more of them the second time.
  @entry.file(BatchId(sheet.batch), filings.first_items(@rng.below(3)), stamp)
  @entry.file(BatchId(sheet.batch), filings, stamp)
  if @model.at("batch {sheet.batch}").is_empty() { _ = @model.sheets.swap_remove(stamp.by) }
}

fn Run.release(edit self, stamp: Stamp) {
  sheet = @model.sheets.swap_remove(stamp.by) else return
  _ = @entry.release(BatchId(sheet.batch), stamp)
  for quotation in @model.at("batch {sheet.batch}") {
    @model.move(quotation, if sheet.is_review { "review" } else { "batch {@model.batch_count}" })
    @model.deeds[quotation].push("{stamp.by} released")
    if sheet.is_review { @model.put_again(quotation) }
  }

  if not sheet.is_review {
    @model.waiting.push(@model.batch_count)
    @model.batch_count += 1
  }
}

fn Run.split(edit self, sense: Int, stamp: Stamp) {
  var rules = List<Rule>()
  for _ in 0..2 + @rng.below(2) {
    rules.push(if @rng.below(5) == 0 { Rule.untested() } else { Rule.draw(edit @rng) })
  }

  has_rest = @rng.below(5) == 0
  if has_rest { rules[rules.size - 1] = Rule.untested() }

  parts = List.filled_by(rules.size, at => (@model.sense_count + at, rules[at]))
  rest = if has_rest { parts[parts.size - 1].0 } else { none }
  @model.revise(:split(sense, [Tests { parts, rest }]), [sense])
  drafts = rules.map(rule => Draft {
    number: @model.new_sense(),
    gloss: "gloss",
    criterion: if rule.stated().is_empty() { none } else { criteria.parse(rule.stated()) },
  })

  @entry.split(SenseId(sense), drafts, stamp, has_rest)
}

fn Run.refine(edit self, stamp: Stamp) {
  var splits = @model.log.filter_map(each => if each is :split(whole, _) { whole } else { none })
  splits.extend(@model.waits.filter_map(wait => wait?.split))  // These are the likeliest.
  if splits.is_empty() { return }
  sense = splits[@rng.below(splits.size)]

  for edit revision in @model.log {
    if edit revision is :split(whole, rounds) and whole == sense {
      var direct = rounds[0].parts.map(part => part.0), parts = List<(Int, Rule)>()
      @rng.shuffle(edit direct)
      has_rest = @rng.below(3) == 0 and rounds.all(round => round.rest is none)
      for successor in direct.first_items(@rng.below(3) + if has_rest { 0 } else { 1 }) {
        parts.push((successor, Rule.draw(edit @rng)))
      }

      rest = if has_rest { direct[@rng.below(direct.size)] } else { none }
      successors = parts.map(((id, rule)) => Successor {
        sense: SenseId(id),
        criterion: criteria.parse(rule.stated()),
      })

      rounds.push(Tests { parts, rest })
      round = Round { successors, rest: rest.map(id => SenseId(id)), stamp }
      expect @entry.refine(SenseId(sense), round) == rounds.size
    }
  }

  // Each filing ends where it would have if it had come later, unless a reader has it now.
  for quotation in 0..@model.places.size {
    if not @model.places[quotation].starts_with("batch") { @model.put_again(quotation) }
  }
}

// The filed quotations that have passed a split. This only aims a run, and the model doesn't see
// it.
fn Entry.filed_past_split(self) -> List<Int> {
  List
    .filled_by(@quotations.size, at => Int(at))
    .filter(
      at => @quotations[at].place is :sense(_)
        and @quotations[at].history.any(event => event.step is :routed(:picked(_, _)))
    )
}

fn Run.redate(edit self, among: [Int], stamp: Stamp) {
  if among.is_empty() { return }
  quotation = among[@rng.below(among.size)]
  from = @model.slips[quotation].citation().date
  @model.slips[quotation].redate(edit @rng)
  to = @model.slips[quotation].citation().date
  @entry.redate(QuotationId(quotation), to, stamp)
  if to == from { return }
  @model.lines.push(@model.slips[quotation].citation())

  // Its filing ends where it would have if it had always had this date, unless a reader has it now.
  @model.deeds[quotation].push("{stamp.by} {redating(from, to)}")
  place = @model.places[quotation]
  if place == "review" { @model.put_again(quotation) }
  if place.starts_with("sense") {
    @model.put(quotation, @model.filed_under[quotation] else panic("a reader filed it"))
  }
}

fn redating(from: Years?, to: Years?) -> Text {
  "redated from {citation.date_text(from)} to {citation.date_text(to)}"
}

fn Entry.places(self) -> List<Text> {
  @quotations.map(quotation => match quotation.place {
    :sense(id) => "sense {Int(id)}"
    :batch(id) => "batch {Int(id)}"
    :review => "review"
  })
}

// What the history says that the quotation waits on, with each round that it has verdicts for.
// Those may begin again after a correction.
fn wait(quotation: Quotation) -> Wait? {
  split = try quotation.waits_on()
  filed = try quotation.history.find_last_where(event => event.step is :filed(_, _, _))
  var rounds_tried = List<Int>(), is_redated = false
  for event in quotation.history[filed..] {
    if event.step is :redated(_, _) { is_redated = true }
    (:routed(hop) | :routed_from_spool(hop)) = event.step else continue
    :undecided(from, trials) = hop else continue
    if from != split { continue }

    rounds = trials.map(trial => trial.round)
    if is_redated and rounds[0] == 1 { rounds_tried.clear() }
    rounds_tried.extend(rounds)
    is_redated = false
  }

  Wait { split: Int(split), rounds_tried }
}

fn deed(event: Event) -> Text? {
  verb = match event.step {
    :added(_) => "added"
    :taken(_) => "took"
    :filed(_, _, _) => "filed"
    :released(_) => "released"
    :recalled(_) => "recalled"
    :redated(from, to) => redating(from, to)
    :routed(_) | :routed_from_spool(_) => return none
  }

  "{event.stamp.by} {verb}"
}

// A long run that favors these keeps the spool busy.
const refining: List<Action> = [:file, :file, :split, :refine, :refine, :take_review, :release]

// One that favors these corrects many quotations that have met a split. Few of those are filed, so
// some corrections are aimed at them.
const correcting: List<Action> = [
  :file,
  :split,
  :redate,
  :redate,
  :redate,
  :redate_past_split,
  :take_review,
  :release,
]

fn checked_run(seed: Int, favored: [Action] = [], steps: Int = 120) -> Entry {
  var run = Run { entry: Entry("bank"), model: Model {}, rng: random.new(seed) }
  unaimed = Action.all.filter(action => action is not :redate_past_split)
  actions: List<Action> = unaimed + [:take_batch, :file, :file, :file, :merge] + favored + favored
  for now in 0..steps {
    run.model.now = now
    action = actions[run.rng.below(actions.size)]
    run.step(action, Stamp { by: "reader {run.rng.below(3)}", at: Moment.epoch() + 1ms * now })

    senses = run.entry.senses
    expect run.entry.places() == run.model.places
    expect run.entry.quotations.map(each => wait(each)) == run.model.waits
    expect senses.live().size == run.model.numbers.size
    expect run.model.numbers.all((number, sense) => senses.all[sense].number == number)
  }

  expect run.entry.quotations.map(each => each.history.filter_map(event => deed(event)))
    == run.model.deeds
  expect run.entry.quotations.map(each => each.citation)
    == run.model.slips.map(slip => slip.citation())
  expect json.decode_saved<Entry>(json.encode(run.entry)) == run.entry
  run.entry
}

test "three readers and their editors leave each quotation where the model does" (seed: Int) {
  _ = checked_run(seed)
}

test "editors who keep refining their splits leave each quotation where the model does" (
  seed: Int,
) {
  _ = checked_run(seed, refining, steps: 600)
}

test "people who keep correcting dates leave each quotation where the model does" (seed: Int) {
  _ = checked_run(seed, correcting, steps: 600)
}

test "the random runs often follow a merge, pass a split and stop at one" {
  var merged = 0, picked = 0, undecided = 0
  for seed in 0..20 {
    for event in checked_run(seed).quotations.flat_map(quotation => quotation.history) {
      match event.step {
        :routed(:merged(_, _)) => merged += 1
        :routed(:picked(_, Pick { round: 1, is_rest: false, .. })) => picked += 1
        :routed(:undecided(_, [Trial { round: 1, .. }])) => undecided += 1
        else => {}
      }
    }
  }

  expect merged >= 20 and picked >= 20 and undecided >= 20
}

test "the refining runs often file a quotation, keep it waiting or pass it to a rest" {
  var by_test = 0, as_rest = 0, waiting = 0, on_release = 0
  for seed in 0..20 {
    for quotation in checked_run(seed, refining, steps: 600).quotations {
      for at, event in quotation.history {
        :routed_from_spool(hop) = event.step else continue
        if quotation.history[at - 1].step is :released(_) { on_release += 1 }
        match hop {
          :picked(_, pick) if pick.is_rest => as_rest += 1
          :picked(_, pick) if pick.round > 1 => by_test += 1
          :undecided(_, [.., last]) if last.round > 1 => waiting += 1
          else => {}
        }
      }
    }
  }

  expect by_test >= 20 and as_rest >= 20 and waiting >= 20 and on_release >= 20
}

test "the correcting runs often route a quotation from a sense, the spool or a released batch" {
  var from_sense = 0, from_spool = 0, on_release = 0
  for seed in 0..40 {
    for quotation in checked_run(seed, correcting, steps: 600).quotations {
      for at, event in quotation.history {
        if event.step is not :redated(_, _) { continue }
        match quotation.history[at + 1..].filter(next => next.step is not :redated(_, _)) {
          [next, ..] if next.stamp == event.stamp => if next.step is :routed(_) {
            from_sense += 1
          } else {
            from_spool += 1
          }
          [next, last, ..] if next.step is :released(_) and next.stamp == last.stamp =>
            on_release += 1
          else => {}
        }
      }
    }
  }

  expect from_sense >= 40 and from_spool >= 40 and on_release >= 40
}
