// Compares an Entry with a model, over long random runs. The model has no records of retirement to
// follow. It logs the editors' revisions, and plays them all over each filing.
import random
import ./citation { Years }
import ./criteria

type Age = early | late | undated
data Slip { has_river: Bool, has_money: Bool, age: Age }

table Rule | stated: Str {
  untested | ""
  river    | "river"
  money    | "money"
  dry      | "not river"
  modern   | "since:1800"
}

type Revision = merged(List<Int>, into: Int) | split(Int, List<(Int, Rule)>)
data Sheet { batch: Int, numbers: Map<Text, Int>, is_review: Bool }

type Model {
  slips: List<Slip> = [],
  places: List<Text> = [],
  numbers: Map<Text, Int> = Map(),  // of the live senses
  sense_count: Int = 0,
  batch_count: Int = 0,
  waiting: List<Int> = [],
  sheets: Map<Text, Sheet> = Map(),  // by reader
  log: List<Revision> = [],
}

fn must_pass(rule: Rule, slip: Slip) -> Bool {
  match rule {
    :untested => false
    :river => slip.has_river
    :money => slip.has_money
    :dry => not slip.has_river
    :modern => slip.age is :late
  }
}

fn may_pass(rule: Rule, slip: Slip) -> Bool {
  must_pass(rule, slip) or (rule is :modern and slip.age is :undated)
}

fn Model.put(edit self, quotation: Int, start: Int) {
  var sense = start
  for revision in @log {
    if revision is :merged(merged, into) and merged.has(sense) { sense = into }
    if revision is :split(whole, parts) and whole == sense {
      possible = parts.filter(part => may_pass(part.1, @slips[quotation]))
      if possible.size != 1 or not must_pass(possible[0].1, @slips[quotation]) {
        @places[quotation] = "review"
        return
      }

      sense = possible[0].0
    }
  }

  @places[quotation] = "sense {sense}"
}

fn Model.at(self, place: Str) -> List<Int> {
  List.filled_by(@places.size, at => Int(at)).filter(at => @places[at] == place)
}

fn Model.revise(edit self, revision: Revision, retired: [Int]) {
  @log.push(revision)
  @numbers.retain((_, sense) => not retired.has(sense))
  for sense in retired {
    for quotation in @at("sense {sense}") { @put(quotation, sense) }
  }
}

// Gives a new sense the lowest free number, so that numbers are often used again.
fn Model.new_sense(edit self) -> Text {
  var number = 1
  while @numbers.has("{number}") { number += 1 }
  @numbers["{number}"] = @sense_count
  @sense_count += 1
  "{number}"
}

type Action =
  | define
  | add
  | take_batch
  | take_review
  | file
  | release
  | recall
  | renumber
  | merge
  | split

type Run { entry: Entry, model: Model, rng: random.Rng }

fn Run.step(edit self, action: Action, stamp: Stamp) {
  var live = @model.numbers.values()
  @rng.shuffle(edit live)
  match action {
    :define => _ = @entry.define(@model.new_sense(), "gloss")
    :add => @add(stamp)
    :take_batch => @take_batch(stamp)
    :take_review => @take_review(stamp)
    :file => @file(stamp)
    :release => @release(stamp)
    :recall => if @model.places.find_where(place => place.starts_with("sense")) is some(at) {
      @entry.recall(QuotationId(at), stamp)
      @model.places[at] = "review"
    }
    :renumber => {
      numbers = @model.numbers.keys()
      @entry.renumber(List.filled_by(live.size, at => (SenseId(live[at]), Number(numbers[at]))))
      for at, number in numbers { @model.numbers[number] = live[at] }
    }
    :merge => if live.size >= 2 {
      merged = live.first_items(2 + @rng.below(2))
      @model.revise(:merged(merged, @model.sense_count), merged)
      _ = @entry.merge(merged.map(sense => SenseId(sense)), @model.new_sense(), "gloss", stamp)
    }
    :split => if live.first() is some(sense) { @split(sense, stamp) }
  }
}

fn Run.add(edit self, stamp: Stamp) {
  var citations = List<Citation>()
  for _ in 0..3 {
    slip = Slip {
      has_river: @rng.below(2) == 0,
      has_money: @rng.below(2) == 0,
      age: Age.all[@rng.below(3)],
    }

    year = if slip.age is :early { 1799 } else { 1800 }
    citations.push(Citation {
      date: if slip.age is :undated { none } else { Years { first: year, last: year } },
      source: "book {@model.slips.size}",
      text: "bank {if slip.has_river { "river" } else { "" }} {if slip.has_money { "money" } else { "" }}",
    })

    @model.slips.push(slip)
    @model.places.push("batch {@model.batch_count}")
  }

  expect @entry.add(citations + citations, 3, stamp) == 3
  @model.waiting.push(@model.batch_count)
  @model.batch_count += 1
}

fn Run.take_batch(edit self, stamp: Stamp) {
  if not @model.sheets.has(stamp.by) {
    if @model.waiting.is_empty() {
      expect @entry.take_batch(stamp) fails Refusal.nothing_waiting
      return
    }

    batch = @model.waiting.remove(0)
    @model.sheets[stamp.by] = Sheet { batch, numbers: @model.numbers, is_review: false }
  }

  expect Int(@entry.take_batch(stamp)) == @model.sheets[stamp.by].batch
}

fn Run.take_review(edit self, stamp: Stamp) {
  if not @model.sheets.has(stamp.by) {
    spool = @model.at("review")
    if spool.is_empty() {
      expect @entry.take_review(1000, stamp) fails Refusal.spool_is_empty
      return
    }

    for quotation in spool { @model.places[quotation] = "batch {@model.batch_count}" }
    @model.sheets[stamp.by] = Sheet {
      batch: @model.batch_count,
      numbers: @model.numbers,
      is_review: true,
    }

    @model.batch_count += 1
  }

  expect Int(@entry.take_review(1000, stamp)) == @model.sheets[stamp.by].batch
}

fn Run.file(edit self, stamp: Stamp) {
  sheet = copy @model.sheets.get(stamp.by) else return
  numbers = sheet.numbers.keys()
  var filings = List<Filing>()
  for quotation in @model.at("batch {sheet.batch}").first_items(2) {
    pick = @rng.below(numbers.size + 1)
    choice: Choice = if numbers.get(pick) is some(number) {
      @model.put(quotation, sheet.numbers[number])
      if @rng.below(4) == 0 { :sense(SenseId(sheet.numbers[number])) } else { :number(number) }
    } else {
      @model.places[quotation] = "review"
      :review
    }

    filings.push(Filing { quotation: QuotationId(quotation), choice })
  }

  @entry.file(BatchId(sheet.batch), filings, stamp)
  if @model.at("batch {sheet.batch}").is_empty() { _ = @model.sheets.swap_remove(stamp.by) }
}

fn Run.release(edit self, stamp: Stamp) {
  sheet = @model.sheets.swap_remove(stamp.by) else return
  _ = @entry.release(BatchId(sheet.batch), stamp)
  for quotation in @model.at("batch {sheet.batch}") {
    @model.places[quotation] = if sheet.is_review { "review" } else { "batch {@model.batch_count}" }
  }

  if not sheet.is_review {
    @model.waiting.push(@model.batch_count)
    @model.batch_count += 1
  }
}

fn Run.split(edit self, sense: Int, stamp: Stamp) {
  rules = List.filled_by(2 + @rng.below(2), _ => Rule.all[@rng.below(Rule.all.size)])
  parts = List.filled_by(rules.size, at => (@model.sense_count + at, rules[at]))
  @model.revise(:split(sense, parts), [sense])
  drafts = rules.map(rule => Draft {
    number: @model.new_sense(),
    gloss: "gloss",
    criterion: if rule is :untested { none } else { criteria.parse(rule.stated) },
  })

  @entry.split(SenseId(sense), drafts, stamp)
}

fn Entry.places(self) -> List<Text> {
  @quotations.map(quotation => match quotation.place {
    :sense(id) => "sense {Int(id)}"
    :batch(id) => "batch {Int(id)}"
    :review => "review"
  })
}

test "three readers and their editors leave each quotation where the model does" (seed: Int) {
  var run = Run { entry: Entry("bank"), model: Model {}, rng: random.new(seed) }
  actions: List<Action> = Action.all + [:take_batch, :file, :file, :file, :merge]
  for _ in 0..120 {
    action = actions[run.rng.below(actions.size)]
    run.step(action, Stamp { by: "reader {run.rng.below(3)}", at: Moment.epoch() })

    senses = run.entry.senses
    expect run.entry.places() == run.model.places
    expect senses.live().size == run.model.numbers.size
    expect run.model.numbers.all((number, sense) => senses.all[sense].number == number)
  }

  expect json.decode_saved<Entry>(json.encode(run.entry)) == run.entry
}
