// A word's senses, and the editors' revisions of them. A sense is known by its permanent id, and
// its number is only a label. A retired sense is kept for good, with a record of what replaced it.
import json { Json }
import ./citation { Citation }
import ./criteria { Test, Verdict }
import ./ids { SenseId }
import ./refusal { Refusal }

// The first digit keeps a number apart from an id.
pub type Number = Text
  where is_number(it), "a sense's number is a digit and then any letters, digits and dots, as in 2b"

pub type Gloss = Text where not it.is_blank(), "a sense needs a definition"

// Who did something, and when.
pub data Stamp is Json { by: Text, at: Moment }

pub data Sense is Json { number: Number, gloss: Gloss, fate: Fate = :live }
pub type Fate = live | merged(into: SenseId, Stamp) | split(Rounds)

// The first round is the split's own, and lists all of its successors.
pub type Rounds = List<Round> where it.size > 0

// `rest` is for a quotation that fails every test in this round and in the earlier ones.
pub data Round { successors: List<Successor>, rest: SenseId?, stamp: Stamp }

// A successor with no test is never picked, except as the rest.
pub data Successor { sense: SenseId, criterion: Test? }

// A successor as the editor describes it, before it has an id.
pub data Draft { number: Number, gloss: Gloss, criterion: Test? }

pub type Senses { pub readonly all: List<Sense> = [] }
  // A retired sense names what replaced it. Those are newer senses, so the records form no cycle.
  claim every at, sense in @all {
    match sense.fate {
      :live => true
      :merged(into, _) => at < Int(into) < @all.size
      :split(rounds) => rounds[0].successors.size >= 2 and every round in rounds {
        (every successor in round.successors { at < Int(successor.sense) < @all.size })
          and if round.rest is some(rest) { at < Int(rest) < @all.size }
      }
    }
  },
    "a retired sense has no proper replacement"
  // allow(slow-guard): the longest entries in a dictionary have some hundreds of senses.
  claim has_distinct_numbers(@all), "two live senses have the same number"
  // No sense is forgotten, and the record of a retired one never changes, except that `refine` adds
  // a round to a split.
  claim every method { extends_records(old self, self) }
  claim every method except [refine] { keeps_records(old self, self) }

pub Senses is Json

// A plain split is saved as it was before there were rounds. Any other has a case of its own, which
// an older build refuses to read. Given a new field, that build would save the entry without it.
pub type SavedFate =
  | live
  | merged(into: SenseId, Stamp)
  | split(successors: List<Successor>, Stamp)
  | split_in_rounds(Rounds)

pub Fate is StandIn {
  fn stand_in(self) -> SavedFate {
    match self {
      :live => :live
      :merged(into, stamp) => :merged(into, stamp)
      :split([only]) if only.rest is none => :split(only.successors, only.stamp)
      :split(rounds) => :split_in_rounds(rounds)
    }
  }

  fn from_stand_in(take saved: SavedFate) -> Fate? {
    match saved {
      :live => Fate.live
      :merged(into, stamp) => Fate.merged(into, stamp)
      :split(successors, stamp) => Fate.split([Round { successors, rest: none, stamp }])
      :split_in_rounds(rounds) => Fate.split(rounds)
    }
  }
}

spec fn has_distinct_numbers(all: [Sense]) -> Bool {
  every at, sense in all {
    if sense.fate is :live {
      every earlier in 0..at {
        all[earlier].fate is not :live or all[earlier].number != sense.number
      }
    }
  }
}

pub spec fn keeps_records(before: Senses, after: Senses) -> Bool {
  after.all.size >= before.all.size
    and every at, sense in before.all { sense.fate is :live or after.all[at] == sense }
}

// Like `keeps_records`, but a split may have more rounds after those that it had.
pub spec fn extends_records(before: Senses, after: Senses) -> Bool {
  after.all.size >= before.all.size and every at, sense in before.all {
    match sense.fate {
      :live => true
      :merged(_, _) => after.all[at] == sense
      :split(earlier) => after.all[at].number == sense.number
        and after.all[at].gloss == sense.gloss
        and after.all[at].fate is :split(rounds)
        and earlier.is_prefix_of(rounds)
    }
  }
}

pub spec fn keeps_fates(before: Senses, after: Senses) -> Bool {
  after.all.size >= before.all.size
    and every at, sense in before.all { after.all[at].fate == sense.fate }
}

pub spec fn keeps_numbers(before: Senses, after: Senses) -> Bool {
  after.all.size >= before.all.size
    and every at, sense in before.all { after.all[at].number == sense.number }
}

pub fn Senses.new() -> Senses { Senses {} }

pub fn is_number(text: Str) -> Bool {
  text.get(0) is some('0'..='9') and text.bytes.all(c => c.is_digit() or c.is_letter() or c == '.')
}

pub spec fn Successor.fits(self, citation: Citation) -> Bool {
  @criterion is some(criterion) and criterion.must_pass(citation)
}

pub spec fn Successor.is_ruled_out(self, citation: Citation) -> Bool {
  if @criterion is some(criterion) { criterion.must_fail(citation) }
}

pub fn Successor.verdict(self, citation: Citation) -> Verdict? {
  claim (result is some(:yes)) == @fits(citation)
  claim (result is some(:no) | none) == @is_ruled_out(citation)
  claim (result is none) == (@criterion is none)

  (try @criterion).verdict(citation)
}

pub fn Senses.has(self, id: SenseId) -> Bool { Int(id) < @all.size }

pub fn Senses.is_live(self, id: SenseId) -> Bool {
  // Many claims call this, so a slip in it would change them too.
  claim result == (@all.get(Int(id)) is some(sense) and sense.fate is not :merged(_, _) | :split(_))

  @has(id) and @all[Int(id)].fate is :live
}

pub fn Senses.is_refined(self, id: SenseId) -> Bool {
  // The claim on `Entry.release` calls this, so a slip in it would change that too.
  claim result == any at, each in @all { at == Int(id) and each.fate is :split([_, _, ..]) }

  @all.get(Int(id)) is some(sense) and sense.fate is :split(rounds) and rounds.size > 1
}

pub fn Senses.live(self) -> List<SenseId> {
  claim has_no_repeats(result) and every id in result { @is_live(id) }
  claim every at, sense in @all {
    if sense.fate is :live { result.has(SenseId(at)) }
  }

  List.filled_by(@all.size, at => SenseId(at)).filter(id => @is_live(id))
}

pub fn Senses.define(edit self, number: Number, gloss: Gloss) -> SenseId {
  claim succeeds == (old self).are_free([number], leaving: [])
  claim @all == if succeeds { old @all + [Sense { number, gloss }] } else { old @all }

  @check_free([number], leaving: [])
  @all.push(Sense { number, gloss })
  SenseId(@all.size - 1)
}

pub fn Senses.reword(edit self, id: SenseId, gloss: Gloss) {
  claim succeeds == (old self).is_live(id)
  claim if fails { identical(self, old self) }
  claim if succeeds {
    @all == (old @all).with_item_at(Int(id), Sense { ..(old @all)[Int(id)], gloss })
  }

  @check_live([id])
  @all[Int(id)].gloss = gloss
}

pub spec fn has_same_fates(a: Senses, b: Senses) -> Bool {
  a.all.size == b.all.size and every at, sense in a.all { sense.fate == b.all[at].fate }
}

// The numbers all change at once, so two senses can swap theirs.
pub fn Senses.renumber(edit self, changes: [(SenseId, Number)]) {
  claim has_same_fates(self, old self)
  claim if fails { identical(self, old self) }
  claim succeeds == (old self).can_renumber(changes)

  // The senses that were named have their new numbers, and the rest are as they were.
  claim if succeeds {
    every (id, number) in changes { @all[Int(id)].number == number }
  }

  claim every at, sense in old @all {
    @all[at] == sense or any change in changes { Int(change.0) == at }
  }

  changed = changes.map(change => change.0)
  @check_live(changed)
  @check_free(changes.map(change => change.1), leaving: changed)
  for done, (id, number) in changes {
    invariant every at in 0..done { @all[Int(changes[at].0)].number == changes[at].1 }
    invariant every at, sense in old @all { @all[at] == sense or changed.has(SenseId(at)) }

    @all[Int(id)].number = number
  }
}

// Retires these senses in favor of one new sense.
pub fn Senses.merge(
  edit self,
  merged: [SenseId],
  number: Number,
  gloss: Gloss,
  stamp: Stamp,
) -> SenseId {
  claim succeeds == (old self).can_merge(merged, number)
  claim if fails { identical(self, old self) }
  claim if succeeds {
    @all[old @all.size..] == [Sense { number, gloss }] and Int(result) == old @all.size
  }

  claim every at, sense in old @all {
    @all[at].number == sense.number and @all[at].gloss == sense.gloss
  }

  claim if succeeds {
    @is_live(result) and every at, sense in old @all {
      @all[at].fate == if merged.has(SenseId(at)) { :merged(result, stamp) } else { sense.fate }
    }
  }

  if merged.size < 2 { fail Refusal.too_few_senses }
  @check_live(merged)
  @check_free([number], leaving: merged)

  into = SenseId(@all.size)
  @all.push(Sense { number, gloss })
  for id in merged { @all[Int(id)].fate = :merged(into, stamp) }
  into
}

// Retires this sense in favor of a new sense for each draft. If `has_rest`, the last is the rest.
pub fn Senses.split(edit self, id: SenseId, drafts: [Draft], stamp: Stamp, has_rest: Bool = false) {
  claim succeeds == (old self).can_split(id, drafts)
  claim if fails { identical(self, old self) }

  // Every other sense stays as it was, and the successors are the only new ones.
  claim every at, sense in old @all { at == Int(id) or @all[at] == sense }
  claim if succeeds { @all.size == old @all.size + drafts.size }

  claim if succeeds { @records_split(id, drafts, has_rest) }

  if drafts.size < 2 { fail Refusal.too_few_senses }
  @check_live([id])
  @check_free(drafts.map(draft => draft.number), leaving: [id])

  var successors = List<Successor>()
  for done, draft in drafts {
    // The successors are all new senses. Saying so keeps the proof quick.
    invariant @all.size == old @all.size + done and successors.size == done
    invariant every at in 0..done {
      Int(successors[at].sense) == old @all.size + at
        and successors[at].criterion == drafts[at].criterion
    }

    invariant every at in old @all.size..@all.size {
      @all[at] == Sense {
        number: drafts[at - old @all.size].number,
        gloss: drafts[at - old @all.size].gloss,
      }
    }

    successors.push(Successor { sense: SenseId(@all.size), criterion: draft.criterion })
    @all.push(Sense { number: draft.number, gloss: draft.gloss })
  }

  rest = if has_rest { SenseId(@all.size - 1) } else { none }
  @all[Int(id)].fate = :split([Round { successors, rest, stamp }])
}

// Each of the editor's tests is recorded with the sense that it was stated for. Those are the
// newest senses, in the order of their drafts.
pub spec fn Senses.records_split(self, id: SenseId, drafts: [Draft], has_rest: Bool) -> Bool {
  @all.get(Int(id)) is some(whole)
    and whole.fate is :split([round])
    and round.successors.size == drafts.size
    and (if round.rest is some(rest) {
      has_rest and Int(rest) == @all.size - 1
    } else {
      not has_rest
    })
    and every at, draft in drafts {
      round.successors[at].criterion == draft.criterion
        and Int(round.successors[at].sense) == @all.size - drafts.size + at
        and @all.get(Int(round.successors[at].sense))
          == Sense { number: draft.number, gloss: draft.gloss }
    }
}

// Adds a round to the split of this sense, and returns the round's number.
pub fn Senses.refine(edit self, id: SenseId, round: Round) -> Int {
  claim succeeds == (old self).can_refine(id, round)
  claim if fails { identical(self, old self) }
  claim if succeeds { adds_round(old self, self, id, round) }
  claim if succeeds {
    @all[Int(id)].fate is :split(rounds) and result == rounds.size
  }

  :split(earlier) =
    (@all.get(Int(id)) else fail Refusal.no_such_sense(id)).fate else fail Refusal.not_split(id)
  check_round(id, earlier, round)

  number = earlier.size + 1
  @all[Int(id)].fate = :split(earlier + [round])
  number
}

fn check_round(id: SenseId, earlier: Rounds, round: Round) {
  claim succeeds == can_follow(earlier, round)

  direct = earlier[0].successors.map(each => each.sense)
  tested = round.successors.map(each => each.sense)
  for at, sense in tested {
    if not direct.has(sense) { fail Refusal.not_successor(sense, id) }
    if tested[..at].has(sense) { fail Refusal.named_twice(sense) }
  }

  rest = round.rest else return
  if not direct.has(rest) { fail Refusal.not_successor(rest, id) }
  for each in earlier {
    if each.rest is some(named) { fail Refusal.second_rest(id, named) }
  }
}

// True if all that differs is that the split of this sense has this round after its others.
pub spec fn adds_round(before: Senses, after: Senses, id: SenseId, round: Round) -> Bool {
  after.all.size == before.all.size
    and (every at, sense in before.all { at == Int(id) or after.all[at] == sense })
    and before.all.get(Int(id)) is some(whole)
    and whole.fate is :split(earlier)
    and after.all[Int(id)].fate is :split(rounds)
    and rounds == earlier + [round]
}

pub spec fn Senses.can_refine(self, id: SenseId, round: Round) -> Bool {
  @all.get(Int(id)) is some(whole) and whole.fate is :split(earlier) and can_follow(earlier, round)
}

// The round names only the split's own successors, tests none twice, and isn't a second rest.
spec fn can_follow(earlier: Rounds, round: Round) -> Bool {
  direct = earlier[0].successors.map(each => each.sense)
  tested = round.successors.map(each => each.sense)
  has_no_repeats(tested)
    and (every sense in tested { direct.has(sense) })
    and if round.rest is some(rest) {
      direct.has(rest) and every each in earlier { each.rest is none }
    }
}

pub spec fn has_no_repeats<T: Exact>(items: [T]) -> Bool {
  every later in 0..items.size {
    every earlier in 0..later { items[earlier] != items[later] }
  }
}

pub spec fn Senses.can_revise(self, named: [SenseId]) -> Bool {
  has_no_repeats(named) and every id in named { @is_live(id) }
}

// `leaving` are the senses that give up their numbers in the same revision.
pub spec fn Senses.are_free(self, numbers: [Number], leaving: [SenseId]) -> Bool {
  has_no_repeats(numbers) and every at, sense in @all {
    if sense.fate is :live and not leaving.has(SenseId(at)) { not numbers.has(sense.number) }
  }
}

pub spec fn Senses.can_renumber(self, changes: [(SenseId, Number)]) -> Bool {
  changed = changes.map(change => change.0)
  @can_revise(changed) and @are_free(changes.map(change => change.1), leaving: changed)
}

pub spec fn Senses.can_merge(self, merged: [SenseId], number: Number) -> Bool {
  merged.size >= 2 and @can_revise(merged) and @are_free([number], leaving: merged)
}

pub spec fn Senses.can_split(self, id: SenseId, drafts: [Draft]) -> Bool {
  drafts.size >= 2 and @is_live(id) and @are_free(drafts.map(draft => draft.number), leaving: [id])
}

// An editor who names a retired sense hasn't seen a colleague's revision, so isn't redirected.
pub fn Senses.check_live(self, named: [SenseId]) {
  claim succeeds == @can_revise(named)

  for at, id in named {
    sense = @all.get(Int(id)) else fail Refusal.no_such_sense(id)
    match sense.fate {
      :live => if named[..at].has(id) { fail Refusal.named_twice(id) }
      :merged(into, _) => fail Refusal.retired(id, [into])
      :split(rounds) => fail Refusal.retired(id, rounds[0].successors.map(each => each.sense))
    }
  }
}

fn Senses.check_free(self, numbers: [Number], leaving: [SenseId]) {
  claim succeeds == @are_free(numbers, leaving)

  var used = Set<Text>()
  for at, sense in @all {
    invariant every number: Text {
      used.has(number) == any done in 0..at {
        @all[done].fate is :live and not leaving.has(SenseId(done)) and @all[done].number == number
      }
    }

    if sense.fate is :live and not leaving.has(SenseId(at)) { used.add(sense.number) }
  }

  spec kept = used
  for at, number in numbers {
    invariant every other: Text {
      used.has(other) == (kept.has(other) or any done in 0..at { numbers[done] == other })
    }

    if not used.add(number) { fail Refusal.number_in_use(number) }
  }
}
