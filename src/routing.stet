// Where a quotation ends up if it's filed under a sense that may since have been retired.
import json { Json }
import ./citation { Citation }
import ./criteria { Verdict }
import ./ids { SenseId }
import ./senses { Round, Rounds, Senses, Successor, adds_round, has_same_fates }

// What a successor's test said of a quotation. The verdict is none if it has no test.
pub data Finding { sense: SenseId, verdict: Verdict? }

// What the tests of one round said. Rounds are numbered from 1.
pub data Trial { round: Int, findings: List<Finding> }

pub data Pick { round: Int, into: SenseId, is_rest: Bool }

pub fn Pick.is_by_first_tests(self) -> Bool { @round == 1 and not @is_rest }

// What happened to a quotation at one retired sense. An undecided one was left for review.
pub type Hop is Json =
  | merged(from: SenseId, into: SenseId)
  | picked(from: SenseId, Pick)
  | undecided(from: SenseId, List<Trial>)

// Only the saved file has two shapes for a hop at a split. If the first round's tests are all that
// mattered, it's saved as it was before there were rounds, which an older build can still read.
pub type SavedHop =
  | merged(from: SenseId, into: SenseId)
  | picked(from: SenseId, into: SenseId)
  | undecided(from: SenseId, findings: List<Finding>)
  | picked_in(from: SenseId, Pick)
  | undecided_in(from: SenseId, List<Trial>)

pub Hop is StandIn {
  fn stand_in(self) -> SavedHop {
    match self {
      :merged(from, into) => :merged(from, into)
      :picked(from, pick) if pick.is_by_first_tests() => :picked(from, pick.into)
      :picked(from, pick) => :picked_in(from, pick)
      :undecided(from, [only]) if only.round == 1 => :undecided(from, only.findings)
      :undecided(from, trials) => :undecided_in(from, trials)
    }
  }

  fn from_stand_in(take saved: SavedHop) -> Hop? {
    match take saved {
      :merged(from, into) => Hop.merged(from, into)
      :picked(from, into) => Hop.picked(from, Pick { round: 1, into, is_rest: false })
      :picked_in(from, pick) => Hop.picked(from, pick)
      :undecided(from, findings) => Hop.undecided(from, [Trial { round: 1, findings }])
      :undecided_in(from, trials) => Hop.undecided(from, trials)
    }
  }
}

// `end` is none if the quotation has to go to review.
pub data Route { hops: List<Hop>, end: SenseId? }

// The tests pick a successor if its own test passes, and no other's does or might.
pub spec fn is_picked(successors: [Successor], at: Int, citation: Citation) -> Bool {
  every other, successor in successors {
    if other == at { successor.fits(citation) } else { successor.is_ruled_out(citation) }
  }
}

spec fn picked(successors: [Successor], citation: Citation) -> Int? {
  claim if result is some(at) { 0 <= at < successors.size }

  range_list(0, successors.size).find_where(at => is_picked(successors, at, citation))
}

// What a round's tests come to. It's in doubt if some test might pass, and fewer than two do.
type Outcome = picks(SenseId) | in_doubt | all_fail | several_pass

spec fn outcome(round: Round, citation: Citation) -> Outcome {
  opaque

  successors = round.successors
  if picked(successors, citation) is some(at) { return :picks(successors[at].sense) }
  if (any each in successors { not each.fits(citation) and not each.is_ruled_out(citation) })
      and not two_fit(successors, citation) {
    return :in_doubt
  }

  if every each in successors { each.is_ruled_out(citation) } { :all_fail } else { :several_pass }
}

spec fn two_fit(successors: [Successor], citation: Citation) -> Bool {
  any later in 0..successors.size {
    successors[later].fits(citation) and any each in 0..later { successors[each].fits(citation) }
  }
}

// What a round picks if it's reached: by its tests, or else as its rest.
spec fn picked_by(rounds: [Round], at: Int, citation: Citation) -> SenseId? {
  round = try rounds.get(at)
  if outcome(round, citation) is :picks(into) { return into }
  if fails_all(rounds, at + 1, citation) { round.rest } else { none }
}

// True if every test in the first `count` rounds fails.
spec fn fails_all(rounds: [Round], count: Int, citation: Citation) -> Bool {
  every at, round in rounds { at >= count or outcome(round, citation) is :all_fail }
}

spec fn decides(rounds: [Round], at: Int, citation: Citation) -> Bool {
  rounds.get(at) is some(round)
    and (picked_by(rounds, at, citation) is not none or outcome(round, citation) is :in_doubt)
}

// The rounds are tried in order, until one decides or none is left.
spec fn last_tried(rounds: Rounds, citation: Citation) -> Int {
  opaque

  claim 0 <= result < rounds.size
  claim every at in 0..result { not decides(rounds, at, citation) }
  claim decides(rounds, result, citation) or result == rounds.size - 1

  range_list(0, rounds.size).find_where(at => decides(rounds, at, citation)) else (rounds.size - 1)
}

spec fn chosen(rounds: Rounds, citation: Citation) -> SenseId? {
  picked_by(rounds, last_tried(rounds, citation), citation)
}

// The rule for late filings. It's none if the quotation meets a split that doesn't pick a
// successor.
pub spec fn destination(senses: Senses, id: SenseId, citation: Citation) -> SenseId? {
  decreases senses.all.size - Int(id)
  claim if result is some(end) { senses.is_live(end) }

  match (try senses.all.get(Int(id))).fate {
    :live => id
    :merged(into, _) => destination(senses, into, citation)
    :split(rounds) => destination(senses, try chosen(rounds, citation), citation)
  }
}

// The split that sends such a filing to review, if one does.
pub spec fn obstacle(senses: Senses, id: SenseId, citation: Citation) -> SenseId? {
  decreases senses.all.size - Int(id)
  claim if result is some(split) {
    Int(split) >= Int(id) and destination(senses, id, citation) is none
  }

  match (try senses.all.get(Int(id))).fate {
    :live => none
    :merged(into, _) => obstacle(senses, into, citation)
    :split(rounds) => if chosen(rounds, citation) is some(into) {
      obstacle(senses, into, citation)
    } else {
      id
    }
  }
}

pub spec fn Hop.start(self) -> SenseId {
  match self {
    :merged(from, _) | :picked(from, _) | :undecided(from, _) => from
  }
}

// It's none if the hop ends in review.
pub spec fn Hop.end(self) -> SenseId? {
  match self {
    :merged(_, into) => into
    :picked(_, pick) => pick.into
    :undecided(_, _) => none
  }
}

// True if the records of retirement, and the editor's tests, bear out what the hop says.
pub spec fn Hop.is_true(self, senses: Senses, citation: Citation) -> Bool {
  opaque

  senses.all.get(Int(@start())) is some(sense) and match sense.fate {
    :live => false
    :merged(recorded, _) => self is :merged(_, into) and recorded == into
    :split(rounds) => @is_true_of(rounds, citation)
  }
}

spec fn Hop.is_true_of(self, rounds: Rounds, citation: Citation) -> Bool {
  last = last_tried(rounds, citation)
  is_by_test = outcome(rounds[last], citation) is :picks(_)
  @end() == chosen(rounds, citation) and match self {
    :merged(_, _) => false
    :picked(_, pick) => pick.round == last + 1 and pick.is_rest != is_by_test
    :undecided(_, trials) => trials.size == last + 1 and are_trials_of(trials, rounds, citation)
  }
}

// True if these are the true verdicts of the first rounds, in order.
spec fn are_trials_of(trials: [Trial], rounds: [Round], citation: Citation) -> Bool {
  trials.size <= rounds.size and every at, trial in trials {
    trial.round == at + 1 and are_true(trial.findings, rounds[at].successors, citation)
  }
}

spec fn are_true(findings: [Finding], successors: [Successor], citation: Citation) -> Bool {
  opaque

  findings.size == successors.size and every at, successor in successors {
    findings[at].sense == successor.sense
      and (findings[at].verdict is none) == (successor.criterion is none)
      and (findings[at].verdict is some(:yes)) == successor.fits(citation)
      and (findings[at].verdict is some(:no) | none) == successor.is_ruled_out(citation)
  }
}

// True if these hops lead from `start` to `end`, each beginning where the one before it ended.
pub spec fn is_trail(
  hops: [Hop],
  start: SenseId,
  end: SenseId?,
  senses: Senses,
  citation: Citation,
) -> Bool {
  (if hops.size == 0 {
    end == start
  } else {
    hops[0].start() == start and hops[hops.size - 1].end() == end
  })
    and (every at in 1..hops.size { hops[at - 1].end() == hops[at].start() })
    and every hop in hops { hop.is_true(senses, citation) }
}

pub fn route(senses: Senses, start: SenseId, citation: Citation) -> Route {
  require senses.has(start)
  claim result.end == destination(senses, start, citation)

  // A quotation that goes to review is always given the reason.
  claim if result.end is none {
    result.hops.last() is some(:undecided(split, _)) and split == obstacle(senses, start, citation)
  }

  claim is_trail(result.hops, start, result.end, senses, citation)

  var hops = List<Hop>(), id = start
  loop {
    invariant destination(senses, id, citation) == destination(senses, start, citation)
    invariant obstacle(senses, id, citation) == obstacle(senses, start, citation)

    // The hops so far are a true account of the way here.
    invariant is_trail(hops, start, id, senses, citation)

    match senses.all[Int(id)].fate {
      :live => return Route { hops, end: id }
      :merged(into, _) => {
        hops.push(:merged(id, into))
        id = into
      }
      :split(rounds) => {
        hop = hop_at_split(id, rounds, citation)
        next = if hop is :picked(_, pick) { pick.into } else { none }
        hops.push(hop)
        id = next else return Route { hops, end: none }
      }
    }
  }
}

fn hop_at_split(id: SenseId, rounds: Rounds, citation: Citation) -> Hop {
  claim result.start() == id and result.is_true_of(rounds, citation)

  var trials = List<Trial>(), has_failed_all = true
  for at, round in rounds {
    // Each round so far has its true verdicts on record, and none of them has decided.
    invariant trials.size == at and are_trials_of(trials, rounds, citation)
    invariant every earlier in 0..at { not decides(rounds, earlier, citation) }
    invariant has_failed_all == fails_all(rounds, at, citation)

    (findings, found) = try_round(round, citation)
    has_failed_all = has_failed_all and found is :all_fail
    if found is :picks(into) {
      return :picked(id, Pick { round: at + 1, into, is_rest: false })
    }

    if has_failed_all and round.rest is some(into) {
      return :picked(id, Pick { round: at + 1, into, is_rest: true })
    }

    trials.push(Trial { round: at + 1, findings })

    // Had more been known, this round might have picked a successor, so no later one may.
    if found is :in_doubt { break }
  }

  :undecided(id, trials)
}

fn try_round(round: Round, citation: Citation) -> (List<Finding>, Outcome) {
  claim are_true(result.0, round.successors, citation) and result.1 == outcome(round, citation)

  successors = round.successors
  findings = successors.map(each => Finding { sense: each.sense, verdict: each.verdict(citation) })
  prove are_true(findings, successors, citation)
  first = findings.find_where(each => each.verdict is some(:yes))
  last = findings.find_last_where(each => each.verdict is some(:yes))
  is_unsure = findings.any(each => each.verdict is some(:unknown))
  prove (first != last) == two_fit(successors, citation)
  prove is_unsure
    == any each in successors { not each.fits(citation) and not each.is_ruled_out(citation) }
  prove every at in 0..successors.size {
    is_picked(successors, at, citation) == (first == at and last == at and not is_unsure)
  }

  found: Outcome = if first != last {
    :several_pass
  } else if is_unsure {
    :in_doubt
  } else if first is some(at) {
    :picks(findings[at].sense)
  } else {
    :all_fail
  }

  (findings, found)
}

// Nothing is filed on a guess. Whatever its missing date or source turns out to be, a quotation
// that was routed to a sense would have been routed to that same one.
pub proof fn nothing_is_guessed(senses: Senses, id: SenseId, known: Citation, truth: Citation) {
  require truth.fills_in(known)
  decreases senses.all.size - Int(id)
  claim if destination(senses, id, known) is some(end) { destination(senses, id, truth) == end }

  if senses.all.get(Int(id)) is some(sense) {
    if sense.fate is :merged(into, _) { nothing_is_guessed(senses, into, known, truth) }
    if sense.fate is :split(rounds) and chosen(rounds, known) is some(into) {
      choices_stand(rounds, known, truth)
      nothing_is_guessed(senses, into, known, truth)
    }
  }
}

proof fn choices_stand(rounds: Rounds, known: Citation, truth: Citation) {
  require truth.fills_in(known)
  claim if chosen(rounds, known) is some(into) { chosen(rounds, truth) == into }

  prove every round in rounds {
    outcome(round, known) is :in_doubt or outcome(round, truth) == outcome(round, known)
  } by {
    outcomes_stand(round, known, truth)
  }
}

// A round that's not in doubt comes to the same, whatever the truth is.
proof fn outcomes_stand(round: Round, known: Citation, truth: Citation) {
  require truth.fills_in(known)
  claim outcome(round, known) is :in_doubt or outcome(round, truth) == outcome(round, known)

  prove every successor in round.successors {
    (if successor.fits(known) { successor.fits(truth) and not successor.is_ruled_out(truth) })
      and (if successor.is_ruled_out(known) {
        successor.is_ruled_out(truth) and not successor.fits(truth)
      })
      and not (successor.fits(known) and successor.is_ruled_out(known))
  } by {
    if successor.criterion is some(criterion) { criteria.verdicts_stand(criterion, known, truth) }
  }
}

// A new round changes the route of just the filings that its split had sent to review, and they go
// on from that split. So every pick stands.
pub proof fn refining_resumes(
  before: Senses,
  after: Senses,
  split: SenseId,
  round: Round,
  id: SenseId,
  citation: Citation,
) {
  require adds_round(before, after, split, round)
  decreases before.all.size - Int(id)
  claim destination(after, id, citation)
    == if obstacle(before, id, citation) == split {
      destination(after, split, citation)
    } else {
      destination(before, id, citation)
    }

  if before.all.get(Int(id)) is some(sense) {
    if sense.fate is :merged(into, _) {
      refining_resumes(before, after, split, round, into, citation)
    }

    if sense.fate is :split(earlier) and chosen(earlier, citation) is some(into) {
      if after.all[Int(id)].fate is :split(rounds) { picks_stand(earlier, rounds, citation) }
      refining_resumes(before, after, split, round, into, citation)
    }
  }
}

proof fn picks_stand(earlier: Rounds, rounds: Rounds, citation: Citation) {
  require earlier.is_prefix_of(rounds)
  claim if chosen(earlier, citation) is some(into) { chosen(rounds, citation) == into }
}

// However senses are numbered or worded, every filing ends up in the same place.
pub proof fn numbers_are_ignored(a: Senses, b: Senses, id: SenseId, citation: Citation) {
  require has_same_fates(a, b)
  claim destination(a, id, citation) == destination(b, id, citation)
}
