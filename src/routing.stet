// Where a quotation ends up if it's filed under a sense that may since have been retired.
import json { Json }
import ./citation { Citation }
import ./criteria { Verdict }
import ./ids { SenseId }
import ./senses { Senses, Successor, has_same_fates }

// What a successor's test said of a quotation. The verdict is none if it has no test.
pub data Finding { sense: SenseId, verdict: Verdict? }

// What happened to a quotation at one retired sense.
pub type Hop is Json =
  | merged(from: SenseId, into: SenseId)
  | picked(from: SenseId, into: SenseId)
  | undecided(from: SenseId, findings: List<Finding>)

// `end` is none if the quotation has to go to review.
pub data Route { hops: List<Hop>, end: SenseId? }

// The tests pick a successor if its own test passes, and no other's does or might.
pub spec fn is_picked(successors: [Successor], at: Int, citation: Citation) -> Bool {
  every other, successor in successors {
    if other == at { successor.fits(citation) } else { successor.is_ruled_out(citation) }
  }
}

// The rule for late filings. It's none if the quotation meets a split that doesn't pick a
// successor.
pub spec fn destination(senses: Senses, id: SenseId, citation: Citation) -> SenseId? {
  decreases senses.all.size - Int(id)
  claim if result is some(end) { senses.is_live(end) }

  match (try senses.all.get(Int(id))).fate {
    :live => id
    :merged(into, _) => destination(senses, into, citation)
    :split(successors, _) => {
      at = try range_list(0, successors.size).find_where(at => is_picked(successors, at, citation))
      destination(senses, successors[at].sense, citation)
    }
  }
}

pub fn route(senses: Senses, start: SenseId, citation: Citation) -> Route {
  require senses.has(start)
  claim result.end == destination(senses, start, citation)

  // A quotation that goes to review is always given the reason.
  claim if result.end is none { result.hops.last() is some(:undecided(_, _)) }

  var hops = List<Hop>(), id = start
  loop {
    invariant destination(senses, id, citation) == destination(senses, start, citation)

    match senses.all[Int(id)].fate {
      :live => return Route { hops, end: id }
      :merged(into, _) => {
        hops.push(:merged(id, into))
        id = into
      }
      :split(successors, _) => {
        findings =
          successors.map(each => Finding { sense: each.sense, verdict: each.verdict(citation) })
        at = pick(findings) else return Route { hops: hops + [:undecided(id, findings)], end: none }
        hops.push(:picked(id, successors[at].sense))
        id = successors[at].sense
      }
    }
  }
}

fn pick(findings: [Finding]) -> Size? {
  at = try findings.find_where(finding => finding.verdict is some(:yes))
  for other, finding in findings {
    if other != at and finding.verdict is some(:yes | :unknown) { return none }
  }

  at
}

// Nothing is filed on a guess. Whatever its missing date or source turns out to be, a quotation
// that was routed to a sense would have been routed to that same one.
pub proof fn nothing_is_guessed(senses: Senses, id: SenseId, known: Citation, truth: Citation) {
  require truth.fills_in(known)
  decreases senses.all.size - Int(id)
  claim if destination(senses, id, known) is some(end) { destination(senses, id, truth) == end }

  if senses.all.get(Int(id)) is some(sense) {
    if sense.fate is :merged(into, _) { nothing_is_guessed(senses, into, known, truth) }
    if sense.fate is :split(successors, _) {
      prove every successor in successors {
        (if successor.fits(known) { successor.fits(truth) })
          and (if successor.is_ruled_out(known) { successor.is_ruled_out(truth) })
      } by {
        if successor.criterion is some(criterion) {
          criteria.verdicts_stand(criterion, known, truth)
        }
      }

      if range_list(0, successors.size).find_where(at => is_picked(successors, at, known))
          is some(at) {
        prove is_picked(successors, at, truth)
        nothing_is_guessed(senses, successors[at].sense, known, truth)
      }
    }
  }
}

// However senses are numbered or worded, every filing ends up in the same place.
pub proof fn numbers_are_ignored(a: Senses, b: Senses, id: SenseId, citation: Citation) {
  require has_same_fates(a, b)
  claim destination(a, id, citation) == destination(b, id, citation)
}

// Where no sense has been split, no filing is sent back.
pub proof fn merges_send_nothing_back(senses: Senses, id: SenseId, citation: Citation) {
  require senses.has(id), every sense in senses.all { sense.fate is not :split(_, _) }
  claim destination(senses, id, citation) is not none
}
