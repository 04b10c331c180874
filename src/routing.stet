// Where a quotation ends up if it's filed under a sense that may since have been retired.
import json { Json }
import ./citation { Citation }
import ./criteria { Verdict }
import ./ids { SenseId }
import ./senses { Senses, Successor, has_same_fates }

// What a successor's test said of a quotation. The verdict is none if it has no test.
pub data Finding { sense: SenseId, verdict: Verdict? }

// What happened to a quotation at one retired sense.
pub type Hop is Json =
  | merged(from: SenseId, into: SenseId)
  | picked(from: SenseId, into: SenseId)
  | undecided(from: SenseId, findings: List<Finding>)

// `end` is none if the quotation has to go to review.
pub data Route { hops: List<Hop>, end: SenseId? }

// The tests pick a successor if its own test passes, and no other's does or might.
pub spec fn is_picked(successors: [Successor], at: Int, citation: Citation) -> Bool {
  every other, successor in successors {
    if other == at { successor.fits(citation) } else { successor.is_ruled_out(citation) }
  }
}

spec fn picked(successors: [Successor], citation: Citation) -> Int? {
  claim if result is some(at) { 0 <= at < successors.size }

  range_list(0, successors.size).find_where(at => is_picked(successors, at, citation))
}

// The rule for late filings. It's none if the quotation meets a split that doesn't pick a
// successor.
pub spec fn destination(senses: Senses, id: SenseId, citation: Citation) -> SenseId? {
  decreases senses.all.size - Int(id)
  claim if result is some(end) { senses.is_live(end) }

  match (try senses.all.get(Int(id))).fate {
    :live => id
    :merged(into, _) => destination(senses, into, citation)
    :split(rounds) => {
      successors = rounds[0].successors
      at = try picked(successors, citation)
      destination(senses, successors[at].sense, citation)
    }
  }
}

pub spec fn Hop.start(self) -> SenseId {
  match self {
    :merged(from, _) | :picked(from, _) | :undecided(from, _) => from
  }
}

// It's none if the hop ends in review.
pub spec fn Hop.end(self) -> SenseId? {
  match self {
    :merged(_, into) | :picked(_, into) => into
    :undecided(_, _) => none
  }
}

// True if the records of retirement, and the editor's tests, bear out what the hop says.
pub spec fn Hop.is_true(self, senses: Senses, citation: Citation) -> Bool {
  opaque

  senses.all.get(Int(@start())) is some(sense) and match self {
    :merged(_, into) => sense.fate is :merged(recorded, _) and recorded == into
    :picked(_, into) => sense.fate is :split(rounds)
      and picked(rounds[0].successors, citation) is some(at)
      and rounds[0].successors[at].sense == into
    :undecided(_, findings) => sense.fate is :split(rounds)
      and picked(rounds[0].successors, citation) is none
      and are_true(findings, rounds[0].successors, citation)
  }
}

spec fn are_true(findings: [Finding], successors: [Successor], citation: Citation) -> Bool {
  findings.size == successors.size and every at, successor in successors {
    findings[at].sense == successor.sense
      and (findings[at].verdict is none) == (successor.criterion is none)
      and (findings[at].verdict is some(:yes)) == successor.fits(citation)
      and (findings[at].verdict is some(:no) | none) == successor.is_ruled_out(citation)
  }
}

// True if these hops lead from `start` to `end`, each beginning where the one before it ended.
pub spec fn is_trail(
  hops: [Hop],
  start: SenseId,
  end: SenseId?,
  senses: Senses,
  citation: Citation,
) -> Bool {
  (if hops.size == 0 {
    end == start
  } else {
    hops[0].start() == start and hops[hops.size - 1].end() == end
  })
    and (every at in 1..hops.size { hops[at - 1].end() == hops[at].start() })
    and every hop in hops { hop.is_true(senses, citation) }
}

pub fn route(senses: Senses, start: SenseId, citation: Citation) -> Route {
  require senses.has(start)
  claim result.end == destination(senses, start, citation)

  // A quotation that goes to review is always given the reason.
  claim if result.end is none { result.hops.last() is some(:undecided(_, _)) }
  claim is_trail(result.hops, start, result.end, senses, citation)

  var hops = List<Hop>(), id = start
  loop {
    invariant destination(senses, id, citation) == destination(senses, start, citation)
    invariant is_trail(hops, start, id, senses, citation)

    match senses.all[Int(id)].fate {
      :live => return Route { hops, end: id }
      :merged(into, _) => {
        hops.push(:merged(id, into))
        id = into
      }
      :split(rounds) => {
        hop = hop_at_split(id, rounds[0].successors, citation)
        prove hop.is_true(senses, citation)
        hops.push(hop)
        :picked(_, into) = hop else return Route { hops, end: none }
        id = into
      }
    }
  }
}

fn hop_at_split(id: SenseId, successors: [Successor], citation: Citation) -> Hop {
  claim if picked(successors, citation) is some(at) {
    result == :picked(id, successors[at].sense)
  } else {
    result is :undecided(from, findings) and from == id and are_true(findings, successors, citation)
  }

  findings = successors.map(each => Finding { sense: each.sense, verdict: each.verdict(citation) })
  prove are_true(findings, successors, citation)
  found = pick(findings)
  prove every at in 0..successors.size { is_picked(successors, at, citation) == (found == at) }
  if found is some(at) { :picked(id, successors[at].sense) } else { :undecided(id, findings) }
}

fn pick(findings: [Finding]) -> Size? {
  claim if result is some(at) { at < findings.size }
  claim every at, finding in findings {
    (result == at)
      == (finding.verdict is some(:yes)
        and every other, rival in findings { other == at or rival.verdict is some(:no) | none })
  }

  at = try findings.find_where(finding => finding.verdict is some(:yes))
  for other, finding in findings {
    if other != at and finding.verdict is some(:yes | :unknown) { return none }
  }

  at
}

// Nothing is filed on a guess. Whatever its missing date or source turns out to be, a quotation
// that was routed to a sense would have been routed to that same one.
pub proof fn nothing_is_guessed(senses: Senses, id: SenseId, known: Citation, truth: Citation) {
  require truth.fills_in(known)
  decreases senses.all.size - Int(id)
  claim if destination(senses, id, known) is some(end) { destination(senses, id, truth) == end }

  if senses.all.get(Int(id)) is some(sense) {
    if sense.fate is :merged(into, _) { nothing_is_guessed(senses, into, known, truth) }
    if sense.fate is :split(rounds) {
      successors = rounds[0].successors
      prove every successor in successors {
        (if successor.fits(known) { successor.fits(truth) })
          and (if successor.is_ruled_out(known) { successor.is_ruled_out(truth) })
      } by {
        if successor.criterion is some(criterion) {
          criteria.verdicts_stand(criterion, known, truth)
        }
      }

      if picked(successors, known) is some(at) {
        prove is_picked(successors, at, truth)
        nothing_is_guessed(senses, successors[at].sense, known, truth)
      }
    }
  }
}

// However senses are numbered or worded, every filing ends up in the same place.
pub proof fn numbers_are_ignored(a: Senses, b: Senses, id: SenseId, citation: Citation) {
  require has_same_fates(a, b)
  claim destination(a, id, citation) == destination(b, id, citation)
}

// Where no sense has been split, no filing is sent back.
pub proof fn merges_send_nothing_back(senses: Senses, id: SenseId, citation: Citation) {
  require senses.has(id), every sense in senses.all { sense.fate is not :split(_) }
  claim destination(senses, id, citation) is not none
}
