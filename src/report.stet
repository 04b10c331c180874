// What the commands print, a line at a time.
import time
import ./citation { date_text }
import ./entry { Entry }
import ./ids { BatchId, QuotationId, SenseId }
import ./quotation { Place, Step }
import ./routing { Finding, Hop, Pick, Trial }
import ./senses { Round, Senses, Stamp }

pub fn overview(entry: Entry) -> List<Text> {
  var counts = Map<Place, Int>(), waiting = Map<SenseId, Int>()
  for quotation in entry.quotations {
    counts.increment(quotation.place)
    if quotation.place is :review and quotation.waits_on() is some(split) {
      waiting.increment(split)
    }
  }

  var lines: List<Text> = ["{entry.word}: {quotations(entry.quotations.size)}"]
  for id in in_order(entry.senses) {
    lines.push("  {sense(entry.senses, id)} ({counts.get(:sense(id)) else 0})")
  }

  for at, batch in entry.batches {
    id = BatchId(at)
    count = counts.get(:batch(id)) else 0
    match batch {
      :waiting => lines.push("  batch {id}, waiting ({count})")
      :taken(loan) => lines.push("  batch {id}, with {loan.reader} ({count})")
      :closed => {}
    }
  }

  lines.push("  review ({counts.get(:review) else 0})")
  for split in waiting.keys().sorted_by(id => Int(id)) {
    lines.push("    waiting on {split} ({waiting[split]})")
  }

  lines
}

// The senses as they were numbered when the batch was taken, and the quotations that are left in
// it.
pub fn sheet(entry: Entry, batch: BatchId) -> List<Text> {
  loan = entry.loan(batch)
  var lines: List<Text> = [
    "{entry.word}: batch {batch}, with {loan.reader}",
    "Senses, as numbered for this batch:",
  ]
  for each in loan.numbering.sorted_by(each => sort_key(each.number)) {
    note = if entry.senses.is_live(each.sense) { "" } else { " (now retired)" }
    lines.push("  {each.number} [{each.sense}] {entry.senses.all[Int(each.sense)].gloss}{note}")
  }

  newer = in_order(entry.senses).filter(id => not loan.numbering.any(each => each.sense == id))
  if not newer.is_empty() { lines.push("Newer senses, to file under by id:") }
  for id in newer { lines.push("  [{id}] {entry.senses.all[Int(id)].gloss}") }

  lines.push("Quotations:")
  for id in entry.quotations_in(:batch(batch)) {
    for line in if loan.is_review { history(entry, id) } else { [cited(entry, id)] } {
      lines.push("  {line}")
    }
  }

  lines
}

pub fn listing(entry: Entry, only: SenseId?) -> List<Text> {
  if only is some(id) {
    entry.senses.check_live([id])
    return entry.quotations_in(:sense(id)).map(quotation => cited(entry, quotation))
  }

  List.filled_by(entry.quotations.size, at => {
    "{cited(entry, QuotationId(at))} ({place_name(entry.quotations[at].place)})"
  })
}

pub fn place_name(place: Place) -> Text {
  match place {
    :sense(id) => "{id}"
    :batch(id) => "{id}"
    :review => "review"
  }
}

pub fn spool(entry: Entry) -> List<Text> {
  entry.quotations_in(:review).flat_map(id => history(entry, id))
}

pub fn history(entry: Entry, id: QuotationId) -> List<Text> {
  events = entry.quotation(id).history
  [cited(entry, id)]
    + events.map(event => "  {time.date(event.stamp.at)} {event.stamp.by}: {step_text(event.step)}")
}

// A history names senses by id, since their numbers may have changed.
fn step_text(step: Step) -> Text {
  match step {
    :added(batch) => "added it to {batch}"
    :taken(batch) => "took it in {batch}"
    :filed(batch, _, none) => "sent it from {batch} to review"
    :filed(batch, :number(number), some(meant)) =>
      "filed it from {batch} under {meant}, as sense {number}"
    :filed(batch, _, some(meant)) => "filed it from {batch} under {meant}"
    :routed(hop) | :routed_from_spool(hop) => hop_text(hop)
    :released(batch) => "released it from {batch}"
    :recalled(from) => "recalled it from {from} to review"
    :redated(from, to) => "changed its date from {date_text(from)} to {date_text(to)}"
  }
}

fn hop_text(hop: Hop) -> Text {
  match hop {
    :merged(from, into) => "it followed the merge of {from} into {into}"
    :picked(from, pick) => pick_text(from, pick)
    :undecided(from, trials) => left_for_review(from, trials_text(trials))
  }
}

fn pick_text(split: SenseId, pick: Pick) -> Text {
  if pick.is_by_first_tests() { return "{split} was split, and the tests picked {pick.into}" }
  how = if pick.is_rest { " as the rest" } else { "" }
  "{split} was split, and round {pick.round} picked {pick.into}{how}"
}

fn left_for_review(split: SenseId, verdicts: Str) -> Text {
  "{split} was split, and the tests left it for review: {verdicts}"
}

fn trials_text(trials: [Trial]) -> Text {
  if trials is [only] and only.round == 1 { return findings_text(only.findings) }
  trials.map(trial => trial_text(trial)).join("; ")
}

fn trial_text(trial: Trial) -> Text {
  if trial.findings.is_empty() { return "round {trial.round} has no tests" }
  "in round {trial.round}, {findings_text(trial.findings)}"
}

fn findings_text(findings: [Finding]) -> Text {
  findings.map(finding => finding_text(finding)).join(", ")
}

fn finding_text(finding: Finding) -> Text {
  match finding.verdict {
    some(:yes) => "{finding.sense} fits"
    some(:no) => "{finding.sense} doesn't fit"
    some(:unknown) => "{finding.sense} might fit"
    none => "{finding.sense} has no test"
  }
}

pub fn retirements(senses: Senses) -> List<Text> {
  var lines = List<Text>()
  for at in 0..senses.all.size { lines.append(retirement(senses, SenseId(at))) }
  lines
}

// What replaced this sense, or nothing if it's live.
pub fn retirement(senses: Senses, id: SenseId) -> List<Text> {
  match senses.all[Int(id)].fate {
    :live => []
    :merged(into, stamp) => [
      "{sense(senses, id)}: merged {stamped(stamp)}",
      "  into {sense(senses, into)}",
    ]
    :split(rounds) => {
      var lines: List<Text> = ["{sense(senses, id)}: split {stamped(rounds[0].stamp)}"]
      for at, round in rounds {
        if at > 0 { lines.push("  round {at + 1} {stamped(round.stamp)}") }
        indent = if at > 0 { "    " } else { "  " }
        lines.append(round_lines(senses, round).map(line => "{indent}{line}"))
      }

      lines
    }
  }
}

fn round_lines(senses: Senses, round: Round) -> List<Text> {
  var lines = List<Text>()
  for successor in round.successors {
    if successor.criterion is some(criterion) {
      lines.push("into {sense(senses, successor.sense)} (if {criterion.stated})")
    } else if round.rest != successor.sense {
      lines.push("into {sense(senses, successor.sense)} (no test)")
    }
  }

  if round.rest is some(rest) { lines.push("into {sense(senses, rest)} (the rest)") }
  lines
}

fn stamped(stamp: Stamp) -> Text { "by {stamp.by} on {time.date(stamp.at)}" }

pub fn whereabouts(entry: Entry, id: QuotationId) -> Text {
  match entry.quotation(id).place {
    :sense(under) => "{id} is under {sense(entry.senses, under)}"
    :batch(batch) => "{id} is in batch {batch}"
    :review => "{id} is in review"
  }
}

pub fn correction(entry: Entry, id: QuotationId) -> List<Text> {
  var lines: List<Text> = [cited(entry, id), whereabouts(entry, id)]
  if entry.double_of(id) is some(other) { lines.push("{id} is the same as {other}") }
  lines
}

// Where each of the quotations that a refinement tried is now, and the totals.
pub fn outcomes(entry: Entry, tried: [QuotationId]) -> List<Text> {
  filed = entry.filed_among(tried).size
  tried.map(id => whereabouts(entry, id)) + ["{filed} filed, {tried.size - filed} left in review"]
}

pub fn quotations(count: Int) -> Text { count.with_noun("quotation", "quotations") }

pub fn cited(entry: Entry, id: QuotationId) -> Text {
  "{id} {entry.quotations[Int(id)].citation.describe()}"
}

pub fn sense(senses: Senses, id: SenseId) -> Text {
  found = senses.all[Int(id)]
  "{found.number} [{id}] {found.gloss}"
}

fn in_order(senses: Senses) -> List<SenseId> {
  senses.live().sorted_by(id => sort_key(senses.all[Int(id)].number))
}

// Puts 2 before 10, and 2a between 2 and 3.
fn sort_key(number: Str) -> List<(Int, List<u8>)> {
  number.bytes
    .chunks_by(c => c.is_digit())
    .map(run => (if run[0].is_digit() { run.size } else { 0 }, copy run))
}

expect ["10", "2b", "1.10", "2", "1.9", "2a"].sorted_by(number => sort_key(number))
  == ["1.9", "1.10", "2", "2a", "2b", "10"]
