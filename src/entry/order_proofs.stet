// Proofs that a filing ends in the same place whether it comes before or after another command.
// Each is a function that tries it both ways, and claims that they agree. Nothing calls them.
part of entry

// A reader's filings are accepted or refused alike, and put each quotation in the same place,
// whether or not an editor has renumbered the senses meanwhile.
pub fn renumbering_changes_no_filing(
  entry: Entry,
  changes: [(SenseId, Number)],
  batch: BatchId,
  filings: [Filing],
  stamp: Stamp,
) -> ProofOnly<Bool> {
  claim result

  var plain = copy entry, renumbered = copy entry
  renumbered.renumber(changes) catch _ { return proof_only(true) }

  // The sheet is unchanged, and the route from each sense on it doesn't depend on any number.
  prove every id: SenseId, citation: Citation {
    resting_place(renumbered.senses, id, citation) == resting_place(entry.senses, id, citation)
  } by {
    routing.numbers_are_ignored(renumbered.senses, entry.senses, id, citation)
  }

  plain.file(batch, filings, stamp) catch _ {
    renumbered.file(batch, filings, stamp) catch _ { return proof_only(true) }
    return proof_only(false)
  }

  renumbered.file(batch, filings, stamp) catch _ { return proof_only(false) }
  proof_only(every at, each in plain.quotations { renumbered.quotations[at].place == each.place })
}

// Filings that come before a refinement put each quotation in the same place as they do if they
// come after it.
pub fn refining_first_changes_no_filing(
  entry: Entry,
  split: SenseId,
  round: Round,
  batch: BatchId,
  filings: [Filing],
  stamp: Stamp,
) -> ProofOnly<Bool> {
  claim result

  var early = copy entry, late = copy entry
  _ = late.refine(split, round) catch _ { return proof_only(true) }
  spec refined = late
  prove every id: SenseId, citation: Citation {
    resting_place(refined.senses, id, citation)
      == if routing.obstacle(entry.senses, id, citation) == split {
        resting_place(refined.senses, split, citation)
      } else {
        resting_place(entry.senses, id, citation)
      }
  } by {
    routing.refining_resumes(entry.senses, refined.senses, split, round, id, citation)
  }

  early.file(batch, filings, stamp) catch _ { return proof_only(true) }
  late.file(batch, filings, stamp) catch _ { return proof_only(false) }
  _ = early.refine(split, round) catch _ { return proof_only(false) }
  prove early.senses == refined.senses
  proof_only(
    every filing in filings {
      early.quotations[Int(filing.quotation)].place == late.quotations[Int(filing.quotation)].place
    }
  )
}

// A mistyped date does no lasting harm. A quotation that's corrected after it's filed ends in the
// same place as if it had been corrected before.
pub fn correcting_first_changes_no_filing(
  entry: Entry,
  date: Years?,
  batch: BatchId,
  filing: Filing,
  stamp: Stamp,
) -> ProofOnly<Bool> {
  claim result

  id = filing.quotation
  if entry.quotations.get(Int(id))?.place != :batch(batch) { return proof_only(true) }

  var early = copy entry, late = copy entry
  early.file(batch, [filing], stamp) catch _ { return proof_only(true) }
  early.redate(id, date, stamp) catch _ { return proof_only(false) }
  late.redate(id, date, stamp) catch _ { return proof_only(false) }
  late.file(batch, [filing], stamp) catch _ { return proof_only(false) }
  proof_only(early.quotations[Int(id)].place == late.quotations[Int(id)].place)
}
