// Adding quotations to an entry, each of them once.
part of entry

// Puts the citations in new batches, and returns how many it added. It skips any that the entry
// has or once had, so it's safe to add the same ones again after a crash or a correction.
pub fn Entry.add(edit self, citations: [Citation], size: BatchSize, stamp: Stamp) -> Int {
  // Afterwards the entry knows each of them, whether it was added or skipped.
  claim every citation in citations { is_among(citation, @quotations) }

  // Adding the same ones again adds nothing, whatever has happened since (see `added_for_good`).
  claim if every citation in citations { is_among(citation, old @quotations) } { result == 0 }

  // Each new quotation is one of those, isn't a double of another, and waits in a new batch.
  claim @quotations.size == old @quotations.size + result
  claim every at in old @quotations.size..@quotations.size {
    citations.has(@quotations[at].citation)
      and (every earlier in 0..at { not @quotations[earlier].has_had(@quotations[at].citation) })
      and @is_new_batch(@quotations[at].place, old @batches.size)
  }

  fresh = unseen(citations, @quotations)
  for done, citation in fresh {
    invariant @quotations.size == old @quotations.size + done
    invariant every at in old @batches.size..@batches.size { @batches[at] is :waiting }
    invariant every at in old @quotations.size..@quotations.size {
      @quotations[at].citation == fresh[at - old @quotations.size]
        and @quotations[at].history is [only]
        and only.step is :added(_)
        and @quotations[at].place is :batch(id)
        and old @batches.size <= Int(id) < @batches.size
    }

    if done % size == 0 { @batches.push(:waiting) }
    batch = BatchId(@batches.size - 1)
    history: List<Event> = [Event { step: :added(batch), stamp }]
    @quotations.push(Quotation { citation, place: :batch(batch), history })
  }

  fresh.size
}

// Returns each of the citations that no quotation has ever had, once.
fn unseen(citations: [Citation], quotations: [Quotation]) -> List<Citation> {
  claim has_no_repeats(result)
  claim every citation in result {
    citations.has(citation) and not is_among(citation, quotations)
  }

  claim every citation in citations { result.has(citation) or is_among(citation, quotations) }

  var known = all_citations(quotations), fresh = List<Citation>()
  spec had = known
  for citation in citations {
    invariant every each: Citation { known.has(each) == (had.has(each) or fresh.has(each)) }

    if known.add(citation) { fresh.push(citation) }
  }

  fresh
}

fn all_citations(quotations: [Quotation]) -> Set<Citation> {
  claim every each: Citation { result.has(each) == is_among(each, quotations) }

  var found = Set<Citation>()
  for quotation in quotations { found.extend(quotation.citations()) }

  found
}

// No command makes an entry forget a line that it was given.
pub proof fn added_for_good(earlier: Entry, later: Entry, citation: Citation) {
  require later.continues(earlier)
  claim if is_among(citation, earlier.quotations) { is_among(citation, later.quotations) }
}

// The terms that the claims use.

spec fn is_among(citation: Citation, quotations: [Quotation]) -> Bool {
  any quotation in quotations { quotation.has_had(citation) }
}
