// Lending batches to readers, and taking them back.
part of entry

// Lends the reader the oldest waiting batch. One who already has a batch gets that again, so a
// crash before the sheet is printed strands no work.
pub fn Entry.take_batch(edit self, stamp: Stamp) -> BatchId {
  // Every quotation stays where it is, and no one else's batch is taken from them.
  claim every at, earlier in old @quotations { @quotations[at].place == earlier.place }
  claim if succeeds { @is_held_by(result, stamp.by) }
  claim if fails {
    every batch in old @batches { batch is not :waiting }
  }

  if @batch_held_by(stamp.by) is some(held) { return held }
  id = BatchId(@batches.find_where(batch => batch is :waiting) else fail Refusal.nothing_waiting)

  @batches[Int(id)] = :taken(@new_loan(stamp.by, is_review: false))
  for edit quotation in @quotations {
    if quotation.place == :batch(id) { quotation.move(:batch(id), :taken(id), stamp) }
  }

  id
}

// Like `take_batch`, but makes the batch from what has waited longest in the review spool. So a
// quotation that nobody can place goes to the back, and doesn't hold up the rest.
pub fn Entry.take_review(edit self, size: BatchSize, stamp: Stamp) -> BatchId {
  // Nothing moves, except from the spool to the reader's new batch.
  claim every at, earlier in old @quotations {
    @quotations[at] == earlier
      or (succeeds and earlier.place is :review and @quotations[at].place == :batch(result))
  }

  claim if succeeds { @is_held_by(result, stamp.by) }
  claim if fails {
    every quotation in old @quotations { quotation.place is not :review }
  }

  if @batch_held_by(stamp.by) is some(held) { return held }
  spool = @quotations_in(:review).sorted_by(id => @quotations[Int(id)].last_moved())
  if spool.is_empty() { fail Refusal.spool_is_empty }

  batch = BatchId(@batches.size)
  @batches.push(:taken(@new_loan(stamp.by, is_review: true)))
  for id in spool.first_items(size) {
    @quotations[Int(id)].move(:batch(batch), :taken(batch), stamp)
  }

  batch
}

// Closes a batch, and returns where its unfiled quotations have gone: back to the spool if they
// came from there, or else to a new waiting batch, which will have its own sheet.
pub fn Entry.release(edit self, batch: BatchId, stamp: Stamp) -> Place {
  claim succeeds == ((old @batches).get(Int(batch)) is some(:taken(_)))
  claim if succeeds {
    (old @batches)[Int(batch)] is :taken(loan)
      and @batches[Int(batch)] is :closed
      and if loan.is_review { result is :review } else { @is_new_batch(result, old @batches.size) }
  }

  // What was in the batch goes there, or on from there, and nothing else is touched.
  claim every at, earlier in old @quotations {
    if succeeds and earlier.place == :batch(batch) {
      @quotations[at].place
        == if result is :review { earlier.place_on_return(@senses) } else { result }
    } else {
      @quotations[at] == earlier
    }
  }

  place: Place = if @loan(batch).is_review { :review } else { :batch(BatchId(@batches.size)) }
  if place is :batch(_) { @batches.push(:waiting) }
  for edit quotation in @quotations {
    if quotation.place != :batch(batch) { continue }
    if place is :review {
      quotation.return_to_spool(@senses, batch, stamp)
    } else {
      quotation.move(place, :released(batch), stamp)
    }
  }

  @batches[Int(batch)] = :closed
  place
}

pub fn Entry.loan(self, id: BatchId) -> Loan {
  match @batches.get(Int(id)) else fail Refusal.no_such_batch(id) {
    :taken(loan) => loan
    :waiting => fail Refusal.not_taken(id)
    :closed => fail Refusal.closed(id)
  }
}

fn Entry.batch_held_by(self, reader: Str) -> BatchId? {
  BatchId(try @batches.find_where(batch => batch is :taken(loan) and loan.reader == reader))
}

fn Entry.new_loan(self, reader: Str, is_review: Bool) -> Loan {
  claim is_sheet_of(result.numbering, @senses) and is_unambiguous(result.numbering)
  claim result.reader == reader and result.is_review == is_review

  numbering =
    @senses.live().map(sense => Numbered { number: @senses.all[Int(sense)].number, sense })
  Loan { reader, numbering, is_review }
}

// The terms that the claims use.

spec fn Entry.is_held_by(self, batch: BatchId, reader: Str) -> Bool {
  @batches.get(Int(batch)) is some(:taken(loan)) and loan.reader == reader
}

// True of a waiting batch that's not among the first `earlier`.
spec fn Entry.is_new_batch(self, place: Place, earlier: Int) -> Bool {
  place is :batch(id) and Int(id) >= earlier and @batches.get(Int(id)) is some(:waiting)
}
