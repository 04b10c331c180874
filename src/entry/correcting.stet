// Putting right a wrong filing or a wrong date.
part of entry

// Sends a filed quotation to review, which is how a mistake is put right.
pub fn Entry.recall(edit self, id: QuotationId, stamp: Stamp) {
  claim succeeds == ((old @quotations).get(Int(id)) is some(named) and named.place is :sense(_))
  claim every at, earlier in old @quotations {
    if succeeds and at == Int(id) {
      @quotations[at].place is :review and @quotations[at].waits_on() is none
    } else {
      @quotations[at] == earlier
    }
  }

  :sense(sense) = @quotation(id).place else fail Refusal.not_filed(id)
  @quotations[Int(id)].move(:review, :recalled(sense), stamp)
}

// Corrects a quotation's date, wherever it is. Giving the date that it has changes nothing.
pub fn Entry.redate(edit self, id: QuotationId, date: Years?, stamp: Stamp) {
  claim succeeds == (Int(id) < old @quotations.size)

  // No sense is touched, and no other quotation.
  claim @senses == old @senses and @batches == old @batches
  claim every at, earlier in old @quotations {
    if at == Int(id) and earlier.citation.date != date {
      @quotations[at].is_corrected(earlier, date, @senses, stamp)
    } else {
      @quotations[at] == earlier
    }
  }

  if @quotation(id).citation.date == date { return }
  @quotations[Int(id)].redate(@senses, date, stamp)
}

// The first other quotation that now has the same date, source and text.
pub fn Entry.double_of(self, id: QuotationId) -> QuotationId? {
  require Int(id) < @quotations.size
  claim if result is some(other) {
    other != id and @quotations.get(Int(other))?.citation == @quotations[Int(id)].citation
  }

  claim every at, each in @quotations {
    if at != Int(id) and each.citation == @quotations[Int(id)].citation {
      result is some(first) and Int(first) <= at
    }
  }

  for at, each in @quotations {
    if at != Int(id) and each.citation == @quotations[Int(id)].citation { return QuotationId(at) }
  }

  none
}
