// A reader's filings, which may come after the senses have been revised.
part of entry

// Files some or all of a batch, which closes once it's empty. A filing that has been made already
// is passed over, so it's safe to send the same ones again after a crash.
pub fn Entry.file(edit self, batch: BatchId, filings: [Filing], stamp: Stamp) {
  // It's accepted just when every filing is valid, whatever editors have done since.
  claim succeeds == (old self).can_file(batch, filings, stamp.by)

  // Each filing is carried out, unless it's a repeat, and no other quotation is touched.
  claim if succeeds {
    every filing in filings { is_carried_out(filing, batch, old self, @quotations) }
  }

  claim every at, earlier in old @quotations {
    @quotations[at] == earlier or any filing in filings { Int(filing.quotation) == at }
  }

  claim @senses == old @senses and @quotations.size == old @quotations.size

  // The batch closes once it's empty, which frees its reader to take another.
  claim if succeeds and (old @batches).get(Int(batch)) is some(:taken(_)) {
    (@batches[Int(batch)] is :closed) == every each in @quotations { each.place != :batch(batch) }
  }

  var seen = Set<QuotationId>()
  for done, filing in filings {
    invariant every id: QuotationId {
      seen.has(id) == any at in 0..done { filings[at].quotation == id }
    }

    invariant (old self).can_file(batch, filings[..done], stamp.by)
    invariant every at in 0..done { is_carried_out(filings[at], batch, old self, @quotations) }
    invariant every at, earlier in old @quotations {
      seen.has(QuotationId(at)) or @quotations[at] == earlier
    }

    if not seen.add(filing.quotation) { fail Refusal.filed_twice(filing.quotation) }
    quotation = @quotation(filing.quotation)
    if quotation.place == :batch(batch) or not quotation.was_filed(batch, filing.choice) {
      @file_one(batch, filing.quotation, filing.choice, stamp)
    }
  }

  if @batches.get(Int(batch)) is some(:taken(_))
      and not @quotations.any(each => each.place == :batch(batch)) {
    @batches[Int(batch)] = :closed
  }
}

fn Entry.file_one(edit self, batch: BatchId, id: QuotationId, choice: Choice, stamp: Stamp) {
  // The quotation goes where the sense that the reader meant leads, and no other one is touched.
  claim if succeeds {
    (old @batches)[Int(batch)] is :taken(sheet)
      and sheet.reader == stamp.by
      and (old @quotations)[Int(id)].place == :batch(batch)
      and is_filed_as(@quotations[Int(id)], choice, sheet, @senses)
      and records_filing(
        @quotations[Int(id)],
        (old @quotations)[Int(id)].history.size,
        batch,
        choice,
        sheet,
        @senses,
      )
  }

  claim every at, earlier in old @quotations { at == Int(id) or @quotations[at] == earlier }
  claim succeeds == (old self).is_valid_filing(batch, id, choice, stamp.by)
  claim @senses == old @senses
    and @batches == old @batches
    and @quotations.size == old @quotations.size

  loan = @loan(batch)
  if loan.reader != stamp.by { fail Refusal.held_by(batch, loan.reader) }
  if @quotation(id).place != :batch(batch) { fail Refusal.not_in_batch(id, batch) }
  meant = loan.meaning(choice)
  if meant is some(sense) and not @senses.has(sense) { fail Refusal.no_such_sense(sense) }

  edit quotation = @quotations[Int(id)]
  if meant is some(sense) {
    quotation.move(:sense(sense), :filed(batch, choice, sense), stamp)
    quotation.route_from(@senses, sense, stamp)
  } else {
    quotation.move(:review, :filed(batch, choice, none), stamp)
  }
}

// A number means what it did on the reader's sheet, whatever it has come to mean since.
fn Loan.meaning(self, choice: Choice) -> SenseId? {
  match choice {
    :number(number) => {
      found =
        @numbering.first_where(each => each.number == number) else fail Refusal.not_on_sheet(number)
      found.sense
    }
    :sense(id) => id
    :review => none
  }
}

// The terms that the claims use.

spec fn Entry.can_file(self, batch: BatchId, filings: [Filing], reader: Str) -> Bool {
  every at, filing in filings {
    (every earlier in 0..at { filings[earlier].quotation != filing.quotation })
      and (@is_valid_filing(batch, filing.quotation, filing.choice, reader)
        or @is_repeat(batch, filing))
  }
}

// The reader holds the batch, the quotation is in it, and the choice names a sense, live or not.
spec fn Entry.is_valid_filing(
  self,
  batch: BatchId,
  id: QuotationId,
  choice: Choice,
  reader: Str,
) -> Bool {
  @batches.get(Int(batch)) is some(:taken(sheet))
    and sheet.reader == reader
    and @quotations.get(Int(id)) is some(quotation)
    and quotation.place == :batch(batch)
    and match choice {
      :number(number) => any each in sheet.numbering { each.number == number }
      :sense(sense) => Int(sense) < @senses.all.size
      :review => true
    }
}

// The quotation has left the batch already, by this same filing.
spec fn Entry.is_repeat(self, batch: BatchId, filing: Filing) -> Bool {
  @quotations.get(Int(filing.quotation)) is some(quotation)
    and quotation.place != :batch(batch)
    and any event in quotation.history {
      event.step is :filed(from, choice, _) and from == batch and choice == filing.choice
    }
}

spec fn is_carried_out(filing: Filing, batch: BatchId, before: Entry, after: [Quotation]) -> Bool {
  before.quotations.get(Int(filing.quotation)) is some(earlier)
    and after.get(Int(filing.quotation)) is some(quotation)
    and if earlier.place == :batch(batch) {
      before.batches.get(Int(batch)) is some(:taken(sheet))
        and is_filed_as(quotation, filing.choice, sheet, before.senses)
        and records_filing(
          quotation, earlier.history.size, batch, filing.choice, sheet, before.senses,
        )
    } else {
      quotation == earlier
    }
}

spec fn is_filed_as(quotation: Quotation, choice: Choice, sheet: Loan, senses: Senses) -> Bool {
  match choice {
    :number(number) => any each in sheet.numbering {
      each.number == number and is_routed_from(quotation, each.sense, senses)
    }
    :sense(id) => is_routed_from(quotation, id, senses)
    :review => quotation.place is :review and quotation.waits_on() is none
  }
}

spec fn is_routed_from(quotation: Quotation, id: SenseId, senses: Senses) -> Bool {
  quotation.place == resting_place(senses, id, quotation.citation)
    and if quotation.place is :review {
      quotation.waits_on() == routing.obstacle(senses, id, quotation.citation)
    }
}

// True if the history, from the event at `since` on, has the filing and then its route.
spec fn records_filing(
  quotation: Quotation,
  since: Int,
  batch: BatchId,
  choice: Choice,
  sheet: Loan,
  senses: Senses,
) -> Bool {
  quotation.history.get(since) is some(event)
    and event.step is :filed(from, chosen, meant)
    and from == batch
    and chosen == choice
    and event.stamp.by == sheet.reader
    and match choice {
      :number(number) => any each in sheet.numbering {
        each.number == number and meant == each.sense
      }
      :sense(id) => meant == id
      :review => meant is none
    }
    and if meant is some(sense) {
      quotation.records_route(since + 1, sense, senses)
    } else {
      quotation.history.size == since + 1
    }
}
