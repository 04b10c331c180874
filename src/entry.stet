// Everything that's known about one word, and the rules that every change to it keeps. The changes
// themselves are in the parts.
import json { Json }
import ./citation { Citation, Years }
import ./filing { Choice, Filing }
import ./ids { BatchId, QuotationId, SenseId }
import ./quotation { Event, Place, Quotation, resting_place }
import ./refusal { Refusal }
import ./routing
import ./senses {
  Draft, Gloss, Number, Round, Sense, Senses, Stamp, adds_round, extends_records, has_no_repeats,
  has_same_fates, keeps_fates, keeps_numbers, keeps_records,
}

part entry/adding, entry/batches, entry/filing, entry/revising, entry/correcting
part entry/order_proofs

// A batch is taken only once, so its id always stands for the same sheet of numbers.
pub type Batch = waiting | taken(Loan) | closed

// `numbering` is what each number meant when the reader took the batch.
pub data Loan { reader: Text, numbering: List<Numbered>, is_review: Bool }
pub data Numbered { number: Number, sense: SenseId }

pub type BatchSize = Int where it >= 1

pub type Entry {
  pub readonly word: Text,
  pub readonly senses: Senses,
  pub readonly batches: List<Batch>,
  pub readonly quotations: List<Quotation>,
}
  // Every quotation is under a live sense, in an open batch or in the review spool.
  claim every quotation in @quotations { is_open(quotation.place, @senses, @batches) },
    "a quotation is under a retired sense, or in a batch that isn't open"
  claim every batch in @batches {
    if batch is :taken(loan) {
      every each in loan.numbering { @senses.has(each.sense) }
    }
  },
    "a batch's sheet names a sense that doesn't exist"
  // allow(slow-guard): a sheet has some hundreds of senses at most, and each reader has one sheet.
  claim every batch in @batches {
    if batch is :taken(loan) { is_unambiguous(loan.numbering) }
  },
    "a batch's sheet has the same number twice"
  // No quotation is lost, and its history only grows. Only `redate` alters one, and just its date.
  claim every method { keeps_all(old @quotations, @quotations) }
  claim every method except [redate] { keeps_citations(old @quotations, @quotations) }
  // Only `add` brings in a quotation.
  claim every method except [add] { @quotations.size == old @quotations.size }
  // The record of a retired sense never changes, except that `refine` adds a round to a split.
  claim every method { extends_records(old @senses, @senses) }
  claim every method except [refine] { keeps_records(old @senses, @senses) }
  // Only a merge or a split retires a sense, and only a renumbering changes a sense's number.
  claim every method except [merge, split, refine] { keeps_fates(old @senses, @senses) }
  claim every method except [renumber] { keeps_numbers(old @senses, @senses) }
  // Unless someone recalls or corrects it, a filed quotation goes just where the records of
  // retirement lead, and its history says how.
  claim every method except [recall, redate] {
    follows_records(old @quotations, @quotations, @senses)
  }
  // Only a reader's filing, a later round or a corrected date takes a quotation from a batch or the
  // spool to a sense.
  claim every method except [file, file_one, refine, release, redate] {
    files_nothing(old @quotations, @quotations)
  }
  // Only these touch a quotation that's in a batch or the spool, and each says how.
  claim every method except [take_batch, take_review, release, file, file_one, refine, redate] {
    leaves_unfiled(old @quotations, @quotations)
  }
  // A sheet's numbers never change their meaning, and a closed batch is never used again.
  claim every method { keeps_sheets(old @batches, @batches) }
  // A new sheet has just the live senses, each with the number that it has then.
  claim every method { lends_true_sheets(old @batches, @batches, @senses) }

pub Entry is Json { is_saved = true }

fn is_open(place: Place, senses: Senses, batches: [Batch]) -> Bool {
  match place {
    :sense(id) => senses.is_live(id)
    :batch(id) => batches.get(Int(id)) is some(:waiting | :taken(_))
    :review => true
  }
}

pub fn Entry.new(word: Str) -> Entry {
  Entry { word, senses: Senses(), batches: [], quotations: [] }
}

pub fn Entry.quotations_in(self, place: Place) -> List<QuotationId> {
  claim every id in result {
    Int(id) < @quotations.size and @quotations[Int(id)].place == place
  }

  claim every at, quotation in @quotations {
    if quotation.place == place { result.has(QuotationId(at)) }
  }

  var found = List<QuotationId>()
  for at, quotation in @quotations {
    if quotation.place == place { found.push(QuotationId(at)) }
  }

  found
}

pub fn Entry.filed_among(self, named: [QuotationId]) -> List<QuotationId> {
  named.filter(id => @quotations[Int(id)].place is :sense(_))
}

pub fn Entry.quotation(self, id: QuotationId) -> read Quotation {
  @quotations.get(Int(id)) else fail Refusal.no_such_quotation(id)
}

// The terms that the claims use. Four are internal only because `stet check` would otherwise call
// them unused, as it overlooks a claim on methods that are in other files.

spec fn is_unambiguous(numbering: [Numbered]) -> Bool {
  every at, each in numbering {
    every earlier in 0..at { numbering[earlier].number != each.number }
  }
}

spec fn keeps_all(before: [Quotation], after: [Quotation]) -> Bool {
  after.size >= before.size and every at, earlier in before { after[at].continues(earlier) }
}

internal spec fn keeps_citations(before: [Quotation], after: [Quotation]) -> Bool {
  after.size >= before.size
    and every at, earlier in before { after[at].citation == earlier.citation }
}

spec fn follows_records(before: [Quotation], after: [Quotation], senses: Senses) -> Bool {
  after.size >= before.size and every at, earlier in before {
    if earlier.place is :sense(id) {
      after[at].place == resting_place(senses, id, earlier.citation)
        and after[at].records_route(earlier.history.size, id, senses)
    }
  }
}

internal spec fn files_nothing(before: [Quotation], after: [Quotation]) -> Bool {
  every at, quotation in after {
    if quotation.place is :sense(_) {
      before.get(at) is some(earlier) and earlier.place is :sense(_)
    }
  }
}

internal spec fn leaves_unfiled(before: [Quotation], after: [Quotation]) -> Bool {
  after.size >= before.size
    and every at, earlier in before { earlier.place is :sense(_) or after[at] == earlier }
}

spec fn keeps_sheets(before: [Batch], after: [Batch]) -> Bool {
  after.size >= before.size and every at, earlier in before {
    earlier is :waiting or after[at] == earlier or after[at] is :closed
  }
}

internal spec fn lends_true_sheets(before: [Batch], after: [Batch], senses: Senses) -> Bool {
  every at, batch in after {
    if batch is :taken(loan) and before.get(at) is not some(:taken(_)) {
      is_sheet_of(loan.numbering, senses)
    }
  }
}

spec fn is_sheet_of(numbering: [Numbered], senses: Senses) -> Bool {
  (every each in numbering {
    senses.is_live(each.sense) and senses.all[Int(each.sense)].number == each.number
  })
    and every at, sense in senses.all {
      if sense.fate is :live {
        any each in numbering { Int(each.sense) == at }
      }
    }
}

// True if this can replace `earlier` with no quotation, record or sheet lost.
pub spec fn Entry.continues(self, earlier: Entry) -> Bool {
  @word == earlier.word
    and keeps_all(earlier.quotations, @quotations)
    and extends_records(earlier.senses, @senses)
    and keeps_sheets(earlier.batches, @batches)
}
