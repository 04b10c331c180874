// Everything that's known about one word, and the changes that commands make to it.
import json { Json }
import ./citation { Citation, Years }
import ./filing { Choice, Filing }
import ./ids { BatchId, QuotationId, SenseId }
import ./quotation { Event, Place, Quotation, resting_place }
import ./refusal { Refusal }
import ./routing
import ./senses {
  Draft, Gloss, Number, Round, Sense, Senses, Stamp, adds_round, extends_records, has_no_repeats,
  has_same_fates, keeps_fates, keeps_numbers, keeps_records,
}

// A batch is taken only once, so its id always stands for the same sheet of numbers.
pub type Batch = waiting | taken(Loan) | closed

// `numbering` is what each number meant when the reader took the batch.
pub data Loan { reader: Text, numbering: List<Numbered>, is_review: Bool }
pub data Numbered { number: Number, sense: SenseId }

pub type BatchSize = Int where it >= 1

pub type Entry {
  pub readonly word: Text,
  pub readonly senses: Senses,
  pub readonly batches: List<Batch>,
  pub readonly quotations: List<Quotation>,
}
  // Every quotation is under a live sense, in an open batch or in the review spool.
  claim every quotation in @quotations { is_open(quotation.place, @senses, @batches) },
    "a quotation is under a retired sense, or in a batch that isn't open"
  claim every batch in @batches {
    if batch is :taken(loan) {
      every each in loan.numbering { @senses.has(each.sense) }
    }
  },
    "a batch's sheet names a sense that doesn't exist"
  // allow(slow-guard): a sheet has some hundreds of senses at most, and each reader has one sheet.
  claim every batch in @batches {
    if batch is :taken(loan) { is_unambiguous(loan.numbering) }
  },
    "a batch's sheet has the same number twice"
  // No quotation is lost, and its history only grows. Only `redate` alters one, and just its date.
  claim every method { keeps_all(old @quotations, @quotations) }
  claim every method except [redate] { keeps_citations(old @quotations, @quotations) }
  // Only `add` brings in a quotation.
  claim every method except [add] { @quotations.size == old @quotations.size }
  // The record of a retired sense never changes, except that `refine` adds a round to a split.
  claim every method { extends_records(old @senses, @senses) }
  claim every method except [refine] { keeps_records(old @senses, @senses) }
  // Only a merge or a split retires a sense, and only a renumbering changes a sense's number.
  claim every method except [merge, split, refine] { keeps_fates(old @senses, @senses) }
  claim every method except [renumber] { keeps_numbers(old @senses, @senses) }
  // Unless someone recalls or corrects it, a filed quotation goes just where the records of
  // retirement lead, and its history says how.
  claim every method except [recall, redate] {
    follows_records(old @quotations, @quotations, @senses)
  }
  // Only a reader's filing, a later round or a corrected date takes a quotation from a batch or the
  // spool to a sense.
  claim every method except [file, file_one, refine, release, redate] {
    files_nothing(old @quotations, @quotations)
  }
  // Only these touch a quotation that's in a batch or the spool, and each says how.
  claim every method except [take_batch, take_review, release, file, file_one, refine, redate] {
    leaves_unfiled(old @quotations, @quotations)
  }
  // A sheet's numbers never change their meaning, and a closed batch is never used again.
  claim every method { keeps_sheets(old @batches, @batches) }
  // A new sheet has just the live senses, each with the number that it has then.
  claim every method { lends_true_sheets(old @batches, @batches, @senses) }

pub Entry is Json { is_saved = true }

fn is_open(place: Place, senses: Senses, batches: [Batch]) -> Bool {
  match place {
    :sense(id) => senses.is_live(id)
    :batch(id) => batches.get(Int(id)) is some(:waiting | :taken(_))
    :review => true
  }
}

spec fn is_unambiguous(numbering: [Numbered]) -> Bool {
  every at, each in numbering {
    every earlier in 0..at { numbering[earlier].number != each.number }
  }
}

spec fn keeps_all(before: [Quotation], after: [Quotation]) -> Bool {
  after.size >= before.size and every at, earlier in before { after[at].continues(earlier) }
}

spec fn keeps_citations(before: [Quotation], after: [Quotation]) -> Bool {
  after.size >= before.size
    and every at, earlier in before { after[at].citation == earlier.citation }
}

spec fn follows_records(before: [Quotation], after: [Quotation], senses: Senses) -> Bool {
  after.size >= before.size and every at, earlier in before {
    if earlier.place is :sense(id) {
      after[at].place == resting_place(senses, id, earlier.citation)
        and after[at].records_route(earlier.history.size, id, senses)
    }
  }
}

spec fn files_nothing(before: [Quotation], after: [Quotation]) -> Bool {
  every at, quotation in after {
    if quotation.place is :sense(_) {
      before.get(at) is some(earlier) and earlier.place is :sense(_)
    }
  }
}

spec fn leaves_unfiled(before: [Quotation], after: [Quotation]) -> Bool {
  after.size >= before.size
    and every at, earlier in before { earlier.place is :sense(_) or after[at] == earlier }
}

spec fn keeps_sheets(before: [Batch], after: [Batch]) -> Bool {
  after.size >= before.size and every at, earlier in before {
    earlier is :waiting or after[at] == earlier or after[at] is :closed
  }
}

spec fn lends_true_sheets(before: [Batch], after: [Batch], senses: Senses) -> Bool {
  every at, batch in after {
    if batch is :taken(loan) and before.get(at) is not some(:taken(_)) {
      is_sheet_of(loan.numbering, senses)
    }
  }
}

spec fn is_sheet_of(numbering: [Numbered], senses: Senses) -> Bool {
  (every each in numbering {
    senses.is_live(each.sense) and senses.all[Int(each.sense)].number == each.number
  })
    and every at, sense in senses.all {
      if sense.fate is :live {
        any each in numbering { Int(each.sense) == at }
      }
    }
}

// True if this can replace `earlier` with no quotation, record or sheet lost.
pub spec fn Entry.continues(self, earlier: Entry) -> Bool {
  @word == earlier.word
    and keeps_all(earlier.quotations, @quotations)
    and extends_records(earlier.senses, @senses)
    and keeps_sheets(earlier.batches, @batches)
}

pub fn Entry.new(word: Str) -> Entry {
  Entry { word, senses: Senses(), batches: [], quotations: [] }
}

pub fn Entry.quotations_in(self, place: Place) -> List<QuotationId> {
  claim every id in result {
    Int(id) < @quotations.size and @quotations[Int(id)].place == place
  }

  claim every at, quotation in @quotations {
    if quotation.place == place { result.has(QuotationId(at)) }
  }

  var found = List<QuotationId>()
  for at, quotation in @quotations {
    if quotation.place == place { found.push(QuotationId(at)) }
  }

  found
}

pub fn Entry.filed_among(self, named: [QuotationId]) -> List<QuotationId> {
  named.filter(id => @quotations[Int(id)].place is :sense(_))
}

pub fn Entry.quotation(self, id: QuotationId) -> read Quotation {
  @quotations.get(Int(id)) else fail Refusal.no_such_quotation(id)
}

// The first other quotation that now has the same date, source and text.
pub fn Entry.double_of(self, id: QuotationId) -> QuotationId? {
  require Int(id) < @quotations.size
  claim if result is some(other) {
    other != id and @quotations.get(Int(other))?.citation == @quotations[Int(id)].citation
  }

  claim every at, each in @quotations {
    if at != Int(id) and each.citation == @quotations[Int(id)].citation {
      result is some(first) and Int(first) <= at
    }
  }

  for at, each in @quotations {
    if at != Int(id) and each.citation == @quotations[Int(id)].citation { return QuotationId(at) }
  }

  none
}

pub fn Entry.loan(self, id: BatchId) -> Loan {
  match @batches.get(Int(id)) else fail Refusal.no_such_batch(id) {
    :taken(loan) => loan
    :waiting => fail Refusal.not_taken(id)
    :closed => fail Refusal.closed(id)
  }
}

pub fn Entry.define(edit self, number: Number, gloss: Gloss) -> SenseId {
  claim succeeds == (old @senses).are_free([number], leaving: [])
  claim if succeeds { @senses.all == old @senses.all + [Sense { number, gloss }] }

  @senses.define(number, gloss)
}

pub fn Entry.reword(edit self, id: SenseId, gloss: Gloss) {
  claim succeeds == (old @senses).is_live(id)
  claim if succeeds { @senses.all[Int(id)].gloss == gloss }

  @senses.reword(id, gloss)
}

pub fn Entry.renumber(edit self, changes: [(SenseId, Number)]) {
  claim succeeds == (old @senses).can_renumber(changes)
  claim if succeeds {
    every (id, number) in changes { @senses.all[Int(id)].number == number }
  }

  // Renumbering moves no quotation, and leaves every reader's sheet as it is.
  claim @quotations == old @quotations and @batches == old @batches
  claim has_same_fates(@senses, old @senses)

  @senses.renumber(changes)
}

pub fn Entry.merge(
  edit self,
  merged: [SenseId],
  number: Number,
  gloss: Gloss,
  stamp: Stamp,
) -> SenseId {
  claim succeeds == (old @senses).can_merge(merged, number)

  // A merge sends nothing back, and moves only what was under the merged senses.
  claim if succeeds {
    every at, earlier in old @quotations {
      @quotations[at].place
        == if earlier.place is :sense(id) and merged.has(id) {
          :sense(result)
        } else {
          earlier.place
        }
    }
  }

  // It retires the senses that were named, and no others.
  claim if succeeds {
    every at, sense in old @senses.all {
      @senses.all[at].fate
        == if merged.has(SenseId(at)) { :merged(result, stamp) } else { sense.fate }
    }
  }

  into = @senses.merge(merged, number, gloss, stamp)
  route_filed(edit @quotations, @senses, stamp)
  into
}

pub fn Entry.split(edit self, id: SenseId, drafts: [Draft], stamp: Stamp, has_rest: Bool = false) {
  claim succeeds == (old @senses).can_split(id, drafts)

  // A split retires one sense. It leaves every other as it is, and moves nothing from elsewhere.
  claim if succeeds { @senses.records_split(id, drafts, has_rest) }
  claim every at, sense in old @senses.all { at == Int(id) or @senses.all[at] == sense }
  claim every at, earlier in old @quotations {
    earlier.place == :sense(id) or @quotations[at].place == earlier.place
  }

  @senses.split(id, drafts, stamp, has_rest)
  route_filed(edit @quotations, @senses, stamp)
}

// Adds a round to a split, routes what waits on it in the spool, and returns the round's number.
pub fn Entry.refine(edit self, id: SenseId, round: Round) -> Int {
  claim succeeds == (old @senses).can_refine(id, round)
  claim if succeeds { adds_round(old @senses, @senses, id, round) } else { @senses == old @senses }

  // Nothing else is touched.
  claim @batches == old @batches
  claim every at, earlier in old @quotations {
    if succeeds and earlier.place is :review and earlier.waits_on() == id {
      @quotations[at].has_tried_new_rounds(earlier, id, @senses)
    } else {
      @quotations[at] == earlier
    }
  }

  number = @senses.refine(id, round)
  for done, edit quotation in @quotations {
    invariant every at, earlier in old @quotations {
      if at < done and earlier.place is :review and earlier.waits_on() == id {
        @quotations[at].has_tried_new_rounds(earlier, id, @senses)
      } else {
        @quotations[at] == earlier
      }
    }

    if quotation.place is :review and quotation.waits_on() == id {
      quotation.try_new_rounds(@senses, id, round.stamp)
    }
  }

  number
}

// What was filed before a revision goes the same way as what's filed after it.
fn route_filed(edit quotations: List<Quotation>, senses: Senses, stamp: Stamp) {
  claim quotations.size == old quotations.size and keeps_all(old quotations, quotations)
  claim follows_records(old quotations, quotations, senses)
  claim every at, earlier in old quotations {
    earlier.place is :sense(_) or quotations[at] == earlier
  }

  for edit quotation in quotations {
    if quotation.place is :sense(id) { quotation.route_from(senses, id, stamp) }
  }
}

// Puts the citations in new batches, and returns how many it added. It leaves out any that the
// entry has or once had, so it's safe to add the same ones again after a crash or a correction.
pub fn Entry.add(edit self, citations: [Citation], size: BatchSize, stamp: Stamp) -> Int {
  // None is left out.
  claim every citation in citations { is_among(citation, @quotations) }

  // Adding the same ones again adds nothing, whatever has happened since (see `added_for_good`).
  claim if every citation in citations { is_among(citation, old @quotations) } { result == 0 }

  // Each new quotation is one of those, isn't a double of another, and waits in a new batch.
  claim @quotations.size == old @quotations.size + result
  claim every at in old @quotations.size..@quotations.size {
    citations.has(@quotations[at].citation)
      and (every earlier in 0..at { not @quotations[earlier].has_had(@quotations[at].citation) })
      and @is_new_batch(@quotations[at].place, old @batches.size)
  }

  fresh = unseen(citations, @quotations)
  for done, citation in fresh {
    invariant @quotations.size == old @quotations.size + done
    invariant every at in old @batches.size..@batches.size { @batches[at] is :waiting }
    invariant every at in old @quotations.size..@quotations.size {
      @quotations[at].citation == fresh[at - old @quotations.size]
        and @quotations[at].history is [only]
        and only.step is :added(_)
        and @quotations[at].place is :batch(id)
        and old @batches.size <= Int(id) < @batches.size
    }

    if done % size == 0 { @batches.push(:waiting) }
    batch = BatchId(@batches.size - 1)
    history: List<Event> = [Event { step: :added(batch), stamp }]
    @quotations.push(Quotation { citation, place: :batch(batch), history })
  }

  fresh.size
}

spec fn is_among(citation: Citation, quotations: [Quotation]) -> Bool {
  any quotation in quotations { quotation.has_had(citation) }
}

// No command makes an entry forget a line that it was given.
pub proof fn added_for_good(earlier: Entry, later: Entry, citation: Citation) {
  require later.continues(earlier)
  claim if is_among(citation, earlier.quotations) { is_among(citation, later.quotations) }
}

// Returns each of the citations that no quotation has ever had, once.
fn unseen(citations: [Citation], quotations: [Quotation]) -> List<Citation> {
  claim has_no_repeats(result)
  claim every citation in result {
    citations.has(citation) and not is_among(citation, quotations)
  }

  claim every citation in citations { result.has(citation) or is_among(citation, quotations) }

  var known = all_citations(quotations), fresh = List<Citation>()
  spec had = known
  for citation in citations {
    invariant every each: Citation { known.has(each) == (had.has(each) or fresh.has(each)) }

    if known.add(citation) { fresh.push(citation) }
  }

  fresh
}

fn all_citations(quotations: [Quotation]) -> Set<Citation> {
  claim every each: Citation { result.has(each) == is_among(each, quotations) }

  var found = Set<Citation>()
  for quotation in quotations { found.extend(quotation.citations()) }

  found
}

// Lends the reader the oldest waiting batch. One who already has a batch gets that again, so a
// crash before the sheet is printed strands no work.
pub fn Entry.take_batch(edit self, stamp: Stamp) -> BatchId {
  // Every quotation stays where it is, and no one else's batch is taken from them.
  claim every at, earlier in old @quotations { @quotations[at].place == earlier.place }
  claim if succeeds { @is_held_by(result, stamp.by) }
  claim if fails {
    every batch in old @batches { batch is not :waiting }
  }

  if @batch_held_by(stamp.by) is some(held) { return held }
  id = BatchId(@batches.find_where(batch => batch is :waiting) else fail Refusal.nothing_waiting)

  @batches[Int(id)] = :taken(@new_loan(stamp.by, is_review: false))
  for edit quotation in @quotations {
    if quotation.place == :batch(id) { quotation.move(:batch(id), :taken(id), stamp) }
  }

  id
}

// Like `take_batch`, but makes the batch from what has waited longest in the review spool. So a
// quotation that nobody can place goes to the back, and doesn't hold up the rest.
pub fn Entry.take_review(edit self, size: BatchSize, stamp: Stamp) -> BatchId {
  // Nothing moves, except from the spool to the reader's new batch.
  claim every at, earlier in old @quotations {
    @quotations[at] == earlier
      or (succeeds and earlier.place is :review and @quotations[at].place == :batch(result))
  }

  claim if succeeds { @is_held_by(result, stamp.by) }
  claim if fails {
    every quotation in old @quotations { quotation.place is not :review }
  }

  if @batch_held_by(stamp.by) is some(held) { return held }
  spool = @quotations_in(:review).sorted_by(id => @quotations[Int(id)].last_moved())
  if spool.is_empty() { fail Refusal.spool_is_empty }

  batch = BatchId(@batches.size)
  @batches.push(:taken(@new_loan(stamp.by, is_review: true)))
  for id in spool.first_items(size) {
    @quotations[Int(id)].move(:batch(batch), :taken(batch), stamp)
  }

  batch
}

// Closes a batch, and returns where its unfiled quotations have gone: back to the spool if they
// came from there, or else to a new waiting batch, which will have its own sheet.
pub fn Entry.release(edit self, batch: BatchId, stamp: Stamp) -> Place {
  claim succeeds == ((old @batches).get(Int(batch)) is some(:taken(_)))
  claim if succeeds {
    (old @batches)[Int(batch)] is :taken(loan)
      and @batches[Int(batch)] is :closed
      and if loan.is_review { result is :review } else { @is_new_batch(result, old @batches.size) }
  }

  // What was in the batch goes there, or on from there, and nothing else is touched.
  claim every at, earlier in old @quotations {
    if succeeds and earlier.place == :batch(batch) {
      @quotations[at].place
        == if result is :review { earlier.place_on_return(@senses) } else { result }
    } else {
      @quotations[at] == earlier
    }
  }

  place: Place = if @loan(batch).is_review { :review } else { :batch(BatchId(@batches.size)) }
  if place is :batch(_) { @batches.push(:waiting) }
  for edit quotation in @quotations {
    if quotation.place != :batch(batch) { continue }
    if place is :review {
      quotation.return_to_spool(@senses, batch, stamp)
    } else {
      quotation.move(place, :released(batch), stamp)
    }
  }

  @batches[Int(batch)] = :closed
  place
}

// Sends a filed quotation to review, which is how a mistake is put right.
pub fn Entry.recall(edit self, id: QuotationId, stamp: Stamp) {
  claim succeeds == ((old @quotations).get(Int(id)) is some(named) and named.place is :sense(_))
  claim every at, earlier in old @quotations {
    if succeeds and at == Int(id) {
      @quotations[at].place is :review and @quotations[at].waits_on() is none
    } else {
      @quotations[at] == earlier
    }
  }

  :sense(sense) = @quotation(id).place else fail Refusal.not_filed(id)
  @quotations[Int(id)].move(:review, :recalled(sense), stamp)
}

// Corrects a quotation's date, wherever it is. Giving the date that it has changes nothing.
pub fn Entry.redate(edit self, id: QuotationId, date: Years?, stamp: Stamp) {
  claim succeeds == (Int(id) < old @quotations.size)

  // No sense is touched, and no other quotation.
  claim @senses == old @senses and @batches == old @batches
  claim every at, earlier in old @quotations {
    if at == Int(id) and earlier.citation.date != date {
      @quotations[at].is_corrected(earlier, date, @senses, stamp)
    } else {
      @quotations[at] == earlier
    }
  }

  if @quotation(id).citation.date == date { return }
  @quotations[Int(id)].redate(@senses, date, stamp)
}

spec fn Entry.is_held_by(self, batch: BatchId, reader: Str) -> Bool {
  @batches.get(Int(batch)) is some(:taken(loan)) and loan.reader == reader
}

// True of a waiting batch that's not among the first `earlier`.
spec fn Entry.is_new_batch(self, place: Place, earlier: Int) -> Bool {
  place is :batch(id) and Int(id) >= earlier and @batches.get(Int(id)) is some(:waiting)
}

fn Entry.batch_held_by(self, reader: Str) -> BatchId? {
  BatchId(try @batches.find_where(batch => batch is :taken(loan) and loan.reader == reader))
}

fn Entry.new_loan(self, reader: Str, is_review: Bool) -> Loan {
  claim is_sheet_of(result.numbering, @senses) and is_unambiguous(result.numbering)
  claim result.reader == reader and result.is_review == is_review

  numbering =
    @senses.live().map(sense => Numbered { number: @senses.all[Int(sense)].number, sense })
  Loan { reader, numbering, is_review }
}

// Files some or all of a batch, which closes once it's empty. A filing that has been made already
// is passed over, so it's safe to send the same ones again after a crash.
pub fn Entry.file(edit self, batch: BatchId, filings: [Filing], stamp: Stamp) {
  // It's accepted just when every filing is valid, whatever editors have done since.
  claim succeeds == (old self).can_file(batch, filings, stamp.by)

  // Each filing is carried out, unless it's a repeat, and no other quotation is touched.
  claim if succeeds {
    every filing in filings { is_carried_out(filing, batch, old self, @quotations) }
  }

  claim every at, earlier in old @quotations {
    @quotations[at] == earlier or any filing in filings { Int(filing.quotation) == at }
  }

  claim @senses == old @senses and @quotations.size == old @quotations.size

  // The batch closes once it's empty, which frees its reader to take another.
  claim if succeeds and (old @batches).get(Int(batch)) is some(:taken(_)) {
    (@batches[Int(batch)] is :closed) == every each in @quotations { each.place != :batch(batch) }
  }

  var seen = Set<QuotationId>()
  for done, filing in filings {
    invariant every id: QuotationId {
      seen.has(id) == any at in 0..done { filings[at].quotation == id }
    }

    invariant (old self).can_file(batch, filings[..done], stamp.by)
    invariant every at in 0..done { is_carried_out(filings[at], batch, old self, @quotations) }
    invariant every at, earlier in old @quotations {
      seen.has(QuotationId(at)) or @quotations[at] == earlier
    }

    if not seen.add(filing.quotation) { fail Refusal.filed_twice(filing.quotation) }
    quotation = @quotation(filing.quotation)
    if quotation.place == :batch(batch) or not quotation.was_filed(batch, filing.choice) {
      @file_one(batch, filing.quotation, filing.choice, stamp)
    }
  }

  if @batches.get(Int(batch)) is some(:taken(_))
      and not @quotations.any(each => each.place == :batch(batch)) {
    @batches[Int(batch)] = :closed
  }
}

fn Entry.file_one(edit self, batch: BatchId, id: QuotationId, choice: Choice, stamp: Stamp) {
  // The quotation goes where the sense that the reader meant leads, and no other one is touched.
  claim if succeeds {
    (old @batches)[Int(batch)] is :taken(sheet)
      and sheet.reader == stamp.by
      and (old @quotations)[Int(id)].place == :batch(batch)
      and is_filed_as(@quotations[Int(id)], choice, sheet, @senses)
      and records_filing(
        @quotations[Int(id)],
        (old @quotations)[Int(id)].history.size,
        batch,
        choice,
        sheet,
        @senses,
      )
  }

  claim every at, earlier in old @quotations { at == Int(id) or @quotations[at] == earlier }
  claim succeeds == (old self).is_valid_filing(batch, id, choice, stamp.by)
  claim @senses == old @senses
    and @batches == old @batches
    and @quotations.size == old @quotations.size

  loan = @loan(batch)
  if loan.reader != stamp.by { fail Refusal.held_by(batch, loan.reader) }
  if @quotation(id).place != :batch(batch) { fail Refusal.not_in_batch(id, batch) }
  meant = loan.meaning(choice)
  if meant is some(sense) and not @senses.has(sense) { fail Refusal.no_such_sense(sense) }

  edit quotation = @quotations[Int(id)]
  if meant is some(sense) {
    quotation.move(:sense(sense), :filed(batch, choice, sense), stamp)
    quotation.route_from(@senses, sense, stamp)
  } else {
    quotation.move(:review, :filed(batch, choice, none), stamp)
  }
}

spec fn Entry.can_file(self, batch: BatchId, filings: [Filing], reader: Str) -> Bool {
  every at, filing in filings {
    (every earlier in 0..at { filings[earlier].quotation != filing.quotation })
      and (@is_valid_filing(batch, filing.quotation, filing.choice, reader)
        or @is_repeat(batch, filing))
  }
}

// The reader holds the batch, the quotation is in it, and the choice names a sense, live or not.
spec fn Entry.is_valid_filing(
  self,
  batch: BatchId,
  id: QuotationId,
  choice: Choice,
  reader: Str,
) -> Bool {
  @batches.get(Int(batch)) is some(:taken(sheet))
    and sheet.reader == reader
    and @quotations.get(Int(id)) is some(quotation)
    and quotation.place == :batch(batch)
    and match choice {
      :number(number) => any each in sheet.numbering { each.number == number }
      :sense(sense) => Int(sense) < @senses.all.size
      :review => true
    }
}

// The quotation has left the batch already, by this same filing.
spec fn Entry.is_repeat(self, batch: BatchId, filing: Filing) -> Bool {
  @quotations.get(Int(filing.quotation)) is some(quotation)
    and quotation.place != :batch(batch)
    and any event in quotation.history {
      event.step is :filed(from, choice, _) and from == batch and choice == filing.choice
    }
}

spec fn is_carried_out(filing: Filing, batch: BatchId, before: Entry, after: [Quotation]) -> Bool {
  before.quotations.get(Int(filing.quotation)) is some(earlier)
    and after.get(Int(filing.quotation)) is some(quotation)
    and if earlier.place == :batch(batch) {
      before.batches.get(Int(batch)) is some(:taken(sheet))
        and is_filed_as(quotation, filing.choice, sheet, before.senses)
        and records_filing(
          quotation, earlier.history.size, batch, filing.choice, sheet, before.senses,
        )
    } else {
      quotation == earlier
    }
}

spec fn is_filed_as(quotation: Quotation, choice: Choice, sheet: Loan, senses: Senses) -> Bool {
  match choice {
    :number(number) => any each in sheet.numbering {
      each.number == number and is_routed_from(quotation, each.sense, senses)
    }
    :sense(id) => is_routed_from(quotation, id, senses)
    :review => quotation.place is :review and quotation.waits_on() is none
  }
}

spec fn is_routed_from(quotation: Quotation, id: SenseId, senses: Senses) -> Bool {
  quotation.place == resting_place(senses, id, quotation.citation)
    and if quotation.place is :review {
      quotation.waits_on() == routing.obstacle(senses, id, quotation.citation)
    }
}

// True if the history, from the event at `since` on, has the filing and then its route.
spec fn records_filing(
  quotation: Quotation,
  since: Int,
  batch: BatchId,
  choice: Choice,
  sheet: Loan,
  senses: Senses,
) -> Bool {
  quotation.history.get(since) is some(event)
    and event.step is :filed(from, chosen, meant)
    and from == batch
    and chosen == choice
    and event.stamp.by == sheet.reader
    and match choice {
      :number(number) => any each in sheet.numbering {
        each.number == number and meant == each.sense
      }
      :sense(id) => meant == id
      :review => meant is none
    }
    and if meant is some(sense) {
      quotation.records_route(since + 1, sense, senses)
    } else {
      quotation.history.size == since + 1
    }
}

// A number means what it did on the reader's sheet, whatever it has come to mean since.
fn Loan.meaning(self, choice: Choice) -> SenseId? {
  match choice {
    :number(number) => {
      found =
        @numbering.first_where(each => each.number == number) else fail Refusal.not_on_sheet(number)
      found.sense
    }
    :sense(id) => id
    :review => none
  }
}

// Nothing calls this. It's a proof that a reader's filings are accepted or refused alike, and put
// each quotation in the same place, whether or not an editor has renumbered the senses meanwhile.
pub fn renumbering_changes_no_filing(
  entry: Entry,
  changes: [(SenseId, Number)],
  batch: BatchId,
  filings: [Filing],
  stamp: Stamp,
) -> ProofOnly<Bool> {
  claim result

  var plain = copy entry, renumbered = copy entry
  renumbered.renumber(changes) catch _ { return proof_only(true) }

  // The sheet is unchanged, and the route from each sense on it doesn't depend on any number.
  prove every id: SenseId, citation: Citation {
    resting_place(renumbered.senses, id, citation) == resting_place(entry.senses, id, citation)
  } by {
    routing.numbers_are_ignored(renumbered.senses, entry.senses, id, citation)
  }

  plain.file(batch, filings, stamp) catch _ {
    renumbered.file(batch, filings, stamp) catch _ { return proof_only(true) }
    return proof_only(false)
  }

  renumbered.file(batch, filings, stamp) catch _ { return proof_only(false) }
  proof_only(every at, each in plain.quotations { renumbered.quotations[at].place == each.place })
}

// Nor does anything call this. It's a proof that filings which come before a refinement put each
// quotation in the same place as they do if they come after it.
pub fn refining_first_changes_no_filing(
  entry: Entry,
  split: SenseId,
  round: Round,
  batch: BatchId,
  filings: [Filing],
  stamp: Stamp,
) -> ProofOnly<Bool> {
  claim result

  var early = copy entry, late = copy entry
  _ = late.refine(split, round) catch _ { return proof_only(true) }
  spec refined = late
  prove every id: SenseId, citation: Citation {
    resting_place(refined.senses, id, citation)
      == if routing.obstacle(entry.senses, id, citation) == split {
        resting_place(refined.senses, split, citation)
      } else {
        resting_place(entry.senses, id, citation)
      }
  } by {
    routing.refining_resumes(entry.senses, refined.senses, split, round, id, citation)
  }

  early.file(batch, filings, stamp) catch _ { return proof_only(true) }
  late.file(batch, filings, stamp) catch _ { return proof_only(false) }
  _ = early.refine(split, round) catch _ { return proof_only(false) }
  prove early.senses == refined.senses
  proof_only(
    every filing in filings {
      early.quotations[Int(filing.quotation)].place == late.quotations[Int(filing.quotation)].place
    }
  )
}

// Nor this. It's a proof that a mistyped date does no lasting harm: a quotation that's corrected
// after it's filed ends in the same place as if it had been corrected before.
pub fn correcting_first_changes_no_filing(
  entry: Entry,
  date: Years?,
  batch: BatchId,
  filing: Filing,
  stamp: Stamp,
) -> ProofOnly<Bool> {
  claim result

  id = filing.quotation
  if entry.quotations.get(Int(id))?.place != :batch(batch) { return proof_only(true) }

  var early = copy entry, late = copy entry
  early.file(batch, [filing], stamp) catch _ { return proof_only(true) }
  early.redate(id, date, stamp) catch _ { return proof_only(false) }
  late.redate(id, date, stamp) catch _ { return proof_only(false) }
  late.file(batch, [filing], stamp) catch _ { return proof_only(false) }
  proof_only(early.quotations[Int(id)].place == late.quotations[Int(id)].place)
}
