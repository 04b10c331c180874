import ./ids { BatchId, QuotationId, SenseId }

// Why a request was turned down. A command that meets one of these changes nothing.
pub type Refusal =
  | no_such_sense(SenseId)
  | retired(SenseId, replaced_by: List<SenseId>)
  | named_twice(SenseId)
  | number_in_use(Text)
  | too_few_senses
  | not_split(SenseId)
  | not_successor(SenseId, split: SenseId)
  | second_rest(split: SenseId, rest: SenseId)
  | nothing_waiting
  | spool_is_empty
  | not_filed(QuotationId)
  | no_such_batch(BatchId)
  | not_taken(BatchId)
  | closed(BatchId)
  | held_by(BatchId, reader: Text)
  | no_such_quotation(QuotationId)
  | filed_twice(QuotationId)
  | not_in_batch(QuotationId, BatchId)
  | not_on_sheet(number: Text)

Refusal is Shown {
  fn text(self) -> Text {
    match self {
      :no_such_sense(id) => "there's no sense {id}"
      :retired(id, successors) => "{id} is retired, and was replaced by {ids.listed(successors)}"
      :named_twice(id) => "{id} is named twice"
      :number_in_use(number) => "two senses would have the number {number}"
      :too_few_senses => "a merge or a split needs at least two senses"
      :not_split(id) => "{id} wasn't split"
      :not_successor(id, split) => "{id} isn't one of the senses that {split} was split into"
      :second_rest(split, rest) => "the rest of {split} already goes to {rest}"
      :nothing_waiting => "no batch is waiting for a reader"
      :spool_is_empty => "the review spool is empty"
      :not_filed(id) => "{id} isn't filed under a sense"
      :no_such_batch(id) => "there's no batch {id}"
      :not_taken(id) => "nobody has taken {id}"
      :closed(id) => "{id} is closed"
      :held_by(id, reader) => "{id} is with {reader}"
      :no_such_quotation(id) => "there's no quotation {id}"
      :filed_twice(id) => "{id} is named twice"
      :not_in_batch(id, batch) => "{id} isn't in {batch}"
      :not_on_sheet(number) => "the batch's sheet has no sense {number}"
    }
  }
}
