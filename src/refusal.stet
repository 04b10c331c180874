import ./ids { SenseId }

// Why a request was turned down. A command that meets one of these changes nothing.
pub type Refusal =
  | no_such_sense(SenseId)
  | retired(SenseId, replaced_by: List<SenseId>)
  | named_twice(SenseId)
  | number_in_use(Text)
  | too_few_senses

Refusal is Shown {
  fn text(self) -> Text {
    match self {
      :no_such_sense(id) => "there's no sense {id}"
      :retired(id, successors) => "{id} is retired, and was replaced by {ids.listed(successors)}"
      :named_twice(id) => "{id} is named twice"
      :number_in_use(number) => "two senses would have the number {number}"
      :too_few_senses => "a merge or a split needs at least two senses"
    }
  }
}
