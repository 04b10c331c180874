// The permanent names of a word's senses, quotations and batches: s1, q1 and b1. Each is a position
// in a list that only grows, so none is ever used twice.

pub type SenseId = distinct Int where 0 <= it <= 1 << 56
pub type QuotationId = distinct Int where 0 <= it <= 1 << 56
pub type BatchId = distinct Int where 0 <= it <= 1 << 56

SenseId is Shown {
  fn text(self) -> Text { "s{Int(self) + 1}" }
}

pub SenseId is FromText {
  misfit = "must be a sense's id, such as s1"
  fn read(text: Str) -> SenseId? { SenseId(try parse_position("s", text)) }
}

QuotationId is Shown {
  fn text(self) -> Text { "q{Int(self) + 1}" }
}

pub QuotationId is FromText {
  misfit = "must be a quotation's id, such as q1"
  fn read(text: Str) -> QuotationId? { QuotationId(try parse_position("q", text)) }
}

BatchId is Shown {
  fn text(self) -> Text { "b{Int(self) + 1}" }
}

pub BatchId is FromText {
  misfit = "must be a batch's id, such as b1"
  fn read(text: Str) -> BatchId? { BatchId(try parse_position("b", text)) }
}

pub fn listed<T: Shown>(ids: [T]) -> Text { ids.map(id => "{id}").join(", ") }

fn parse_position(letter: Str, text: Str) -> Size? {
  digits = try text.strip_prefix(letter)
  Size.of((try digits.parse_digits(10)) - 1)
}

expect SenseId.read("s12") is some(id) and "{id}" == "s12" and Int(id) == 11
expect SenseId.read(each("s0", "s", "12", "q1", "s-1", "s99999999999999999999")) is none
