// What a reader decides about one quotation, written as q3=2b, q3=s4 or q3=review.
import ./ids { QuotationId, SenseId }
import ./senses { Number }

// A number is one from the batch's sheet. `review` is for a reader who can't decide.
pub type Choice = number(Number) | sense(SenseId) | review

pub data Filing { quotation: QuotationId, choice: Choice }

Filing is Shown {
  fn text(self) -> Text {
    match @choice {
      :number(number) => "{@quotation}={number}"
      :sense(id) => "{@quotation}={id}"
      :review => "{@quotation}=review"
    }
  }
}

pub Filing is FromText {
  misfit = "must be like q3=2b, q3=s4 or q3=review"

  fn read(text: Str) -> Filing? {
    (quotation, choice) = text.cut('=')
    Filing { quotation: try QuotationId.read(quotation), choice: try parse_choice(try choice) }
  }
}

fn parse_choice(text: Str) -> Choice? {
  if text == "review" { return :review }
  if SenseId.read(text) is some(id) { return :sense(id) }
  :number(try Number.of(text))
}

test "a filing reads back as it was written" {
  text = each("q3=2b", "q3=s4", "q10=review")
  expect Filing.read(text) is some(filing) and "{filing}" == text
}

expect Filing.read(each("q3", "q3=", "=2", "3=2", "q3=b", "q3=2=2", "q3=s0")) is none
