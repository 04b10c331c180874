import random
import ./samples { bracketed }

test "brackets anywhere in any text leave its words as they were" (text: Text, seed: Int) {
  var rng = random.new(seed)
  for _ in 0..10 { expect words_of(bracketed(edit rng, text)) == words_of(text) }
}

test "the shortcuts for folding a text change nothing but the spaces at its ends" (text: Text) {
  expect unicode.trim(folded(text)) == unicode.trim(folded_in_full(text))
}
