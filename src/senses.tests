pub const stamp = Stamp { by: "ed", at: Moment.epoch() }

// The id that's printed as s1, s2 and so on.
pub fn s(n: Int) -> SenseId { SenseId(n - 1) }

fn draft(number: Number) -> Draft { Draft { number, gloss: "part", criterion: none } }

fn three_senses() -> Senses {
  var senses = Senses.new()
  for number in 1..=3 { _ = senses.define("{number}", "sense {number}") }
  senses
}

fn Senses.numbering(self) -> Text { @live().map(id => "{id}={@all[Int(id)].number}").join(" ") }

test "a merge retires its senses, and may reuse one of their numbers" {
  var senses = three_senses()
  expect senses.merge([s(1), s(3)], "1", "both", stamp) == s(4)
  expect senses.numbering() == "s2=2 s4=1"
  expect senses.all[each(0, 2)].fate == :merged(s(4), stamp)
}

test "a split retires its sense, and an editor who names that is told what replaced it" {
  var senses = three_senses()
  senses.split(s(2), [draft("2"), draft("2b")], stamp)
  expect senses.numbering() == "s1=1 s3=3 s4=2 s5=2b"
  expect senses.reword(s(2), "other") fails Refusal.retired(s(2), [s(4), s(5)])
}

test "two senses can swap numbers, but can't share one" {
  var senses = three_senses()
  senses.renumber([(s(1), "2"), (s(2), "1")])
  expect senses.numbering() == "s1=2 s2=1 s3=3"

  expect senses.renumber([(s(1), "3")]) fails Refusal.number_in_use("3")
  expect senses.renumber([(s(1), "4"), (s(2), "4")]) fails Refusal.number_in_use("4")
  expect senses.define("3", "again") fails Refusal.number_in_use("3")
  expect senses.merge([s(1), s(2)], "3", "both", stamp) fails Refusal.number_in_use("3")
  expect senses.split(s(1), [draft("5"), draft("5")], stamp) fails Refusal.number_in_use("5")
  expect senses.numbering() == "s1=2 s2=1 s3=3"
}

test "a revision that makes no sense is refused" {
  var senses = three_senses()
  expect senses.merge([s(1)], "1", "one", stamp) fails Refusal.too_few_senses
  expect senses.split(s(1), [draft("1")], stamp) fails Refusal.too_few_senses
  expect senses.merge([s(1), s(1)], "1", "one", stamp) fails Refusal.named_twice(s(1))
  expect senses.merge([s(1), s(9)], "1", "one", stamp) fails Refusal.no_such_sense(s(9))
  expect senses == three_senses()
}

fn round_for(tested: [Int], rest: SenseId? = none) -> Round {
  successors = tested.map(n => Successor { sense: s(n), criterion: criteria.parse("word") })
  Round { successors, rest, stamp }
}

// s1 is split into s4 and s5, and then s5 is merged with s2 into s6.
fn revised_senses() -> Senses {
  var senses = three_senses()
  senses.split(s(1), [draft("1a"), draft("1b")], stamp)
  _ = senses.merge([s(2), s(5)], "2", "both", stamp)
  senses
}

test "a round may name a retired successor, and the same one as its rest" {
  var senses = revised_senses()
  expect senses.refine(s(1), round_for([5, 4])) == 2
  expect senses.refine(s(1), round_for([5], rest: s(5))) == 3
  expect senses.refine(s(1), round_for([4], rest: s(4))) fails Refusal.second_rest(s(1), s(5))
  expect senses.refine(s(1), round_for([4])) == 4
  expect json.decode<Senses>(json.encode(senses)) == senses
}

test "a round that makes no sense is refused" {
  var senses = revised_senses()
  (unsplit, stranger) = (s(each(2, 3, 5)), each(1, 3, 6, 9))
  expect senses.refine(s(9), round_for([4])) fails Refusal.no_such_sense(s(9))
  expect senses.refine(unsplit, round_for([6])) fails Refusal.not_split(unsplit)
  expect senses.refine(s(1), round_for([4, stranger])) fails Refusal.not_successor(
    s(stranger),
    s(1),
  )
  expect senses.refine(s(1), round_for([4], rest: s(stranger))) fails Refusal.not_successor(
    s(stranger),
    s(1),
  )
  expect senses.refine(s(1), round_for([4, 5, 4])) fails Refusal.named_twice(s(4))
  expect senses == revised_senses()
}

expect is_number(each("1", "2b", "10.3.A"))
expect not is_number(each("", "s1", "review", "1=2", "1 a"))
