// Random quotations and editors' tests, which know their own verdicts. They're built from words,
// and never taken apart, so they share nothing with the code that parses and judges them.
import random { Rng }
import unicode
import ./citation { Citation, Years }

// Each row is the ways to spell one word. Some words begin with an operator, or with one another.
// The first is the plainest, and has a capital only where nobody can tell if it's an i or an ı.
const vocabulary: List<List<Text>> = [
  ["river", "River", "R\u{130}VER", "RI\u{307}VER"],
  ["rIver", "RIVER"],
  ["r\u{131}ver", "R\u{131}ver"],
  ["riverside"],
  ["or", "Or"],
  ["organ"],
  ["notary"],
  ["caf\u{e9}", "CAFE\u{301}"],
  ["cafe"],
  ["42"],
]

const gaps: List<Text> = [" ", ", ", "-", "'", "\u{2014}", "\u{a0}", " (\u{201c}", "\u{200b}"]
const first_year = 1798

fn one_of<T: Copy>(edit rng: Rng, items: [T]) -> T { items[rng.below(items.size)] }

// Scatters characters that nobody can see, of any kind but the zero-width space, which is a gap.
fn smudged(edit rng: Rng, text: Str) -> Text {
  if rng.below(3) > 0 { return text }
  bounds = unicode.property_ranges("Default_Ignorable_Code_Point") else panic("Unicode has it")
  var typed = ""
  for c in text.chars {
    at = 2 * rng.below(bounds.size / 2)
    code = bounds[at] + rng.below(bounds[at + 1] - bounds[at] + 1)
    if rng.below(4) == 0 and code != 0x200b { typed.push_char(Char(code)) }
    typed.push_char(c)
  }

  typed
}

// Scatters an editor's square brackets. The last may be left open, as in a quotation that's cut.
pub fn bracketed(edit rng: Rng, text: Str) -> Text {
  if rng.below(3) > 0 { return text }
  var typed = "", is_open = false
  for c in text.chars {
    typed.push_char(c)
    if rng.below(4) == 0 {
      typed.add(if is_open { "]" } else { "[" })
      is_open = not is_open
    }
  }

  if rng.below(4) == 0 { "[{typed}]" } else { typed }
}

// Words in their plainest spelling, and as someone typed them.
data Words { plain: Text, typed: Text }

fn draw_words(edit rng: Rng, count: Int) -> Words {
  var plain = List<Text>(), typed = ""
  for at in 0..count {
    spellings = one_of(edit rng, vocabulary)
    plain.push(spellings[0])
    if at > 0 { typed.add(one_of(edit rng, gaps)) }
    typed.add(one_of(edit rng, spellings))
  }

  Words { plain: plain.join(" "), typed: smudged(edit rng, typed) }
}

// Words as a quotation or its source has them.
fn draw_transcript(edit rng: Rng, count: Int) -> Words {
  words = draw_words(edit rng, count)
  Words { ..words, typed: bracketed(edit rng, words.typed) }
}

// What people type for a source that they don't know. It has no plain words.
fn draw_no_source(edit rng: Rng) -> Words? {
  marks: List<Text> = ["?", "-", "\u{2014}", "\u{2026}", "\u{200b}", "\u{3164}", "\u{301}", "* * *"]
  if rng.below(2) == 0 { return none }
  Words { plain: "", typed: bracketed(edit rng, smudged(edit rng, one_of(edit rng, marks))) }
}

// `years` are all those in which it may have been written.
pub type Slip { text: Words, source: Words?, years: List<Int>? }

// The serial number keeps it apart from every other slip.
pub fn Slip.draw(edit rng: Rng, serial: Int) -> Slip {
  words = draw_transcript(edit rng, 1 + rng.below(6))
  Slip {
    text: Words { plain: "no{serial} {words.plain}", typed: "No{serial}: {words.typed}" },
    source: if rng.below(4) == 0 {
      draw_no_source(edit rng)
    } else {
      draw_transcript(edit rng, 1 + rng.below(3))
    },
    years: draw_years(edit rng),
  }
}

fn draw_years(edit rng: Rng) -> List<Int>? {
  start = first_year + rng.below(3)
  if rng.below(4) == 0 { none } else { List.filled_by(1 + rng.below(3), at => start + at) }
}

// The new date may happen to be the old one.
pub fn Slip.redate(edit self, edit rng: Rng) { @years = draw_years(edit rng) }

pub fn Slip.citation(self) -> Citation {
  Citation {
    date: @years.map(years => Years { first: years[0], last: years[years.size - 1] }),
    source: @source?.typed,
    text: @text.typed,
  }
}

type Question = text(Text) | source(Text) | before(Int) | since(Int)

// In a test, an I is an i. In what it reads, an I may be an i or an ı.
fn Words.contains(self, wanted: Str) -> Bool {
  var readings: List<Text> = [" "]
  for c in "{@plain} ".chars {
    letters: List<Text> = if c == 'I' { ["i", "\u{131}"] } else { ["{c}"] }
    readings = readings.flat_map(start => letters.map(letter => start + letter))
  }

  readings.any(reading => reading.contains(wanted.replace("I", "i")))
}

// Every answer that the slip allows.
fn Question.answers(self, slip: Slip) -> List<Bool> {
  years = slip.years else [0, 9999]
  match self {
    :text(wanted) => [slip.text.contains(wanted)]
    :source(wanted) => match slip.source {
      some(source) if not source.plain.is_empty() => [source.contains(wanted)]
      else => [true, false]
    }
    :before(limit) => years.map(year => year < limit)
    :since(limit) => years.map(year => year >= limit)
  }
}

data Clause { question: Question, answer: Bool, stated: Text }

fn Clause.draw(edit rng: Rng) -> Clause {
  words = draw_words(edit rng, one_of(edit rng, [1, 1, 1, 2, 2, 3]))
  (star, end) = if rng.below(3) == 0 { ("*", "") } else { ("", " ") }
  is_bare = not words.plain.has(' ') and words.plain != "or" and rng.below(2) == 0
  typed = "{words.typed}{star}"
  phrase = if is_bare { typed } else { "\"{bracketed(edit rng, typed)}\"" }
  year = first_year + rng.below(6)
  (question, stated) = match rng.below(6) {
    0 => (Question.before(year), "before:{year}")
    1 => (Question.since(year), "since:{year}")
    2 => (Question.source(" {words.plain}{end}"), "source:{phrase}")
    else => (Question.text(" {words.plain}{end}"), phrase)
  }

  answer = rng.below(3) > 0
  Clause { question, answer, stated: if answer { stated } else { "not {stated}" } }
}

// An editor's test. With no alternatives, it stands for having none.
pub type Rule { alternatives: List<List<Clause>> = [] }

pub fn Rule.untested() -> Rule { Rule {} }

pub fn Rule.draw(edit rng: Rng) -> Rule {
  var rule = Rule {}
  for _ in 0..one_of(edit rng, [1, 1, 2, 3]) {
    var clauses = List<Clause>()
    for _ in 0..one_of(edit rng, [1, 1, 2, 3]) { clauses.push(Clause.draw(edit rng)) }
    rule.alternatives.push(clauses)
  }

  rule
}

pub fn Rule.stated(self) -> Text {
  @alternatives.map(clauses => clauses.map(clause => clause.stated).join(" and ")).join(" or ")
}

pub fn Rule.must_pass(self, slip: Slip) -> Bool {
  @alternatives.any(
    clauses => clauses.all(clause => not clause.question.answers(slip).has(not clause.answer))
  )
}

pub fn Rule.may_pass(self, slip: Slip) -> Bool {
  @alternatives.any(
    clauses => clauses.all(clause => clause.question.answers(slip).has(clause.answer))
  )
}
