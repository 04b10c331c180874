// What a quotation says and where it's from, and the lines in which quotations arrive.
import json { Json }
import unicode

// The earliest and the latest year in which something may have been written.
pub data Years is Json { first: Int, last: Int } where first <= last

// A date or a source is none if it was left empty.
pub data Citation is Json { date: Years?, source: Text?, text: Text }

// Returns the source if it has a letter or a digit that can be seen, and isn't just a ? or a dash.
pub fn Citation.known_source(self) -> Str? {
  // The claims on tests call this, so a slip in it would change them too.
  claim if result is some(known) { @source is some(source) and known == source }

  source = try @source
  for c in source.chars {
    if (unicode.is_letter(c) or unicode.is_digit(c)) and not unicode.is_default_ignorable(c) {
      return source
    }
  }

  none
}

// True if this is `vaguer` with some of its gaps filled: a narrower date, or a source at last.
pub spec fn Citation.fills_in(self, vaguer: Citation) -> Bool {
  @text == vaguer.text
    and (vaguer.known_source() is none or @source == vaguer.source)
    and if vaguer.date is some(wide) {
      @date is some(narrow) and wide.first <= narrow.first and narrow.last <= wide.last
    }
}

pub table Problem | message: Str {
  not_utf8        | "it isn't UTF-8"
  wrong_fields    | "expected a date, a source and a quotation, with a tab between each"
  bad_date        | "a date is a year such as 1605, a range such as 1590-1610, or nothing"
  no_text         | "the quotation is empty"
}

pub data BadLine { number: Int, problem: Problem }

BadLine is Shown {
  fn text(self) -> Text { "line {@number}: {@problem.message}" }
}

// Reads a citation from each line that isn't blank.
pub fn parse_lines(input: [u8]) -> List<Citation> {
  var citations = List<Citation>()
  for index, bytes in input.split('\n').list() {
    parsed = parse_line(bytes) catch problem { fail BadLine { number: index + 1, problem } }
    if parsed is some(citation) { citations.push(citation) }
  }

  citations
}

// Returns none for a blank line.
fn parse_line(bytes: [u8]) -> Citation? {
  line = bytes.utf8() else fail Problem.not_utf8
  fields = line.trim_prefix("\u{feff}").split('\t').map(field => unicode.nfc(unicode.trim(field)))
  if fields.all(field => field.is_empty()) { return none }
  [date, source, text] = fields else fail Problem.wrong_fields
  if text.is_empty() { fail Problem.no_text }

  Citation { date: parse_date(date), source: if source.is_empty() { none } else { source }, text }
}

// Returns none for a blank, which stands for an unknown date.
pub fn parse_date(typed: Str) -> Years? {
  text = unicode.trim(typed)
  if text.is_empty() { none } else { parse_years(text) else fail Problem.bad_date }
}

fn parse_years(text: Str) -> Years? {
  (from, to) = text.cut('-')
  first = try from.parse_digits(10)
  last = try (to else from).parse_digits(10)
  if first > last { return none }
  Years { first, last }
}

pub fn date_text(date: Years?) -> Text {
  match date {
    some(years) if years.first == years.last => "{years.first}"
    some(years) => "{years.first}-{years.last}"
    none => "undated"
  }
}

pub fn Citation.describe(self) -> Text {
  "{date_text(@date)}, {@source else "source unknown"}: {@text}"
}
