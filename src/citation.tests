fn described(input: Str) -> List<Text> { parse_lines(input).map(citation => citation.describe()) }

test "a line has a date, a source and a quotation" {
  expect described("1605\tBacon\tthe bank\n1590-1610\tAnon.\ta bank\n")
    == ["1605, Bacon: the bank", "1590-1610, Anon.: a bank"]
}

test "the date and the source may be unknown" {
  expect parse_lines("\t\tthe bank") == [Citation { date: none, source: none, text: "the bank" }]
  expect described("\t\tthe bank") == ["undated, source unknown: the bank"]
}

test "blank lines, CR LF, a byte-order mark and spare spaces are ignored" {
  expect described("\u{feff}1605 \t Bacon\tthe bank\r\n\r\n\t\t\n") == ["1605, Bacon: the bank"]
}

test "a line is still blank with a byte-order mark or a no-break space on it" {
  expect described("{each("\u{feff}", "\u{a0}")}\r\n1605\tBacon\tthe bank")
    == ["1605, Bacon: the bank"]
}

table Space | typed: Str {
  nothing   | ""
  plain     | " "
  no_break  | "\u{a0}"
  wide      | "\u{3000}"
}

// A line as some editor or spreadsheet might save it. Files that are joined keep their marks.
data Line { is_blank: Bool, has_mark: Bool, has_tabs: Bool, has_return: Bool, space: Space }

test "however a file is laid out, it gives just its quotations, in order" (lines: List<Line>) {
  var input = "", expected = List<Text>()
  for at, line in lines {
    fields: List<Text> = if line.is_blank { ["", "", ""] } else { ["1605", "Bacon", "bank {at}"] }
    padded = fields.map(field => "{line.space.typed}{field}{line.space.typed}")
    if line.has_mark { input.add("\u{feff}") }
    input.add(padded.join(if line.is_blank and not line.has_tabs { "" } else { "\t" }))
    input.add(if line.has_return { "\r\n" } else { "\n" })
    if not line.is_blank { expected.push("1605, Bacon: bank {at}") }
  }

  expect described(input) == expected
}

test "an accent is the same however it was typed" {
  expect parse_lines("\t\tcafe\u{301}") == parse_lines("\t\tcaf\u{e9}")
}

test "a bad line is refused by its number" {
  expect parse_lines("\n1605\tthe bank") fails BadLine { number: 2, problem: :wrong_fields }
  expect parse_lines("1605\ta\tb\tc") fails BadLine { number: 1, problem: :wrong_fields }
  expect parse_lines("1605\tBacon\t ") fails BadLine { number: 1, problem: :no_text }
  expect parse_lines(['\t', '\t', 0xff]) fails BadLine { number: 1, problem: :not_utf8 }

  date = each("c1400", "1610-1590", "1590-", "-44", "99999999999999999999")
  expect parse_lines("{date}\tBacon\tthe bank") fails BadLine { number: 1, problem: :bad_date }
}

test "a date by itself is read as it is in a line" {
  (typed, shown) = each(
    ("1605", "1605"),
    ("1605-1605", "1605"),
    (" 1590-1610\u{a0}", "1590-1610"),
    ("", "undated"),
    (" ", "undated"),
  )
  expect date_text(parse_date(typed)) == shown
  expect described("{typed}\tBacon\tthe bank") == ["{shown}, Bacon: the bank"]
}

expect parse_date(each("undated", "1860-1840", "1590 - 1610", "+1605")) fails Problem.bad_date

test "a source is known just if it has a letter or a digit that can be seen" {
  (source, is_known) = each(
    ("Anon.", true),
    ("[7]", true),
    ("\u{6e90}\u{6c0f}", true),
    ("?\u{663}", true),
    ("", false),
    ("[?]", false),
    ("\u{2014}\u{301}", false),
    ("\u{3164}\u{ad}", false),
    ("\u{a7} \u{2020}", false),
  )
  expect parse_lines("\t{source}\tthe bank")[0].known_source()
    == if is_known { source } else { none }
}
