import random
import unicode
import ./citation
import ./samples { Rule, Slip }

fn judge(stated: Str, line: Str) -> Verdict { parse(stated).verdict(citation.parse_lines(line)[0]) }

const bacon = "1605\tF. Bacon, Essays\tThe River's sandy bank, by the café."
const undated = "\t\tThe river bank"

test "a word matches whole, in any case" {
  expect judge(each("river", "RIVER", "river's", "cafe\u{301}", "the"), bacon) == :yes
  expect judge(each("sand", "rivers", "cafe", "bacon", "organ", "notary"), bacon) == :no
}

test "a test finds each small letter's capital, in English or in Turkish" {
  var missed = ""
  for code in 0..=0x10ffff {
    small = Char.of(u32(code)) else continue
    if not unicode.is_letter(small) or unicode.upper_char(small) == small { continue }
    for capital in [
      unicode.upper_char(small),
      if small == 'i' { 'İ' } else { unicode.title_char(small) },
    ] {
      if judge("{small}", "\t\t{capital}") is not :yes { missed.push_char(small) }
    }
  }

  expect missed == ""
}

test "each capital I in a text is an i or an ı, but in a test it's an i" {
  expect judge(
    each("kırmızı", "kirmizi", "kırmizı", "KIRMIZI", "kı*", "source:ılık"),
    "\tILIK\tKIRMIZI",
  ) == :yes
  expect judge(each("kirmizi", "KIRMIZI", "KİRMİZİ", "ki*", "source:ılık"), "\tİLİK\tkırmızı")
    == :no
  expect judge(each("ile", "ıle", "ı*"), "\t\tÎle") == :no
}

test "a phrase matches in order, and a star allows any ending" {
  expect judge(each(`"sandy bank"`, `"bank by"`, "sand*", `"sandy ba*"`, "sandy-bank"), bacon)
    == :yes
  expect judge(each(`"bank sandy"`, `"the bank"`, "andy*", `"sand ba*"`, `"or"`), bacon) == :no
  expect judge(`"the river bank is long"`, undated) == :no
}

test "punctuation other than square brackets parts words, but doesn't end a phrase" {
  text = each("savings. Bank", "savings [\u{2026}] bank", "savings(bank)", "savings\u{27e6}bank")
  expect judge(`"savings bank"`, "\t\t{text}") == :yes
}

test "a test can ask about the source and the date" {
  expect judge(each("source:bacon", `source:"f bacon"`, "before:1606", "since:1605"), bacon) == :yes
  expect judge(each("source:river", "before:1605", "since:1606"), bacon) == :no
}

test "`not` binds tighter than `and`, and `and` than `or`" {
  expect judge("river or money and cheque", bacon) == :yes
  expect judge("money and cheque or river", bacon) == :yes
  expect judge("not money and cheque", bacon) == :no
  expect judge("not money and river", bacon) == :yes
}

test "what the quotation doesn't say is unknown, unless the rest of the test settles it" {
  expect judge(each("before:1700", "not since:1700", "source:x", "not source:x"), undated)
    == :unknown
  expect judge(each("river and before:1700", "money or before:1700"), undated) == :unknown
  expect judge("river or before:1700", undated) == :yes
  expect judge("money and before:1700", undated) == :no
}

test "a range of years decides a test only from one side of it" {
  line = "1590-1610\t\tbank"
  expect judge(each("before:1591", "before:1610", "since:1591", "since:1610"), line) == :unknown
  expect judge(each("before:1611", "since:1590"), line) == :yes
  expect judge(each("before:1590", "since:1611"), line) == :no
}

test "a mistyped test is refused, and not read as some other test" {
  stated = each(
    "",
    "river bank",
    "river or",
    "and river",
    "not",
    "not not river",
    "river OR sea",
    "(river)",
    "[river]",
    "ri[v]er",
    "river]",
    "source:B[acon]",
    "before:[1900]",
    `"[]"`,
    "befor:1900",
    "before:",
    "before:19x",
    "source:",
    `"river`,
    `""`,
    "*",
    "*ing",
    `"river *"`,
    "sand-*",
    "sand-\u{fe0f}*",
    "\u{ad}",
    "river,sea",
    "-river",
  )
  expect parse(stated) fails scan.ParseError { .. }
}

test "a test that depends on a sign is refused, and not read without it" {
  stated = each(`"C++"`, `"C#"`, `"£5"`, `"&c"`, `"Henry Ⅷ"`, `source:"H₂O"`)
  expect parse(stated) fails scan.ParseError { .. }
}

test "a text that passes a test lacks nothing in it but spacing and punctuation" {
  plain = Citation { date: none, source: none, text: "bank" }
  var dropped = ""
  for code in 0..=0x10ffff {
    c = Char.of(u32(code)) else continue
    parsed = parse("\"bank{c}\"") catch _ { continue }
    is_blank = c.is_space() or unicode.is_default_ignorable(c)
    is_punctuation = unicode.category(c).label.starts_with("P") and not "#%&@".contains("{c}")
    if parsed.verdict(plain) is :yes and not is_blank and not is_punctuation {
      dropped.push_char(c)
    }
  }

  expect dropped.char_count() == 0
}

test "any text is parsed or refused" (stated: Text) {
  parsed = parse(stated) catch _ { return }
  expect parsed.stated == stated
}

// The test with other words than it has today wherever an earlier build saved others: at a
// bracket, and at an i with a dot added. It's none if it would have been refused.
fn saved_earlier(stated: Str) -> Test? {
  garbled = stated.replace("[", " ").replace("]", " ").replace("İ", "x").replace("\u{307}", "x")
  misread = parse(garbled) catch _ { return none }
  Test { stated, alternatives: misread.alternatives }
}

test "a test of any form, however it's spelled, is judged as its editor meant" (seed: Int) {
  var rng = random.new(seed)
  for _ in 0..10 {
    rule = Rule.draw(edit rng)
    parsed = parse(rule.stated())
    saved = saved_earlier(rule.stated())
    for serial in 0..10 {
      slip = Slip.draw(edit rng, serial)
      expected: Verdict = if rule.must_pass(slip) {
        :yes
      } else if rule.may_pass(slip) {
        :unknown
      } else {
        :no
      }

      expect (parsed.stated, slip.citation(), parsed.verdict(slip.citation()))
        == (rule.stated(), slip.citation(), expected)
      if saved is some(earlier) { expect earlier.verdict(slip.citation()) == expected }
    }
  }
}

test "a saved test's brackets are ignored even if it has a sign that would now be refused" {
  saved = Test {
    stated: `"ri[v]er" and not "C++"`,
    alternatives: parse("ri-v-er and not c").alternatives,
  }

  expect saved.verdict(citation.parse_lines(bacon)[0]) == :yes
  expect saved.verdict(citation.parse_lines("\t\tthe river, in C")[0]) == :no
}
