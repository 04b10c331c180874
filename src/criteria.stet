// The tests that an editor states for a split, such as `river or "sand bank" and before:1900`.
import json { Json }
import scan
import unicode
import ./citation { Citation, Years }

// A verdict is unknown if it depends on something that the quotation doesn't say.
pub type Verdict is Json = yes | no | unknown

// A test holds if all the terms of any one alternative do. `stated` is what the editor typed.
pub type Test { pub readonly stated: Text, alternatives: List<List<Term>> }
pub Test is Json

data Term { condition: Condition, is_negated: Bool }
type Condition = text_has(Phrase) | source_has(Phrase) | before(Int) | since(Int)

// Words that follow one another. If `is_prefix`, the last of them may have any ending.
data Phrase { words: List<Text>, is_prefix: Bool } where words.size > 0

// What a test means, written for the claims alone. The code shares only `words_of`, `reread` and
// `has_known_source` with it.
pub spec fn Test.must_pass(self, citation: Citation) -> Bool {
  opaque

  any terms in @reread() else @alternatives { all_pass(terms, citation) }
}

pub spec fn Test.must_fail(self, citation: Citation) -> Bool {
  opaque

  every terms in @reread() else @alternatives { one_fails(terms, citation) }
}

spec fn all_pass(terms: [Term], citation: Citation) -> Bool {
  every term in terms { is_known(term.condition, citation, not term.is_negated) }
}

spec fn one_fails(terms: [Term], citation: Citation) -> Bool {
  any term in terms { is_known(term.condition, citation, term.is_negated) }
}

// True if the citation says enough to show that the condition has this answer.
spec fn is_known(condition: Condition, citation: Citation, answer: Bool) -> Bool {
  match condition {
    :text_has(phrase) => phrase.appears_in(words_of(citation.text)) == answer
    :source_has(phrase) => citation.has_known_source()
      and citation.source is some(source)
      and phrase.appears_in(words_of(source)) == answer
    :before(year) => citation.date is some(years)
      and (years.first < year) == answer
      and (years.last < year) == answer
    :since(year) => citation.date is some(years)
      and (years.first >= year) == answer
      and (years.last >= year) == answer
  }
}

spec fn Phrase.appears_in(self, words: [List<Char>]) -> Bool {
  any start in 0..words.size { @appears_at(words, start) }
}

spec fn Phrase.appears_at(self, words: [List<Char>], start: Int) -> Bool {
  0 <= start <= words.size - @words.size and every at, word in @words {
    (words[start + at].size == word.char_list().size or (@is_prefix and at == @words.size - 1))
      and begins_as(words[start + at], word.char_list())
  }
}

spec fn begins_as(word: [Char], wanted: [Char]) -> Bool {
  wanted.size <= word.size and every at, letter in wanted {
    if word[at] == 'I' { letter is 'i' | 'ı' } else { letter == word[at] }
  }
}

// Learning more about a quotation never overturns a yes or a no.
pub proof fn verdicts_stand(criterion: Test, known: Citation, truth: Citation) {
  require truth.fills_in(known)
  claim if criterion.must_pass(known) {
    criterion.must_pass(truth) and not criterion.must_fail(truth)
  }

  claim if criterion.must_fail(known) {
    criterion.must_fail(truth) and not criterion.must_pass(truth)
  }
}

pub fn Test.verdict(self, citation: Citation) -> Verdict {
  claim (result is :yes) == @must_pass(citation)
  claim (result is :no) == @must_fail(citation)

  if @reread() is some(alternatives) { return verdict_of_any(alternatives, citation) }
  verdict_of_any(@alternatives, citation)
}

// Earlier releases took a bracket for a gap, and gave İ a second dot, and a split's record never
// changes. So a test that may have been saved with the wrong words is read again as it was typed.
// This returns none if the saved words stand, as they do if the test can no longer be read.
fn Test.reread(self) -> List<List<Term>>? {
  if not has_brackets(@stated) and not may_have_dotted_i(@stated) { return none }
  parse_alternatives(@stated, allows_signs: true) catch _ { none }
}

fn verdict_of_any(alternatives: [List<Term>], citation: Citation) -> Verdict {
  claim (result is :yes) == any terms in alternatives { all_pass(terms, citation) }
  claim (result is :no) == every terms in alternatives { one_fails(terms, citation) }

  var best = Verdict.no
  for terms in alternatives { best = either(best, verdict_of_all(terms, citation)) }

  best
}

fn verdict_of_all(terms: [Term], citation: Citation) -> Verdict {
  claim (result is :yes) == all_pass(terms, citation)
  claim (result is :no) == one_fails(terms, citation)

  var worst = Verdict.yes
  for term in terms { worst = both(worst, term.verdict(citation)) }

  worst
}

table both(a: Verdict, b: Verdict) -> Verdict {
  :no  | _    => :no
  _    | :no  => :no
  :yes | :yes => :yes
  _    | _    => :unknown
}

table opposite(verdict: Verdict) -> Verdict {
  :yes     => :no
  :no      => :yes
  :unknown => :unknown
}

fn either(a: Verdict, b: Verdict) -> Verdict { opposite(both(opposite(a), opposite(b))) }

fn Term.verdict(self, citation: Citation) -> Verdict {
  claim (result is :yes) == is_known(@condition, citation, not @is_negated)
  claim (result is :no) == is_known(@condition, citation, @is_negated)

  verdict = match @condition {
    :text_has(phrase) => phrase.is_in(citation.text)
    :source_has(phrase) => if citation.has_known_source() and citation.source is some(source) {
      phrase.is_in(source)
    } else {
      :unknown
    }
    :before(year) => is_before(citation.date, year)
    :since(year) => opposite(is_before(citation.date, year))
  }

  if @is_negated { opposite(verdict) } else { verdict }
}

fn is_before(date: Years?, year: Int) -> Verdict {
  // A date decides a test only if every year that it allows gives the same answer.
  claim if date is some(years) {
    every actual in years.first..=years.last {
      result is :unknown or (result is :yes) == (actual < year)
    }
  } else {
    result is :unknown
  }

  years = date else return :unknown
  if years.last < year { :yes } else if years.first >= year { :no } else { :unknown }
}

fn Phrase.is_in(self, text: Str) -> Verdict {
  claim result == if @appears_in(words_of(text)) { :yes } else { :no }

  words = words_of(text)
  wanted = @words.map(word => word.char_list())
  for start in 0..words.size - wanted.size + 1 {
    if @is_at(words, start, wanted) { return :yes }
  }

  :no
}

// `wanted` is the letters of the phrase's own words.
fn Phrase.is_at(self, words: [List<Char>], start: Int, wanted: [List<Char>]) -> Bool {
  require 0 <= start <= words.size - wanted.size
  proved require wanted.size == @words.size
    and every at, word in @words { wanted[at] == word.char_list() }
  claim result == @appears_at(words, start)

  for at, letters in wanted {
    word = words[start + at]
    may_go_on = @is_prefix and at == wanted.size - 1
    if not (word.size == letters.size or may_go_on) or not starts_with(word, letters) {
      return false
    }
  }

  true
}

// A capital I is a dotless ı in Turkish, and an i elsewhere.
fn starts_with(word: [Char], letters: [Char]) -> Bool {
  claim result == begins_as(word, letters)

  if word.size < letters.size { return false }
  for at, letter in letters {
    is_same = if word[at] == 'I' { letter is 'i' | 'ı' } else { letter == word[at] }
    if not is_same { return false }
  }

  true
}

// Returns the runs of letters and digits, with their accents, and with no capitals but I.
fn words_of(text: Str) -> List<List<Char>> {
  letters = folded(significant(text)).char_list()
  letters
    .split_where(c => not is_in_word(c))
    .filter(word => not word.is_empty())
    .map(word => copy word)
}

// Unicode's default rules would make I an i, and İ an i with a second dot, which some texts have.
fn folded(text: Str) -> Text {
  if text.is_ascii() {
    return text.split('I').map(piece => piece.lower_ascii()).join("I")
  }

  if not text.has('I') and not may_have_dotted_i(text) { return unicode.name_key(text) }

  // Each piece is folded as `name_key` does it, but keeps the spaces at its ends.
  composed = unicode.nfc(text).replace("İ", "i").replace("i\u{307}", "i")
  composed.split('I').map(piece => unicode.nfc(unicode.fold_full(unicode.nfd(piece)))).join("I")
}

fn may_have_dotted_i(text: Str) -> Bool { text.contains("İ") or text.contains("\u{307}") }

fn is_in_word(c: Char) -> Bool {
  unicode.is_letter(c)
    or unicode.is_digit(c)
    or unicode.category(c) is :nonspacing_mark | :spacing_mark
}

// Spacing and punctuation. Unicode counts # % & and @ as punctuation, but they stand for words.
fn is_gap(c: Char) -> Bool {
  c.is_space()
    or c == '\u{200b}'
    or (unicode.category(c).label.starts_with("P") and c is not '#' | '%' | '&' | '@')
}

// Leaves out invisible characters, and the square brackets that editors put around letters.
fn significant(text: Str) -> Text {
  if text.is_ascii() and not has_brackets(text) { return text }
  unicode.split_where(text, c => c is '[' | ']' or is_invisible(c)).join("")
}

fn has_brackets(text: Str) -> Bool { text.has('[') or text.has(']') }

// A soft hyphen, a joiner or the like. The zero-width space isn't one, since it parts words.
fn is_invisible(c: Char) -> Bool { unicode.is_default_ignorable(c) and c != '\u{200b}' }

pub fn parse(stated: Str) -> Test fails scan.ParseError {
  Test { stated, alternatives: parse_alternatives(stated, allows_signs: false) }
}

// The first release took a sign in a test for a gap, so a saved test may have one.
fn parse_alternatives(stated: Str, allows_signs: Bool) -> List<List<Term>> {
  var input = scan.new(stated), alternatives = List<List<Term>>()
  loop {
    var terms: List<Term> = [parse_term(edit input, allows_signs)]
    while eat_operator(edit input, "and") { terms.push(parse_term(edit input, allows_signs)) }
    alternatives.push(terms)
    if not eat_operator(edit input, "or") { break }
  }

  if input.skip_to_token() is not none { fail input.error("expected `and` or `or`") }
  alternatives
}

// Reads the operator if it's next, and isn't just the start of a word such as "organ".
fn eat_operator(edit input: scan.Scanner, operator: Str) -> Bool {
  var ahead = copy input
  _ = ahead.skip_to_token()
  if eat_bare_word(edit ahead) != operator { return false }
  input = ahead
  true
}

// Anything but these needs quotes, so that a bracket or a mistyped `befor:` isn't taken for a word.
fn eat_bare_word(edit input: scan.Scanner) -> Str {
  input.eat_chars_while(c => is_in_word(c) or is_invisible(c) or c is '-' | '\'' | '’' | '*')
}

fn parse_term(edit input: scan.Scanner, allows_signs: Bool) -> Term {
  is_negated = eat_operator(edit input, "not")
  condition: Condition = if input.eat_token("before:") {
    :before(parse_year(edit input))
  } else if input.eat_token("since:") {
    :since(parse_year(edit input))
  } else if input.eat_token("source:") {
    :source_has(parse_phrase(edit input, allows_signs))
  } else {
    :text_has(parse_phrase(edit input, allows_signs))
  }

  Term { condition, is_negated }
}

fn parse_year(edit input: scan.Scanner) -> Int {
  start = input.offset()
  eat_bare_word(edit input).parse_digits(10) else fail input.error_at(start, "expected a year")
}

fn parse_phrase(edit input: scan.Scanner, allows_signs: Bool) -> Phrase {
  start = input.offset()
  is_quoted = input.eat("\"")
  typed = significant(if is_quoted { input.eat_until('"') } else { eat_bare_word(edit input) })
  if is_quoted and not input.eat("\"") { fail input.error_at(start, "the quote isn't closed") }

  stem = typed.trim_suffix("*")
  words = words_of(stem).map(word => Text.from_chars(word).replace("I", "i"))
  if words.is_empty() or (not is_quoted and typed is "and" | "or" | "not") {
    fail input.error_at(start, "expected a word, or a phrase in quotes")
  }

  // It may be meant as "not", or be an option that has taken the place of a forgotten test.
  if not is_quoted and typed.starts_with("-") {
    fail input.error_at(start, "a word can't begin with a dash")
  }

  if stem.has('*') { fail input.error_at(start, "a * can only come at the end") }

  // Only the words are kept, so `"C++"` would be taken for `c`, and `"river *"` for `river*`.
  if not allows_signs
      and stem.char_list().first_where(c => not is_in_word(c) and not is_gap(c)) is some(sign) {
    fail input.error_at(start, "a test can't look for {sign}, but only for words")
  }

  is_prefix = stem.size < typed.size
  if is_prefix and stem.char_list().last() is some(last) and not is_in_word(last) {
    fail input.error_at(start, "a * has to follow a letter or a digit")
  }

  Phrase { words, is_prefix }
}
