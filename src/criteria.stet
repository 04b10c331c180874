// The tests that an editor states for a split, such as `river or "sand bank" and before:1900`,
// and how one judges a quotation.
import json { Json }
import scan
import ./citation { Citation, Years }
import ./words {
  has_brackets, is_gap, is_in_word, is_invisible, may_have_dotted_i, significant, words_of,
}

part criteria/parsing, criteria/rereading

// A verdict is unknown if it depends on something that the quotation doesn't say.
pub type Verdict is Json = yes | no | unknown

// A test holds if all the terms of any one alternative do. `stated` is what the editor typed.
pub type Test { pub readonly stated: Text, alternatives: List<List<Term>> }
pub Test is Json

data Term { condition: Condition, is_negated: Bool }
type Condition = text_has(Phrase) | source_has(Phrase) | before(Int) | since(Int)

// Words that follow one another. If `is_prefix`, the last of them may have any ending.
data Phrase { words: List<Text>, is_prefix: Bool } where words.size > 0

// What a test means, written for the claims alone. The code shares only `words_of`, `reread` and
// `known_source` with it.
pub spec fn Test.must_pass(self, citation: Citation) -> Bool {
  opaque

  any terms in @reread() else @alternatives { all_pass(terms, citation) }
}

pub spec fn Test.must_fail(self, citation: Citation) -> Bool {
  opaque

  every terms in @reread() else @alternatives { one_fails(terms, citation) }
}

spec fn all_pass(terms: [Term], citation: Citation) -> Bool {
  every term in terms { is_known(term.condition, citation, not term.is_negated) }
}

spec fn one_fails(terms: [Term], citation: Citation) -> Bool {
  any term in terms { is_known(term.condition, citation, term.is_negated) }
}

// True if the citation says enough to show that the condition has this answer.
spec fn is_known(condition: Condition, citation: Citation, answer: Bool) -> Bool {
  match condition {
    :text_has(phrase) => phrase.appears_in(words_of(citation.text)) == answer
    :source_has(phrase) =>
      citation.known_source() is some(source) and phrase.appears_in(words_of(source)) == answer
    :before(year) => citation.date is some(years)
      and (years.first < year) == answer
      and (years.last < year) == answer
    :since(year) => citation.date is some(years)
      and (years.first >= year) == answer
      and (years.last >= year) == answer
  }
}

spec fn Phrase.appears_in(self, words: [List<Char>]) -> Bool {
  any start in 0..words.size { @appears_at(words, start) }
}

spec fn Phrase.appears_at(self, words: [List<Char>], start: Int) -> Bool {
  0 <= start <= words.size - @words.size and every at, word in @words {
    (words[start + at].size == word.char_list().size or (@is_prefix and at == @words.size - 1))
      and begins_as(words[start + at], word.char_list())
  }
}

spec fn begins_as(word: [Char], wanted: [Char]) -> Bool {
  wanted.size <= word.size and every at, letter in wanted {
    if word[at] == 'I' { letter is 'i' | 'ı' } else { letter == word[at] }
  }
}

// Learning more about a quotation never overturns a yes or a no.
pub proof fn verdicts_stand(criterion: Test, known: Citation, truth: Citation) {
  require truth.fills_in(known)
  claim if criterion.must_pass(known) {
    criterion.must_pass(truth) and not criterion.must_fail(truth)
  }

  claim if criterion.must_fail(known) {
    criterion.must_fail(truth) and not criterion.must_pass(truth)
  }
}

pub fn Test.verdict(self, citation: Citation) -> Verdict {
  claim (result is :yes) == @must_pass(citation)
  claim (result is :no) == @must_fail(citation)

  if @reread() is some(alternatives) { return verdict_of_any(alternatives, citation) }
  verdict_of_any(@alternatives, citation)
}

fn verdict_of_any(alternatives: [List<Term>], citation: Citation) -> Verdict {
  claim (result is :yes) == any terms in alternatives { all_pass(terms, citation) }
  claim (result is :no) == every terms in alternatives { one_fails(terms, citation) }

  var best = Verdict.no
  for terms in alternatives { best = either(best, verdict_of_all(terms, citation)) }

  best
}

fn verdict_of_all(terms: [Term], citation: Citation) -> Verdict {
  claim (result is :yes) == all_pass(terms, citation)
  claim (result is :no) == one_fails(terms, citation)

  var worst = Verdict.yes
  for term in terms { worst = both(worst, term.verdict(citation)) }

  worst
}

table both(a: Verdict, b: Verdict) -> Verdict {
  :no  | _    => :no
  _    | :no  => :no
  :yes | :yes => :yes
  _    | _    => :unknown
}

table opposite(verdict: Verdict) -> Verdict {
  :yes     => :no
  :no      => :yes
  :unknown => :unknown
}

fn either(a: Verdict, b: Verdict) -> Verdict { opposite(both(opposite(a), opposite(b))) }

fn Term.verdict(self, citation: Citation) -> Verdict {
  claim (result is :yes) == is_known(@condition, citation, not @is_negated)
  claim (result is :no) == is_known(@condition, citation, @is_negated)

  verdict = match @condition {
    :text_has(phrase) => phrase.is_in(citation.text)
    :source_has(phrase) => if citation.known_source() is some(source) {
      phrase.is_in(source)
    } else {
      :unknown
    }
    :before(year) => is_before(citation.date, year)
    :since(year) => opposite(is_before(citation.date, year))
  }

  if @is_negated { opposite(verdict) } else { verdict }
}

fn is_before(date: Years?, year: Int) -> Verdict {
  // A date decides a test only if every year that it allows gives the same answer.
  claim if date is some(years) {
    every actual in years.first..=years.last {
      result is :unknown or (result is :yes) == (actual < year)
    }
  } else {
    result is :unknown
  }

  years = date else return :unknown
  if years.last < year { :yes } else if years.first >= year { :no } else { :unknown }
}

fn Phrase.is_in(self, text: Str) -> Verdict {
  claim result == if @appears_in(words_of(text)) { :yes } else { :no }

  words = words_of(text)
  wanted = @words.map(word => word.char_list())
  for start in 0..words.size - wanted.size + 1 {
    if @is_at(words, start, wanted) { return :yes }
  }

  :no
}

// `wanted` is the letters of the phrase's own words.
fn Phrase.is_at(self, words: [List<Char>], start: Int, wanted: [List<Char>]) -> Bool {
  require 0 <= start <= words.size - wanted.size
  proved require wanted.size == @words.size
    and every at, word in @words { wanted[at] == word.char_list() }
  claim result == @appears_at(words, start)

  for at, letters in wanted {
    word = words[start + at]
    may_go_on = @is_prefix and at == wanted.size - 1
    if not (word.size == letters.size or may_go_on) or not starts_with(word, letters) {
      return false
    }
  }

  true
}

// A capital I is a dotless ı in Turkish, and an i elsewhere.
fn starts_with(word: [Char], letters: [Char]) -> Bool {
  claim result == begins_as(word, letters)

  if word.size < letters.size { return false }
  for at, letter in letters {
    is_same = if word[at] == 'I' { letter is 'i' | 'ı' } else { letter == word[at] }
    if not is_same { return false }
  }

  true
}
