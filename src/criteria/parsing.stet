// Reads a test as an editor types it.
part of criteria

// A sign such as + or £ is refused in a phrase, unless it's allowed. Then it's taken for a gap.
type Parser { input: scan.Scanner, allows_signs: Bool = false }

pub fn parse(stated: Str) -> Test fails scan.ParseError {
  var parser = Parser { input: scan.new(stated) }
  Test { stated, alternatives: parser.alternatives() }
}

fn Parser.alternatives(edit self) -> List<List<Term>> {
  var alternatives = List<List<Term>>()
  loop {
    var terms: List<Term> = [@term()]
    while @eat_operator("and") { terms.push(@term()) }
    alternatives.push(terms)
    if not @eat_operator("or") { break }
  }

  if @input.skip_to_token() is not none { fail @input.error("expected `and` or `or`") }
  alternatives
}

fn Parser.term(edit self) -> Term {
  is_negated = @eat_operator("not")
  condition: Condition = if @input.eat_token("before:") {
    :before(@year())
  } else if @input.eat_token("since:") {
    :since(@year())
  } else if @input.eat_token("source:") {
    :source_has(@phrase())
  } else {
    :text_has(@phrase())
  }

  Term { condition, is_negated }
}

fn Parser.year(edit self) -> Int {
  start = @input.offset()
  eat_bare_word(edit @input).parse_digits(10) else fail @input.error_at(start, "expected a year")
}

fn Parser.phrase(edit self) -> Phrase {
  start = @input.offset()
  is_quoted = @input.eat("\"")
  typed = significant(if is_quoted { @input.eat_until('"') } else { eat_bare_word(edit @input) })
  if is_quoted and not @input.eat("\"") { fail @input.error_at(start, "the quote isn't closed") }

  stem = typed.trim_suffix("*")
  words = words_of(stem).map(word => Text.from_chars(word).replace("I", "i"))
  if words.is_empty() or (not is_quoted and typed is "and" | "or" | "not") {
    fail @input.error_at(start, "expected a word, or a phrase in quotes")
  }

  // It may be meant as "not", or be an option that has taken the place of a forgotten test.
  if not is_quoted and typed.starts_with("-") {
    fail @input.error_at(start, "a word can't begin with a dash")
  }

  if stem.has('*') { fail @input.error_at(start, "a * can only come at the end") }

  // Only the words are kept, so `"C++"` would be taken for `c`, and `"river *"` for `river*`.
  if not @allows_signs
      and stem.char_list().first_where(c => not is_in_word(c) and not is_gap(c)) is some(sign) {
    fail @input.error_at(start, "a test can't look for {sign}, but only for words")
  }

  is_prefix = stem.size < typed.size
  if is_prefix and stem.char_list().last() is some(last) and not is_in_word(last) {
    fail @input.error_at(start, "a * has to follow a letter or a digit")
  }

  Phrase { words, is_prefix }
}

// Reads the operator if it's next, and isn't just the start of a word such as "organ".
fn Parser.eat_operator(edit self, operator: Str) -> Bool {
  var ahead = copy @input
  _ = ahead.skip_to_token()
  if eat_bare_word(edit ahead) != operator { return false }
  @input = ahead
  true
}

// Anything but these needs quotes, so that a bracket or a mistyped `befor:` isn't taken for a word.
fn eat_bare_word(edit input: scan.Scanner) -> Str {
  input.eat_chars_while(c => is_in_word(c) or is_invisible(c) or c is '-' | '\'' | '’' | '*')
}
