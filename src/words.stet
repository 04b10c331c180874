// Finds the words of a text, in the form in which an editor's test compares them.
import unicode

// Returns the runs of letters and digits, with their accents, and with no capitals but I.
pub fn words_of(text: Str) -> List<List<Char>> {
  letters = folded(significant(text)).char_list()
  letters
    .split_where(c => not is_in_word(c))
    .filter(word => not word.is_empty())
    .map(word => copy word)
}

// Leaves out invisible characters, and the square brackets that editors put around letters.
pub fn significant(text: Str) -> Text {
  if text.is_ascii() and not has_brackets(text) { return text }
  unicode.split_where(text, c => c is '[' | ']' or is_invisible(c)).join("")
}

pub fn has_brackets(text: Str) -> Bool { text.has('[') or text.has(']') }

// A soft hyphen, a joiner or the like. The zero-width space isn't one, since it parts words.
pub fn is_invisible(c: Char) -> Bool { unicode.is_default_ignorable(c) and c != '\u{200b}' }

// Gives the same words as `folded_in_full`, which is slow. It's run on each quotation for each term
// of a test, so there are shortcuts for ASCII, and for text that Unicode's default rules get right.
fn folded(text: Str) -> Text {
  if text.is_ascii() {
    return text.split('I').map(piece => piece.lower_ascii()).join("I")
  }

  if not text.has('I') and not may_have_dotted_i(text) { return unicode.name_key(text) }
  folded_in_full(text)
}

// Takes out every capital but I, which may be an i or a Turkish ı. Unicode's default rules would
// make I an i, and İ an i with a second dot, which some texts have.
fn folded_in_full(text: Str) -> Text {
  composed = unicode.nfc(text).replace("İ", "i").replace("i\u{307}", "i")

  // Each piece is folded as `name_key` does it, but keeps the spaces at its ends.
  composed.split('I').map(piece => unicode.nfc(unicode.fold_full(unicode.nfd(piece)))).join("I")
}

pub fn may_have_dotted_i(text: Str) -> Bool { text.contains("İ") or text.contains("\u{307}") }

pub fn is_in_word(c: Char) -> Bool {
  unicode.is_letter(c)
    or unicode.is_digit(c)
    or unicode.category(c) is :nonspacing_mark | :spacing_mark
}

// Spacing and punctuation. Unicode counts # % & and @ as punctuation, but they stand for words.
pub fn is_gap(c: Char) -> Bool {
  c.is_space()
    or c == '\u{200b}'
    or (unicode.category(c).label.starts_with("P") and c is not '#' | '%' | '&' | '@')
}
