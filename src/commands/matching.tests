// How a split's tests read brackets, unknown sources and Turkish letters.
import server/scenarios
import ../main { slips, with_bank }

// Splits s1 with these options, and files an undated quotation there for each source and text.
// Returns the number of the sense that each goes to, or "review".
fn sorted_by_split(options: Str, lines: [Text]) -> List<Text> {
  _ = slips("add bank", lines.map(line => "\t{line}\n").join(""))
  _ = slips("take bank")
  _ = slips("split bank s1 {options}")
  filings = List.filled_by(lines.size, at => "q{at + 1}=1")
  slips("file bank b1 {filings.join(" ")}").lines().map(line => copy line.words().list()[3])
}

test "an editor's brackets neither hide a word nor make one" with scenarios {
  lines: List<Text> = [
    "A\tthe ri[v]er bank",
    "A\t[R]iver bank",
    "A\ta [d]river on the bank",
    "A\tthe river[s] bank",
    "A\tthe [river] bank",
    "A\tthe river[\u{2026}]bank",
  ]
  with_bank(() => {
    expect sorted_by_split("--into 1a riverside river --rest 1b other", lines)
      == ["1a", "1a", "1b", "1b", "1a", "1a"]
  })
}

test "a source with no letter or digit is unknown to a test" with scenarios {
  sources: List<Text> = ["?", "[?]", "\u{2014}", "\u{200b}", "Anon.", "Bacon?", "B[acon]"]
  with_bank(() => {
    lines = sources.map(source => "{source}\tthe bank")
    expect sorted_by_split("--into 1a 'in Bacon' source:Bacon --rest 1b other", lines)
      == ["review", "review", "review", "review", "1b", "1a", "1a"]
  })
}

test "a Turkish word is found in any case" with scenarios {
  texts: List<Text> = ["Irmak", "IRMAK", "ırmak", "irmak", "İstanbul", "ISTANBUL", "İzmir"]
  options = "--into 1a river ırmak --into 1b city 'istanbul or İzmir' --rest 1c other"
  with_bank(() => {
    expect sorted_by_split(options, texts.map(text => "A\t{text} suyu"))
      == ["1a", "1a", "1a", "1c", "1b", "1b", "1b"]
  })
}

test "a capital I that could be either of two words isn't guessed at" with scenarios {
  lines: List<Text> = ["A\tKIR SUYU", "A\tKır suyu", "A\tKİR SUYU", "A\tkir suyu"]
  with_bank(() => {
    expect sorted_by_split("--into 1a fields kır --into 1b dirty kir", lines)
      == ["review", "1a", "1b", "1b"]
  })
}
