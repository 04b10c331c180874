// What the commands print, a line at a time.
import ./entry { Entry }
import ./ids { SenseId }
import ./senses { Senses }

pub fn overview(entry: Entry) -> List<Text> {
  var lines: List<Text> = [entry.word]
  for id in in_order(entry.senses) { lines.push("  {sense(entry.senses, id)}") }
  lines
}

pub fn sense(senses: Senses, id: SenseId) -> Text {
  found = senses.all[Int(id)]
  "{found.number} [{id}] {found.gloss}"
}

fn in_order(senses: Senses) -> List<SenseId> {
  senses.live().sorted_by(id => sort_key(senses.all[Int(id)].number))
}

// Puts 2 before 10, and 2a between 2 and 3.
fn sort_key(number: Str) -> List<(Int, List<u8>)> {
  number.bytes
    .chunks_by(c => c.is_digit())
    .map(run => (if run[0].is_digit() { run.size } else { 0 }, copy run))
}

expect ["10", "2b", "1.10", "2", "1.9", "2a"].sorted_by(number => sort_key(number))
  == ["1.9", "1.10", "2", "2a", "2b", "10"]
