// Helpers and scenes for the tests in commands/, which run the real main on a simulated machine.
import file_details
import time
import server/scenarios {
  CommandResult, check_all_or_nothing, check_concurrent, read_file, run_command, write_file,
}

// Runs a command that has to succeed, and returns what it prints.
pub fn slips(arguments: Str, input: Str = "") -> Text {
  result = run_command(arguments, input)
  expect (result.exit_code, result.stderr[..]) == (0, "")
  result.stdout
}

// Like `slips`, but today's date is printed as DAY.
pub fn slips_any_day(arguments: Str) -> Text {
  slips(arguments).replace("{time.date(Clock.now())}", "DAY")
}

pub fn saved_entry() -> Text {
  read_file("bank.slips") else panic("each scene has an entry for bank")
}

// Expects a command to be refused with this message, and to change nothing.
pub fn refused(arguments: Str, message: Str, input: Str = "") {
  before = saved_entry()
  expect run_command(arguments, input)
    == CommandResult { exit_code: 1, stderr: "slips: {message}\n" }
  expect saved_entry() == before
}

// Runs a scene in a folder where "bank" has two senses.
pub fn with_bank(scene: fn()) {
  scenarios.run(main, autostart: false, settings: ["USER=ed"], () => {
    _ = slips("new bank")
    _ = slips("define bank 1 'a slope or heap'")
    _ = slips("define bank 2 'a place for money'")
    scene()
  })
}

// Runs a scene in a folder where this is the file for "bank".
pub fn with_entry(saved: [u8], scene: fn()) {
  with_bank(() => {
    write_file("bank.slips", saved)
    scene()
  })
}

pub const quotations = """
  1605\tBacon\tthe river bank
  1776\tSmith\ta bank of cloud
  \t\tcloud over the river bank
  1850\tMill\tmoney in the bank
  1900-1910\tWells\ta grassy bank
  """

// Like `with_bank`, but ann has q1 to q4 in b1, and q5 is waiting in b2.
pub fn with_batch_out(scene: fn()) {
  with_bank(() => {
    _ = slips("add bank --size 4", quotations)
    _ = slips("take bank --by ann")
    scene()
  })
}

pub const split_slope = "split bank s1 --into 1a riverside river --into 1b 'mass of cloud' cloud"

// Every command that writes, as it can be run in `with_work_in_hand`.
pub table Change | arguments: Str {
  new            | "new set"
  define         | "define bank 3 oars"
  reword         | "reword bank s1 slope"
  renumber       | "renumber bank s1=2 s2=1"
  merge          | "merge bank s1 s2 --into 1 any"
  split          | "split bank s1 --into 1a riverside river --into 1b cloudy cloud"
  refine         | "refine bank s3 --for s4 money --rest s5"
  add            | "add bank more"
  take_batch     | "take bank --by bo"
  take_review    | "take bank --review 5 --by cy"
  file           | "file bank b1 q2=1 q3=1 --by ann"
  release        | "release bank b1"
  recall         | "recall bank q1"
  redate         | "redate bank q2 1767"
}

pub const views: List<Text> = ["words", "show bank", "list bank", "retired bank", "review bank"]

// There are quotations under a sense, in a reader's batch, in a waiting batch and in review, where
// q4 waits on the split of s3.
pub fn with_work_in_hand(scene: fn()) {
  with_batch_out(() => {
    _ = slips("define bank 4 fund")
    _ = slips("split bank s3 --into 4a savings save --into 4b loans lend")
    _ = slips("file bank b1 q1=1 q4=s3 --by ann")
    write_file("more", "1950\tOrwell\tthe bank closed")
    scene()
  })
}

// The first build wrote this, and it has every kind of fate, test, batch and step.
const first_build: [u8] = embed "golden/bank.slips"

// A build without rounds wrote this. s1 is split into s3 and s4, and s4 is merged into s5. q2 to
// q5 wait on s1 in the spool, and q7 in bo's b2. A reader sent q6 to review, and ann has q8 and q9.
pub const before_rounds: [u8] = embed "golden/before_rounds.slips"

// A build without `redate` wrote this. s2 is split at 1700, into s3 and s4. q1 is under s1, a
// reader sent q2 to review, and ann has q3 and q4 in b1.
pub const before_redating: [u8] = embed "golden/before_redating.slips"

// A build that took brackets for gaps wrote this. s1 is split by `"ri[v]er"` and s2 by `İzmir`,
// each with a rest, and s3 by `source:Bacon`. q5 and q6, whose sources are ? and [?], wait on s3.
// ann has the others in b1.
const before_brackets: [u8] = embed "golden/before_brackets.slips"

// This has a hop of each kind that's saved for a split. s1 is split into s4 and s5, in two rounds.
// q1 was recalled, q2 waits on s1, q3 is under s4 as the rest, and ann has q4 to q7 in b1.
pub const with_rounds: [u8] = embed "golden/with_rounds.slips"

test "a file that's damaged, or holds another word, is left as it is" with scenarios {
  with_bank(() => {
    saved = saved_entry()
    for damaged in ["", saved[..saved.size - 1], saved.replace(`"bank"`, `"Bank"`)] {
      write_file("bank.slips", damaged)
      expect run_command("define bank 3 x").exit_code == 2
      expect saved_entry() == damaged
    }
  })
}

test "a kill, a power cut or a failing disk leaves all of a change or none" with scenarios {
  set_time_limit(300s)
  change = each(Change.all)
  with_work_in_hand(() => check_all_or_nothing(change.arguments, reads: views))
}

// Leaves this empty file, which can be removed but not opened, as if it were private to a
// colleague.
fn leave_private(name: Str) {
  write_file(name, "")
  scenarios.main_host().run_function(() => file_details.chmod("./{name}", 0))
}

// A command that's killed just after making its lock leaves this, with mode 600.
const abandoned_lock = ".bank.slips.4aac2f3babc3dc9a.saving~"

test "a lock that a colleague's killed command left doesn't stop a filing" with scenarios {
  folder = each("", "-C ./.")
  with_batch_out(() => {
    leave_private(abandoned_lock)
    expect run_command("{folder} file bank b1 q1=1 --by ann").stdout
      == "q1 is under 1 [s1] a slope or heap\n"
  })
}

test "two colleagues can clear away an abandoned lock at once, or be killed as they do"
    with scenarios {
  set_time_limit(300s)
  is_killed = each(false, true)
  with_work_in_hand(() => {
    leave_private(abandoned_lock)
    if is_killed {
      check_all_or_nothing(Change.file.arguments, reads: views)
    } else {
      check_concurrent(Change.file.arguments, Change.split.arguments, reads: views)
    }
  })
}

test "two changes at once act as if one came after the other" with scenarios {
  set_time_limit(300s)
  (first, second) = (each(Change.all), each(Change.all))
  with_work_in_hand(() => check_concurrent(first.arguments, second.arguments, reads: views))
}

test "a listing never catches a change halfway" with scenarios {
  change = each(Change.all)
  with_work_in_hand(() => check_concurrent(change.arguments, "list bank", reads: views))
}

test "a file that has a quotation under a retired sense is refused" with scenarios {
  with_work_in_hand(() => {
    _ = slips(split_slope)
    saved = saved_entry()
    write_file("bank.slips", saved.replace(`"place":{"sense":"s6"}`, `"place":{"sense":"s1"}`))
    result = run_command("show bank")
    expect result.exit_code == 2 and result.stderr.contains("a quotation is under a retired sense")
  })
}

test "an entry from the first build is read, and its late filing is routed" with scenarios {
  with_entry(first_build, () => {
    _ = slips("reword bank s2 lender")
    expect saved_entry() == first_build.utf8()
    expect slips("history bank q4").contains("2027-01-09 ann: filed it from b1 under s2\n")
    expect slips("file bank b1 q2=1 --by ann") == "q2 is under 3 [s6] cloud\n"
  })
}

// Ways to break a rule by editing that entry.
table Damage      | sound: Str       | broken: Str      | message: Str {
  shared_number   | `"4","gloss"`    | `"3","gloss"`    | "two live senses have the same number"
  cycle           | `{"sense":"s7"}` | `{"sense":"s1"}` | "a retired sense has no proper replacement"
  closed_batch    | `{"batch":"b2"}` | `{"batch":"b3"}` | "in a batch that isn't open"
  ambiguous_sheet | `"3","sense"`    | `"2","sense"`    | "sheet has the same number twice"
  unknown_sense   | `"sense":"s3"`   | `"sense":"s8"`   | "sheet names a sense that doesn't exist"
}

test "a file that breaks a rule is refused, and left as it is" with scenarios {
  damage = each(Damage.all)
  damaged = first_build.utf8_lossy().replace(damage.sound, damage.broken)
  with_entry(damaged, () => {
    result = run_command("define bank 9 x")
    expect result.exit_code == 2 and result.stderr.contains(damage.message)
    expect saved_entry() == damaged
  })
}

test "an old split is refined, for the spool, late filings and a released batch" with scenarios {
  with_entry(before_rounds, () => {
    expect slips("refine bank s1 --rest s3 --dry-run") == """
      refined s1: round 2
      q2 is in review
      q3 is under 1a [s3] a slope
      q4 is under 1a [s3] a slope
      q5 is under 1a [s3] a slope
      3 filed, 1 left in review
      This was a dry run, so nothing has changed.

      """
    expect slips("refine bank s1 --for s4 'fog or mist'") == """
      refined s1: round 2
      q2 is in review
      q3 is under 2 [s5] cloud or haze
      q4 is in review
      q5 is in review
      1 filed, 3 left in review

      """
    expect slips("file bank b1 q8=1 q9=1 --by ann") == """
      q8 is under 2 [s5] cloud or haze
      q9 is in review

      """
    expect slips("release bank b2 --by bo") == """
      what was left of b2 is now in review
      q7 is under 2 [s5] cloud or haze

      """
    expect slips("refine bank s1 --for s4 since:1800 --rest s3") == """
      refined s1: round 3
      q2 is in review
      q4 is under 1a [s3] a slope
      q5 is in review
      q9 is under 1a [s3] a slope
      2 filed, 2 left in review

      """
    expect slips("refine bank s1 --for s3 'steep or over'") == """
      refined s1: round 4
      q2 is under 1a [s3] a slope
      q5 is in review
      1 filed, 1 left in review

      """
    refused("refine bank s1 --rest s4", "the rest of s1 already goes to s3")
    expect slips("show bank") == """
      bank: 9 quotations
        1a [s3] a slope (4)
        2 [s5] cloud or haze (3)
        review (2)
          waiting on s1 (1)

      """
  })
}

test "no quotation misses a round that's added as it's filed, taken or released" with scenarios {
  other = each("file bank b1 q8=1 --by ann", "take bank --review 2 --by cy", "release bank b2")
  with_entry(
    before_rounds,
    () => check_concurrent("refine bank s1 --for s4 fog", other, reads: views),
  )
}

test "a file whose rest would lead in a circle is refused" with scenarios {
  with_entry(before_rounds, () => {
    _ = slips("refine bank s1 --rest s3")
    saved = saved_entry()
    write_file("bank.slips", saved.replace(`"rest":"s3"`, `"rest":"s1"`))
    result = run_command("show bank")
    expect result.exit_code == 2 and result.stderr.contains("has no proper replacement")
  })
}

test "an old entry's dates are corrected under a sense, in a batch and in the spool"
    with scenarios {
  with_entry(before_redating, () => {
    printed = "q1 1605, Bacon: the river bank\nq1 is under 1 [s1] a slope or heap\n"
    expect slips("redate bank q1 1605") == printed
    saved = saved_entry()
    expect slips("redate bank q1 1605") == printed and saved_entry() == saved

    expect slips("redate bank q3 1590-1610")
      == "q3 1590-1610, Dekker: money laid in the bank\nq3 is in batch b1\n"
    expect slips("file bank b1 q3=2 --by ann") == "q3 is under 2a [s3] a money-changer's table\n"
    expect slips("redate bank q2 ''") == "q2 undated, Smith: upon the bank\nq2 is in review\n"
    expect run_command("redate bank q4 1860-1840") is CommandResult { exit_code: 2, stdout: "", .. }
    refused("redate bank q9 1605", "there's no quotation q9")
    expect slips("list bank") == """
      q1 1605, Bacon: the river bank (s1)
      q2 undated, Smith: upon the bank (review)
      q3 1590-1610, Dekker: money laid in the bank (s3)
      q4 1850, Mill: the bank has failed (b1)

      """
  })
}

test "a history has every date that its quotation has had" with scenarios {
  with_entry(before_redating, () => {
    for date in ["''", "' '", "1590-1610", "1605 --by flo", "1605-1605"] {
      _ = slips("redate bank q1 {date}")
    }

    expect slips_any_day("history bank q1") == """
      q1 1605, Bacon: the river bank
        2027-01-09 ed: added it to b1
        2027-01-09 ann: took it in b1
        2027-01-09 ann: filed it from b1 under s1, as sense 1
        DAY ed: changed its date from 1905 to undated
        DAY ed: changed its date from undated to 1590-1610
        DAY flo: changed its date from 1590-1610 to 1605

      """
  })
}

test "a date that's bad or forgotten changes nothing" with scenarios {
  with_entry(before_redating, () => {
    for date in ["", "undated", "c1400", "1590-", "-44", "1590 1610", "99999999999999999999"] {
      expect (date, run_command("redate bank q1 {date}").exit_code) == (date, 2)
    }

    expect saved_entry() == before_redating.utf8()
  })
}

test "a corrected quotation keeps its turn, and still waits on its split" with scenarios {
  with_entry(before_redating, () => {
    _ = slips("file bank b1 q3=2 --by ann")
    scenarios.wait(1m)
    _ = slips("file bank b1 q4=review --by ann")
    scenarios.wait(1m)
    _ = slips("redate bank q3 1690-1710")
    expect slips("show bank").ends_with("  review (3)\n    waiting on s2 (1)\n")
    expect not slips("take bank --review 2 --by bo").contains("  q4 ")
  })
}

test "two quotations that become alike are both kept" with scenarios {
  with_entry(before_redating, () => {
    _ = slips("redate bank q1 1605")
    expect slips("add bank", "1605\tBacon\tthe river bank").starts_with("added 0 ")
    expect slips("add bank", "1906\tBacon\tthe river bank").starts_with("added 1 ")
    expect slips("redate bank q5 1605")
      == "q5 1605, Bacon: the river bank\nq5 is in batch b2\nq5 is the same as q1\n"
    expect slips("list bank s1") == "q1 1605, Bacon: the river bank\n"
  })
}

test "a correction names the first other quotation that now reads the same" with scenarios {
  with_bank(() => {
    _ = slips("add bank", "1605\tBacon\tbank\n1606\tBacon\tbank\n1607\tBacon\tbank")
    _ = slips("add bank", "\tSmith\tbank\n\tBacon\tBank")
    for (id, date, remarks) in [
      ("q2", "1605", "q2 is the same as q1"),
      ("q3", "1605", "q3 is the same as q1"),
      ("q3", "1605", "q3 is the same as q1"),
      ("q1", "1605", "q1 is the same as q2"),
      ("q1", "1606", ""),
      ("q1", "''", ""),
      ("q3", "''", "q3 is the same as q1"),
    ] {
      expect slips("redate bank {id} {date}").lines()[2..].join("\n") == remarks
    }
  })
}

test "a filing ends in the same place whether its date is corrected before or after"
    with scenarios {
  (id, first) = (each("q3", "q4"), each(0, 1))
  (date, place) = each(
    ("1699", "s3"),
    ("1700", "s4"),
    ("1699-1700", "review"),
    ("9223372036854775807", "s4"),
    ("''", "review"),
  )
  commands = ["file bank b1 {id}=2 --by ann", "redate bank {id} {date}"]
  with_entry(before_redating, () => {
    _ = slips(commands[first])
    _ = slips(commands[1 - first])
    expect slips("list bank")
      .lines()
      .any(line => line.starts_with(id) and line.ends_with("({place})"))
  })
}

test "a history gives the route that a correction leads to, if it's a new one" with scenarios {
  with_entry(before_redating, () => {
    _ = slips("file bank b1 q4=2 --by ann")
    _ = slips("merge bank s1 s3 --into 1 other")
    for date in ["1805", "1690-1710", "''"] { _ = slips("redate bank q4 {date} --by flo") }
    expect slips("redate bank q4 1650 --by flo")
      == "q4 1650, Mill: the bank has failed\nq4 is under 1 [s5] other\n"
    expect slips_any_day("history bank q4").ends_with("""
        DAY ann: s2 was split, and the tests picked s4
        DAY flo: changed its date from 1850 to 1805
        DAY flo: changed its date from 1805 to 1690-1710
        DAY flo: s2 was split, and the tests left it for review: s3 might fit, s4 might fit
        DAY flo: changed its date from 1690-1710 to undated
        DAY flo: changed its date from undated to 1650
        DAY flo: s2 was split, and the tests picked s3
        DAY flo: it followed the merge of s3 into s5

      """)
  })
}

test "a correction doesn't overrule a person" with scenarios {
  with_entry(before_redating, () => {
    _ = slips("file bank b1 q3=2 q4=2 --by ann")
    _ = slips("take bank --review 5 --by bo")
    _ = slips("file bank b2 q2=review q3=2b --by bo")
    _ = slips("recall bank q4")
    expect slips("redate bank q3 1605").ends_with("q3 is under 2b [s4] a financial house\n")
    for id in ["q2", "q4"] {
      expect slips("redate bank {id} 1605").ends_with(" is in review\n")
    }

    expect slips("show bank").ends_with("  review (2)\n")
  })
}

test "a correction can take a quotation back past the split that it waits on" with scenarios {
  with_entry(before_redating, () => {
    _ = slips("split bank s4 --into 2b lender lend --into 2c fund save")
    _ = slips("file bank b1 q4=2 --by ann")
    scenarios.wait(1m)
    _ = slips("file bank b1 q3=review --by ann")
    scenarios.wait(1m)
    _ = slips("redate bank q4 ''")
    expect slips("show bank").ends_with("  review (3)\n    waiting on s2 (1)\n")
    expect slips("refine bank s4 --rest s5").ends_with("0 filed, 0 left in review\n")
    expect slips("take bank --review 2 --by bo").contains("  q4 ")
  })
}

test "what a correction sends to review goes to the back of the spool" with scenarios {
  with_entry(before_redating, () => {
    _ = slips("file bank b1 q3=review --by ann")
    _ = slips("file bank b1 q4=2 --by ann")
    scenarios.wait(1m)
    _ = slips("recall bank q1")
    scenarios.wait(1m)
    _ = slips("redate bank q4 ''")
    expect not slips("take bank --review 3 --by bo").contains("  q4 ")
  })
}

test "a correction routes by today's tests, whatever an earlier build made of them" with scenarios {
  with_entry(before_rounds.utf8_lossy().replace("of fog", "clo\u{ad}ud"), () => {
    expect slips("redate bank q3 1066").ends_with("q3 is under 2 [s5] cloud or haze\n")
  })
}

test "no quotation misses a correction that's made as it's filed, released or split"
    with scenarios {
  (id, other) = each(
    ("q4", "file bank b1 q4=2 --by ann"),
    ("q3", "release bank b2"),
    ("q3", "file bank b2 q3=s2 --by bo"),
    ("q3", "redate bank q3 1750"),
    ("q1", "split bank s1 --into 1a early before:1700 --rest 1b late"),
  )
  with_entry(before_redating, () => {
    _ = slips("file bank b1 q3=2 --by ann")
    _ = slips("take bank --review 5 --by bo")
    check_concurrent("redate bank {id} 1650", other, reads: views)
  })
}

// Splits s1 with these options, and files an undated quotation there for each source and text.
// Returns the number of the sense that each goes to, or "review".
fn sorted_by_split(options: Str, lines: [Text]) -> List<Text> {
  _ = slips("add bank", lines.map(line => "\t{line}\n").join(""))
  _ = slips("take bank")
  _ = slips("split bank s1 {options}")
  filings = List.filled_by(lines.size, at => "q{at + 1}=1")
  slips("file bank b1 {filings.join(" ")}").lines().map(line => copy line.words().list()[3])
}

test "an editor's brackets neither hide a word nor make one" with scenarios {
  lines: List<Text> = [
    "A\tthe ri[v]er bank",
    "A\t[R]iver bank",
    "A\ta [d]river on the bank",
    "A\tthe river[s] bank",
    "A\tthe [river] bank",
    "A\tthe river[\u{2026}]bank",
  ]
  with_bank(() => {
    expect sorted_by_split("--into 1a riverside river --rest 1b other", lines)
      == ["1a", "1a", "1b", "1b", "1a", "1a"]
  })
}

test "brackets are ignored in a test that an earlier build saved" with scenarios {
  with_entry(before_brackets, () => {
    expect slips("file bank b1 q1=1 q2=1 --by ann")
      == "q1 is under 1a [s4] riverside\nq2 is under 1a [s4] riverside\n"
  })
}

test "a source with no letter or digit is unknown to a test" with scenarios {
  sources: List<Text> = ["?", "[?]", "\u{2014}", "\u{200b}", "Anon.", "Bacon?", "B[acon]"]
  with_bank(() => {
    lines = sources.map(source => "{source}\tthe bank")
    expect sorted_by_split("--into 1a 'in Bacon' source:Bacon --rest 1b other", lines)
      == ["review", "review", "review", "review", "1b", "1a", "1a"]
  })
}

test "an old entry's source of ? is unknown to a test, but is printed and compared as typed"
    with scenarios {
  with_entry(before_brackets, () => {
    expect slips("refine bank s3 --rest s9").ends_with("0 filed, 2 left in review\n")
    expect slips("file bank b1 q7=3 --by ann") == "q7 is in review\n"
    expect slips("history bank q7").ends_with("s8 might fit, s9 has no test\n")
    expect slips("history bank q6").starts_with("q6 1605, [?]: the bank failed\n")
    lines = "1605\t[?]\tthe bank failed\n1605\t?\tthe bank failed\n1605\t\tthe bank failed"
    expect slips("add bank", lines) == "added 2 quotations, and skipped 1 already there\n"
  })
}

test "a Turkish word is found in any case" with scenarios {
  texts: List<Text> = ["Irmak", "IRMAK", "ırmak", "irmak", "İstanbul", "ISTANBUL", "İzmir"]
  options = "--into 1a river ırmak --into 1b city 'istanbul or İzmir' --rest 1c other"
  with_bank(() => {
    expect sorted_by_split(options, texts.map(text => "A\t{text} suyu"))
      == ["1a", "1a", "1a", "1c", "1b", "1b", "1b"]
  })
}

test "a capital I that could be either of two words isn't guessed at" with scenarios {
  lines: List<Text> = ["A\tKIR SUYU", "A\tKır suyu", "A\tKİR SUYU", "A\tkir suyu"]
  with_bank(() => {
    expect sorted_by_split("--into 1a fields kır --into 1b dirty kir", lines)
      == ["review", "1a", "1b", "1b"]
  })
}

test "a Turkish word is found in any case by a test that an earlier build saved" with scenarios {
  with_entry(before_brackets, () => {
    expect slips("file bank b1 q3=2 q4=2 --by ann")
      == "q3 is under 2a [s6] of a city\nq4 is under 2a [s6] of a city\n"
  })
}

test "an entry that an earlier build misread keeps its places and its record" with scenarios {
  with_entry(before_brackets, () => {
    _ = slips("reword bank s4 riverside")
    expect saved_entry() == before_brackets.utf8()

    _ = slips("file bank b1 q1=1 q3=2 --by ann")
    saved = saved_entry()
    expect saved.cut_text(`"batches"`).0 == before_brackets.utf8_lossy().cut_text(`"batches"`).0
  })
}

test "a saved entry's histories and rounds are printed, and saved again as they were"
    with scenarios {
  with_entry(with_rounds, () => {
    expect slips("review bank") == """
      q1 1605, Bacon: the river bank
        2027-01-09 ed: added it to b1
        2027-01-09 ann: took it in b1
        2027-01-09 ann: filed it from b1 under s1, as sense 1
        2027-01-09 ann: s1 was split, and the tests picked s4
        2027-01-09 ed: recalled it from s4 to review
      q2 1776, Smith: a bank of cloud over the river
        2027-01-09 ed: added it to b1
        2027-01-09 ann: took it in b1
        2027-01-09 ann: filed it from b1 under s1, as sense 1
        2027-01-09 ann: s1 was split, and the tests left it for review: s4 fits, s5 fits
        2027-01-09 flo: s1 was split, and the tests left it for review: in round 2, s5 doesn't fit
        2027-01-09 flo: changed its date from 1767 to 1776

      """
    expect slips("history bank q3") == """
      q3 1850, Mill: a grassy bank
        2027-01-09 ed: added it to b1
        2027-01-09 ann: took it in b1
        2027-01-09 ann: filed it from b1 under s1, as sense 1
        2027-01-09 ann: s1 was split, and the tests left it for review: s4 doesn't fit, s5 doesn't fit
        2027-01-09 flo: s1 was split, and round 2 picked s4 as the rest

      """
    expect slips("retired bank") == """
      1 [s1] a slope or heap: split by ed on 2027-01-09
        into 1a [s4] riverside (if river)
        into 1b [s5] mass of cloud (if cloud*)
        round 2 by flo on 2027-01-09
          into 1b [s5] mass of cloud (if fog or mist)
          into 1a [s4] riverside (the rest)

      """
    _ = slips("reword bank s4 riverside")
    expect saved_entry() == with_rounds.utf8()
  })
}
