// Helpers and scenes for the tests in commands/, which run the real main on a simulated machine.
import file_details
import time
import server/scenarios {
  CommandResult, check_all_or_nothing, check_concurrent, read_file, run_command, write_file,
}

// Runs a command that has to succeed, and returns what it prints.
pub fn slips(arguments: Str, input: Str = "") -> Text {
  result = run_command(arguments, input)
  expect (result.exit_code, result.stderr[..]) == (0, "")
  result.stdout
}

// Like `slips`, but today's date is printed as DAY.
pub fn slips_any_day(arguments: Str) -> Text {
  slips(arguments).replace("{time.date(Clock.now())}", "DAY")
}

pub fn saved_entry() -> Text {
  read_file("bank.slips") else panic("each scene has an entry for bank")
}

// Expects a command to be refused with this message, and to change nothing.
pub fn refused(arguments: Str, message: Str, input: Str = "") {
  before = saved_entry()
  expect run_command(arguments, input)
    == CommandResult { exit_code: 1, stderr: "slips: {message}\n" }
  expect saved_entry() == before
}

// Runs a scene in a folder where "bank" has two senses.
pub fn with_bank(scene: fn()) {
  scenarios.run(main, autostart: false, settings: ["USER=ed"], () => {
    _ = slips("new bank")
    _ = slips("define bank 1 'a slope or heap'")
    _ = slips("define bank 2 'a place for money'")
    scene()
  })
}

// Runs a scene in a folder where this is the file for "bank".
pub fn with_entry(saved: [u8], scene: fn()) {
  with_bank(() => {
    write_file("bank.slips", saved)
    scene()
  })
}

pub const quotations = """
  1605\tBacon\tthe river bank
  1776\tSmith\ta bank of cloud
  \t\tcloud over the river bank
  1850\tMill\tmoney in the bank
  1900-1910\tWells\ta grassy bank
  """

// Like `with_bank`, but ann has q1 to q4 in b1, and q5 is waiting in b2.
pub fn with_batch_out(scene: fn()) {
  with_bank(() => {
    _ = slips("add bank --size 4", quotations)
    _ = slips("take bank --by ann")
    scene()
  })
}

pub const split_slope = "split bank s1 --into 1a riverside river --into 1b 'mass of cloud' cloud"

// Every command that writes, as it can be run in `with_work_in_hand`.
pub table Change | arguments: Str {
  new            | "new set"
  define         | "define bank 3 oars"
  reword         | "reword bank s1 slope"
  renumber       | "renumber bank s1=2 s2=1"
  merge          | "merge bank s1 s2 --into 1 any"
  split          | "split bank s1 --into 1a riverside river --into 1b cloudy cloud"
  refine         | "refine bank s3 --for s4 money --rest s5"
  add            | "add bank more"
  take_batch     | "take bank --by bo"
  take_review    | "take bank --review 5 --by cy"
  file           | "file bank b1 q2=1 q3=1 --by ann"
  release        | "release bank b1"
  recall         | "recall bank q1"
  redate         | "redate bank q2 1767"
}

pub const views: List<Text> = ["words", "show bank", "list bank", "retired bank", "review bank"]

// There are quotations under a sense, in a reader's batch, in a waiting batch and in review, where
// q4 waits on the split of s3.
pub fn with_work_in_hand(scene: fn()) {
  with_batch_out(() => {
    _ = slips("define bank 4 fund")
    _ = slips("split bank s3 --into 4a savings save --into 4b loans lend")
    _ = slips("file bank b1 q1=1 q4=s3 --by ann")
    write_file("more", "1950\tOrwell\tthe bank closed")
    scene()
  })
}

// The first build wrote this, and it has every kind of fate, test, batch and step.
pub const first_build: [u8] = embed "golden/bank.slips"

// A build without rounds wrote this. s1 is split into s3 and s4, and s4 is merged into s5. q2 to
// q5 wait on s1 in the spool, and q7 in bo's b2. A reader sent q6 to review, and ann has q8 and q9.
pub const before_rounds: [u8] = embed "golden/before_rounds.slips"

// A build without `redate` wrote this. s2 is split at 1700, into s3 and s4. q1 is under s1, a
// reader sent q2 to review, and ann has q3 and q4 in b1.
pub const before_redating: [u8] = embed "golden/before_redating.slips"

// A build that took brackets for gaps wrote this. s1 is split by `"ri[v]er"` and s2 by `İzmir`,
// each with a rest, and s3 by `source:Bacon`. q5 and q6, whose sources are ? and [?], wait on s3.
// ann has the others in b1.
pub const before_brackets: [u8] = embed "golden/before_brackets.slips"

// This has a hop of each kind that's saved for a split. s1 is split into s4 and s5, in two rounds.
// q1 was recalled, q2 waits on s1, q3 is under s4 as the rest, and ann has q4 to q7 in b1.
pub const with_rounds: [u8] = embed "golden/with_rounds.slips"

test "a file that's damaged, or holds another word, is left as it is" with scenarios {
  with_bank(() => {
    saved = saved_entry()
    for damaged in ["", saved[..saved.size - 1], saved.replace(`"bank"`, `"Bank"`)] {
      write_file("bank.slips", damaged)
      expect run_command("define bank 3 x").exit_code == 2
      expect saved_entry() == damaged
    }
  })
}

test "a kill, a power cut or a failing disk leaves all of a change or none" with scenarios {
  set_time_limit(300s)
  change = each(Change.all)
  with_work_in_hand(() => check_all_or_nothing(change.arguments, reads: views))
}

// Leaves this empty file, which can be removed but not opened, as if it were private to a
// colleague.
fn leave_private(name: Str) {
  write_file(name, "")
  scenarios.main_host().run_function(() => file_details.chmod("./{name}", 0))
}

// A command that's killed just after making its lock leaves this, with mode 600.
const abandoned_lock = ".bank.slips.4aac2f3babc3dc9a.saving~"

test "a lock that a colleague's killed command left doesn't stop a filing" with scenarios {
  folder = each("", "-C ./.")
  with_batch_out(() => {
    leave_private(abandoned_lock)
    expect run_command("{folder} file bank b1 q1=1 --by ann").stdout
      == "q1 is under 1 [s1] a slope or heap\n"
  })
}

test "two colleagues can clear away an abandoned lock at once, or be killed as they do"
    with scenarios {
  set_time_limit(300s)
  is_killed = each(false, true)
  with_work_in_hand(() => {
    leave_private(abandoned_lock)
    if is_killed {
      check_all_or_nothing(Change.file.arguments, reads: views)
    } else {
      check_concurrent(Change.file.arguments, Change.split.arguments, reads: views)
    }
  })
}

test "two changes at once act as if one came after the other" with scenarios {
  set_time_limit(300s)
  (first, second) = (each(Change.all), each(Change.all))
  with_work_in_hand(() => check_concurrent(first.arguments, second.arguments, reads: views))
}

test "a listing never catches a change halfway" with scenarios {
  change = each(Change.all)
  with_work_in_hand(() => check_concurrent(change.arguments, "list bank", reads: views))
}

test "a file that has a quotation under a retired sense is refused" with scenarios {
  with_work_in_hand(() => {
    _ = slips(split_slope)
    saved = saved_entry()
    write_file("bank.slips", saved.replace(`"place":{"sense":"s6"}`, `"place":{"sense":"s1"}`))
    result = run_command("show bank")
    expect result.exit_code == 2 and result.stderr.contains("a quotation is under a retired sense")
  })
}

// Ways to break a rule by editing that entry.
table Damage      | sound: Str       | broken: Str      | message: Str {
  shared_number   | `"4","gloss"`    | `"3","gloss"`    | "two live senses have the same number"
  cycle           | `{"sense":"s7"}` | `{"sense":"s1"}` | "a retired sense has no proper replacement"
  closed_batch    | `{"batch":"b2"}` | `{"batch":"b3"}` | "in a batch that isn't open"
  ambiguous_sheet | `"3","sense"`    | `"2","sense"`    | "sheet has the same number twice"
  unknown_sense   | `"sense":"s3"`   | `"sense":"s8"`   | "sheet names a sense that doesn't exist"
}

test "a file that breaks a rule is refused, and left as it is" with scenarios {
  damage = each(Damage.all)
  damaged = first_build.utf8_lossy().replace(damage.sound, damage.broken)
  with_entry(damaged, () => {
    result = run_command("define bank 9 x")
    expect result.exit_code == 2 and result.stderr.contains(damage.message)
    expect saved_entry() == damaged
  })
}

test "no quotation misses a round that's added as it's filed, taken or released" with scenarios {
  other = each("file bank b1 q8=1 --by ann", "take bank --review 2 --by cy", "release bank b2")
  with_entry(
    before_rounds,
    () => check_concurrent("refine bank s1 --for s4 fog", other, reads: views),
  )
}

test "a file whose rest would lead in a circle is refused" with scenarios {
  with_entry(before_rounds, () => {
    _ = slips("refine bank s1 --rest s3")
    saved = saved_entry()
    write_file("bank.slips", saved.replace(`"rest":"s3"`, `"rest":"s1"`))
    result = run_command("show bank")
    expect result.exit_code == 2 and result.stderr.contains("has no proper replacement")
  })
}

test "no quotation misses a correction that's made as it's filed, released or split"
    with scenarios {
  (id, other) = each(
    ("q4", "file bank b1 q4=2 --by ann"),
    ("q3", "release bank b2"),
    ("q3", "file bank b2 q3=s2 --by bo"),
    ("q3", "redate bank q3 1750"),
    ("q1", "split bank s1 --into 1a early before:1700 --rest 1b late"),
  )
  with_entry(before_redating, () => {
    _ = slips("file bank b1 q3=2 --by ann")
    _ = slips("take bank --review 5 --by bo")
    check_concurrent("redate bank {id} 1650", other, reads: views)
  })
}
