// Helpers and scenes for the tests in commands/, which run the real main on a simulated machine.
import time
import server/scenarios { CommandResult, read_file, run_command, write_file }

// Runs a command that has to succeed, and returns what it prints.
pub fn slips(arguments: Str, input: Str = "") -> Text {
  result = run_command(arguments, input)
  expect (result.exit_code, result.stderr[..]) == (0, "")
  result.stdout
}

// Like `slips`, but today's date is printed as DAY.
pub fn slips_any_day(arguments: Str) -> Text {
  slips(arguments).replace("{time.date(Clock.now())}", "DAY")
}

pub fn saved_entry() -> Text {
  read_file("bank.slips") else panic("each scene has an entry for bank")
}

// Expects a command to be refused with this message, and to change nothing.
pub fn refused(arguments: Str, message: Str, input: Str = "") {
  before = saved_entry()
  expect run_command(arguments, input)
    == CommandResult { exit_code: 1, stderr: "slips: {message}\n" }
  expect saved_entry() == before
}

// Runs a scene in a folder where "bank" has two senses.
pub fn with_bank(scene: fn()) {
  scenarios.run(main, autostart: false, settings: ["USER=ed"], () => {
    _ = slips("new bank")
    _ = slips("define bank 1 'a slope or heap'")
    _ = slips("define bank 2 'a place for money'")
    scene()
  })
}

// Runs a scene in a folder where this is the file for "bank".
pub fn with_entry(saved: [u8], scene: fn()) {
  with_bank(() => {
    write_file("bank.slips", saved)
    scene()
  })
}

pub const quotations = """
  1605\tBacon\tthe river bank
  1776\tSmith\ta bank of cloud
  \t\tcloud over the river bank
  1850\tMill\tmoney in the bank
  1900-1910\tWells\ta grassy bank
  """

// Like `with_bank`, but ann has q1 to q4 in b1, and q5 is waiting in b2.
pub fn with_batch_out(scene: fn()) {
  with_bank(() => {
    _ = slips("add bank --size 4", quotations)
    _ = slips("take bank --by ann")
    scene()
  })
}

pub const split_slope = "split bank s1 --into 1a riverside river --into 1b 'mass of cloud' cloud"

// Every command that writes, as it can be run in `with_work_in_hand`.
pub table Change | arguments: Str {
  new            | "new set"
  define         | "define bank 3 oars"
  reword         | "reword bank s1 slope"
  renumber       | "renumber bank s1=2 s2=1"
  merge          | "merge bank s1 s2 --into 1 any"
  split          | "split bank s1 --into 1a riverside river --into 1b cloudy cloud"
  refine         | "refine bank s3 --for s4 money --rest s5"
  add            | "add bank more"
  take_batch     | "take bank --by bo"
  take_review    | "take bank --review 5 --by cy"
  file           | "file bank b1 q2=1 q3=1 --by ann"
  release        | "release bank b1"
  recall         | "recall bank q1"
  redate         | "redate bank q2 1767"
}

pub const views: List<Text> = ["words", "show bank", "list bank", "retired bank", "review bank"]

// There are quotations under a sense, in a reader's batch, in a waiting batch and in review, where
// q4 waits on the split of s3.
pub fn with_work_in_hand(scene: fn()) {
  with_batch_out(() => {
    _ = slips("define bank 4 fund")
    _ = slips("split bank s3 --into 4a savings save --into 4b loans lend")
    _ = slips("file bank b1 q1=1 q4=s3 --by ann")
    write_file("more", "1950\tOrwell\tthe bank closed")
    scene()
  })
}

// The first build wrote this, and it has every kind of fate, test, batch and step.
pub const first_build: [u8] = embed "golden/bank.slips"

// A build without rounds wrote this. s1 is split into s3 and s4, and s4 is merged into s5. q2 to
// q5 wait on s1 in the spool, and q7 in bo's b2. A reader sent q6 to review, and ann has q8 and q9.
pub const before_rounds: [u8] = embed "golden/before_rounds.slips"

// A build without `redate` wrote this. s2 is split at 1700, into s3 and s4. q1 is under s1, a
// reader sent q2 to review, and ann has q3 and q4 in b1.
pub const before_redating: [u8] = embed "golden/before_redating.slips"

// A build that took brackets for gaps wrote this. s1 is split by `"ri[v]er"` and s2 by `İzmir`,
// each with a rest, and s3 by `source:Bacon`. q5 and q6, whose sources are ? and [?], wait on s3.
// ann has the others in b1.
pub const before_brackets: [u8] = embed "golden/before_brackets.slips"

// This has a hop of each kind that's saved for a split. s1 is split into s4 and s5, in two rounds.
// q1 was recalled, q2 waits on s1, q3 is under s4 as the rest, and ann has q4 to q7 in b1.
pub const with_rounds: [u8] = embed "golden/with_rounds.slips"
