// Defining, relabeling, merging and splitting senses.
import server/scenarios { CommandResult, run_command }
import ../main {
  Change, refused, saved_entry, slips, slips_any_day, split_slope, with_bank, with_batch_out,
  with_work_in_hand,
}

test "senses are shown in the order of their numbers" with scenarios {
  with_bank(() => {
    expect slips("define bank 1b 'a row of oars'") == "defined 1b [s3] a row of oars\n"
    expect slips("show bank") == """
      bank: 0 quotations
        1 [s1] a slope or heap (0)
        1b [s3] a row of oars (0)
        2 [s2] a place for money (0)
        review (0)

      """
    refused("define bank 2 again", "two senses would have the number 2")
  })
}

test "the commands that relabel or add senses move no quotation" with scenarios {
  change = each(Change.define, Change.reword, Change.renumber)
  with_work_in_hand(() => {
    before = slips("list bank")
    _ = slips(change.arguments)
    expect slips("list bank") == before
  })
}

test "a split's rest is made last, and gets what fails every test" with scenarios {
  with_batch_out(() => {
    _ = slips("file bank b1 q1=1 q2=1 q3=1 --by ann")
    printed =
      slips_any_day("split bank s1 --rest 1c other --into 1a x river --into 1b y source:Mill")
    expect printed == """
      1 [s1] a slope or heap: split by ed on DAY
        into 1a [s3] x (if river)
        into 1b [s4] y (if source:Mill)
        into 1c [s5] other (the rest)
      q1 is under 1a [s3] x
      q2 is under 1c [s5] other
      q3 is in review

      """
    expect slips("history bank q2").ends_with("s1 was split, and round 1 picked s5 as the rest\n")
    refused("list bank s1", "s1 is retired, and was replaced by s3, s4, s5")
  })
}

test "a rest counts toward the two successors that a split needs" with scenarios {
  with_batch_out(() => {
    refused("split bank s1 --rest 1b other", "a merge or a split needs at least two senses")
    refused("split bank s1 --into 1a x river --rest 2 y", "two senses would have the number 2")
    _ = slips("split bank s1 --into 1a riverside river --rest 1b other")
    expect slips("file bank b1 q2=1 --by ann") == "q2 is under 1b [s4] other\n"
  })
}

test "a dry run and a mistyped test change nothing" with scenarios {
  with_batch_out(() => {
    _ = slips("file bank b1 q1=1 --by ann")
    saved = saved_entry()
    expect slips("{split_slope} --dry-run").contains("q1 is under 1a [s3] riverside\n")
    expect run_command("split bank s1 --into 1a x '' --into 1b y 'cloud fog'") == CommandResult {
      exit_code: 2,
      stderr: "slips: the test for 1b, at column 7: expected `and` or `or`\n",
    }

    expect run_command("split bank s1 --into 1a x river --into 1b y --dry-run").exit_code == 2
    expect saved_entry() == saved
  })
}

test "every retired sense says what replaced it" with scenarios {
  with_bank(() => {
    _ = slips("split bank s1 --into 1a riverside 'river or sea' --into 1b heap ''")
    _ = slips("merge bank s2 s4 --into 2 store --by flo")
    expect slips_any_day("retired bank") == """
      1 [s1] a slope or heap: split by ed on DAY
        into 1a [s3] riverside (if river or sea)
        into 1b [s4] heap (no test)
      2 [s2] a place for money: merged by flo on DAY
        into 2 [s5] store
      1b [s4] heap: merged by flo on DAY
        into 2 [s5] store

      """
    refused("list bank s1", "s1 is retired, and was replaced by s3, s4")
  })
}
