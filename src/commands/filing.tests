// Filing from a batch, before or after the senses are revised.
import server/scenarios
import ../main { refused, saved_entry, slips, split_slope, with_batch_out }

test "a batch is filed a part at a time, and closes when it's empty" with scenarios {
  with_batch_out(() => {
    expect slips("file bank b1 q1=1 q4=s2 --by ann")
      == "q1 is under 1 [s1] a slope or heap\nq4 is under 2 [s2] a place for money\n"
    expect slips("show bank").contains("batch b1, with ann (2)")
    expect slips("file bank b1 q2=1 q3=review --by ann").ends_with("q3 is in review\n")
    expect slips("show bank") == """
      bank: 5 quotations
        1 [s1] a slope or heap (2)
        2 [s2] a place for money (1)
        batch b2, waiting (1)
        review (1)

      """
    expect slips("take bank --by ann").starts_with("bank: batch b2")
  })
}

test "one bad filing stops all the filings in its command" with scenarios {
  with_batch_out(() => {
    _ = slips("define bank 3 'a row of oars'")
    refused("file bank b1 q1=1 q2=3 --by ann", "the batch's sheet has no sense 3")
    refused("file bank b1 q1=1 q2=s4 --by ann", "there's no sense s4")
    refused("file bank b1 q1=1 q5=1 --by ann", "q5 isn't in b1")
    refused("file bank b1 q1=1 q6=1 --by ann", "there's no quotation q6")
    refused("file bank b1 q1=1 q1=2 --by ann", "q1 is named twice")
    refused("file bank b1 q1=1 --by bo", "b1 is with ann")
    refused("file bank b2 q5=1 --by ann", "nobody has taken b2")
  })
}

test "a filing can be sent again, but not changed" with scenarios {
  with_batch_out(() => {
    command = "file bank b1 q1=1 q2=1 q3=review q4=2 --by ann"
    printed = slips(command)
    saved = saved_entry()
    expect slips(command) == printed and saved_entry() == saved
    refused("file bank b1 q1=2 --by ann", "b1 is closed")
  })
}

test "a filing follows a merge, whether it came before or after" with scenarios {
  with_batch_out(() => {
    _ = slips("file bank b1 q1=1 --by ann")
    expect slips("merge bank s1 s2 --into 1 'any bank'") == "merged s1, s2 into 1 [s3] any bank\n"
    expect slips("file bank b1 q4=2 --by ann") == "q4 is under 1 [s3] any bank\n"
    expect slips("show bank").contains("1 [s3] any bank (2)")
    refused(split_slope, "s1 is retired, and was replaced by s3")
  })
}

test "a split sorts by its tests, whether a filing came before or after" with scenarios {
  outcome = "q1 is under 1a [s3] riverside\nq2 is under 1b [s4] mass of cloud\nq3 is in review\nq4 is in review\n"
  commands = ["file bank b1 q1=1 q2=1 q3=1 q4=1 --by ann", split_slope]
  first = each(0, 1)
  with_batch_out(() => {
    _ = slips(commands[first])
    expect slips(commands[1 - first]).ends_with(outcome)
  })
}

test "after a renumbering, a number still means what it did on the sheet" with scenarios {
  with_batch_out(() => {
    sheet = slips("sheet bank b1")
    _ = slips("renumber bank s1=2 s2=1")
    expect slips("sheet bank b1") == sheet
    expect slips("file bank b1 q1=1 --by ann") == "q1 is under 2 [s1] a slope or heap\n"

    _ = slips("take bank --by bo")
    expect slips("file bank b2 q5=2 --by bo") == "q5 is under 2 [s1] a slope or heap\n"
  })
}

test "a listing gives each quotation's place, or one sense's quotations" with scenarios {
  with_batch_out(() => {
    _ = slips("file bank b1 q1=1 q2=review q4=2 --by ann")
    expect slips("list bank s2") == "q4 1850, Mill: money in the bank\n"
    expect slips("list bank") == """
      q1 1605, Bacon: the river bank (s1)
      q2 1776, Smith: a bank of cloud (review)
      q3 undated, source unknown: cloud over the river bank (b1)
      q4 1850, Mill: money in the bank (s2)
      q5 1900-1910, Wells: a grassy bank (b2)

      """
  })
}
