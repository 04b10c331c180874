// Releasing a batch.
import server/scenarios
import ../main {
  before_redating, before_rounds, refused, slips, slips_any_day, with_batch_out, with_entry,
  with_rounds,
}

test "a released batch's old sheet can't be filed from" with scenarios {
  with_batch_out(() => {
    _ = slips("file bank b1 q1=1 --by ann")
    expect slips("release bank b1") == "what was left of b1 is now in b3\n"
    expect slips("show bank").contains("batch b3, waiting (3)")
    refused("file bank b1 q2=1 --by ann", "b1 is closed")
    refused("release bank b1", "b1 is closed")
    refused("release bank b3", "nobody has taken b3")
  })
}

test "a late filing follows a renumbering and a merge, and a released batch gets a new sheet"
    with scenarios {
  with_entry(with_rounds, () => {
    expect slips("renumber bank s2=3 s3=2")
      == "renumbered 3 [s2] a place for money\nrenumbered 2 [s3] a row of oars\n"
    expect slips("merge bank s4 s5 --into 1 'a raised mass'")
      == "merged s4, s5 into 1 [s6] a raised mass\n"
    expect slips("file bank b1 q4=2 q5=3 q6=1 --by ann") == """
      q4 is under 3 [s2] a place for money
      q5 is under 2 [s3] a row of oars
      q6 is under 1 [s6] a raised mass

      """
    expect slips("release bank b1 --by ann") == "what was left of b1 is now in b2\n"
    expect slips("take bank --by bo") == """
      bank: batch b2, with bo
      Senses, as numbered for this batch:
        1 [s6] a raised mass
        2 [s3] a row of oars
        3 [s2] a place for money
      Quotations:
        q7 1900-1910, source unknown: the bank has failed

      """
  })
}

test "a recalled quotation goes to review, and back there if its batch is released" with scenarios {
  with_batch_out(() => {
    refused("recall bank q1", "q1 isn't filed under a sense")
    _ = slips("file bank b1 q1=2 --by ann")
    expect slips("recall bank q1") == "q1 is in review\n"
    _ = slips("take bank --review 5 --by bo")
    expect slips("release bank b3") == "what was left of b3 is now in review\n"
    expect slips("review bank").contains("ed: recalled it from s2 to review")
  })
}

test "releasing a batch sends nothing on from a split that was never refined" with scenarios {
  // An earlier build saw no "cloud" in this, and so sent q7 to review.
  with_entry(before_rounds.utf8_lossy().replace("fog at dawn", "clo\u{ad}ud"), () => {
    expect slips("release bank b2") == "what was left of b2 is now in review\n"
    expect slips("history bank q7").ends_with("released it from b2\n")
  })
}

test "a quotation that's corrected in a review batch is routed when the batch is released"
    with scenarios {
  with_entry(before_redating, () => {
    _ = slips("split bank s4 --into 2b lender lend --into 2c fund save")
    _ = slips("file bank b1 q3=2 q4=2 --by ann")
    _ = slips("take bank --review 5 --by bo")
    for id in ["q2", "q4"] {
      expect slips("redate bank {id} 1650").ends_with(" is in batch b2\n")
    }

    expect slips("sheet bank b2").contains("  q4 1650, Mill: the bank has failed\n")

    // q4 waited on s4, which its new date doesn't lead to.
    _ = slips("refine bank s4 --rest s6")
    expect slips("release bank b2")
      == "what was left of b2 is now in review\nq4 is under 2a [s3] a money-changer's table\n"
    expect slips_any_day("history bank q4").ends_with("""
        DAY ed: changed its date from 1850 to 1650
        DAY ed: released it from b2
        DAY ed: s2 was split, and the tests picked s3

      """)
    expect slips("show bank").ends_with("  review (2)\n    waiting on s2 (1)\n")
  })
}
