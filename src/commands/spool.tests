// The review spool, and whose turn it is there.
import server/scenarios
import ../main { refused, slips, slips_any_day, split_slope, with_batch_out }

test "a returned quotation comes with its history" with scenarios {
  with_batch_out(() => {
    _ = slips("merge bank s1 s2 --into 1 any")
    _ = slips("split bank s3 --into 1 a river --into 2 b since:1700 --into 3 c money --into 4 d ''")
    _ = slips("file bank b1 q1=1 q3=2 --by ann")
    expect slips_any_day("review bank") == """
      q3 undated, source unknown: cloud over the river bank
        DAY ed: added it to b1
        DAY ann: took it in b1
        DAY ann: filed it from b1 under s2, as sense 2
        DAY ann: it followed the merge of s2 into s3
        DAY ann: s3 was split, and the tests left it for review: s4 fits, s5 might fit, s6 doesn't fit, s7 has no test

      """
    expect slips("history bank q1").ends_with("s3 was split, and the tests picked s4\n")
    refused("history bank q6", "there's no quotation q6")
  })
}

test "review is done in batches, which show histories and can be late too" with scenarios {
  with_batch_out(() => {
    refused("take bank --review 5 --by bo", "the review spool is empty")
    _ = slips(split_slope)
    _ = slips("file bank b1 q3=1 --by ann")
    sheet = slips("take bank --review 5 --by bo")
    expect sheet.starts_with("bank: batch b3, with bo") and sheet.contains("s3 fits, s4 fits")
    expect slips("review bank") == ""

    _ = slips("merge bank s3 s2 --into 2 other")
    expect slips("file bank b3 q3=1a --by bo") == "q3 is under 2 [s5] other\n"
  })
}

test "a quotation that nobody can place goes to the back of the spool" with scenarios {
  with_batch_out(() => {
    _ = slips("file bank b1 q1=review q2=review --by ann")
    expect slips("take bank --review 1 --by bo").contains("  q1 ")
    scenarios.wait(1m)
    _ = slips("file bank b3 q1=review --by bo")
    expect slips("take bank --review 1 --by bo").contains("  q2 ")
  })
}

test "the spool's quotations are counted by the split that they wait on" with scenarios {
  with_batch_out(() => {
    _ = slips("file bank b1 q1=2 q2=review q3=1 q4=1 --by ann")
    _ = slips("split bank s2 --into 2a lender lend --into 2b fund save")
    _ = slips("split bank s1 --into 1a riverside river --into 1b cloudy cloud")
    counts = "  review (4)\n    waiting on s1 (2)\n    waiting on s2 (1)\n"
    expect slips("show bank").ends_with(counts)

    _ = slips("take bank --review 9 --by bo")
    expect slips("show bank").ends_with("  review (0)\n")
    _ = slips("release bank b3")
    expect slips("show bank").ends_with(counts)

    _ = slips("take bank --review 9 --by bo")
    _ = slips("file bank b4 q1=review q2=s2 q3=1a --by bo")
    _ = slips("recall bank q3")
    expect slips("show bank").ends_with("  review (3)\n    waiting on s2 (1)\n")
  })
}
