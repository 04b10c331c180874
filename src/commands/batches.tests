// Taking a batch, and what its sheet shows.
import server/scenarios
import ../main { refused, slips, split_slope, with_batch_out }

test "quotations wait in batches, and each reader gets a different one" with scenarios {
  with_batch_out(() => {
    expect slips("show bank") == """
      bank: 5 quotations
        1 [s1] a slope or heap (0)
        2 [s2] a place for money (0)
        batch b1, with ann (4)
        batch b2, waiting (1)
        review (0)

      """
    refused("sheet bank b2", "nobody has taken b2")
    refused("sheet bank b3", "there's no batch b3")
    expect slips("take bank --by bo") == """
      bank: batch b2, with bo
      Senses, as numbered for this batch:
        1 [s1] a slope or heap
        2 [s2] a place for money
      Quotations:
        q5 1900-1910, Wells: a grassy bank

      """
    refused("take bank --by cy", "no batch is waiting for a reader")
  })
}

test "a reader who asks again gets the same batch" with scenarios {
  with_batch_out(() => { expect slips("take bank --by ann") == slips("sheet bank b1") })
}

test "a sheet shows what editors have done since, and a newer sense can be named by id"
    with scenarios {
  with_batch_out(() => {
    _ = slips(split_slope)
    expect slips("reword bank s2 'a lender'") == "reworded 2 [s2] a lender\n"
    expect slips("sheet bank b1").contains("""
        1 [s1] a slope or heap (now retired)
        2 [s2] a lender
      Newer senses, to file under by id:
        [s3] riverside
        [s4] mass of cloud
      """)
    expect slips("file bank b1 q3=s4 --by ann") == "q3 is under 1b [s4] mass of cloud\n"
  })
}
