// Adding rounds to a split.
import server/scenarios { run_command }
import ../main {
  before_rounds, refused, saved_entry, slips, slips_any_day, split_slope, with_bank, with_batch_out,
  with_entry,
}

test "each round is on record, and so is what it did to each quotation" with scenarios {
  with_entry(before_rounds, () => {
    _ = slips("refine bank s1 --for s4 'fog or mist' --for s3 steps --by flo")
    _ = slips("refine bank s1 --rest s3 --by gil")
    _ = slips("refine bank s1 --for s3 over --for s4 cloud --by hal")
    expect slips_any_day("retired bank").starts_with("""
      1 [s1] a slope or heap: split by ed on 2027-01-09
        into 1a [s3] a slope (if river)
        into 1b [s4] a mass of cloud (if cloud*)
        round 2 by flo on DAY
          into 1b [s4] a mass of cloud (if fog or mist)
          into 1a [s3] a slope (if steps)
        round 3 by gil on DAY
          into 1a [s3] a slope (the rest)
        round 4 by hal on DAY
      """)
    expect slips_any_day("history bank q2").ends_with("""
      s3 fits, s4 fits
        DAY flo: s1 was split, and the tests left it for review: in round 2, s4 doesn't fit, s3 doesn't fit
        DAY gil: s1 was split, and the tests left it for review: round 3 has no tests
        DAY hal: s1 was split, and the tests left it for review: in round 4, s3 fits, s4 fits

      """)
    expect slips_any_day("history bank q3").ends_with("""
        DAY flo: s1 was split, and round 2 picked s4
        DAY flo: it followed the merge of s4 into s5

      """)
    expect slips("history bank q4")
      .ends_with("gil: s1 was split, and round 3 picked s3 as the rest\n")
  })
}

test "a late filing that's left for review has the verdicts of every round" with scenarios {
  with_entry(before_rounds, () => {
    _ = slips("refine bank s1 --for s4 fog")
    _ = slips("file bank b1 q9=1 --by ann")
    expect slips("history bank q9")
      .ends_with("review: in round 1, s3 doesn't fit, s4 doesn't fit; in round 2, s4 doesn't fit\n")
  })
}

test "a round that's refused or mistyped changes nothing" with scenarios {
  with_entry(before_rounds, () => {
    refused("refine bank s9 --rest s3", "there's no sense s9")
    refused("refine bank s2 --rest s5", "s2 wasn't split")
    refused("refine bank s3 --rest s3 --dry-run", "s3 wasn't split")
    refused("refine bank s1 --for s5 fog", "s5 isn't one of the senses that s1 was split into")
    refused("refine bank s1 --for s3 sand --for s3 steep", "s3 is named twice")
    for options in [
      "",
      "--dry-run",
      "--for s3 ''",
      "--for s3 ' ' --rest s4",
      "--for s3 'sand bank'",
      "--for s3",
      "--for s3 --dry-run",
      "--for 1a sand",
      "--rest s3 --rest s4",
    ] {
      expect (options, run_command("refine bank s1 {options}").exit_code) == (options, 2)
    }

    expect saved_entry() == before_rounds.utf8()
  })
}

test "a split that was made with a rest can't be given another" with scenarios {
  with_bank(() => {
    _ = slips("split bank s1 --into 1a riverside river --rest 1b other")
    refused("refine bank s1 --rest s3", "the rest of s1 already goes to s4")
    expect slips("refine bank s1 --for s4 cloud")
      == "refined s1: round 2\n0 filed, 0 left in review\n"
  })
}

test "what a round leaves in the spool keeps its turn, even at another split" with scenarios {
  with_batch_out(() => {
    _ = slips(split_slope)
    _ = slips("split bank s3 --into 1a near near --into 1c far far")
    for filing in ["q4=1", "q3=1", "q2=review"] {
      scenarios.wait(1m)
      _ = slips("file bank b1 {filing} --by ann")
    }

    scenarios.wait(1m)
    expect slips("refine bank s1 --for s3 money").ends_with("0 filed, 2 left in review\n")
    expect slips("show bank").ends_with("waiting on s1 (1)\n    waiting on s3 (1)\n")
    expect slips("take bank --review 1 --by bo").contains("  q4 ")
    expect slips("take bank --review 1 --by cy").contains("  q3 ")
  })
}
