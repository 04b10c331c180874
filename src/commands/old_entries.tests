// Entries that earlier builds wrote.
import server/scenarios { CommandResult, run_command }
import ../main {
  before_brackets, before_redating, before_rounds, first_build, refused, saved_entry, slips,
  with_entry, with_rounds,
}

test "an entry from the first build is read, and its late filing is routed" with scenarios {
  with_entry(first_build, () => {
    _ = slips("reword bank s2 lender")
    expect saved_entry() == first_build.utf8()
    expect slips("history bank q4").contains("2027-01-09 ann: filed it from b1 under s2\n")
    expect slips("file bank b1 q2=1 --by ann") == "q2 is under 3 [s6] cloud\n"
  })
}

test "an old split is refined, for the spool, late filings and a released batch" with scenarios {
  with_entry(before_rounds, () => {
    expect slips("refine bank s1 --rest s3 --dry-run") == """
      refined s1: round 2
      q2 is in review
      q3 is under 1a [s3] a slope
      q4 is under 1a [s3] a slope
      q5 is under 1a [s3] a slope
      3 filed, 1 left in review
      This was a dry run, so nothing has changed.

      """
    expect slips("refine bank s1 --for s4 'fog or mist'") == """
      refined s1: round 2
      q2 is in review
      q3 is under 2 [s5] cloud or haze
      q4 is in review
      q5 is in review
      1 filed, 3 left in review

      """
    expect slips("file bank b1 q8=1 q9=1 --by ann") == """
      q8 is under 2 [s5] cloud or haze
      q9 is in review

      """
    expect slips("release bank b2 --by bo") == """
      what was left of b2 is now in review
      q7 is under 2 [s5] cloud or haze

      """
    expect slips("refine bank s1 --for s4 since:1800 --rest s3") == """
      refined s1: round 3
      q2 is in review
      q4 is under 1a [s3] a slope
      q5 is in review
      q9 is under 1a [s3] a slope
      2 filed, 2 left in review

      """
    expect slips("refine bank s1 --for s3 'steep or over'") == """
      refined s1: round 4
      q2 is under 1a [s3] a slope
      q5 is in review
      1 filed, 1 left in review

      """
    refused("refine bank s1 --rest s4", "the rest of s1 already goes to s3")
    expect slips("show bank") == """
      bank: 9 quotations
        1a [s3] a slope (4)
        2 [s5] cloud or haze (3)
        review (2)
          waiting on s1 (1)

      """
  })
}

test "an old entry's dates are corrected under a sense, in a batch and in the spool"
    with scenarios {
  with_entry(before_redating, () => {
    printed = "q1 1605, Bacon: the river bank\nq1 is under 1 [s1] a slope or heap\n"
    expect slips("redate bank q1 1605") == printed
    saved = saved_entry()
    expect slips("redate bank q1 1605") == printed and saved_entry() == saved

    expect slips("redate bank q3 1590-1610")
      == "q3 1590-1610, Dekker: money laid in the bank\nq3 is in batch b1\n"
    expect slips("file bank b1 q3=2 --by ann") == "q3 is under 2a [s3] a money-changer's table\n"
    expect slips("redate bank q2 ''") == "q2 undated, Smith: upon the bank\nq2 is in review\n"
    expect run_command("redate bank q4 1860-1840") is CommandResult { exit_code: 2, stdout: "", .. }
    refused("redate bank q9 1605", "there's no quotation q9")
    expect slips("list bank") == """
      q1 1605, Bacon: the river bank (s1)
      q2 undated, Smith: upon the bank (review)
      q3 1590-1610, Dekker: money laid in the bank (s3)
      q4 1850, Mill: the bank has failed (b1)

      """
  })
}

test "a correction routes by today's tests, whatever an earlier build made of them" with scenarios {
  with_entry(before_rounds.utf8_lossy().replace("of fog", "clo\u{ad}ud"), () => {
    expect slips("redate bank q3 1066").ends_with("q3 is under 2 [s5] cloud or haze\n")
  })
}

test "a saved entry's histories and rounds are printed, and saved again as they were"
    with scenarios {
  with_entry(with_rounds, () => {
    expect slips("review bank") == """
      q1 1605, Bacon: the river bank
        2027-01-09 ed: added it to b1
        2027-01-09 ann: took it in b1
        2027-01-09 ann: filed it from b1 under s1, as sense 1
        2027-01-09 ann: s1 was split, and the tests picked s4
        2027-01-09 ed: recalled it from s4 to review
      q2 1776, Smith: a bank of cloud over the river
        2027-01-09 ed: added it to b1
        2027-01-09 ann: took it in b1
        2027-01-09 ann: filed it from b1 under s1, as sense 1
        2027-01-09 ann: s1 was split, and the tests left it for review: s4 fits, s5 fits
        2027-01-09 flo: s1 was split, and the tests left it for review: in round 2, s5 doesn't fit
        2027-01-09 flo: changed its date from 1767 to 1776

      """
    expect slips("history bank q3") == """
      q3 1850, Mill: a grassy bank
        2027-01-09 ed: added it to b1
        2027-01-09 ann: took it in b1
        2027-01-09 ann: filed it from b1 under s1, as sense 1
        2027-01-09 ann: s1 was split, and the tests left it for review: s4 doesn't fit, s5 doesn't fit
        2027-01-09 flo: s1 was split, and round 2 picked s4 as the rest

      """
    expect slips("retired bank") == """
      1 [s1] a slope or heap: split by ed on 2027-01-09
        into 1a [s4] riverside (if river)
        into 1b [s5] mass of cloud (if cloud*)
        round 2 by flo on 2027-01-09
          into 1b [s5] mass of cloud (if fog or mist)
          into 1a [s4] riverside (the rest)

      """
    _ = slips("reword bank s4 riverside")
    expect saved_entry() == with_rounds.utf8()
  })
}

test "brackets are ignored in a test that an earlier build saved" with scenarios {
  with_entry(before_brackets, () => {
    expect slips("file bank b1 q1=1 q2=1 --by ann")
      == "q1 is under 1a [s4] riverside\nq2 is under 1a [s4] riverside\n"
  })
}

test "an old entry's source of ? is unknown to a test, but is printed and compared as typed"
    with scenarios {
  with_entry(before_brackets, () => {
    expect slips("refine bank s3 --rest s9").ends_with("0 filed, 2 left in review\n")
    expect slips("file bank b1 q7=3 --by ann") == "q7 is in review\n"
    expect slips("history bank q7").ends_with("s8 might fit, s9 has no test\n")
    expect slips("history bank q6").starts_with("q6 1605, [?]: the bank failed\n")
    lines = "1605\t[?]\tthe bank failed\n1605\t?\tthe bank failed\n1605\t\tthe bank failed"
    expect slips("add bank", lines) == "added 2 quotations, and skipped 1 already there\n"
  })
}

test "a Turkish word is found in any case by a test that an earlier build saved" with scenarios {
  with_entry(before_brackets, () => {
    expect slips("file bank b1 q3=2 q4=2 --by ann")
      == "q3 is under 2a [s6] of a city\nq4 is under 2a [s6] of a city\n"
  })
}

test "an entry that an earlier build misread keeps its places and its record" with scenarios {
  with_entry(before_brackets, () => {
    _ = slips("reword bank s4 riverside")
    expect saved_entry() == before_brackets.utf8()

    _ = slips("file bank b1 q1=1 q3=2 --by ann")
    saved = saved_entry()
    expect saved.cut_text(`"batches"`).0 == before_brackets.utf8_lossy().cut_text(`"batches"`).0
  })
}
