// Correcting a quotation's date.
import server/scenarios { run_command }
import ../main { before_redating, saved_entry, slips, slips_any_day, with_bank, with_entry }

test "a history has every date that its quotation has had" with scenarios {
  with_entry(before_redating, () => {
    for date in ["''", "' '", "1590-1610", "1605 --by flo", "1605-1605"] {
      _ = slips("redate bank q1 {date}")
    }

    expect slips_any_day("history bank q1") == """
      q1 1605, Bacon: the river bank
        2027-01-09 ed: added it to b1
        2027-01-09 ann: took it in b1
        2027-01-09 ann: filed it from b1 under s1, as sense 1
        DAY ed: changed its date from 1905 to undated
        DAY ed: changed its date from undated to 1590-1610
        DAY flo: changed its date from 1590-1610 to 1605

      """
  })
}

test "a date that's bad or forgotten changes nothing" with scenarios {
  with_entry(before_redating, () => {
    for date in ["", "undated", "c1400", "1590-", "-44", "1590 1610", "99999999999999999999"] {
      expect (date, run_command("redate bank q1 {date}").exit_code) == (date, 2)
    }

    expect saved_entry() == before_redating.utf8()
  })
}

test "two quotations that become alike are both kept" with scenarios {
  with_entry(before_redating, () => {
    _ = slips("redate bank q1 1605")
    expect slips("add bank", "1605\tBacon\tthe river bank").starts_with("added 0 ")
    expect slips("add bank", "1906\tBacon\tthe river bank").starts_with("added 1 ")
    expect slips("redate bank q5 1605")
      == "q5 1605, Bacon: the river bank\nq5 is in batch b2\nq5 is the same as q1\n"
    expect slips("list bank s1") == "q1 1605, Bacon: the river bank\n"
  })
}

test "a correction names the first other quotation that now reads the same" with scenarios {
  with_bank(() => {
    _ = slips("add bank", "1605\tBacon\tbank\n1606\tBacon\tbank\n1607\tBacon\tbank")
    _ = slips("add bank", "\tSmith\tbank\n\tBacon\tBank")
    for (id, date, remarks) in [
      ("q2", "1605", "q2 is the same as q1"),
      ("q3", "1605", "q3 is the same as q1"),
      ("q3", "1605", "q3 is the same as q1"),
      ("q1", "1605", "q1 is the same as q2"),
      ("q1", "1606", ""),
      ("q1", "''", ""),
      ("q3", "''", "q3 is the same as q1"),
    ] {
      expect slips("redate bank {id} {date}").lines()[2..].join("\n") == remarks
    }
  })
}

test "a filing ends in the same place whether its date is corrected before or after"
    with scenarios {
  (id, first) = (each("q3", "q4"), each(0, 1))
  (date, place) = each(
    ("1699", "s3"),
    ("1700", "s4"),
    ("1699-1700", "review"),
    ("9223372036854775807", "s4"),
    ("''", "review"),
  )
  commands = ["file bank b1 {id}=2 --by ann", "redate bank {id} {date}"]
  with_entry(before_redating, () => {
    _ = slips(commands[first])
    _ = slips(commands[1 - first])
    expect slips("list bank")
      .lines()
      .any(line => line.starts_with(id) and line.ends_with("({place})"))
  })
}

test "a history gives the route that a correction leads to, if it's a new one" with scenarios {
  with_entry(before_redating, () => {
    _ = slips("file bank b1 q4=2 --by ann")
    _ = slips("merge bank s1 s3 --into 1 other")
    for date in ["1805", "1690-1710", "''"] { _ = slips("redate bank q4 {date} --by flo") }
    expect slips("redate bank q4 1650 --by flo")
      == "q4 1650, Mill: the bank has failed\nq4 is under 1 [s5] other\n"
    expect slips_any_day("history bank q4").ends_with("""
        DAY ann: s2 was split, and the tests picked s4
        DAY flo: changed its date from 1850 to 1805
        DAY flo: changed its date from 1805 to 1690-1710
        DAY flo: s2 was split, and the tests left it for review: s3 might fit, s4 might fit
        DAY flo: changed its date from 1690-1710 to undated
        DAY flo: changed its date from undated to 1650
        DAY flo: s2 was split, and the tests picked s3
        DAY flo: it followed the merge of s3 into s5

      """)
  })
}

test "a correction doesn't overrule a person" with scenarios {
  with_entry(before_redating, () => {
    _ = slips("file bank b1 q3=2 q4=2 --by ann")
    _ = slips("take bank --review 5 --by bo")
    _ = slips("file bank b2 q2=review q3=2b --by bo")
    _ = slips("recall bank q4")
    expect slips("redate bank q3 1605").ends_with("q3 is under 2b [s4] a financial house\n")
    for id in ["q2", "q4"] {
      expect slips("redate bank {id} 1605").ends_with(" is in review\n")
    }

    expect slips("show bank").ends_with("  review (2)\n")
  })
}

test "a correction can take a quotation back past the split that it waits on" with scenarios {
  with_entry(before_redating, () => {
    _ = slips("split bank s4 --into 2b lender lend --into 2c fund save")
    _ = slips("file bank b1 q4=2 --by ann")
    scenarios.wait(1m)
    _ = slips("file bank b1 q3=review --by ann")
    scenarios.wait(1m)
    _ = slips("redate bank q4 ''")
    expect slips("show bank").ends_with("  review (3)\n    waiting on s2 (1)\n")
    expect slips("refine bank s4 --rest s5").ends_with("0 filed, 0 left in review\n")
    expect slips("take bank --review 2 --by bo").contains("  q4 ")
  })
}

test "a corrected quotation keeps its turn, and still waits on its split" with scenarios {
  with_entry(before_redating, () => {
    _ = slips("file bank b1 q3=2 --by ann")
    scenarios.wait(1m)
    _ = slips("file bank b1 q4=review --by ann")
    scenarios.wait(1m)
    _ = slips("redate bank q3 1690-1710")
    expect slips("show bank").ends_with("  review (3)\n    waiting on s2 (1)\n")
    expect not slips("take bank --review 2 --by bo").contains("  q4 ")
  })
}

test "what a correction sends to review goes to the back of the spool" with scenarios {
  with_entry(before_redating, () => {
    _ = slips("file bank b1 q3=review --by ann")
    _ = slips("file bank b1 q4=2 --by ann")
    scenarios.wait(1m)
    _ = slips("recall bank q1")
    scenarios.wait(1m)
    _ = slips("redate bank q4 ''")
    expect not slips("take bank --review 3 --by bo").contains("  q4 ")
  })
}
