// Adding quotations.
import server/scenarios { CommandResult, run_command, write_file }
import ../main { quotations, slips, with_bank, with_batch_out }

test "a quotation is added only once" with scenarios {
  with_batch_out(() => {
    write_file("more", "{quotations}\n1606\tBacon\tthe river bank\n1606\tBacon\tthe river bank")
    expect slips("add bank more") == "added 1 quotation, and skipped 6 already there\n"
  })
}

test "one bad line stops a whole file from being added" with scenarios {
  with_bank(() => {
    expect run_command("add bank", "1605\tBacon\tbank\n1606\tBacon\t")
      == CommandResult { exit_code: 2, stderr: "slips: line 2: the quotation is empty\n" }
    expect slips("show bank").starts_with("bank: 0 quotations")
  })
}

test "a line is already there if its quotation has ever had its date" with scenarios {
  with_bank(() => {
    _ = slips("add bank", "1905\tBacon\tthe river bank\n\tSmith\tupon the bank")
    for correction in ["q1 1650", "q1 1605", "q2 1776"] { _ = slips("redate bank {correction}") }
    cards = """
      1905\tBacon\tthe river bank
      1650\tBacon\tthe river bank
      1605\tBacon\tthe river bank
      \tSmith\tupon the bank
      1906\tBacon\tthe river bank
      1905\tSmith\tupon the bank
      """
    expect slips("add bank", cards) == "added 2 quotations, and skipped 4 already there\n"
    expect slips("list bank")
      .ends_with("q3 1906, Bacon: the river bank (b2)\nq4 1905, Smith: upon the bank (b2)\n")
  })
}
