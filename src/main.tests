// These tests run the real main on a simulated machine.
import server/scenarios { CommandResult, read_file, run_command, start_command, write_file }

// Runs a command that has to succeed, and returns what it prints.
fn slips(arguments: Str, input: Str = "") -> Text {
  result = run_command(arguments, input)
  expect (result.exit_code, result.stderr[..]) == (0, "")
  result.stdout
}

// Expects a command to be refused with this message, and to change nothing.
fn refused(arguments: Str, message: Str, input: Str = "") {
  before = read_file("bank.slips")
  expect run_command(arguments, input)
    == CommandResult { exit_code: 1, stderr: "slips: {message}\n" }
  expect read_file("bank.slips") == before
}

// Runs a scene in a folder where "bank" has two senses.
fn with_bank(scene: fn()) {
  scenarios.run(main, autostart: false, settings: ["USER=ed"], () => {
    _ = slips("new bank")
    _ = slips("define bank 1 'a slope or heap'")
    _ = slips("define bank 2 'a place for money'")
    scene()
  })
}

test "senses are shown in the order of their numbers" with scenarios {
  with_bank(() => {
    expect slips("define bank 1b 'a row of oars'") == "defined 1b [s3] a row of oars\n"
    expect slips("show bank") == """
      bank
        1 [s1] a slope or heap
        1b [s3] a row of oars
        2 [s2] a place for money

      """
    refused("define bank 2 again", "two senses would have the number 2")
  })
}

test "a word has to be started, and only once" with scenarios {
  with_bank(() => {
    refused("new bank", `there's already an entry for "bank"`)
    refused("show bnak", `this folder has no entry for "bnak"`)
    refused("define bnak 1 x", `this folder has no entry for "bnak"`)
  })
}

test "any word can have an entry, inside the folder" with scenarios {
  with_bank(() => {
    for word in ["and/or", "../up", "%2F", "Bank", "-- -ing", "cafe\u{301}"] {
      _ = slips("new {word}")
    }

    expect slips("words") == "%2F\n-ing\n../up\nBank\nand/or\nbank\ncaf\u{e9}\n"
    expect slips("show caf\u{e9}") == "caf\u{e9}\n"
  })
}

test "the folder comes from the option, or else the environment" with scenarios {
  with_bank(() => {
    write_file("shared/readme", "")
    _ = slips("SLIPS_FOLDER=shared new set")
    expect slips("SLIPS_FOLDER=elsewhere -C shared words") == "set\n"
    expect run_command("-C elsewhere new set").exit_code == 2
  })
}

test "a file that's damaged, or holds another word, is left as it is" with scenarios {
  with_bank(() => {
    saved = read_file("bank.slips") else panic("with_bank saved it")
    for damaged in ["", saved[..saved.size - 1], saved.replace(`"bank"`, `"Bank"`)] {
      write_file("bank.slips", damaged)
      expect run_command("define bank 3 x").exit_code == 2
      expect read_file("bank.slips") == damaged
    }
  })
}

test "what someone else typed can't control the terminal" with scenarios {
  with_bank(() => {
    expect slips("define bank 3 'a\u{1b}[2J\nb'") == "defined 3 [s3] a\u{fffd}[2J\u{fffd}b\n"
  })
}

test "a reader that goes away ends the tool with 141" with scenarios {
  with_bank(() => {
    process = start_command("show bank")
    process.close_output()
    expect process.wait_for_exit(1m) == 141
  })
}
