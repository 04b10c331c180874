// Options, names and output, which every command has.
import server/scenarios { CommandResult, run_command, start_command }
import ../main { Change, slips, views, with_bank, with_batch_out, with_work_in_hand }

test "a reader needs a name" with scenarios {
  with_batch_out(() => {
    expect run_command("USER= take bank") == CommandResult {
      exit_code: 2,
      stderr: "slips: say who you are, with --by NAME or in $USER\n",
    }
  })
}

test "a command that has --help or --dry-run in any place changes nothing" with scenarios {
  (change, flag) = (each(Change.all), each("--help", "-h", "--dry-run"))
  with_work_in_hand(() => {
    before = views.map(view => slips(view))
    words = change.arguments.split(' ').list()
    for at in 0..=words.size {
      // It goes before a word, and then in its place.
      for rest in at..=min(at + 1, words.size) {
        command = "{words[..at].join(" ")} {flag} {words[rest..].join(" ")}"
        _ = run_command(command)
        expect (command, views.map(view => slips(view))) == (command, before)
      }
    }
  })
}

test "an option isn't taken for a forgotten gloss" with scenarios {
  command = each(
    "merge bank s1 s2 --into 1 --help",
    "split bank s1 --into 1a riverside river --into 1b --dry-run cloud",
    "split bank s1 --into 1a riverside river --rest 1b --dry-run",
  )
  with_bank(() => {
    expect run_command(command).exit_code == 2
    expect slips("retired bank") == ""
  })
}

test "two merges in one command aren't run together as one" with scenarios {
  with_bank(() => {
    _ = slips("define bank 3 'a row of oars'")
    _ = slips("define bank 4 'a row of keys'")
    expect run_command("merge bank s1 s2 --into 1 heap s3 s4 --into 2 row").exit_code == 2
    expect slips("retired bank") == ""
  })
}

test "what someone else typed can't control the terminal" with scenarios {
  with_bank(() => {
    expect slips("define bank 3 'a\u{1b}[2J\nb'") == "defined 3 [s3] a\u{fffd}[2J\u{fffd}b\n"
  })
}

test "a closed pipe ends the tool with 141" with scenarios {
  with_bank(() => {
    process = start_command("show bank")
    process.close_output()
    expect process.wait_for_exit(1m) == 141
  })
}
