// Starting a word, and finding its folder.
import server/scenarios { run_command, write_file }
import ../main { refused, slips, with_bank }

test "a word has to be started, and only once" with scenarios {
  with_bank(() => {
    refused("new bank", `there's already an entry for "bank"`)
    refused("show bnak", `this folder has no entry for "bnak"`)
    refused("define bnak 1 x", `this folder has no entry for "bnak"`)
  })
}

test "any word can have an entry, inside the folder" with scenarios {
  with_bank(() => {
    for word in ["and/or", "../up", "%2F", "Bank", "-- -ing", "cafe\u{301}"] {
      _ = slips("new {word}")
    }

    expect slips("words") == "%2F\n-ing\n../up\nBank\nand/or\nbank\ncaf\u{e9}\n"
    expect slips("show caf\u{e9}") == "caf\u{e9}: 0 quotations\n  review (0)\n"
  })
}

test "the folder comes from the option, or else the environment" with scenarios {
  with_bank(() => {
    write_file("shared/readme", "")
    _ = slips("SLIPS_FOLDER=shared new set")
    expect slips("SLIPS_FOLDER=elsewhere -C shared words") == "set\n"
    expect run_command("-C elsewhere new set").exit_code == 2
  })
}

test "an entry is changed in a folder whose path ends in a dot" with scenarios {
  folder = each("-C dict/.", "SLIPS_FOLDER=dict/.")
  with_bank(() => {
    write_file("dict/readme", "")
    _ = slips("{folder} new bank")
    expect slips("{folder} define bank 1 slope") == "defined 1 [s1] slope\n"
    expect slips("-C dict show bank") == "bank: 0 quotations\n  1 [s1] slope (0)\n  review (0)\n"
  })
}
