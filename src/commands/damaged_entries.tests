// Entries that are cut short, or have been edited to break a rule.
import server/scenarios { run_command, write_file }
import ../main {
  before_rounds, first_build, saved_entry, slips, split_slope, with_bank, with_entry,
  with_work_in_hand,
}

test "a file that's damaged, or holds another word, is left as it is" with scenarios {
  with_bank(() => {
    saved = saved_entry()
    for damaged in ["", saved[..saved.size - 1], saved.replace(`"bank"`, `"Bank"`)] {
      write_file("bank.slips", damaged)
      expect run_command("define bank 3 x").exit_code == 2
      expect saved_entry() == damaged
    }
  })
}

test "a file that has a quotation under a retired sense is refused" with scenarios {
  with_work_in_hand(() => {
    _ = slips(split_slope)
    saved = saved_entry()
    write_file("bank.slips", saved.replace(`"place":{"sense":"s6"}`, `"place":{"sense":"s1"}`))
    result = run_command("show bank")
    expect result.exit_code == 2 and result.stderr.contains("a quotation is under a retired sense")
  })
}

test "a file whose rest would lead in a circle is refused" with scenarios {
  with_entry(before_rounds, () => {
    _ = slips("refine bank s1 --rest s3")
    saved = saved_entry()
    write_file("bank.slips", saved.replace(`"rest":"s3"`, `"rest":"s1"`))
    result = run_command("show bank")
    expect result.exit_code == 2 and result.stderr.contains("has no proper replacement")
  })
}

// Ways to break a rule by editing that entry.
table Damage      | sound: Str       | broken: Str      | message: Str {
  shared_number   | `"4","gloss"`    | `"3","gloss"`    | "two live senses have the same number"
  cycle           | `{"sense":"s7"}` | `{"sense":"s1"}` | "a retired sense has no proper replacement"
  closed_batch    | `{"batch":"b2"}` | `{"batch":"b3"}` | "in a batch that isn't open"
  ambiguous_sheet | `"3","sense"`    | `"2","sense"`    | "sheet has the same number twice"
  unknown_sense   | `"sense":"s3"`   | `"sense":"s8"`   | "sheet names a sense that doesn't exist"
}

test "a file that breaks a rule is refused, and left as it is" with scenarios {
  damage = each(Damage.all)
  damaged = first_build.utf8_lossy().replace(damage.sound, damage.broken)
  with_entry(damaged, () => {
    result = run_command("define bank 9 x")
    expect result.exit_code == 2 and result.stderr.contains(damage.message)
    expect saved_entry() == damaged
  })
}
