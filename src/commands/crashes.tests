// Commands that are killed, lose power or run at the same time.
import file_details
import server/scenarios { check_all_or_nothing, check_concurrent, run_command, write_file }
import ../main {
  Change, before_redating, before_rounds, slips, views, with_batch_out, with_entry,
  with_work_in_hand,
}

test "a kill, a power cut or a failing disk leaves all of a change or none" with scenarios {
  set_time_limit(300s)
  change = each(Change.all)
  with_work_in_hand(() => check_all_or_nothing(change.arguments, reads: views))
}

// Leaves this empty file, which can be removed but not opened, as if it were private to a
// colleague.
fn leave_private(name: Str) {
  write_file(name, "")
  scenarios.main_host().run_function(() => file_details.chmod("./{name}", 0))
}

// A command that's killed just after making its lock leaves this, with mode 600.
const abandoned_lock = ".bank.slips.4aac2f3babc3dc9a.saving~"

test "a lock that a colleague's killed command left doesn't stop a filing" with scenarios {
  folder = each("", "-C ./.")
  with_batch_out(() => {
    leave_private(abandoned_lock)
    expect run_command("{folder} file bank b1 q1=1 --by ann").stdout
      == "q1 is under 1 [s1] a slope or heap\n"
  })
}

test "two colleagues can clear away an abandoned lock at once, or be killed as they do"
    with scenarios {
  set_time_limit(300s)
  is_killed = each(false, true)
  with_work_in_hand(() => {
    leave_private(abandoned_lock)
    if is_killed {
      check_all_or_nothing(Change.file.arguments, reads: views)
    } else {
      check_concurrent(Change.file.arguments, Change.split.arguments, reads: views)
    }
  })
}

test "two changes at once act as if one came after the other" with scenarios {
  set_time_limit(300s)
  (first, second) = (each(Change.all), each(Change.all))
  with_work_in_hand(() => check_concurrent(first.arguments, second.arguments, reads: views))
}

test "a listing never catches a change halfway" with scenarios {
  change = each(Change.all)
  with_work_in_hand(() => check_concurrent(change.arguments, "list bank", reads: views))
}

test "no quotation misses a round that's added as it's filed, taken or released" with scenarios {
  other = each("file bank b1 q8=1 --by ann", "take bank --review 2 --by cy", "release bank b2")
  with_entry(
    before_rounds,
    () => check_concurrent("refine bank s1 --for s4 fog", other, reads: views),
  )
}

test "no quotation misses a correction that's made as it's filed, released or split"
    with scenarios {
  (id, other) = each(
    ("q4", "file bank b1 q4=2 --by ann"),
    ("q3", "release bank b2"),
    ("q3", "file bank b2 q3=s2 --by bo"),
    ("q3", "redate bank q3 1750"),
    ("q1", "split bank s1 --into 1a early before:1700 --rest 1b late"),
  )
  with_entry(before_redating, () => {
    _ = slips("file bank b1 q3=2 --by ann")
    _ = slips("take bank --review 5 --by bo")
    check_concurrent("redate bank {id} 1650", other, reads: views)
  })
}
