// An add is interrupted, by a kill, a power cut or a failing disk.
import file_details
import server/scenarios {
  CommandResult, check_all_or_nothing, main_host, read_file_bytes, run_command, write_file,
}
import ../catalog { Damaged }
import ../stored { Stored }
import ./pausing { kill_at_each_operation, leave_linked, leave_unsaved_name }
import ./scenes { Starting, bytes_of, damage_report, trefoil, with_register }

test "whatever fails during an add, the register is the old one or the new one" with scenarios {
  with_register(each(Starting.all), () => check_all_or_nothing("add r more", reads: ["find r all"]))
}

test "a lookup that can't finish an interrupted add gives all but its numbers" with scenarios {
  withheld = CommandResult {
    exit_code: 3,
    stderr: "knots: an interrupted add has to be finished first, by `knots add REGISTER /dev/null`\n",
  }

  with_register(:one_segment, () => {
    leave_linked()
    before = read_file_bytes("r")
    main_host().run_function(() => file_details.chmod("r", 0x124))

    // The second count is too many to answer from the file.
    count = each(1, 300)
    expect run_command("find r", input: ("[]\n" + trefoil).repeat(count)).stdout
      == "1\nnot registered\n".repeat(count)
    expect run_command("show r{" 1 3".repeat(count)}").stdout
      == "[]\nnot registered\n".repeat(count)
    expect run_command("show r{" 2".repeat(count)}") == withheld
    for command in ["find r", "variants r", "mirror r"] {
      expect run_command(command, input: "O1 O2 U1 U2\n".repeat(count)) == withheld
    }

    expect read_file_bytes("r") == before

    main_host().run_function(() => file_details.chmod("r", 0x1a4))
    expect run_command("find r kink") == CommandResult { stdout: "2\n" }
  })
}

test "a number that find gave after an interrupted add survives a power cut" with scenarios {
  with_register(:one_segment, () => {
    kill_at_each_operation("add r kink", prepare: () => {}, check: () => {
      is_found = run_command("find r kink").stdout == "2\n"
      scenarios.power_loss()
      _ = run_command("add r", input: trefoil)
      if is_found { expect run_command("show r 2").stdout == "O1 O2 U1 U2\n" }
    })
  })
}

fn add_with_faults() {
  if each(false, true) {
    _ = simulate(() => run_command("add r more"))
  } else {
    add_with_disk_failure()
  }
}

fn add_with_disk_failure() {
  failing = each(0..30)
  changes_before = main_host().edit_disk(disk => {
    disk.failing_changes = [failing]
    disk.changes_tried
  })

  _ = run_command("add r more")
  changes = main_host().edit_disk(disk => {
    disk.failing_changes = []
    disk.changes_tried - changes_before
  })

  if failing == 29 { expect 0 < changes < 30 }  // So no change was left out.
}

fn expect_lasting_numbers() {
  add_with_faults()
  before = run_command("find r all").stdout
  scenarios.power_loss()
  after = run_command("find r all").stdout

  expect before.lines().size == 5 and after.lines().size == 5
  for at, answer in before.lines() {
    expect answer == "not registered" or answer == after.lines()[at]
  }
}

test "whatever fails during an add, a lookup's numbers survive a power cut" with scenarios {
  with_register(each(Starting.all), expect_lasting_numbers)
}

test "a lookup's numbers survive a power cut, even after two interrupted adds" with scenarios {
  with_register(:one_segment, () => {
    if each(false, true) { leave_unsaved_name() } else { leave_linked() }
    expect_lasting_numbers()
  })
}

fn expect_reported(damaged: [u8]) {
  write_file("r", damaged)
  for command in ["find r", "show r 1", "variants r", "mirror r", "stats r", "add r"] {
    expect run_command(command, input: trefoil) == damage_report
    expect read_file_bytes("r") == damaged
  }
}

test "a number given after an interrupted add isn't lost with the last byte" with scenarios {
  with_register(:one_segment, () => {
    leave_linked()
    expect run_command("find r kink") == CommandResult { stdout: "2\n" }

    var file = bytes_of("r")
    if each(false, true) { file.truncate(file.size - 1) } else { file[file.size - 1] ^= 1 }
    expect_reported(file)
  })
}

// The file cut at each length, with a bit flipped in each byte, and with every state byte. The
// first bytes say that it's a register at all, so they're tried in stored.tests.
fn each_damage(file: [u8], visit: fn([u8])) {
  var changed = file.list()
  for at in catalog.magic.size..file.size {
    visit(file[..at])
    for change in 1..if at == catalog.state_start { 256 } else { 2 } {
      changed[at] ^= u8(change)
      visit(changed)
      changed[at] ^= u8(change)
    }
  }
}

fn is_damaged(file: [u8]) -> Bool {
  Stored.of_bytes(file).check_all() catch Damaged {} { return true }
  false
}

// Asks for numbers, perhaps cuts the power, and then tries each damage on a file that's not yet in
// `tried`. Running every command on them all would be slow, so the last stands for those refused.
fn expect_damage_takes_no_number(is_power_cut: Bool, edit tried: Set<List<u8>>) {
  given = run_command("find r all")
  expect given.exit_code <= 1
  if is_power_cut { scenarios.power_loss() }

  file = bytes_of("r")
  if not file.starts_with(catalog.magic) or tried.has(file) { return }

  var refused = List<u8>()
  each_damage(file, damaged => {
    if is_damaged(damaged) {
      refused = damaged.list()
    } else {
      write_file("r", damaged)
      expect run_command("find r all") == given
    }
  })

  expect_reported(refused)
  tried.add(file)
}

test "wherever an add is interrupted, damage takes away no number given later" with scenarios {
  set_time_limit(240s)
  with_register(each(Starting.all), () => {
    (is_cut_before, is_cut_after) = each((false, false), (true, false), (false, true))
    var tried = Set<List<u8>>()
    kill_at_each_operation("add r more", prepare: () => {}, check: () => {
      if is_cut_before { scenarios.power_loss() }
      expect_damage_takes_no_number(is_cut_after, edit tried)
    })
  })
}

test "damage takes away no number, even if the next command is interrupted too" with scenarios {
  set_time_limit(240s)
  with_register(:one_segment, () => {
    (command, is_power_cut) = (each("find r all", "add r more"), each(false, true))
    var tried = Set<List<u8>>()
    kill_at_each_operation(command, prepare: leave_linked, check: () => {
      expect_damage_takes_no_number(is_power_cut, edit tried)
    })
  })
}

test "damage takes away no number that's given after the disk failed an add" with scenarios {
  set_time_limit(240s)
  with_register(:one_segment, () => {
    add_with_disk_failure()
    var tried = Set<List<u8>>()
    expect_damage_takes_no_number(each(false, true), edit tried)
  })
}
