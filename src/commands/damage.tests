// A register that's missing, mistaken or damaged. interruptions.tests has damage that follows an
// interrupted add.
import server/scenarios { CommandResult, read_file, read_file_bytes, run_command, write_file }
import ../catalog
import ./scenes { bytes_of, damage_report, figure_eight, not_a_register_report, trefoil, with_tool }

test "a missing, mistaken or damaged register is reported and left alone" with scenarios {
  with_tool(() => {
    expect run_command("find r two")
      == CommandResult { exit_code: 3, stderr: "knots: \"r\": no such file or folder\n" }

    command = each("add", "find", "variants")
    expect run_command("{command} two two") == not_a_register_report

    expect read_file("two") == figure_eight + trefoil

    _ = run_command("add r two")
    var damaged = bytes_of("r")
    damaged[40] ^= 1
    write_file("r", damaged)
    expect run_command("{command} r two") == damage_report
    expect read_file_bytes("r") == damaged
  })
}

test "an empty file isn't a register, and one with just the magic bytes is damaged" with scenarios {
  with_tool(() => {
    write_file("empty", "")
    expect run_command("add empty", input: "O1 U1\n") == not_a_register_report

    write_file("cut", "KNOTREG2")
    expect run_command("variants cut", input: "O1 U1\n") == damage_report
  })
}

// The damage is in the page of the diagram with no crossings, which none of these asks about.
test "every way of asking reports damage in a page that it doesn't need" with scenarios {
  with_tool(() => {
    _ = run_command("add r", input: "[]")
    _ = run_command("add r two")
    var damaged = bytes_of("r")
    damaged[catalog.head_size + catalog.marker.size + 7] ^= 1
    write_file("r", damaged)
    write_file("long", trefoil.repeat(6000))
    (command, input) = each(
      ("find r", trefoil),
      ("find r", ""),
      ("find r", trefoil.repeat(300)),
      ("find r", "junk"),
      ("find r long", ""),
      ("find r missing", ""),
      ("variants r", trefoil),
      ("variants r", ""),
      ("variants r", trefoil.repeat(300)),
      ("variants r long", ""),
      ("variants r missing", ""),
      ("mirror r", trefoil),
      ("mirror r long", ""),
      ("show r", "2"),
      ("show r 2", ""),
      ("show r 9", ""),
      ("show r{" 2".repeat(300)}", ""),
      ("show --dt r", "2"),
      ("show --dt r 2", ""),
      ("show --dt r{" 2".repeat(300)}", ""),
      ("stats r", ""),
      ("add r", ""),
      ("add r", trefoil),
      ("add r", "O1 U1"),
    )

    expect run_command(command, input: input) == damage_report
    expect read_file_bytes("r") == damaged
  })
}

test "a changed state byte doesn't undo the last add" with scenarios {
  with_tool(() => {
    _ = run_command("add r", input: trefoil)
    _ = run_command("add r", input: "1 -2 3 -4 2 -1 4 -3")
    var damaged = bytes_of("r")
    expect damaged[8] == 0x0f
    damaged[8] = each(0x55, 0x96)
    write_file("r", damaged)
    for command in ["show r 2", "find r", "variants r", "mirror r", "stats r", "add r"] {
      expect run_command(command, input: "1 -1") == damage_report
    }

    expect read_file_bytes("r") == damaged
  })
}
