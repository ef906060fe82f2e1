// `add` and `find`, on each kind of register.
import server/scenarios { CommandResult, read_file_bytes, run_command }
import ../samples
import ./scenes {
  Starting, add_first_signed, figure_eight, left_trefoil, one_missing, right_trefoil, signed_eight,
  trefoil, two_trefoils, with_mixed_sizes, with_register, with_tool,
}

test "add numbers each line, and find gives the same numbers after later adds" with scenarios {
  with_tool(() => {
    expect run_command("add r two")
      == CommandResult { stdout: "2\n1\n", stderr: "knots: 2 diagrams added, 2 in the register\n" }
    expect run_command("add r", input: "U3 O3\n-5 8 -2 5 -8 2\n1 -1\n") == CommandResult {
      stdout: "3\n1\n3\n",
      stderr: "knots: 1 diagram added, 3 in the register\n",
    }

    expect run_command("find r two") == CommandResult { stdout: "2\n1\n" }
  })
}

test "another diagram of a registered knot is only said not to be registered" with scenarios {
  with_tool(() => {
    _ = run_command("add r two")
    trefoil_with_kink = "O1 U2 O3 U1 O2 U3 O4 U4\n"
    expect run_command("find r", input: trefoil_with_kink + trefoil)
      == CommandResult { exit_code: 1, stdout: "not registered\n1\n", stderr: one_missing }
  })
}

test "an add with a refused line, or with nothing to add, changes nothing" with scenarios {
  with_tool(() => {
    refused = run_command("add r", input: "O1 U1\nO1\n")
    expect refused.exit_code == 2 and refused.stdout == "" and read_file_bytes("r") is none

    _ = run_command("add r two")
    before = read_file_bytes("r")
    expect run_command("add r", input: "O1 U1\nO1\n").exit_code == 2
    expect run_command("add r two").stderr == "knots: 0 diagrams added, 2 in the register\n"
    expect read_file_bytes("r") == before
  })
}

test "a partly signed line is refused, and find matches signs exactly" with scenarios {
  with_tool(() => {
    add_first_signed()
    expect run_command("add r", input: "O1+ U1+\nO1+ U2+ O3+ U1 O2+ U3+\n") == CommandResult {
      exit_code: 2,
      stderr: "knots: line 2: either every step has a sign or none does, "
        + "but step 1 has one and step 4 doesn't\n",
    }

    input = "U3- O2- U1- O3- U2- O1-\n"
      + right_trefoil
      + trefoil
      + signed_eight
      + two_trefoils
      + "O1+ U1+\n"
    found = run_command("find r", input: input)
    expect found.exit_code == 1
    expect found.stdout == "3\nnot registered\n2\n" + "not registered\n".repeat(3)
  })
}

test "find refuses 1-1, since a minus straight after a label is its sign" with scenarios {
  with_mixed_sizes(() => {
    found = run_command("find r", input: trefoil + "1-1\n[]\n")
    expect found.stdout == "2\n"
    expect found.exit_code == 2 and found.stderr.starts_with("knots: line 2: ")
  })
}

test "the answers go on in order when there are too many to give from the file" with scenarios {
  with_tool(() => {
    _ = run_command("add r two")
    questions = ("O1 U1\n" + trefoil).repeat(1000)
    expect run_command("find r", input: questions + "O1\n") == CommandResult {
      exit_code: 2,
      stdout: "not registered\n1\n".repeat(1000),
      stderr: "knots: line 2001: crossing 1 has to appear once over and once under, "
        + "but has 1 over and 0 under\n",
    }

    expect run_command("find r", input: questions).stderr.starts_with("knots: 1,000 diagrams not")
    expect run_command("show r{" 2 1".repeat(200)}")
      == CommandResult { stdout: (figure_eight + trefoil).repeat(200) }
  })
}

test "a register in the old format keeps its numbers and its statistics" with scenarios {
  with_register(:old_format, () => {
    numbers = CommandResult { stdout: "2\n3\n1\n4\n6\n5\n" }
    expect run_command("find r", input: samples.old_diagrams) == numbers
    expect read_file_bytes("r") == samples.old_register()

    stats = run_command("stats r")
    expect stats.stdout.ends_with(
      "all         6      7          14          17         45\nKeeping the numbers fixed takes 6 more bits.\n"
    )
    expect run_command("add r more").stdout == "7\n2\n"
    expect run_command("find r", input: samples.old_diagrams) == numbers
  })
}

test "every kind of register takes signed diagrams, and keeps its numbers" with scenarios {
  (starting, size) = each((Starting.one_segment, 1), (:most_segments, 32), (:old_format, 6))
  with_register(starting, () => {
    all = List.filled_by(size, i => "{i + 1}\n").join("")
    before = run_command("show r", input: all).stdout
    numbers = run_command("add r", input: left_trefoil + right_trefoil).stdout
    expect numbers == "{size + 2}\n{size + 1}\n"
    expect run_command("show r", input: all + numbers).stdout
      == before + left_trefoil + right_trefoil
  })
}
