// `show`, with and without --dt.
import server/scenarios { CommandResult, run_command }
import ./scenes { figure_eight, left_trefoil, trefoil, with_signed_register, with_tool }

test "show rebuilds diagrams from numbers that are given as operands or as lines" with scenarios {
  with_tool(() => {
    _ = run_command("add r two")
    expect run_command("show r 2 1") == CommandResult { stdout: figure_eight + trefoil }
    expect run_command("show r", input: " 2\r\n1")
      == CommandResult { stdout: figure_eight + trefoil }
    expect run_command("show r 0 1 3") == CommandResult {
      exit_code: 1,
      stdout: "not registered\n" + trefoil + "not registered\n",
      stderr: "knots: 2 numbers not in use; the register has 2 diagrams\n",
    }

    expect run_command("show r", input: "1\nO1\n") == CommandResult {
      exit_code: 2,
      stdout: trefoil,
      stderr: "knots: line 2: expected a register number\n",
    }
  })
}

test "show gives the signs back" with scenarios {
  codes = """
    O1 U1 O2 U2 O3 U3
    O1 U2 O3 U1 O2 U3
    O1- U2- O3- U1- O2- U3-
    O1 U2 O3 U1 O4 U3 O2 U4
    O1+ U2+ O3+ U1+ O2+ U3+ O4+ U5+ O6+ U4+ O5+ U6+
    O1+ U2+ O3+ U1+ O2+ U3+ O4- U5- O6- U4- O5- U6-
    O1+ U2+ O3+ U1+ O2+ U3+
    O1+ U2- O3- U1+ O4+ U3- O2- U4+
    not registered

    """

  with_signed_register(() => {
    shown = run_command("show r 1 2 3 4 5 6 7 8 9")
    expect shown.exit_code == 1 and shown.stdout == codes
  })
}

fn with_ten_diagrams(scene: fn()) {
  first = """
    1 -2 3 -4 2 -1 4 -3
    U5 O8 U2 O5 U8 O2
    O1 O2 U4 U5 O7 O8 U2 U3 O5 O6 U8 U1 O3 O4 U6 U7
    []
    U7 O7
    O1 U2 O3 U4 O5 U1 O2 U3 O4 U5
    """

  second = """
    O1 U2 O3 U4 O5 U6 O4 U5 O6 U1 O2 U3
    O1 U2 O3 O4 U5 O6 U4 O5 U6 U1 O2 U3
    O1 O2 U2 U1
    O1 U2 O3 U4 O5 U6 O10 U11 O2 U5 U7 O8 U9 U3 O4 O9 O11 U1 O6 O7 U8 U10
    """

  with_tool(() => {
    expect run_command("add r", input: first).stdout == "4\n3\n6\n1\n2\n5\n"
    expect run_command("add r", input: second).stdout == "9\n8\n7\n10\n"
    scene()
  })
}

test "show --dt reads each DT code off the standard code" with scenarios {
  codes = """
    [4, 6, 2]
    [4, 6, 8, 2]
    [6, 8, 10, 2, 4]
    [12, -14, 16, -2, 4, -6, 8, -10]
    [12, 16, 14, -20, 4, 22, 18, 8, 10, -6, -2]
    [4, 6, 2, 10, 12, 8]
    [10, -6, -2, -4, 12, 8]
    [4, -2]
    [4, 6, 2]

    """

  with_ten_diagrams(() => {
    // The second count is too many to answer from the file.
    count = each(1, 40)
    expect run_command("show --dt r{" 3 4 5 6 10 9 8 7 3".repeat(count)}")
      == CommandResult { stdout: codes.repeat(count) }
    expect run_command("show r 3 7 1") == CommandResult { stdout: trefoil + "O1 O2 U2 U1\n[]\n" }
  })
}

test "show --dt ends as show does" with scenarios {
  with_ten_diagrams(() => {
    expect run_command("show --dt r", input: "2\n11\n1\n0\n3\n2\n") == CommandResult {
      exit_code: 1,
      stdout: "[2]\nnot registered\n[]\nnot registered\n[4, 6, 2]\n[2]\n",
      stderr: "knots: 2 numbers not in use; the register has 10 diagrams\n",
    }

    expect run_command("show --dt r", input: "4\nx\n3\n") == CommandResult {
      exit_code: 2,
      stdout: "[4, 6, 8, 2]\n",
      stderr: "knots: line 2: expected a register number\n",
    }

    expect run_command("show --dt x 1")
      == CommandResult { exit_code: 3, stderr: "knots: \"x\": no such file or folder\n" }
  })
}

test "a diagram with no DT code gets a line that says so, and the rest go on" with scenarios {
  why = "with no DT code; that needs one odd step and one even step at every crossing\n"
  with_tool(() => {
    _ = run_command("add r", input: "O1 O2 U1 U2\n" + left_trefoil)
    expect run_command("show --dt r 1 2") == CommandResult {
      exit_code: 1,
      stdout: "no DT code\n[4, 6, 2]\t---\n",
      stderr: "knots: 1 diagram {why}",
    }

    count = each(2, 200)
    expect run_command("show --dt r", input: "1\n3\n1\n2\n".repeat(count)) == CommandResult {
      exit_code: 1,
      stdout: "no DT code\nnot registered\nno DT code\n[4, 6, 2]\t---\n".repeat(count),
      stderr: "knots: {count} numbers not in use; the register has 2 diagrams\n"
        + "knots: {2 * count} diagrams {why}",
    }
  })
}

test "show --dt follows a signed diagram's code with its signs" with scenarios {
  input = """
    O1+ U2+ O3+ U1+ O2+ U3+ O4+ U5+ O6+ U4+ O5+ U6+
    O1+ U2+ O3+ U1+ O2+ U3+ O4- U5- O6- U4- O5- U6-
    U5- O8- U2- O5- U8- O2-
    O1 U2 O3 U1 O2 U3
    O1+ U2+ O3- U4- O2+ U1+ O4- U3-
    O1+ O2- U2- U1+
    O1+ O2+ U1+ U2+
    []
    [7-, -7-]
    """

  codes = """
    [4, 6, 2, 10, 12, 8]\t++++++
    [4, 6, 2, 10, 12, 8]\t+++---
    [4, 6, 2]\t---
    [4, 6, 2]
    [4, 6, 8, 2]\t+-+-
    [4, -2]\t+-
    [2]\t-
    []

    """

  with_tool(() => {
    expect run_command("add r", input: input).stdout == "8\n9\n6\n5\n7\n4\n3\n1\n2\n"
    expect run_command("show --dt r 8 9 6 5 7 4 2 1") == CommandResult { stdout: codes }

    shown = run_command("show --dt r", input: "9\n3\n10\n6\n")
    expect shown.exit_code == 1
    expect shown.stdout
      == "[4, 6, 2, 10, 12, 8]\t+++---\nno DT code\nnot registered\n[4, 6, 2]\t---\n"
  })
}

test "--dt is in the help, and only show takes it" with scenarios {
  with_tool(() => {
    expect run_command("--help").stdout.contains("--dt")
    expect run_command("show --help").stdout.contains("--dt")
    for command in ["code", "add r", "find r", "variants r", "mirror r", "stats r"] {
      refused = run_command("{command} --dt", input: trefoil)
      expect refused.exit_code == 2 and refused.stdout == "" and refused.stderr.contains("--dt")
    }
  })
}
