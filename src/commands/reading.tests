// Reading the input, and `code`, which does little else.
import server/scenarios { CommandResult, read_file_bytes, run_command, start_command, write_file }
import ./scenes { figure_eight, trefoil, with_tool }

test "code prints a line for each diagram, and skips blank lines and comments" with scenarios {
  with_tool(() => {
    expect run_command("code two") == CommandResult { stdout: figure_eight + trefoil }
    expect run_command(each("code", "code -"), input: "# found\r\n\r\n-5 8 -2 5 -8 2\r\n[]")
      == CommandResult { stdout: trefoil + "[]\n" }
    expect run_command("code") == CommandResult {}
  })
}

test "code reads signs in every notation, and refuses those that disagree" with scenarios {
  input = """
    U5- O8- U2- O5- U8- O2-
    o1+u2+o3+u1+o2+u3+
    [7-, -8-, 9+, -4+, 8-, -7-, 4+, -9+]
    O1- U2- O3- U1- O2- U3- O4+ U5+ O6+ U4+ O5+ U6+
    O1- O2+ U2+ O3+ U3+ U1-
    U5 O8 U2 O5 U8 O2
    []
    O1+ U2+ O3+ U1- O2+ U3+
    O1+ U2+ O3+ U1+ O2+ U3+

    """

  codes = """
    O1- U2- O3- U1- O2- U3-
    O1+ U2+ O3+ U1+ O2+ U3+
    O1+ U2- O3- U1+ O4+ U3- O2- U4+
    O1+ U2+ O3+ U1+ O2+ U3+ O4- U5- O6- U4- O5- U6-
    O1- O2+ U2+ O3+ U3+ U1-
    O1 U2 O3 U1 O2 U3
    []

    """

  with_tool(() => {
    expect run_command("code", input: input) == CommandResult {
      exit_code: 2,
      stdout: codes,
      stderr: "knots: line 8: crossing 1 has to have the same sign at both of its steps, "
        + "but has + and -\n",
    }
  })
}

test "code takes any label that fits in 64 bits, however it's spaced or padded" with scenarios {
  input = """
    O0\tU007 O18446744073709551615 U0 O7 U0018446744073709551615
    1--1-
    [+1, -2, +2, -1]
    O1 O33 U1 U33
     [ ]{" "}
    O18446744073709551616 U18446744073709551616
    O1 U1

    """

  with_tool(() => {
    coded = run_command("code", input: input)
    expect coded.stdout == "O1 U2 O3 U1 O2 U3\nO1- U1-\nO1 U1 O2 U2\nO1 O2 U1 U2\n[]\n"
    expect coded.exit_code == 2 and coded.stderr.starts_with("knots: line 6: ")
  })
}

test "a refused line ends the run, after the answers to those before it" with scenarios {
  with_tool(() => {
    // These are enough lines to be split among the cores.
    good = trefoil.repeat(2000)
    input = good + "\nO1 O1\n" + good + "junk\n"
    write_file("in", input)
    expect run_command(each("code", "code in"), input: input) == CommandResult {
      exit_code: 2,
      stdout: good,
      stderr: "knots: line 2002: crossing 1 has to appear once over and once under, "
        + "but has 2 over and 0 under\n",
    }
  })
}

test "lines are counted across the blocks of a long file" with scenarios {
  with_tool(() => {
    write_file("in", "{trefoil}#{"-".repeat(100_000)}\n".repeat(6) + "junk\n" + trefoil)
    expect run_command("code in") == CommandResult {
      exit_code: 2,
      stdout: trefoil.repeat(6),
      stderr: "knots: line 13: column 1: expected a step such as O1, U1, 1 or -1\n",
    }
  })
}

test "a line may be longer than one read" with scenarios {
  with_tool(() => {
    expect run_command("code", input: "U4{" ".repeat(100_000)}O4\n" + trefoil)
      == CommandResult { stdout: "O1 U1\n" + trefoil }
  })
}

test "every command refuses a comment that has more after a carriage return" with scenarios {
  with_tool(() => {
    _ = run_command("add r", input: "O1- U1-\n" + trefoil)
    before = read_file_bytes("r")
    why = "a comment goes on after a carriage return; lines have to end with LF or CR LF\n"

    search = "# search\rO1 U1\rO1 U2 O3 U1 O2 U3\r"
    write_file("search.txt", search)
    for command in ["add r search.txt", "code", "find r", "variants r", "mirror r", "show --dt r"] {
      expect run_command(command, input: search)
        == CommandResult { exit_code: 2, stderr: "knots: line 1: {why}" }
    }

    expect run_command("show r", input: "2\n# wanted\r6\r7\n1\n")
      == CommandResult { exit_code: 2, stdout: trefoil, stderr: "knots: line 2: {why}" }
    expect run_command("code", input: "U7 O7\n  # one\r# two\nO1 O2 U2 U1\n")
      == CommandResult { exit_code: 2, stdout: "O1 U1\n", stderr: "knots: line 2: {why}" }

    padded = "# search\r\nO1 U2 O3 U1 O2 U3\r\n# padded\r \t\r\nO1- U1-\r\n\r# late\n# the end\r"
    expect run_command("find r", input: padded) == CommandResult { stdout: "2\n1\n" }
    expect read_file_bytes("r") == before
  })
}

test "a missing input is reported" with scenarios {
  with_tool(() => {
    expect run_command("code x")
      == CommandResult { exit_code: 3, stderr: "knots: \"x\": no such file or folder\n" }
  })
}

test "a reader that goes away ends the tool with 141" with scenarios {
  with_tool(() => {
    process = start_command("code two")
    process.close_output()
    expect process.wait_for_exit(1m) == 141
  })
}
