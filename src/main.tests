// These tests run the real main on a simulated machine.
import server/scenarios { CommandResult, run_command, start_command, write_file }

const trefoil = "O1 U2 O3 U1 O2 U3\n"
const figure_eight = "O1 U2 O3 U1 O4 U3 O2 U4\n"

fn with_tool(scene: fn()) {
  scenarios.run(main, autostart: false, files: [("two", figure_eight + trefoil)], scene)
}

test "code prints a line for each diagram, and skips blank lines and comments" with scenarios {
  with_tool(() => {
    expect run_command("code two") == CommandResult { stdout: figure_eight + trefoil }
    expect run_command(each("code", "code -"), input: "# found\r\n\r\n-5 8 -2 5 -8 2\r\n[]")
      == CommandResult { stdout: trefoil + "[]\n" }
    expect run_command("code") == CommandResult {}
  })
}

test "a refused line ends the run, after the answers to those before it" with scenarios {
  with_tool(() => {
    // These are enough lines to be split among the cores.
    good = trefoil.repeat(2000)
    input = good + "\nO1 O1\n" + good + "junk\n"
    write_file("in", input)
    expect run_command(each("code", "code in"), input: input) == CommandResult {
      exit_code: 2,
      stdout: good,
      stderr: "knots: line 2002: crossing 1 has to appear once over and once under, "
        + "but has 2 over and 0 under\n",
    }
  })
}

test "a line may be longer than one read" with scenarios {
  with_tool(() => {
    expect run_command("code", input: "U4{" ".repeat(100_000)}O4\n" + trefoil)
      == CommandResult { stdout: "O1 U1\n" + trefoil }
  })
}

test "a missing input is reported" with scenarios {
  with_tool(() => {
    expect run_command("code x")
      == CommandResult { exit_code: 3, stderr: "knots: \"x\": no such file or folder\n" }
  })
}

test "a reader that goes away ends the tool with 141" with scenarios {
  with_tool(() => {
    process = start_command("code two")
    process.close_output()
    expect process.wait_for_exit(1m) == 141
  })
}
