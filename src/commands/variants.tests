// `variants`, which looks a diagram up with its signs ignored.
import server/scenarios { CommandResult, run_command }
import ./scenes { one_missing, signed_eight, trefoil, two_trefoils, with_signed_register }

test "variants lists each diagram that's the same when signs are ignored" with scenarios {
  with_signed_register(() => {
    // The second count is too many to answer from the file.
    count = each(1, 100)
    input = trefoil
      + "U5+ O8+ U2+ O5+ U8+ O2+\nO1+ U2- O3+ U1+ O2- U3+\n"
      + signed_eight
      + two_trefoils
      + "O1+ U1+\n"
    listed = run_command("variants r", input: input.repeat(count))
    expect listed.stdout == "2 3 7\n2 3 7\n2 3 7\n4 8\n5 6\nnot registered\n".repeat(count)
    expect listed.exit_code == 1 and listed.stderr.starts_with("knots: {count} diagram")
  })
}

test "variants ends as find does, and is in the help" with scenarios {
  with_signed_register(() => {
    expect run_command("variants r two") == CommandResult { stdout: "4 8\n2 3 7\n" }
    expect run_command("variants r -", input: "# none\n[]")
      == CommandResult { exit_code: 1, stdout: "not registered\n", stderr: one_missing }

    refused = trefoil + "O1+ U1-\n" + trefoil
    expect run_command("variants r", input: refused)
      == CommandResult { ..run_command("find r", input: refused), exit_code: 2, stdout: "2 3 7\n" }
    expect run_command("--help").stdout.contains("variants")
  })
}
