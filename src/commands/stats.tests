// `stats`, which describes the tree that merging every segment would give.
import server/scenarios { CommandResult, run_command }
import ./scenes { left_trefoil, right_trefoil, with_mixed_sizes, with_tool }

test "stats counts the diagrams, nodes and bits for each number of crossings" with scenarios {
  with_tool(() => {
    _ = run_command("add r two")
    _ = run_command("add r", input: "O1 O2 U2 O3 U1 U3")
    expect run_command("stats r") == CommandResult {
      stdout: """
        crossings  diagrams  nodes  shape bits  label bits  tail bits
                3         2      3           6           9         18
                4         1      1           2           3         18
              all         3      4           8          12         36
        Keeping the numbers fixed takes 3 more bits.

        """,
    }
  })
}

test "stats has a row for the diagram with no crossings, and sorts rows by size" with scenarios {
  with_mixed_sizes(() => {
    expect run_command("stats r") == CommandResult {
      stdout: """
        crossings  diagrams  nodes  shape bits  label bits  tail bits
                0         1      1           2           1          0
                3         2      3           6           9         18
                4         1      1           2           3         18
               11         2     13          26          65         90
              all         6     18          36          78        126
        Keeping the numbers fixed takes 6 more bits.

        """,
    }
  })
}

test "stats counts both kinds in one row, and then says how many are signed" with scenarios {
  with_tool(() => {
    _ = run_command("add r two")
    _ = run_command("add r", input: left_trefoil)
    expect run_command("stats r").stdout.ends_with("more bits.\n1 diagram is signed.\n")

    // The signed trefoils share a path of five steps, and their signs are a sixth.
    _ = run_command("add r", input: right_trefoil)
    expect run_command("stats r") == CommandResult {
      stdout: """
        crossings  diagrams  nodes  shape bits  label bits  tail bits
                3         3      8          16          24         12
                4         1      1           2           3         18
              all         4      9          18          27         30
        Keeping the numbers fixed takes 8 more bits.
        2 diagrams are signed.

        """,
    }
  })
}
