// What the tests in this folder share. They run the real main on a simulated machine, where the
// register is usually the file "r".
import server/scenarios { CommandResult, read_file_bytes, run_command, write_file }
import ../main
import ../samples

pub const trefoil = "O1 U2 O3 U1 O2 U3\n"
pub const figure_eight = "O1 U2 O3 U1 O4 U3 O2 U4\n"
pub const five_crossings = "O1 U2 O3 U4 O5 U1 O2 U3 O4 U5\n"
pub const left_trefoil = "O1- U2- O3- U1- O2- U3-\n"
pub const right_trefoil = "O1+ U2+ O3+ U1+ O2+ U3+\n"
pub const signed_eight = "O1+ U2+ O3- U4- O2+ U1+ O4- U3-\n"
pub const granny = "O1+ U2+ O3+ U1+ O2+ U3+ O4+ U5+ O6+ U4+ O5+ U6+\n"
pub const square = "O1- U2- O3- U1- O2- U3- O4+ U5+ O6+ U4+ O5+ U6+\n"
pub const two_trefoils = "O1 U2 O3 U1 O2 U3 O4 U5 O6 U4 O5 U6\n"

pub const one_missing =
  "knots: 1 diagram not registered; the same knot may be there as another diagram\n"

pub const damage_report = CommandResult { exit_code: 3, stderr: "knots: the register is damaged\n" }

pub const not_a_register_report = CommandResult {
  exit_code: 3,
  stderr: "knots: the file named as REGISTER isn't a knot register\n",
}

pub fn with_tool(scene: fn()) {
  scenarios.run(main.main, autostart: false, files: [("two", figure_eight + trefoil)], scene)
}

pub fn bytes_of(name: Str) -> List<u8> { read_file_bytes(name) else panic("the test made it") }

// Each of these makes an add take another path.
pub type Starting = one_segment | most_segments | old_format

pub fn with_register(starting: Starting, scene: fn()) {
  with_tool(() => {
    write_file("kink", "O1 O2 U1 U2\n")
    write_file("all", "O1 O2 U1 U2\n[]\n" + trefoil + figure_eight + five_crossings)
    write_file("more", five_crossings + trefoil)
    match starting {
      :one_segment => _ = run_command("add r", input: "[]")
      :most_segments => for count in 1..=32 {
        _ = run_command("add r", input: List.filled_by(count, i => "O{i} U{i} ").join(""))
      }
      :old_format => write_file("r", samples.old_register())
    }

    scene()
  })
}

pub fn add_first_signed() {
  input = square
    + left_trefoil
    + "1 -2 3 -4 2 -1 4 -3\nO1 U1 O2 U2 O3 U3\n"
    + trefoil
    + granny
    + "U5- O8- U2- O5- U8- O2-\n"
  expect run_command("add r", input: input) == CommandResult {
    stdout: "6\n3\n4\n1\n2\n5\n3\n",
    stderr: "knots: 6 diagrams added, 6 in the register\n",
  }
}

pub fn with_signed_register(scene: fn()) {
  with_tool(() => {
    add_first_signed()
    expect run_command("add r", input: signed_eight + right_trefoil + left_trefoil)
      == CommandResult {
        stdout: "8\n7\n3\n",
        stderr: "knots: 2 diagrams added, 8 in the register\n",
      }

    scene()
  })
}

// The two largest diagrams first differ where one has U2 and the other has U10.
pub fn with_mixed_sizes(scene: fn()) {
  overs = "O1 O2 O3 O4 O5 O6 O7 O8 O9 O10 O11"
  earlier = "{overs} U2 U10 U3 U4 U5 U6 U7 U8 U9 U11 U1\n"
  later = "{overs} U10 U2 U3 U4 U5 U6 U7 U8 U9 U11 U1\n"
  with_tool(() => {
    write_file("first", later + earlier + "O1 O2 U2 O3 U1 U3\nU5 O8 U2 O5 U8 O2\n1 -2 3 -1 2 -3\n")
    expect run_command("add r first") == CommandResult {
      stdout: "4\n3\n1\n2\n2\n",
      stderr: "knots: 4 diagrams added, 4 in the register\n",
    }

    expect run_command("add r -", input: "1 -2 3 -4 2 -1 4 -3\n[]\n" + earlier) == CommandResult {
      stdout: "6\n5\n3\n",
      stderr: "knots: 2 diagrams added, 6 in the register\n",
    }

    scene()
  })
}
