// These tests run the real main on a simulated machine.
import file_details
import io
import random
import sim
import tasks
import ./model
import ./samples
import server/scenarios {
  CommandResult, check_all_or_nothing, check_concurrent, main_host, read_file, read_file_bytes,
  run_command, start_command, write_file,
}

const trefoil = "O1 U2 O3 U1 O2 U3\n"
const figure_eight = "O1 U2 O3 U1 O4 U3 O2 U4\n"

fn with_tool(scene: fn()) {
  scenarios.run(main, autostart: false, files: [("two", figure_eight + trefoil)], scene)
}

fn bytes_of(name: Str) -> List<u8> { read_file_bytes(name) else panic("the test made it") }

const damage_report = CommandResult { exit_code: 3, stderr: "knots: the register is damaged\n" }

const not_a_register_report = CommandResult {
  exit_code: 3,
  stderr: "knots: the file named as REGISTER isn't a knot register\n",
}

test "code prints a line for each diagram, and skips blank lines and comments" with scenarios {
  with_tool(() => {
    expect run_command("code two") == CommandResult { stdout: figure_eight + trefoil }
    expect run_command(each("code", "code -"), input: "# found\r\n\r\n-5 8 -2 5 -8 2\r\n[]")
      == CommandResult { stdout: trefoil + "[]\n" }
    expect run_command("code") == CommandResult {}
  })
}

test "a refused line ends the run, after the answers to those before it" with scenarios {
  with_tool(() => {
    // These are enough lines to be split among the cores.
    good = trefoil.repeat(2000)
    input = good + "\nO1 O1\n" + good + "junk\n"
    write_file("in", input)
    expect run_command(each("code", "code in"), input: input) == CommandResult {
      exit_code: 2,
      stdout: good,
      stderr: "knots: line 2002: crossing 1 has to appear once over and once under, "
        + "but has 2 over and 0 under\n",
    }
  })
}

test "lines are counted across the blocks of a long file" with scenarios {
  with_tool(() => {
    write_file("in", "{trefoil}#{"-".repeat(100_000)}\n".repeat(6) + "junk\n" + trefoil)
    expect run_command("code in") == CommandResult {
      exit_code: 2,
      stdout: trefoil.repeat(6),
      stderr: "knots: line 13: column 1: expected a step such as O1, U1, 1 or -1\n",
    }
  })
}

test "a line may be longer than one read" with scenarios {
  with_tool(() => {
    expect run_command("code", input: "U4{" ".repeat(100_000)}O4\n" + trefoil)
      == CommandResult { stdout: "O1 U1\n" + trefoil }
  })
}

test "every command refuses a comment that has more after a carriage return" with scenarios {
  with_tool(() => {
    _ = run_command("add r", input: "O1- U1-\n" + trefoil)
    before = read_file_bytes("r")
    why = "a comment goes on after a carriage return; lines have to end with LF or CR LF\n"

    search = "# search\rO1 U1\rO1 U2 O3 U1 O2 U3\r"
    write_file("search.txt", search)
    for command in ["add r search.txt", "code", "find r", "variants r", "mirror r", "show --dt r"] {
      expect run_command(command, input: search)
        == CommandResult { exit_code: 2, stderr: "knots: line 1: {why}" }
    }

    expect run_command("show r", input: "2\n# wanted\r6\r7\n1\n")
      == CommandResult { exit_code: 2, stdout: trefoil, stderr: "knots: line 2: {why}" }
    expect run_command("code", input: "U7 O7\n  # one\r# two\nO1 O2 U2 U1\n")
      == CommandResult { exit_code: 2, stdout: "O1 U1\n", stderr: "knots: line 2: {why}" }

    padded = "# search\r\nO1 U2 O3 U1 O2 U3\r\n# padded\r \t\r\nO1- U1-\r\n\r# late\n# the end\r"
    expect run_command("find r", input: padded) == CommandResult { stdout: "2\n1\n" }
    expect read_file_bytes("r") == before
  })
}

test "a missing input is reported" with scenarios {
  with_tool(() => {
    expect run_command("code x")
      == CommandResult { exit_code: 3, stderr: "knots: \"x\": no such file or folder\n" }
  })
}

test "a reader that goes away ends the tool with 141" with scenarios {
  with_tool(() => {
    process = start_command("code two")
    process.close_output()
    expect process.wait_for_exit(1m) == 141
  })
}

const one_missing =
  "knots: 1 diagram not registered; the same knot may be there as another diagram\n"

test "add numbers each line, and find gives the same numbers after later adds" with scenarios {
  with_tool(() => {
    expect run_command("add r two")
      == CommandResult { stdout: "2\n1\n", stderr: "knots: 2 diagrams added, 2 in the register\n" }
    expect run_command("add r", input: "U3 O3\n-5 8 -2 5 -8 2\n1 -1\n") == CommandResult {
      stdout: "3\n1\n3\n",
      stderr: "knots: 1 diagram added, 3 in the register\n",
    }

    expect run_command("find r two") == CommandResult { stdout: "2\n1\n" }
  })
}

test "another diagram of a registered knot is only said not to be registered" with scenarios {
  with_tool(() => {
    _ = run_command("add r two")
    trefoil_with_kink = "O1 U2 O3 U1 O2 U3 O4 U4\n"
    expect run_command("find r", input: trefoil_with_kink + trefoil)
      == CommandResult { exit_code: 1, stdout: "not registered\n1\n", stderr: one_missing }
  })
}

test "an add with a refused line, or with nothing to add, changes nothing" with scenarios {
  with_tool(() => {
    refused = run_command("add r", input: "O1 U1\nO1\n")
    expect refused.exit_code == 2 and refused.stdout == "" and read_file_bytes("r") is none

    _ = run_command("add r two")
    before = read_file_bytes("r")
    expect run_command("add r", input: "O1 U1\nO1\n").exit_code == 2
    expect run_command("add r two").stderr == "knots: 0 diagrams added, 2 in the register\n"
    expect read_file_bytes("r") == before
  })
}

test "a missing, mistaken or damaged register is reported and left alone" with scenarios {
  with_tool(() => {
    expect run_command("find r two")
      == CommandResult { exit_code: 3, stderr: "knots: \"r\": no such file or folder\n" }

    command = each("add", "find", "variants")
    expect run_command("{command} two two") == not_a_register_report

    expect read_file("two") == figure_eight + trefoil

    _ = run_command("add r two")
    var damaged = bytes_of("r")
    damaged[40] ^= 1
    write_file("r", damaged)
    expect run_command("{command} r two") == damage_report
    expect read_file_bytes("r") == damaged
  })
}

// The damage is in the page of the diagram with no crossings, which none of these asks about.
test "every way of asking reports damage in a page that it doesn't need" with scenarios {
  with_tool(() => {
    _ = run_command("add r", input: "[]")
    _ = run_command("add r two")
    var damaged = bytes_of("r")
    damaged[catalog.head_size + catalog.marker.size + 7] ^= 1
    write_file("r", damaged)
    write_file("long", trefoil.repeat(6000))
    (command, input) = each(
      ("find r", trefoil),
      ("find r", ""),
      ("find r", trefoil.repeat(300)),
      ("find r", "junk"),
      ("find r long", ""),
      ("find r missing", ""),
      ("variants r", trefoil),
      ("variants r", ""),
      ("variants r", trefoil.repeat(300)),
      ("variants r long", ""),
      ("variants r missing", ""),
      ("mirror r", trefoil),
      ("mirror r long", ""),
      ("show r", "2"),
      ("show r 2", ""),
      ("show r 9", ""),
      ("show r{" 2".repeat(300)}", ""),
      ("show --dt r", "2"),
      ("show --dt r 2", ""),
      ("show --dt r{" 2".repeat(300)}", ""),
      ("stats r", ""),
      ("add r", ""),
      ("add r", trefoil),
      ("add r", "O1 U1"),
    )

    expect run_command(command, input: input) == damage_report
    expect read_file_bytes("r") == damaged
  })
}

test "a changed state byte doesn't undo the last add" with scenarios {
  with_tool(() => {
    _ = run_command("add r", input: trefoil)
    _ = run_command("add r", input: "1 -2 3 -4 2 -1 4 -3")
    var damaged = bytes_of("r")
    expect damaged[8] == 0x0f
    damaged[8] = each(0x55, 0x96)
    write_file("r", damaged)
    for command in ["show r 2", "find r", "variants r", "mirror r", "stats r", "add r"] {
      expect run_command(command, input: "1 -1") == damage_report
    }

    expect read_file_bytes("r") == damaged
  })
}

test "show rebuilds diagrams from numbers that are given as operands or as lines" with scenarios {
  with_tool(() => {
    _ = run_command("add r two")
    expect run_command("show r 2 1") == CommandResult { stdout: figure_eight + trefoil }
    expect run_command("show r", input: " 2\r\n1")
      == CommandResult { stdout: figure_eight + trefoil }
    expect run_command("show r 0 1 3") == CommandResult {
      exit_code: 1,
      stdout: "not registered\n" + trefoil + "not registered\n",
      stderr: "knots: 2 numbers not in use; the register has 2 diagrams\n",
    }

    expect run_command("show r", input: "1\nO1\n") == CommandResult {
      exit_code: 2,
      stdout: trefoil,
      stderr: "knots: line 2: expected a register number\n",
    }
  })
}

test "mirror looks up the diagram with over and under exchanged" with scenarios {
  with_tool(() => {
    _ = run_command("add r two")
    expect run_command("mirror r", input: trefoil)
      == CommandResult { stdout: "1\tO1 U2 O3 U1 O2 U3\tsame code\n" }

    (left, right) = ("O1 O2 U2 O3 U1 U3", "U1 U2 O2 U3 O1 O3")
    _ = run_command("add r", input: left)
    expect run_command("mirror r", input: right)
      == CommandResult { stdout: "3\tO1 O2 U2 O3 U1 U3\n" }
    expect run_command("mirror r", input: left) == CommandResult {
      exit_code: 1,
      stdout: "not registered\tO1 O2 U1 O3 U3 U2\n",
      stderr: one_missing,
    }
  })
}

test "the answers go on in order when there are too many to give from the file" with scenarios {
  with_tool(() => {
    _ = run_command("add r two")
    questions = ("O1 U1\n" + trefoil).repeat(1000)
    expect run_command("find r", input: questions + "O1\n") == CommandResult {
      exit_code: 2,
      stdout: "not registered\n1\n".repeat(1000),
      stderr: "knots: line 2001: crossing 1 has to appear once over and once under, "
        + "but has 1 over and 0 under\n",
    }

    expect run_command("find r", input: questions).stderr.starts_with("knots: 1,000 diagrams not")
    expect run_command("show r{" 2 1".repeat(200)}")
      == CommandResult { stdout: (figure_eight + trefoil).repeat(200) }
  })
}

test "stats counts the diagrams, nodes and bits on each shelf" with scenarios {
  with_tool(() => {
    _ = run_command("add r two")
    _ = run_command("add r", input: "O1 O2 U2 O3 U1 U3")
    expect run_command("stats r") == CommandResult {
      stdout: """
        crossings  diagrams  nodes  shape bits  label bits  tail bits
                3         2      3           6           9         18
                4         1      1           2           3         18
              all         3      4           8          12         36
        Keeping the numbers fixed takes 3 more bits.

        """,
    }
  })
}

type Crossings = Int where 0 <= it <= 5

fn as_lines(diagrams: [List<model.Step>]) -> Text {
  diagrams.map(steps => model.text_of(steps) + "\n").join("")
}

test "mirror and show match the model" (sizes: List<Crossings>, seed: u16) with scenarios {
  var rng = random.new(seed), listed = List<List<model.Step>>()
  diagrams = sizes.map(crossings => model.random_of_either_kind(crossings, edit rng))
  added = diagrams + diagrams.filter(_ => rng.chance(0.5)).map(steps => model.mirrored(steps))
  for steps in added { listed.push_unique(model.standard(steps)) }
  listed.sort_by(steps => model.order_of(steps))

  images = diagrams.map(steps => {
    image = model.standard(model.mirrored(steps))
    number = if listed.find(image) is some(index) { "{index + 1}" } else { "not registered" }
    remark = if image == model.standard(steps) { "\tsame code" } else { "" }
    "{number}\t{model.text_of(image)}{remark}\n"
  })

  with_tool(() => {
    numbers = run_command("add r", input: as_lines(added)).stdout
    expect run_command("show r", input: numbers)
      == CommandResult { stdout: as_lines(added.map(steps => model.standard(steps))) }
    expect run_command("show --dt r", input: numbers).stdout
      == added.map(steps => model.dt_text_of(model.standard(steps)) + "\n").join("")

    mirrors = run_command("mirror r", input: as_lines(diagrams))
    expect mirrors.stdout == images.join("")
    expect Int(mirrors.exit_code) == Int(images.any(line => line.starts_with("not")))
  })
}

// Each of these makes an add take another path.
type Starting = one_segment | most_segments | old_format

fn with_register(starting: Starting, scene: fn()) {
  with_tool(() => {
    write_file("kink", "O1 O2 U1 U2\n")
    write_file("all", "O1 O2 U1 U2\n[]\n" + trefoil + figure_eight + five_crossings)
    write_file("more", five_crossings + trefoil)
    match starting {
      :one_segment => _ = run_command("add r", input: "[]")
      :most_segments => for count in 1..=32 {
        _ = run_command("add r", input: List.filled_by(count, i => "O{i} U{i} ").join(""))
      }
      :old_format => write_file("r", samples.old_register())
    }

    scene()
  })
}

const five_crossings = "O1 U2 O3 U4 O5 U1 O2 U3 O4 U5\n"

test "two commands at once act as if one ran after the other" with scenarios {
  with_register(each(Starting.all), () => {
    first = each("add r more", "find r all")
    check_concurrent(first, "add r kink", reads: ["find r all"])
  })
}

const lookups: List<Text> = ["find r", "variants r -", "mirror r", "show r", "show --dt r"]

// What can happen to a register while a lookup waits for its first input.
type Meanwhile = added_to | made | removed | damaged

test "a lookup on a pipe answers as if it had started when its input came" with scenarios {
  (starting, meanwhile) = (each(Starting.all), each(Meanwhile.all))
  with_register(starting, () => {
    if meanwhile is :made { main_host().run_function(() => io.remove("r")) }

    // The last count is too many to answer from the file.
    count = each(0, 1, 300)
    waiting = lookups.map(command => start_command(command))
    _ = tasks.sleep(1m)

    number = run_command("add r", input: five_crossings).stdout
    if meanwhile is :removed { main_host().run_function(() => io.remove("r")) }
    if meanwhile is :damaged { write_file("r", catalog.magic) }
    for at, lookup in waiting {
      input = (if lookups[at].starts_with("show") { number } else { five_crossings }).repeat(count)
      lookup.type_text(input)
      lookup.close_input()

      expected = run_command(lookups[at], input: input)
      expect expected.exit_code == if meanwhile is :added_to | :made { 0 } else { 3 }
      expect lookup.wait_for_exit(1m) == expected.exit_code
      expect (lookup.stdout(), lookup.stderr()) == (expected.stdout, expected.stderr)
    }
  })
}

test "a lookup doesn't wait for a terminal to say that the register is missing" with scenarios {
  with_tool(() => {
    expect start_command(each(lookups), has_terminal: true).wait_for_exit(1m) == 3
    expect start_command(each("show r 1", "find r two")).wait_for_exit(1m) == 3
  })
}

test "two adds at once can make a register" with scenarios {
  with_tool(() => {
    write_file("kink", "O1 U1\n")
    check_concurrent("add r two", "add r kink", reads: ["show r 1 2 3"])
  })
}

// This is less than the 30 s after which a write gives up.
const longest_pause = 10s

// Runs the command, and calls `meanwhile` with its process just before this file operation. Returns
// none if the command ended first.
fn run_with_pause(
  command: Str,
  input: Str = "",
  operation: Int,
  meanwhile: concurrent fn(Int),
) -> CommandResult? {
  (result, paused) = sim.pause_at_file_operation(
    operation,
    longest_pause,
    () => run_command(command, input: input),
    process => meanwhile(process),
  )

  if paused is none { none } else { result }
}

// Runs the command with a pause at each of its file operations in turn, and returns how many there
// were. It ends with a run that has no pause, and that isn't checked.
fn pause_at_each_operation<E>(
  command: Str,
  input: Str = "",
  prepare: fn() fails E,
  meanwhile: concurrent fn(Int),
  check: fn(CommandResult),
) -> Int {
  var count = 0
  loop {
    prepare()
    result = run_with_pause(command, input, count + 1, process => meanwhile(process))
    check(result else return count)
    count += 1
  }
}

const spare_diagram = "O1 O2 O3 O4 U1 U2 U3 U4\n"

test "a merge doesn't overwrite a register that's moved into its place" with scenarios {
  with_register(:most_segments, () => {
    _ = run_command("add spare", input: spare_diagram)

    // By this operation, the add is reading the segments.
    added = run_with_pause("add r kink", operation: 50, meanwhile: _ => {
      main_host().run_function(() => io.rename("spare", "r"))
    })

    expect added?.stdout == "2\n"
    expect run_command("show r 1 2").stdout == spare_diagram + "O1 O2 U1 U2\n"
  })
}

// How a program that ignores the lock can make the link "current" lead to the register "spare".
type Swap = move | relink | overwrite

fn Swap.make(self) {
  match self {
    :move => io.rename("spare", "r")
    :relink => {
      io.remove("current")
      file_details.make_symlink("spare", "current")
    }
    :overwrite => {
      file = io.open_to_write("r")
      file.resize(0)
      file.write_at(0, io.read("spare"))
    }
  }
}

// No rename can be made to depend on what it replaces. `io.update` looks this many file operations
// before its own, which is under a millisecond.
const last_instant = 5

test "an add never discards a register that takes the place of its own" with scenarios {
  (starting, change) = (each(Starting.all), each(Swap.all))
  with_register(starting, () => {
    _ = run_command("add spare", input: spare_diagram)
    (own, spare) = (bytes_of("r"), bytes_of("spare"))
    var discards = 0
    operations = pause_at_each_operation(
      "add current kink",
      prepare: () => main_host().run_function(() => {
        io.save("r", own)
        io.save("spare", spare)
        io.remove("current")
        file_details.make_symlink("r", "current")
      }),
      meanwhile: _ => main_host().run_function(() => change.make()),
      check: _ => {
        // Two programs that write to one file at once can damage it, but that has to be reported.
        shown = run_command("show current 1")
        is_reported = change is :overwrite and shown.stderr == damage_report.stderr
        if shown.stdout != spare_diagram and not is_reported { discards += 1 }
      },
    )

    expect operations >= 20
    expect discards <= if starting is :one_segment { 0 } else { last_instant }
  })
}

// Restores the backup "spare" in the way that README.md gives: it renames it into place, while it
// has the lock of the file that's there.
fn restore() {
  main_host().run_function(() => {
    loop {
      file = io.open_to_write("r")
      file.lock()
      if io.stat("r") is some(named) and named.is_same_file(file.stat()) {
        return io.rename("spare", "r")
      }
    }
  })
}

// Each of these would replace the register's file, apart from the first.
type Rival = append | merge | convert | create | finish

test "a restore comes wholly before or after an add, whatever the add is doing" with scenarios {
  set_time_limit(120s)
  rival = each(Rival.all)
  starting = match rival {
    :merge => Starting.most_segments
    :convert => :old_format
    else => :one_segment
  }

  with_register(starting, () => {
    _ = run_command("add spare", input: spare_diagram)
    if rival is :finish { leave_unsaved_diagrams() }
    (own, spare) = (bytes_of("r"), bytes_of("spare"))
    var orders = Set<Bool>()
    operations = pause_at_each_operation(
      "add r",
      input: trefoil + five_crossings,
      prepare: () => main_host().run_function(() => {
        if rival is :create { io.remove("r") } else { io.save("r", own) }
        io.save("spare", spare)
      }),
      meanwhile: _ => restore(),
      check: added => {
        shown = run_command("show r 1 2 3 4").stdout
        is_after = shown.contains(trefoil)
        expect added.exit_code == 0
        if is_after {
          expect added.stdout == "2\n3\n"
          expect shown == spare_diagram + trefoil + five_crossings + "not registered\n"
        } else {
          expect shown == spare_diagram + "not registered\n".repeat(3)
        }

        orders.add(is_after)
      },
    )

    expect operations >= 20 and orders.size == 2
  })
}

test "whatever fails during an add, the register is the old one or the new one" with scenarios {
  with_register(each(Starting.all), () => check_all_or_nothing("add r more", reads: ["find r all"]))
}

test "a number that find gave after a killed add survives a power cut" with scenarios {
  with_register(:one_segment, () => {
    kill_at_each_operation("add r kink", check: () => {
      is_found = run_command("find r kink").stdout == "2\n"
      scenarios.power_loss()
      _ = run_command("add r", input: trefoil)
      if is_found { expect run_command("show r 2").stdout == "O1 O2 U1 U2\n" }
    })
  })
}

// This is what's left by an add that's killed just after it has replaced the file.
fn leave_unsaved_name() {
  main_host().run_function(() => {
    io.save("new", io.read("r"))
    io.rename("new", "r", durable: false)
  })
}

// This is what's left by one that's killed just after it has written its link.
fn leave_unsaved_diagrams() {
  before = bytes_of("r")
  write_file("copy", before)
  _ = run_command("add copy kink")
  var after = bytes_of("copy")

  head = catalog.Head.decode(before[..catalog.head_size])
  after[catalog.state_start] = catalog.State { ..head.state, is_adding: true }.encoded()
  link = head.last.encoded()
  start = catalog.slot_start(head.state.slot)
  after[start..start + link.size].copy_from(link)
  main_host().run_function(() => io.open_to_write("r").write_at(0, after))
}

fn expect_reported(damaged: [u8]) {
  write_file("r", damaged)
  for command in ["find r", "show r 1", "variants r", "mirror r", "stats r", "add r"] {
    expect run_command(command, input: trefoil) == damage_report
    expect read_file_bytes("r") == damaged
  }
}

test "a number that find gave after a killed add isn't lost with the last byte" with scenarios {
  with_register(:one_segment, () => {
    leave_unsaved_diagrams()
    expect run_command("find r kink") == CommandResult { stdout: "2\n" }

    var file = bytes_of("r")
    if each(false, true) { file.truncate(file.size - 1) } else { file[file.size - 1] ^= 1 }
    expect_reported(file)
  })
}

test "a lookup that can't finish a killed add gives all but that add's numbers" with scenarios {
  unfinished = CommandResult {
    exit_code: 3,
    stderr: "knots: an interrupted add has to be finished first, by `knots add REGISTER /dev/null`\n",
  }

  with_register(:one_segment, () => {
    leave_unsaved_diagrams()
    before = read_file_bytes("r")
    main_host().run_function(() => file_details.chmod("r", 0x124))

    // The second count is too many to answer from the file.
    count = each(1, 300)
    expect run_command("find r", input: ("[]\n" + trefoil).repeat(count)).stdout
      == "1\nnot registered\n".repeat(count)
    expect run_command("show r{" 1 3".repeat(count)}").stdout
      == "[]\nnot registered\n".repeat(count)
    expect run_command("show r{" 2".repeat(count)}") == unfinished
    for command in ["find r", "variants r", "mirror r"] {
      expect run_command(command, input: "O1 O2 U1 U2\n".repeat(count)) == unfinished
    }

    expect read_file_bytes("r") == before

    main_host().run_function(() => file_details.chmod("r", 0x1a4))
    expect run_command("find r kink") == CommandResult { stdout: "2\n" }
  })
}

test "a lookup that finishes a killed add takes turns with another add" with scenarios {
  with_register(:one_segment, () => {
    leave_unsaved_diagrams()
    check_concurrent("find r all", "add r more", reads: ["find r all"])
  })
}

fn add_with_faults() {
  if each(false, true) {
    _ = simulate(() => run_command("add r more"))
  } else {
    add_with_disk_failure()
  }
}

fn add_with_disk_failure() {
  failing = each(0..30)
  changes_before = main_host().edit_disk(disk => {
    disk.failing_changes = [failing]
    disk.changes_tried
  })

  _ = run_command("add r more")
  changes = main_host().edit_disk(disk => {
    disk.failing_changes = []
    disk.changes_tried - changes_before
  })

  if failing == 29 { expect 0 < changes < 30 }  // So no change was left out.
}

fn expect_lasting_numbers() {
  add_with_faults()
  before = run_command("find r all").stdout
  scenarios.power_loss()
  after = run_command("find r all").stdout

  expect before.lines().size == 5 and after.lines().size == 5
  for at, answer in before.lines() {
    expect answer == "not registered" or answer == after.lines()[at]
  }
}

test "whatever fails during an add, a lookup's numbers survive a power cut" with scenarios {
  with_register(each(Starting.all), expect_lasting_numbers)
}

test "a lookup's numbers survive a power cut, even if the add before was killed too"
    with scenarios {
  with_register(:one_segment, () => {
    if each(false, true) { leave_unsaved_name() } else { leave_unsaved_diagrams() }
    expect_lasting_numbers()
  })
}

// The file cut at each length, with a bit flipped in each byte, and with every state byte. The
// first bytes say that it's a register at all, so they're tried in stored.tests.
fn each_damage(file: [u8], visit: fn([u8])) {
  var changed = file.list()
  for at in catalog.magic.size..file.size {
    visit(file[..at])
    for change in 1..if at == catalog.state_start { 256 } else { 2 } {
      changed[at] ^= u8(change)
      visit(changed)
      changed[at] ^= u8(change)
    }
  }
}

fn is_damaged(file: [u8]) -> Bool {
  Stored.of_bytes(file).check_all() catch Damaged {} { return true }
  false
}

// Asks for numbers, perhaps cuts the power, and then tries each damage on a file that's not yet in
// `tried`. Running every command on them all would be slow, so the last stands for those refused.
fn expect_damage_takes_no_number(is_power_cut: Bool, edit tried: Set<List<u8>>) {
  given = run_command("find r all")
  expect given.exit_code <= 1
  if is_power_cut { scenarios.power_loss() }

  file = bytes_of("r")
  if not file.starts_with(catalog.magic) or tried.has(file) { return }

  var refused = List<u8>()
  each_damage(file, damaged => {
    if is_damaged(damaged) {
      refused = damaged.list()
    } else {
      write_file("r", damaged)
      expect run_command("find r all") == given
    }
  })

  expect_reported(refused)
  tried.add(file)
}

// Kills the command before each of its file operations in turn, and then lets it run to its end. It
// starts from the same register each time, and `check` follows every run.
fn kill_at_each_operation<E>(command: Str, prepare: fn() fails E = nothing, check: fn()) {
  file = bytes_of("r")
  operations = pause_at_each_operation(
    command,
    prepare: () => {
      main_host().run_function(() => io.save("r", file))
      prepare()
    },
    meanwhile: process => sim.kill(process),
    check: _ => check(),
  )

  check()
  expect operations >= 10
}

fn nothing() {}

test "wherever an add is stopped, damage takes away no number that's given later" with scenarios {
  set_time_limit(240s)
  with_register(each(Starting.all), () => {
    (is_cut_before, is_cut_after) = each((false, false), (true, false), (false, true))
    var tried = Set<List<u8>>()
    kill_at_each_operation("add r more", check: () => {
      if is_cut_before { scenarios.power_loss() }
      expect_damage_takes_no_number(is_cut_after, edit tried)
    })
  })
}

test "damage takes away no number, even if the command after an add is stopped too" with scenarios {
  set_time_limit(240s)
  with_register(:one_segment, () => {
    (command, is_power_cut) = (each("find r all", "add r more"), each(false, true))
    var tried = Set<List<u8>>()
    kill_at_each_operation(command, leave_unsaved_diagrams, () => {
      expect_damage_takes_no_number(is_power_cut, edit tried)
    })
  })
}

test "damage takes away no number that's given after the disk failed an add" with scenarios {
  set_time_limit(240s)
  with_register(:one_segment, () => {
    add_with_disk_failure()
    var tried = Set<List<u8>>()
    expect_damage_takes_no_number(each(false, true), edit tried)
  })
}

test "a register in the old format keeps its numbers and its statistics" with scenarios {
  with_register(:old_format, () => {
    numbers = CommandResult { stdout: "2\n3\n1\n4\n6\n5\n" }
    expect run_command("find r", input: samples.old_diagrams) == numbers
    expect read_file_bytes("r") == samples.old_register()

    stats = run_command("stats r")
    expect stats.stdout.ends_with(
      "all         6      7          14          17         45\nKeeping the numbers fixed takes 6 more bits.\n"
    )
    expect run_command("add r more").stdout == "7\n2\n"
    expect run_command("find r", input: samples.old_diagrams) == numbers
  })
}

test "code reads signs in every notation, and refuses those that disagree" with scenarios {
  input = """
    U5- O8- U2- O5- U8- O2-
    o1+u2+o3+u1+o2+u3+
    [7-, -8-, 9+, -4+, 8-, -7-, 4+, -9+]
    O1- U2- O3- U1- O2- U3- O4+ U5+ O6+ U4+ O5+ U6+
    O1- O2+ U2+ O3+ U3+ U1-
    U5 O8 U2 O5 U8 O2
    []
    O1+ U2+ O3+ U1- O2+ U3+
    O1+ U2+ O3+ U1+ O2+ U3+

    """

  codes = """
    O1- U2- O3- U1- O2- U3-
    O1+ U2+ O3+ U1+ O2+ U3+
    O1+ U2- O3- U1+ O4+ U3- O2- U4+
    O1+ U2+ O3+ U1+ O2+ U3+ O4- U5- O6- U4- O5- U6-
    O1- O2+ U2+ O3+ U3+ U1-
    O1 U2 O3 U1 O2 U3
    []

    """

  with_tool(() => {
    expect run_command("code", input: input) == CommandResult {
      exit_code: 2,
      stdout: codes,
      stderr: "knots: line 8: crossing 1 has to have the same sign at both of its steps, "
        + "but has + and -\n",
    }
  })
}

const left_trefoil = "O1- U2- O3- U1- O2- U3-\n"
const right_trefoil = "O1+ U2+ O3+ U1+ O2+ U3+\n"
const signed_eight = "O1+ U2+ O3- U4- O2+ U1+ O4- U3-\n"
const granny = "O1+ U2+ O3+ U1+ O2+ U3+ O4+ U5+ O6+ U4+ O5+ U6+\n"
const square = "O1- U2- O3- U1- O2- U3- O4+ U5+ O6+ U4+ O5+ U6+\n"
const two_trefoils = "O1 U2 O3 U1 O2 U3 O4 U5 O6 U4 O5 U6\n"

fn add_first_signed() {
  input = square
    + left_trefoil
    + "1 -2 3 -4 2 -1 4 -3\nO1 U1 O2 U2 O3 U3\n"
    + trefoil
    + granny
    + "U5- O8- U2- O5- U8- O2-\n"
  expect run_command("add r", input: input) == CommandResult {
    stdout: "6\n3\n4\n1\n2\n5\n3\n",
    stderr: "knots: 6 diagrams added, 6 in the register\n",
  }
}

fn with_signed_register(scene: fn()) {
  with_tool(() => {
    add_first_signed()
    expect run_command("add r", input: signed_eight + right_trefoil + left_trefoil)
      == CommandResult {
        stdout: "8\n7\n3\n",
        stderr: "knots: 2 diagrams added, 8 in the register\n",
      }

    scene()
  })
}

test "a partly signed line is refused, and find matches signs exactly" with scenarios {
  with_tool(() => {
    add_first_signed()
    expect run_command("add r", input: "O1+ U1+\nO1+ U2+ O3+ U1 O2+ U3+\n") == CommandResult {
      exit_code: 2,
      stderr: "knots: line 2: either every step has a sign or none does, "
        + "but step 1 has one and step 4 doesn't\n",
    }

    input = "U3- O2- U1- O3- U2- O1-\n"
      + right_trefoil
      + trefoil
      + signed_eight
      + two_trefoils
      + "O1+ U1+\n"
    found = run_command("find r", input: input)
    expect found.exit_code == 1
    expect found.stdout == "3\nnot registered\n2\n" + "not registered\n".repeat(3)
  })
}

test "a mirror image has its signs reversed, and the same code only if they agree" with scenarios {
  images = """
    7\tO1+ U2+ O3+ U1+ O2+ U3+
    3\tO1- U2- O3- U1- O2- U3-
    2\tO1 U2 O3 U1 O2 U3\tsame code
    8\tO1+ U2- O3- U1+ O4+ U3- O2- U4+\tsame code
    6\tO1+ U2+ O3+ U1+ O2+ U3+ O4- U5- O6- U4- O5- U6-\tsame code
    not registered\tO1- U2- O3- U1- O2- U3- O4- U5- O6- U4- O5- U6-

    """

  with_signed_register(() => {
    input = left_trefoil + right_trefoil + trefoil + signed_eight + square + granny
    expect run_command("mirror r", input: input)
      == CommandResult { exit_code: 1, stdout: images, stderr: one_missing }
  })
}

test "variants lists each diagram that's the same when signs are ignored" with scenarios {
  with_signed_register(() => {
    // The second count is too many to answer from the file.
    count = each(1, 100)
    input = trefoil
      + "U5+ O8+ U2+ O5+ U8+ O2+\nO1+ U2- O3+ U1+ O2- U3+\n"
      + signed_eight
      + two_trefoils
      + "O1+ U1+\n"
    listed = run_command("variants r", input: input.repeat(count))
    expect listed.stdout == "2 3 7\n2 3 7\n2 3 7\n4 8\n5 6\nnot registered\n".repeat(count)
    expect listed.exit_code == 1 and listed.stderr.starts_with("knots: {count} diagram")
  })
}

test "variants ends as find does, and is in the help" with scenarios {
  with_signed_register(() => {
    expect run_command("variants r two") == CommandResult { stdout: "4 8\n2 3 7\n" }
    expect run_command("variants r -", input: "# none\n[]")
      == CommandResult { exit_code: 1, stdout: "not registered\n", stderr: one_missing }

    refused = trefoil + "O1+ U1-\n" + trefoil
    expect run_command("variants r", input: refused)
      == CommandResult { ..run_command("find r", input: refused), exit_code: 2, stdout: "2 3 7\n" }
    expect run_command("--help").stdout.contains("variants")
  })
}

test "show gives the signs back" with scenarios {
  codes = """
    O1 U1 O2 U2 O3 U3
    O1 U2 O3 U1 O2 U3
    O1- U2- O3- U1- O2- U3-
    O1 U2 O3 U1 O4 U3 O2 U4
    O1+ U2+ O3+ U1+ O2+ U3+ O4+ U5+ O6+ U4+ O5+ U6+
    O1+ U2+ O3+ U1+ O2+ U3+ O4- U5- O6- U4- O5- U6-
    O1+ U2+ O3+ U1+ O2+ U3+
    O1+ U2- O3- U1+ O4+ U3- O2- U4+
    not registered

    """

  with_signed_register(() => {
    shown = run_command("show r 1 2 3 4 5 6 7 8 9")
    expect shown.exit_code == 1 and shown.stdout == codes
  })
}

test "every kind of register takes signed diagrams, and keeps its numbers" with scenarios {
  (starting, size) = each((Starting.one_segment, 1), (:most_segments, 32), (:old_format, 6))
  with_register(starting, () => {
    all = List.filled_by(size, i => "{i + 1}\n").join("")
    before = run_command("show r", input: all).stdout
    numbers = run_command("add r", input: left_trefoil + right_trefoil).stdout
    expect numbers == "{size + 2}\n{size + 1}\n"
    expect run_command("show r", input: all + numbers).stdout
      == before + left_trefoil + right_trefoil
  })
}

test "stats counts both kinds in one row, and then says how many are signed" with scenarios {
  with_tool(() => {
    _ = run_command("add r two")
    _ = run_command("add r", input: left_trefoil)
    expect run_command("stats r").stdout.ends_with("more bits.\n1 diagram is signed.\n")

    // The signed trefoils share a path of five steps, and their signs are a sixth.
    _ = run_command("add r", input: right_trefoil)
    expect run_command("stats r") == CommandResult {
      stdout: """
        crossings  diagrams  nodes  shape bits  label bits  tail bits
                3         3      8          16          24         12
                4         1      1           2           3         18
              all         4      9          18          27         30
        Keeping the numbers fixed takes 8 more bits.
        2 diagrams are signed.

        """,
    }
  })
}

fn with_ten_diagrams(scene: fn()) {
  first = """
    1 -2 3 -4 2 -1 4 -3
    U5 O8 U2 O5 U8 O2
    O1 O2 U4 U5 O7 O8 U2 U3 O5 O6 U8 U1 O3 O4 U6 U7
    []
    U7 O7
    O1 U2 O3 U4 O5 U1 O2 U3 O4 U5
    """

  second = """
    O1 U2 O3 U4 O5 U6 O4 U5 O6 U1 O2 U3
    O1 U2 O3 O4 U5 O6 U4 O5 U6 U1 O2 U3
    O1 O2 U2 U1
    O1 U2 O3 U4 O5 U6 O10 U11 O2 U5 U7 O8 U9 U3 O4 O9 O11 U1 O6 O7 U8 U10
    """

  with_tool(() => {
    expect run_command("add r", input: first).stdout == "4\n3\n6\n1\n2\n5\n"
    expect run_command("add r", input: second).stdout == "9\n8\n7\n10\n"
    scene()
  })
}

test "show --dt reads each DT code off the standard code" with scenarios {
  codes = """
    [4, 6, 2]
    [4, 6, 8, 2]
    [6, 8, 10, 2, 4]
    [12, -14, 16, -2, 4, -6, 8, -10]
    [12, 16, 14, -20, 4, 22, 18, 8, 10, -6, -2]
    [4, 6, 2, 10, 12, 8]
    [10, -6, -2, -4, 12, 8]
    [4, -2]
    [4, 6, 2]

    """

  with_ten_diagrams(() => {
    // The second count is too many to answer from the file.
    count = each(1, 40)
    expect run_command("show --dt r{" 3 4 5 6 10 9 8 7 3".repeat(count)}")
      == CommandResult { stdout: codes.repeat(count) }
    expect run_command("show r 3 7 1") == CommandResult { stdout: trefoil + "O1 O2 U2 U1\n[]\n" }
  })
}

test "show --dt ends as show does" with scenarios {
  with_ten_diagrams(() => {
    expect run_command("show --dt r", input: "2\n11\n1\n0\n3\n2\n") == CommandResult {
      exit_code: 1,
      stdout: "[2]\nnot registered\n[]\nnot registered\n[4, 6, 2]\n[2]\n",
      stderr: "knots: 2 numbers not in use; the register has 10 diagrams\n",
    }

    expect run_command("show --dt r", input: "4\nx\n3\n") == CommandResult {
      exit_code: 2,
      stdout: "[4, 6, 8, 2]\n",
      stderr: "knots: line 2: expected a register number\n",
    }

    expect run_command("show --dt x 1")
      == CommandResult { exit_code: 3, stderr: "knots: \"x\": no such file or folder\n" }
  })
}

test "a diagram with no DT code gets a line that says so, and the rest go on" with scenarios {
  why = "with no DT code; that needs one odd step and one even step at every crossing\n"
  with_tool(() => {
    _ = run_command("add r", input: "O1 O2 U1 U2\n" + left_trefoil)
    expect run_command("show --dt r 1 2") == CommandResult {
      exit_code: 1,
      stdout: "no DT code\n[4, 6, 2]\t---\n",
      stderr: "knots: 1 diagram {why}",
    }

    count = each(2, 200)
    expect run_command("show --dt r", input: "1\n3\n1\n2\n".repeat(count)) == CommandResult {
      exit_code: 1,
      stdout: "no DT code\nnot registered\nno DT code\n[4, 6, 2]\t---\n".repeat(count),
      stderr: "knots: {count} numbers not in use; the register has 2 diagrams\n"
        + "knots: {2 * count} diagrams {why}",
    }
  })
}

test "show --dt follows a signed diagram's code with its signs" with scenarios {
  input = """
    O1+ U2+ O3+ U1+ O2+ U3+ O4+ U5+ O6+ U4+ O5+ U6+
    O1+ U2+ O3+ U1+ O2+ U3+ O4- U5- O6- U4- O5- U6-
    U5- O8- U2- O5- U8- O2-
    O1 U2 O3 U1 O2 U3
    O1+ U2+ O3- U4- O2+ U1+ O4- U3-
    O1+ O2- U2- U1+
    O1+ O2+ U1+ U2+
    []
    [7-, -7-]
    """

  codes = """
    [4, 6, 2, 10, 12, 8]\t++++++
    [4, 6, 2, 10, 12, 8]\t+++---
    [4, 6, 2]\t---
    [4, 6, 2]
    [4, 6, 8, 2]\t+-+-
    [4, -2]\t+-
    [2]\t-
    []

    """

  with_tool(() => {
    expect run_command("add r", input: input).stdout == "8\n9\n6\n5\n7\n4\n3\n1\n2\n"
    expect run_command("show --dt r 8 9 6 5 7 4 2 1") == CommandResult { stdout: codes }

    shown = run_command("show --dt r", input: "9\n3\n10\n6\n")
    expect shown.exit_code == 1
    expect shown.stdout
      == "[4, 6, 2, 10, 12, 8]\t+++---\nno DT code\nnot registered\n[4, 6, 2]\t---\n"
  })
}

test "--dt is in the help, and only show takes it" with scenarios {
  with_tool(() => {
    expect run_command("--help").stdout.contains("--dt")
    expect run_command("show --help").stdout.contains("--dt")
    for command in ["code", "add r", "find r", "variants r", "mirror r", "stats r"] {
      refused = run_command("{command} --dt", input: trefoil)
      expect refused.exit_code == 2 and refused.stdout == "" and refused.stderr.contains("--dt")
    }
  })
}

test "code takes any label that fits in 64 bits, however it's spaced or padded" with scenarios {
  input = """
    O0\tU007 O18446744073709551615 U0 O7 U0018446744073709551615
    1--1-
    [+1, -2, +2, -1]
    O1 O33 U1 U33
     [ ]{" "}
    O18446744073709551616 U18446744073709551616
    O1 U1

    """

  with_tool(() => {
    coded = run_command("code", input: input)
    expect coded.stdout == "O1 U2 O3 U1 O2 U3\nO1- U1-\nO1 U1 O2 U2\nO1 O2 U1 U2\n[]\n"
    expect coded.exit_code == 2 and coded.stderr.starts_with("knots: line 6: ")
  })
}

// The two largest diagrams first differ where one has U2 and the other has U10.
fn with_mixed_sizes(scene: fn()) {
  overs = "O1 O2 O3 O4 O5 O6 O7 O8 O9 O10 O11"
  earlier = "{overs} U2 U10 U3 U4 U5 U6 U7 U8 U9 U11 U1\n"
  later = "{overs} U10 U2 U3 U4 U5 U6 U7 U8 U9 U11 U1\n"
  with_tool(() => {
    write_file("first", later + earlier + "O1 O2 U2 O3 U1 U3\nU5 O8 U2 O5 U8 O2\n1 -2 3 -1 2 -3\n")
    expect run_command("add r first") == CommandResult {
      stdout: "4\n3\n1\n2\n2\n",
      stderr: "knots: 4 diagrams added, 4 in the register\n",
    }

    expect run_command("add r -", input: "1 -2 3 -4 2 -1 4 -3\n[]\n" + earlier) == CommandResult {
      stdout: "6\n5\n3\n",
      stderr: "knots: 2 diagrams added, 6 in the register\n",
    }

    scene()
  })
}

test "stats has a row for the diagram with no crossings, and sorts rows by size" with scenarios {
  with_mixed_sizes(() => {
    expect run_command("stats r") == CommandResult {
      stdout: """
        crossings  diagrams  nodes  shape bits  label bits  tail bits
                0         1      1           2           1          0
                3         2      3           6           9         18
                4         1      1           2           3         18
               11         2     13          26          65         90
              all         6     18          36          78        126
        Keeping the numbers fixed takes 6 more bits.

        """,
    }
  })
}

test "mirror says same code even of a diagram that isn't registered" with scenarios {
  with_mixed_sizes(() => {
    write_file("asked", "U1 U2 O2 U3 O1 O3\nO1 O2 U2 O3 U1 U3\nU4 O4\n")
    expect run_command("mirror r asked") == CommandResult {
      exit_code: 1,
      stdout: "1\tO1 O2 U2 O3 U1 U3\nnot registered\tO1 O2 U1 O3 U3 U2\n"
        + "not registered\tO1 U1\tsame code\n",
      stderr: "knots: 2 diagrams not registered; the same knot may be there as another diagram\n",
    }
  })
}

test "find refuses 1-1, since a minus straight after a label is its sign" with scenarios {
  with_mixed_sizes(() => {
    found = run_command("find r", input: trefoil + "1-1\n[]\n")
    expect found.stdout == "2\n"
    expect found.exit_code == 2 and found.stderr.starts_with("knots: line 2: ")
  })
}

test "an empty file isn't a register, and one with just the magic bytes is damaged" with scenarios {
  with_tool(() => {
    write_file("empty", "")
    expect run_command("add empty", input: "O1 U1\n") == not_a_register_report

    write_file("cut", "KNOTREG2")
    expect run_command("variants cut", input: "O1 U1\n") == damage_report
  })
}
