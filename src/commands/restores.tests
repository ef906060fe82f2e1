// Another register takes the place of the one that an add is working on.
import file_details
import io
import server/scenarios { main_host, run_command }
import ./pausing { leave_linked, pause_at_each_operation, run_with_pause }
import ./scenes { Starting, bytes_of, damage_report, five_crossings, trefoil, with_register }

const spare_diagram = "O1 O2 O3 O4 U1 U2 U3 U4\n"

test "a merge doesn't overwrite a register that's moved into its place" with scenarios {
  with_register(:most_segments, () => {
    _ = run_command("add spare", input: spare_diagram)

    // By this operation, the add is reading the segments.
    added = run_with_pause("add r kink", operation: 50, meanwhile: _ => {
      main_host().run_function(() => io.rename("spare", "r"))
    })

    expect added?.stdout == "2\n"
    expect run_command("show r 1 2").stdout == spare_diagram + "O1 O2 U1 U2\n"
  })
}

// How a program that ignores the lock can make the link "current" lead to the register "spare".
type Swap = move | relink | overwrite

fn Swap.make(self) {
  match self {
    :move => io.rename("spare", "r")
    :relink => {
      io.remove("current")
      file_details.make_symlink("spare", "current")
    }
    :overwrite => {
      file = io.open_to_write("r")
      file.resize(0)
      file.write_at(0, io.read("spare"))
    }
  }
}

// No rename can be made to depend on what it replaces. `io.update` looks this many file operations
// before its own, which is under a millisecond.
const last_instant = 5

test "an add never discards a register that takes the place of its own" with scenarios {
  (starting, change) = (each(Starting.all), each(Swap.all))
  with_register(starting, () => {
    _ = run_command("add spare", input: spare_diagram)
    (own, spare) = (bytes_of("r"), bytes_of("spare"))
    var discards = 0
    operations = pause_at_each_operation(
      "add current kink",
      prepare: () => main_host().run_function(() => {
        io.save("r", own)
        io.save("spare", spare)
        io.remove("current")
        file_details.make_symlink("r", "current")
      }),
      meanwhile: _ => main_host().run_function(() => change.make()),
      check: _ => {
        // Two programs that write to one file at once can damage it, but that has to be reported.
        shown = run_command("show current 1")
        is_reported = change is :overwrite and shown.stderr == damage_report.stderr
        if shown.stdout != spare_diagram and not is_reported { discards += 1 }
      },
    )

    expect operations >= 20
    expect discards <= if starting is :one_segment { 0 } else { last_instant }
  })
}

// Restores the backup "spare" in the way that README.md gives: it renames it into place, while it
// has the lock of the file that's there.
fn restore() {
  main_host().run_function(() => {
    loop {
      file = io.open_to_write("r")
      file.lock()
      if io.stat("r") is some(named) and named.is_same_file(file.stat()) {
        return io.rename("spare", "r")
      }
    }
  })
}

// Each of these would replace the register's file, apart from the first.
type Rival = append | merge | convert | create | finish

test "a restore comes wholly before or after an add, whatever the add is doing" with scenarios {
  set_time_limit(120s)
  rival = each(Rival.all)
  starting = match rival {
    :merge => Starting.most_segments
    :convert => :old_format
    else => :one_segment
  }

  with_register(starting, () => {
    _ = run_command("add spare", input: spare_diagram)
    if rival is :finish { leave_linked() }
    (own, spare) = (bytes_of("r"), bytes_of("spare"))
    var orders = Set<Bool>()
    operations = pause_at_each_operation(
      "add r",
      input: trefoil + five_crossings,
      prepare: () => main_host().run_function(() => {
        if rival is :create { io.remove("r") } else { io.save("r", own) }
        io.save("spare", spare)
      }),
      meanwhile: _ => restore(),
      check: added => {
        shown = run_command("show r 1 2 3 4").stdout
        is_after = shown.contains(trefoil)
        expect added.exit_code == 0
        if is_after {
          expect added.stdout == "2\n3\n"
          expect shown == spare_diagram + trefoil + five_crossings + "not registered\n"
        } else {
          expect shown == spare_diagram + "not registered\n".repeat(3)
        }

        orders.add(is_after)
      },
    )

    expect operations >= 20 and orders.size == 2
  })
}
