// Helpers that interrupt a command, or do something else in the middle of it.
import io
import sim
import server/scenarios { CommandResult, main_host, run_command, write_file }
import ../catalog
import ./scenes { bytes_of }

// This is less than the 30 s after which a write gives up.
const longest_pause = 10s

// Runs the command, and calls `meanwhile` with its process just before this file operation. Returns
// none if the command ended first.
pub fn run_with_pause(
  command: Str,
  input: Str = "",
  operation: Int,
  meanwhile: concurrent fn(Int),
) -> CommandResult? {
  (result, paused) = sim.pause_at_file_operation(
    operation,
    longest_pause,
    () => run_command(command, input: input),
    process => meanwhile(process),
  )

  if paused is none { none } else { result }
}

// Runs the command with a pause at each of its file operations in turn, and returns how many there
// were. It ends with a run that has no pause, and that isn't checked.
pub fn pause_at_each_operation<E>(
  command: Str,
  input: Str = "",
  prepare: fn() fails E,
  meanwhile: concurrent fn(Int),
  check: fn(CommandResult),
) -> Int {
  var count = 0
  loop {
    prepare()
    result = run_with_pause(command, input, count + 1, process => meanwhile(process))
    check(result else return count)
    count += 1
  }
}

// Kills the command before each of its file operations in turn, and then lets it run to its end. It
// starts from the same register each time, and `check` follows every run.
pub fn kill_at_each_operation<E>(command: Str, prepare: fn() fails E, check: fn()) {
  file = bytes_of("r")
  operations = pause_at_each_operation(
    command,
    prepare: () => {
      main_host().run_function(() => io.save("r", file))
      prepare()
    },
    meanwhile: process => sim.kill(process),
    check: _ => check(),
  )

  check()
  expect operations >= 10
}

// This is what's left by an add that's interrupted just after it has replaced the file.
pub fn leave_unsaved_name() {
  main_host().run_function(() => {
    io.save("new", io.read("r"))
    io.rename("new", "r", durable: false)
  })
}

// This is what's left by one that's interrupted just after it has written its link, and before a
// sync.
pub fn leave_linked() {
  before = bytes_of("r")
  write_file("copy", before)
  _ = run_command("add copy kink")
  var after = bytes_of("copy")

  head = catalog.Head.decode(before[..catalog.head_size])
  after[catalog.state_start] = catalog.State { ..head.state, is_adding: true }.encoded()
  link = head.last.encoded()
  start = catalog.slot_start(head.state.slot)
  after[start..start + link.size].copy_from(link)
  main_host().run_function(() => io.open_to_write("r").write_at(0, after))
}
