// Commands that run at the same time, or that are joined by a pipe.
import io
import tasks
import server/scenarios { check_concurrent, main_host, run_command, start_command, write_file }
import ../catalog
import ./pausing { leave_linked }
import ./scenes { Starting, five_crossings, with_register, with_tool }

test "two commands at once act as if one ran after the other" with scenarios {
  with_register(each(Starting.all), () => {
    first = each("add r more", "find r all")
    check_concurrent(first, "add r kink", reads: ["find r all"])
  })
}

test "two adds at once can make a register" with scenarios {
  with_tool(() => {
    write_file("kink", "O1 U1\n")
    check_concurrent("add r two", "add r kink", reads: ["show r 1 2 3"])
  })
}

test "a lookup that finishes an interrupted add takes turns with another add" with scenarios {
  with_register(:one_segment, () => {
    leave_linked()
    check_concurrent("find r all", "add r more", reads: ["find r all"])
  })
}

const lookups: List<Text> = ["find r", "variants r -", "mirror r", "show r", "show --dt r"]

// What can happen to a register while a lookup waits for its first input.
type Meanwhile = added_to | made | removed | damaged

test "a lookup on a pipe answers as if it had started when its input came" with scenarios {
  (starting, meanwhile) = (each(Starting.all), each(Meanwhile.all))
  with_register(starting, () => {
    if meanwhile is :made { main_host().run_function(() => io.remove("r")) }

    // The last count is too many to answer from the file.
    count = each(0, 1, 300)
    waiting = lookups.map(command => start_command(command))
    _ = tasks.sleep(1m)

    number = run_command("add r", input: five_crossings).stdout
    if meanwhile is :removed { main_host().run_function(() => io.remove("r")) }
    if meanwhile is :damaged { write_file("r", catalog.magic) }
    for at, lookup in waiting {
      input = (if lookups[at].starts_with("show") { number } else { five_crossings }).repeat(count)
      lookup.type_text(input)
      lookup.close_input()

      expected = run_command(lookups[at], input: input)
      expect expected.exit_code == if meanwhile is :added_to | :made { 0 } else { 3 }
      expect lookup.wait_for_exit(1m) == expected.exit_code
      expect (lookup.stdout(), lookup.stderr()) == (expected.stdout, expected.stderr)
    }
  })
}

test "a lookup doesn't wait for a terminal to say that the register is missing" with scenarios {
  with_tool(() => {
    expect start_command(each(lookups), has_terminal: true).wait_for_exit(1m) == 3
    expect start_command(each("show r 1", "find r two")).wait_for_exit(1m) == 3
  })
}
