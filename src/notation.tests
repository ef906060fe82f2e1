test "each way of writing the trefoil gives the same diagram" {
  line = each(
    "o1u2o3u1o2u3",
    "1 -2 3 -1 2 -3",
    "  [+1, -2, +3, -1, +2, -3]\r",
    "O0\tU007 O18446744073709551615 U0 O7 U0018446744073709551615",
  )

  expect read_diagram(line).passages == read_diagram("O1 U2 O3 U1 O2 U3").passages
}

test "each way of writing signs gives the same diagram" {
  line =
    each("o1-u1-o2+u2+", "[7-, -7-, 8+, -8+]", "+1-\t-1- +2+ -2+\r", "1--1-2+-2+", "[1--1-+2+-2+]")
  expect read_diagram(line).passages == read_diagram("O1- U1- O2+ U2+").passages
  expect read_diagram(line).passages.map(passage => passage.sign) == [:minus, :minus, :plus, :plus]
}

test "empty brackets are the diagram with no crossings" {
  expect read_diagram(each("[]", " [ ] ")).passages.is_empty()
  expect read_diagram(each("", " ", ",")) fails :no_steps
}

test "a refusal says what's wrong, and where" {
  expect read_diagram("O1 X1") fails :not_a_step(4)
  expect read_diagram("O1 U") fails :not_a_step(4)
  expect read_diagram("O 1 U 1") fails :not_a_step(1)
  expect read_diagram("[O1 U1") fails :not_a_step(1)
  expect read_diagram("O1 U1]") fails :not_a_step(6)
  expect read_diagram("[1 -1] [2 -2]") fails :not_a_step(6)
  expect read_diagram("1.5 -1.5") fails :not_a_step(2)
  expect read_diagram("O1+ U1") fails :partly_signed(1, 2)
  expect read_diagram("O1 U1 O2- U2-") fails :partly_signed(3, 1)
  expect read_diagram("1-1") fails :partly_signed(1, 2)
  expect read_diagram("O1+ U1+ O2- U2+") fails :signs_disagree(2)
  expect read_diagram("O1++ U1++") fails :not_a_step(4)
  expect read_diagram("O1 + U1 +") fails :not_a_step(4)
  expect read_diagram("1-1-") fails :unpaired(1, 2, 0)
  expect read_diagram("O0 U18446744073709551616") fails :label_too_large(4)
  expect read_diagram("O1 U1 O2") fails :unpaired(2, 1, 0)
  expect read_diagram("U7 U7") fails :unpaired(7, 0, 2)
  expect read_diagram("O1 U1 O1 U1") fails :unpaired(1, 2, 2)
}

test "steps read back as they were written" (visits: List<Visit>, uses_letters: Bool) {
  (over, under) = if uses_letters { ("O", "U") } else { ("", "-") }
  steps = visits.map(visit => {
    "{if visit.is_over { over } else { under }}{visit.crossing}{["", "+", "-"][Int(visit.sign)]}"
  })

  expect read_visits("[{steps.join(" ")}]") == visits
}

test "a damaged line is read or refused, and never panics" (position: u8, byte: u8) {
  var line = copy each(" [O1, u22 -1 +22] ", "[O1+,u22- -1++22-]").bytes
  line[Int(position) % line.size] = byte
  _ = read_diagram(line) catch _ { return }
}
