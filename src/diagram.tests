// With only three labels, generated visits often share a crossing.
type Label = u8 where it < 3

test "a code is accepted just when each crossing is once over and once under" (
  written: List<(Label, Bool)>,
  has_large_labels: Bool,
) {
  base = if has_large_labels { u64.max_value() - 2 } else { u64(0) }
  visits = written.map(((label, is_over)) => Visit { crossing: base + label, is_over })
  is_valid = written.all(((label, _)) => {
    written.count(other => other == (label, true)) == 1
      and written.count(other => other == (label, false)) == 1
  })

  if is_valid {
    expect Diagram.of(visits).passages.size == visits.size
  } else {
    expect Diagram.of(visits) fails Unpaired { .. }
  }
}

test "each passage leads to the other one through its crossing" {
  other = each(u64(2), 259, 260, u64.max_value())
  diagram = Diagram.of([
    Visit { crossing: 0, is_over: true },
    Visit { crossing: other, is_over: false },
    Visit { crossing: other, is_over: true },
    Visit { crossing: 0, is_over: false },
  ])

  expect diagram.passages.map(passage => passage.partner) == [3, 2, 1, 0]
  expect diagram.passages.map(passage => passage.is_over) == [true, false, true, false]
  expect diagram.mirrored().passages.map(passage => passage.is_over) == [false, true, false, true]
}
