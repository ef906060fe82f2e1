// With only three labels, generated visits often share a crossing.
type Label = u8 where it < 3

test "a code is accepted just when each crossing is once over and once under" (
  written: List<(Label, Bool)>,
  has_large_labels: Bool,
) {
  base = if has_large_labels { u64.max_value() - 2 } else { u64(0) }
  visits = written.map(((label, is_over)) => Visit { crossing: base + label, is_over })
  is_valid = written.all(((label, _)) => {
    written.count(other => other == (label, true)) == 1
      and written.count(other => other == (label, false)) == 1
  })

  if is_valid {
    expect Diagram.of(visits).passages.size == visits.size
  } else {
    expect Diagram.of(visits) fails Unpaired { .. }
  }
}

test "each passage leads to the other one through its crossing" {
  other = each(u64(2), 259, 260, u64.max_value())
  diagram = Diagram.of([
    Visit { crossing: 0, is_over: true },
    Visit { crossing: other, is_over: false },
    Visit { crossing: other, is_over: true },
    Visit { crossing: 0, is_over: false },
  ])

  expect diagram.passages.map(passage => passage.partner) == [3, 2, 1, 0]
  expect diagram.passages.map(passage => passage.is_over) == [true, false, true, false]
  expect diagram.mirrored().passages.map(passage => passage.is_over) == [false, true, false, true]
}

test "a paired code is accepted just when it has no signs, or one for each crossing" {
  signs = List.filled_by(4, _ => each(Sign.all))
  other = each(u64(1), u64.max_value())
  visits = List.filled_by(4, at => Visit {
    crossing: if at % 2 == 0 { 0 } else { other },
    is_over: at < 2,
    sign: signs[at],
  })

  if signs.count(sign => sign == :unsigned) is 1..=3 {
    expect Diagram.of(visits) fails PartlySigned { .. }
  } else if signs[..2] != signs[2..] {
    expect Diagram.of(visits) fails SignsDisagree { .. }
  } else {
    expect Diagram.of(visits).passages.map(passage => passage.sign) == signs
  }
}

test "a mirror image has every sign reversed" {
  (sign, reversed) = each((Sign.plus, Sign.minus), (:minus, :plus), (:unsigned, :unsigned))
  kink = Diagram.of([true, false].map(is_over => Visit { crossing: 1, is_over, sign }))
  expect kink.mirrored().passages.map(passage => passage.sign) == [reversed, reversed]
}
