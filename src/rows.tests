test "just the selected lanes are stored, in order" (drawn: u64, start: u8) {
  mask = each(drawn, ~drawn, drawn *% 0x9e37_79b9_7f4a_7c15)
  var expected = List.filled(start, u8(0))
  for k in 0..64 {
    if has_bit(mask, k) { expected.push(u8(100 + k)) }
  }

  var stored = List.filled(Size(start) + 64, u8(0))
  end = put_selected(lanes_of(k => u8(100 + k)), mask, edit stored, start)
  expect stored[..end] == expected
}
