// Each operation is compared with the same one on a list of Bools.
import random

fn plain(words: [u64], size: Size) -> List<Bool> {
  List.filled_by(size, i => (words[i / 64] >> (63 - i % 64)) & 1 == 1)
}

fn low_ones(width: Width) -> u64 { u64.max_value() >> (64 - width) }

fn random_words(seed: u16) -> List<u64> {
  var rng = random.new(seed)
  List.filled_by(8, _ => rng.next())
}

test "fields read back as they were pushed" (fields: List<(u64, Width)>) {
  var bits = Bits.new(), at = 0
  for (value, width) in fields { bits.push(value & low_ones(width), width) }
  for (value, width) in fields {
    expect field(bits.words, at, width) == value & low_ones(width)
    at += width
  }

  expect bits.size == at
}

test "set_field changes just the bits asked for" (seed: u16, at: u8, value: u64, width: Width) {
  before = random_words(seed)
  var after = copy before
  set_field(edit after, at, width, value & low_ones(width))
  expect plain(after, 512)
    == plain(before, at)
      + plain([value], 64)[64 - width..].list()
      + plain(before, 512)[at + width..].list()
}

test "saved words have to fit their size" {
  expect Bits.of([u64(1) << 63], each(1, 64)) is not none
  expect Bits.of([u64(1) << 63], each(0, 65)) is none
  expect Bits.of([u64(1) << 62], 1) is none
}
