// Each operation is compared with the same one on a list of Bools.
import random

fn plain(words: [u64], size: Size) -> List<Bool> {
  List.filled_by(size, i => (words[i / 64] >> (63 - i % 64)) & 1 == 1)
}

fn random_words(seed: u16) -> List<u64> {
  var rng = random.new(seed)
  List.filled_by(8, _ => rng.next())
}

test "fields read back as they were pushed" (fields: List<(u64, Width)>) {
  var bits = Bits.new(), at = 0
  for (value, width) in fields { bits.push(value & low_ones(width), width) }
  for (value, width) in fields {
    expect field(bits.words, at, width) == value & low_ones(width)
    at += width
  }

  expect bits.size == at
}

test "runs are written and measured" (runs: List<(Bool, u8)>, position: u16) {
  var bits = Bits.new(), expected = List<Bool>()
  for (bit, count) in runs {
    bits.push_run(bit, count)
    expected.grow_by(count, bit)
  }

  expect plain(bits.words, bits.size) == expected
  at = Int(position) % (bits.size + 1)
  for bit in [false, true] {
    expect bits.run_length(at, bit) == (expected[at..].find(not bit) else bits.size - at)
  }
}

test "extend and overwrite copy just the bits asked for" (seed: u16, from: u8, to: u8, count: u8) {
  source = random_words(seed)
  before = random_words(seed +% 1)
  copied = plain(source, 512)[from..Int(from) + count].list()

  var bits = Bits.new()
  bits.extend(before, 0, to)
  bits.extend(source, from, count)
  expect plain(bits.words, bits.size) == plain(before, to) + copied

  var target = copy before
  overwrite(edit target, to, source, from, count)
  expect plain(target, 512)
    == plain(before, to) + copied + plain(before, 512)[Int(to) + count..].list()
}

test "common_length stops at the first difference" (seed: u16, at: u8, count: u8, flipped: u8) {
  original = random_words(seed)
  var shifted = List.filled(8, u64(0))
  overwrite(edit shifted, at, original, 0, 256)
  position = Int(at) + flipped
  shifted[position / 64] ^= u64(1) << (63 - position % 64)
  expect common_length(original, 0, shifted, at, count) == min(count, flipped)
}

test "saved words have to fit their size" {
  expect Bits.of([u64(1) << 63], each(1, 64)) is not none
  expect Bits.of([u64(1) << 63], each(0, 65)) is none
  expect Bits.of([u64(1) << 62], 1) is none
}
