part of keys

pub spec fn words_of(key: [Row]) -> [u64] {
  opaque

  claim result.size == 8 * key.size
  claim every i in 0..result.size { result[i] == key[i / 8][i % 8] }

  range_list(0, 8 * key.size).map(i => word_in(key, i))
}

spec fn word_in(key: [Row], at: Int) -> u64 {
  if 0 <= at < 8 * key.size { key[at / 8][at % 8] } else { 0 }
}

proof fn same_words_same_rows(a: [Row], b: [Row]) {
  require words_of(a) == words_of(b)
  claim a == b

  prove every i in 0..a.size {
    every k in 0..8 { a[i][k] == b[i][k] }
  } by {
    prove words_of(a)[8 * i + k] == words_of(b)[8 * i + k]
  }
}

// The words have the first `count` steps, and then zeros.
spec fn has_steps(words: [u64], steps: [Int], count: Int, width: Int) -> Bool {
  0 <= count <= steps.size
    and (every k in 0..count { field_at(words, k * width, width) == steps[k] })
    and every i in count * width..64 * words.size { not bit_at(words, i) }
}

proof fn one_more_step(before: [u64], after: [u64], steps: [Int], at: Int, width: Int) {
  require has_steps(before, steps, at, width), at < steps.size, 1 <= width <= 64
  require after.size == before.size, at * width + width <= 64 * before.size
  require 0 <= steps[at] < 1 << 63, u64(steps[at]).bit_width() <= width
  require every i in 0..64 * after.size {
    bit_at(after, i)
      == if at * width <= i < at * width + width {
        has_bit(u64(steps[at]), at * width + width - 1 - i)
      } else {
        bit_at(before, i)
      }
  }

  claim has_steps(after, steps, at + 1, width)

  prove every k in 0..at { field_at(after, k * width, width) == steps[k] } by {
    bits.same_field(before, after, k * width, width)
  }

  bits.high_bits_are_clear(u64(steps[at]), width)
  bits.same_bits(field_at(after, at * width, width), u64(steps[at]))
}

proof fn one_more_sign(before: [u64], after: [u64], steps: [Int], signs: [Bool], at: Int) {
  spec (kept, width) = (steps.size - 1, width_for(steps.size))

  require 0 <= at < signs.size, steps.size > 0, is_key(before, steps, signs[..at])
  require after.size == before.size, kept * width + at < 64 * before.size
  require every i in 0..64 * after.size {
    bit_at(after, i) == if i == kept * width + at { signs[at] } else { bit_at(before, i) }
  }

  claim is_key(after, steps, signs[..at + 1])

  prove every k in 0..kept { field_at(after, k * width, width) == steps[k] } by {
    bits.same_field(before, after, k * width, width)
  }
}

proof fn rows_have_bits(key: [Row], at: Int) {
  require 0 <= at < row_bits * key.size
  claim bit_at(words_of(key), at) == bit_at(key[at / row_bits], at % row_bits)
}

proof fn padding_keeps_key(words: [u64], padded: [u64], steps: [Int], signs: [Bool]) {
  require is_key(words, steps, signs), padded.size >= words.size
  require every k in 0..padded.size { padded[k] == bits.word_at(words, k) }
  claim is_key(padded, steps, signs)
}

proof fn same_fields_same_bits(a: [u64], b: [u64], count: Int, width: Int) {
  require 0 <= count, 1 <= width <= 64
  require every k in 0..count {
    field_at(a, k * width, width) == field_at(b, k * width, width)
  }

  decreases count
  claim every i in 0..count * width { bit_at(a, i) == bit_at(b, i) }

  if count > 0 {
    same_fields_same_bits(a, b, count - 1, width)
    bits.same_field(a, b, (count - 1) * width, width)
  }
}

proof fn one_key_per_code(a: [u64], b: [u64], steps: [Int], signs: [Bool]) {
  require a.size == b.size, is_key(a, steps, signs), is_key(b, steps, signs)
  claim a == b

  same_fields_same_bits(a, b, max(steps.size - 1, 0), width_for(steps.size))
  bits.same_string(a, b)
}
