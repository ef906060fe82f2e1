part of bits

pub spec fn word_at(words: [u64], at: Int) -> u64 {
  if 0 <= at < words.size { words[at] } else { 0 }
}

// The number that's in the `width` bits from `at`.
pub spec fn field_at(words: [u64], at: Int, width: Int) -> u64 {
  if at < 0 or not 1 <= width <= 64 { return 0 }
  field_in(word_at(words, at / 64), word_at(words, at / 64 + 1), at % 64, width)
}

pub spec fn field_in(first: u64, second: u64, offset: Int, width: Int) -> u64 {
  require 0 <= offset < 64, 1 <= width <= 64

  rest = if offset + width > 64 { second >> (64 - offset) } else { 0 }
  ((first <<% offset) | rest) >> (64 - width)
}

pub proof fn field_has_bits(words: [u64], at: Int, width: Int) {
  require 0 <= at, 1 <= width <= 64
  claim every j in 0..64 {
    has_bit(field_at(words, at, width), j) == (j < width and bit_at(words, at + width - 1 - j))
  }
}

pub proof fn same_bits(a: u64, b: u64) {
  require every j in 0..64 { has_bit(a, j) == has_bit(b, j) }
  claim a == b
}

pub proof fn high_bits_are_clear(value: u64, width: Int) {
  require 1 <= width <= 64, value.bit_width() <= width
  claim every j in 0..64 { j < width or not has_bit(value, j) } by bits
}

// What `set_field` leaves in the two words that a field may be in.
proof fn set_bits(first: u64, second: u64, offset: Int, width: Int, value: u64) {
  require 0 <= offset < 64, 1 <= width <= 64

  spec mask = u64.max_value() <<% (64 - width)
  spec aligned = value <<% (64 - width)
  claim every j in 0..64 {
    has_bit((first & ~(mask >> offset)) | (aligned >> offset), j)
      == if offset <= 63 - j < offset + width {
        has_bit(value, offset + width - 64 + j)
      } else {
        has_bit(first, j)
      }
  } by bits

  claim every j in 0..64 {
    offset + width <= 64
      or has_bit((second & ~(mask <<% (64 - offset))) | (aligned <<% (64 - offset)), j)
        == if 127 - j < offset + width {
          has_bit(value, offset + width - 128 + j)
        } else {
          has_bit(second, j)
        }
  } by bits
}

// Strings that have the same bits have the same words.
pub proof fn same_string(a: [u64], b: [u64]) {
  require a.size == b.size, every i in 0..64 * a.size { bit_at(a, i) == bit_at(b, i) }
  claim a == b

  prove every k in 0..a.size { a[k] == b[k] } by { same_bits(a[k], b[k]) }
}

pub proof fn same_field(a: [u64], b: [u64], at: Int, width: Int) {
  require 0 <= at, 1 <= width <= 64
  claim (field_at(a, at, width) == field_at(b, at, width))
    == every i in at..at + width { bit_at(a, i) == bit_at(b, i) }

  field_has_bits(a, at, width)
  field_has_bits(b, at, width)
}

// This is std's `has_bit`, for the modules where that name is rows.stet's.
pub spec fn is_set(word: u64, at: Int) -> Bool { has_bit(word, at) }
