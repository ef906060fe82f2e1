part of bits

pub spec fn word_at(words: [u64], at: Int) -> u64 {
  if 0 <= at < words.size { words[at] } else { 0 }
}

// The number that's in the `width` bits from `at`.
pub spec fn field_at(words: [u64], at: Int, width: Int) -> u64 {
  if at < 0 or not 1 <= width <= 64 { return 0 }
  field_in(word_at(words, at / 64), word_at(words, at / 64 + 1), at % 64, width)
}

pub spec fn field_in(first: u64, second: u64, offset: Int, width: Int) -> u64 {
  require 0 <= offset < 64, 1 <= width <= 64

  rest = if offset + width > 64 { second >> (64 - offset) } else { 0 }
  ((first <<% offset) | rest) >> (64 - width)
}

proof fn field_in_has_bit(first: u64, second: u64, offset: Int, width: Int, j: Int) {
  require 0 <= offset < 64, 1 <= width <= 64, 0 <= j < 64

  spec at = offset + width - 1 - j
  claim has_bit(field_in(first, second, offset, width), j)
    == (j < width
      and if at < 64 { has_bit(first, 63 - at) } else { has_bit(second, 127 - at) }) by bits
}

pub proof fn field_has_bits(words: [u64], at: Int, width: Int) {
  require 0 <= at, 1 <= width <= 64
  claim every j in 0..64 {
    has_bit(field_at(words, at, width), j) == (j < width and bit_at(words, at + width - 1 - j))
  } by {
    field_in_has_bit(word_at(words, at / 64), word_at(words, at / 64 + 1), at % 64, width, j)
    zero_has_no_bits()
  }
}

pub proof fn same_bits(a: u64, b: u64) {
  require every j in 0..64 { has_bit(a, j) == has_bit(b, j) }
  claim a == b

  prove if a != b {
    has_bit(a, (a ^ b).trailing_zeros()) != has_bit(b, (a ^ b).trailing_zeros())
  } by bits
}

pub proof fn high_bits_are_clear(value: u64, width: Int) {
  require 1 <= width <= 64, value.bit_width() <= width
  claim every j in 0..64 { j < width or not has_bit(value, j) } by bits
}

// What `set_field` leaves in the two words that a field may be in.
proof fn set_bits(first: u64, second: u64, offset: Int, width: Int, value: u64) {
  require 0 <= offset < 64, 1 <= width <= 64

  spec mask = u64.max_value() <<% (64 - width)
  spec aligned = value <<% (64 - width)
  claim every j in 0..64 {
    has_bit((first & ~(mask >> offset)) | (aligned >> offset), j)
      == if offset <= 63 - j < offset + width {
        has_bit(value, offset + width - 64 + j)
      } else {
        has_bit(first, j)
      }
  } by bits

  claim every j in 0..64 {
    offset + width <= 64
      or has_bit((second & ~(mask <<% (64 - offset))) | (aligned <<% (64 - offset)), j)
        == if 127 - j < offset + width {
          has_bit(value, offset + width - 128 + j)
        } else {
          has_bit(second, j)
        }
  } by bits
}

// Strings that have the same bits have the same words.
pub proof fn same_string(a: [u64], b: [u64]) {
  require a.size == b.size, every i in 0..64 * a.size { bit_at(a, i) == bit_at(b, i) }
  claim a == b

  prove every k in 0..a.size { a[k] == b[k] } by {
    prove every j in 0..64 { has_bit(a[k], j) == has_bit(b[k], j) } by {
      prove bit_at(a, 64 * k + 63 - j) == bit_at(b, 64 * k + 63 - j)
    }

    same_bits(a[k], b[k])
  }
}

pub proof fn same_field(a: [u64], b: [u64], at: Int, width: Int) {
  require 0 <= at, 1 <= width <= 64
  claim (field_at(a, at, width) == field_at(b, at, width))
    == every i in at..at + width { bit_at(a, i) == bit_at(b, i) }

  field_has_bits(a, at, width)
  field_has_bits(b, at, width)
  if field_at(a, at, width) == field_at(b, at, width) {
    prove every i in at..at + width { bit_at(a, i) == bit_at(b, i) } by {
      prove has_bit(field_at(a, at, width), at + width - 1 - i) == bit_at(a, i)
      prove has_bit(field_at(b, at, width), at + width - 1 - i) == bit_at(b, i)
    }
  }

  if every i in at..at + width { bit_at(a, i) == bit_at(b, i) } {
    same_bits(field_at(a, at, width), field_at(b, at, width))
  }
}

proof fn padding_is_clear(word: u64, used: Int) {
  require 0 <= used < 64
  claim every j in 0..64 { word <<% used != 0 or 63 - j < used or not has_bit(word, j) } by bits
}

// What `push` leaves in the last word, and in a new one.
proof fn pushed_bits(last: u64, used: Int, width: Int, value: u64) {
  require 0 <= used < 64, 1 <= width <= 64

  spec aligned = value <<% (64 - width)
  claim every j in 0..64 {
    has_bit(last | (aligned >> used), j)
      == (has_bit(last, j)
        or (used <= 63 - j < used + width and has_bit(value, used + width - 64 + j)))
  } by bits

  claim every j in 0..64 {
    has_bit(aligned, j) == (63 - j < width and has_bit(value, width - 64 + j))
  } by bits

  claim every j in 0..64 {
    used == 0
      or has_bit(aligned <<% (64 - used), j)
        == (127 - j < used + width and has_bit(value, used + width - 128 + j))
  } by bits
}

// This is std's `has_bit`, for the modules where that name is rows.stet's.
pub spec fn is_set(word: u64, at: Int) -> Bool { has_bit(word, at) }
