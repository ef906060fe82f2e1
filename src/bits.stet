// Strings of bits in 64-bit words. The first bit is a word's highest, so that strings of equal
// length sort as their words do.

part proofs/bits

pub type Bits { pub readonly words: List<u64> = [], pub readonly size: Size = 0 }
  where words.size == (size + 63) / 64
  claim every i in @size..64 * @words.size { not bit_at(@words, i) }

pub type Width = Int where 1 <= it <= 64

// Whether a bit of the string is set. Those outside the words aren't.
pub spec fn bit_at(words: [u64], at: Int) -> Bool {
  0 <= at < 64 * words.size and has_bit(words[at / 64], 63 - at % 64)
}

pub fn Bits.new() -> Bits { Bits {} }

// Returns none unless the words hold just `size` bits, and then zeros.
pub fn Bits.of(take words: List<u64>, size: Size) -> Bits? {
  claim if result is some(string) { string.words == old words and string.size == size }

  if words.size != (size + 63) / 64 { return none }
  if size % 64 != 0 and words[size / 64] <<% (size % 64) != 0 { return none }
  Bits { words, size }
}

// Appends `value` as a field of `width` bits.
pub inline fn Bits.push(edit self, value: u64, width: Width) {
  require value.bit_width() <= width
  claim @size == old @size + width
  claim every i in 0..@size {
    bit_at(@words, i)
      == if i < old @size { bit_at(old @words, i) } else { has_bit(value, @size - 1 - i) }
  }

  used = @size & 63
  aligned = value <<% (64 - width)
  if used == 0 {
    @words.push(aligned)
  } else {
    @words[@size >> 6] |= aligned >> used
    if used + width > 64 { @words.push(aligned <<% (64 - used)) }
  }

  @size += width
}

// Reads the `width` bits that start at `at`.
pub inline fn field(words: [u64], at: Size, width: Width) -> u64 {
  claim result == field_at(words, at, width)

  offset = at & 63
  var aligned = words[at >> 6] <<% offset
  if offset + width > 64 { aligned |= words[(at >> 6) + 1] >> (64 - offset) }
  aligned >> (64 - width)
}

// Replaces the `width` bits that start at `at`.
pub inline fn set_field(edit words: [u64], at: Size, width: Width, value: u64) {
  require value.bit_width() <= width
  claim words.size == old words.size
  claim every i in 0..64 * words.size {
    bit_at(words, i)
      == if at <= i < at + width {
        has_bit(value, at + width - 1 - i)
      } else {
        bit_at(old words, i)
      }
  }

  proof set_bits(word_at(words, at / 64), word_at(words, at / 64 + 1), at & 63, width, value)
  offset = at & 63
  mask = u64.max_value() <<% (64 - width)
  aligned = value <<% (64 - width)
  edit first = words[at >> 6]
  first = (first & ~(mask >> offset)) | (aligned >> offset)
  if offset + width > 64 {
    edit second = words[(at >> 6) + 1]
    second = (second & ~(mask <<% (64 - offset))) | (aligned <<% (64 - offset))
  }
}
