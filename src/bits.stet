// Strings of bits in 64-bit words. The first bit is a word's highest, so that strings of equal
// length sort as their words do.

// The bits past `size` are zero.
pub type Bits { pub readonly words: List<u64> = [], pub readonly size: Size = 0 }
  where words.size == (size + 63) / 64

pub type Width = Int where 1 <= it <= 64

pub fn Bits.new() -> Bits { Bits {} }

// Returns none unless the words hold just `size` bits, and then zeros.
pub fn Bits.of(take words: List<u64>, size: Size) -> Bits? {
  if words.size != (size + 63) / 64 { return none }
  if size % 64 != 0 and words[size / 64] <<% (size % 64) != 0 { return none }
  Bits { words, size }
}

// Appends `value` as a field of `width` bits.
pub inline fn Bits.push(edit self, value: u64, width: Width) {
  require value.bit_width() <= width

  used = @size & 63
  aligned = value <<% (64 - width)
  if used == 0 {
    @words.push(aligned)
  } else {
    @words[@size >> 6] |= aligned >> used
    if used + width > 64 { @words.push(aligned <<% (64 - used)) }
  }

  @size += width
}

// Reads the `width` bits that start at `at`.
pub inline fn field(words: [u64], at: Size, width: Width) -> u64 {
  offset = at & 63
  var aligned = words[at >> 6] <<% offset
  if offset + width > 64 { aligned |= words[(at >> 6) + 1] >> (64 - offset) }
  aligned >> (64 - width)
}

// Replaces the `width` bits that start at `at`.
pub inline fn set_field(edit words: [u64], at: Size, width: Width, value: u64) {
  require value.bit_width() <= width

  offset = at & 63
  mask = u64.max_value() <<% (64 - width)
  aligned = value <<% (64 - width)
  edit first = words[at >> 6]
  first = (first & ~(mask >> offset)) | (aligned >> offset)
  if offset + width > 64 {
    edit second = words[(at >> 6) + 1]
    second = (second & ~(mask <<% (64 - offset))) | (aligned <<% (64 - offset))
  }
}
