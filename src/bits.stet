// Strings of bits in 64-bit words. The first bit is a word's highest, so that strings of equal
// length sort as their words do.

// The bits past `size` are zero.
pub type Bits { pub readonly words: List<u64> = [], pub readonly size: Size = 0 }
  where words.size == (size + 63) / 64

pub type Width = Int where 1 <= it <= 64

pub fn Bits.new() -> Bits { Bits {} }

// Returns none unless the words hold just `size` bits, and then zeros.
pub fn Bits.of(take words: List<u64>, size: Size) -> Bits? {
  if words.size != (size + 63) / 64 { return none }
  if size % 64 != 0 and words[size / 64] <<% (size % 64) != 0 { return none }
  Bits { words, size }
}

// Appends `value` as a field of `width` bits.
pub inline fn Bits.push(edit self, value: u64, width: Width) {
  require value.bit_width() <= width

  used = @size & 63
  aligned = value <<% (64 - width)
  if used == 0 {
    @words.push(aligned)
  } else {
    @words[@size >> 6] |= aligned >> used
    if used + width > 64 { @words.push(aligned <<% (64 - used)) }
  }

  @size += width
}

pub fn Bits.push_run(edit self, bit: Bool, count: Size) {
  each_piece(count, (_, width) => @push(if bit { low_ones(width) } else { 0 }, width))
}

// Appends `count` bits of `source`, starting with the one at `from`.
pub fn Bits.extend(edit self, source: [u64], from: Size, count: Size) {
  each_piece(count, (done, width) => @push(field(source, from + done, width), width))
}

// Counts how many bits in a row, from `at` on, are equal to `bit`.
pub inline fn Bits.run_length(self, at: Size, bit: Bool) -> Size {
  require at <= @size

  flip = if bit { u64.max_value() } else { 0 }
  var end = at
  while end < @size {
    others = (@words[end >> 6] ^ flip) <<% (end & 63)
    if others != 0 { return min(end + others.leading_zeros(), @size) - at }
    end = (end | 63) + 1
  }

  @size - at
}

// Reads the `width` bits that start at `at`.
pub inline fn field(words: [u64], at: Size, width: Width) -> u64 {
  offset = at & 63
  var aligned = words[at >> 6] <<% offset
  if offset + width > 64 { aligned |= words[(at >> 6) + 1] >> (64 - offset) }
  aligned >> (64 - width)
}

// Replaces the `width` bits that start at `at`.
pub inline fn set_field(edit words: [u64], at: Size, width: Width, value: u64) {
  require value.bit_width() <= width

  offset = at & 63
  mask = u64.max_value() <<% (64 - width)
  aligned = value <<% (64 - width)
  edit first = words[at >> 6]
  first = (first & ~(mask >> offset)) | (aligned >> offset)
  if offset + width > 64 {
    edit second = words[(at >> 6) + 1]
    second = (second & ~(mask <<% (64 - offset))) | (aligned <<% (64 - offset))
  }
}

// Replaces `count` bits of `target`, from `to` on, with those of `source` from `from` on.
pub inline fn overwrite(edit target: [u64], to: Size, source: [u64], from: Size, count: Size) {
  each_piece(count, (done, width) => {
    set_field(edit target, to + done, width, field(source, from + done, width))
  })
}

// Compares `count` bits of two strings, and returns how many are equal before the first that isn't.
pub inline fn common_length(a: [u64], a_at: Size, b: [u64], b_at: Size, count: Size) -> Size {
  for done in 0..count by 64 {
    width = min(count - done, 64)
    difference = field(a, a_at + done, width) ^ field(b, b_at + done, width)
    if difference != 0 { return done + width - difference.bit_width() }
  }

  count
}

fn low_ones(width: Width) -> u64 { u64.max_value() >> (64 - width) }

inline fn each_piece(count: Size, visit: fn(Size, Width)) {
  for done in 0..count by 64 { visit(done, min(count - done, 64)) }
}
