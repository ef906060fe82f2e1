// Eight words that are worked on together, as one vector. A key is one or more rows, with zeros
// after its last bit, and nearly every key fits in one.

import arrays

pub type Row = [u64; 8]

pub const row_bits = 512
pub const blank: Row = [0; 8]

// The same 64 bytes, one to a lane.
pub type Lanes = [u8; 64]

pub inline fn row_of(word: fn(Int) -> u64) -> Row {
  var row = [u64(0); 8]
  for k in 0..8 { row[k] = word(k) }
  row
}

pub inline fn lanes_of(lane: fn(Int) -> u8) -> Lanes {
  var lanes = [u8(0); 64]
  for k in 0..64 { lanes[k] = lane(k) }
  lanes
}

pub inline fn as_row(lanes: Lanes) -> Row { row_of(k => lanes.load_le64(8 * k)) }

pub inline fn as_lanes(row: Row) -> Lanes {
  var lanes = [u8(0); 64]
  for k in 0..8 { lanes.store_le64(8 * k, row[k]) }
  lanes
}

// Each lane of `places` picks one of the table's, by its low six bits.
pub inline fn picked(table: Lanes, places: Lanes) -> Lanes {
  lanes_of(k => table[Int(places[k] & 63)])
}

pub inline fn has_bit(mask: u64, at: Int) -> Bool { (mask >> at) & 1 == 1 }

// Has a bit for each word that differs, with the first word's lowest.
pub inline fn differences(a: Row, b: Row) -> u8 { mask_of(k => a[k] != b[k]) }

inline fn mask_of(is_set: fn(Int) -> Bool) -> u8 {
  var mask: u8 = 0
  for k in 0..8 {
    mask |= if is_set(k) { u8(1) << k } else { 0 }
  }

  mask
}

pub inline fn row_at(words: [u64], at: Size) -> Row {
  require at + 8 <= words.size

  row_of(k => words[at + k])
}

// The bits from `offset` on of the nine words that `word` gives.
pub inline fn shifted(offset: Int, word: fn(Int) -> u64) -> Row {
  require 0 <= offset < 64

  row_of(k => (word(k) <<% offset) | ((word(k + 1) >> 1) >> (63 - offset)))
}

// The first `count` bits of `head`, and then those of `rest`. The count may be out of range.
pub inline fn spliced(head: Row, count: Int, rest: Row) -> Row {
  mask = head_masks[count.clamp(0, row_bits)]
  row_of(k => (head[k] & mask[k]) | (rest[k] & ~mask[k]))
}

const head_masks: [Row; 513] = arrays.filled_by(count => row_of(k => {
  ones = (count - 64 * k).clamp(0, 64)
  if ones == 0 { 0 } else { u64.max_value() <<% (64 - ones) }
}))

// This is negative if `a` sorts first, and 0 if they're equal.
pub inline fn compare(a: Row, b: Row) -> Int {
  mask_of(k => a[k] < b[k]).trailing_zeros() - mask_of(k => a[k] > b[k]).trailing_zeros()
}

// Compares keys that are `count` rows long, and that `a` and `b` give a row at a time.
pub inline fn compare_keys(count: Size, a: fn(Size) -> Row, b: fn(Size) -> Row) -> Int {
  var order = 0
  for at in 0..count {
    order = compare(a(at), b(at))
    if at + 1 == count or order != 0 { break }
  }

  order
}
