// Eight words that are worked on together, as one vector. A key is one or more rows, with zeros
// after its last bit, and nearly every key fits in one.
part proofs/rows

import ./bits { bit_at, field_in }
import ./standard { is_at_most, parting }

pub type Row = [u64; 8]

pub const row_bits = 512
pub const blank: Row = [0; 8]

// The same 64 bytes, one to a lane.
pub type Lanes = [u8; 64]

pub inline fn row_of(word: fn(Int) -> u64) -> Row {
  var row = [u64(0); 8]
  for k in 0..8 { row[k] = word(k) }
  row
}

pub inline fn lanes_of(lane: fn(Int) -> u8) -> Lanes {
  var lanes = [u8(0); 64]
  for k in 0..64 { lanes[k] = lane(k) }
  lanes
}

// Each word has eight of the lanes, from its lowest byte.
pub spec fn are_same_bytes(row: Row, lanes: Lanes) -> Bool {
  every k in 0..8 {
    every byte in 0..8 { byte_of(row[k], byte) == lanes[8 * k + byte] }
  }
}

pub inline fn as_row(lanes: Lanes) -> Row {
  claim are_same_bytes(result, lanes)

  row_of(k => lanes.load_le64(8 * k))
}

pub inline fn as_lanes(row: Row) -> Lanes {
  claim are_same_bytes(row, result)

  var lanes = [u8(0); 64]
  for k in 0..8 { lanes.store_le64(8 * k, row[k]) }
  lanes
}

// Each lane of `places` picks one of the table's, by its low six bits.
pub inline fn picked(table: Lanes, places: Lanes) -> Lanes {
  lanes_of(k => table[Int(places[k] & 63)])
}

// How many of the lanes before `end` have a bit in the mask.
pub spec fn selected_before(mask: u64, end: Int) -> Int {
  decreases end
  claim 0 <= result <= max(end, 0)

  if end <= 0 {
    0
  } else {
    selected_before(mask, end - 1) + Int(bits.is_set(mask, end - 1))
  }
}

// Stores the lanes that have a bit in `mask` from `start` on, and returns where they end. It may
// overwrite a vector's length.
pub inline fn put_selected(lanes: Lanes, mask: u64, edit into: [u8], start: Size) -> Size {
  claim result == start + selected_before(mask, 64) and start + 64 <= into.size
  claim every k in 0..64 {
    not bits.is_set(mask, k) or into[start + selected_before(mask, k)] == lanes[k]
  }

  claim every at in 0..start { into[at] == (old into)[at] }

  var places = [u8(0); 64], count = 0
  for k in 0..8 {
    invariant count == selected_before(mask, 8 * k) and has_places(places, mask, 8 * k)

    spec before = places
    byte = (mask >> (8 * k)) & 255
    places.store_le64(count, set_places[Int(byte)] | (0x0808_0808_0808_0808 * u64(k)))
    proof eight_more_places(before, places, mask, k)
    count += byte.count_ones()
  }

  front = picked(lanes, places)
  edit room = into[start..start + 64]
  for k in 0..64 { room[k] = front[k] }
  start + count
}

// For each byte, the places of its set bits, in a word's lowest bytes.
const set_places: SetPlaces = List.filled_by(256, byte => {
  var places = u64(0)
  for bit in reverse 0..8 {
    if has_bit(u64(byte), bit) { places = (places << 8) | u64(bit) }
  }

  places
})

pub inline fn has_bit(mask: u64, at: Int) -> Bool { (mask >> at) & 1 == 1 }

// Has a bit for each word that differs, with the first word's lowest.
pub inline fn differences(a: Row, b: Row) -> u8 {
  claim (result == 0) == (a == b)
  claim are_equal_until(a, b, result.trailing_zeros())

  mask_of(k => a[k] != b[k])
}

inline fn mask_of(is_set: fn(Int) -> Bool) -> u8 {
  var mask: u8 = 0
  for k in 0..8 {
    mask |= if is_set(k) { u8(1) << k } else { 0 }
  }

  mask
}

pub inline fn row_at(words: [u64], at: Size) -> Row {
  require at + 8 <= words.size

  row_of(k => words[at + k])
}

// The bits from `offset` on of nine words, given as the first eight and the last eight.
pub inline fn shifted(offset: Int, first: Row, last: Row) -> Row {
  claim 0 <= offset < 64
    and every k in 0..8 { result[k] == field_in(first[k], last[k], offset, 64) }

  prove if 0 <= offset < 64 {
    every k in 0..8 {
      rotated(first[k], last[k], shifts[offset].kept[k], shifts[offset].count[k])
        == field_in(first[k], last[k], offset, 64)
    }
  } by {
    shifts_join_words(first, last, offset)
  }

  shift = shifts[offset]
  row_of(
    k => (last[k] ^ ((first[k] ^ last[k]) & shift.kept[k])).rotate_left(Int(shift.count[k] & 63))
  )
}

// Loading these is quicker than working them out and spreading them over a row.
data Shift { kept: Row, count: Row }

const shifts =
  List.filled_by(64, count => Shift { kept: [u64.max_value() >> count; 8], count: [u64(count); 8] })

// The first `count` bits of `head`, and then those of `rest`.
pub inline fn spliced(head: Row, count: Int, rest: Row) -> Row {
  claim 0 <= count <= row_bits
  claim every i in 0..row_bits {
    bit_at(result, i) == bit_at(if i < count { head } else { rest }, i)
  }

  mask = head_masks[count]
  joined = row_of(k => (head[k] & mask[k]) | (rest[k] & ~mask[k]))
  proof masks_splice(joined, head, count, rest)
  joined
}

// Which row of a key is being worked on, and how many it has. Hot loops get a copy for `only_row`,
// which needs much less arithmetic.
pub data Column { at: Size, of: Size }
pub const only_row = Column { at: 0, of: 1 }

pub inline fn Column.first_bit(self) -> Int { @at * row_bits }

// How many of a key's first `count` bits are in this row.
pub inline fn Column.share_of(self, count: Int) -> Int {
  if @of == 1 { count } else { (count - @first_bit()).clamp(0, row_bits) }
}

const head_masks: HeadMasks = List.filled_by(513, count => row_of(k => first_ones(count - 64 * k)))

fn first_ones(count: Int) -> u64 {
  if count <= 0 { 0 } else { u64.max_value() <<% (64 - min(count, 64)) }
}

// A row's bits, as a list that sorts as the row does.
pub spec fn digits_of(row: Row) -> [Int] {
  opaque

  claim result.size == row_bits and every at in 0..row_bits { result[at] == Int(bit_at(row, at)) }

  range_list(0, row_bits).map(at => Int(bit_at(row, at)))
}

pub inline fn is_before(a: Row, b: Row) -> Bool {
  claim result == not is_at_most(digits_of(b), digits_of(a))

  higher = u32(mask_of(k => a[k] > b[k]))
  lower = u32(mask_of(k => a[k] < b[k]))
  prove every k in 0..8 {
    bits.is_set(higher, k) == (a[k] > b[k]) and bits.is_set(lower, k) == (a[k] < b[k])
  }

  proof first_word_decides(a, b, first_difference(a, b, 0))
  proof lowest_bit_decides(lower, higher, first_difference(a, b, 0))
  lower & (higher ^ (higher -% 1)) != 0
}

// How many bits two different rows begin with in common.
pub inline fn common_bits(a: Row, b: Row) -> Int {
  claim result == parting(digits_of(a), digits_of(b), 0)

  word = differences(a, b).trailing_zeros()
  proof first_word_decides(a, b, word)
  64 * word + row_of(k => a[k] ^ b[k])[word].leading_zeros()
}

// Compares keys that are `count` rows long, and that `a` and `b` give a row at a time.
pub inline fn is_key_before(count: Size, a: fn(Size) -> Row, b: fn(Size) -> Row) -> Bool {
  var at = 0
  while at + 1 < count and differences(a(at), b(at)) == 0 { at += 1 }
  is_before(a(at), b(at))
}
