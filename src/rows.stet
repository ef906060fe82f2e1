// Eight words that are worked on together, as one vector. A key is one or more rows, with zeros
// after its last bit, and nearly every key fits in one.

pub type Row = [u64; 8]

pub const row_bits = 512
pub const blank: Row = [0; 8]

// The same 64 bytes, one to a lane.
pub type Lanes = [u8; 64]

pub inline fn row_of(word: fn(Int) -> u64) -> Row {
  var row = [u64(0); 8]
  for k in 0..8 { row[k] = word(k) }
  row
}

pub inline fn lanes_of(lane: fn(Int) -> u8) -> Lanes {
  var lanes = [u8(0); 64]
  for k in 0..64 { lanes[k] = lane(k) }
  lanes
}

pub inline fn as_row(lanes: Lanes) -> Row { row_of(k => lanes.load_le64(8 * k)) }

pub inline fn as_lanes(row: Row) -> Lanes {
  var lanes = [u8(0); 64]
  for k in 0..8 { lanes.store_le64(8 * k, row[k]) }
  lanes
}

// Each lane of `places` picks one of the table's, by its low six bits.
pub inline fn picked(table: Lanes, places: Lanes) -> Lanes {
  lanes_of(k => table[Int(places[k] & 63)])
}

pub inline fn has_bit(mask: u64, at: Int) -> Bool { (mask >> at) & 1 == 1 }

// Has a bit for each word that differs, with the first word's lowest.
pub inline fn differences(a: Row, b: Row) -> u8 { mask_of(k => a[k] != b[k]) }

inline fn mask_of(is_set: fn(Int) -> Bool) -> u8 {
  var mask: u8 = 0
  for k in 0..8 {
    mask |= if is_set(k) { u8(1) << k } else { 0 }
  }

  mask
}
