part of rows

spec fn rotated(first: u64, last: u64, kept: u64, count: u64) -> u64 {
  (last ^ ((first ^ last) & kept)).rotate_left(Int(count & 63))
}

proof fn rotation_joins_words(first: u64, last: u64, offset: Int) {
  require 0 <= offset < 64
  claim rotated(first, last, u64.max_value() >> offset, u64(offset))
      == field_in(first, last, offset, 64) by {
    cases offset
  }
}

proof fn shifts_join_words(first: Row, last: Row, offset: Int) {
  require 0 <= offset < 64
  claim every k in 0..8 {
    rotated(first[k], last[k], shifts[offset].kept[k], shifts[offset].count[k])
      == field_in(first[k], last[k], offset, 64)
  } by {
    prove shifts[offset].kept[k] == u64.max_value() >> offset and shifts[offset].count[k] == offset
    rotation_joins_words(first[k], last[k], offset)
  }
}

spec fn head_mask(ones: Int) -> u64 {
  if ones <= 0 { 0 } else { u64.max_value() <<% (64 - min(ones, 64)) }
}

proof fn mask_splices(head: u64, rest: u64, ones: Int, at: Int) {
  require -512 <= ones <= 512, 0 <= at < 64
  claim bits.is_set((head & head_mask(ones)) | (rest & ~head_mask(ones)), 63 - at)
    == if at < ones { bits.is_set(head, 63 - at) } else { bits.is_set(rest, 63 - at) } by bits
}

// The table is too long for the prover to go through, so the build does.
type HeadMasks = List<Row> where it.size == 513 and are_head_masks(it)

fn are_head_masks(table: [Row]) -> Bool {
  claim if result {
    every count in 0..table.size {
      every k in 0..8 { table[count][k] == head_mask(count - 64 * k) }
    }
  }

  for count, row in table {
    for k in 0..8 {
      if row[k] != first_ones(count - 64 * k) { return false }
    }
  }

  true
}

proof fn table_has_masks(count: Int, k: Int) {
  require 0 <= count <= row_bits, 0 <= k < 8
  claim head_masks[count][k] == head_mask(count - 64 * k)

  prove are_head_masks(head_masks)
}

proof fn masks_splice(joined: Row, head: Row, count: Int, rest: Row) {
  require 0 <= count <= row_bits
  require every k in 0..8 {
    joined[k] == (head[k] & head_masks[count][k]) | (rest[k] & ~head_masks[count][k])
  }

  claim every i in 0..row_bits {
    bit_at(joined, i) == bit_at(if i < count { head } else { rest }, i)
  } by {
    table_has_masks(count, i / 64)
    mask_splices(head[i / 64], rest[i / 64], count - 64 * (i / 64), i % 64)
  }
}

// This is the first word that differs, or 8 if none does.
pub spec fn are_equal_until(a: Row, b: Row, word: Int) -> Bool {
  0 <= word <= 8 and (every k in 0..word { a[k] == b[k] }) and (word == 8 or a[word] != b[word])
}
