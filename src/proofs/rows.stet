part of rows

spec fn rotated(first: u64, last: u64, kept: u64, count: u64) -> u64 {
  (last ^ ((first ^ last) & kept)).rotate_left(Int(count & 63))
}

proof fn rotation_joins_words(first: u64, last: u64, offset: Int) {
  require 0 <= offset < 64
  claim rotated(first, last, u64.max_value() >> offset, u64(offset))
    == field_in(first, last, offset, 64)
}

proof fn shifts_join_words(first: Row, last: Row, offset: Int) {
  require 0 <= offset < 64
  claim every k in 0..8 {
    rotated(first[k], last[k], shifts[offset].kept[k], shifts[offset].count[k])
      == field_in(first[k], last[k], offset, 64)
  } by {
    prove shifts[offset].kept[k] == u64.max_value() >> offset and shifts[offset].count[k] == offset
    rotation_joins_words(first[k], last[k], offset)
  }
}

spec fn head_mask(ones: Int) -> u64 {
  if ones <= 0 { 0 } else { u64.max_value() <<% (64 - min(ones, 64)) }
}

proof fn mask_splices(head: u64, rest: u64, ones: Int, at: Int) {
  require -512 <= ones <= 512, 0 <= at < 64
  claim bits.is_set((head & head_mask(ones)) | (rest & ~head_mask(ones)), 63 - at)
    == if at < ones { bits.is_set(head, 63 - at) } else { bits.is_set(rest, 63 - at) } by bits
}

// The table is too long for the prover to go through, so the build does.
type HeadMasks = List<Row> where it.size == 513 and are_head_masks(it)

fn are_head_masks(table: [Row]) -> Bool {
  claim if result {
    every count in 0..table.size {
      every k in 0..8 { table[count][k] == head_mask(count - 64 * k) }
    }
  }

  for count, row in table {
    for k in 0..8 {
      if row[k] != first_ones(count - 64 * k) { return false }
    }
  }

  true
}

proof fn masks_splice(joined: Row, head: Row, count: Int, rest: Row) {
  require 0 <= count <= row_bits
  require every k in 0..8 {
    joined[k] == (head[k] & head_masks[count][k]) | (rest[k] & ~head_masks[count][k])
  }

  claim every i in 0..row_bits {
    bit_at(joined, i) == bit_at(if i < count { head } else { rest }, i)
  } by {
    mask_splices(head[i / 64], rest[i / 64], count - 64 * (i / 64), i % 64)
  }
}

// This is the first word that differs, or 8 if none does.
pub spec fn are_equal_until(a: Row, b: Row, word: Int) -> Bool {
  0 <= word <= 8 and (every k in 0..word { a[k] == b[k] }) and (word == 8 or a[word] != b[word])
}

spec fn first_difference(a: Row, b: Row, from: Int) -> Int {
  require 0 <= from <= 8, every k in 0..from { a[k] == b[k] }
  decreases 8 - from
  claim are_equal_until(a, b, result)

  if from == 8 or a[from] != b[from] { from } else { first_difference(a, b, from + 1) }
}

proof fn first_bit_decides(a: u64, b: u64) {
  require a != b

  spec at = (a ^ b).leading_zeros()
  claim at < 64
    and bits.is_set(a, 63 - at) == (a > b)
    and bits.is_set(b, 63 - at) == (a < b) by bits
  claim every k in 0..64 { 63 - k >= at or bits.is_set(a, k) == bits.is_set(b, k) } by bits
}

proof fn first_word_decides(a: Row, b: Row, word: Int) {
  require are_equal_until(a, b, word)
  claim word == 8
    or parting(digits_of(a), digits_of(b), 0) == 64 * word + (a[word] ^ b[word]).leading_zeros()
  claim is_at_most(digits_of(b), digits_of(a)) == (word == 8 or a[word] > b[word])

  if word < 8 {
    first_bit_decides(a[word], b[word])
    at = 64 * word + (a[word] ^ b[word]).leading_zeros()
    prove every i in 0..at { digits_of(a)[i] == digits_of(b)[i] }
  }
}

proof fn lowest_bit_decides(lower: u32, higher: u32, first: Int) {
  require lower < 256, higher < 256, 0 <= first <= 8
  require every k in 0..8 {
    k >= first or (not bits.is_set(lower, k) and not bits.is_set(higher, k))
  }

  require first == 8 or bits.is_set(lower, first) != bits.is_set(higher, first)
  claim (lower & (higher ^ (higher -% 1)) != 0) == (first < 8 and bits.is_set(lower, first)) by bits
}

// The build checks this table too.
type SetPlaces = List<u64> where it.size == 256 and are_set_places(it)

fn are_set_places(table: [u64]) -> Bool {
  claim if result {
    every byte in 0..table.size {
      every bit in 0..8 { has_set_place(table[byte], u64(byte), bit) }
    }
  }

  for byte, places in table {
    for bit in 0..8 {
      if not has_set_place(places, u64(byte), bit) { return false }
    }
  }

  true
}

inline fn has_set_place(places: u64, byte: u64, bit: Int) -> Bool {
  lower = (byte & ((u64(1) << (bit & 7)) - 1)).count_ones()
  not has_bit(byte, bit & 7) or (places >> (8 * (lower & 7))) & 255 == u64(bit & 7)
}

spec fn has_places(places: Lanes, mask: u64, end: Int) -> Bool {
  end <= 64 and every k in 0..end {
    not bits.is_set(mask, k)
      or (selected_before(mask, k) < selected_before(mask, end)
        and places[selected_before(mask, k)] == k)
  }
}

proof fn byte_is_counted(mask: u64, k: Int, count: Int) {
  require 0 <= k < 8, 0 <= count <= 8
  decreases count

  spec byte = (mask >> (8 * k)) & 255
  claim selected_before(mask, 8 * k + count)
    == selected_before(mask, 8 * k) + (byte & ((u64(1) << count) - 1)).count_ones()

  if count > 0 { byte_is_counted(mask, k, count - 1) }
}

proof fn place_is_offset(places: u64, byte: u64, k: Int, bit: Int) {
  require byte < 256,
    0 <= k < 8,
    0 <= bit < 8,
    bits.is_set(byte, bit),
    has_set_place(places, byte, bit)

  spec lower = (byte & ((u64(1) << bit) - 1)).count_ones()
  claim lower < byte.count_ones() <= 8 by bits
  claim byte_of(places | (0x0808_0808_0808_0808 * u64(k)), lower & 7) == 8 * k + bit
}

proof fn eight_more_places(before: Lanes, after: Lanes, mask: u64, k: Int) {
  spec (byte, count) = ((mask >> (8 * (k & 7))) & 255, selected_before(mask, 8 * k))

  require 0 <= k < 8,
    has_places(before, mask, 8 * k),
    every at in 0..count { after[at] == before[at] }
  require after.load_le64(count) == set_places[Int(byte)] | (0x0808_0808_0808_0808 * u64(k))

  claim selected_before(mask, 8 * k + 8) == count + byte.count_ones()
    and has_places(after, mask, 8 * k + 8)

  byte_is_counted(mask, k, 8)
  loaded_word_has_bytes(after, count)
  prove are_set_places(set_places)
  prove every at in 8 * k..8 * k + 8 {
    not bits.is_set(mask, at)
      or (selected_before(mask, at) < count + byte.count_ones()
        and after[selected_before(mask, at)] == at)
  } by {
    bit = at - 8 * k
    byte_is_counted(mask, k, bit)
    if bits.is_set(mask, at) { place_is_offset(set_places[Int(byte)], byte, k, bit) }
  }
}
