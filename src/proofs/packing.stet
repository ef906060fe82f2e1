part of small

// The lanes have each of the code's steps but the last, and then zeros.
spec fn are_kept_steps(lanes: Lanes, steps: [Int]) -> Bool {
  every k in 0..64 {
    lanes[k] == if k < steps.size - 1 { steps[k] } else { 0 }
  }
}

// Each lane has the total of the counts from the start of its block.
spec fn are_totals(totals: Lanes, counts: Lanes, block: Int) -> Bool {
  block > 0 and every k in 0..64 {
    totals[k] <= k % block + 1
      and totals[k] == counts[k] + if k % block == 0 { 0 } else { Int(totals[k - 1]) }
  }
}

spec fn summed(word: u64) -> u64 {
  twos = word +% (word <<% 8)
  fours = twos +% (twos <<% 16)
  fours +% (fours <<% 32)
}

const lowest_bits = u64(0x0101_0101_0101_0101)

proof fn word_is_summed(any_word: u64) {
  spec word = any_word & lowest_bits
  claim byte_of(summed(word), 0) == byte_of(word, 0) by bits
  claim every byte in 1..8 {
    byte_of(summed(word), byte) <= byte + 1
      and byte_of(summed(word), byte) == byte_of(summed(word), byte - 1) + byte_of(word, byte)
  } by bits
}

proof fn only_lowest_bits(word: u64) {
  require every byte in 0..8 { byte_of(word, byte) <= 1 }
  claim word & lowest_bits == word by bits
}

proof fn words_are_summed(counts: Lanes, before: Row, after: Row, totals: Lanes) {
  require every k in 0..64 { counts[k] <= 1 }
  require rows.are_same_bytes(before, counts), rows.are_same_bytes(after, totals)
  require every k in 0..8 { after[k] == summed(before[k]) }
  claim are_totals(totals, counts, 8)

  prove every k in 0..64 {
    totals[k] <= k % 8 + 1
      and totals[k] == counts[k] + if k % 8 == 0 { 0 } else { Int(totals[k - 1]) }
  } by {
    only_lowest_bits(before[k / 8])
    word_is_summed(before[k / 8])
  }
}

proof fn blocks_join(after: Lanes, before: Lanes, counts: Lanes, round: Int) {
  require 0 <= round < 3, are_totals(before, counts, 8 << round)
  require every k in 0..64 {
    after[k]
      == before[k]
        +% if is_set(second_blocks[round], k) { before[carriers[round][k] & 63] } else { 0 }
  }

  claim are_totals(after, counts, 16 << round) by { cases round }
}

proof fn totals_count_crossings(totals: Lanes, is_new: Lanes, turns: [Turn], count: Int) {
  require 0 <= count <= turns.size <= 64, are_totals(totals, is_new, 64)
  require every k in 0..turns.size { is_new[k] == Int(turns[k].partner > k) }
  decreases count
  claim every k in 0..count { totals[k] == met_before(turns, k + 1) }

  if count > 0 { totals_count_crossings(totals, is_new, turns, count - 1) }
}

// The row has a field for each lane, and then zeros.
spec fn is_packed(key: Row, lanes: Lanes, width: Int) -> Bool {
  opaque
  (every k in 0..64 { field_at(key, k * width, width) == lanes[k] })
    and every i in 64 * width..512 { not bit_at(key, i) }
}

spec fn squeezed(word: u64, width: Int) -> u64 {
  require 1 <= width <= 6

  twos = ((word & low_halves[0]) <<% width) | ((word >> 8) & low_halves[0])
  fours = ((twos & low_halves[1]) <<% (2 * width)) | ((twos >> 16) & low_halves[1])
  ((fours & low_halves[2]) <<% (4 * width)) | ((fours >> 32) & low_halves[2])
}

// The field of a word that has eight in its lowest `width` bytes.
spec fn eighth(word: u64, at: Int, width: Int) -> u64 {
  require 0 <= at < 8, 1 <= width <= 6

  (word >> ((7 - at) * width)) & ((u64(1) << width) - 1)
}

proof fn word_is_squeezed(word: u64, width: Int) {
  require 1 <= width <= 6, every byte in 0..8 { byte_of(word, byte) < 1 << width }
  claim byte_of(squeezed(word, width), 7) == 0 by bits
  claim every at in 0..8 {
    eighth(squeezed(word, width), at, width) == byte_of(word, at)
  } by bits
}

proof fn bytes_have_bits(word: u64, at: Int) {
  require 0 <= at < 64
  claim is_set(word, at) == is_set(byte_of(word, at / 8), at % 8) by bits
}

// The key begins with the lowest `width` bytes of each word, from the highest of them.
spec fn has_low_bytes(key: Row, words: Row, width: Int) -> Bool {
  1 <= width <= 6 and every k in 0..8 {
    every byte in 0..width {
      key_byte(key, k * width + byte) == byte_of(words[k], width - 1 - byte)
    }
  }
}

spec fn key_byte(key: Row, at: Int) -> u8 {
  if 0 <= at < 64 { byte_of(key[at / 8], 7 - at % 8) } else { 0 }
}

proof fn key_bytes_have_bits(key: Row, at: Int) {
  require 0 <= at < 512
  claim bit_at(key, at) == is_set(key_byte(key, at / 8), 7 - at % 8)
}

proof fn low_bytes_have_bits(key: Row, words: Row, width: Int, k: Int, at: Int) {
  require has_low_bytes(key, words, width), 0 <= k < 8, 0 <= at < 8 * width
  claim bit_at(key, 8 * (k * width) + at) == is_set(words[k], 8 * width - 1 - at)

  key_bytes_have_bits(key, 8 * (k * width) + at)
  bytes_have_bits(words[k], 8 * width - 1 - at)
  prove key_byte(key, k * width + at / 8) == byte_of(words[k], width - 1 - at / 8)
}

proof fn low_bytes_have_fields(key: Row, words: Row, width: Int, k: Int, at: Int) {
  require has_low_bytes(key, words, width), 0 <= k < 8, 0 <= at < 8
  claim field_at(key, (8 * k + at) * width, width) == eighth(words[k], at, width)

  (found, wanted) = (field_at(key, (8 * k + at) * width, width), eighth(words[k], at, width))
  prove every j in 0..64 { is_set(found, j) == is_set(wanted, j) } by {
    if j < width {
      low_bytes_have_bits(key, words, width, k, at * width + width - 1 - j)
    }
  }
}

proof fn gaps_are_closed(
  key: Row,
  closed: Lanes,
  bytes: Lanes,
  words: Row,
  at_first: Row,
  steps: Lanes,
  width: Int,
) {
  require 1 <= width <= 6, every k in 0..64 { steps[k] < 1 << width }
  require rows.are_same_bytes(at_first, steps),
    every k in 0..8 { words[k] == squeezed(at_first[k], width) }
  require rows.are_same_bytes(words, bytes), rows.are_same_bytes(key, closed)
  require every k in 0..64 { closed[k] == bytes[packings[width][k] & 63] }
  claim is_packed(key, steps, width)

  prove every k in 0..8 {
    every byte in 0..width {
      key_byte(key, k * width + byte) == byte_of(words[k], width - 1 - byte)
    }
  } by {
    packings_pick(width, k, byte)
  }

  prove every k in 0..64 { field_at(key, k * width, width) == steps[k] } by {
    low_bytes_have_fields(key, words, width, k / 8, k % 8)
    word_is_squeezed(at_first[k / 8], width)
  }

  word_is_squeezed(at_first[0], width)
  prove every i in 64 * width..512 { not bit_at(key, i) } by {
    packings_pad(width, i / 8)
    prove key_byte(key, i / 8) == 0
  }
}

proof fn packings_pick(width: Int, k: Int, byte: Int) {
  require 1 <= width <= 6, 0 <= k < 8, 0 <= byte < width

  spec at = k * width + byte
  claim packings[width][at / 8 * 8 + 7 - at % 8] == 8 * k + width - 1 - byte
}

proof fn packings_pad(width: Int, at: Int) {
  require 1 <= width <= 6, 8 * width <= at < 64
  claim packings[width][at / 8 * 8 + 7 - at % 8] == 7
}

proof fn packed_is_key(key: Row, lanes: Lanes, steps: [Int], crossings: Crossings) {
  spec width = keys.width_for(steps.size)

  require steps.size == 2 * crossings,
    width <= 6,
    are_kept_steps(lanes, steps),
    is_packed(key, lanes, width)

  claim Key { kind: Kind { crossings }, rows: [key] }.is_of(steps, [])

  prove keys.words_of([key]) == key[..]
  prove every i in (steps.size - 1) * width..64 * width { not bit_at(key, i) } by {
    k = i / width
    prove steps.size - 1 <= k < 64 and k * width <= i < k * width + width
    bits.field_has_bits(key, k * width, width)
  }
}
