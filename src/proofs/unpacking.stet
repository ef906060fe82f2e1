part of small

spec fn spread(word: u64, width: Int) -> u64 {
  require 1 <= width <= 6

  fours = ((word >> (4 * width)) & fields[width][2]) | ((word & fields[width][2]) <<% 32)
  twos = ((fours >> (2 * width)) & fields[width][1]) | ((fours & fields[width][1]) <<% 16)
  ((twos >> width) & fields[width][0]) | ((twos & fields[width][0]) <<% 8)
}

proof fn word_is_spread(word: u64, width: Int) {
  require 1 <= width <= 6
  claim every at in 0..8 { byte_of(spread(word, width), at) == eighth(word, at, width) } by bits
  claim every at in 0..8 { eighth(word, at, width) < 64 } by bits
}

proof fn unpackings_pick(width: Int, k: Int, byte: Int) {
  require 1 <= width <= 6, 0 <= k < 8, 0 <= byte < width

  spec at = k * width + byte
  claim unpackings[width][8 * k + width - 1 - byte] == at / 8 * 8 + 7 - at % 8
}

proof fn gaps_are_opened(
  steps: Lanes,
  words: Row,
  at_first: Row,
  opened: Lanes,
  bytes: Lanes,
  key: Row,
  width: Int,
) {
  require 1 <= width <= 6, rows.are_same_bytes(key, bytes)
  require every k in 0..64 { opened[k] == bytes[unpackings[width][k] & 63] }
  require rows.are_same_bytes(at_first, opened), rows.are_same_bytes(words, steps)
  require every k in 0..8 { words[k] == spread(at_first[k], width) }
  claim every k in 0..64 {
    steps[k] == field_at(key, k * width, width) and steps[k] < 64
  }

  prove every k in 0..8 {
    every byte in 0..width {
      key_byte(key, k * width + byte) == byte_of(at_first[k], width - 1 - byte)
    }
  } by {
    unpackings_pick(width, k, byte)
  }

  prove every k in 0..64 {
    steps[k] == field_at(key, k * width, width) and steps[k] < 64
  } by {
    low_bytes_have_fields(key, at_first, width, k / 8, k % 8)
    word_is_spread(at_first[k / 8], width)
  }
}

// The mask has a bit for just the numbers in these lanes.
spec fn has_numbers(mask: u64, lanes: Lanes, from: Int, to: Int) -> Bool {
  opaque
  0 <= from <= to <= 64 and every number in 0..64 {
    is_set(mask, number) == any k in from..to { lanes[k] == number }
  }
}

proof fn one_more_number(mask: u64, lanes: Lanes, word: u64, k: Int, byte: Int) {
  require 0 <= k < 8, 0 <= byte < 8, has_numbers(mask, lanes, 8 * k, 8 * k + byte)
  require byte_of(word, byte) == lanes[8 * k + byte] < 64

  spec bit = u64(1).rotate_left(Int((word >> (8 * byte)) & 63))
  claim has_numbers(mask | bit, lanes, 8 * k, 8 * k + byte + 1)
}

proof fn one_bit_is_clear(mask: u64) {
  spec missing = (~mask).trailing_zeros()
  claim not is_set(mask, missing) by bits
  claim (mask.count_ones() == 63)
    == (missing < 64 and every k in 0..64 { k == missing or is_set(mask, k) }) by bits
  claim missing < 64 or every k in 0..64 { is_set(mask, k) } by bits
}

// So many numbers below that count are all different just when none is left out.
proof fn different_means_all(numbers: [Int]) {
  require every number in numbers { 0 <= number < numbers.size }
  claim numbers.all_distinct(number => number)
    == every number in 0..numbers.size { numbers.has(number) }

  if numbers.all_distinct(number => number) {
    pigeonhole_in_range(numbers, number => number, 0, numbers.size)
  }

  if every number in 0..numbers.size { numbers.has(number) } {
    pigeonhole(range_list(0, numbers.size), number => number, numbers)
  }
}

proof fn one_is_missing(taken: u64, filled: Lanes, kept: [Int], crossings: Crossings) {
  spec last = 2 * crossings - 1
  spec missing = (~taken).trailing_zeros()

  require kept.size == last, has_numbers(taken, filled, 0, 64)
  require every k in 0..64 {
    filled[k] < 64 and filled[k] == if k < last { kept[k] } else if k == last { kept[0] } else { k }
  }

  claim (taken.count_ones() == 63) == are_different_steps(kept, crossings)
  claim if taken.count_ones() == 63 { is_code(kept + [missing]) }

  one_bit_is_clear(taken)
  numbers = first_lanes(filled, 64)
  prove missing < 64 by {
    different_means_all(numbers)
    prove numbers[0] == numbers[last]
    if missing == 64 {
      prove every number in 0..64 { numbers.has(number) } by { prove is_set(taken, number) }
    }
  }

  prove every k in 0..64 { is_set(taken, filled[k]) and numbers[k] != missing }
  whole = numbers.with_item_at(last, missing)
  different_means_all(whole)
  if taken.count_ones() == 63 {
    prove every number in 0..64 { whole.has(number) } by {
      prove number == missing or is_set(taken, number)
    }

    prove every k in 0..last + 1 { whole[k] <= last } by {
      prove whole[k] <= last or whole[whole[k]] == whole[k]
    }

    prove is_code(whole[..last + 1])
  }

  if are_different_steps(kept, crossings) {
    prove every number in 0..64 { number == missing or is_set(taken, number) } by {
      prove whole.has(number)
    }
  }
}
