part of numbering

spec fn size_of(passes: [Pass]) -> Int {
  if passes.size == 0 { 0 } else { passes[0].choices.size }
}

spec fn have_size(passes: [Pass], size: Int) -> Bool {
  every pass in passes { pass.choices.size == size }
}

spec fn choices_of(passes: [Pass]) -> [Bits] { passes.map(pass => pass.choices) }

spec fn ones_before(choices: Bits, at: Int) -> Int {
  decreases at
  claim 0 <= result <= max(at, 0)

  if at <= 0 {
    0
  } else {
    ones_before(choices, at - 1) + Int(bit_at(choices.words, at - 1))
  }
}

// How many of the choices before `at` are ones, or else zeros.
spec fn count_of(choices: Bits, is_one: Bool, at: Int) -> Int {
  if is_one { ones_before(choices, at) } else { at - ones_before(choices, at) }
}

spec fn moved(choices: Bits, at: Int) -> Int {
  is_one = bit_at(choices.words, at)
  count_of(choices, is_one, at) + if is_one { count_of(choices, false, choices.size) } else { 0 }
}

// These follow the item that's at `at` after `done` passes through the rest of them.
spec fn index_after(passes: [Pass], done: Int, at: Int) -> Int {
  decreases passes.size - done

  if not 0 <= done < passes.size { return at }
  index_after(passes, done + 1, moved(passes[done].choices, at))
}

spec fn batch_after(passes: [Pass], done: Int, at: Int) -> Int {
  decreases passes.size - done

  if not 0 <= done < passes.size { return 0 }
  Int(bit_at(passes[done].choices.words, at))
    + 2 * batch_after(passes, done + 1, moved(passes[done].choices, at))
}

spec fn is_on_its_way(passes: [Pass], done: Int, at: Int, index: Int) -> Bool {
  0 <= at and index == if at < size_of(passes) { index_after(passes, done, at) } else { at }
}

spec fn is_from(passes: [Pass], done: Int, at: Int, rank: Int) -> Bool {
  0 <= rank < size_of(passes) and index_after(passes, done, at) == index_after(passes, 0, rank)
}

proof fn counts_grow(choices: Bits, is_one: Bool, from: Int, to: Int) {
  require 0 <= from <= to
  decreases to
  claim count_of(choices, is_one, from) <= count_of(choices, is_one, to)
  claim if from < to and bit_at(choices.words, from) == is_one {
    count_of(choices, is_one, from) < count_of(choices, is_one, to)
  }

  if from < to { counts_grow(choices, is_one, from, to - 1) }
}

proof fn pass_sorts(choices: Bits, a: Int, b: Int) {
  require 0 <= a < choices.size, 0 <= b < choices.size

  spec (first, second) = (bit_at(choices.words, a), bit_at(choices.words, b))
  claim 0 <= moved(choices, a) < choices.size
  claim (moved(choices, a) < moved(choices, b)) == if first == second { a < b } else { second }

  counts_grow(choices, first, a, choices.size)
  counts_grow(choices, second, b, choices.size)
  counts_grow(choices, first, min(a, b), max(a, b))
}

proof fn passes_sort(passes: [Pass], size: Int, done: Int, a: Int, b: Int) {
  require have_size(passes, size), 0 <= done <= passes.size, 0 <= a < size, 0 <= b < size
  decreases passes.size - done

  spec (first, second) = (batch_after(passes, done, a), batch_after(passes, done, b))
  claim 0 <= index_after(passes, done, a) < size
  claim (index_after(passes, done, a) < index_after(passes, done, b))
    == (first < second or (first == second and a < b))

  if done < passes.size {
    choices = passes[done].choices
    pass_sorts(choices, a, b)
    passes_sort(passes, size, done + 1, moved(choices, a), moved(choices, b))
  }
}

// If `a` has each number below its size, a list that's in the same order has none that's lower.
proof fn order_sets_a_floor(a: [Int], b: [Int], at: Int) {
  require a.size == b.size, 0 <= at < a.size, a.all_distinct(number => number)
  require every i in 0..a.size { 0 <= a[i] < a.size and 0 <= b[i] }
  require every i in 0..a.size {
    every j in 0..a.size { a[i] >= a[j] or b[i] < b[j] }
  }

  decreases a[at]
  claim a[at] <= b[at]

  if a[at] > 0 {
    pigeonhole_in_range(a, number => number, 0, a.size)
    if a.find_where(number => number == a[at] - 1) is some(lower) {
      order_sets_a_floor(a, b, lower)
    }
  }
}

proof fn single_bit(words: [u64], at: Int) {
  require 0 <= at
  claim bits.field_at(words, at, 1) == Int(bit_at(words, at))
}

spec fn highest_bits(word: u64, count: Int) -> u64 {
  if 0 <= count < 64 { word & ~(u64.max_value() >> count) } else { word }
}

proof fn one_more_is_counted(word: u64, count: Int) {
  require 0 <= count < 64
  claim highest_bits(word, count + 1).count_ones()
    == highest_bits(word, count).count_ones() + Int(has_bit(word, 63 - count)) by bits
}

proof fn word_has_ones(choices: Bits, word: Int, count: Int) {
  require 0 <= word < choices.words.size, 0 <= count <= 64
  decreases count
  claim ones_before(choices, 64 * word + count)
    == ones_before(choices, 64 * word) + highest_bits(choices.words[word], count).count_ones()

  if count > 0 {
    word_has_ones(choices, word, count - 1)
    one_more_is_counted(choices.words[word], count - 1)
  }
}

// The mask has a bit for each choice of this kind in the word, from its bit `from` on.
spec fn are_left(mask: u64, choices: Bits, is_one: Bool, word: Int, from: Int) -> Bool {
  0 <= word and 0 <= from <= 64 and every k in 0..64 {
    has_bit(mask, k) == (k >= from and bit_at(choices.words, 64 * word + k) == is_one)
  }
}

proof fn all_are_left(choices: Bits, is_one: Bool, word: Int) {
  require 0 <= word < choices.words.size

  spec own = choices.words[word]
  claim are_left((if is_one { own } else { ~own }).reverse_bits(), choices, is_one, word, 0)

  prove every k in 0..64 {
    has_bit((if is_one { own } else { ~own }).reverse_bits(), k) == (has_bit(own, 63 - k) == is_one)
  } by bits
}

proof fn next_is_lowest(mask: u64, choices: Bits, is_one: Bool, word: Int, from: Int) {
  require are_left(mask, choices, is_one, word, from)
  require count_of(choices, is_one, 64 * word + from) < count_of(choices, is_one, 64 * word + 64)

  spec next = mask.trailing_zeros()
  claim from <= next < 64 and bit_at(choices.words, 64 * word + next) == is_one
  claim count_of(choices, is_one, 64 * word + next) == count_of(choices, is_one, 64 * word + from)
  claim are_left(mask & (mask -% 1), choices, is_one, word, next + 1)

  prove every k in 0..64 {
    has_bit(mask & (mask -% 1), k) == (has_bit(mask, k) and k > next)
  } by bits

  prove every k in from..next + 1 {
    count_of(choices, is_one, 64 * word + k) == count_of(choices, is_one, 64 * word + from)
  }
}

spec fn bit_of(batch: Int, bit: Int) -> Int {
  if 0 <= bit < 64 and 0 <= batch <= 1 << 56 { (batch >> bit) & 1 } else { 0 }
}

spec fn ones_among(batches: [Int], bit: Int, count: Int) -> Int {
  decreases count
  claim 0 <= result <= max(count, 0)

  if not 0 < count <= batches.size { return 0 }
  ones_among(batches, bit, count - 1) + Int(bit_of(batches[count - 1], bit) == 1)
}

proof fn choices_count_ones(choices: Bits, batches: [Int], bit: Int, count: Int) {
  require 0 <= count <= batches.size
  require every j in 0..count { bit_at(choices.words, j) == (bit_of(batches[j], bit) == 1) }
  decreases count
  claim every j in 0..count + 1 { ones_before(choices, j) == ones_among(batches, bit, j) }

  if count > 0 { choices_count_ones(choices, batches, bit, count - 1) }
}

spec fn is_pass(choices: Bits, before: [Int], after: [Int], bit: Int) -> Bool {
  opaque
  every at in 0..before.size {
    bit_at(choices.words, at) == (bit_of(before[at], bit) == 1)
      and 0 <= moved(choices, at) < after.size
      and after[moved(choices, at)] == before[at]
  }
}

// The batches as they were before each pass, and after the last.
spec fn are_stages(stages: [[Int]], passes: [Pass], size: Int) -> Bool {
  stages.size == passes.size + 1
    and have_size(passes, size)
    and (every stage in stages { stage.size == size })
    and every bit in 0..passes.size {
      is_pass(passes[bit].choices, stages[bit], stages[bit + 1], bit)
    }
}

proof fn stages_have_batches(stages: [[Int]], passes: [Pass], size: Int, done: Int, at: Int) {
  require are_stages(stages, passes, size), 0 <= done <= passes.size < 64, 0 <= at < size
  require 0 <= stages[done][at] <= 1 << 56, stages[done][at] >> passes.size == 0
  decreases passes.size - done
  claim batch_after(passes, done, at) == stages[done][at] >> done

  if done < passes.size {
    choices = passes[done].choices
    stages_have_batches(stages, passes, size, done + 1, moved(choices, at))
    lowest_bit_comes_off(stages[done][at], done)
  }
}

proof fn lowest_bit_comes_off(batch: Size, bit: Int) {
  require 0 <= bit < 63
  claim batch >> bit == bit_of(batch, bit) + 2 * (batch >> (bit + 1)) by bits
}

spec fn is_shifted(batch: Int, high_part: Int, bit: Int) -> Bool {
  0 <= bit < 63 and batch == high_part << bit
}

proof fn one_more_bit(batch: Size, high_part: Int, choice: Int, bit: Int) {
  require 0 <= bit < 62, 0 <= choice <= 1, is_shifted(batch, high_part, bit + 1)
  claim is_shifted(batch | (choice << bit), choice + 2 * high_part, bit)
}
