// Keeps each diagram's number fixed while later ones are put among them in the tree.
//
// The diagrams that one `add` brings are a batch. They're numbered by batch, and within a batch in
// the tree's order. That's the order in which a stable radix sort by batch would leave the leaves.
// So this keeps the bit that each pass of that sort looks at (a wavelet matrix), and follows one
// leaf through the passes by counting bits. It takes log2(batches) bits per diagram: none after the
// first add, and ten after a thousand.
part proofs/numbering

import ./bits { Bits, bit_at }

// A rank is a place in the tree's order, and an index is one in the order of numbers. Both count
// from 0. The default has one batch, so they're equal.
pub type Numbering { passes: List<Pass> = [] }
  claim @passes.size < 62 and have_size(@passes, size_of(@passes))

// One pass moves the items with a 0 ahead of those with a 1.
type Pass { choices: Bits, ones_before_word: List<Int>, zeros: Int }
  claim @zeros == @choices.size - ones_before(@choices, @choices.size)
  claim @ones_before_word.size == @choices.words.size
  claim every word, ones in @ones_before_word { ones == ones_before(@choices, 64 * word) }

// With one batch there are no passes, and then any number of leaves will do.
pub spec fn Numbering.is_for(self, leaf_count: Int) -> Bool { have_size(@passes, leaf_count) }

pub spec fn Numbering.index_of(self, rank: Int) -> Int {
  if rank < size_of(@passes) { index_after(@passes, 0, rank) } else { rank }
}

pub spec fn Numbering.batch_of(self, rank: Int) -> Int { batch_after(@passes, 0, rank) }

// Each leaf has an index of its own. They have no gaps, and go by batch and then by rank.
pub proof fn indexes_go_by_batch(numbering: Numbering, leaf_count: Int, a: Int, b: Int) {
  require numbering.is_for(leaf_count), 0 <= a < leaf_count, 0 <= b < leaf_count
  claim 0 <= numbering.index_of(a) < leaf_count
  claim (numbering.index_of(a) < numbering.index_of(b))
    == (numbering.batch_of(a) < numbering.batch_of(b)
      or (numbering.batch_of(a) == numbering.batch_of(b) and a < b))

  passes_sort(numbering.passes, leaf_count, 0, a, b)
}

// A merge gives the leaves new ranks. If the indexes that they had still go by batch and then by
// rank, the new numbering gives each leaf the index that it had.
pub proof fn merging_keeps_indexes(numbering: Numbering, had: [Int]) {
  require numbering.is_for(had.size), every index in had { 0 <= index < had.size }
  require every a in 0..had.size {
    every b in 0..had.size {
      (had[a] < had[b])
        == (numbering.batch_of(a) < numbering.batch_of(b)
          or (numbering.batch_of(a) == numbering.batch_of(b) and a < b))
    }
  }

  claim every rank in 0..had.size { numbering.index_of(rank) == had[rank] }

  now = range_list(0, had.size).map(rank => numbering.index_of(rank))
  prove every a in 0..had.size {
    every b in 0..had.size {
      0 <= now[a] < had.size and (now[a] < now[b]) == (had[a] < had[b])
    }
  } by {
    indexes_go_by_batch(numbering, had.size, a, b)
  }

  prove every rank in 0..had.size { now[rank] == had[rank] } by {
    order_sets_a_floor(had, now, rank)
    order_sets_a_floor(now, had, rank)  // So neither index is the lower.
  }
}

// Takes each leaf's batch, by rank.
pub fn Numbering.of(take batches: List<Size>) -> Numbering {
  claim result.is_for(old batches.size)
  claim every rank, batch in old batches { result.batch_of(rank) == batch }

  var sorted = batches, passes = List<Pass>(), ones = List<Size>()
  highest = sorted.max() else 0
  spec var stages: List<List<Int>> = [sorted]
  for bit in 0..highest.bit_width() {
    invariant passes.size == bit and ones.is_empty() and are_stages(stages, passes, sorted.size)
    invariant stages[0] == old batches and stages[bit] == sorted

    spec before = sorted
    var choices = Bits.new(), zeros = 0
    for i in 0..sorted.size {
      invariant sorted.size == before.size and every j in i..sorted.size { sorted[j] == before[j] }
      invariant choices.size == i
        and every j in 0..i { bit_at(choices.words, j) == (bit_of(before[j], bit) == 1) }
      invariant ones.size == ones_among(before, bit, i) and zeros == i - ones.size
      invariant every j in 0..i {
        earlier = ones_among(before, bit, j)
        if bit_of(before[j], bit) == 1 {
          earlier < ones.size and ones[earlier] == before[j]
        } else {
          j - earlier < zeros and sorted[j - earlier] == before[j]
        }
      }

      batch = sorted[i]
      choice = (batch >> bit) & 1
      choices.push(u64(choice), 1)
      if choice == 1 {
        ones.push(batch)
      } else {
        sorted[zeros] = batch
        zeros += 1
      }
    }

    sorted[zeros..].copy_from(ones)
    ones.clear()
    proof choices_count_ones(choices, before, bit, sorted.size)
    prove is_pass(choices, before, sorted, bit)
    passes.push(Pass.of(choices))
    spec stages = stages + [sorted]
  }

  prove every rank, batch in old batches { batch_after(passes, 0, rank) == batch } by {
    stages_have_batches(stages, passes, sorted.size, 0, rank)
  }

  Numbering { passes }
}

// Returns each leaf's batch, by rank, by undoing the passes.
pub fn Numbering.batches(self, leaf_count: Size) -> List<Size> {
  claim if @is_for(leaf_count) {
    result.size == leaf_count and every rank, batch in result { batch == @batch_of(rank) }
  }

  var batches: List<Size> = List.filled(leaf_count, 0), after = List<Size>()
  for bit, pass in reverse @passes {
    invariant if @is_for(leaf_count) {
      every at in 0..leaf_count { is_shifted(batches[at], batch_after(@passes, bit, at), bit) }
    }

    after.clear()
    after.extend(batches)
    var next = [0, pass.zeros]
    for at, edit batch in batches {
      invariant if @is_for(leaf_count) {
        next[1] == pass.zeros + ones_before(pass.choices, at)
          and next[0] == at - ones_before(pass.choices, at)
          and every done in 0..at {
            is_shifted(batches[done], batch_after(@passes, bit, done), bit)
          }
      }

      choice = pass.choice(at)
      proof if @is_for(leaf_count) {
        pass_sorts(pass.choices, at, at)
        one_more_bit(
          after[moved(pass.choices, at)],
          batch_after(@passes, bit + 1, moved(pass.choices, at)),
          choice,
          bit,
        )
      }

      batch = after[next[choice]] | (choice << bit)
      next[choice] += 1
    }
  }

  batches
}

// These change ranks to indexes and back, and leave alone any that's past the last leaf. Taking
// many through each pass together lets their cache misses overlap.
pub simd fn Numbering.to_indexes(self, edit ranks: [Int]) {
  claim every i, rank in old ranks { rank < 0 or ranks[i] == @index_of(rank) }

  for done, pass in @passes {
    for i, edit at in ranks {
      invariant every j, rank in old ranks {
        is_on_its_way(@passes, done + Int(j < i), ranks[j], @index_of(rank)) or rank < 0
      }

      if at < pass.choices.size { at = pass.forward(at) }
    }
  }
}

pub fn Numbering.to_ranks(self, edit indexes: [Int]) {
  claim every i, index in old indexes {
    index < 0 or (indexes[i] >= 0 and @index_of(indexes[i]) == index)
  }

  for left, pass in reverse @passes {
    for i, edit at in indexes {
      invariant every j, index in old indexes {
        is_on_its_way(@passes, left + Int(j >= i), indexes[j], index) or index < 0
      }

      if at < pass.choices.size { at = pass.backward(at) }
    }
  }
}

// The rank of every index, which is far quicker than `to_ranks` for many. It's empty if they're
// equal.
pub fn Numbering.all_ranks(self) -> List<Int> {
  claim every index, rank in result { 0 <= rank < result.size and @index_of(rank) == index }
  claim every rank: Size { rank < result.size or @index_of(rank) == rank }

  var ranks = List.filled_by(@passes.first()?.choices.size else 0, rank => rank), ones = List<Int>()
  for done, pass in @passes {
    // Each rank is stored in both places, and only counted in one.
    ones.grow_to(ranks.size - pass.zeros + 1, 0)
    var zeros = 0
    for at in 0..ranks.size {
      invariant ranks.size == size_of(@passes) and zeros == at - ones_before(pass.choices, at)
      invariant every j in at..ranks.size { is_from(@passes, done, j, ranks[j]) }
      invariant every j in 0..zeros { is_from(@passes, done + 1, j, ranks[j]) }
      invariant at - zeros <= ones.size
        and every j in 0..at - zeros { is_from(@passes, done + 1, pass.zeros + j, ones[j]) }

      (rank, choice) = (ranks[at], pass.choice(at))
      ranks[zeros] = rank
      ones[at - zeros] = rank
      zeros += 1 - choice
    }

    ranks[zeros..].copy_from(ones[..ranks.size - zeros])
  }

  ranks
}

// What has to be saved.
pub fn Numbering.choices(self) -> List<Bits> {
  claim result == choices_of(@passes)

  @passes.map(pass => pass.choices)
}

// Returns none unless the choices could be for this many leaves.
pub fn Numbering.from_choices(take choices: List<Bits>, leaf_count: Size) -> Numbering? {
  claim if result is some(numbering) {
    numbering.is_for(leaf_count) and choices_of(numbering.passes) == old choices
  }

  if choices.size > leaf_count.bit_width() or choices.any(pass => pass.size != leaf_count) {
    return none
  }

  Numbering { passes: choices.map(pass => Pass.of(pass)) }
}

simd fn Pass.of(take choices: Bits) -> Pass {
  claim result.choices == old choices

  var ones = 0, ones_before_word = List.filled(choices.words.size, 0)
  for at, word in choices.words {
    invariant ones == ones_before(choices, 64 * at) and ones_before_word.size == choices.words.size

    proof word_has_ones(choices, at, 64)
    ones_before_word[at] = ones
    ones += word.count_ones()
  }

  Pass { zeros: choices.size - ones, choices, ones_before_word }
}

inline fn Pass.choice(self, at: Size) -> Int {
  claim result == Int(bit_at(@choices.words, at))

  proof single_bit(@choices.words, at)
  Int(bits.field(@choices.words, at, 1))
}

// Where the pass moves the item at `at`.
inline fn Pass.forward(self, at: Size) -> Size {
  claim if at < @choices.size { result == moved(@choices, at) and result < @choices.size }

  proof if at < @choices.size {
    word_has_ones(@choices, at / 64, at % 64)
    pass_sorts(@choices, at, at)
  }

  earlier = @choices.words[at / 64] & ~(u64.max_value() >> (at % 64))
  ones = @ones_before_word[at / 64] + earlier.count_ones()
  at - ones + @choice(at) * (@zeros + 2 * ones - at)
}

// Where the item that the pass moved to `at` came from.
fn Pass.backward(self, at: Size) -> Size {
  proved require at < @choices.size
  claim result < @choices.size and moved(@choices, result) == at

  is_one = at >= @zeros
  wanted = if is_one { at - @zeros } else { at }
  var word = 0, count = @ones_before_word.size
  proof counts_grow(@choices, is_one, @choices.size, 64 * count)
  while count > 1 {
    invariant 0 <= word and 1 <= count and word + count <= @ones_before_word.size
    invariant count_of(@choices, is_one, 64 * word)
      <= wanted
      < count_of(@choices, is_one, 64 * (word + count))

    proof counts_grow(@choices, is_one, 64 * (word + count / 2), 64 * (word + count - count / 2))
    half = count / 2
    if @count_before(word + half, is_one) <= wanted { word += half }
    count -= half
  }

  var rest = (if is_one { @choices.words[word] } else { ~@choices.words[word] }).reverse_bits()
  spec var from = 0
  proof all_are_left(@choices, is_one, word)
  for passed in @count_before(word, is_one)..wanted {
    invariant are_left(rest, @choices, is_one, word, from)
      and count_of(@choices, is_one, 64 * word + from) == passed

    proof next_is_lowest(rest, @choices, is_one, word, from)
    spec from = rest.trailing_zeros() + 1
    rest &= rest - 1
  }

  proof next_is_lowest(rest, @choices, is_one, word, from)
  proof counts_grow(
    @choices,
    is_one,
    min(@choices.size, 64 * word + rest.trailing_zeros()),
    64 * word + rest.trailing_zeros(),
  )
  64 * word + rest.trailing_zeros()
}

fn Pass.count_before(self, word: Size, is_one: Bool) -> Int {
  if is_one { @ones_before_word[word] } else { 64 * word - @ones_before_word[word] }
}
