// Keeps each diagram's number fixed while later ones are put among them in the tree.
//
// The diagrams that one `add` brings are a batch. They're numbered by batch, and within a batch in
// the tree's order. That's the order in which a stable radix sort by batch would leave the leaves.
// So this keeps the bit that each pass of that sort looks at (a wavelet matrix), and follows one
// leaf through the passes by counting bits. It takes log2(batches) bits per diagram: none after the
// first add, and ten after a thousand.
import ./bits { Bits }

// A rank is a place in the tree's order, and an index is one in the order of numbers. Both count
// from 0. The default has one batch, so they're equal.
pub type Numbering { passes: List<Pass> = [] }

// One pass moves the items with a 0 ahead of those with a 1.
type Pass { choices: Bits, ones_before_word: List<Int>, zeros: Int }

// Takes each leaf's batch, by rank.
pub fn Numbering.of(take batches: List<Size>) -> Numbering {
  var sorted = batches, passes = List<Pass>(), ones = List<Size>()
  for bit in 0..(sorted.max() else 0).bit_width() {
    var choices = Bits.new(), zeros = 0
    for i in 0..sorted.size {
      batch = sorted[i]
      choice = (batch >> bit) & 1
      choices.push(u64(choice), 1)
      if choice == 1 {
        ones.push(batch)
      } else {
        sorted[zeros] = batch
        zeros += 1
      }
    }

    sorted[zeros..].copy_from(ones)
    ones.clear()
    passes.push(Pass.of(choices))
  }

  Numbering { passes }
}

// Returns each leaf's batch, by rank, by undoing the passes.
pub fn Numbering.batches(self, leaf_count: Size) -> List<Size> {
  var batches: List<Size> = List.filled(leaf_count, 0), after = List<Size>()
  for bit, pass in reverse @passes {
    after.clear()
    after.extend(batches)
    var next = [0, pass.zeros]
    for at, edit batch in batches {
      choice = pass.choice(at)
      batch = after[next[choice]] | (choice << bit)
      next[choice] += 1
    }
  }

  batches
}

// These change ranks to indexes and back, and leave alone any that's past the last leaf. Taking
// many through each pass together lets their cache misses overlap.
pub simd fn Numbering.to_indexes(self, edit ranks: [Int]) {
  for pass in @passes {
    for edit at in ranks {
      if at < pass.choices.size { at = pass.forward(at) }
    }
  }
}

pub fn Numbering.to_ranks(self, edit indexes: [Int]) {
  for pass in reverse @passes {
    for edit at in indexes {
      if at < pass.choices.size { at = pass.backward(at) }
    }
  }
}

// The rank of every index, which is far quicker than `to_ranks` for many. It's empty if they're
// equal.
pub fn Numbering.all_ranks(self) -> List<Int> {
  var ranks = List.filled_by(@passes.first()?.choices.size else 0, rank => rank), ones = List<Int>()
  for pass in @passes {
    // Each rank is stored in both places, and only counted in one.
    ones.grow_to(ranks.size - pass.zeros + 1, 0)
    var zeros = 0
    for at in 0..ranks.size {
      (rank, choice) = (ranks[at], pass.choice(at))
      ranks[zeros] = rank
      ones[at - zeros] = rank
      zeros += 1 - choice
    }

    ranks[zeros..].copy_from(ones[..ranks.size - zeros])
  }

  ranks
}

// What has to be saved.
pub fn Numbering.choices(self) -> List<Bits> { @passes.map(pass => pass.choices) }

// Returns none unless the choices could be for this many leaves.
pub fn Numbering.from_choices(take choices: List<Bits>, leaf_count: Size) -> Numbering? {
  if choices.size > leaf_count.bit_width() or choices.any(pass => pass.size != leaf_count) {
    return none
  }

  Numbering { passes: choices.map(pass => Pass.of(pass)) }
}

simd fn Pass.of(take choices: Bits) -> Pass {
  var ones = 0
  ones_before_word = choices.words.map(word => replace(edit ones, ones + word.count_ones()))
  Pass { zeros: choices.size - ones, choices, ones_before_word }
}

inline fn Pass.choice(self, at: Size) -> Int { Int(bits.field(@choices.words, at, 1)) }

// Where the pass moves the item at `at`.
inline fn Pass.forward(self, at: Size) -> Size {
  earlier = @choices.words[at / 64] & ~(u64.max_value() >> (at % 64))
  ones = @ones_before_word[at / 64] + earlier.count_ones()
  at - ones + @choice(at) * (@zeros + 2 * ones - at)
}

// Where the item that the pass moved to `at` came from.
fn Pass.backward(self, at: Size) -> Size {
  is_one = at >= @zeros
  wanted = if is_one { at - @zeros } else { at }
  var word = 0, count = @ones_before_word.size
  while count > 1 {
    half = count / 2
    if @count_before(word + half, is_one) <= wanted { word += half }
    count -= half
  }

  var rest = (if is_one { @choices.words[word] } else { ~@choices.words[word] }).reverse_bits()
  for _ in @count_before(word, is_one)..wanted { rest &= rest - 1 }
  64 * word + rest.trailing_zeros()
}

fn Pass.count_before(self, word: Size, is_one: Bool) -> Int {
  if is_one { @ones_before_word[word] } else { 64 * word - @ones_before_word[word] }
}
