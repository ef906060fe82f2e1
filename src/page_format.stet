part of page

// The keys that a page's bytes stand for. The code that writes a page, and each way of reading one,
// is proved against this. None of it is compiled.

// A bit of a leaf's key: from the leaf before while they share it, then from the labels, and then
// from the tails.
pub spec fn Page.key_bit(self, leaf: Int, at: Int) -> Bool {
  opaque

  decreases leaf

  (words, Layout { steps, width }) = (@words(), @outline.layout)
  if leaf < 0 or not 0 <= at < steps * width { return false }
  if at < shared_at(words, leaf) * width { return @key_bit(leaf - 1, at) }

  path_bits = depth_at(words, leaf) * width
  if at < path_bits {
    return bit_at(words, @labels_start + closed_before(words, leaf) * width + at)
  }

  bit_at(words, @tails_start + tails_before(words, steps, leaf) * width + at - path_bits)
}

// Each leaf has the key that begins at that one of the `starts`.
pub spec fn Page.has_keys(self, words: [u64], starts: [Size]) -> Bool {
  every leaf, start in starts {
    every at in 0..@key_bits() { @key_bit(leaf, at) == bit_at(words, 64 * start + at) }
  }
}

// It has all that's saved of the other page.
pub spec fn Page.is_copy_of(self, other: Page) -> Bool {
  size = (tails_start_of(@outline) + whole_words(@outline.tail_bits)) / 8
  @outline == other.outline
    and @padded.size >= size
    and other.padded.size >= size
    and @padded[..size] == other.padded[..size]
}

// The row is this one of the leaf's key.
pub spec fn Page.has_row(self, leaf: Int, column: Int, row: Row) -> Bool {
  opaque
  every i in 0..row_bits { bit_at(row, i) == @key_bit(leaf, column * row_bits + i) }
}

// The rows are those of each leaf's key in turn.
pub spec fn Page.is_unpacked_to(self, keys: [Row]) -> Bool {
  @is_sound() and every at in 0..@key_rows() { @has_column(Column { at, of: @key_rows() }, keys) }
}

spec fn Page.key_rows(self) -> Int {
  ((@outline.layout.steps * @outline.layout.width + row_bits - 1) / row_bits).clamp(1, 1 << 56)
}

spec fn Page.has_column(self, column: Column, keys: [Row]) -> Bool {
  every leaf in 0..@outline.leaves { @has_row_in(leaf, column, keys) }
}

spec fn Page.has_row_in(self, leaf: Int, column: Column, keys: [Row]) -> Bool {
  at = leaf * column.of + column.at
  0 <= at < keys.size and @has_row(leaf, column.at, keys[at])
}

// No path goes above the root, or is longer than a key.
spec fn Page.is_sound(self) -> Bool {
  every leaf in 0..@outline.leaves { @is_sound_at(leaf) }
}

spec fn Page.is_sound_at(self, leaf: Int) -> Bool {
  shared_at(@words(), leaf) >= 0 and depth_at(@words(), leaf) <= @outline.layout.steps
}

spec fn Page.words(self) -> [u64] { words_in(@padded) }

spec fn words_in(bytes: [u8]) -> [u64] {
  opaque

  claim result.size == bytes.size / 8
  claim every at in 0..result.size { result[at] == bytes.load_le64(8 * at) }

  range_list(0, bytes.size / 8).map(at => word_in(bytes, at))
}

spec fn word_in(bytes: [u8], at: Int) -> u64 {
  if 0 <= at < bytes.size / 8 { bytes.load_le64(8 * at) } else { 0 }
}

spec fn labels_start_of(outline: Outline) -> Int { whole_words(2 * outline.nodes + 1) }

spec fn tails_start_of(outline: Outline) -> Int {
  labels_start_of(outline) + whole_words(outline.nodes * outline.layout.width)
}

spec fn whole_words(bit_count: Int) -> Int { (bit_count + 63) / 64 * 64 }

spec fn shape_bit(words: [u64], at: Int) -> Bool {
  0 <= at < 64 * words.size and has_bit(words[at / 64], at % 64)
}

spec fn is_run_end(words: [u64], at: Int) -> Bool {
  shape_bit(words, at) != shape_bit(words, at + 1)
}

// Where the next run of equal bits begins.
spec fn run_end(words: [u64], from: Int) -> Int {
  opaque

  decreases 64 * words.size - from
  claim result > from

  if from >= 64 * words.size or is_run_end(words, from) {
    from + 1
  } else {
    run_end(words, from + 1)
  }
}

// Where in the shape the way down to a leaf begins.
spec fn way_down(words: [u64], leaf: Int) -> Int {
  decreases leaf

  if leaf <= 0 { 0 } else { run_end(words, run_end(words, way_down(words, leaf - 1))) }
}

spec fn way_up(words: [u64], leaf: Int) -> Int { run_end(words, way_down(words, leaf)) }

// How many nodes have been left before a leaf.
spec fn closed_before(words: [u64], leaf: Int) -> Int {
  decreases leaf

  if leaf <= 0 { return 0 }
  closed_before(words, leaf - 1) + way_down(words, leaf) - way_up(words, leaf - 1)
}

// These count steps.
spec fn shared_at(words: [u64], leaf: Int) -> Int {
  way_down(words, leaf) - 2 * closed_before(words, leaf)
}

spec fn depth_at(words: [u64], leaf: Int) -> Int {
  way_up(words, leaf) - 2 * closed_before(words, leaf)
}

spec fn tails_before(words: [u64], steps: Int, leaf: Int) -> Int {
  decreases leaf

  if leaf <= 0 {
    0
  } else {
    tails_before(words, steps, leaf - 1) + steps - depth_at(words, leaf - 1)
  }
}
