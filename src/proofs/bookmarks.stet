part of page

spec fn Walk.counts_steps_to(self, page: Page, leaf: Int) -> Bool {
  words = page.words()
  leaf >= 0
    and @is_at_bit(words, way_down(words, leaf))
    and @shared_bits == shared_at(words, leaf)
    and @labels_origin == page.labels_start + closed_before(words, leaf)
    and @tail == tails_before(words, page.outline.layout.steps, leaf)
}

spec fn has_counts_of(word: u64, page: Page, leaf: Int) -> Bool {
  (words, Layout { steps, width }) = (page.words(), page.outline.layout)
  word & count_mask == shared_at(words, leaf)
    and (word >> count_bits) & count_mask == closed_before(words, leaf)
    and (word >> (2 * count_bits)) & count_mask == tails_before(words, steps, leaf) * width
}

spec fn is_position(word: u64, page: Page, leaf: Int, deepest: Int) -> Bool {
  has_counts_of(word, page, leaf) and shared_at(page.words(), leaf) <= deepest
}

proof fn counts_are_small(page: Page, leaf: Int) {
  require page.is_sound(), 0 <= leaf < page.outline.leaves
  decreases leaf

  spec (words, steps) = (page.words(), page.outline.layout.steps)
  claim 0 <= closed_before(words, leaf)
    and closed_before(words, leaf) + shared_at(words, leaf) <= leaf * steps
  claim 0 <= tails_before(words, steps, leaf) <= leaf * steps

  if leaf > 0 { counts_are_small(page, leaf - 1) }
}

proof fn position_fits(page: Page, leaf: Int) {
  require page.is_sound(), page.is_within_capacity(), 0 < leaf < page.outline.leaves

  spec (words, steps, width) = (page.words(), page.outline.layout.steps, page.outline.layout.width)
  spec (shared, closed, tail) =
    (shared_at(words, leaf), closed_before(words, leaf), tails_before(words, steps, leaf) * width)
  claim 0 <= shared <= count_mask and 0 <= closed <= count_mask and 0 <= tail <= count_mask
  claim has_counts_of(u64(shared | (closed << count_bits) | (tail << (2 * count_bits))), page, leaf)

  counts_are_small(page, leaf)
}

// The words from `start` are `count` of the rows from `first`.
spec fn has_path(words: [u64], start: Int, keys: [Row], first: Int, count: Int) -> Bool {
  count <= 0
    or (0 <= start
      and start + 8 * count <= words.size
      and 0 <= first
      and first + count <= keys.size
      and every at in start..start + 8 * count {
        words[at] == keys[first + (at - start) / 8][(at - start) % 8]
      })
}

// It has the counts of its leaf, and as much of the key as that shares with the leaf before.
spec fn is_bookmark(bookmarks: [u64], page: Page, at: Int, stride: Int) -> Bool {
  opaque
  leaf = at * bookmark_spacing
  has_counts_of(bits.word_at(bookmarks, at * stride), page, leaf)
    and 0 <= page.shared_bits(leaf) <= 64 * (stride - 1)
    and every i in 0..min(page.shared_bits(leaf), page.key_bits()) {
      bit_at(bookmarks, 64 * (at * stride + 1) + i) == page.key_bit(leaf, i)
    }
}

proof fn one_more_bookmark(
  before: [u64],
  after: [u64],
  page: Page,
  keys: [Row],
  at: Int,
  stride: Int,
  deepest: Int,
) {
  spec leaf = at * bookmark_spacing

  require page.is_unpacked_to(keys), 0 <= leaf < page.outline.leaves, page.key_bits() <= 1 << 56
  require 0 < stride,
    at * stride < before.size == after.size,
    deepest * page.outline.layout.width <= 64 * (stride - 1)
  require every j in 0..at { is_bookmark(before, page, j, stride) }
  require every j in 0..at * stride { after[j] == before[j] }
  require is_position(after[at * stride], page, leaf, deepest)
  require has_path(after, at * stride + 1, keys, leaf * page.key_rows(), (stride + 6) / 8)

  claim every j in 0..at + 1 { is_bookmark(after, page, j, stride) }

  prove every j in 0..at { is_bookmark(after, page, j, stride) }

  prove every i in 0..min(page.shared_bits(leaf), page.key_bits()) {
    bit_at(after, 64 * (at * stride + 1) + i) == page.key_bit(leaf, i)
  } by {
    column = i / row_bits
    prove page.has_row_in(leaf, Column { at: column, of: page.key_rows() }, keys)
  }
}

proof fn bookmark_is_read(
  bookmarks: [u64],
  page: Page,
  at: Int,
  stride: Int,
  column: Int,
  row: Row,
) {
  spec (leaf, start) = (at * bookmark_spacing, at * stride + 1 + 8 * column)

  require is_bookmark(bookmarks, page, at, stride),
    0 <= at,
    0 <= stride,
    0 <= column,
    start + 8 <= bookmarks.size
  require every k in 0..8 { row[k] == bookmarks[start + k] }

  claim has_counts_of(bookmarks[at * stride], page, leaf)
    and page.has_start(leaf, column, row, page.shared_bits(leaf))
}
