part of page

spec fn has_bits_from(row: Row, words: [u64], from: Int) -> Bool {
  every i in 0..row_bits { bit_at(row, i) == bit_at(words, from + i) }
}

proof fn fields_make_row(row: Row, words: [u64], from: Int) {
  require 0 <= from, from / 64 + 9 <= words.size
  require every k in 0..8 {
    row[k] == bits.field_in(words[from / 64 + k], words[from / 64 + k + 1], from % 64, 64)
  }

  claim every i in 0..row_bits { bit_at(row, i) == bit_at(words, from + i) }
}

proof fn loads_have_bits(bytes: [u8], at: Int, k: Int) {
  require 0 <= at, at + 8 <= bytes.size, 0 <= k < 64
  claim has_bit(bytes.load_le64(at), k) == has_bit(bytes[at + k / 8], k % 8)

  word = bytes.load_le64(at)
  prove has_bit(word, k) == has_bit(byte_of(word, k / 8), k % 8) by bits
}

proof fn shape_is_in_bytes(bytes: [u8], at: Int) {
  require bytes.size % 8 == 0, 0 <= at < 8 * bytes.size
  claim shape_bit(words_in(bytes), at) == has_bit(bytes[at / 8], at % 8)

  loads_have_bits(bytes, 8 * (at / 64), at % 64)
}

// The mask has the last bit of each run in the seven bytes from `window`, from the bit `from` on.
spec fn are_run_ends(mask: u64, words: [u64], window: Int, from: Int) -> Bool {
  every k in 0..64 {
    has_bit(mask, k) == (k < 56 and 8 * window + k >= from and is_run_end(words, 8 * window + k))
  }
}

spec fn Walk.next_bit(self) -> Int { 8 * @window + @last_end + 1 }

spec fn Walk.is_at_bit(self, words: [u64], at: Int) -> Bool {
  @next_bit() == at
    and 0 <= @window
    and -1 <= @last_end < 56
    and are_run_ends(@run_ends, words, @window, at)
}

proof fn window_has_run_ends(bytes: [u8], window: Int) {
  require bytes.size % 8 == 0, 0 <= window, window + 8 <= bytes.size

  spec shape = bytes.load_le64(window)
  spec mask = (shape ^ (shape >> 1)) & ((u64(1) << 56) - 1)
  claim are_run_ends(mask, words_in(bytes), window, 8 * window)

  prove every k in 0..64 {
    has_bit(shape, k) == shape_bit(words_in(bytes), 8 * window + k)
  } by {
    loads_have_bits(bytes, window, k)
    shape_is_in_bytes(bytes, 8 * window + k)
  }
}

proof fn window_is_passed(words: [u64], window: Int, from: Int) {
  require are_run_ends(0, words, window, from)
  claim every at in max(from, 8 * window)..8 * window + 56 { not is_run_end(words, at) } by {
    prove not has_bit(0, at - 8 * window)  // This names the mask's bit for that place.
  }
}

proof fn run_ends_after(words: [u64], from: Int, last: Int) {
  require 0 <= from <= last,
    is_run_end(words, last),
    every at in from..last { not is_run_end(words, at) }
  decreases last - from
  claim run_end(words, from) == last + 1

  if from < last { run_ends_after(words, from + 1, last) }
}

proof fn lowest_ends_run(mask: u64, words: [u64], window: Int, from: Int) {
  require mask != 0, 0 <= from, are_run_ends(mask, words, window, from)
  require every at in from..8 * window { not is_run_end(words, at) }

  spec end = mask.trailing_zeros()
  claim end < 56 and run_end(words, from) == 8 * window + end + 1
  claim are_run_ends(mask & (mask - 1), words, window, 8 * window + end + 1)

  prove every k in 0..64 {
    has_bit(mask & (mask - 1), k) == (has_bit(mask, k) and k > end)
  } by bits

  run_ends_after(words, from, 8 * window + end)
}

spec fn is_descent(words: [u64], above: Walk, below: Walk, width: Int, path_bits: Int) -> Bool {
  below.is_at_bit(words, run_end(words, above.next_bit()))
    and path_bits == above.shared_bits + (below.next_bit() - above.next_bit()) * width
    and below.shared_bits == above.shared_bits
    and below.labels_origin == above.labels_origin
    and below.tail == above.tail
}

spec fn is_ascent(
  words: [u64],
  below: Walk,
  above: Walk,
  width: Int,
  key_bits: Int,
  path_bits: Int,
) -> Bool {
  climbed = (above.next_bit() - below.next_bit()) * width
  above.is_at_bit(words, run_end(words, below.next_bit()))
    and above.shared_bits == path_bits - climbed
    and above.labels_origin == below.labels_origin + climbed
    and above.tail == below.tail + key_bits - path_bits
}

spec fn Walk.has_counts(self, page: Page, leaf: Int) -> Bool {
  (words, Layout { steps, width }) = (page.words(), page.outline.layout)
  leaf >= 0
    and @shared_bits == shared_at(words, leaf) * width
    and @labels_origin == page.labels_start + closed_before(words, leaf) * width
    and @tail == page.tails_start + tails_before(words, steps, leaf) * width
}

spec fn Walk.is_before_leaf(self, page: Page, leaf: Int) -> Bool {
  @has_counts(page, leaf) and @is_at_bit(page.words(), way_down(page.words(), leaf))
}

spec fn Walk.is_at_leaf(self, page: Page, leaf: Int) -> Bool {
  @has_counts(page, leaf) and @is_at_bit(page.words(), way_up(page.words(), leaf))
}

spec fn Page.path_bits(self, leaf: Int) -> Int { depth_at(@words(), leaf) * @outline.layout.width }

spec fn Page.shared_bits(self, leaf: Int) -> Int {
  shared_at(@words(), leaf) * @outline.layout.width
}

spec fn Page.key_bits(self) -> Int { @outline.layout.steps * @outline.layout.width }

proof fn walk_descends(page: Page, leaf: Int, above: Walk, below: Walk, path_bits: Int) {
  require above.is_before_leaf(page, leaf),
    is_descent(page.words(), above, below, page.outline.layout.width, path_bits)
  claim below.is_at_leaf(page, leaf) and path_bits == page.path_bits(leaf)
}

proof fn walk_ascends(page: Page, leaf: Int, below: Walk, above: Walk) {
  require below.is_at_leaf(page, leaf)
  require is_ascent(
    page.words(),
    below,
    above,
    page.outline.layout.width,
    page.key_bits(),
    page.path_bits(leaf),
  )
  claim above.is_before_leaf(page, leaf + 1) and page.shared_bits(leaf + 1) < page.path_bits(leaf)
}

spec fn is_path_after(path: Row, before: Row, words: [u64], walk: Walk, column: Column) -> Bool {
  first = column.at * row_bits
  every i in 0..row_bits {
    bit_at(path, i)
      == if first + i < walk.shared_bits {
        bit_at(before, i)
      } else {
        bit_at(words, walk.labels_origin + first + i)
      }
  }
}

spec fn is_with_tail(
  whole: Row,
  path: Row,
  words: [u64],
  walk: Walk,
  column: Column,
  path_bits: Int,
) -> Bool {
  first = column.at * row_bits
  every i in 0..row_bits {
    bit_at(whole, i)
      == if first + i < path_bits {
        bit_at(path, i)
      } else {
        bit_at(words, walk.tail - path_bits + first + i)
      }
  }
}

// The row has its share of the first `count` bits of the leaf's key.
spec fn Page.has_start(self, leaf: Int, column: Int, row: Row, count: Int) -> Bool {
  opaque
  every i in 0..row_bits {
    column * row_bits + i >= min(count, @key_bits())
      or bit_at(row, i) == @key_bit(leaf, column * row_bits + i)
  }
}

proof fn start_is_shared(page: Page, leaf: Int, column: Int, row: Row, count: Int) {
  require 0 <= leaf,
    0 <= column,
    page.has_start(leaf - 1, column, row, count),
    page.shared_bits(leaf) <= count
  claim page.has_start(leaf, column, row, page.shared_bits(leaf))
}

proof fn key_follows(page: Page, leaf: Int, column: Int, before: Row) {
  require 0 <= leaf, 0 <= column, page.has_row(leaf - 1, column, before)
  claim page.has_start(leaf, column, before, page.shared_bits(leaf))
}

proof fn path_is_rebuilt(
  page: Page,
  leaf: Int,
  walk: Walk,
  column: Column,
  before: Row,
  path: Row,
) {
  require walk.has_counts(page, leaf),
    page.has_start(leaf, column.at, before, page.shared_bits(leaf))
  require is_path_after(path, before, page.words(), walk, column)
  claim page.has_start(leaf, column.at, path, page.path_bits(leaf))
}

proof fn key_is_rebuilt(page: Page, leaf: Int, walk: Walk, column: Column, path: Row, whole: Row) {
  require walk.has_counts(page, leaf), page.has_start(leaf, column.at, path, page.path_bits(leaf))
  require is_with_tail(whole, path, page.words(), walk, column, page.path_bits(leaf))
  claim page.has_start(leaf, column.at, whole, page.key_bits())
}

spec fn is_key_mask(mask: Row, column: Int, key_bits: Int) -> Bool {
  opaque
  every i in 0..row_bits { bit_at(mask, i) == (column * row_bits + i < key_bits) }
}

proof fn mask_is_key(mask: Row, column: Column, key_bits: Int) {
  require every i in 0..row_bits {
    bit_at(mask, i) == bit_at(
      if column.at * row_bits + i < key_bits { [u64.max_value(); 8] } else { rows.blank },
      i,
    )
  }

  claim is_key_mask(mask, column.at, key_bits)
}

proof fn rest_is_cleared(page: Page, leaf: Int, column: Int, whole: Row, key: Row) {
  require page.has_start(leaf, column, whole, page.key_bits())
  require every i in 0..row_bits {
    bit_at(key, i) == (bit_at(whole, i) and column * row_bits + i < page.key_bits())
  }

  claim page.has_row(leaf, column, key)
}

proof fn rest_is_masked(page: Page, leaf: Int, column: Int, whole: Row, mask: Row, key: Row) {
  require page.has_start(leaf, column, whole, page.key_bits()),
    is_key_mask(mask, column, page.key_bits())
  require every k in 0..8 { key[k] == whole[k] & mask[k] }
  claim page.has_row(leaf, column, key)

  prove every i in 0..row_bits { bit_at(key, i) == (bit_at(whole, i) and bit_at(mask, i)) }
}
