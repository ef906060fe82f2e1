// A page is a succinct prefix tree of some neighboring keys, which all have the same layout.
//
// A key's path ends as soon as no other key shares it. The tree is three strings of bits, each in
// depth-first order, which is also the keys' sorted order:
//
//   shape   a 1 on entering each node below the root, and a 0 on leaving it: two bits per node
//   labels  the step that leads to each of those nodes
//   tails   for each leaf, the rest of its key
//
// So the keys 0120, 0131 and 2000 have the shape 11101000 10, the labels 0 1 2 3 2, and the tails
// 0, 1 and 000.
//
// Each string is padded to whole words. The shape begins at a word's lowest bit, and has one more
// 1 to mark its end. The others begin at the highest, as keys do.
part bookmarks
part searching
part page_format
part proofs/walking
part proofs/writing
part proofs/bookmarks
part proofs/searching

import ./bits { Width, bit_at, field_at }
import ./keys { Layout }
import ./rows { Column, Row, only_row, row_bits, spliced, digits_of }
import ./standard { is_at_most, parting }

// A page is read, checked and searched as a whole, so it's kept small enough to stay in cache.
pub const max_leaves = 4096
const max_key_bits = 1 << 20

pub fn capacity(layout: Layout) -> Size {
  claim result == 1 or result * layout.steps * layout.width <= max_key_bits

  (max_key_bits / layout.key_bits()).clamp(1, max_leaves)
}

// A row that begins near the end of a list of keys, or of a page, runs into this much padding.
pub const slack_words = 10

// All that has to be known to find the strings in a page's bytes.
pub data Outline { layout: Layout, leaves: Size, nodes: Size, tail_bits: Size }

pub fn Outline.label_bits(self) -> Size { @nodes * @layout.width }
fn Outline.labels_start(self) -> Size { (2 * @nodes + 1).round_up(64) }
fn Outline.tails_start(self) -> Size { @labels_start() + @label_bits().round_up(64) }
pub fn Outline.byte_size(self) -> Size { (@tails_start() + @tail_bits.round_up(64)) / 8 }

pub type Page {
  pub readonly outline: Outline,
  labels_start: Size,
  tails_start: Size,
  padded: List<u8>,
}
  claim @padded.size % 8 == 0
  claim @labels_start == labels_start_of(@outline) and @tails_start == tails_start_of(@outline)

pub fn Page.bytes(self) -> [u8] { @padded[..@outline.byte_size()] }

// The page that `fill` writes the bytes of. They aren't checked until it's unpacked.
pub inline fn Page.filled_by<E>(outline: Outline, fill: fn(edit [u8]) fails E) -> Page {
  var padded = List.filled(outline.byte_size() + 8 * slack_words, u8(0))
  fill(edit padded[..outline.byte_size()])
  Page { outline, labels_start: outline.labels_start(), tails_start: outline.tails_start(), padded }
}

// How many steps each key has in common with the one before, and then a 0. The keys begin at these
// places in `words`, and are different.
pub simd fn shared_steps(layout: Layout, words: [u64], starts: [Size]) -> List<Size> {
  claim are_shared(result, words, starts, layout.width, starts.size)

  var shared: List<Size> = List.filled(starts.size + 1, 0)
  for i in 1..starts.size {
    if starts.get(i + 16) is some(ahead) {
      words.prefetch(ahead)
      words.prefetch(ahead + 8)
    }

    (a, b) = (starts[i - 1], starts[i])
    var word = 0
    loop {
      invariant word >= 0
        and every k in a..a + word { bits.word_at(words, k) == bits.word_at(words, k - a + b) }

      equal = rows.differences(rows.row_at(words, a + word), rows.row_at(words, b + word))
        .trailing_zeros()
      word += equal
      if equal < 8 { break }
    }

    shared[i] = (64 * word + (words[a + word] ^ words[b + word]).leading_zeros()) / layout.width
    proof equal_words_are_shared(words, a, b, word, shared[i] * layout.width)
  }

  shared
}

// A key's path has to be long enough to part from both of its neighbors.
inline fn depth_of(shared: [Size], leaf: Size) -> Size { max(shared[leaf], shared[leaf + 1]) + 1 }

pub fn Outline.of(layout: Layout, shared: [Size]) -> Outline {
  proved require shared.size > 0
  claim result.layout == layout and result.leaves == shared.size - 1
  claim result.nodes == closed_in(shared, result.leaves) + shared[result.leaves] - shared[0]
  claim result.tail_bits == tails_in(shared, layout.steps, result.leaves) * layout.width

  var nodes = 0, tail_steps = 0
  for leaf in 0..shared.size - 1 {
    nodes += depth_of(shared, leaf) - shared[leaf]
    tail_steps += layout.steps - depth_of(shared, leaf)
  }

  Outline { layout, leaves: shared.size - 1, nodes, tail_bits: tail_steps * layout.width }
}

// Takes keys in increasing order, by where they begin in `words`, which ends with `slack_words`.
pub simd fn Page.of(layout: Layout, words: [u64], starts: [Size]) -> Page {
  require not starts.is_empty()

  // Its bytes stand for just these keys, in this order, wherever they're read back.
  claim result.outline.layout == layout and result.outline.leaves == starts.size
  claim every other: Page {
    if other.is_copy_of(result) { other.has_keys(words, starts) }
  }

  shared = shared_steps(layout, words, starts)
  outline = Outline.of(layout, shared)
  var page = Page.filled_by(outline, (edit _bytes) => {})
  write_shape(shared, edit page.padded[..page.labels_start / 8])
  spec plan = Plan { outline, shared, source: words, starts }
  proof shape_begins_page(page.padded, plan)

  (width, key_bits) = (layout.width, layout.key_bits())
  var labels = Pen { end: page.labels_start }
  proof pen_begins(page.words(), labels, plan, 0, page.labels_start)
  for leaf, start in starts {
    invariant labels.end == plan.label_piece(leaf).to
      and plan.is_built(labels.view(page.words()), leaf, labels.end)

    spec before = labels.view(page.words())
    count = (depth_of(shared, leaf) - shared[leaf]) * width
    labels.write(edit page.padded, words, 64 * start + shared[leaf] * width, count, count > 64)
    proof one_more_piece(before, labels.view(page.words()), plan, leaf)
  }

  spec with_labels = labels.view(page.words())
  labels.finish(edit page.padded)
  proof pieces_stay(with_labels, page.words(), plan, starts.size, labels.end)

  var tails = Pen { end: page.tails_start }
  for leaf, start in starts {
    invariant tails.end == plan.tail_piece(leaf).to
      and plan.is_built(tails.view(page.words()), starts.size + leaf, tails.end)

    spec before = tails.view(page.words())
    path_bits = depth_of(shared, leaf) * width
    tails.write(edit page.padded, words, 64 * start + path_bits, key_bits - path_bits, true)
    proof one_more_piece(before, tails.view(page.words()), plan, starts.size + leaf)
  }

  spec with_tails = tails.view(page.words())
  tails.finish(edit page.padded)
  proof pieces_stay(with_tails, page.words(), plan, 2 * starts.size, tails.end)
  prove every other: Page {
    if other.is_copy_of(page) { other.has_keys(words, starts) }
  } by {
    copy_has_keys(other, page, plan)
  }

  page
}

// Marks where each run begins, and then fills the runs in.
fn write_shape(shared: [Size], edit bytes: [u8]) {
  proved require bytes.size % 8 == 0 and shared.size > 0 and shared[0] == 0
  claim has_shape(words_in(bytes), shared, 8 * bytes.size)

  var changes = List.filled(bytes.size / 8, u64(0)), at = 0
  for leaf in 0..shared.size - 1 {
    invariant at == down_in(shared, leaf) >= 0 and are_changes(changes, shared, leaf)

    mark(edit changes, at)
    at += depth_of(shared, leaf) - shared[leaf]
    mark(edit changes, at)
    at += depth_of(shared, leaf) - shared[leaf + 1]
  }

  var carry = u64(0)
  for i, change in changes {
    spec before = words_in(bytes)
    var word = change ^ carry
    for round in 0..6 { word ^= word <<% (1 << round) }
    store_word(edit bytes, i, word)
    proof word_follows_changes(before, words_in(bytes), changes, i, carry)
    carry = word >> 63
  }

  spec unended = bytes
  bytes[at >> 3] |= u8(1) << (at & 7)
  proof end_is_marked(unended, bytes, at)
  proof changes_make_shape(words_in(unended), words_in(bytes), changes, shared)
}

inline fn mark(edit words: [u64], at: Int) {
  claim every i in 0..64 * words.size {
    shape_bit(words, i) == (i == at or shape_bit(old words, i))
  }

  claim 0 <= at < 64 * words.size

  words[at >> 6] |= u64(1) << (at & 63)
}

inline fn store_word(edit bytes: [u8], at: Int, word: u64) {
  claim 0 <= at < bytes.size / 8 and words_in(bytes) == words_in(old bytes).with_item_at(at, word)

  bytes.store_le64(8 * at, word)
}

// Appends to a string of bits. It keeps the word that `end` is in, since loading that back from a
// row which has just been stored would stall.
data Pen { end: Int, last_word: u64 = 0 }

// Copies `count` bits, and may spoil the row after them. Unless they `may_be_many`, they're at
// most 64.
inline fn Pen.write(
  edit self,
  edit bytes: [u8],
  words: [u64],
  from: Int,
  count: Int,
  may_be_many: Bool,
) {
  require count >= 0
  proved require may_be_many or count <= 64
  claim @end == old @end + count
  claim is_extended(@view(words_in(bytes)), (old self).view(words_in(old bytes)), words, Piece {
    to: old @end,
    from,
    count,
  })

  used = @end & 63
  at = @end >> 6
  first = (@last_word & ~(u64.max_value() >> used)) | (word_from(words, from) >> used)
  store_word(edit bytes, at, first)
  spec var stored = 1
  if may_be_many {
    var done = 0
    loop {
      invariant done == 64 * (stored - 1)
        and has_stored(words_in(bytes), words_in(old bytes), at, stored, first, words, from - used)

      next = from + 64 - used + done
      source = words[next >> 6..(next >> 6) + 9]
      row = rows.shifted(next & 63, rows.row_at(source, 0), rows.row_at(source, 1))
      prove every k in 0..8 { row[k] == field_at(words, next + 64 * k, 64) }
      store_row(edit bytes, at + 1 + (done >> 6), row)
      spec stored += 8
      done += row_bits
      if done > count { break }
    }
  }

  @end += count
  later = word_from(words, from + max(count - (@end & 63), 0))
  @last_word = if used + count < 64 { first } else { later }
  proof pen_extends(
    self,
    words_in(bytes),
    old self,
    words_in(old bytes),
    words,
    from,
    first,
    stored,
  )
}

inline fn store_row(edit bytes: [u8], at: Int, row: Row) {
  claim 0 <= at and at + 8 <= bytes.size / 8
  claim every k in 0..at + 8 {
    words_in(bytes)[k] == if k < at { words_in(old bytes)[k] } else { row[k - at] }
  }

  edit target = bytes[8 * at..8 * at + 64]
  for k in 0..8 { target.store_le64(8 * k, row[k]) }
}

fn Pen.finish(self, edit bytes: [u8]) {
  claim agree_below(words_in(bytes), @view(words_in(old bytes)), @end)

  store_word(edit bytes, @end >> 6, @last_word & ~(u64.max_value() >> (@end & 63)))
  proof last_word_is_kept(words_in(bytes), self, words_in(old bytes))
}

inline fn word_from(words: [u64], bit: Int) -> u64 {
  claim bit >= 0 and result == field_at(words, bit, 64)

  pair = words[bit >> 6..(bit >> 6) + 2]
  proof two_shifts_make_one(pair[0], pair[1], bit & 63)
  (pair[0] <<% (bit & 63)) | ((pair[1] >> 1) >> (63 - (bit & 63)))
}

inline fn row_from(bytes: [u8], bit: Int) -> Row {
  claim has_bits_from(result, words_in(bytes), bit)

  window = bytes[8 * (bit >> 6)..8 * (bit >> 6) + 72]
  first = rows.row_of(k => window.load_le64(8 * k))
  last = rows.row_of(k => window.load_le64(8 * k + 8))

  row = rows.shifted(bit & 63, first, last)
  proof fields_make_row(row, words_in(bytes), bit)
  row
}

// A run of ones and then a run of zeros lead to each leaf and away from it. A walk is between two
// leaves. The next one's key is that of the last for `shared_bits`, then its labels, and then its
// tail, which begins at `tail`. If the whole key were among the labels, it would begin at
// `labels_origin`.
//
// `run_ends` marks the last bit of each run that's yet to end in the shape's seven bytes from
// `window`, and the last run ended at their bit `last_end`.
data Walk {
  shared_bits: Int,
  labels_origin: Int,
  tail: Int,
  window: Int,
  last_end: Int,
  run_ends: u64,
}

// Starts at a leaf that has this many steps in common with the last, after leaving `closed` nodes.
inline fn Page.walk_from(self, shared: Int, closed: Int, tail: Int) -> Walk {
  claim result.is_at_bit(@words(), 2 * closed + shared)
  claim result.shared_bits == shared * @outline.layout.width and result.tail == tail
  claim result.labels_origin == @labels_start + closed * @outline.layout.width

  start = 2 * closed + shared
  run_ends = run_ends_at(@padded, start >> 3)
  Walk {
    shared_bits: shared * @outline.layout.width,
    labels_origin: @labels_start + closed * @outline.layout.width,
    tail,
    window: start >> 3,
    last_end: (start & 7) - 1,
    run_ends: run_ends & (u64.max_value() <<% (start & 7)),
  }
}

inline fn run_ends_at(bytes: [u8], window: Int) -> u64 {
  proved require bytes.size % 8 == 0
  claim 0 <= window and are_run_ends(result, words_in(bytes), window, 8 * window)

  shape = bytes.load_le64(window)
  proof window_has_run_ends(bytes, window)
  (shape ^ (shape >> 1)) & ((u64(1) << 56) - 1)
}

// Returns the length of the next run.
inline fn Walk.pass_run(edit self, bytes: [u8]) -> Int {
  spec from = (old self).next_bit()
  proved require bytes.size % 8 == 0 and @is_at_bit(words_in(bytes), from)
  claim result == run_end(words_in(bytes), from) - from
    and @is_at_bit(words_in(bytes), from + result)
  claim @shared_bits == old @shared_bits
    and @labels_origin == old @labels_origin
    and @tail == old @tail

  while @run_ends == 0 {
    // The run goes on through every window that has been passed.
    invariant every at in from..8 * @window { not is_run_end(words_in(bytes), at) }

    // The prover can do without this, but then takes a quarter of a minute.
    invariant @next_bit() == from
      and 0 <= @window
      and from <= 8 * @window + 56
      and are_run_ends(@run_ends, words_in(bytes), @window, from)

    // So the run goes on through this window too.
    proof window_is_passed(words_in(bytes), @window, from)
    @window += 7
    @last_end -= 56
    @run_ends = run_ends_at(bytes, @window)
  }

  proof lowest_ends_run(@run_ends, words_in(bytes), @window, from)
  end = @run_ends.trailing_zeros()
  @run_ends &= @run_ends - 1
  end - replace(edit @last_end, end)
}

// Goes down to the next leaf, and returns how many bits of its key are in its path.
inline fn Walk.descend(edit self, bytes: [u8], width: Width) -> Int {
  proved require bytes.size % 8 == 0 and @is_at_bit(words_in(bytes), @next_bit())
  claim is_descent(words_in(bytes), old self, self, width, result)

  @shared_bits + @pass_run(bytes) * width
}

// Turns the path of the leaf before into that of the one that the walk has come down to.
inline fn Walk.path_after(self, bytes: [u8], column: Column, before: Row) -> Row {
  proved require column.at < column.of and bytes.size % 8 == 0
  claim is_path_after(result, before, words_in(bytes), self, column)

  spliced(
    before,
    column.share_of(@shared_bits),
    row_from(bytes, @labels_origin + column.first_bit()),
  )
}

// What comes after the key's last bit is left as it happens to be.
inline fn Walk.with_tail(self, bytes: [u8], column: Column, path: Row, path_bits: Int) -> Row {
  proved require column.at < column.of and bytes.size % 8 == 0
  claim is_with_tail(result, path, words_in(bytes), self, column, path_bits)

  spliced(path, column.share_of(path_bits), row_from(bytes, @tail - path_bits + column.first_bit()))
}

inline fn Walk.ascend(edit self, bytes: [u8], width: Width, key_bits: Int, path_bits: Int) {
  proved require bytes.size % 8 == 0 and @is_at_bit(words_in(bytes), @next_bit())
  claim is_ascent(words_in(bytes), old self, self, width, key_bits, path_bits)

  climbed = @pass_run(bytes) * width
  @shared_bits = path_bits - climbed
  @labels_origin += climbed
  @tail += key_bits - path_bits
}

// Puts the keys at the start of `keys`. Returns false unless the page has just as many as its
// outline says, in increasing order.
pub simd fn Page.unpack(self, edit keys: List<Row>) -> Bool {
  claim if result { @is_unpacked_to(keys) }

  if not @has_whole_shape() { return false }

  key_rows = @outline.layout.key_rows()
  keys.grow_to(@outline.leaves * key_rows, rows.blank)
  if key_rows == 1 { return @unpack_column(only_row, edit keys) }

  for at in 0..key_rows {
    invariant at == 0 or @is_sound()
    invariant every done in 0..at { @has_column(Column { at: done, of: key_rows }, keys) }

    if not @unpack_column(Column { at, of: key_rows }, edit keys) { return false }
  }

  for at in 1..@outline.leaves {
    if not rows.is_key_before(
      key_rows,
      i => keys[(at - 1) * key_rows + i],
      i => keys[at * key_rows + i],
    ) {
      return false
    }
  }

  true
}

// Whether the shape has a pair of runs for each leaf, and enters and leaves each node, so that a
// walk can't go past its end.
inline fn Page.has_whole_shape(self) -> Bool {
  var ones = 0, rises = 0, carry = u64(0), last = u64(0)
  for at in 0..@labels_start / 64 {
    last = @padded.load_le64(8 * at)
    ones += last.count_ones()
    rises += (last & ~((last <<% 1) | carry)).count_ones()
    carry = last >> 63
  }

  end = 2 * @outline.nodes
  @outline.leaves > 0
    and end > 0
    and @padded[0] & 1 == 1
    and (@padded[(end - 1) >> 3] >> ((end - 1) & 7)) & 1 == 0
    and last >> (end & 63) == 1
    and ones == @outline.nodes + 1
    and rises == @outline.leaves + 1
}

// Each row of the keys comes from a walk of its own. If there's only one, this checks their order.
inline fn Page.unpack_column(self, column: Column, edit keys: [Row]) -> Bool {
  proved require column.at < column.of
  claim if result { @is_sound() and @has_column(column, keys) }
  claim every i in 0..keys.size { i % column.of == column.at or keys[i] == (old keys)[i] }

  (bytes, width, key_bits) = (@padded[..], @outline.layout.width, @outline.layout.key_bits())
  tails_end = @tails_start + @outline.tail_bits
  in_key = spliced([u64.max_value(); 8], column.share_of(key_bits), rows.blank)
  proof mask_is_key(in_key, column, key_bits)
  var walk = @walk_from(0, 0, @tails_start), last = rows.blank
  for at in 0..@outline.leaves {
    invariant walk.is_before_leaf(self, at)
      and @has_row(at - 1, column.at, last)
      and shared_at(@words(), at) >= 0
    invariant every leaf in 0..at { @is_sound_at(leaf) and @has_row_in(leaf, column, keys) }

    spec above = walk
    path_bits = walk.descend(bytes, width)
    proof walk_descends(self, at, above, walk, path_bits)
    if path_bits > key_bits or walk.tail + key_bits - path_bits > tails_end { return false }

    path = walk.path_after(bytes, column, last)
    whole = walk.with_tail(bytes, column, path, path_bits)
    key = rows.row_of(k => whole[k] & in_key[k])
    proof key_follows(self, at, column.at, last)
    proof path_is_rebuilt(self, at, walk, column, last, path)
    proof key_is_rebuilt(self, at, walk, column, path, whole)
    proof rest_is_masked(self, at, column.at, whole, in_key, key)
    if column.of == 1 and not rows.is_before(last, key) and at > 0 { return false }
    keys[at * column.of + column.at] = key
    last = key

    spec below = walk
    walk.ascend(bytes, width, key_bits, path_bits)
    proof walk_ascends(self, at, below, walk)
    if walk.shared_bits < 0 { return false }
  }

  walk.tail == tails_end
}
