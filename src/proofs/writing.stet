part of page

// The counts of page_format.stet, worked out from how many steps the keys share.
spec fn shared_in(shared: [Size], leaf: Int) -> Int {
  if 0 <= leaf < shared.size { shared[leaf] } else { 0 }
}

spec fn depth_in(shared: [Size], leaf: Int) -> Int {
  max(shared_in(shared, leaf), shared_in(shared, leaf + 1)) + 1
}

spec fn closed_in(shared: [Size], leaf: Int) -> Int {
  decreases leaf
  claim result >= 0

  if leaf <= 0 {
    0
  } else {
    closed_in(shared, leaf - 1) + depth_in(shared, leaf - 1) - shared_in(shared, leaf)
  }
}

spec fn tails_in(shared: [Size], steps: Int, leaf: Int) -> Int {
  decreases leaf

  if leaf <= 0 {
    0
  } else {
    tails_in(shared, steps, leaf - 1) + steps - depth_in(shared, leaf - 1)
  }
}

spec fn down_in(shared: [Size], leaf: Int) -> Int {
  2 * closed_in(shared, leaf) + shared_in(shared, leaf)
}

spec fn up_in(shared: [Size], leaf: Int) -> Int {
  2 * closed_in(shared, leaf) + depth_in(shared, leaf)
}

// Some bits that are copied.
spec data Piece { to: Int, from: Int, count: Int }

spec fn is_copied(words: [u64], source: [u64], piece: Piece) -> Bool {
  opaque
  every at in piece.to..piece.to + piece.count {
    bit_at(words, at) == bit_at(source, at - piece.to + piece.from)
  }
}

spec fn agree_below(a: [u64], b: [u64], end: Int) -> Bool {
  every at in 0..end { bit_at(a, at) == bit_at(b, at) }
}

// Each of the first `count` keys begins with so many steps of the one before.
spec fn are_shared(shared: [Size], words: [u64], starts: [Size], width: Int, count: Int) -> Bool {
  shared.size == starts.size + 1
    and shared[0] == 0
    and shared[starts.size] == 0
    and every i in 1..min(count, starts.size) {
      is_copied(words, words, Piece {
        to: 64 * starts[i - 1],
        from: 64 * starts[i],
        count: shared[i] * width,
      })
    }
}

proof fn leading_bits_agree(a: u64, b: u64) {
  claim every k in 0..64 {
    63 - k >= (a ^ b).leading_zeros() or has_bit(a, k) == has_bit(b, k)
  } by bits
}

proof fn equal_words_are_shared(words: [u64], a: Int, b: Int, word: Int, count: Int) {
  require 0 <= a, 0 <= b, 0 <= word, a + word < words.size, b + word < words.size
  require every k in a..a + word { bits.word_at(words, k) == bits.word_at(words, k - a + b) }
  require count <= 64 * word + (words[a + word] ^ words[b + word]).leading_zeros()
  claim is_copied(words, words, Piece { to: 64 * a, from: 64 * b, count })

  leading_bits_agree(words[a + word], words[b + word])
}

// The shape

spec fn has_runs(words: [u64], shared: [Size], leaf: Int) -> Bool {
  every at in down_in(shared, leaf)..down_in(shared, leaf + 1) {
    shape_bit(words, at) == (at < up_in(shared, leaf))
  }
}

// The shape is whole, and lies before `end`.
spec fn has_shape(words: [u64], shared: [Size], end: Int) -> Bool {
  opaque
  last = down_in(shared, shared.size - 1)
  last < end and shape_bit(words, last) and every leaf in 0..shared.size - 1 {
    down_in(shared, leaf + 1) <= last and has_runs(words, shared, leaf)
  }
}

spec fn marks_runs(changes: [u64], shared: [Size], leaf: Int) -> Bool {
  every at in down_in(shared, leaf)..down_in(shared, leaf + 1) {
    shape_bit(changes, at) == (at == down_in(shared, leaf) or at == up_in(shared, leaf))
  }
}

spec fn are_changes(changes: [u64], shared: [Size], count: Int) -> Bool {
  (every leaf in 0..count {
    down_in(shared, leaf + 1) <= down_in(shared, count) and marks_runs(changes, shared, leaf)
  }) and every at in down_in(shared, count)..64 * changes.size { not shape_bit(changes, at) }
}

spec fn follows_changes(words: [u64], changes: [u64], end: Int) -> Bool {
  every at in 0..end {
    shape_bit(words, at) == (shape_bit(words, at - 1) != shape_bit(changes, at))
  }
}

spec fn filled_in(changes: u64) -> u64 {
  a = changes ^ (changes <<% 1)
  b = a ^ (a <<% 2)
  c = b ^ (b <<% 4)
  d = c ^ (c <<% 8)
  e = d ^ (d <<% 16)
  e ^ (e <<% 32)
}

proof fn runs_are_filled_in(changes: u64, carry: u64) {
  require carry <= 1

  spec word = filled_in(changes ^ carry)
  claim has_bit(word, 0) == ((carry == 1) != has_bit(changes, 0)) by bits
  claim every k in 1..64 {
    has_bit(word, k) == (has_bit(word, k - 1) != has_bit(changes, k))
  } by bits

  claim word >> 63 == Int(has_bit(word, 63)) by bits
}

proof fn word_follows_changes(before: [u64], after: [u64], changes: [u64], at: Int, carry: u64) {
  require 0 <= at < before.size == changes.size, follows_changes(before, changes, 64 * at)
  require carry == Int(shape_bit(before, 64 * at - 1)),
    after == before.with_item_at(at, filled_in(changes[at] ^ carry))
  claim follows_changes(after, changes, 64 * at + 64)
    and after[at] >> 63 == Int(shape_bit(after, 64 * at + 63))

  runs_are_filled_in(changes[at], carry)
}

proof fn end_is_marked(before: [u8], after: [u8], end: Int) {
  require before.size % 8 == 0, 0 <= end < 8 * before.size
  require after == before.with_item_at(end / 8, before[end / 8] | (u8(1) << (end % 8)))
  claim every at in 0..end + 1 {
    shape_bit(words_in(after), at) == (at == end or shape_bit(words_in(before), at))
  } by {
    shape_is_in_bytes(before, at)
  }
}

proof fn changes_make_runs(words: [u64], changes: [u64], shared: [Size], leaf: Int) {
  require 0 <= leaf < shared.size - 1, shared[0] == 0, are_changes(changes, shared, shared.size - 1)
  require follows_changes(words, changes, down_in(shared, shared.size - 1))
  decreases leaf
  claim has_runs(words, shared, leaf)

  if leaf > 0 { changes_make_runs(words, changes, shared, leaf - 1) }
  prove not shape_bit(words, down_in(shared, leaf) - 1)
}

proof fn changes_make_shape(unended: [u64], words: [u64], changes: [u64], shared: [Size]) {
  spec end = down_in(shared, shared.size - 1)

  require shared.size > 0,
    shared[0] == 0,
    are_changes(changes, shared, shared.size - 1),
    end < 64 * words.size
  require follows_changes(unended, changes, 64 * words.size)
  require every at in 0..end + 1 {
    shape_bit(words, at) == (at == end or shape_bit(unended, at))
  }

  claim has_shape(words, shared, 64 * words.size)

  prove every leaf in 0..shared.size - 1 { has_runs(words, shared, leaf) } by {
    changes_make_runs(unended, changes, shared, leaf)
  }
}

proof fn shape_stays(before: [u64], after: [u64], shared: [Size], end: Int) {
  require has_shape(before, shared, end), end % 64 == 0, agree_below(before, after, end)
  claim has_shape(after, shared, end)

  prove every at in 0..end { shape_bit(after, at) == shape_bit(before, at) } by {
    prove bit_at(before, at / 64 * 64 + 63 - at % 64) == bit_at(after, at / 64 * 64 + 63 - at % 64)
  }
}

// The pen

// The words, with the one that the pen is in as the pen has it.
spec fn Pen.view(self, words: [u64]) -> [u64] {
  opaque

  claim result.size == max(@end / 64, 0) + 1
  claim every at in 0..result.size {
    result[at] == if at == result.size - 1 { @last_word } else { bits.word_at(words, at) }
  }

  range_list(0, @end / 64).map(at => bits.word_at(words, at)) + [@last_word]
}

spec fn is_extended(after: [u64], before: [u64], source: [u64], piece: Piece) -> Bool {
  piece.to >= 0 and agree_below(before, after, piece.to) and is_copied(after, source, piece)
}

// From `at`, there's the word `first` and then the source's, up to `count` words in all.
spec fn has_stored(
  words: [u64],
  before: [u64],
  at: Int,
  count: Int,
  first: u64,
  source: [u64],
  origin: Int,
) -> Bool {
  0 <= at
    and 0 < count
    and at + count <= words.size == before.size
    and words[at] == first
    and (every k in 0..at { words[k] == before[k] })
    and every k in at + 1..at + count { words[k] == field_at(source, origin + 64 * (k - at), 64) }
}

proof fn two_shifts_make_one(first: u64, second: u64, offset: Int) {
  require 0 <= offset < 64
  claim (first <<% offset) | ((second >> 1) >> (63 - offset))
    == bits.field_in(first, second, offset, 64)
}

proof fn pen_extends(
  pen: Pen,
  words: [u64],
  was: Pen,
  before: [u64],
  source: [u64],
  from: Int,
  first: u64,
  stored: Int,
) {
  spec (at, used, count) = (was.end / 64, was.end % 64, pen.end - was.end)

  require 0 <= was.end <= pen.end, 0 <= from, pen.end / 64 <= at + stored
  require first
    == (was.last_word & ~(u64.max_value() >> used)) | (field_at(source, from, 64) >> used)
  require has_stored(words, before, at, stored, first, source, from - used)
  require pen.last_word
    == if used + count < 64 {
      first
    } else {
      field_at(source, from + max(count - pen.end % 64, 0), 64)
    }

  claim is_extended(pen.view(words), was.view(before), source, Piece { to: was.end, from, count })

  view = pen.view(words)
  prove every i in was.end..pen.end { bit_at(view, i) == bit_at(source, i - was.end + from) } by {
    if i / 64 == at {} else {
      prove view[i / 64] == field_at(source, from - used + 64 * (i / 64 - at), 64)
    }
  }
}

proof fn last_word_is_kept(words: [u64], pen: Pen, before: [u64]) {
  require 0 <= pen.end < 64 * before.size
  require words
    == before.with_item_at(pen.end / 64, pen.last_word & ~(u64.max_value() >> (pen.end % 64)))
  claim agree_below(words, pen.view(before), pen.end)
}

// The page

spec data Plan { outline: Outline, shared: List<Size>, source: List<u64>, starts: List<Size> }

spec fn Plan.key_start(self, leaf: Int) -> Int {
  if 0 <= leaf < @starts.size { 64 * @starts[leaf] } else { 0 }
}

spec fn Plan.label_piece(self, leaf: Int) -> Piece {
  (shared, width) = (shared_in(@shared, leaf), @outline.layout.width)
  Piece {
    to: labels_start_of(@outline) + (closed_in(@shared, leaf) + shared) * width,
    from: @key_start(leaf) + shared * width,
    count: (depth_in(@shared, leaf) - shared) * width,
  }
}

spec fn Plan.tail_piece(self, leaf: Int) -> Piece {
  Layout { steps, width } = @outline.layout
  Piece {
    to: tails_start_of(@outline) + tails_in(@shared, steps, leaf) * width,
    from: @key_start(leaf) + depth_in(@shared, leaf) * width,
    count: (steps - depth_in(@shared, leaf)) * width,
  }
}

spec fn Plan.piece(self, at: Int) -> Piece {
  if at < @starts.size { @label_piece(at) } else { @tail_piece(at - @starts.size) }
}

spec fn is_placed(words: [u64], source: [u64], piece: Piece, end: Int) -> Bool {
  0 <= piece.to
    and 0 <= piece.count
    and piece.to + piece.count <= end
    and is_copied(words, source, piece)
}

// The shape and the first `count` pieces are there, all before `end`.
spec fn Plan.is_built(self, words: [u64], count: Int, end: Int) -> Bool {
  opaque
  labels_start_of(@outline) <= end
    and has_shape(words, @shared, labels_start_of(@outline))
    and every at in 0..count { is_placed(words, @source, @piece(at), end) }
}

proof fn shape_begins_page(bytes: [u8], plan: Plan) {
  spec end = labels_start_of(plan.outline)

  require end / 8 <= bytes.size, has_shape(words_in(bytes[..end / 8]), plan.shared, end)

  claim plan.is_built(words_in(bytes), 0, end)

  shape_stays(words_in(bytes[..end / 8]), words_in(bytes), plan.shared, end)
}

proof fn pieces_stay(before: [u64], after: [u64], plan: Plan, count: Int, end: Int) {
  require plan.is_built(before, count, end), agree_below(before, after, end)
  claim plan.is_built(after, count, end)

  unfold plan.is_built(before, count, end)
  shape_stays(before, after, plan.shared, labels_start_of(plan.outline))
}

proof fn pen_begins(words: [u64], pen: Pen, plan: Plan, count: Int, end: Int) {
  require plan.is_built(words, count, end), end <= pen.end, pen.end % 64 == 0
  claim plan.is_built(pen.view(words), count, pen.end)

  pieces_stay(words, pen.view(words), plan, count, end)
}

proof fn one_more_piece(before: [u64], after: [u64], plan: Plan, at: Int) {
  spec piece = plan.piece(at)

  require plan.is_built(before, at, piece.to),
    piece.count >= 0,
    is_extended(after, before, plan.source, piece)

  claim plan.is_built(after, at + 1, piece.to + piece.count)

  pieces_stay(before, after, plan, at, piece.to)
}

proof fn shape_gives_counts(words: [u64], shared: [Size], end: Int, steps: Int, leaf: Int) {
  require has_shape(words, shared, end), 0 <= leaf < shared.size - 1, shared[0] == 0
  decreases leaf
  claim way_down(words, leaf) == down_in(shared, leaf)
    and way_up(words, leaf) == up_in(shared, leaf)
  claim way_down(words, leaf + 1) == down_in(shared, leaf + 1)
  claim closed_before(words, leaf) == closed_in(shared, leaf)
  claim tails_before(words, steps, leaf) == tails_in(shared, steps, leaf)

  if leaf > 0 { shape_gives_counts(words, shared, end, steps, leaf - 1) }
  unfold has_shape(words, shared, end)
  run_ends_after(words, down_in(shared, leaf), up_in(shared, leaf) - 1)
  run_ends_after(words, up_in(shared, leaf), down_in(shared, leaf + 1) - 1)
}

proof fn bit_is_copied(words: [u64], source: [u64], piece: Piece, at: Int) {
  require is_copied(words, source, piece), 0 <= at < piece.count
  claim bit_at(words, piece.to + at) == bit_at(source, piece.from + at)
}

proof fn built_page_has_bit(page: Page, plan: Plan, end: Int, leaf: Int, at: Int) {
  spec width = plan.outline.layout.width

  require page.outline == plan.outline, plan.is_built(page.words(), 2 * plan.starts.size, end)
  require are_shared(plan.shared, plan.source, plan.starts, width, plan.starts.size)
  require 0 <= leaf < plan.starts.size, 0 <= at < page.key_bits()
  decreases leaf

  claim page.key_bit(leaf, at) == bit_at(plan.source, 64 * plan.starts[leaf] + at)

  (words, shared_bits, path_bits) =
    (page.words(), plan.shared[leaf] * width, depth_in(plan.shared, leaf) * width)
  unfold plan.is_built(words, 2 * plan.starts.size, end)
  shape_gives_counts(
    words,
    plan.shared,
    labels_start_of(plan.outline),
    plan.outline.layout.steps,
    leaf,
  )
  prove page.shared_bits(leaf) == shared_bits and page.path_bits(leaf) == path_bits
  if at < shared_bits {
    built_page_has_bit(page, plan, end, leaf - 1, at)
  } else if at < path_bits {
    bit_is_copied(words, plan.source, plan.piece(leaf), at - shared_bits)
  }
}

proof fn copy_has_keys(other: Page, page: Page, plan: Plan) {
  spec end = tails_start_of(plan.outline) + plan.outline.tail_bits

  require other.is_copy_of(page),
    page.outline == plan.outline,
    plan.is_built(page.words(), 2 * plan.starts.size, end)
  require are_shared(
    plan.shared, plan.source, plan.starts, plan.outline.layout.width, plan.starts.size,
  )

  claim other.has_keys(plan.source, plan.starts)

  pieces_stay(page.words(), other.words(), plan, 2 * plan.starts.size, end)
  prove every leaf, start in plan.starts {
    every at in 0..other.key_bits() {
      other.key_bit(leaf, at) == bit_at(plan.source, 64 * start + at)
    }
  } by {
    built_page_has_bit(other, plan, end, leaf, at)
  }
}
