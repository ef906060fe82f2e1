// Standard codes packed as the tree's keys: every step but the forced last one, each in as few bits
// as the number of crossings allows. A signed code's key goes on with a bit for each crossing's
// sign, so the keys that differ only in their signs are neighbors.
part proofs/keys

import ./bits { Width, bit_at, field_at }
import ./code { Code, are_different_steps, is_code }
import ./diagram { Passage }
import ./standard { standard_code, standard_signs }
import ./rows { Column, Row, row_bits }

// A key is a string of bits: `steps` fields of `width` bits, padded with zeros to whole words.
pub data Layout { steps: Size, width: Width } where steps > 0

pub fn Layout.key_bits(self) -> Size { @steps * @width }
pub fn Layout.key_words(self) -> Size { @key_bits().ceil_div(64) }
pub fn Layout.key_rows(self) -> Size { @key_bits().ceil_div(row_bits) }

// The diagram with no crossings has no steps, so its key is a single 0.
pub fn layout_for(crossings: Size) -> Layout {
  claim result.steps == max(2 * crossings - 1, 1) and result.width == width_for(2 * crossings)

  highest_step = max(2 * crossings - 1, 1)
  Layout { steps: highest_step, width: highest_step.bit_width() }
}

// Keys of one kind have the same layout, and are kept together. The tree has them in this order.
pub data Kind { crossings: Size, is_signed: Bool = false }
pub Kind is Ordered

// The kind's place in that order.
pub inline fn Kind.place(self) -> Int { 2 * @crossings + Int(@is_signed) }

// The signs are padded to whole fields, which the tree takes for more steps.
pub fn Kind.layout(self) -> Layout {
  claim result.steps * result.width
    == key_bits_for(2 * @crossings, if @is_signed { @crossings } else { 0 })

  Layout { steps, width } = layout_for(@crossings)
  Layout { steps: steps + if @is_signed { @crossings.ceil_div(width) } else { 0 }, width }
}

pub fn kind_of(code: Code) -> Kind {
  Kind { crossings: code.crossings(), is_signed: not code.signs.is_empty() }
}

// The words have each of the code's steps but the last, then its signs, and then zeros.
pub spec fn is_key(words: [u64], steps: [Int], signs: [Bool]) -> Bool {
  (kept, width) = (max(steps.size - 1, 0), width_for(steps.size))
  kept * width + signs.size <= 64 * words.size
    and (every k in 0..kept { field_at(words, k * width, width) == steps[k] })
    and every i in kept * width..64 * words.size {
      bit_at(words, i) == (signs.get(i - kept * width) == true)
    }
}

// How many bits a step takes, in a code that has this many.
pub spec fn width_for(size: Int) -> Int {
  claim 1 <= result <= 57

  u64((size - 1).clamp(1, (1 << 57) - 1)).bit_width()
}

pub spec fn key_bits_for(size: Int, sign_count: Int) -> Int {
  width = width_for(size)
  (max(size - 1, 1) + (sign_count + width - 1) / width) * width
}

pub spec fn Kind.is_of(self, steps: [Int], signs: [Bool]) -> Bool {
  steps.size == 2 * @crossings
    and signs.size == if @is_signed { @crossings } else { 0 }
    and (@crossings > 0 or not @is_signed)
}

pub fn key_of(code: Code) -> List<u64> {
  claim is_key(result, code.steps, code.signs)
  claim result.size == (key_bits_for(code.steps.size, code.signs.size) + 63) / 64

  layout = layout_for(code.crossings())
  var words = List.filled(kind_of(code).layout().key_words(), u64(0))
  for at, step in code.steps.first_items(layout.steps) {
    invariant words.size == kind_of(code).layout().key_words()
      and has_steps(words, code.steps, at, layout.width)

    spec before = words
    bits.set_field(edit words, at * layout.width, layout.width, u64(step))
    proof one_more_step(before, words, code.steps, at, layout.width)
  }

  for at, is_minus in code.signs {
    invariant words.size == kind_of(code).layout().key_words()
      and is_key(words, code.steps, code.signs[..at])

    spec before = words
    bits.set_field(edit words, layout.key_bits() + at, 1, u64(Int(is_minus)))
    proof one_more_sign(before, words, code.steps, code.signs, at)
  }

  words
}

// Returns none if the key isn't a code's.
pub fn code_of(key: [u64], kind: Kind) -> Code? {
  // A code's key gives back that code, with its last step and its signs.
  claim every steps: List<Int> {
    every signs: List<Bool> {
      if is_code(steps) and kind.is_of(steps, signs) and is_key(key, steps, signs) {
        result is some(found) and found.steps == steps and found.signs == signs
      }
    }
  }

  crossings = kind.crossings
  if crossings == 0 {
    return if key.all(word => word == 0) { Code.without_crossings() } else { none }
  }

  layout = layout_for(crossings)
  steps = List.filled_by(layout.steps, at => Int(bits.field(key, at * layout.width, layout.width)))
  signs = List.filled_by(
    if kind.is_signed { crossings } else { 0 },
    at => bits.field(key, layout.key_bits() + at, 1) == 1,
  )

  spec stored = signs
  completed = Code.completed(steps, signs, crossings)
  prove every whole: List<Int> {
    every own: List<Bool> {
      if is_code(whole) and kind.is_of(whole, own) and is_key(key, whole, own) {
        completed is some(found) and found.steps == whole and found.signs == own
      }
    }
  } by {
    prove every at in 0..own.size { stored[at] == own[at] } by {
      bits.field_has_bits(key, layout.key_bits() + at, 1)
    }

    if completed is some(found) { code.last_step_is_forced(found.steps, whole) }
  }

  completed
}

// Does the same for a key that's in whole rows.
pub inline fn code_of_rows(key: [Row], kind: Kind) -> Code? {
  code_of(key.flat_map(row => row.list()), kind)
}

// The rows have the key's bits up to its signs, and then zeros.
pub spec fn is_stripped(unsigned: [Row], key: [Row], crossings: Int) -> Bool {
  kept = key_bits_for(2 * crossings, 0)
  unsigned.size == (kept + row_bits - 1) / row_bits
    and unsigned.size <= key.size
    and every at in 0..unsigned.size { is_cut(unsigned[at], key[at], kept - at * row_bits) }
}

spec fn is_cut(cut: Row, row: Row, count: Int) -> Bool {
  every i in 0..row_bits { bit_at(cut, i) == (i < count and bit_at(row, i)) }
}

// Makes `unsigned` the key of the same code without its signs.
pub inline fn write_unsigned(key: [Row], crossings: Size, edit unsigned: List<Row>) {
  claim is_stripped(unsigned, key, crossings)

  layout = layout_for(crossings)
  unsigned.clear()
  for at in 0..layout.key_rows() {
    invariant unsigned.size == at <= key.size and every done in 0..at {
      is_cut(unsigned[done], key[done], layout.key_bits() - done * row_bits)
    }

    kept = Column { at, of: layout.key_rows() }.share_of(layout.key_bits())
    unsigned.push(rows.spliced(key[at], kept, rows.blank))
  }
}

// Any number of keys in the order that they came, each in whole rows.
pub type Keys { spans: List<Span> = [], rows: List<Row> = [] }
  claim every span in @spans { span.first_row <= span.end_row <= @rows.size }

pub Keys is Equal

// What stands for a diagram wherever it's stored or looked for.
pub spec data Key { kind: Kind, rows: List<Row> }

pub spec fn Key.is_of(self, steps: [Int], signs: [Bool]) -> Bool {
  @kind.is_of(steps, signs)
    and @rows.size == (key_bits_for(steps.size, signs.size) + row_bits - 1) / row_bits
    and is_key(words_of(@rows), steps, signs)
}

// It's the key of the diagram's standard code.
pub spec fn Key.is_for(self, passages: [Passage]) -> Bool {
  @is_of(standard_code(passages), standard_signs(passages))
}

// It's what's left of the other key when that's stripped of any signs.
pub spec fn Key.is_left_of(self, other: Key) -> Bool {
  @kind == Kind { crossings: other.kind.crossings }
    and is_stripped(@rows, other.rows, @kind.crossings)
}

pub spec fn Keys.listed(self) -> [Key] {
  @spans.map(span => Key {
    kind: span.kind,
    rows: @rows.slice(span.first_row, span.end_row) else [],
  })
}

// A key stands for just one code, and a code has just one key, whichever code packed it.
pub proof fn keys_match_codes(
  key: Key,
  steps: [Int],
  signs: [Bool],
  other_key: Key,
  other_steps: [Int],
  other_signs: [Bool],
) {
  require is_code(steps), key.is_of(steps, signs)
  require is_code(other_steps), other_key.is_of(other_steps, other_signs)
  claim (key == other_key) == (steps == other_steps and signs == other_signs)

  if key == other_key { code.last_step_is_forced(steps, other_steps) }

  if steps == other_steps and signs == other_signs {
    one_key_per_code(words_of(key.rows), words_of(other_key.rows), steps, signs)
    same_words_same_rows(key.rows, other_key.rows)
  }
}

// Stripping a code's key leaves the key of its steps alone.
pub proof fn stripping_keeps_steps(unsigned: Key, key: Key, steps: [Int], signs: [Bool]) {
  require key.is_of(steps, signs), unsigned.is_left_of(key)
  claim unsigned.is_of(steps, [])

  (words, left) = (words_of(key.rows), words_of(unsigned.rows))
  (kept, width) = (max(steps.size - 1, 0), width_for(steps.size))
  prove every i in 0..64 * left.size {
    bit_at(left, i) == (i < kept * width and bit_at(words, i))
  } by {
    rows_have_bits(unsigned.rows, i)
    rows_have_bits(key.rows, i)
  }

  prove every k in 0..kept { field_at(left, k * width, width) == steps[k] } by {
    bits.same_field(words, left, k * width, width)
  }
}

// Where one of the keys is in `rows`.
data Span { kind: Kind, first_row: Size, end_row: Size }

pub fn Keys.new() -> Keys { Keys {} }

pub fn Keys.with_room(count: Size) -> Keys {
  claim result.listed().size == 0

  var keys = Keys {}
  keys.spans.reserve(count)
  keys.rows.reserve(count)
  keys
}

pub inline fn Keys.size(self) -> Size { @spans.size }
pub inline fn Keys.kind(self, at: Size) -> Kind { @spans[at].kind }

pub inline fn Keys.key(self, at: Size) -> [Row] { @rows[@spans[at].first_row..@spans[at].end_row] }

pub simd fn Keys.without_signs(self) -> Keys {
  claim result.listed().size == @listed().size
  claim every at, key in @listed() { result.listed()[at].is_left_of(key) }

  var codes = Keys.with_room(@size()), unsigned = List<Row>()
  for at in 0..@size() {
    invariant codes.listed().size == at
      and every done in 0..at { codes.listed()[done].is_left_of(@listed()[done]) }

    write_unsigned(@key(at), @kind(at).crossings, edit unsigned)
    codes.push_rows(Kind { crossings: @kind(at).crossings }, unsigned)
  }

  codes
}

pub fn Keys.push(edit self, code: Code) {
  claim @listed().size == (old self).listed().size + 1
    and (old self).listed().is_prefix_of(@listed())
  claim @listed()[@listed().size - 1].is_of(code.steps, code.signs)

  words = key_of(code)
  key = List.filled_by(words.size.ceil_div(8), at => rows.row_of(k => words.get(8 * at + k) else 0))
  proof padding_keeps_key(words, words_of(key), code.steps, code.signs)
  @push_rows(kind_of(code), key)
}

pub fn Keys.push_rows(edit self, kind: Kind, key: [Row]) {
  claim @listed() == (old self).listed() + [Key { kind, rows: key }]

  @spans.push(Span { kind, first_row: @rows.size, end_row: @rows.size + key.size })
  @rows.extend(key)
}

pub inline fn Keys.push_row(edit self, kind: Kind, key: Row) {
  claim @listed() == (old self).listed() + [Key { kind, rows: [key] }]

  @spans.push(Span { kind, first_row: @rows.size, end_row: @rows.size + 1 })
  @rows.push(key)
}
