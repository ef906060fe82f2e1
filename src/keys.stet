// Standard codes packed as the tree's keys: every step but the forced last one, each in as few bits
// as the number of crossings allows.
import ./bits { Width }
import ./code { Code }
import ./rows { Row, row_bits }

// A key is a string of bits: `steps` fields of `width` bits, padded with zeros to whole words.
pub data Layout { steps: Size, width: Width } where steps > 0

pub fn Layout.key_bits(self) -> Size { @steps * @width }
pub fn Layout.key_words(self) -> Size { @key_bits().ceil_div(64) }
pub fn Layout.key_rows(self) -> Size { @key_bits().ceil_div(row_bits) }

// The diagram with no crossings has no steps, so its key is a single 0.
pub fn layout_for(crossings: Size) -> Layout {
  highest_step = max(2 * crossings - 1, 1)
  Layout { steps: highest_step, width: highest_step.bit_width() }
}

pub fn key_of(code: Code) -> List<u64> {
  layout = layout_for(code.crossings())
  var words = List.filled(layout.key_words(), u64(0))
  for at, step in code.steps.first_items(layout.steps) {
    bits.set_field(edit words, at * layout.width, layout.width, u64(step))
  }

  words
}

// Returns none if the key isn't a code's.
pub fn code_of(key: [u64], crossings: Size) -> Code? {
  if crossings == 0 {
    return if key.all(word => word == 0) { Code.without_crossings() } else { none }
  }

  layout = layout_for(crossings)
  steps = List.filled_by(layout.steps, at => Int(bits.field(key, at * layout.width, layout.width)))
  Code.completed(steps, crossings)
}

// Any number of keys in the order that they came, each in whole rows.
pub type Keys { entries: List<Entry> = [], rows: List<Row> = [] }
pub Keys is Equal

data Entry { crossings: Size, first_row: Size, end_row: Size }

pub fn Keys.new() -> Keys { Keys {} }

pub fn Keys.with_room(count: Size) -> Keys {
  var keys = Keys {}
  keys.entries.reserve(count)
  keys.rows.reserve(count)
  keys
}

pub inline fn Keys.size(self) -> Size { @entries.size }
pub inline fn Keys.crossings(self, at: Size) -> Size { @entries[at].crossings }

pub inline fn Keys.key(self, at: Size) -> [Row] {
  @rows[@entries[at].first_row..@entries[at].end_row]
}

pub fn Keys.push(edit self, code: Code) {
  key = key_of(code).chunks(8).map(words => rows.row_of(k => words.get(k) else 0))
  @push_rows(code.crossings(), key)
}

pub fn Keys.push_rows(edit self, crossings: Size, key: [Row]) {
  @entries.push(Entry { crossings, first_row: @rows.size, end_row: @rows.size + key.size })
  @rows.extend(key)
}

pub inline fn Keys.push_row(edit self, crossings: Size, key: Row) {
  @entries.push(Entry { crossings, first_row: @rows.size, end_row: @rows.size + 1 })
  @rows.push(key)
}
