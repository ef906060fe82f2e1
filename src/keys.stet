// Standard codes packed as the tree's keys: every step but the forced last one, each in as few bits
// as the number of crossings allows.
import parallel
import ./bits
import ./code { Code }
import ./rows { Row }
import ./tree { Layout }

// The diagram with no crossings has no steps, so its key is a single 0.
pub fn layout_for(crossings: Size) -> Layout {
  highest_step = max(2 * crossings - 1, 1)
  Layout { steps: highest_step, width: highest_step.bit_width() }
}

pub fn key_of(code: Code) -> List<u64> {
  layout = layout_for(code.crossings())
  var words = List.filled(layout.key_words(), u64(0))
  for at, step in code.steps.first_items(layout.steps) {
    bits.set_field(edit words, at * layout.width, layout.width, u64(step))
  }

  words
}

// Returns none if the key isn't a code's.
pub fn code_of(key: [u64], crossings: Size) -> Code? {
  if crossings == 0 {
    return if key.all(word => word == 0) { Code.without_crossings() } else { none }
  }

  layout = layout_for(crossings)
  steps = List.filled_by(layout.steps, at => Int(bits.field(key, at * layout.width, layout.width)))
  Code.completed(steps, crossings)
}

// Any number of keys in the order that they came, each in whole rows.
pub type Keys { entries: List<Entry> = [], rows: List<Row> = [] }
pub Keys is Equal

data Entry { crossings: Size, first_row: Size, end_row: Size }

pub fn Keys.new() -> Keys { Keys {} }

pub fn Keys.with_room(count: Size) -> Keys {
  var keys = Keys {}
  keys.entries.reserve(count)
  keys.rows.reserve(count)
  keys
}

pub inline fn Keys.size(self) -> Size { @entries.size }
pub inline fn Keys.crossings(self, at: Size) -> Size { @entries[at].crossings }

pub inline fn Keys.key(self, at: Size) -> [Row] {
  @rows[@entries[at].first_row..@entries[at].end_row]
}

pub fn Keys.push(edit self, code: Code) {
  words = key_of(code)
  @push_rows(
    code.crossings(),
    words.size.ceil_div(8),
    i => rows.row_of(k => words.get(8 * i + k) else 0),
  )
}

pub inline fn Keys.push_rows(edit self, crossings: Size, count: Size, row: fn(Size) -> Row) {
  @entries.push(Entry { crossings, first_row: @rows.size, end_row: @rows.size + count })
  for i in 0..count { @rows.push(row(i)) }
}

// Visits each key's number of crossings, and its words.
pub inline fn Keys.each_key(self, visit: fn(Size, [u64])) {
  for at in 0..@size() {
    key = @key(at)
    visit(
      @crossings(at),
      List.filled_by(layout_for(@crossings(at)).key_words(), i => key[i / 8][i % 8]),
    )
  }
}

// Different keys in increasing order, all with the same number of crossings.
pub type Group { pub readonly crossings: Size, words: List<u64> }

pub fn Group.layout(self) -> Layout { layout_for(@crossings) }
pub fn Group.size(self) -> Size { @words.size / @layout().key_words() }
pub fn Group.key(self, at: Size) -> [u64] { @words.chunk(at, @layout().key_words()) }

// Returns the groups in order of their number of crossings.
pub fn sorted_groups(parts: [Keys]) -> List<Group> {
  var by_crossings = Map<Size, List<u64>>()
  for part in parts {
    part.each_key((crossings, key) => by_crossings.get_or_insert(crossings, []).extend(key))
  }

  var groups = List<Group>()
  for crossings in by_crossings.keys().sorted() {
    words = by_crossings.swap_remove(crossings) else panic("it's one of the map's keys")
    groups.push(Group { crossings, words: sorted_set(words, layout_for(crossings).key_words()) })
  }

  groups
}

// Having its first word at hand saves most comparisons a cache miss.
data SortEntry { first_word: u64, at: Size }

fn sorted_set(words: [u64], key_words: Size) -> List<u64> {
  var entries = List.filled_by(words.size / key_words, at => {
    SortEntry { first_word: words[at * key_words], at }
  })

  parallel.sort_with(edit entries, (a, b) => {
    if a.first_word != b.first_word { return a.first_word < b.first_word }
    words.chunk(a.at, key_words) < words.chunk(b.at, key_words)
  })

  var sorted = List<u64>()
  sorted.reserve(words.size)
  for entry in entries {
    key = words.chunk(entry.at, key_words)
    if not sorted.ends_with(key) { sorted.extend(key) }
  }

  sorted
}
