// Standard codes packed as the tree's keys: every step but the forced last one, each in as few bits
// as the number of crossings allows.
import parallel
import ./bits
import ./code { Code }
import ./tree { Layout }

// The diagram with no crossings has no steps, so its key is a single 0.
pub fn layout_for(crossings: Size) -> Layout {
  highest_step = max(2 * crossings - 1, 1)
  Layout { steps: highest_step, width: highest_step.bit_width() }
}

pub fn key_of(code: Code) -> List<u64> {
  var key = List<u64>()
  append_key(code, edit key)
  key
}

fn append_key(code: Code, edit words: List<u64>) {
  layout = layout_for(code.crossings())
  start = words.size
  words.grow_by(layout.key_words(), 0)
  for at, step in code.steps.first_items(layout.steps) {
    bits.set_field(edit words[start..], at * layout.width, layout.width, u64(step))
  }
}

// Returns none if the key isn't a code's.
pub fn code_of(key: [u64], crossings: Size) -> Code? {
  if crossings == 0 {
    return if key == [0] { Code.without_crossings() } else { none }
  }

  layout = layout_for(crossings)
  steps = List.filled_by(layout.steps, at => Int(bits.field(key, at * layout.width, layout.width)))
  Code.completed(steps, crossings)
}

// Any number of keys in the order that they came, each after a word with its number of crossings.
pub type Keys { words: List<u64> = [] }

pub fn Keys.new() -> Keys { Keys {} }

pub fn Keys.push(edit self, code: Code) {
  @words.push(u64(code.crossings()))
  append_key(code, edit @words)
}

// Visits each key's number of crossings, and the key.
pub inline fn Keys.each_key(self, visit: fn(Size, [u64])) {
  var at = 0
  while at < @words.size {
    crossings = Size(@words[at])
    end = at + 1 + layout_for(crossings).key_words()
    visit(crossings, @words[at + 1..end])
    at = end
  }
}

// Different keys in increasing order, all with the same number of crossings.
pub type Group { pub readonly crossings: Size, words: List<u64> }

pub fn Group.layout(self) -> Layout { layout_for(@crossings) }
pub fn Group.size(self) -> Size { @words.size / @layout().key_words() }
pub fn Group.key(self, at: Size) -> [u64] { @words.chunk(at, @layout().key_words()) }

// Returns the groups in order of their number of crossings.
pub fn sorted_groups(parts: [Keys]) -> List<Group> {
  var by_crossings = Map<Size, List<u64>>()
  for part in parts {
    part.each_key((crossings, key) => by_crossings.get_or_insert(crossings, []).extend(key))
  }

  var groups = List<Group>()
  for crossings in by_crossings.keys().sorted() {
    words = by_crossings.swap_remove(crossings) else panic("it's one of the map's keys")
    groups.push(Group { crossings, words: sorted_set(words, layout_for(crossings).key_words()) })
  }

  groups
}

// Having its first word at hand saves most comparisons a cache miss.
data SortEntry { first_word: u64, at: Size }

fn sorted_set(words: [u64], key_words: Size) -> List<u64> {
  var entries = List.filled_by(words.size / key_words, at => {
    SortEntry { first_word: words[at * key_words], at }
  })

  parallel.sort_with(edit entries, (a, b) => {
    if a.first_word != b.first_word { return a.first_word < b.first_word }
    words.chunk(a.at, key_words) < words.chunk(b.at, key_words)
  })

  var sorted = List<u64>()
  sorted.reserve(words.size)
  for entry in entries {
    key = words.chunk(entry.at, key_words)
    if not sorted.ends_with(key) { sorted.extend(key) }
  }

  sorted
}
