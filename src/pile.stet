// Keys of one kind, packed without gaps, to be sorted and then searched for or made into pages. A
// key's index says when it was put on the pile.
import sorted/numbers
import ./bits
import ./catalog { Damaged, Entry }
import ./index { Index, hash_of }
import ./keys { Kind, Layout }
import ./page { Outline, Page, slack_words }
import ./rows { Column, Row, only_row }

pub type Pile {
  pub readonly kind: Kind,
  key_words: Size,
  words: List<u64> = [],
  pub readonly size: Size = 0,
}

pub fn Pile.new(kind: Kind) -> Pile { Pile { kind, key_words: kind.layout().key_words() } }

pub inline fn Pile.push(edit self, key: [Row]) {
  for row in key { @words.extend(row) }
  @size += 1
  @words.truncate(@size * @key_words)
}

// `order` has the index of each different key, in the keys' order. Each repeat has the index of a
// key that's left out of it, and that of the same key in it.
pub type SortedPile {
  pub readonly kind: Kind,
  layout: Layout,
  key_bits: Size,
  key_words: Size,
  words: List<u64>,
  pub readonly size: Size,
  pub readonly order: List<Int>,
  pub readonly repeats: List<(Size, Size)>,
}

// Part of the order whose keys all have the same first `bit` bits.
data Tie { from: Size, to: Size, bit: Size }

// Sorts plain numbers, each of which is as much of a key as fits above its index. The keys that tie
// are then sorted by their next bits.
pub fn Pile.sorted(take self) -> SortedPile {
  layout = @kind.layout()
  index_bits = @size.bit_width()
  index_mask = (1 << index_bits) - 1
  @words.grow_by(slack_words, 0)

  var order = List.filled_by(@size, i => i), repeats = List<(Size, Size)>()
  var ties = [Tie { from: 0, to: @size, bit: 0 }].list()
  while ties.pop() is some(tie) {
    width = min(63 - index_bits, layout.key_bits() - tie.bit)
    for i in reverse tie.from..tie.to {
      if i >= 16 {
        @words.prefetch((order[i - 16] & index_mask) * @key_words + (tie.bit >> 6))
      }

      index = order[i] & index_mask
      digit = bits.field(@words, 64 * index * @key_words + tie.bit, width)
      order[i] = (Int(digit) << index_bits) | index
    }

    numbers.sort_ints(edit order[tie.from..tie.to])

    var first = tie.from
    while first < tie.to {
      var end = first + 1
      while end < tie.to and order[end] ^ order[first] <= index_mask { end += 1 }
      if end > first + 1 and tie.bit + width < layout.key_bits() {
        ties.push(Tie { from: first, to: end, bit: tie.bit + width })
      } else {
        for edit entry in order[first + 1..end] { entry = ~entry }
      }

      first = end
    }
  }

  var kept = 0
  for i in 0..order.size {
    if order[i] < 0 {
      repeats.push((~order[i] & index_mask, order[kept - 1]))
    } else {
      order[kept] = order[i] & index_mask
      kept += 1
    }
  }

  order.truncate(kept)
  SortedPile {
    kind: @kind,
    layout,
    key_bits: layout.key_bits(),
    key_words: @key_words,
    words: take @words,
    size: @size,
    order,
    repeats,
  }
}

// The places in the order of the keys whose first word is from `low` to `high`, if any are.
pub fn SortedPile.places_between(self, low: u64, high: u64) -> Places? {
  from = @order.partition_point(index => @words[index * @key_words] < low)
  count = @order[from..].partition_point(index => @words[index * @key_words] <= high)
  if count == 0 { none } else { Places { from, to: from + count } }
}

pub data Places { from: Size, to: Size }

// A place in the order, and the leaf of a page that has the same key.
pub data Match { place: Size, leaf: Size }

// Searching is quicker than unpacking if it can pass over about this many leaves for each key.
const leaves_per_search = 8

// Looks for the keys at these places in the page.
pub fn SortedPile.matches(self, places: Places, other: Page) -> List<Match> fails Damaged {
  if @layout.key_rows() == 1
      and (places.to - places.from) * leaves_per_search <= other.outline.leaves {
    @matches_by_search(places, other)
  } else {
    @matches_by_hash(places, other)
  }
}

simd fn SortedPile.matches_by_search(self, places: Places, other: Page) -> List<Match>
    fails Damaged {
  wanted = @order[places.from..places.to].map(index => @row(index, only_row))
  var found = List<Match>()
  for at, leaf in other.search(wanted) else fail Damaged {} {
    if leaf is some(own) { found.push(Match { place: places.from + at, leaf: own }) }
  }

  found
}

simd fn SortedPile.matches_by_hash(self, places: Places, other: Page) -> List<Match> fails Damaged {
  var unpacked = List<Row>(), table = Index.with_room(2 * other.outline.leaves)
  if not other.unpack(edit unpacked) { fail Damaged {} }

  key_rows = @layout.key_rows()
  table.add_keys(unpacked, key_rows, 0)

  // A great many keys may have the same first word.
  (first, last) = (unpacked[..key_rows], unpacked[unpacked.size - key_rows..])
  from = places.from + @order[places.from..places.to].partition_point(index => {
    rows.is_key_before(key_rows, at => @row(index, Column { at, of: key_rows }), at => first[at])
  })

  to = from + @order[from..places.to].partition_point(index => {
    not rows.is_key_before(key_rows, at => last[at], at => @row(index, Column { at, of: key_rows }))
  })

  hashes = if key_rows == 1 {
    @order[from..to].map(index => hash_of([@row(index, only_row)]))
  } else {
    @order[from..to].map(index => hash_of(@key(index)))
  }

  var candidates = List<Match>()
  for at, hash in hashes {
    table.push_candidates(hash, edit candidates, leaf => Match { place: from + at, leaf })
  }

  candidates.filter(pair => unpacked.chunk(pair.leaf, key_rows) == @key(@order[pair.place]))
}

fn SortedPile.key(self, index: Int) -> List<Row> {
  List.filled_by(@layout.key_rows(), at => @row(index, Column { at, of: @layout.key_rows() }))
}

inline fn SortedPile.row(self, index: Int, column: Column) -> Row {
  row = rows.row_at(@words, index * @key_words + 8 * column.at)
  rows.spliced(row, column.share_of(@key_bits), rows.blank)
}

// Takes the keys at these places out of the order.
pub fn SortedPile.remove(edit self, places: [Size]) {
  if places.is_empty() { return }
  for place in places { @order[place] = -1 }
  @order.retain(index => index >= 0)
}

pub fn SortedPile.drop_keys(edit self) { @words = [] }

// What the keys would take as one page.
pub fn SortedPile.outline(self) -> Outline {
  Outline.of(@layout, page.shared_steps(@layout, @words, @starts_of(@order)))
}

fn SortedPile.starts_of(self, indexes: [Int]) -> List<Size> {
  indexes.map(index => Size(index * @key_words))
}

pub fn SortedPile.page_count(self) -> Size { @order.size.ceil_div(page.capacity(@layout)) }

pub fn SortedPile.page(self, at: Size) -> (Entry, Page) {
  starts = @starts_of(@order.chunk_up_to(at, page.capacity(@layout)))
  catalog.entered_page(@kind, @words, starts)
}
