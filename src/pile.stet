// Keys that have the same number of crossings, packed without gaps, to be sorted and then searched
// for or made into pages. A key's index says when it was put on the pile.
import cpu/simd512
import sorted/numbers
import ./bits
import ./catalog { Entry }
import ./keys { Layout }
import ./page { Outline, Page, slack_words }
import ./rows { Column, Row }

pub type Pile {
  pub readonly crossings: Size,
  key_words: Size,
  words: List<u64> = [],
  pub readonly size: Size = 0,
}

pub fn Pile.new(crossings: Size) -> Pile {
  Pile { crossings, key_words: keys.layout_for(crossings).key_words() }
}

pub inline fn Pile.push(edit self, key: [Row]) {
  for row in key { @words.extend(row) }
  @size += 1
  @words.truncate(@size * @key_words)
}

// `order` has the index of each different key, in the keys' order. Each repeat has the index of a
// key that's left out of it, and that of the same key in it.
pub type SortedPile {
  pub readonly crossings: Size,
  pub readonly layout: Layout,
  words: List<u64>,
  pub readonly size: Size,
  pub readonly order: List<Int>,
  pub readonly repeats: List<(Size, Size)>,
}

// Part of the order whose keys all have the same first `bit` bits.
data Tie { from: Size, to: Size, bit: Size }

// Sorts plain numbers, each of which is as much of a key as fits above its index. The keys that tie
// are then sorted by their next bits.
pub fn Pile.sorted(take self) -> SortedPile {
  layout = keys.layout_for(@crossings)
  index_bits = @size.bit_width()
  index_mask = (1 << index_bits) - 1
  @words.grow_by(slack_words, 0)

  var order = List.filled_by(@size, i => i), repeats = List<(Size, Size)>()
  var ties = [Tie { from: 0, to: @size, bit: 0 }].list()
  while ties.pop() is some(tie) {
    width = min(63 - index_bits, layout.key_bits() - tie.bit)
    for i in reverse tie.from..tie.to {
      if i >= 16 {
        @words.prefetch((order[i - 16] & index_mask) * @key_words + (tie.bit >> 6))
      }

      index = order[i] & index_mask
      digit = bits.field(@words, 64 * index * @key_words + tie.bit, width)
      order[i] = (Int(digit) << index_bits) | index
    }

    numbers.sort_ints(edit order[tie.from..tie.to])

    var first = tie.from
    while first < tie.to {
      var end = first + 1
      while end < tie.to and order[end] ^ order[first] <= index_mask { end += 1 }
      if end > first + 1 and tie.bit + width < layout.key_bits() {
        ties.push(Tie { from: first, to: end, bit: tie.bit + width })
      } else {
        for edit entry in order[first + 1..end] { entry = ~entry }
      }

      first = end
    }
  }

  var kept = 0
  for i in 0..order.size {
    if order[i] < 0 {
      repeats.push((~order[i] & index_mask, order[kept - 1]))
    } else {
      order[kept] = order[i] & index_mask
      kept += 1
    }
  }

  order.truncate(kept)
  SortedPile { crossings: @crossings, layout, words: take @words, size: @size, order, repeats }
}

// The first word of the key at this place in the order.
pub fn SortedPile.head(self, place: Size) -> u64 { @words[@order[place] * @layout.key_words()] }

pub fn SortedPile.has_head_between(self, low: u64, high: u64) -> Bool {
  key_words = @layout.key_words()
  place = @order.partition_point(index => @words[index * key_words] < low)
  place < @order.size and @head(place) <= high
}

// Returns each key that's both here and among these increasing ones, by its place in each.
pub simd fn SortedPile.matches(self, others: [Row]) -> List<(Size, Size)> {
  simd512.enable()
  key_rows = @layout.key_rows()
  if key_rows == 1 { @matches_of(1, others) } else { @matches_of(key_rows, others) }
}

inline fn SortedPile.matches_of(self, key_rows: Size, others: [Row]) -> List<(Size, Size)> {
  (words, key_words, key_bits) = (@words[..], @layout.key_words(), @layout.key_bits())
  count = others.size / key_rows
  first = @order.partition_point(index => {
    rows.is_key_before(
      key_rows,
      at => row_of_key(words, index * key_words, key_bits, Column { at, of: key_rows }),
      at => others[at],
    )
  })

  var found = List<(Size, Size)>(), key = List.filled(key_rows, rows.blank), other = 0
  for place in first..@order.size {
    if @order.get(place + 8) is some(ahead) { words.prefetch(ahead * key_words) }
    for at in 0..key_rows {
      key[at] = row_of_key(words, @order[place] * key_words, key_bits, Column { at, of: key_rows })
    }

    // The next few are all compared, which is quicker than branching on each.
    while other + 16 < count and is_before(others, other + 16, key, key_rows) { other += 16 }
    loop {
      var passed = 0
      for k in 0..4 {
        passed += Int(is_before(others, min(other + k, count - 1), key, key_rows))
      }

      other += passed
      if other >= count { return found }
      if passed < 4 { break }
    }

    if rows.is_same_key(key_rows, at => others[other * key_rows + at], at => key[at]) {
      found.push((place, other))
    }
  }

  found
}

inline fn row_of_key(words: [u64], start: Int, key_bits: Int, column: Column) -> Row {
  rows.spliced(rows.row_at(words, start + 8 * column.at), column.share_of(key_bits), rows.blank)
}

inline fn is_before(others: [Row], other: Int, key: [Row], key_rows: Size) -> Bool {
  rows.is_key_before(key_rows, at => others[other * key_rows + at], at => key[at])
}

// Takes the keys at these places out of the order.
pub fn SortedPile.remove(edit self, places: [Size]) {
  if places.is_empty() { return }
  for place in places { @order[place] = -1 }
  @order.retain(index => index >= 0)
}

pub fn SortedPile.drop_keys(edit self) { @words = [] }

// What the keys would take as one page.
pub fn SortedPile.outline(self) -> Outline {
  Outline.of(@layout, page.shared_steps(@layout, @words, @starts_of(@order)))
}

fn SortedPile.starts_of(self, indexes: [Int]) -> List<Size> {
  key_words = @layout.key_words()
  indexes.map(index => Size(index * key_words))
}

pub fn SortedPile.page_count(self) -> Size { @order.size.ceil_div(page.capacity(@layout)) }

pub fn SortedPile.page(self, at: Size) -> (Entry, Page) {
  starts = @starts_of(@order.chunk_up_to(at, page.capacity(@layout)))
  catalog.entered_page(@crossings, @words, starts)
}
