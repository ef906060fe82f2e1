import random
import ./keys

// Their keys have from one word to three rows.
type Crossings = Int where 0 <= it <= 80

// Each key is an earlier one with up to one bit flipped, so keys tie for any length, or to the end.
fn related_keys(layout: Layout, count: Size, edit rng: random.Rng) -> List<List<u64>> {
  var made = [List.filled(8 * layout.key_rows(), u64(0))].list()
  for _ in 0..count {
    var key = copy made[rng.below(made.size)]
    bit = rng.below(layout.key_bits())
    if rng.chance(0.8) { key[bit / 64] ^= u64(1) << (63 - bit % 64) }
    made.push(key)
  }

  made
}

fn rows_of(key: [u64]) -> List<Row> { key.chunks(8).map(words => rows.row_at(words, 0)) }

fn sorted_pile(crossings: Size, all: [List<u64>]) -> SortedPile {
  var pile = Pile(Kind { crossings })
  for key in all { pile.push(rows_of(key)) }
  pile.sorted()
}

fn different(all: [List<u64>]) -> List<List<u64>> {
  var kept = all.sorted()
  kept.dedup()
  kept
}

test "the order has each key once, and the rest are its repeats" (
  crossings: Crossings,
  count: u8,
  seed: u16,
) {
  var rng = random.new(seed)
  all = related_keys(keys.layout_for(crossings), count, edit rng)
  pile = sorted_pile(crossings, all)
  expect pile.order.map(index => all[index]) == different(all)
  for (repeat, original) in pile.repeats {
    expect all[repeat] == all[original] and pile.order.has(original)
  }

  expect (pile.order + pile.repeats.map(((repeat, _)) => Int(repeat))).sorted()
    == List.filled_by(all.size, i => i)
}

test "just the keys in both lists match" (crossings: Crossings, count: u8, seed: u16) {
  var rng = random.new(seed), expected = List<Match>()
  all = different(related_keys(keys.layout_for(crossings), count, edit rng))
  share = rng.float()
  mine = all.filter(_ => rng.chance(share))
  others = all.filter(_ => rng.chance(0.7))
  if others.is_empty() { return }

  pile = sorted_pile(crossings, mine)
  (_, other_page) = sorted_pile(crossings, others).page(0)
  for place, key in mine {
    if others.find(key) is some(other) { expected.push(Match { place, leaf: other }) }
  }

  everywhere = Places { from: 0, to: mine.size }
  expect pile.matches_by_hash(everywhere, other_page) == expected
  if pile.layout.key_rows() == 1 {
    expect pile.matches_by_search(everywhere, other_page) == expected
  }

  (low, high) = (others[0][0], others[others.size / 2][0])
  between = if pile.places_between(low, high) is some(places) {
    mine[places.from..places.to].list()
  } else {
    []
  }

  expect between == mine.filter(key => low <= key[0] <= high)
}

test "a search of a page with a flipped bit never panics, or finds a key that isn't there" {
  var rng = random.new(1)
  pile = sorted_pile(12, related_keys(keys.layout_for(12), 12, edit rng))
  (_, good) = pile.page(0)
  flips_two = each(false, true)
  for at in 0..8 * good.bytes().size {
    flipped = Page.filled_by(good.outline, (edit bytes) => {
      bytes.copy_from(good.bytes())
      bytes[at / 8] ^= u8(1) << (at % 8)

      // Most single flips in the shape leave it with too many ones or too few.
      if flips_two and at % 8 < 7 { bytes[at / 8] ^= u8(2) << (at % 8) }
    })

    everywhere = Places { from: 0, to: pile.order.size }
    searched = pile.matches_by_search(everywhere, flipped) catch Damaged {} { [] }
    hashed = pile.matches_by_hash(everywhere, flipped) catch Damaged {} { continue }
    expect searched.all(same => hashed.has(same))
  }
}

test "the pages hold the keys that weren't removed" {
  var rng = random.new(1)
  layout = keys.layout_for(each(24, 600))
  all = related_keys(layout, 2 * page.capacity(layout), edit rng)
  var pile = sorted_pile(layout.steps / 2 + 1, all), found = List<Row>()
  pile.remove([1, 0])
  for at in 0..pile.page_count() {
    var unpacked = List<Row>()
    expect pile.page(at).1.unpack(edit unpacked)
    found.extend(unpacked)
  }

  expect pile.page_count() == 2 and found == different(all)[2..].flat_map(key => rows_of(key))
}
