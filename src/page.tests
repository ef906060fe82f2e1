import random
import ./bits { Bits }

type Steps = Int where 1 <= it <= 150
type StepWidth = Int where 1 <= it <= 9

fn words_of(steps: [u64], width: bits.Width) -> List<u64> {
  var key = Bits.new()
  for step in steps { key.push(step, width) }
  key.words
}

fn rows_of(steps: [u64], width: bits.Width) -> List<Row> {
  words_of(steps, width).chunks(8).map(words => rows.row_of(k => words.get(k) else 0))
}

fn page_of(layout: Layout, keys: [List<u64>]) -> Page {
  words = keys.flat_map(steps => words_of(steps, layout.width))
    + List.filled(slack_words, u64.max_value())
  Page.of(layout, words, List.filled_by(keys.size, at => Size(at * layout.key_words())))
}

fn Page.unpacked(self) -> List<Row>? {
  var keys = List<Row>()
  if @unpack(edit keys) { keys } else { none }
}

fn Page.keys_by_leaf(self) -> List<Row> {
  marked = MarkedPage.of(self, @unpacked() else panic("it was just built"))
  key_rows = @outline.layout.key_rows()
  List.filled_by(@outline.leaves * key_rows, at => marked.key_row(at / key_rows, Column {
    at: at % key_rows,
    of: key_rows,
  }))
}

// Each key is an earlier one with a step changed, so that paths branch at every depth.
fn related_keys(layout: Layout, count: Size, edit rng: random.Rng) -> List<List<u64>> {
  var made = [List.filled_by(layout.steps, _ => rng.next() >> (64 - layout.width))].list()
  for _ in 0..count {
    var steps = copy made[rng.below(made.size)]
    steps[rng.below(steps.size)] = rng.next() >> (64 - layout.width)
    made.push(steps)
  }

  made.sort()
  made.dedup()
  made
}

data Strings { shape: List<u64> = [], labels: List<u64> = [], tails: List<u64> = [] }

// The tree as the top of page.stet describes it, for keys that share their first `depth` steps.
fn Strings.add_children(edit self, keys: [List<u64>], depth: Size) {
  for child in keys.chunks_by(key => key[depth]) {
    @shape.push(1)
    @labels.push(child[0][depth])
    if child.size == 1 {
      @tails.extend(child[0][depth + 1..])
    } else {
      @add_children(child, depth + 1)
    }

    @shape.push(0)
  }
}

fn Strings.bytes(self, width: bits.Width) -> List<u8> {
  shape = words_of(@shape + [u64(1)].list(), 1).map(word => word.reverse_bits())
  (shape + words_of(@labels, width) + words_of(@tails, width)).flat_map(
    word => word.le_bytes().list()
  )
}

test "the strings of the example at the top of page.stet" {
  keys: List<List<u64>> = [[0, 1, 2, 0], [0, 1, 3, 1], [2, 0, 0, 0]]
  strings = Strings {
    shape: [1, 1, 1, 0, 1, 0, 0, 0, 1, 0],
    labels: [0, 1, 2, 3, 2],
    tails: [0, 1, 0, 0, 0],
  }

  expect page_of(Layout { steps: 4, width: 2 }, keys).bytes() == strings.bytes(2)
}

test "a page is the plain tree of its keys, and gives them back" (
  steps: Steps,
  width: StepWidth,
  count: u8,
  seed: u16,
) {
  var rng = random.new(seed), strings = Strings {}
  layout = Layout { steps, width }
  keys = related_keys(layout, count, edit rng)
  page = page_of(layout, keys)
  strings.add_children(keys, 0)
  expect page.bytes() == strings.bytes(width)
  expect strings.shape.size == 2 * page.outline.nodes
  expect page.unpacked() == keys.flat_map(key => rows_of(key, width))
  expect page.keys_by_leaf() == keys.flat_map(key => rows_of(key, width))
}

test "any strings are refused, or hold increasing keys" (shape: List<Bool>, seed: u16) {
  var rng = random.new(seed), strings = Strings { shape: shape.map(bit => u64(Int(bit))) }
  nodes = shape.size / 2
  strings.shape.truncate(2 * nodes)
  strings.labels = List.filled_by(nodes, _ => rng.next() >> 61)
  for tail_steps in 0..8 {
    for leaves in 0..=nodes + 1 {
      outline = Outline {
        layout: Layout { steps: 3, width: 3 },
        leaves,
        nodes,
        tail_bits: 3 * tail_steps,
      }

      if Page.filled_by(outline, (edit bytes) => bytes.copy_from(strings.bytes(3))).unpacked()
          is some(keys) {
        expect keys.size == leaves and leaves > 0
        for i in 1..keys.size { expect keys[i - 1][0] < keys[i][0] }
      }
    }

    strings.tails.push(rng.next() >> 61)
  }
}

test "a page with a flipped bit is refused, or holds increasing keys" {
  var rng = random.new(1)
  layout = Layout { steps: each(9, 200), width: 3 }
  page = page_of(layout, related_keys(layout, 6, edit rng))
  for at in 0..8 * page.bytes().size {
    var flipped = copy page
    flipped.padded[at / 8] ^= u8(1) << (at % 8)
    if flipped.unpacked() is some(found) {
      keys = found.chunks(layout.key_rows()).map(key => key.flat_map(row => row.list()))
      for i in 1..keys.size { expect keys[i - 1] < keys[i] }
    }
  }
}

test "a full tree, whose runs cross words" {
  size = each(1, 31, 32, 33, 64, 256)
  prefix = List.filled(each(0, 70, 508), u64(1))
  keys = List.filled_by(size, i => prefix + List.filled_by(8, k => u64(i >> (7 - k)) & 1))
  page = page_of(Layout { steps: prefix.size + 8, width: 1 }, keys)
  expect page.unpacked() == keys.flat_map(key => rows_of(key, 1))
  expect page.keys_by_leaf() == keys.flat_map(key => rows_of(key, 1))
}

test "a page that's full to its capacity gives each key back" {
  var rng = random.new(1)
  layout = Layout { steps: each(40, 512, 20_000), width: 8 }
  keys = List
    .filled_by(capacity(layout), _ => List.filled_by(layout.steps, _ => rng.next() >> 56))
    .sorted()
  expect page_of(layout, keys).keys_by_leaf() == keys.flat_map(key => rows_of(key, 8))
}
