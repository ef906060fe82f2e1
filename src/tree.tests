import random

type Steps = Int where 1 <= it <= 40
type StepWidth = Int where 1 <= it <= 9

fn key_of(steps: [u64], width: Width) -> List<u64> {
  var key = Bits.new()
  for step in steps { key.push(step, width) }
  key.words
}

fn tree_of(layout: Layout, keys: [List<u64>]) -> Tree {
  var builder = Builder(layout)
  for key in keys { builder.push(key) }
  builder.finish()
}

fn keys_in(tree: Tree) -> List<List<u64>> {
  var keys = List<List<u64>>()
  tree.each_key(key => keys.push(key.list()))
  keys
}

// Each key is an earlier one with a step changed, so that paths branch at every depth.
fn related_keys(layout: Layout, count: Size, edit rng: random.Rng) -> List<List<u64>> {
  var made = [List.filled_by(layout.steps, _ => rng.next() >> (64 - layout.width))].list()
  for _ in 0..count {
    var steps = copy made[rng.below(made.size)]
    steps[rng.below(steps.size)] = rng.next() >> (64 - layout.width)
    made.push(steps)
  }

  var keys = made.map(steps => key_of(steps, layout.width)).sorted()
  keys.dedup()
  keys
}

fn as_text(string: Bits, width: Width) -> Text {
  List.filled_by(string.size / width, i => "{bits.field(string.words, i * width, width)}").join("")
}

test "the strings of the example at the top of tree.stet" {
  keys: List<List<u64>> = [
    key_of([0, 1, 2, 0], 2),
    key_of([0, 1, 3, 1], 2),
    key_of([2, 0, 0, 0], 2),
  ]
  strings = tree_of(Layout { steps: 4, width: 2 }, keys).strings
  expect as_text(strings.shape, 1) == "1110100010"
  expect as_text(strings.labels, 2) == "01232"
  expect as_text(strings.tails, 2) == "01000"
}

test "a tree holds its keys, in two bits of shape per node" (
  steps: Steps,
  width: StepWidth,
  count: u8,
  seed: u16,
) {
  var rng = random.new(seed)
  layout = Layout { steps, width }
  keys = related_keys(layout, count, edit rng)
  tree = tree_of(layout, keys)
  expect tree.size == keys.size and keys_in(tree) == keys
  expect tree.strings.shape.size == 2 * (tree.strings.labels.size / width)
}

test "any strings are refused, or hold increasing keys" (shape: List<Bool>, seed: u16) {
  var rng = random.new(seed)
  var strings = Strings { shape: Bits.new(), labels: Bits.new(), tails: Bits.new() }
  for bit in shape {
    strings.shape.push(u64(Int(bit)), 1)
    if bit { strings.labels.push(rng.next() >> 61, 3) }
  }

  for _ in 0..8 {
    if Tree.of(Layout { steps: 3, width: 3 }, strings) is some(tree) {
      keys = keys_in(tree)
      expect keys.size == tree.size and tree.size > 0
      for i in 1..keys.size { expect keys[i - 1] < keys[i] }
    }

    strings.tails.push(rng.next() >> 61, 3)
  }
}

test "a key is found at its rank, and a near miss isn't found" (
  steps: Steps,
  width: StepWidth,
  count: u8,
  seed: u16,
) {
  var rng = random.new(seed)
  layout = Layout { steps, width }
  keys = related_keys(layout, count, edit rng)
  stored = keys.filter(_ => rng.chance(0.7))
  if stored.is_empty() { return }

  tree = tree_of(layout, stored)
  for key in keys { expect tree.find(key) == stored.find(key) }
  for rank, key in stored { expect tree.key_at(rank) == key }
}

test "a full tree, whose runs cross words" {
  size = each(1, 31, 32, 33, 64, 256)
  prefix = List.filled(each(0, 70), u64(1))
  keys = List.filled_by(256, i => key_of(prefix + List.filled_by(8, k => u64(i >> (7 - k)) & 1), 1))
  tree = tree_of(Layout { steps: prefix.size + 8, width: 1 }, keys[..size])
  for rank, key in keys {
    expect tree.find(key) == if rank < size { rank } else { none }
  }

  for rank in 0..size { expect tree.key_at(rank) == keys[rank] }
}
