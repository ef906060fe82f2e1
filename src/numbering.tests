import random

type BatchCount = Int where 1 <= it <= 40
type LeafCount = Int where 0 <= it <= 400

test "leaves are numbered by batch, and then by rank" (
  batch_count: BatchCount,
  leaf_count: LeafCount,
  is_lopsided: Bool,
  seed: u16,
) {
  var rng = random.new(seed)
  batches: List<Size> = List.filled_by(leaf_count, _ => {
    if is_lopsided and rng.chance(0.98) { 0 } else { rng.below(batch_count) }
  })

  numbering = Numbering.of(batches)
  expect numbering.batches(leaf_count) == batches
  ranks = List.filled_by(leaf_count, rank => rank).sorted_by(rank => (batches[rank], rank))
  expect numbering.all_ranks() == if batches.all(batch => batch == 0) { [] } else { ranks }

  indexes = List.filled_by(leaf_count + 1, index => index)
  var changed = ranks + [Int(leaf_count)].list()
  numbering.to_indexes(edit changed)
  expect changed == indexes
  numbering.to_ranks(edit changed)
  expect changed == ranks + [Int(leaf_count)].list()
}

test "one batch takes no room, and a thousand take ten bits for each leaf" {
  expect Numbering.of([0, 0, 0]).choices().is_empty()
  expect Numbering.of(List.filled_by(1000, i => i)).choices().size == 10
}

test "saved choices have to fit the number of leaves" {
  choices = Numbering.of([2, 0, 1]).choices()
  expect Numbering.from_choices(choices, 3)?.batches(3) == [2, 0, 1]
  expect Numbering.from_choices(choices, each(2, 4)) is none
  expect Numbering.from_choices(choices + choices, 3) is none
}
