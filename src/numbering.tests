import random

type BatchCount = Int where 1 <= it <= 40
type LeafCount = Int where 0 <= it <= 400

test "leaves are numbered by batch, and then by rank" (
  batch_count: BatchCount,
  leaf_count: LeafCount,
  is_lopsided: Bool,
  seed: u16,
) {
  var rng = random.new(seed)
  batches: List<Size> = List.filled_by(leaf_count, _ => {
    if is_lopsided and rng.chance(0.98) { 0 } else { rng.below(batch_count) }
  })

  numbering = Numbering.of(batches)
  expect numbering.batches(leaf_count) == batches
  ranks = List.filled_by(leaf_count, rank => rank).sorted_by(rank => (batches[rank], rank))
  for index, rank in ranks {
    expect numbering.index_of(rank) == index and numbering.rank_of(index) == rank
  }
}

test "one batch takes no room, and a thousand take ten bits for each leaf" {
  expect Numbering.of([0, 0, 0]).choices().is_empty()
  expect Numbering.of(List.filled_by(1000, i => i)).choices().size == 10
}

test "saved choices have to fit the number of leaves" {
  choices = Numbering.of([2, 0, 1]).choices()
  expect Numbering.from_choices(choices, 3)?.batches(3) == [2, 0, 1]
  expect Numbering.from_choices(choices, each(2, 4)) is none
  expect Numbering.from_choices(choices + choices, 3) is none
}
