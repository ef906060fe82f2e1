// The spec's definition of a diagram's standard code, for claims to use. None of this is compiled.
part proofs/standard

import ./diagram { Passage, Visit, is_diagram, is_paired, joins }

// Tries every starting point and direction, renumbers, and keeps the alphabetically first.
pub spec fn standard_code(passages: [Passage]) -> [Int] {
  opaque
  renumbered(traced(passages, first_tracing(passages, 2 * passages.size - 1)))
}

// Of the tracings from 0 to `last`, the one whose code is first.
spec fn first_tracing(passages: [Passage], last: Int) -> Int {
  decreases last
  claim 0 <= result <= max(last, 0)

  if last <= 0 { return 0 }
  so_far = first_tracing(passages, last - 1)
  is_still_first =
    is_at_most(renumbered(traced(passages, so_far)), renumbered(traced(passages, last)))
  if is_still_first { so_far } else { last }
}

// Where a tracing is after `distance` steps. The tracings below `size` go forward from each place,
// and as many more go backward.
pub spec fn place(size: Int, tracing: Int, distance: Int) -> Int {
  if tracing < size {
    in_lap(tracing + distance, size)
  } else {
    size - 1 - in_lap(tracing - size + distance, size)
  }
}

// After how many steps a tracing is at this place.
pub spec fn distance_to(size: Int, tracing: Int, at: Int) -> Int {
  in_lap(if tracing < size { size + at - tracing } else { 3 * size - 1 - at - tracing }, size)
}

pub spec fn in_lap(at: Int, size: Int) -> Int {
  if at < size { at } else { at - size }
}

// A step of a tracing, and the position in that tracing of the other step at its crossing.
pub spec data Turn { partner: Int, is_over: Bool }

pub spec fn traced(passages: [Passage], tracing: Int) -> [Turn] {
  opaque

  claim result.size == passages.size
  claim every k in 0..result.size { result[k] == turn_at(passages, tracing, k) }

  range_list(0, passages.size).map(k => turn_at(passages, tracing, k))
}

pub spec fn turn_at(passages: [Passage], tracing: Int, distance: Int) -> Turn {
  at = place(passages.size, tracing, distance)
  if not 0 <= at < passages.size { return Turn { partner: 0, is_over: false } }
  Turn {
    partner: distance_to(passages.size, tracing, passages[at].partner),
    is_over: passages[at].is_over,
  }
}

// Numbers the crossings in the order that they're met, and gives the steps as a Code has them.
pub spec fn renumbered(turns: [Turn]) -> [Int] {
  opaque

  claim result.size == turns.size
  claim every k in 0..result.size { result[k] == step_at(turns, k) }

  range_list(0, turns.size).map(k => step_at(turns, k))
}

pub spec fn step_at(turns: [Turn], at: Int) -> Int {
  if not 0 <= at < turns.size { return 0 }
  met_before(turns, min(at, turns[at].partner)) + if turns[at].is_over { 0 } else { turns.size / 2 }
}

// How many crossings the first `count` steps meet.
pub spec fn met_before(turns: [Turn], count: Int) -> Int {
  decreases count
  claim 0 <= result <= max(count, 0)

  if not 0 < count <= turns.size { return 0 }
  met_before(turns, count - 1) + Int(turns[count - 1].partner >= count)
}

// Alphabetical order, for lists of the same size.
pub spec fn is_at_most(a: [Int], b: [Int]) -> Bool {
  at = parting(a, b, 0)
  at >= min(a.size, b.size) or a[at] < b[at]
}

// The first place from `from` on where the lists differ, or where one ends.
pub spec fn parting(a: [Int], b: [Int], from: Int) -> Int {
  require 0 <= from <= min(a.size, b.size)
  decreases a.size - from
  claim from <= result <= min(a.size, b.size)
  claim every k in from..result { a[k] == b[k] }
  claim result == min(a.size, b.size) or a[result] != b[result]

  if from == min(a.size, b.size) or a[from] != b[from] { from } else { parting(a, b, from + 1) }
}

// `other` is `visits` from another start, in either direction, and with any other labels.
pub spec fn is_retracing(other: [Visit], visits: [Visit], tracing: Int) -> Bool {
  size = visits.size
  other.size == size and 0 <= tracing < max(2 * size, 1) and every i in 0..size {
    other[i].is_over == visits[place(size, tracing, i)].is_over and every j in 0..size {
      (other[i].crossing == other[j].crossing)
        == (visits[place(size, tracing, i)].crossing == visits[place(size, tracing, j)].crossing)
    }
  }
}

// The start, the direction and the labels never change a standard code.
pub proof fn retracing_keeps_code(
  visits: [Visit],
  passages: [Passage],
  other: [Visit],
  other_passages: [Passage],
  tracing: Int,
) {
  require is_paired(visits), joins(passages, visits), joins(other_passages, other)
  require is_retracing(other, visits, tracing)
  claim standard_code(other_passages) == standard_code(passages)

  size = passages.size
  if size > 0 { moving_keeps_code(other_passages, passages, tracing) }
}

// Nothing else is forgotten: two diagrams have the same code only if one is the other retraced.
pub proof fn same_code_is_retracing(
  visits: [Visit],
  passages: [Passage],
  other: [Visit],
  other_passages: [Passage],
) {
  require is_paired(visits), joins(passages, visits)
  require is_paired(other), joins(other_passages, other)
  require standard_code(other_passages) == standard_code(passages)
  claim is_retracing(other, visits, tracing_between(other_passages, passages))

  size = passages.size

  if size > 0 { same_code_is_moved(other_passages, passages) }
}
