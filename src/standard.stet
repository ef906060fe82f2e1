// The spec's definition of a diagram's standard code, for claims to use. None of this is compiled.
part proofs/standard

import ./code
import ./diagram { Passage, Visit, is_diagram, is_paired, is_signed, joins, signs_agree }

// Tries every starting point and direction, renumbers, and keeps the alphabetically first.
pub spec fn standard_code(passages: [Passage]) -> [Int] {
  opaque
  renumbered(traced(passages, first_tracing(passages, 2 * passages.size - 1)))
}

// The signs that go with those steps, as a Code has them: whether each crossing in turn is a minus.
pub spec fn standard_signs(passages: [Passage]) -> [Bool] {
  opaque

  claim result.size == if is_signed(passages) { passages.size / 2 } else { 0 }

  if not is_signed(passages) { return [] }
  by_crossing(standard_code(passages), signs_from(passages, standard_tracing(passages)))
}

spec fn by_crossing(steps: [Int], signs: [Int]) -> [Bool] {
  range_list(0, signs.size / 2).map(crossing => signs.get(steps.find(crossing) else 0) == minus)
}

// The signs along a tracing, as numbers that sort as the signs do.
pub spec fn signs_from(passages: [Passage], tracing: Int) -> [Int] {
  opaque

  claim result.size == passages.size
  claim every k in 0..result.size { result[k] == sign_after(passages, tracing, k) }

  range_list(0, passages.size).map(k => sign_after(passages, tracing, k))
}

pub const minus = 2

pub spec fn sign_after(passages: [Passage], tracing: Int, distance: Int) -> Int {
  passage = passages.get(place(passages.size, tracing, distance)) else return 0
  match passage.sign {
    :unsigned => 0
    :plus => 1
    :minus => minus
  }
}

// Tracings go by their codes with signs ignored, and then by their signs.
spec fn is_no_later(passages: [Passage], a: Int, b: Int) -> Bool {
  is_at_most(code_from(passages, a), code_from(passages, b))
    and (code_from(passages, a) != code_from(passages, b)
      or is_at_most(signs_from(passages, a), signs_from(passages, b)))
}

// Of the tracings from 0 to `last`, the one that's first.
spec fn first_tracing(passages: [Passage], last: Int) -> Int {
  decreases last
  claim 0 <= result <= max(last, 0)

  if last <= 0 { return 0 }
  so_far = first_tracing(passages, last - 1)
  if is_no_later(passages, so_far, last) { so_far } else { last }
}

// Where a tracing is after `distance` steps. The tracings below `size` go forward from each place,
// and as many more go backward.
pub spec fn place(size: Int, tracing: Int, distance: Int) -> Int {
  if tracing < size {
    in_lap(tracing + distance, size)
  } else {
    size - 1 - in_lap(tracing - size + distance, size)
  }
}

// After how many steps a tracing is at this place.
pub spec fn distance_to(size: Int, tracing: Int, at: Int) -> Int {
  in_lap(if tracing < size { size + at - tracing } else { 3 * size - 1 - at - tracing }, size)
}

pub spec fn in_lap(at: Int, size: Int) -> Int {
  if at < size { at } else { at - size }
}

// A step of a tracing, and the position in that tracing of the other step at its crossing.
pub spec data Turn { partner: Int, is_over: Bool }

pub spec fn traced(passages: [Passage], tracing: Int) -> [Turn] {
  opaque

  claim result.size == passages.size
  claim every k in 0..result.size { result[k] == turn_at(passages, tracing, k) }

  range_list(0, passages.size).map(k => turn_at(passages, tracing, k))
}

pub spec fn turn_at(passages: [Passage], tracing: Int, distance: Int) -> Turn {
  at = place(passages.size, tracing, distance)
  if not 0 <= at < passages.size { return Turn { partner: 0, is_over: false } }
  Turn {
    partner: distance_to(passages.size, tracing, passages[at].partner),
    is_over: passages[at].is_over,
  }
}

// Numbers the crossings in the order that they're met, and gives the steps as a Code has them.
pub spec fn renumbered(turns: [Turn]) -> [Int] {
  opaque

  claim result.size == turns.size
  claim every k in 0..result.size { result[k] == step_at(turns, k) }

  range_list(0, turns.size).map(k => step_at(turns, k))
}

pub spec fn step_at(turns: [Turn], at: Int) -> Int {
  if not 0 <= at < turns.size { return 0 }
  met_before(turns, min(at, turns[at].partner)) + if turns[at].is_over { 0 } else { turns.size / 2 }
}

// How many crossings the first `count` steps meet.
pub spec fn met_before(turns: [Turn], count: Int) -> Int {
  decreases count
  claim 0 <= result <= max(count, 0)

  if not 0 < count <= turns.size { return 0 }
  met_before(turns, count - 1) + Int(turns[count - 1].partner >= count)
}

// Alphabetical order, for lists of the same size.
pub spec fn is_at_most(a: [Int], b: [Int]) -> Bool {
  at = parting(a, b, 0)
  at >= min(a.size, b.size) or a[at] < b[at]
}

// The first place from `from` on where the lists differ, or where one ends.
pub spec fn parting(a: [Int], b: [Int], from: Int) -> Int {
  require 0 <= from <= min(a.size, b.size)
  decreases a.size - from
  claim from <= result <= min(a.size, b.size)
  claim every k in from..result { a[k] == b[k] }
  claim result == min(a.size, b.size) or a[result] != b[result]

  if from == min(a.size, b.size) or a[from] != b[from] { from } else { parting(a, b, from + 1) }
}

// `other` is `visits` from another start, in either direction, and with any other labels. Each
// step keeps its sign.
pub spec fn is_retracing(other: [Visit], visits: [Visit], tracing: Int) -> Bool {
  size = visits.size
  other.size == size and 0 <= tracing < max(2 * size, 1) and every i in 0..size {
    other[i].is_over == visits[place(size, tracing, i)].is_over
      and other[i].sign == visits[place(size, tracing, i)].sign
      and every j in 0..size {
        (other[i].crossing == other[j].crossing)
          == (visits[place(size, tracing, i)].crossing == visits[place(size, tracing, j)].crossing)
      }
  }
}

// The start, the direction and the labels never change a standard code.
pub proof fn retracing_keeps_code(
  visits: [Visit],
  passages: [Passage],
  other: [Visit],
  other_passages: [Passage],
  tracing: Int,
) {
  require is_paired(visits),
    signs_agree(visits),
    joins(passages, visits),
    joins(other_passages, other)
  require is_retracing(other, visits, tracing)
  claim standard_code(other_passages) == standard_code(passages)
  claim standard_signs(other_passages) == standard_signs(passages)

  size = passages.size
  if size > 0 { moving_keeps_code(other_passages, passages, tracing) }
}

// Nothing else is forgotten: two diagrams have the same code only if one is the other retraced.
pub proof fn same_code_is_retracing(
  visits: [Visit],
  passages: [Passage],
  other: [Visit],
  other_passages: [Passage],
) {
  require is_paired(visits), signs_agree(visits), joins(passages, visits)
  require is_paired(other), signs_agree(other), joins(other_passages, other)
  require standard_code(other_passages) == standard_code(passages)
  require standard_signs(other_passages) == standard_signs(passages)
  claim is_retracing(other, visits, tracing_between(other_passages, passages))

  size = passages.size

  if size > 0 { same_code_is_moved(other_passages, passages) }
}

// Signs never change a standard code's steps.
pub proof fn signs_keep_steps(passages: [Passage], other: [Passage]) {
  require other.size == passages.size,
    every at in 0..other.size {
      other[at].partner == passages[at].partner and other[at].is_over == passages[at].is_over
    }

  claim standard_code(other) == standard_code(passages)

  (own, first) = (standard_tracing(other), standard_tracing(passages))
  prove traced(other, own) == traced(passages, own)
    and traced(other, first) == traced(passages, first)
  if passages.size > 0 {
    first_tracing_is_first(passages, 2 * passages.size - 1, own)
    first_tracing_is_first(other, 2 * passages.size - 1, first)
  }
}
