part of standard

pub proof fn order_is_total(a: [Int], b: [Int]) {
  require a.size == b.size
  claim is_at_most(a, b) or is_at_most(b, a)
  claim if is_at_most(a, b) and is_at_most(b, a) { a == b }
}

pub spec fn code_from(passages: [Passage], tracing: Int) -> [Int] {
  renumbered(traced(passages, tracing))
}

proof fn first_tracing_is_first(passages: [Passage], last: Int, other: Int) {
  require 0 <= other <= last
  decreases last
  claim is_no_later(passages, first_tracing(passages, last), other)

  if last > 0 {
    so_far = first_tracing(passages, last - 1)
    order_is_total(signs_from(passages, so_far), signs_from(passages, last))
    if other < last { first_tracing_is_first(passages, last - 1, other) }
  }
}

pub spec fn standard_tracing(passages: [Passage]) -> Int {
  claim 0 <= result < max(2 * passages.size, 1)
  claim standard_code(passages) == code_from(passages, result) by { unfold standard_code(passages) }

  first_tracing(passages, 2 * passages.size - 1)
}

// `other` has the same passages, in the order that a tracing meets them.
spec fn is_moved(other: [Passage], passages: [Passage], tracing: Int) -> Bool {
  size = passages.size
  other.size == size and 0 <= tracing < 2 * size and every i in 0..size {
    other[i].is_over == passages[place(size, tracing, i)].is_over
      and other[i].sign == passages[place(size, tracing, i)].sign
      and other[i].partner < size
      and passages[place(size, tracing, i)].partner < size
      and other[i].partner == distance_to(size, tracing, passages[place(size, tracing, i)].partner)
  }
}

pub spec fn tracing_from(size: Int, start: Int, is_backward: Bool) -> Int {
  if is_backward { 2 * size - 1 - start } else { start }
}

// A tracing of the moved passages is a tracing of the first ones.
proof fn tracings_match(other: [Passage], passages: [Passage], moved_by: Int, own: Int, same: Int) {
  require is_moved(other, passages, moved_by)
  require 0 <= own < 2 * passages.size, 0 <= same < 2 * passages.size
  require place(passages.size, same, 0)
    == place(passages.size, moved_by, place(passages.size, own, 0))
  require (same >= passages.size) == ((own >= passages.size) != (moved_by >= passages.size))
  claim traced(other, own) == traced(passages, same)
  claim signs_from(other, own) == signs_from(passages, same)

  size = passages.size
  prove every k in 0..size { sign_after(other, own, k) == sign_after(passages, same, k) }

  prove every k in 0..size { turn_at(other, own, k) == turn_at(passages, same, k) } by {
    places_compose(size, moved_by, own, same, k)
    distances_compose(size, moved_by, own, same, passages[place(size, same, k)].partner)
  }
}

proof fn places_compose(size: Int, moved_by: Int, own: Int, same: Int, k: Int) {
  require 0 <= moved_by < 2 * size, 0 <= own < 2 * size, 0 <= same < 2 * size, 0 <= k < size
  require place(size, same, 0) == place(size, moved_by, place(size, own, 0))
  require (same >= size) == ((own >= size) != (moved_by >= size))
  claim place(size, same, k) == place(size, moved_by, place(size, own, k))
}

proof fn distances_compose(size: Int, moved_by: Int, own: Int, same: Int, at: Int) {
  require 0 <= moved_by < 2 * size, 0 <= own < 2 * size, 0 <= same < 2 * size, 0 <= at < size
  require place(size, same, 0) == place(size, moved_by, place(size, own, 0))
  require (same >= size) == ((own >= size) != (moved_by >= size))
  claim distance_to(size, same, at) == distance_to(size, own, distance_to(size, moved_by, at))
}

// Each diagram has a tracing that gives the other's standard code, so neither code is later.
proof fn moving_keeps_code(other: [Passage], passages: [Passage], moved_by: Int) {
  require is_diagram(passages), is_moved(other, passages, moved_by)
  claim standard_code(other) == standard_code(passages)
  claim standard_signs(other) == standard_signs(passages)

  size = passages.size
  is_turned = moved_by >= size
  (own, first) = (standard_tracing(other), standard_tracing(passages))

  same = tracing_from(size, place(size, moved_by, place(size, own, 0)), (own >= size) != is_turned)
  tracings_match(other, passages, moved_by, own, same)
  first_tracing_is_first(passages, 2 * size - 1, same)

  start = distance_to(size, moved_by, place(size, first, 0))
  back = tracing_from(size, start, (first >= size) != is_turned)
  tracings_match(other, passages, moved_by, back, first)
  first_tracing_is_first(other, 2 * size - 1, back)

  order_is_total(standard_code(other), standard_code(passages))
  order_is_total(signs_from(other, own), signs_from(passages, first))
}

// The turns come in pairs that lead to each other, one over and one under.
pub spec fn is_whole(turns: [Turn]) -> Bool {
  every k in 0..turns.size {
    0 <= turns[k].partner < turns.size
      and turns[turns[k].partner].partner == k
      and turns[turns[k].partner].is_over != turns[k].is_over
  }
}

pub proof fn tracing_is_whole(passages: [Passage], tracing: Int) {
  require is_diagram(passages), 0 <= tracing < 2 * passages.size
  claim is_whole(traced(passages, tracing))
}

pub proof fn met_grows(turns: [Turn], from: Int, to: Int) {
  require 0 <= from <= to <= turns.size
  decreases to
  claim met_before(turns, from) <= met_before(turns, to)
  claim if from < to and turns[from].partner > from {
    met_before(turns, from) < met_before(turns, to)
  }

  if from < to { met_grows(turns, from, to - 1) }
}

// How many of the first `count` steps have a partner from `from` on.
spec fn reaching(turns: [Turn], count: Int, from: Int) -> Int {
  decreases count

  if not 0 < count <= turns.size { return 0 }
  reaching(turns, count - 1, from) + Int(turns[count - 1].partner >= from)
}

proof fn one_reaches_each_place(turns: [Turn], count: Int, from: Int) {
  require is_whole(turns), 0 <= count <= turns.size, 0 <= from < turns.size
  decreases count
  claim reaching(turns, count, from)
    == reaching(turns, count, from + 1) + Int(turns[from].partner < count)

  if count > 0 { one_reaches_each_place(turns, count - 1, from) }
}

// Each crossing that has been met has taken two steps, or has one still to come.
proof fn met_takes_two_steps(turns: [Turn], count: Int) {
  require is_whole(turns), 0 <= count <= turns.size
  decreases count
  claim 2 * met_before(turns, count) == count + reaching(turns, count, count)

  if count > 0 {
    met_takes_two_steps(turns, count - 1)
    one_reaches_each_place(turns, count - 1, count - 1)
  }
}

pub proof fn half_are_new(turns: [Turn]) {
  require is_whole(turns)
  claim 2 * met_before(turns, turns.size) == turns.size

  met_takes_two_steps(turns, turns.size)
}

pub proof fn label_is_in_range(turns: [Turn], at: Int) {
  require is_whole(turns), 0 <= at < turns.size
  claim turns.size % 2 == 0
  claim 0 <= met_before(turns, min(at, turns[at].partner)) < turns.size / 2

  half_are_new(turns)
  met_grows(turns, min(at, turns[at].partner), turns.size)
}

// A rank sorts a step without renumbering it: by its side, and then by when its crossing was first
// met.
pub spec fn rank_at(turns: [Turn], at: Int) -> Int {
  if not 0 <= at < turns.size { return 0 }
  min(at, turns[at].partner) + if turns[at].is_over { 0 } else { turns.size }
}

pub spec fn agree_before(a: [Turn], b: [Turn], count: Int) -> Bool {
  every k in 0..count { rank_at(a, k) == rank_at(b, k) }
}

proof fn same_ranks_meet_alike(a: [Turn], b: [Turn], count: Int) {
  require is_whole(a), is_whole(b), 0 <= count <= a.size == b.size, agree_before(a, b, count)
  decreases count
  claim every k in 0..count + 1 { met_before(a, k) == met_before(b, k) }

  if count > 0 { same_ranks_meet_alike(a, b, count - 1) }
}

// After equal ranks, the next steps compare as their ranks do.
proof fn ranks_sort_as_steps(a: [Turn], b: [Turn], at: Int) {
  require is_whole(a), is_whole(b), 0 <= at < a.size == b.size, agree_before(a, b, at)
  claim if rank_at(a, at) == rank_at(b, at) { step_at(a, at) == step_at(b, at) }
  claim if rank_at(a, at) < rank_at(b, at) { step_at(a, at) < step_at(b, at) }

  same_ranks_meet_alike(a, b, at)
  label_is_in_range(a, at)
}

proof fn same_ranks_same_steps(a: [Turn], b: [Turn], count: Int) {
  require is_whole(a), is_whole(b), 0 <= count <= a.size == b.size, agree_before(a, b, count)
  claim every k in 0..count { step_at(a, k) == step_at(b, k) }
}

pub proof fn same_ranks_same_code(a: [Turn], b: [Turn]) {
  require is_whole(a), is_whole(b), a.size == b.size, agree_before(a, b, a.size)
  claim renumbered(a) == renumbered(b)

  same_ranks_same_steps(a, b, a.size)
}

// The tracing that gives the standard code.
pub spec fn best(passages: [Passage]) -> [Turn] { traced(passages, standard_tracing(passages)) }

pub proof fn code_is_best(passages: [Passage]) {
  require is_diagram(passages)
  claim standard_code(passages) == renumbered(best(passages))
  claim is_whole(best(passages))
}

// No tracing that has matched the best one so far has a lower rank at the next step.
pub proof fn best_is_never_beaten(passages: [Passage], tracing: Int, at: Int) {
  require is_diagram(passages), 0 <= tracing < 2 * passages.size, 0 <= at < passages.size
  require agree_before(traced(passages, tracing), best(passages), at)
  claim rank_at(best(passages), at) <= rank_at(traced(passages, tracing), at)

  first_tracing_is_first(passages, 2 * passages.size - 1, tracing)
  same_ranks_same_steps(traced(passages, tracing), best(passages), at)
  ranks_sort_as_steps(traced(passages, tracing), best(passages), at)
}

pub spec fn best_signs(passages: [Passage]) -> [Int] {
  signs_from(passages, standard_tracing(passages))
}

// No tracing that has matched the best one to the end has earlier signs.
pub proof fn best_signs_are_first(passages: [Passage], tracing: Int) {
  require is_diagram(passages), 0 <= tracing < 2 * passages.size
  require agree_before(traced(passages, tracing), best(passages), passages.size)
  claim is_at_most(best_signs(passages), signs_from(passages, tracing))

  same_ranks_same_code(traced(passages, tracing), best(passages))
  first_tracing_is_first(passages, 2 * passages.size - 1, tracing)
}

// Each step of the standard code has its crossing's sign.
pub proof fn step_has_sign(passages: [Passage], at: Int) {
  spec crossing = standard_code(passages)[at]
    - if best(passages)[at].is_over { 0 } else { passages.size / 2 }

  require is_diagram(passages), is_signed(passages), 0 <= at < passages.size

  claim 0 <= crossing < passages.size / 2
  claim best_signs(passages)[at] == if standard_signs(passages)[crossing] { minus } else { 1 }

  (turns, steps) = (best(passages), standard_code(passages))
  code_is_best(passages)
  code.standard_code_is_code(passages)
  over = if turns[at].is_over { at } else { turns[at].partner }
  prove steps[over] == crossing
  prove steps.find(crossing) == over
  prove best_signs(passages)[over] == best_signs(passages)[at]
}

proof fn same_code_same_turns(a: [Turn], b: [Turn]) {
  require is_whole(a), is_whole(b), renumbered(a) == renumbered(b)
  claim a == b

  prove every count in 0..a.size + 1 { agree_before(a, b, count) } by {
    if count > 0 {
      ranks_sort_as_steps(a, b, count - 1)
      ranks_sort_as_steps(b, a, count - 1)
    }
  }

  prove agree_before(a, b, a.size)
}

// If the diagrams have the same code, this tracing of `passages` is `other`.
spec fn tracing_between(other: [Passage], passages: [Passage]) -> Int {
  size = passages.size
  (own, first) = (standard_tracing(other), standard_tracing(passages))
  start = place(size, first, distance_to(size, own, 0))
  if size == 0 { 0 } else { tracing_from(size, start, (own >= size) != (first >= size)) }
}

proof fn same_code_is_moved(other: [Passage], passages: [Passage]) {
  require is_diagram(other), is_diagram(passages), other.size == passages.size > 0
  require standard_code(other) == standard_code(passages)
  require standard_signs(other) == standard_signs(passages)
  claim is_moved(other, passages, tracing_between(other, passages))

  size = passages.size
  (own, first) = (standard_tracing(other), standard_tracing(passages))
  moved_by = tracing_between(other, passages)
  tracing_is_whole(other, own)
  tracing_is_whole(passages, first)
  same_code_same_turns(best(other), best(passages))
  prove 0 <= moved_by < 2 * size and (first >= size) == ((own >= size) != (moved_by >= size))
  prove every i in 0..size { other[i].sign == passages[place(size, moved_by, i)].sign } by {
    k = distance_to(size, own, i)
    prove place(size, own, k) == i
    places_compose(size, moved_by, own, first, k)
    if is_signed(passages) {
      step_has_sign(other, k)
      step_has_sign(passages, k)
    }
  }

  prove every i in 0..size {
    other[i].is_over == passages[place(size, moved_by, i)].is_over
      and other[i].partner
        == distance_to(size, moved_by, passages[place(size, moved_by, i)].partner)
  } by {
    k = distance_to(size, own, i)
    prove place(size, own, k) == i
    places_compose(size, moved_by, own, first, k)
    distances_compose(size, moved_by, own, first, passages[place(size, first, k)].partner)
  }
}
