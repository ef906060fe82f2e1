part of code

// These change a tracing's number to where it starts in the track, and back.
spec fn start_of(tracing: Int, size: Int) -> Int {
  if tracing < size { tracing } else { size + tracing }
}

spec fn tracing_at(start: Int, size: Int) -> Int {
  if start < size { start } else { start - size }
}

spec fn is_start(start: Int, size: Int) -> Bool {
  0 <= start < size or 2 * size <= start < 3 * size
}

// Which passage is at this place in the track.
spec fn passage_at(at: Int, size: Int) -> Int {
  standard.in_lap(if at < 2 * size { at } else { 4 * size - 1 - at }, size)
}

spec fn is_stop(stop: Stop, passages: [Passage], at: Int) -> Bool {
  size = passages.size
  own = passage_at(at, size)
  if not 0 <= own < size { return false }

  gap = standard.in_lap(own + size - passages[own].partner, size)
  stop.is_under != passages[own].is_over
    and stop.gap == if at < 2 * size { gap } else { size - gap }
}

spec fn is_track(track: [Stop], passages: [Passage]) -> Bool {
  track.size == 4 * passages.size and every at in 0..track.size { is_stop(track[at], passages, at) }
}

spec fn ties_with_best(passages: [Passage], start: Int, count: Int) -> Bool {
  is_start(start, passages.size)
    and standard.agree_before(
      traced(passages, tracing_at(start, passages.size)),
      best(passages),
      count,
    )
}

proof fn stop_is_turn(track: [Stop], passages: [Passage], start: Int, distance: Int) {
  require is_diagram(passages), is_track(track, passages)
  require is_start(start, passages.size), 0 <= distance < passages.size

  spec turn = traced(passages, tracing_at(start, passages.size))[distance]
  claim track[start + distance].is_under != turn.is_over
  claim track[start + distance].gap
    == distance - turn.partner + if turn.partner > distance { passages.size } else { 0 }
}

proof fn orders_follow_ranks(track: [Stop], passages: [Passage], start: Int, distance: Int) {
  require is_diagram(passages), is_track(track, passages), passages.size <= 1 << 48
  require 0 <= distance < passages.size, ties_with_best(passages, start, distance)

  spec winner = start_of(standard_tracing(passages), passages.size)
  claim track[winner + distance].order(distance) <= track[start + distance].order(distance)
  claim if track[winner + distance].order(distance) == track[start + distance].order(distance) {
    ties_with_best(passages, start, distance + 1)
  }

  stop_is_turn(track, passages, start, distance)
  stop_is_turn(track, passages, winner, distance)
  standard.tracing_is_whole(passages, tracing_at(start, passages.size))
  standard.best_is_never_beaten(passages, tracing_at(start, passages.size), distance)
}

pub proof fn standard_code_is_code(passages: [Passage]) {
  require is_diagram(passages)
  claim is_code(standard_code(passages)) and standard_code(passages).size == passages.size

  turns = best(passages)
  standard.half_are_new(turns)
  prove every i in 0..turns.size { 0 <= step_at(turns, i) < turns.size } by {
    standard.label_is_in_range(turns, i)
  }

  prove every i in 0..turns.size {
    every j in 0..i { step_at(turns, j) != step_at(turns, i) }
  } by {
    (one, other) = (min(i, turns[i].partner), min(j, turns[j].partner))
    standard.met_grows(turns, min(one, other), max(one, other))
  }
}

// Two codes can't differ in just their last step.
pub proof fn last_step_is_forced(a: [Int], b: [Int]) {
  require is_code(a), is_code(b), a.size == b.size, every k in 0..a.size - 1 { a[k] == b[k] }
  claim a == b

  if a.size > 0 {
    pigeonhole_in_range(a, step => step, 0, a.size)
    prove any step in a { step == b[a.size - 1] }
  }
}
