part of code

// These change a tracing's number to where it starts in the track, and back.
spec fn start_of(tracing: Int, size: Int) -> Int {
  if tracing < size { tracing } else { size + tracing }
}

spec fn tracing_at(start: Int, size: Int) -> Int {
  if start < size { start } else { start - size }
}

spec fn is_start(start: Int, size: Int) -> Bool {
  0 <= start < size or 2 * size <= start < 3 * size
}

// Which passage is at this place in the track.
spec fn passage_at(at: Int, size: Int) -> Int {
  standard.in_lap(if at < 2 * size { at } else { 4 * size - 1 - at }, size)
}

spec fn is_stop(stop: Stop, passages: [Passage], at: Int) -> Bool {
  size = passages.size
  own = passage_at(at, size)
  if not 0 <= own < size { return false }

  gap = standard.in_lap(own + size - passages[own].partner, size)
  stop.is_under != passages[own].is_over
    and stop.sign == passages[own].sign
    and stop.gap == if at < 2 * size { gap } else { size - gap }
}

spec fn is_track(track: [Stop], passages: [Passage]) -> Bool {
  track.size == 4 * passages.size and every at in 0..track.size { is_stop(track[at], passages, at) }
}

spec fn ties_with_best(passages: [Passage], start: Int, count: Int) -> Bool {
  is_start(start, passages.size)
    and standard.agree_before(
      traced(passages, tracing_at(start, passages.size)),
      best(passages),
      count,
    )
}

proof fn stop_is_turn(track: [Stop], passages: [Passage], start: Int, distance: Int) {
  require is_diagram(passages), is_track(track, passages)
  require is_start(start, passages.size), 0 <= distance < passages.size

  spec turn = traced(passages, tracing_at(start, passages.size))[distance]
  claim track[start + distance].is_under != turn.is_over
  claim track[start + distance].gap
    == distance - turn.partner + if turn.partner > distance { passages.size } else { 0 }
}

proof fn orders_follow_ranks(track: [Stop], passages: [Passage], start: Int, distance: Int) {
  require is_diagram(passages), is_track(track, passages), passages.size <= 1 << 48
  require 0 <= distance < passages.size, ties_with_best(passages, start, distance)

  spec winner = start_of(standard_tracing(passages), passages.size)
  claim track[winner + distance].order(distance) <= track[start + distance].order(distance)
  claim if track[winner + distance].order(distance) == track[start + distance].order(distance) {
    ties_with_best(passages, start, distance + 1)
  }

  stop_is_turn(track, passages, start, distance)
  stop_is_turn(track, passages, winner, distance)
  standard.tracing_is_whole(passages, tracing_at(start, passages.size))
  standard.best_is_never_beaten(passages, tracing_at(start, passages.size), distance)
}

// The starts are those of both tracings from each over that's before `end`.
spec fn are_over_starts(starts: [Int], track: [Stop], size: Int, end: Int) -> Bool {
  0 <= end <= size <= track.size
    and (every start in starts {
      is_start(start, size) and not track[passage_at(start, size)].is_under
    })
    and every at in 0..end {
      track[at].is_under or (starts.has(at) and starts.has(3 * size - 1 - at))
    }
}

proof fn overs_begin_best(track: [Stop], passages: [Passage], starts: [Int]) {
  spec size = passages.size

  require is_diagram(passages), size > 0, is_track(track, passages)
  require are_over_starts(starts, track, size, size)

  claim starts.has(start_of(standard_tracing(passages), size))
  claim every start in starts { ties_with_best(passages, start, 1) }

  an_over = if passages[0].is_over { 0 } else { Int(passages[0].partner) }
  standard.best_is_never_beaten(passages, an_over, 0)
  standard.code_is_best(passages)
  prove best(passages)[0].is_over
  prove not track[standard.place(size, standard_tracing(passages), 0)].is_under
  prove every start in starts { ties_with_best(passages, start, 1) } by {
    standard.tracing_is_whole(passages, tracing_at(start, size))
    prove traced(passages, tracing_at(start, size))[0].is_over
  }
}

spec fn signs_of(stops: [Stop]) -> [Int] {
  opaque

  claim result.size == stops.size and every k in 0..stops.size { result[k] == Int(stops[k].sign) }

  stops.map(stop => Int(stop.sign))
}

spec fn signs_at(track: [Stop], start: Int, size: Int) -> [Int] {
  signs_of(track.slice(start, start + size) else [])
}

proof fn stops_have_signs(track: [Stop], passages: [Passage], start: Int) {
  require is_track(track, passages), is_start(start, passages.size)
  claim signs_at(track, start, passages.size)
    == signs_from(passages, tracing_at(start, passages.size))
}

proof fn first_signs_are_best(track: [Stop], passages: [Passage], start: Int) {
  spec size = passages.size
  spec winner = start_of(standard_tracing(passages), size)

  require is_diagram(passages), is_track(track, passages), ties_with_best(passages, start, size)
  require is_at_most(signs_at(track, start, size), signs_at(track, winner, size))

  claim signs_from(passages, tracing_at(start, size)) == best_signs(passages)

  stops_have_signs(track, passages, winner)
  standard.best_signs_are_first(passages, tracing_at(start, size))
}

pub proof fn standard_code_is_code(passages: [Passage]) {
  require is_diagram(passages)
  claim is_code(standard_code(passages)) and standard_code(passages).size == passages.size

  turns = best(passages)
  standard.half_are_new(turns)
  prove every i in 0..turns.size { 0 <= step_at(turns, i) < turns.size } by {
    standard.label_is_in_range(turns, i)
  }

  prove every i in 0..turns.size {
    every j in 0..i { step_at(turns, j) != step_at(turns, i) }
  } by {
    (one, other) = (min(i, turns[i].partner), min(j, turns[j].partner))
    standard.met_grows(turns, min(one, other), max(one, other))
  }
}

// Two codes can't differ in just their last step.
pub proof fn last_step_is_forced(a: [Int], b: [Int]) {
  require is_code(a), is_code(b), a.size == b.size, every k in 0..a.size - 1 { a[k] == b[k] }
  claim a == b

  if a.size > 0 {
    pigeonhole_in_range(a, step => step, 0, a.size)
    prove any step in a { step == b[a.size - 1] }
  }
}
