part of small

// Why trying the ends of the longest runs of overs finds the best tracing.

// What `as_traced` leaves in a lane.
spec fn mark_at(turns: [Turn], at: Int) -> Int {
  if not 0 <= at < turns.size { return 0 }
  side_of(turns[at].is_over)
    + if turns[at].partner > at { Int(first_meeting) } else { 64 - at + turns[at].partner }
}

spec fn has_marks(lanes: Lanes, turns: [Turn], count: Int) -> Bool {
  count <= 64 and every k in 0..count { lanes[k] == mark_at(turns, k) }
}

spec fn is_tracing(lanes: Lanes, turns: [Turn]) -> Bool { has_marks(lanes, turns, turns.size) }

// The lanes are these turns, or sort after them.
spec fn is_no_earlier(lanes: Lanes, turns: [Turn]) -> Bool {
  opaque
  turns.size <= 64 and every k in 0..turns.size {
    if has_marks(lanes, turns, k) { lanes[k] >= mark_at(turns, k) }
  }
}

spec fn is_marked(marked: Lanes, stops: Lanes) -> Bool {
  every k in 0..64 {
    marked[k] == if stops[k] % 128 < 64 - k { stops[k] / 128 * 128 + 127 } else { stops[k] }
  }
}

spec fn is_earlier(chosen: Lanes, a: Lanes, b: Lanes) -> Bool {
  (chosen == a or chosen == b) and every k in 0..64 {
    if a[k] != b[k] and (every j in 0..k { a[j] == b[j] }) {
      chosen == if a[k] < b[k] { a } else { b }
    }
  }
}

spec fn is_set(mask: u64, at: Int) -> Bool { 0 <= at < 64 and (mask >> at) & 1 == 1 }

proof fn stops_are_traced(
  forward: Lanes,
  backward: Lanes,
  passages: [Passage],
  tracing: Int,
  stops: Lanes,
  marked: Lanes,
) {
  require are_stops(forward, backward, passages.size / 2, passages),
    0 <= tracing < 2 * passages.size
  require every k in 0..passages.size {
    stops[k]
      == (if tracing < passages.size { forward } else { backward })[place(
        passages.size, tracing, k,
      )]
  }

  require is_marked(marked, stops)
  claim is_tracing(marked, traced(passages, tracing))
}

proof fn no_tracing_is_earlier(lanes: Lanes, passages: [Passage], tracing: Int) {
  require is_diagram(passages), passages.size < 64, 0 <= tracing < 2 * passages.size
  require is_tracing(lanes, traced(passages, tracing))
  claim is_no_earlier(lanes, best(passages))

  turns = traced(passages, tracing)

  prove every k in 0..turns.size {
    if has_marks(lanes, best(passages), k) { lanes[k] >= mark_at(best(passages), k) }
  } by {
    standard.best_is_never_beaten(passages, tracing, k)
  }
}

proof fn earlier_keeps_best(chosen: Lanes, a: Lanes, b: Lanes, turns: [Turn]) {
  require is_earlier(chosen, a, b), is_no_earlier(a, turns), is_no_earlier(b, turns)
  claim is_no_earlier(chosen, turns)
  claim if is_tracing(a, turns) or is_tracing(b, turns) { is_tracing(chosen, turns) }

  if is_tracing(a, turns) or is_tracing(b, turns) {
    prove every count in 0..turns.size + 1 { has_marks(chosen, turns, count) } by {
      if count > 0 { prove has_marks(chosen, turns, count - 1) }
    }
  }
}

// The mask has a bit for each over, counting from the under at `origin`.
spec fn are_overs(overs: u64, origin: Int, passages: [Passage]) -> Bool {
  opaque
  size = passages.size
  0 <= origin < size and not passages[origin].is_over and every k in 0..64 {
    is_set(overs, k) == (k < size and passages[in_lap(origin + k, size)].is_over)
  }
}

proof fn overs_are_rotated(in_place: u64, origin: Int, overs: u64, passages: [Passage]) {
  require is_diagram(passages), 0 < passages.size < 64, in_place >> passages.size == 0
  require every k in 0..passages.size { is_set(in_place, k) == passages[k].is_over }
  require origin == (~in_place).trailing_zeros() & 63
  require overs
    == ((in_place >> origin) | (in_place <<% ((passages.size - origin) & 63)))
      & ((u64(1) << passages.size) - 1)
  claim are_overs(overs, origin, passages)
}

spec fn is_run(ones: u64, from: Int, length: Int) -> Bool {
  every k in from..from + length { is_set(ones, k) }
}

// `starts` has a bit just where `length` ones begin.
spec fn are_runs(starts: u64, ones: u64, length: Int) -> Bool {
  opaque
  every k in 0..64 { is_set(starts, k) == is_run(ones, k, length) }
}

proof fn runs_join(ones: u64, starts: u64, length: Int, runs: u64, extra: Int) {
  require 0 < length < 64, 0 < extra, are_runs(starts, ones, length), are_runs(runs, ones, extra)
  claim are_runs(starts & (runs >> length), ones, length + extra)
}

// The bit for the run that the best tracing begins along.
spec fn best_run(passages: [Passage], origin: Int, length: Int) -> Int {
  (size, tracing) = (passages.size, standard_tracing(passages))
  start = in_lap(place(size, tracing, 0) + size - origin, size)
  if tracing < size { start } else { start - length + 1 }
}

spec fn are_starts(passages: [Passage], origin: Int, length: Int, starts: u64) -> Bool {
  0 <= origin < passages.size < 64 and 0 < length <= passages.size and starts >> passages.size == 0
}

spec fn is_unsearched(passages: [Passage], origin: Int, length: Int, starts: u64) -> Bool {
  are_starts(passages, origin, length, starts)
    and starts != 0
    and is_set(starts, best_run(passages, origin, length))
}

// `so_far` is the best tracing, or else that's along one of the runs that are left.
spec fn is_searched(
  passages: [Passage],
  origin: Int,
  length: Int,
  left: u64,
  so_far: Lanes,
) -> Bool {
  are_starts(passages, origin, length, left)
    and may_find_best(passages, origin, length, left, so_far)
}

spec fn may_find_best(
  passages: [Passage],
  origin: Int,
  length: Int,
  left: u64,
  so_far: Lanes,
) -> Bool {
  opaque
  is_no_earlier(so_far, best(passages))
    and (is_tracing(so_far, best(passages)) or is_set(left, best_run(passages, origin, length)))
}

// If any tracing begins with so many overs, then the best one does.
proof fn best_begins_with_overs(passages: [Passage], tracing: Int, count: Int) {
  require is_diagram(passages), 0 <= tracing < 2 * passages.size, 0 <= count <= passages.size
  require every k in 0..count { traced(passages, tracing)[k].is_over }
  decreases count
  claim every k in 0..count { best(passages)[k].is_over }

  if count > 0 {
    best_begins_with_overs(passages, tracing, count - 1)
    standard.tracing_is_whole(passages, tracing)
    standard.best_is_never_beaten(passages, tracing, count - 1)
  }
}

proof fn best_begins_with_run(
  passages: [Passage],
  overs: u64,
  origin: Int,
  length: Int,
  starts: u64,
) {
  require is_diagram(passages), 0 < passages.size < 64, are_overs(overs, origin, passages)
  require are_runs(starts, overs, length), length > 0, starts != 0 or overs == 0
  claim is_unsearched(passages, origin, length, starts)

  size = passages.size
  prove is_set(overs, in_lap(passages[origin].partner + size - origin, size))
  first = starts.trailing_zeros()

  nothing_is_above(starts, size)

  prove every k in 0..length { traced(passages, in_lap(origin + first, size))[k].is_over } by {
    prove is_set(overs, first + k)
  }

  best_begins_with_overs(passages, in_lap(origin + first, size), length)
  best_is_along_run(passages, overs, origin, length)
}

proof fn nothing_is_above(mask: u64, size: Int) {
  require 0 <= size < 64, every k in 0..64 { k < size or not is_set(mask, k) }
  claim mask >> size == 0
}

// It can't go around the end, where there's an under.
proof fn best_is_along_run(passages: [Passage], overs: u64, origin: Int, length: Int) {
  require 0 < length <= passages.size < 64, are_overs(overs, origin, passages)
  require every k in 0..length { best(passages)[k].is_over }
  claim 0 <= best_run(passages, origin, length) <= passages.size - length
  claim is_run(overs, best_run(passages, origin, length), length)

  (size, tracing) = (passages.size, standard_tracing(passages))
  run = best_run(passages, origin, length)
  prove not best(passages)[standard.distance_to(size, tracing, origin)].is_over
  prove every k in run..run + length { is_set(overs, k) } by {
    distance = if tracing < size { k - run } else { run + length - 1 - k }
    prove place(size, tracing, distance) == in_lap(origin + k, size)
  }
}

spec fn is_first_along(
  lanes: Lanes,
  passages: [Passage],
  origin: Int,
  length: Int,
  starts: u64,
) -> Bool {
  opaque
  is_no_earlier(lanes, best(passages))
    and (starts.trailing_zeros() != best_run(passages, origin, length)
      or is_tracing(lanes, best(passages)))
}

proof fn both_ends_are_tried(
  passages: [Passage],
  origin: Int,
  length: Int,
  starts: u64,
  forward: Lanes,
  backward: Lanes,
  chosen: Lanes,
) {
  spec size = passages.size
  spec first = in_lap(origin + starts.trailing_zeros(), size)
  spec back = 2 * size - 1 - in_lap(first + length - 1, size)

  require is_diagram(passages),
    are_starts(passages, origin, length, starts),
    starts.trailing_zeros() < size
  require is_tracing(forward, traced(passages, first)), is_tracing(backward, traced(passages, back))
  require is_earlier(chosen, forward, backward)

  claim is_first_along(chosen, passages, origin, length, starts)

  no_tracing_is_earlier(forward, passages, first)
  earlier_keeps_best(chosen, forward, backward, best(passages))
}

proof fn clearing_keeps_others(starts: u64, left: u64, size: Int, other: Int) {
  require left == starts & (starts -% 1), 0 <= size < 64, starts >> size == 0
  claim left >> size == 0 by bits
  claim if is_set(starts, other) and other != starts.trailing_zeros() {
    is_set(left, other)
  } by bits
}

proof fn first_run_is_searched(
  passages: [Passage],
  origin: Int,
  length: Int,
  starts: u64,
  left: u64,
  found: Lanes,
) {
  require is_unsearched(passages, origin, length, starts), left == starts & (starts -% 1)
  require is_first_along(found, passages, origin, length, starts)
  claim is_searched(passages, origin, length, left, found)

  clearing_keeps_others(starts, left, passages.size, best_run(passages, origin, length))
}

proof fn next_run_is_searched(
  passages: [Passage],
  origin: Int,
  length: Int,
  starts: u64,
  left: u64,
  so_far: Lanes,
  next: Lanes,
  chosen: Lanes,
) {
  require is_searched(passages, origin, length, starts, so_far), left == starts & (starts -% 1)
  require is_first_along(next, passages, origin, length, starts), is_earlier(chosen, so_far, next)
  claim is_searched(passages, origin, length, left, chosen)

  clearing_keeps_others(starts, left, passages.size, best_run(passages, origin, length))
  earlier_keeps_best(chosen, so_far, next, best(passages))
}

// Of the diagrams below `end`, those that have runs left are waiting, in order.
spec fn are_waiting(waiting: Lanes, count: Int, left: [u64; batch_size], end: Int) -> Bool {
  0 <= count <= 64
    and 0 <= end <= 64
    and (every t in 0..count { waiting[t] < end and left[waiting[t]] != 0 })
    and (every t in 0..count {
      every s in 0..t { waiting[s] < waiting[t] }
    })
    and every i in 0..end {
      left[i] == 0 or any t in 0..count { waiting[t] == i }
    }
}
