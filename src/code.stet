// A diagram's standard code: of all its tracings, each renumbered in the order that it meets the
// crossings, the alphabetically first. If several tie, it's the one whose signs come first.
part proofs/code

import ./diagram { Diagram, Passage, Sign, is_diagram, is_signed }
import ./standard {
  best, best_signs, is_at_most, met_before, rank_at, signs_from, standard_code, standard_signs,
  standard_tracing, step_at, traced,
}

// With n crossings, the steps O1 to On are 0 to n - 1, and U1 to Un are n to 2n - 1. So
// alphabetical order is the order of the numbers, and a code has each number below 2n once.
//
// A signed code has a sign for each crossing in turn, which is true for a minus. Those sort as the
// signs along the code do, since it meets the crossings in that order.
pub type Code { pub readonly steps: List<Int>, pub readonly signs: List<Bool> = [] }
  claim is_code(@steps) and (@signs.size == 0 or 2 * @signs.size == @steps.size)

pub fn Code.crossings(self) -> Size { @steps.size / 2 }

// The crossing that a step meets, counting from 0, in a code with this many.
pub inline fn crossing_of(step: Int, crossings: Size) -> Int {
  step - Int(step >= crossings) * crossings
}

pub fn Code.of(diagram: Diagram) -> Code {
  claim result.steps == standard_code(diagram.passages)
  claim result.signs == standard_signs(diagram.passages)

  size = diagram.passages.size
  proof standard_code_is_code(diagram.passages)
  if size == 0 { return Code.without_crossings() }

  crossings = size / 2
  track = track_of(diagram)
  start = first_start(track, size, proof_only(diagram.passages))
  spec turns = traced(diagram.passages, tracing_at(start, size))
  proof standard.tracing_is_whole(diagram.passages, tracing_at(start, size))
  proof standard.same_ranks_same_code(turns, best(diagram.passages))

  var steps = List.filled(size, 0), crossings_met = 0
  for distance, stop in track[start..start + size] {
    invariant crossings_met == met_before(turns, distance)
    invariant every k in 0..distance { steps[k] == step_at(turns, k) }

    proof stop_is_turn(track, diagram.passages, start, distance)

    // This works out both cases and picks one by arithmetic, since a branch would be unpredictable.
    is_new = stop.gap > distance
    earlier = steps[max(distance - stop.gap, 0)]
    offset = Int(stop.is_under) * crossings
    other_pass = earlier + 2 * offset - crossings
    steps[distance] = other_pass + Int(is_new) * (crossings_met + offset - other_pass)
    crossings_met += Int(is_new)
  }

  if not diagram.has_signs() { return Code { steps } }

  signs = signs_by_crossing(steps, track[start..start + size], proof_only(diagram.passages))
  Code { steps, signs }
}

fn signs_by_crossing(
  steps: [Int],
  stops: [Stop],
  passages: ProofOnly<List<Passage>>,
) -> List<Bool> {
  proved require is_diagram(passages) and is_signed(passages)
  proved require steps == standard_code(passages) and signs_of(stops) == best_signs(passages)
  claim result == standard_signs(passages)

  proof standard_code_is_code(passages)
  crossings = steps.size / 2
  var signs = List.filled(crossings, false)
  for at, step in steps {
    invariant signs.size == crossings and every k in 0..at {
      steps[k] >= crossings or signs[steps[k]] == standard_signs(passages)[steps[k]]
    }

    proof standard.step_has_sign(passages, at)
    signs[crossing_of(step, crossings)] = stops[at].sign == :minus
  }

  // A code has every step, so no crossing was missed.
  proof pigeonhole_in_range(steps, step => step, 0, steps.size)

  signs
}

// A code's last step is forced: it's the only one that hasn't been taken. This restores it, or
// returns none if the other steps aren't those of a code with this many crossings.
pub fn Code.completed(take steps: List<Int>, take signs: List<Bool>, crossings: Size) -> Code? {
  require steps.size + 1 == 2 * crossings, signs.size == 0 or signs.size == crossings

  // The steps that were kept are unchanged, and with the last one each step is there exactly once.
  claim if result is some(code) {
    code.steps.size == 2 * crossings
      and code.steps[..2 * crossings - 1] == old steps
      and are_different_steps(code.steps, crossings)
      and code.signs == old signs
  }

  claim (result is not none) == are_different_steps(old steps, crossings)

  var is_taken = List.filled(2 * crossings, false)
  for at, step in steps {
    invariant are_different_steps(steps[..at], crossings)

    if is_taken.get(step) != false { return none }
    is_taken[step] = true
  }

  steps.push(is_taken.find(false) else panic("there's one more step than has been taken"))
  Code { steps, signs }
}

pub spec fn is_code(steps: [Int]) -> Bool {
  steps.size % 2 == 0 and are_different_steps(steps, steps.size / 2)
}

pub spec fn are_different_steps(steps: [Int], crossings: Int) -> Bool {
  every i in 0..steps.size {
    0 <= steps[i] < 2 * crossings and every j in 0..i { steps[j] != steps[i] }
  }
}

pub fn Code.without_crossings() -> Code { Code { steps: [] } }

// A passage as it's seen in one direction: the string last met its crossing `gap` steps earlier.
data Stop { gap: Size, is_under: Bool, sign: Sign }

// Lays out two laps forward and then two laps backward, so that every tracing is a slice that
// starts in the first lap or the third.
fn track_of(diagram: Diagram) -> List<Stop> {
  claim is_track(result, diagram.passages)

  size = diagram.passages.size
  var track = List.filled(4 * size, Stop { gap: 0, is_under: false, sign: :unsigned })
  for at, passage in diagram.passages {
    invariant every i in 0..4 * size {
      if passage_at(i, size) < at { is_stop(track[i], diagram.passages, i) }
    }

    gap = at - passage.partner + if passage.partner > at { size } else { 0 }
    forward = Stop { gap, is_under: not passage.is_over, sign: passage.sign }
    backward = Stop { ..forward, gap: size - gap }
    track[at] = forward
    track[size + at] = forward
    track[3 * size - 1 - at] = backward
    track[4 * size - 1 - at] = backward
  }

  track
}

// Sorts the steps that come after `distance` equal ones, just as renumbering them would. Over is
// before under, a crossing that was met longer ago has a lower number, and a new one has the
// highest.
fn Stop.order(self, distance: Int) -> Int {
  (Int(@is_under) << 57) - if @gap <= distance { @gap } else { 0 }
}

// Runs all the tracings side by side, and at each step drops those that aren't first. Any that are
// left at the end have the same steps, so only their signs can part them.
fn first_start(track: [Stop], size: Size, passages: ProofOnly<List<Passage>>) -> Int {
  proved require is_diagram(passages) and size == passages.size > 0 and is_track(track, passages)
  claim ties_with_best(passages, result, size)
  claim signs_from(passages, tracing_at(result, size)) == best_signs(passages)

  var starts = over_starts(track, size)
  spec winner = start_of(standard_tracing(passages), size)
  proof overs_begin_best(track, passages, starts)
  spec var winner_at = starts.find(winner) else 0
  for distance in 1..size {
    invariant 0 <= winner_at < starts.size and starts[winner_at] == winner
    invariant every start in starts { ties_with_best(passages, start, distance) }

    spec lowest = track[winner + distance].order(distance)
    prove every start in starts {
      lowest <= track[start + distance].order(distance)
        and if track[start + distance].order(distance) == lowest {
          ties_with_best(passages, start, distance + 1)
        }
    } by {
      orders_follow_ranks(track, passages, start, distance)
    }

    var least = Int.max_value(), kept = 0
    for i, start in starts {
      invariant lowest <= least and (i <= winner_at or least == lowest)

      least = min(least, track[start + distance].order(distance))
    }

    spec (before, was_at) = (starts, winner_at)
    for i in 0..starts.size {
      invariant every j in i..starts.size { starts[j] == before[j] }
      invariant if was_at < i { 0 <= winner_at < kept and starts[winner_at] == winner }

      start = starts[i]
      starts[kept] = start
      spec winner_at = if i == was_at { kept } else { winner_at }
      kept += Int(track[start + distance].order(distance) == least)
    }

    starts.truncate(kept)
    if kept == 1 { break }
  }

  if track[0].sign == :unsigned { return starts[0] }

  first = first_by_signs(track, size, starts)
  proof first_signs_are_best(track, passages, first)
  first
}

// The tracings that begin with O1, which are those that are left after the first step.
fn over_starts(track: [Stop], size: Size) -> List<Int> {
  proved require size <= track.size
  claim are_over_starts(result, track, size, size)

  var starts = List.filled(size + 2, 0), kept = 0
  for at in 0..size {
    // Each pair is written past those that are kept, and only counted if it's an over's.
    invariant 0 <= kept <= starts.size and are_over_starts(starts[..kept], track, size, at)

    starts[kept] = at
    starts[kept + 1] = 3 * size - 1 - at
    kept += 2 * Int(not track[at].is_under)
  }

  starts.truncate(kept)
  starts
}

fn first_by_signs(track: [Stop], size: Size, starts: [Int]) -> Int {
  claim starts.has(result)
  claim every start in starts {
    is_at_most(signs_at(track, result, size), signs_at(track, start, size))
  }

  var first = starts[0]
  for at in 1..starts.size {
    invariant starts.has(first)
    invariant every k in 0..at {
      is_at_most(signs_at(track, first, size), signs_at(track, starts[k], size))
    }

    start = starts[at]
    if has_earlier_signs(track[start..start + size], track[first..first + size]) { first = start }
  }

  first
}

fn has_earlier_signs(stops: [Stop], others: [Stop]) -> Bool {
  proved require stops.size == others.size
  claim result == not is_at_most(signs_of(others), signs_of(stops))

  for at, stop in stops {
    if stop.sign != others[at].sign { return Int(stop.sign) < Int(others[at].sign) }
  }

  false
}

// Appends the code as text, such as O1 U2 O3 U1 O2 U3, or O1- U1-.
pub fn Code.write(self, edit output: List<u8>) {
  if @steps.is_empty() { output.extend("[]") }
  for at, step in @steps {
    if at > 0 { output.push(' ') }
    output.push(if step < @crossings() { 'O' } else { 'U' })
    crossing = crossing_of(step, @crossings())
    output.extend_number(1 + crossing, 10)
    if @signs.get(crossing) is some(is_minus) {
      output.push(if is_minus { '-' } else { '+' })
    }
  }
}
