// Finds the standard code of a small diagram with vector instructions, one step to a lane. The
// plain versions, for any size, are in code.stet and keys.stet.
part proofs/small, proofs/tracings, proofs/packing, proofs/unpacking

import masks
import ./bits { bit_at, field_at }
import ./code { are_different_steps, is_code }
import ./diagram { Passage, is_diagram, is_mirror, is_signed, mirror_of }
import ./keys { Key, Kind }
import ./rows { Lanes, Row, as_lanes, as_row, has_bit, lanes_of, picked, row_of }
import ./standard {
  Turn, best, in_lap, met_before, place, rank_at, standard_code, standard_tracing, traced,
}

pub const max_crossings = 31

pub type Crossings = Int where 1 <= it <= max_crossings

// A stop is a passage as it's seen in one direction. It has this bit if it's under, plus 64 less
// the number of steps since the string last met its crossing. So of two stops at crossings that
// have been met, the lower comes first alphabetically.
pub const under = u8(128)

// Takes the place of the count where a tracing first meets a crossing, which gets the highest
// number.
const first_meeting = u8(127)

// Each stage of the work is a loop over a batch. That lets the processor overlap many diagrams,
// where one diagram's stages would each have to wait for the last.
pub const batch_size = 64

// Each diagram's stops. The lanes past its last step hold anything.
pub type Batch {
  forward: [Lanes; batch_size] = [[0; 64]; batch_size],
  backward: [Lanes; batch_size] = [[0; 64]; batch_size],
  crossings: [Crossings; batch_size] = [1; batch_size],
  pub readonly size: Size = 0,
  pub readonly diagrams: ProofOnly<List<List<Passage>>> = proof_only([]),
} where size <= batch_size
  claim @diagrams.size == @size
  claim every i in 0..@size {
    are_stops(@forward[i], @backward[i], @crossings[i], @diagrams[i])
  }

pub fn Batch.new() -> Batch { Batch {} }

pub inline fn Batch.clear(edit self) { (@size, @diagrams) = (0, proof_only([])) }
pub inline fn Batch.crossings_of(self, at: Size) -> Crossings { @crossings[at] }

// For each step, `partners` has the place of the other one at its crossing, and `sides` has the
// bit `under` if it's under.
pub inline fn Batch.push(edit self, crossings: Crossings, partners: Lanes, sides: Lanes) {
  require @size < batch_size
  spec passages = passages_in(partners, sides, 2 * crossings)
  proved require is_diagram(passages)
  claim @diagrams == old @diagrams + [passages]

  size = u8(2 * crossings)
  gaps = wrapped(lanes_of(k => u8(k) +% size -% partners[k]), size)
  @forward[@size] = lanes_of(k => (sides[k] & under) | (64 -% gaps[k]))
  @backward[@size] = lanes_of(k => (sides[k] & under) | (64 -% size +% gaps[k]))
  @crossings[@size] = crossings
  prove are_stops(@forward[@size], @backward[@size], crossings, passages)
  @size += 1
  @diagrams = proof_only(@diagrams + [passages])
}

// Takes places that are less than two laps on, and returns them within the first lap.
inline fn wrapped(places: Lanes, size: u8) -> Lanes {
  lanes_of(k => min(places[k], places[k] -% size))
}

pub inline fn Batch.mirror(edit self) {
  claim @size == old @size
    and every i in 0..@size { @crossings_of(i) == (old self).crossings_of(i) }
  claim every i in 0..@size { is_mirror(@diagrams[i], (old @diagrams)[i]) }

  for i in 0..@size {
    spec (forward, backward) = (@forward[i], @backward[i])
    @forward[i] = lanes_of(k => @forward[i][k] ^ under)
    @backward[i] = lanes_of(k => @backward[i][k] ^ under)
    proof flipping_mirrors(
      forward,
      backward,
      @forward[i],
      @backward[i],
      @crossings[i],
      @diagrams[i],
    )
    @diagrams = proof_only(@diagrams.with_item_at(i, mirror_of(@diagrams[i])))
  }
}

// A tracing is the stops from one start in one direction. They sort as their renumbered codes do.
type Tracings = [Lanes; batch_size]

// Sets the first `size` keys to those of the diagrams' standard codes.
pub simd fn Batch.write_keys(self, edit keys: [Row; batch_size]) {
  claim every i in 0..@size {
    Key { kind: Kind { crossings: @crossings_of(i) }, rows: [keys[i]] }.is_for(@diagrams[i])
  }

  var tracings: Tracings = [[0; 64]; batch_size]
  @find_first_tracings(edit tracings)
  for i in 0..@size {
    invariant every j in 0..i { are_kept_steps(tracings[j], standard_code(@diagrams[j])) }

    proof standard.code_is_best(@diagrams[i])
    tracings[i] = renumbered(tracings[i], @crossings[i], proof_only(best(@diagrams[i])))
  }

  for i in 0..@size {
    invariant every j in 0..i {
      Key { kind: Kind { crossings: @crossings[j] }, rows: [keys[j]] }.is_for(@diagrams[j])
    }

    proof code.standard_code_is_code(@diagrams[i])
    keys[i] = packed(tracings[i], (2 * @crossings[i] - 1).bit_width())
    proof packed_is_key(keys[i], tracings[i], standard_code(@diagrams[i]), @crossings[i])
  }
}

// A run of overs never meets a crossing twice, so it reads O1 O2 O3 and so on, and a longer one
// sorts first. So every other start loses to those at either end of a longest run.
inline fn Batch.find_first_tracings(self, edit tracings: Tracings) {
  claim every i in 0..@size { is_tracing(tracings[i], best(@diagrams[i])) }

  var overs = [u64(1); batch_size], origins = [u64(0); batch_size]
  for i in 0..@size {
    invariant every j in 0..i { are_overs(overs[j], origins[j], @diagrams[j]) }

    size = 2 * @crossings[i]
    all = (u64(1) << size) - 1
    in_place = masks.bitmask_x64(k => @forward[i][k] < under) & all

    // Counting from an under keeps a run from going around the end.
    origin = (~in_place).trailing_zeros() & 63
    overs[i] = ((in_place >> origin) | (in_place <<% ((size - origin) & 63))) & all
    origins[i] = u64(origin)
    proof overs_are_rotated(in_place, origin, overs[i], @diagrams[i])
  }

  var starts = [u64(0); batch_size], lengths = [u64(0); batch_size]
  for i in 0..batch_size {
    invariant every j in 0..i {
      are_runs(starts[j], overs[j], lengths[j])
        and lengths[j] > 0
        and (starts[j] != 0 or overs[j] == 0)
    }

    (starts[i], lengths[i]) = longest_runs(overs[i])
  }

  prove every i in 0..@size {
    is_unsearched(@diagrams[i], origins[i], lengths[i], starts[i])
  } by {
    best_begins_with_run(@diagrams[i], overs[i], origins[i], lengths[i], starts[i])
  }

  // Each round tries one more run of the diagrams that have any left, with no branch to mispredict.
  var waiting = [u8(0); batch_size], count = 0
  for i in 0..@size {
    // The diagrams before this one have had their first run tried, and the rest have had none.
    invariant every j in 0..i {
      is_searched(@diagrams[j], origins[j], lengths[j], starts[j], tracings[j])
    }

    invariant every j in i..@size {
      is_unsearched(@diagrams[j], origins[j], lengths[j], starts[j])
    }

    invariant 0 <= count <= i and are_waiting(waiting, count, starts, i)

    left = masks.clear_first_set_bit(starts[i])
    waiting[count] = u8(i)
    count += Int(left != 0)
    tracings[i] = @first_along(i, origins[i], starts[i], lengths[i])
    proof first_run_is_searched(@diagrams[i], origins[i], lengths[i], starts[i], left, tracings[i])
    starts[i] = left
  }

  while count > 0 {
    // Each diagram has its best tracing, or that's along a run that it has left.
    invariant every j in 0..@size {
      is_searched(@diagrams[j], origins[j], lengths[j], starts[j], tracings[j])
    }

    invariant 0 <= count <= @size and are_waiting(waiting, count, starts, @size)

    spec (queue, queue_size, at_first) = (waiting, count, starts)
    spec var done = 0
    for turn in 0..replace(edit count, 0) {
      invariant 0 <= count <= turn and are_waiting(waiting, count, starts, done)
      invariant done == if turn == 0 { 0 } else { queue[turn - 1] + 1 }
      invariant every t in turn..64 { waiting[t] == queue[t] }
      invariant every j in done..64 { starts[j] == at_first[j] }

      i = Int(waiting[turn])
      spec so_far = tracings[i]
      left = masks.clear_first_set_bit(starts[i])
      waiting[count] = u8(i)
      count += Int(left != 0)
      next = @first_along(i, origins[i], starts[i], lengths[i])
      tracings[i] = earlier(tracings[i], next)
      proof next_run_is_searched(
        @diagrams[i],
        origins[i],
        lengths[i],
        starts[i],
        left,
        so_far,
        next,
        tracings[i],
      )
      starts[i] = left
      spec done = i + 1
    }
  }

  prove every i in 0..@size { is_tracing(tracings[i], best(@diagrams[i])) } by {
    prove starts[i] == 0
  }
}

// Returns the lowest bit of each longest run of ones, and their length, which is from 1 to 31.
inline fn longest_runs(ones: u64) -> (u64, u64) {
  claim are_runs(result.0, ones, result.1) and result.1 > 0 and (result.0 != 0 or ones == 0)

  two = ones & (ones >> 1)
  four = two & (two >> 2)
  eight = four & (four >> 4)

  // Each mask has the runs that are twice as long as the last one's.
  proof {
    runs_join(ones, ones, 1, ones, 1)
    runs_join(ones, two, 2, two, 2)
    runs_join(ones, four, 4, four, 4)
    runs_join(ones, eight, 8, eight, 8)
  }

  var starts = ones, length = u64(1)
  lengthen(edit starts, edit length, eight & (eight >> 8), 16)
  lengthen(edit starts, edit length, eight, 8)
  lengthen(edit starts, edit length, four, 4)
  lengthen(edit starts, edit length, two, 2)
  lengthen(edit starts, edit length, ones, 1)
  (starts, length)
}

// `runs` has a bit wherever `extra` ones begin. This keeps the starts that go on for that many
// more, if any do.
inline fn lengthen(edit starts: u64, edit length: u64, runs: u64, extra: u64) {
  proved require 0 < length <= 32 and 0 < extra <= 16
  claim old length <= length <= old length + extra and (starts != 0 or old starts == 0)
  claim every ones: u64 {
    if are_runs(old starts, ones, old length) and are_runs(runs, ones, extra) {
      are_runs(starts, ones, length)
    }
  }

  prove every ones: u64 {
    if are_runs(starts, ones, length) and are_runs(runs, ones, extra) {
      are_runs(starts & (runs >> Int(length)), ones, length + extra)
    }
  }

  longer = starts & (runs >> Int(length))
  length = if longer != 0 { length + extra } else { length }
  starts = if longer != 0 { longer } else { starts }
}

// The earlier of the two tracings that begin with the first of these runs.
inline fn Batch.first_along(self, at: Size, origin: u64, starts: u64, length: u64) -> Lanes {
  proved require at < @size and starts != 0 and are_starts(@diagrams[at], origin, length, starts)
  claim is_first_along(result, @diagrams[at], origin, length, starts)

  spec passages = @diagrams[at]
  prove starts.trailing_zeros() < passages.size

  size = u8(2 * @crossings[at])
  start = u8.wrap(origin) +% u8(starts.trailing_zeros())
  first = min(start, start -% size)
  end = first +% u8.wrap(length) -% 1
  last = min(end, end -% size)
  prove first == in_lap(origin + starts.trailing_zeros(), size)
    and last == in_lap(first + length - 1, size)

  onward = picked(@forward[at], wrapped(lanes_of(k => first +% u8(k)), size))
  prove every k in 0..passages.size { onward[k] == @forward[at][place(size, first, k)] }
  back = picked(@backward[at], wrapped(lanes_of(k => last +% size -% u8(k)), size))
  prove every k in 0..passages.size {
    back[k] == @backward[at][place(size, 2 * size - 1 - last, k)]
  }

  (forward, backward) = (as_traced(onward), as_traced(back))
  proof stops_are_traced(@forward[at], @backward[at], passages, first, onward, forward)
  proof stops_are_traced(@forward[at], @backward[at], passages, 2 * size - 1 - last, back, backward)
  chosen = earlier(forward, backward)
  proof both_ends_are_tried(passages, origin, length, starts, forward, backward, chosen)
  chosen
}

// Marks the stops whose crossing was last met before the tracing began.
inline fn as_traced(stops: Lanes) -> Lanes {
  claim is_marked(result, stops)

  lanes_of(k => if stops[k] & ~under < u8(64 - k) { stops[k] | first_meeting } else { stops[k] })
}

inline fn earlier(a: Lanes, b: Lanes) -> Lanes {
  claim is_earlier(result, a, b)

  lower = masks.bitmask_x64(k => a[k] < b[k])
  higher = masks.bitmask_x64(k => a[k] > b[k])
  prove is_earlier(if lower.trailing_zeros() < higher.trailing_zeros() { a } else { b }, a, b)
  choice = u64(0) -% u64(Int(lower.trailing_zeros() < higher.trailing_zeros()))
  lanes_of(k => if has_bit(choice, k) { a[k] } else { b[k] })
}

// The steps as code.stet has them, with zeros in place of the last and after it.
inline fn renumbered(stops: Lanes, crossings: Crossings, turns: ProofOnly<List<Turn>>) -> Lanes {
  proved require turns.size == 2 * crossings
    and standard.is_whole(turns)
    and is_tracing(stops, turns)
  claim are_kept_steps(result, standard.renumbered(turns))

  is_new = lanes_of(k => u8(Int(stops[k] & ~under == first_meeting)))
  met = running_totals(is_new)
  proof totals_count_crossings(met, is_new, turns, turns.size)
  met_earlier = picked(met, lanes_of(k => u8(k) +% stops[k]))
  labels = lanes_of(k => if stops[k] & ~under == first_meeting { met[k] } else { met_earlier[k] })
  prove every k in 0..turns.size { labels[k] == 1 + met_before(turns, min(k, turns[k].partner)) }
  steps = lanes_of(k => labels[k] -% 1 +% if stops[k] >= under { u8(crossings) } else { 0 })
  lanes_of(k => if u8(k) < u8(2 * crossings - 1) { steps[k] } else { 0 })
}

// The totals have to fit in a byte.
inline fn running_totals(counts: Lanes) -> Lanes {
  proved require every k in 0..64 { counts[k] <= 1 }
  claim are_totals(result, counts, 64)

  var words = as_row(counts)
  spec at_first = words
  for round in 0..3 { words = row_of(k => words[k] +% (words[k] <<% (8 << round))) }

  var totals = as_lanes(words)
  proof words_are_summed(counts, at_first, words, totals)
  for round in 0..3 {
    spec before = totals
    carried = picked(totals, carriers[round])
    totals =
      lanes_of(k => totals[k] +% if has_bit(second_blocks[round], k) { carried[k] } else { 0 })
    proof blocks_join(totals, before, counts, round)
  }

  totals
}

// For blocks of 8, 16 and 32 lanes: the lanes of every second one, and the last lane of the block
// before each.
const second_blocks: [u64; 3] = [
  0xff00_ff00_ff00_ff00, 0xffff_0000_ffff_0000, 0xffff_ffff_0000_0000,
]

const carriers = List.filled_by(3, round => lanes_of(k => u8.wrap((k & ~((8 << round) - 1)) - 1)))

// Squeezes each eight steps into `width` bytes of their word, and then closes the gaps.
inline fn packed(steps: Lanes, width: Int) -> Row {
  proved require 1 <= width <= 6 and every k in 0..64 { steps[k] < 1 << width }
  claim is_packed(result, steps, width)

  var words = as_row(steps)
  spec at_first = words
  for round in 0..3 {
    half = low_halves[round]
    words =
      row_of(k => ((words[k] & half) <<% (width << round)) | ((words[k] >> (8 << round)) & half))
  }

  bytes = as_lanes(words)
  closed = picked(bytes, packings[width])
  key = as_row(closed)
  proof gaps_are_closed(key, closed, bytes, words, at_first, steps, width)
  key
}

const low_halves: [u64; 3] = [0x00ff_00ff_00ff_00ff, 0x0000_ffff_0000_ffff, 0x0000_0000_ffff_ffff]

// For each width, the lane that each byte of a key comes from. A key begins at a word's highest
// byte, and lane 7 is always zero.
const packings = List.filled_by(7, width => lanes_of(k => {
  byte = k ^ 7
  if byte < 8 * width { u8(byte / width * 8 + width - 1 - byte % width) } else { 7 }
}))

// The steps that a key has.
pub spec fn kept_in(key: Row, crossings: Crossings) -> [Int] {
  width = keys.width_for(2 * crossings)
  range_list(0, 2 * crossings - 1).map(k => Int(field_at(key, k * width, width)))
}

pub spec fn first_lanes(lanes: Lanes, count: Int) -> [Int] {
  require 0 <= count <= 64

  lanes[..count].map(lane => Int(lane))
}

// A key's steps, with the forced last one restored. Returns none if the key isn't a code's.
pub inline fn steps_of(key: Row, crossings: Crossings) -> Lanes? {
  // As in `Code.completed`, the kept steps are unchanged, and each step is there exactly once.
  spec kept = kept_in(key, crossings)
  claim (result is not none) == are_different_steps(kept, crossings)
  claim if result is some(lanes) {
    first_lanes(lanes, 2 * crossings - 1) == kept and is_code(first_lanes(lanes, 2 * crossings))
  }

  last = u8(2 * crossings - 1)
  steps = unpacked(key, last.bit_width())
  prove first_lanes(steps, last) == kept

  // With the lanes past the end filled in, a code lacks only one number below 64.
  first = picked(steps, [0; 64])
  filled =
    lanes_of(k => if u8(k) < last { steps[k] } else if u8(k) == last { first[k] } else { u8(k) })

  taken = numbers_in(filled)
  proof one_is_missing(taken, filled, kept, crossings)
  if taken.count_ones() != 63 { return none }

  missing = u8((~taken).trailing_zeros())
  whole = lanes_of(k => if u8(k) == last { missing } else { steps[k] })
  prove first_lanes(whole, 2 * crossings) == kept + [Int(missing)]
  whole
}

// Has a bit for each number that's in a lane.
inline fn numbers_in(lanes: Lanes) -> u64 {
  proved require every k in 0..64 { lanes[k] < 64 }
  claim has_numbers(result, lanes, 0, 64)

  words = as_row(lanes)
  var taken_in_word = rows.blank, taken = u64(0)
  for byte in 0..8 {
    invariant every k in 0..8 { has_numbers(taken_in_word[k], lanes, 8 * k, 8 * k + byte) }

    spec before = taken_in_word
    taken_in_word =
      row_of(k => taken_in_word[k] | u64(1).rotate_left(Int((words[k] >> (8 * byte)) & 63)))
    prove every k in 0..8 {
      has_numbers(taken_in_word[k], lanes, 8 * k, 8 * k + byte + 1)
    } by {
      one_more_number(before[k], lanes, words[k], k, byte)
    }
  }

  for k in 0..8 {
    invariant has_numbers(taken, lanes, 0, 8 * k)

    taken |= taken_in_word[k]
  }

  taken
}

inline fn unpacked(key: Row, width: Int) -> Lanes {
  proved require 1 <= width <= 6
  claim every k in 0..64 {
    result[k] == field_at(key, k * width, width) and result[k] < 64
  }

  bytes = as_lanes(key)
  opened = picked(bytes, unpackings[width])
  var words = as_row(opened)
  spec at_first = words
  for round in reverse 0..3 {
    field = fields[width][round]
    words =
      row_of(k => ((words[k] >> (width << round)) & field) | ((words[k] & field) <<% (8 << round)))
  }

  steps = as_lanes(words)
  proof gaps_are_opened(steps, words, at_first, opened, bytes, key, width)
  steps
}

// For each width, the byte of a key that each lane comes from.
const unpackings =
  List.filled_by(7, width => lanes_of(k => u8.wrap(k / 8 * width + width - 1 - k % 8) ^ 7))

// For each width, the bits that one, two or four steps take at the bottom of each `low_halves`.
const fields = List.filled_by(7, width => [field(width, 0), field(width, 1), field(width, 2)])

fn field(width: Int, round: Int) -> u64 {
  (low_halves[round] & ~(low_halves[round] <<% 1)) * ((u64(1) << (width << round)) - 1)
}
