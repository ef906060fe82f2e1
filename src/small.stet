// Finds the standard code of a small diagram with vector instructions, one step to a lane. The
// plain versions, for any size, are in code.stet and keys.stet.
import masks
import ./rows { Lanes, Row, as_lanes, as_row, lanes_of, picked, row_of }

pub const max_crossings = 31

pub type Crossings = Int where 1 <= it <= max_crossings

// A stop is a passage as it's seen in one direction. It has this bit if it's under, plus 64 less
// the number of steps since the string last met its crossing. So of two stops at crossings that
// have been met, the lower comes first alphabetically.
pub const under = u8(128)

// Takes the place of the count where a tracing first meets a crossing, which gets the highest
// number.
const first_meeting = u8(127)

// The lanes past the last step hold anything.
pub type Diagram { pub readonly crossings: Crossings, forward: Lanes, backward: Lanes }

// For each step, `partners` has the place of the other one at its crossing, and `sides` has the
// bit `under` if it's under.
pub inline fn Diagram.of(crossings: Crossings, partners: Lanes, sides: Lanes) -> Diagram {
  size = u8(2 * crossings)
  gaps = wrapped(lanes_of(k => u8(k) +% size -% partners[k]), size)
  Diagram {
    crossings,
    forward: lanes_of(k => (sides[k] & under) | (64 -% gaps[k])),
    backward: lanes_of(k => (sides[k] & under) | (64 -% size +% gaps[k])),
  }
}

// Takes places that are less than two laps on, and returns them within the first lap.
inline fn wrapped(places: Lanes, size: u8) -> Lanes {
  lanes_of(k => min(places[k], places[k] -% size))
}

pub inline fn Diagram.mirrored(self) -> Diagram {
  Diagram {
    crossings: @crossings,
    forward: lanes_of(k => @forward[k] ^ under),
    backward: lanes_of(k => @backward[k] ^ under),
  }
}

// The stops from one start in one direction. Tracings sort as their renumbered codes do.
pub type Tracing { crossings: Crossings, stops: Lanes }

// A run of overs never meets a crossing twice, so it reads O1 O2 O3 and so on, and a longer one
// sorts first. So every other start loses to those at either end of a longest run.
pub inline fn Diagram.first_tracing(self) -> Tracing {
  size = 2 * @crossings
  all = (u64(1) << size) - 1
  overs = masks.bitmask_x64(k => @forward[k] < under) & all

  // Counting from an under keeps a run from going around the end.
  origin = (~overs).trailing_zeros() & 63
  turned = ((overs >> origin) | (overs <<% ((size - origin) & 63))) & all
  (starts, length) = longest_runs(turned)

  var first = @first_along(origin + starts.trailing_zeros(), length)
  var others = masks.clear_first_set_bit(starts)
  while others != 0 {
    first = earlier(first, @first_along(origin + others.trailing_zeros(), length))
    others = masks.clear_first_set_bit(others)
  }

  Tracing { crossings: @crossings, stops: first }
}

// Returns the lowest bit of each longest run of ones, and their length, which is from 1 to 31.
inline fn longest_runs(ones: u64) -> (u64, Int) {
  two = ones & (ones >> 1)
  four = two & (two >> 2)
  eight = four & (four >> 4)
  var starts = ones, length = 1
  lengthen(edit starts, edit length, eight & (eight >> 8), 16)
  lengthen(edit starts, edit length, eight, 8)
  lengthen(edit starts, edit length, four, 4)
  lengthen(edit starts, edit length, two, 2)
  lengthen(edit starts, edit length, ones, 1)
  (starts, length)
}

// `runs` has a bit wherever `extra` ones begin. This keeps the starts that go on for that many
// more, if any do.
inline fn lengthen(edit starts: u64, edit length: Int, runs: u64, extra: Int) {
  longer = starts & (runs >> length)
  length += extra * Int(longer != 0)
  starts = if longer != 0 { longer } else { starts }
}

// The earlier of the two tracings that begin with this run. It may start in the second lap.
inline fn Diagram.first_along(self, start: Int, length: Int) -> Lanes {
  size = u8(2 * @crossings)
  first = wrapped(lanes_of(_ => u8.wrap(start)), size)
  last = wrapped(lanes_of(k => first[k] +% u8.wrap(length - 1)), size)
  earlier(
    as_traced(picked(@forward, wrapped(lanes_of(k => first[k] +% u8(k)), size))),
    as_traced(picked(@backward, wrapped(lanes_of(k => last[k] +% size -% u8(k)), size))),
  )
}

// Marks the stops whose crossing was last met before the tracing began.
inline fn as_traced(stops: Lanes) -> Lanes {
  lanes_of(k => if stops[k] & ~under < u8(64 - k) { stops[k] | first_meeting } else { stops[k] })
}

inline fn earlier(a: Lanes, b: Lanes) -> Lanes {
  lower = masks.bitmask_x64(k => a[k] < b[k])
  higher = masks.bitmask_x64(k => a[k] > b[k])
  choice = u64(0) -% u64(Int(lower.trailing_zeros() < higher.trailing_zeros()))
  lanes_of(k => if rows.has_bit(choice, k) { a[k] } else { b[k] })
}

pub inline fn Tracing.has_same_code(self, other: Tracing) -> Bool {
  @crossings == other.crossings
    and masks.bitmask_x64(k => @stops[k] != other.stops[k]).trailing_zeros() >= 2 * @crossings
}

// Renumbers the crossings, and packs all the steps but the last.
pub inline fn Tracing.key(self) -> Row {
  met = running_totals(lanes_of(k => u8(Int(@stops[k] & ~under == first_meeting))))
  met_earlier = picked(met, lanes_of(k => u8(k) +% @stops[k]))
  labels = lanes_of(k => if @stops[k] & ~under == first_meeting { met[k] } else { met_earlier[k] })
  steps = lanes_of(k => labels[k] -% 1 +% if @stops[k] >= under { u8(@crossings) } else { 0 })
  last = u8(2 * @crossings - 1)
  packed(lanes_of(k => if u8(k) < last { steps[k] } else { 0 }), last.bit_width())
}

// The totals have to fit in a byte.
inline fn running_totals(counts: Lanes) -> Lanes {
  var words = as_row(counts)
  for round in 0..3 { words = row_of(k => words[k] +% (words[k] <<% (8 << round))) }

  var totals = as_lanes(words)
  for round in 0..3 {
    carried = picked(totals, carriers[round])
    totals = lanes_of(k => if k & (8 << round) != 0 { totals[k] +% carried[k] } else { totals[k] })
  }

  totals
}

// For blocks of 8, 16 and 32 lanes, the last lane of the block before.
const carriers = List.filled_by(3, round => lanes_of(k => u8.wrap((k & ~((8 << round) - 1)) - 1)))

// Squeezes each eight steps into `width` bytes of their word, and then closes the gaps.
inline fn packed(steps: Lanes, width: Int) -> Row {
  var words = as_row(steps)
  for round in 0..3 {
    half = low_halves[round]
    words =
      row_of(k => ((words[k] & half) <<% (width << round)) | ((words[k] >> (8 << round)) & half))
  }

  as_row(picked(as_lanes(words), packings[width]))
}

const low_halves: [u64; 3] = [0x00ff_00ff_00ff_00ff, 0x0000_ffff_0000_ffff, 0x0000_0000_ffff_ffff]

// For each width, the lane that each byte of a key comes from. A key begins at a word's highest
// byte, and lane 7 is always zero.
const packings = List.filled_by(7, width => lanes_of(k => {
  byte = k ^ 7
  if byte < 8 * width { u8(byte / width * 8 + width - 1 - byte % width) } else { 7 }
}))
