part of small

pub spec fn passages_in(partners: Lanes, sides: Lanes, size: Int) -> [Passage] {
  require 0 <= size <= 64
  claim result.size == size
  claim every k in 0..size {
    result[k] == Passage { partner: partners[k], is_over: sides[k] < under }
  }

  range_list(0, size)
    .map(k => Passage { partner: partners[k % 64], is_over: sides[k % 64] < under })
}

spec fn side_of(is_over: Bool) -> Int {
  if is_over { 0 } else { under }
}

spec fn are_stops(forward: Lanes, backward: Lanes, crossings: Int, passages: [Passage]) -> Bool {
  size = passages.size
  size == 2 * crossings
    and 0 < size < 64
    and is_diagram(passages)
    and not is_signed(passages)
    and every k in 0..size {
      gap = in_lap(k + size - passages[k].partner, size)
      forward[k] == side_of(passages[k].is_over) + 64 - gap
        and backward[k] == side_of(passages[k].is_over) + 64 - size + gap
    }
}

proof fn flipping_mirrors(
  forward: Lanes,
  backward: Lanes,
  flipped_forward: Lanes,
  flipped_backward: Lanes,
  crossings: Int,
  passages: [Passage],
) {
  require are_stops(forward, backward, crossings, passages)
  require every k in 0..64 {
    flipped_forward[k] == forward[k] ^ under and flipped_backward[k] == backward[k] ^ under
  }

  claim are_stops(flipped_forward, flipped_backward, crossings, mirror_of(passages))
}
