// A knot diagram with its crossing labels forgotten. Making one is the only check that a code gets.

// A crossing's handedness. They sort in this order.
pub type Sign = unsigned | plus | minus

table opposite_of(sign: Sign) -> Sign {
  :unsigned => :unsigned
  :plus     => :minus
  :minus    => :plus
}

// One passage of the string through a crossing, as the user wrote it.
pub data Visit { crossing: u64, is_over: Bool, sign: Sign = :unsigned }

// One passage, and the position of the other passage through the same crossing.
pub data Passage { partner: Size, is_over: Bool, sign: Sign = :unsigned }

pub type Diagram { pub readonly passages: List<Passage> }
  claim is_diagram(@passages)

// The passages come in pairs that lead to each other, one over and one under, with the same sign.
// They're all signed, or none is.
pub spec fn is_diagram(passages: [Passage]) -> Bool {
  every i in 0..passages.size {
    passages[i].partner < passages.size
      and passages[passages[i].partner].partner == i
      and passages[passages[i].partner].is_over != passages[i].is_over
      and passages[passages[i].partner].sign == passages[i].sign
      and (passages[i].sign != :unsigned) == is_signed(passages)
  }
}

pub spec fn is_signed(passages: [Passage]) -> Bool {
  passages.size > 0 and passages[0].sign != :unsigned
}

pub fn Diagram.has_signs(self) -> Bool {
  claim result == is_signed(@passages)

  @passages.first() is some(first) and first.sign != :unsigned
}

// Holds the position of a visit whose crossing doesn't appear once over and once under.
pub data Unpaired { at: Size }

// The visit at this position has a sign and the first one doesn't, or the other way around.
pub data PartlySigned { at: Size }

// The visit at this position has one sign, and the other visit to its crossing has the other.
pub data SignsDisagree { at: Size }

// Every visit has a sign or none does, and the visits to a crossing have the same one.
pub spec fn signs_agree(visits: [Visit]) -> Bool {
  every i in 0..visits.size {
    every j in 0..visits.size {
      (visits[i].sign == :unsigned) == (visits[j].sign == :unsigned)
        and (visits[i].crossing != visits[j].crossing or visits[i].sign == visits[j].sign)
    }
  }
}

// Every crossing appears once over and once under: no visit is repeated, and each has its opposite.
pub spec fn is_paired(visits: [Visit]) -> Bool {
  every i in 0..visits.size { is_paired_at(visits, i) }
}

spec fn is_paired_at(visits: [Visit], at: Int) -> Bool {
  0 <= at < visits.size
    and (every i in 0..visits.size {
      if visits[i].crossing == visits[at].crossing and visits[i].is_over == visits[at].is_over {
        i == at
      }
    })
    and any i in 0..visits.size {
      visits[i].crossing == visits[at].crossing and visits[i].is_over != visits[at].is_over
    }
}

pub fn Diagram.of(visits: [Visit]) -> Diagram fails Unpaired | PartlySigned | SignsDisagree {
  claim succeeds == (is_paired(visits) and signs_agree(visits))
  claim if succeeds { joins(result.passages, visits) }

  var largest = u64(0)
  for at, visit in visits {
    if (visit.sign == :unsigned) != (visits[0].sign == :unsigned) { fail PartlySigned { at } }
    largest = max(largest, visit.crossing)
  }

  // Labels are nearly always small enough to index a table, which is much quicker than a Map.
  passages = if largest < u64(visits.size + 256) {
    pair_by_table(visits, Int(largest) + 1)
  } else {
    pair_by_map(visits)
  }

  if visits.first() is some(first) and first.sign != :unsigned {
    for at, passage in passages {
      if passages[passage.partner].sign != passage.sign { fail SignsDisagree { at } }
    }
  }

  Diagram { passages }
}

// Each passage has its visit's side and sign, and leads to the other visit to its crossing.
pub spec fn joins(passages: [Passage], visits: [Visit]) -> Bool {
  passages.size == visits.size and every i in 0..passages.size {
    passages[i].is_over == visits[i].is_over
      and passages[i].sign == visits[i].sign
      and passages[i].partner < visits.size
      and visits[passages[i].partner].crossing == visits[i].crossing
      and visits[passages[i].partner].is_over != visits[i].is_over
  }
}

// The diagram that `Diagram.of` makes of some paired visits.
pub spec fn passages_of(visits: [Visit]) -> [Passage] {
  opaque

  claim result.size == visits.size
  claim every at in 0..visits.size { result[at] == passage_of(visits, visits[at]) }
  claim if visits.size <= Size.max_items() and is_paired(visits) { joins(result, visits) }

  visits.map(visit => passage_of(visits, visit))
}

spec fn passage_of(visits: [Visit], visit: Visit) -> Passage {
  partner = visits.find_where(
    other => other.crossing == visit.crossing and other.is_over != visit.is_over
  ) else 0
  Passage { partner: min(partner, 1 << 56), is_over: visit.is_over, sign: visit.sign }
}

pub proof fn one_way_to_join(passages: [Passage], visits: [Visit]) {
  require is_paired(visits), joins(passages, visits)
  claim passages == passages_of(visits)
}

// The upper or the lower strand of a crossing.
data Side { crossing: u64, is_over: Bool }

fn Visit.side(self) -> Side { Side { crossing: @crossing, is_over: @is_over } }

fn Visit.opposite(self) -> Visit { Visit { ..self, is_over: not @is_over } }

fn Visit.slot(self) -> Int { 2 * Int(@crossing) + Int(@is_over) }

fn pair_by_table(visits: [Visit], label_count: Size) -> List<Passage> fails Unpaired {
  proved require every visit in visits { visit.crossing < label_count }
  claim succeeds == is_paired(visits)
  claim if succeeds { joins(result, visits) }

  var positions = List.filled(2 * label_count, -1)
  for at, visit in visits {
    invariant every i in 0..at { positions[visits[i].slot()] == i }
    invariant every slot, i in positions {
      i < at and if i >= 0 { visits[i].slot() == slot }
    }

    if positions[visit.slot()] >= 0 { fail Unpaired { at } }
    positions[visit.slot()] = at
  }

  List.filled_by(visits.size, at => {
    partner = positions[visits[at].opposite().slot()]
    if partner < 0 { fail Unpaired { at } }
    Passage { partner, is_over: visits[at].is_over, sign: visits[at].sign }
  })
}

fn pair_by_map(visits: [Visit]) -> List<Passage> fails Unpaired {
  claim succeeds == is_paired(visits)
  claim if succeeds { joins(result, visits) }

  var positions = Map<Side, Size>()
  for at, visit in visits {
    invariant every i in 0..at { positions.get(visits[i].side()) == i }
    invariant every seen, i in positions { i < at and visits[i].side() == seen }

    if positions.has(visit.side()) { fail Unpaired { at } }
    positions[visit.side()] = at
  }

  List.filled_by(visits.size, at => {
    partner = positions.get(visits[at].opposite().side()) else fail Unpaired { at }
    Passage { partner, is_over: visits[at].is_over, sign: visits[at].sign }
  })
}

// Every over and under is exchanged, every sign is reversed, and the pairing is the same.
pub spec fn is_mirror(image: [Passage], passages: [Passage]) -> Bool {
  image.size == passages.size and every at in 0..image.size {
    image[at].partner == passages[at].partner
      and image[at].is_over != passages[at].is_over
      and (image[at].sign == :plus) == (passages[at].sign == :minus)
      and (image[at].sign == :minus) == (passages[at].sign == :plus)
  }
}

pub spec fn mirror_of(passages: [Passage]) -> [Passage] {
  claim is_mirror(result, passages)

  passages.map(passage => passage.mirrored())
}

fn Passage.mirrored(self) -> Passage {
  Passage { partner: @partner, is_over: not @is_over, sign: opposite_of(@sign) }
}

pub fn Diagram.mirrored(self) -> Diagram {
  claim is_mirror(result.passages, @passages)

  Diagram { passages: @passages.map(passage => passage.mirrored()) }
}
