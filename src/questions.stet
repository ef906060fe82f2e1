// Diagrams that are gathered and sorted, so that one pass over a register can look them all up.
import parallel
import ./catalog { Listing }
import ./keys { Keys, Kind }
import ./pile { Pile, SortedPile }
import ./stored { Stored }

// Which pile each diagram went to, in the order that they came. It's nearly always a byte, and
// `far` stands for the next of `far_piles`.
type Arrivals { piles: List<u8> = [], far_piles: List<Size> = [] }
const far = u8(255)

// `near_piles` has 1 more than the pile for each kind with few crossings, or 0 if there's none.
pub type Gathering {
  piles: List<Pile> = [],
  near_piles: [Size; 128] = [0; 128],
  pile_by_kind: Map<Kind, Size> = Map(),
  arrivals: Arrivals = Arrivals {},
}

pub fn Gathering.new() -> Gathering { Gathering {} }

pub simd fn Gathering.add(edit self, asked: Keys) {
  for question in 0..asked.size() {
    at = @pile_for(asked.kind(question))
    @piles[at].push(asked.key(question))
    @arrivals.piles.push(u8(min(at, far)))
    if at >= far { @arrivals.far_piles.push(at) }
  }
}

inline fn Gathering.pile_for(edit self, kind: Kind) -> Size {
  if @near_piles.get(kind.place()) is some(next) and next > 0 { return next - 1 }

  at = @pile_by_kind.get_or_insert(kind, @piles.size)
  if at == @piles.size { @piles.push(Pile(kind)) }
  if kind.place() < @near_piles.size { @near_piles[kind.place()] = at + 1 }
  at
}

// `known` has the index and the number of each of a pile's diagrams that has been found.
pub type Questions {
  pub readonly piles: List<SortedPile>,
  known: List<List<(Size, Size)>>,
  pile_by_kind: Map<Kind, Size>,
  arrivals: Arrivals,
}

pub fn Gathering.sorted(take self) -> Questions {
  bounds = List.filled_by(@piles.size + 1, at => at)
  piles = parallel.map_parts(edit @piles, bounds, (_, edit one) => {
    replace(edit one[0], Pile(Kind { crossings: 0 })).sorted()
  })

  Questions {
    known: List.filled(piles.size, []),
    piles,
    pile_by_kind: take @pile_by_kind,
    arrivals: take @arrivals,
  }
}

// The piles' positions, in their kinds' order.
pub fn Questions.piles_in_order(self) -> List<Size> {
  List.filled_by(@piles.size, at => Size(at)).sorted_by(at => @piles[at].kind)
}

// What to do with the pages that can't have any of the diagrams.
pub type OtherPages = check | skip

data Found { pile: Size, place: Size, number: Size }

// Searches the pages that might have one of the diagrams. Afterward, each pile's order has just the
// diagrams that aren't registered.
pub fn Questions.look_up(edit self, stored: Stored, others: OtherPages) {
  matches = stored.map_page_groups(pages => @found_in(stored, pages, others))

  var places = List.filled(@piles.size, List<Size>())
  for found in matches.flatten() {
    @known[found.pile].push((@piles[found.pile].order[found.place], found.number))
    places[found.pile].push(found.place)
  }

  @piles.parallel_each((at, edit pile) => pile.remove(places[at]))
}

fn Questions.found_in(self, stored: Stored, pages: [Size], others: OtherPages) -> List<Found> {
  var found = List<Found>(), buffer = List<u8>()
  for at in pages {
    Listing { entry, first_rank, .. } = stored.catalog.pages[at]
    if @pile_by_kind.get(entry.kind()) is some(pile)
        and @piles[pile].places_between(entry.low_word, entry.high_word) is some(places) {
      matches = @piles[pile].matches(places, stored.page(at))
      for i, number in stored.catalog.numbers_at(matches.map(same => first_rank + same.leaf)) {
        found.push(Found { pile, place: matches[i].place, number })
      }
    } else if others is :check {
      stored.check(at, edit buffer)
    }
  }

  found
}

// Gives out each diagram's number, in the order that they came.
pub type Numbers {
  by_pile: List<List<Size>>,
  arrivals: Arrivals,
  given: List<Size>,
  at: Size = 0,
  far_at: Size = 0,
}

// The diagrams that weren't found get the numbers from `first_new` on, in the tree's order, or 0
// if that's none.
pub fn Questions.into_numbers(take self, first_new: Size?) -> Numbers {
  var firsts: List<Size> = List.filled(@piles.size, 0), count = 0
  for at in @piles_in_order() {
    firsts[at] = count
    count += @piles[at].order.size
  }

  known = take @known
  bounds = List.filled_by(@piles.size + 1, at => at)
  by_pile = parallel.map_parts(edit @piles, bounds, (at, edit one) => {
    one[0].drop_keys()
    var numbers: List<Size> = List.filled(one[0].size, 0)
    if first_new is some(first) {
      for place, index in one[0].order { numbers[index] = first + firsts[at] + place }
    }

    for (index, number) in known[at] { numbers[index] = number }
    for (repeat, original) in one[0].repeats { numbers[repeat] = numbers[original] }
    numbers
  })

  Numbers { given: List.filled(by_pile.size, 0), by_pile, arrivals: take @arrivals }
}

// Returns up to `count` more.
pub fn Numbers.next(edit self, count: Size) -> List<Size> {
  piles = @arrivals.piles[@at..].first_items(count)
  @at += piles.size
  piles.map(near => {
    pile = if near == far {
      @arrivals.far_piles[replace(edit @far_at, @far_at + 1)]
    } else {
      Size(near)
    }

    @by_pile[pile][replace(edit @given[pile], @given[pile] + 1)]
  })
}
