// A whole register in memory, for answering many questions. The keys stay in the tree's pages.
//
// Nearly every step of a lookup misses the cache. So questions come in blocks, and each loop starts
// the misses of the questions that are some way ahead.
import cores
import ./catalog { Catalog }
import ./index { Index, hash_of }
import ./keys { Keys, Kind }
import ./page { Leaf, MarkedPage, max_leaves }
import ./rows { Column, Row, only_row }
import ./stored { Stored }

const lookahead = 4

// Some pages of one kind, from any segments, and an index of them. A place in the index counts
// `max_leaves` for each page.
data Shelf { kind: Kind, pages: List<Size>, index: Index }

const max_shelf_pages = (1 << index.place_bits) / max_leaves

// `page_hints` has the page of every so many ranks, and `shelf_hints` the first shelf that has at
// least so many crossings. `merged_ranks` has the rank of each number in a merged segment.
pub type Loaded {
  pub readonly catalog: Catalog,
  pages: List<MarkedPage>,
  shelves: List<Shelf>,
  page_hints: List<Size>,
  shelf_hints: List<Size>,
  merged_ranks: List<Int>,
  pub readonly purpose: Purpose,
}

const ranks_per_hint = 256
const hinted_crossings = 64

// Only `numbers_of` needs the index, and only `keys_of` needs the ranks.
pub table Purpose | is_indexed: Bool | has_ranks: Bool {
  finding_numbers | true             | false
  finding_keys    | false            | true
}

pub fn Loaded.of(stored: Stored, purpose: Purpose) -> Loaded {
  cores.use_huge_pages()
  catalog = stored.catalog

  merged_ranks = if purpose.has_ranks { catalog.numbering.all_ranks() } else { [] }

  // The largest keys go first, so that the cores finish together.
  groups = catalog.pages_by_kind()
    .flat_map(same => same.chunks(max_shelf_pages).map(some_pages => some_pages.list()))
  var results = cores.map(groups.reversed(), group => load_shelf(stored, group, purpose))

  var shelves = List<Shelf>(), found = List<(Size, MarkedPage)>()
  while results.pop() is some(result) {
    (shelf, pages) = take result
    for at, page in take pages { found.push((shelf.pages[at], page)) }
    shelves.push(shelf)
  }

  found.sort_by(((at, _)) => at)
  var pages = List<MarkedPage>(), page_hints = List<Size>()
  for (at, page) in take found {
    page_hints.grow_to(
      (catalog.pages[at].first_rank + page.page.outline.leaves).ceil_div(ranks_per_hint),
      at,
    )
    pages.push(page)
  }

  shelf_hints = List.filled_by(
    hinted_crossings + 1,
    least => Size(shelves.count(shelf => shelf.kind.crossings < least)),
  )
  Loaded { catalog, pages, shelves, page_hints, shelf_hints, merged_ranks, purpose }
}

fn load_shelf(stored: Stored, group: [Size], purpose: Purpose) -> (Shelf, List<MarkedPage>) {
  leaves = group.sum(at => stored.catalog.pages[at].entry.leaves)
  var table = Index.with_room(if purpose.is_indexed { leaves } else { 0 })
  var pages = List<MarkedPage>(), unpacked = List<Row>()
  for place, at in group {
    page = stored.unpack(at, edit unpacked)
    if purpose.is_indexed {
      table.add_keys(unpacked, page.outline.layout.key_rows(), place * max_leaves)
    }

    pages.push(MarkedPage.of(page, unpacked))
  }

  (Shelf { kind: stored.catalog.pages[group[0]].entry.kind(), pages: group, index: table }, pages)
}

// A leaf to look at, and the question that it's for.
data Visit { page: Size, leaf: Leaf, question: Size }

inline fn Loaded.each_leaf(self, visits: [Visit], visit: fn(Visit, MarkedPage)) {
  for at in -2 * lookahead..visits.size {
    if visits.get(at + 2 * lookahead) is some(far) { @pages[far.page].prefetch_bookmark(far.leaf) }
    if visits.get(at + lookahead) is some(near) { @pages[near.page].prefetch_strings(near.leaf) }
    if at >= 0 { visit(visits[at], @pages[visits[at].page]) }
  }
}

fn long_key(page: MarkedPage, leaf: Leaf) -> List<Row> {
  List.filled_by(page.key_rows, at => page.key_row(leaf, Column { at, of: page.key_rows }))
}

data Probe { shelf: Size, hash: u64, question: Size }

// Has 0 for each diagram that isn't registered.
pub simd fn Loaded.numbers_of(self, asked: Keys) -> List<Size> {
  require @purpose.is_indexed

  var probes = List<Probe>()
  probes.reserve(asked.size())
  for question in 0..asked.size() {
    kind = asked.kind(question)
    hash = hash_of(asked.key(question))
    for shelf in @shelf_hints[min(kind.crossings, hinted_crossings)]..@shelves.size {
      if @shelves[shelf].kind == kind { probes.push(Probe { shelf, hash, question }) }
      if @shelves.get(shelf + 1) is some(next) and next.kind.crossings > kind.crossings { break }
    }
  }

  var visits = List<Visit>()
  visits.reserve(asked.size())
  for at, probe in probes {
    if probes.get(at + 4 * lookahead) is some(ahead) {
      @shelves[ahead.shelf].index.prefetch(ahead.hash)
    }

    shelf = @shelves[probe.shelf]
    shelf.index.push_candidates(probe.hash, edit visits, place => Visit {
      page: shelf.pages[place / max_leaves],
      leaf: place % max_leaves,
      question: probe.question,
    })
  }

  var answered = List<Size>(), ranks = List<Int>()
  answered.reserve(visits.size)
  ranks.reserve(visits.size)
  @each_leaf(visits, (visit, page) => {
    key = asked.key(visit.question)
    is_same = if key.size == 1 {
      rows.differences(key[0], page.key_row(visit.leaf, only_row)) == 0
    } else {
      long_key(page, visit.leaf) == key
    }

    if is_same {
      answered.push(visit.question)
      ranks.push(@catalog.pages[visit.page].first_rank + visit.leaf)
    }
  })

  var numbers: List<Size> = List.filled(asked.size(), 0)
  for at, number in @catalog.numbers_at(ranks) { numbers[answered[at]] = number }
  numbers
}

// Skips the numbers that aren't in use.
pub simd fn Loaded.keys_of(self, numbers: [Int]) -> Keys {
  require @purpose.has_ranks

  var visits = List<Visit>()
  visits.reserve(numbers.size)
  for question, number in numbers {
    if not 1 <= number <= @catalog.size { continue }
    if numbers.get(question + 4 * lookahead) is some(ahead) { @merged_ranks.prefetch(ahead) }

    rank = @merged_ranks.get(number - 1) else number - 1
    var page = @page_hints[rank / ranks_per_hint]
    while rank - @catalog.pages[page].first_rank >= @catalog.pages[page].entry.leaves { page += 1 }
    visits.push(Visit { page, leaf: rank - @catalog.pages[page].first_rank, question })
  }

  var found = Keys.with_room(visits.size)
  @each_leaf(visits, (visit, page) => {
    kind = @catalog.pages[visit.page].entry.kind()
    if page.key_rows == 1 {
      found.push_row(kind, page.key_row(visit.leaf, only_row))
    } else {
      found.push_rows(kind, long_key(page, visit.leaf))
    }
  })

  found
}
