// A whole register in memory, for answering many questions. The keys stay in the tree's pages.
//
// Nearly every step of a lookup misses the cache. So questions come in blocks, and each loop starts
// the misses of the questions that are some way ahead.
import cores
import ./catalog { Catalog, Entry }
import ./index { Index, hash_of }
import ./keys { Keys, Kind }
import ./page { Leaf, MarkedPage, max_leaves }
import ./rows { Column, Row, only_row }
import ./stored { Stored }
import ./variants { Run }

const lookahead = 4

// Some pages of one kind, from any segments, and an index of them. A place in the index counts
// `max_leaves` for each page.
//
// For finding variants, the index has just the first leaf of each run, by its key without signs. So
// a code's thousands of variants don't crowd one bucket.
data Shelf { kind: Kind, pages: List<Size>, index: Index }

const max_shelf_pages = (1 << index.place_bits) / max_leaves

// `page_hints` has the page of every so many ranks, and `shelf_hints` the first shelf that has at
// least so many crossings. `merged_ranks` has the rank of each number in a merged segment.
// `run_sizes` has a list for each page, as `variants.sizes_of_runs` makes it.
pub type Loaded {
  pub readonly catalog: Catalog,
  pages: List<MarkedPage>,
  shelves: List<Shelf>,
  page_hints: List<Size>,
  shelf_hints: List<Size>,
  merged_ranks: List<Int>,
  run_sizes: List<List<u16>>,
  pub readonly purpose: Purpose,
}

const ranks_per_hint = 256
const hinted_crossings = 64

// `keys_of` needs the ranks, and the others each need their own index.
pub table Purpose  | is_indexed: Bool | has_ranks: Bool {
  finding_numbers  | true             | false
  finding_variants | true             | false
  finding_keys     | false            | true
}

pub fn Loaded.of(stored: Stored, purpose: Purpose) -> Loaded {
  cores.use_huge_pages()
  catalog = stored.catalog

  merged_ranks = if purpose.has_ranks { catalog.numbering.all_ranks() } else { [] }

  // The largest keys go first, so that the cores finish together.
  groups = catalog.pages_by_kind()
    .flat_map(same => same.chunks(max_shelf_pages).map(some_pages => some_pages.list()))
  var results = cores.map(groups.reversed(), group => load_shelf(stored, group, purpose))

  var shelves = List<Shelf>(), found = List<(Size, MarkedPage)>()
  var run_sizes = List.filled(catalog.pages.size, List<u16>())
  while results.pop() is some(result) {
    (shelf, pages, sizes) = take result
    for at, own in take sizes { run_sizes[shelf.pages[at]] = own }
    for at, page in take pages { found.push((shelf.pages[at], page)) }
    shelves.push(shelf)
  }

  found.sort_by(((at, _)) => at)
  var pages = List<MarkedPage>(), page_hints = List<Size>()
  for (at, page) in take found {
    page_hints.grow_to(
      (catalog.pages[at].first_rank + page.page.outline.leaves).ceil_div(ranks_per_hint),
      at,
    )
    pages.push(page)
  }

  shelf_hints = List.filled_by(
    hinted_crossings + 1,
    least => Size(shelves.count(shelf => shelf.kind.crossings < least)),
  )
  Loaded { catalog, pages, shelves, page_hints, shelf_hints, merged_ranks, run_sizes, purpose }
}

fn load_shelf(
  stored: Stored,
  group: [Size],
  purpose: Purpose,
) -> (Shelf, List<MarkedPage>, List<List<u16>>) {
  leaves = group.sum(at => stored.catalog.pages[at].entry.leaves)
  var table = Index.with_room(if purpose.is_indexed { leaves } else { 0 })
  var pages = List<MarkedPage>(), run_sizes = List<List<u16>>(), unpacked = List<Row>()
  for place, at in group {
    page = stored.unpack(at, edit unpacked)
    first = place * max_leaves
    match purpose {
      :finding_numbers => table.add_keys(unpacked, page.outline.layout.key_rows(), first)
      :finding_variants =>
        run_sizes.push(index_runs(edit table, stored.catalog.pages[at].entry, unpacked, first))
      :finding_keys => {}
    }

    pages.push(MarkedPage.of(page, unpacked))
  }

  (
    Shelf { kind: stored.catalog.pages[group[0]].entry.kind(), pages: group, index: table },
    pages,
    run_sizes,
  )
}

simd fn index_runs(edit table: Index, entry: Entry, unpacked: [Row], first: Size) -> List<u16> {
  variants.sizes_of_runs(entry, unpacked, (leaf, code) => table.add(hash_of(code), first + leaf))
}

// A leaf to look at, and the question that it's for.
data Visit { page: Size, leaf: Leaf, question: Size }

inline fn Loaded.each_leaf(self, visits: [Visit], visit: fn(Visit, MarkedPage)) {
  for at in -2 * lookahead..visits.size {
    if visits.get(at + 2 * lookahead) is some(far) { @pages[far.page].prefetch_bookmark(far.leaf) }
    if visits.get(at + lookahead) is some(near) { @pages[near.page].prefetch_strings(near.leaf) }
    if at >= 0 { visit(visits[at], @pages[visits[at].page]) }
  }
}

// Makes `key` the leaf's key. Callers use one list again and again, so that no lookup allocates.
inline fn read_key(page: MarkedPage, leaf: Leaf, edit key: List<Row>) {
  key.clear()
  for at in 0..page.key_rows {
    key.push(page.key_row(leaf, Column { at, of: page.key_rows }))
  }
}

data Probe { shelf: Size, hash: u64, question: Size }

// The leaves that the indexes offer, in the order of the questions. It looks on the shelves of each
// question's kind, or if it `ignores_signs`, of both kinds.
inline fn Loaded.candidates(self, asked: Keys, ignores_signs: Bool) -> List<Visit> {
  var probes = List<Probe>()
  probes.reserve(asked.size())
  for question in 0..asked.size() {
    kind = asked.kind(question)
    hash = hash_of(asked.key(question))
    for shelf in @shelf_hints[min(kind.crossings, hinted_crossings)]..@shelves.size {
      own = @shelves[shelf].kind
      if own.crossings == kind.crossings and (ignores_signs or own.is_signed == kind.is_signed) {
        probes.push(Probe { shelf, hash, question })
      }

      if @shelves.get(shelf + 1) is some(next) and next.kind.crossings > kind.crossings { break }
    }
  }

  var visits = List<Visit>()
  visits.reserve(asked.size())
  for at, probe in probes {
    if probes.get(at + 4 * lookahead) is some(ahead) {
      @shelves[ahead.shelf].index.prefetch(ahead.hash)
    }

    shelf = @shelves[probe.shelf]
    shelf.index.push_candidates(probe.hash, edit visits, place => Visit {
      page: shelf.pages[place / max_leaves],
      leaf: place % max_leaves,
      question: probe.question,
    })
  }

  visits
}

// Has 0 for each diagram that isn't registered.
pub simd fn Loaded.numbers_of(self, asked: Keys) -> List<Size> {
  require @purpose is :finding_numbers

  visits = @candidates(asked, false)
  var answered = List<Size>(), ranks = List<Int>(), long_key = List<Row>()
  answered.reserve(visits.size)
  ranks.reserve(visits.size)
  @each_leaf(visits, (visit, page) => {
    key = asked.key(visit.question)
    is_same = if key.size == 1 {
      rows.differences(key[0], page.key_row(visit.leaf, only_row)) == 0
    } else {
      read_key(page, visit.leaf, edit long_key)
      long_key == key
    }

    if is_same {
      answered.push(visit.question)
      ranks.push(@catalog.pages[visit.page].first_rank + visit.leaf)
    }
  })

  var numbers: List<Size> = List.filled(asked.size(), 0)
  for at, number in @catalog.numbers_at(ranks) { numbers[answered[at]] = number }
  numbers
}

// Takes unsigned keys, and returns their runs in the order of the questions.
pub simd fn Loaded.runs_of(self, codes: Keys) -> List<Run> {
  require @purpose is :finding_variants

  var runs = List<Run>(), key = List<Row>(), code = List<Row>()
  @each_leaf(@candidates(codes, true), (visit, page) => {
    read_key(page, visit.leaf, edit key)
    keys.write_unsigned(key, codes.kind(visit.question).crossings, edit code)
    if code == codes.key(visit.question) {
      runs.push(Run {
        question: visit.question,
        first_rank: @catalog.pages[visit.page].first_rank + visit.leaf,
        size: @run_sizes[visit.page][visit.leaf],
      })
    }
  })

  runs
}

// Skips the numbers that aren't in use.
pub simd fn Loaded.keys_of(self, numbers: [Int]) -> Keys {
  require @purpose.has_ranks

  var visits = List<Visit>()
  visits.reserve(numbers.size)
  for question, number in numbers {
    if not @catalog.is_in_use(number) { continue }
    if numbers.get(question + 4 * lookahead) is some(ahead) { @merged_ranks.prefetch(ahead) }

    rank = @merged_ranks.get(number - 1) else number - 1
    var page = @page_hints[rank / ranks_per_hint]
    while rank - @catalog.pages[page].first_rank >= @catalog.pages[page].entry.leaves { page += 1 }
    visits.push(Visit { page, leaf: rank - @catalog.pages[page].first_rank, question })
  }

  var found = Keys.with_room(visits.size), long_key = List<Row>()
  @each_leaf(visits, (visit, page) => {
    kind = @catalog.pages[visit.page].entry.kind()
    if page.key_rows == 1 {
      found.push_row(kind, page.key_row(visit.leaf, only_row))
    } else {
      read_key(page, visit.leaf, edit long_key)
      found.push_rows(kind, long_key)
    }
  })

  found
}
