// Finds the registered diagrams that have a code once their signs are taken off. A key's signs come
// last, so in any one page those diagrams are a run of neighboring leaves.
import ./catalog { Catalog, Entry, Listing }
import ./keys { Keys }
import ./page { Leaf }
import ./rows { Row }
import ./stored { Stored }

// Part of the answer to a question: `size` ranks from `first_rank` on.
pub data Run { question: Size, first_rank: Size, size: Size }

// Takes unsigned keys, and returns their runs in the order of the questions.
pub fn runs_in(stored: Stored, codes: Keys) -> List<Run> {
  found = stored.map_runs(pages => pages.flat_map(at => runs_in_page(stored, at, codes)))
  found.flatten().sorted_by(run => run.question)
}

fn runs_in_page(stored: Stored, at: Size, codes: Keys) -> List<Run> {
  Listing { entry, first_rank, .. } = stored.catalog.pages[at]
  questions = List.filled_by(codes.size(), question => question).filter(question => {
    codes.kind(question).crossings == entry.crossings and may_have(entry, codes.key(question)[0][0])
  })

  var runs = List<Run>(), unpacked = List<Row>()
  if questions.is_empty() { return runs }

  key_rows = stored.unpack(at, edit unpacked).outline.layout.key_rows()
  leaves = unpacked.chunks(key_rows).list()
  for question in questions {
    code = codes.key(question).list()
    from = leaves.partition_point(key => code_in(key, entry.crossings) < code)
    size = leaves[from..].partition_point(key => code_in(key, entry.crossings) == code)
    if size > 0 {
      runs.push(Run { question, first_rank: first_rank + from, size })
    }
  }

  runs
}

// Takes the first word of an unsigned key. In a short key, the signs are in that word too.
fn may_have(entry: Entry, word: u64) -> Bool {
  sign_bits = max(64 - keys.layout_for(entry.crossings).key_bits(), 0)
  entry.low_word >> sign_bits <= word >> sign_bits <= entry.high_word >> sign_bits
}

fn code_in(key: [Row], crossings: Size) -> List<Row> {
  var code = List<Row>()
  keys.write_unsigned(key, crossings, edit code)
  code
}

// Takes a page's keys, and calls `begin` with each run's first leaf and unsigned key. Returns the
// size of the run that begins at each leaf, which is 0 for the other leaves.
pub inline fn sizes_of_runs(entry: Entry, unpacked: [Row], begin: fn(Leaf, [Row])) -> List<u16> {
  var sizes = List.filled(entry.leaves, u16(0)), first = 0
  var code = List<Row>(), previous = List<Row>()
  key_rows = entry.kind().layout().key_rows()
  for leaf in 0..entry.leaves {
    keys.write_unsigned(unpacked.chunk(leaf, key_rows), entry.crossings, edit code)
    if code != previous {
      first = leaf
      begin(leaf, code)
      swap(edit code, edit previous)
    }

    sizes[first] += 1
  }

  sizes
}

// Each question's numbers, from the smallest. They end at its place in `ends`.
pub type Variants { numbers: List<Size>, pub readonly ends: List<Size> }

// Takes the runs in the order of the questions.
pub fn Variants.of(question_count: Size, runs: [Run], catalog: Catalog) -> Variants {
  var ranks = List<Int>(), ends = List<Size>()
  for own in runs.chunks_by(run => run.question) {
    ends.grow_to(own[0].question, ranks.size)
    for run in own {
      for rank in run.first_rank..run.first_rank + run.size { ranks.push(rank) }
    }

    ends.push(ranks.size)
  }

  ends.grow_to(question_count, ranks.size)
  var numbers = catalog.numbers_at(ranks), start = 0
  for end in ends { numbers[replace(edit start, end)..end].sort() }
  Variants { numbers, ends }
}

pub inline fn Variants.numbers_for(self, question: Size) -> [Size] {
  @numbers[(@ends.get(question - 1) else 0)..@ends[question]]
}
