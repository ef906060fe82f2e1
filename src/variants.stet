// Finds the registered diagrams that have a code once their signs are taken off. A key's signs come
// last, so in any one page those diagrams are a run of neighboring leaves.
import ./catalog { Catalog, Entry, Listing }
import ./keys { Keys }
import ./page { Leaf }
import ./rows { Row }
import ./stored { Stored }

// Part of the answer to a question: `size` ranks from `first_rank` on.
pub data Run { question: Size, first_rank: Size, size: Size }

// Takes unsigned keys, and returns their runs in the order of the questions.
pub fn runs_in(stored: Stored, codes: Keys) -> List<Run> {
  found = stored.map_page_groups(pages => pages.flat_map(at => runs_in_page(stored, at, codes)))
  found.flatten().sorted_by(run => run.question)
}

fn runs_in_page(stored: Stored, at: Size, codes: Keys) -> List<Run> {
  Listing { entry, first_rank, .. } = stored.catalog.pages[at]
  questions = List.filled_by(codes.size(), question => question).filter(question => {
    codes.kind(question).crossings == entry.crossings and may_have(entry, codes.key(question)[0][0])
  })

  var runs = List<Run>(), unpacked = List<Row>()
  if questions.is_empty() { return runs }

  key_rows = stored.unpack(at, edit unpacked).outline.layout.key_rows()
  leaves = unpacked.chunks(key_rows).list()
  for question in questions {
    code = codes.key(question).list()
    from = leaves.partition_point(key => code_in(key, entry.crossings) < code)
    size = leaves[from..].partition_point(key => code_in(key, entry.crossings) == code)
    if size > 0 {
      runs.push(Run { question, first_rank: first_rank + from, size })
    }
  }

  runs
}

// Takes the first word of an unsigned key. In a short key, the signs are in that word too.
fn may_have(entry: Entry, word: u64) -> Bool {
  sign_bits = max(64 - keys.layout_for(entry.crossings).key_bits(), 0)
  entry.low_word >> sign_bits <= word >> sign_bits <= entry.high_word >> sign_bits
}

fn code_in(key: [Row], crossings: Size) -> List<Row> {
  var code = List<Row>()
  keys.write_unsigned(key, crossings, edit code)
  code
}

// Takes a page's keys, and calls `begin` with each run's first leaf and unsigned key. Returns the
// size of the run that begins at each leaf, which is 0 for the other leaves.
pub inline fn sizes_of_runs(entry: Entry, unpacked: [Row], begin: fn(Leaf, [Row])) -> List<u16> {
  var sizes = List.filled(entry.leaves, u16(0)), first = 0
  var code = List<Row>(), previous = List<Row>()
  key_rows = entry.kind().layout().key_rows()
  for leaf in 0..entry.leaves {
    keys.write_unsigned(unpacked.chunk(leaf, key_rows), entry.crossings, edit code)
    if code != previous {
      first = leaf
      begin(leaf, code)
      swap(edit code, edit previous)
    }

    sizes[first] += 1
  }

  sizes
}

// A question's numbers are at some places in a list, or are the same as an earlier question's.
pub type Listed = own(from: Size, to: Size) | same_as(question: Size)

// Each question's numbers go from the smallest.
pub data Variants { numbers: List<Size>, questions: List<Listed> }

// A block may ask hundreds of times about a code with thousands of variants, and would then need
// gigabytes. So a list that's this long is only made once.
const long_list = 256

// Takes the runs in the order of the questions.
pub fn Variants.of(question_count: Size, runs: [Run], catalog: Catalog) -> Variants {
  var questions = List.filled(question_count, Listed.own(0, 0))
  var ranks = List<Int>(), first_asked = Map<Size, Size>()
  for own in runs.chunks_by(run => run.question) {
    (question, size) = (own[0].question, own.sum(run => run.size))

    // A rank has just one code, so it can stand for it.
    if size >= long_list {
      first = first_asked.get_or_insert(own[0].first_rank, question)
      if first != question {
        questions[question] = :same_as(first)
        continue
      }
    }

    questions[question] = :own(ranks.size, ranks.size + size)
    for run in own {
      for rank in run.first_rank..run.first_rank + run.size { ranks.push(rank) }
    }
  }

  var numbers = catalog.numbers_at(ranks)
  for listed in questions {
    if listed is :own(from, to) { numbers[from..to].sort() }
  }

  Variants { numbers, questions }
}
