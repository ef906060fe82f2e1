// Answers questions about a register: a few from its file, and many from memory. Loading it takes
// several times as long as checking it, and far more memory.
import ./catalog { Catalog }
import ./keys { Keys }
import ./loaded { Loaded }
import ./questions { Gathering }
import ./rows { Row }
import ./stored { Stored }
import ./variants { Variants }

// A file's pages are checked as they're used, but call `check_all` first, to report damage
// anywhere.
pub type Register = in_file(read Stored) | in_memory(read Loaded)

// A question needs the number of a diagram whose add was stopped, and couldn't be finished.
pub data Unfinished {}

fn Register.catalog(self) -> read Catalog {
  match self {
    :in_file(stored) => stored.catalog
    :in_memory(contents) => contents.catalog
  }
}

// The numbers in use are 1 to this.
pub fn Register.size(self) -> Size { @catalog().size }

// Damage could take a recovered number away unnoticed, so no answer may have one.
fn Register.refuse_recovered(self, numbers: [Int]) fails Unfinished {
  (size, recovered) = (@size(), @catalog().recovered)
  if recovered > 0 and numbers.any(number => size - recovered < number <= size) {
    fail Unfinished {}
  }
}

// Has 0 for each diagram that isn't registered.
pub fn Register.numbers_of(self, asked: Keys) -> List<Size> {
  found = match self {
    :in_file(stored) => {
      var gathering = Gathering()
      gathering.add(asked)
      var sorted = gathering.sorted()
      sorted.look_up(stored, :skip)
      var numbers = sorted.into_numbers(none)
      numbers.next(asked.size())
    }
    :in_memory(contents) => contents.numbers_of(asked)
  }

  @refuse_recovered(found)
  found
}

// The diagrams that are each of these when signs are ignored.
pub fn Register.variants_of(self, asked: Keys) -> Variants {
  codes = asked.without_signs()
  found = match self {
    :in_file(stored) => Variants.of(codes.size(), variants.runs_in(stored, codes), stored.catalog)
    :in_memory(contents) => Variants.of(codes.size(), contents.runs_of(codes), contents.catalog)
  }

  @refuse_recovered(found.numbers)
  found
}

// Skips the numbers that aren't in use.
pub fn Register.keys_of(self, numbers: [Int]) -> Keys {
  @refuse_recovered(numbers)
  match self {
    :in_file(stored) => {
      var found = Keys(), unpacked = List<Row>()
      for rank in stored.catalog.ranks_of(numbers) {
        at = stored.catalog.page_with(rank)
        key_rows = stored.unpack(at, edit unpacked).outline.layout.key_rows()
        key = unpacked.chunk(rank - stored.catalog.pages[at].first_rank, key_rows)
        found.push_rows(stored.catalog.pages[at].entry.kind(), key)
      }

      found
    }
    :in_memory(contents) => contents.keys_of(numbers)
  }
}
