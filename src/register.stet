// Answers questions about a register: a few from its file, and many from memory. Loading it takes
// several times as long as checking it, and far more memory.
import ./adding
import ./catalog { Catalog }
import ./keys { Keys }
import ./loaded { Loaded, Purpose }
import ./questions { Gathering }
import ./rows { Row }
import ./stored { Stored }
import ./variants { Variants }

// About this many questions are answered from the register's file, before it's loaded.
pub const few_questions = 256

// Every page has been checked, so damage anywhere is reported before any answer.
pub type Register { stored: Stored, purpose: Purpose, contents: Loaded? = none }

// `expects_many` says that more than a few questions are known to be coming.
pub fn Register.open(path: Path, purpose: Purpose, expects_many: Bool = false) -> Register {
  Register.of(adding.open_finished(path), purpose, expects_many)
}

pub fn Register.of(take stored: Stored, purpose: Purpose, expects_many: Bool = false) -> Register {
  var register = Register { stored, purpose }

  // Loading checks every page too.
  if expects_many { register.load() } else { register.stored.check_all() }
  register
}

// Later questions are answered from memory.
pub fn Register.load(edit self) {
  if @contents is none { @contents = Loaded.of(@stored, @purpose) }
}

pub fn Register.catalog(self) -> read Catalog { @stored.catalog }

// Has 0 for each diagram that isn't registered.
pub fn Register.numbers_of(self, asked: Keys) -> List<Size> {
  found = if @contents is some(contents) {
    contents.numbers_of(asked)
  } else {
    numbers_in(@stored, asked)
  }

  @stored.last_add().withhold(found)
  found
}

// The diagrams that are each of these when signs are ignored.
pub fn Register.variants_of(self, asked: Keys) -> Variants {
  codes = asked.without_signs()
  runs = if @contents is some(contents) {
    contents.runs_of(codes)
  } else {
    variants.runs_in(@stored, codes)
  }

  found = Variants.of(codes.size(), runs, @catalog())
  @stored.last_add().withhold(found.numbers)
  found
}

// Skips the numbers that aren't in use.
pub fn Register.keys_of(self, numbers: [Int]) -> Keys {
  @stored.last_add().withhold(numbers)
  if @contents is some(contents) { contents.keys_of(numbers) } else { keys_in(@stored, numbers) }
}

fn numbers_in(stored: Stored, asked: Keys) -> List<Size> {
  var gathering = Gathering()
  gathering.add(asked)
  var sorted = gathering.sorted()
  sorted.look_up(stored, :skip)
  var numbers = sorted.into_numbers(none)
  numbers.next(asked.size())
}

fn keys_in(stored: Stored, numbers: [Int]) -> Keys {
  var found = Keys(), unpacked = List<Row>()
  for rank in stored.catalog.ranks_of(numbers) {
    at = stored.catalog.page_with(rank)
    key_rows = stored.unpack(at, edit unpacked).outline.layout.key_rows()
    key = unpacked.chunk(rank - stored.catalog.pages[at].first_rank, key_rows)
    found.push_rows(stored.catalog.pages[at].entry.kind(), key)
  }

  found
}
