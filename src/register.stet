// The register: a prefix tree of standard codes, and the number of each.
//
// The tree first branches on the number of crossings. Each of those branches is a shelf, whose keys
// are all the same length. A diagram's rank is its place among the leaves of all the shelves.
import parallel
import ./bits { Bits }
import ./catalog { Damaged }
import ./code { Code }
import ./keys { Group, Keys }
import ./numbering { Numbering }
import ./tree { Builder, Tree }

pub data Shelf { crossings: Size, tree: Tree }

pub type Register {
  pub readonly shelves: List<Shelf> = [],  // These are in order of crossings.
  first_ranks: List<Size> = [0],           // One for each shelf, and then the number of diagrams.
  pub readonly numbering: Numbering = Numbering.of([]),
}

pub fn Register.new() -> Register { Register {} }

// Puts a register together from what was saved.
pub fn Register.of(take shelves: List<Shelf>, take choices: List<Bits>) -> Register fails Damaged {
  for at in 1..shelves.size {
    if shelves[at - 1].crossings >= shelves[at].crossings { fail Damaged {} }
  }

  first_ranks = first_ranks_of(shelves)
  numbering = Numbering.from_choices(choices, first_ranks[shelves.size]) else fail Damaged {}
  Register { shelves, first_ranks, numbering }
}

// The numbers in use are 1 to this.
pub fn Register.size(self) -> Size { @first_ranks[@shelves.size] }

pub fn Register.number_of(self, code: Code) -> Int? {
  @number_of_key(code.crossings(), keys.key_of(code))
}

pub fn Register.number_of_key(self, crossings: Size, key: [u64]) -> Int? {
  at = try @find_shelf(crossings)
  rank = @first_ranks[at] + try @shelves[at].tree.find(key)
  @numbering.index_of(rank) + 1
}

// Rebuilds the diagram with this number, or returns none if no diagram has it.
pub fn Register.code_of(self, number: Int) -> Code? fails Damaged {
  if not 1 <= number <= @size() { return none }

  rank = @numbering.rank_of(number - 1)
  at = @first_ranks.partition_point(first => first <= rank) - 1
  key = @shelves[at].tree.key_at(rank - @first_ranks[at])
  code = keys.code_of(key, @shelves[at].crossings) else fail Damaged {}
  code
}

// Has 0 for each diagram that isn't registered.
pub fn Register.numbers_of(self, asked: Keys) -> List<Size> {
  var numbers = List<Size>()
  asked.each_key((crossings, key) => numbers.push(@number_of_key(crossings, key) else 0))
  numbers
}

// Gives the next numbers to the diagrams that don't have one.
pub fn Register.add(edit self, diagrams: [Keys]) {
  old_batches = @numbering.batches(@size())
  merges = parallel.map(keys.sorted_groups(diagrams), group => @merge(group))

  // The groups are in order, so a later one never moves the ranks of an earlier one.
  var added_ranks = List<Size>()
  for merged in take merges {
    at = @put_shelf(take merged.shelf)
    for rank in merged.added_ranks { added_ranks.push(@first_ranks[at] + rank) }
  }

  if not added_ranks.is_empty() {
    @numbering = Numbering.of(with_batch(old_batches, added_ranks))
  }
}

// A shelf with a group's keys merged in, and the ranks within it of those that it didn't have.
data Merged { shelf: Shelf, added_ranks: List<Size> }

fn Register.merge(self, group: Group) -> Merged {
  var builder = Builder(group.layout()), added_ranks = List<Size>(), next = 0, kept = 0
  count = group.size()
  if @find_shelf(group.crossings) is some(at) {
    @shelves[at].tree.each_key(key => {
      while next < count and group.key(next) < key {
        added_ranks.push(kept + added_ranks.size)
        builder.push(group.key(next))
        next += 1
      }

      if next < count and group.key(next) == key { next += 1 }
      builder.push(key)
      kept += 1
    })
  }

  for at in next..count {
    added_ranks.push(kept + added_ranks.size)
    builder.push(group.key(at))
  }

  Merged { shelf: Shelf { crossings: group.crossings, tree: builder.finish() }, added_ranks }
}

// Returns every leaf's batch, once the added leaves have been put among the old ones.
fn with_batch(old_batches: [Size], added_ranks: [Size]) -> List<Size> {
  new_batch = if old_batches.max() is some(last) { last + 1 } else { 0 }
  var batches = List<Size>()
  batches.reserve(old_batches.size + added_ranks.size)
  for added, rank in added_ranks {
    batches.extend(old_batches[batches.size - added..rank - added])
    batches.push(new_batch)
  }

  batches.extend(old_batches[batches.size - added_ranks.size..])
  batches
}

fn Register.find_shelf(self, crossings: Size) -> Size? {
  at = @shelves.partition_point(shelf => shelf.crossings < crossings)
  if @shelves.get(at)?.crossings == crossings { at } else { none }
}

// Adds or replaces a shelf, and returns its position.
fn Register.put_shelf(edit self, take shelf: Shelf) -> Size {
  at = @shelves.partition_point(other => other.crossings < shelf.crossings)
  if @find_shelf(shelf.crossings) is none {
    @shelves.insert(at, shelf)
  } else {
    @shelves[at] = shelf
  }

  @first_ranks = first_ranks_of(@shelves)
  at
}

fn first_ranks_of(shelves: [Shelf]) -> List<Size> {
  var ranks: List<Size> = [0]
  for at, shelf in shelves { ranks.push(ranks[at] + shelf.tree.size) }
  ranks
}
