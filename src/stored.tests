import codec
import system { FakeDisk }
import ./adding
import ./answers { Answers }
import ./loaded { Loaded }
import ./merging
import ./questions { Gathering }
import ./register { Register }
import ./samples
import ./scanner

with Fs, Disk, FileInfo, FileControl = FakeDisk.new()

const adds: List<Text> = ["1 -2 3 -1 2 -3\n[]", "1 -1\n1 2 3 -1 -2 -3", "1 -2 3 -4 2 -1 4 -3"]

fn add(diagrams: Str) -> Size {
  var gathering = Gathering()
  gathering.add(scanner.read_keys(diagrams).0)
  adding.add("r", gathering.sorted(), max_segments: 2).size
}

// It has a merged segment, and then one more.
fn sample() -> List<u8> {
  for diagrams in adds { _ = add(diagrams) }
  io.read("r")
}

fn numbers_in(stored: Stored) -> List<Size> {
  Loaded.of(stored, :finding_numbers).numbers_of(scanner.read_keys(adds.join("\n")).0)
}

// Saved registers depend on the order of steps, the keys, the pages and the numbering.
test "the format hasn't changed" {
  retired_slot = codec.from_hex("00".repeat(24) + "6c734843ec8296b6") else panic("it's hex")
  var expected = samples.unretired_register()
  expected[catalog.slot_start(0)..catalog.slot_start(1)].copy_from(retired_slot)
  expect sample() == expected
  expect numbers_in(Stored.open("r")) == [2, 1, 3, 4, 5]
  expect numbers_in(Stored.of_bytes(io.read("r"))) == [2, 1, 3, 4, 5]
}

test "the format of signed diagrams hasn't changed" {
  expect add(samples.signed_diagrams) == 4 and io.read("r") == samples.signed_register()

  asked = scanner.read_keys(samples.signed_diagrams).0
  expect Register.of(Stored.open("r"), :finding_numbers).numbers_of(asked) == [3, 1, 2, 4]
}

test "any flipped bit or lost ending is noticed" {
  file = if each(false, true) { samples.signed_register() } else { sample() }
  at = each(0..file.size)
  for bit in 0..8 {
    var flipped = copy file
    flipped[at] ^= u8(1) << bit
    expect_refused(flipped, at)
  }

  expect_refused(file[..at], at)
}

test "a state byte that's changed is noticed, unless it only says that an add has begun" {
  var file = if each(false, true) { sample() } else { new_register() }
  state = Stored.of_bytes(file).head.state
  for byte in 0..256 {
    file[catalog.state_start] = u8(byte)
    if byte == state.encoded() or byte == catalog.State { ..state, is_adding: true }.encoded() {
      expect Stored.of_bytes(file).catalog.size == if file.size == head_size { 0 } else { 5 }
    } else {
      expect_refused(file, catalog.state_start)
    }
  }
}

fn new_register() -> List<u8> {
  _ = add("")
  io.read("r")
}

test "an earlier version's register opens, and any add retires its slot" {
  Fs.files["r"] = samples.unretired_register()
  expect numbers_in(Stored.open("r")) == [2, 1, 3, 4, 5]
  expect adding.add("r", Gathering().sorted()).size == 5
  expect Stored.open("r").last_add().stage is :finished
  expect numbers_in(Stored.open("r")) == [2, 1, 3, 4, 5]
}

test "no state byte makes an earlier version's register lose its last add" {
  var file = samples.unretired_register()
  byte = each(0..256)
  file[catalog.state_start] = u8(byte)
  if byte is not 0x33 | 0x55 | 0x96 { return expect_refused(file, catalog.state_start) }

  Fs.files["r"] = file
  expect numbers_in(Stored.open("r")) == [2, 1, 3, 4, 5]
  expect numbers_in(Stored.of_bytes(file)) == [2, 1, 3, 4, 5]
  expect add("1 2 -1 -2") == 6 and numbers_in(Stored.open("r")) == [2, 1, 3, 4, 5]
}

test "a link that doesn't count yet is ignored, unless all of its segment was saved" {
  var file = samples.unretired_register()
  file[catalog.state_start] = catalog.State { slot: 0, is_adding: true }.encoded()
  at = each(Stored.of_bytes(file).head.last.end..file.size)
  if each(false, true) { file.truncate(at) } else { file[at] ^= 1 }

  Fs.files["r"] = file
  expect numbers_in(Stored.open("r")) == [2, 1, 3, 4, 0]
  expect add(adds[2]) == 5 and numbers_in(Stored.open("r")) == [2, 1, 3, 4, 5]
}

test "any other byte is noticed, whatever it's changed to" {
  set_time_limit(120s)
  var file = sample()
  for at in catalog.state_start + 1..file.size {
    for change in 1..256 {
      file[at] ^= u8(change)
      expect check_bytes(file) fails Damaged {}
      file[at] ^= u8(change)
    }
  }
}

test "an earlier version's new register has the same link twice, and only the first may count" {
  _ = add(adds[0])
  var file = merging.merged(Stored.open("r"))
  first = file[catalog.slot_start(0)..catalog.slot_start(1)].list()
  file[catalog.slot_start(1)..head_size].copy_from(first)
  expect numbers_in(Stored.of_bytes(file)) == [2, 1, 0, 0, 0]

  file[catalog.state_start] = catalog.State { slot: 1, is_adding: each(false, true) }.encoded()
  expect_refused(file, catalog.state_start)
}

test "a link that doesn't count yet is ignored if it leads far past the file's end" {
  var file = sample()
  file[catalog.state_start] = catalog.State { slot: 1, is_adding: true }.encoded()
  wild = Link { start: file.size, end: 1 << 50, checksum: 0 }
  file[catalog.slot_start(0)..catalog.slot_start(1)].copy_from(wild.encoded())
  expect numbers_in(Stored.of_bytes(file)) == [2, 1, 3, 4, 5]
}

// These are enough pages to be shared among the cores.
test "damage is noticed in each of many pages" {
  _ = add(
    List.filled_by(40, size => List.filled_by(size + 1, i => "O{i} U{i} ").join("")).join("\n")
  )
  file = io.read("r")
  stored = Stored.open("r")
  pages = stored.catalog.pages
  expect pages.size == 40
  for listing in pages {
    var damaged = copy file
    damaged[listing.start + 7] ^= 1
    expect_refused(damaged, listing.start)
  }
}

fn check_bytes(file: [u8]) {
  stored = Stored.of_bytes(file)
  stored.check_all()
}

fn check_file() {
  stored = Stored.open("r")
  stored.check_all()
}

fn expect_refused(file: [u8], damage_at: Size) {
  Fs.files["r"] = file.list()
  if damage_at < magic.size {
    expect Stored.open("r") fails NotARegister {}
    expect add("[]") fails NotARegister {}
  } else {
    expect check_file() fails Damaged {}
    expect use_fully(file) fails Damaged {}
    expect add("1 2 -1 -2") fails Damaged {}
  }

  expect io.read("r") == file
}

test "only an add may have left anything at the end" {
  file = sample()
  expect_refused(concat([file, each("\n", "KNOTREG2", "SEGMENT!")]), file.size)
}

test "a copy that was made during an add is the register from before it" {
  before = sample()
  Fs.files["r"] = concat([before, each("SEG", "SEGMENT\nand some pages")])
  expect numbers_in(Stored.open("r")) == [2, 1, 3, 4, 5]
  expect add("1 2 -1 -2") == 6 and Stored.open("r").catalog.size == 6
}

test "an open register doesn't see later adds, even one that merges it" {
  _ = add(adds[0])
  opened = Stored.open("r")
  for diagrams in adds { _ = add(diagrams) }
  expect numbers_in(opened) == [2, 1, 0, 0, 0]
}

// Gives the last segment's page and directory good checksums, as only a forger could.
fn resealed(file: [u8], good: Stored) -> List<u8> {
  var forged = file.list(), last = good.head.last
  listing = good.catalog.pages.last() else panic("the sample has pages")
  sum = checksum_of(file[listing.start..last.start])
  if forged.find_bytes(listing.entry.checksum.le_bytes()) is some(at) { forged.store_le64(at, sum) }
  last.checksum = checksum_of(forged[last.start..last.end])
  start = catalog.slot_start(good.head.state.slot)
  forged[start..start + last.encoded().size].copy_from(last.encoded())
  forged
}

test "damage behind a good checksum never causes a panic" {
  file = sample()
  good = Stored.of_bytes(file)
  var accepted = 0
  for at in (good.catalog.pages.last()?.start else 0)..file.size {
    for bit in 0..8 {
      var flipped = copy file
      flipped[at] ^= u8(1) << bit
      use_fully(resealed(flipped, good)) catch Damaged {} { continue }
      accepted += 1
    }
  }

  // The padding of the page's strings is never read, so this shows that the forgery works.
  expect accepted > 64
}

fn use_fully(file: [u8]) {
  stored = Stored.of_bytes(file)
  contents = Loaded.of(stored, :finding_keys)
  numbers = List.filled_by(contents.catalog.size, at => at + 1)
  found = contents.keys_of(numbers)
  expect Loaded.of(stored, :finding_numbers).numbers_of(found).map(number => Int(number)) == numbers
  from_file = Register.of(Stored.of_bytes(file), :finding_numbers)
  expect from_file.numbers_of(found).map(number => Int(number)) == numbers
  _ = Answers.of_diagrams(numbers, stored.catalog, found)
  runs = Loaded.of(stored, :finding_variants).runs_of(found.without_signs())
  expect runs.sum(run => run.size) >= numbers.size
  _ = merging.merged(stored)
}
