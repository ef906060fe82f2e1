import codec
import system { FakeDisk }
import ./adding
import ./answers { Answers }
import ./loaded { Loaded }
import ./merging
import ./questions { Gathering }
import ./scanner

with Fs, Disk, FileInfo, FileControl = FakeDisk.new()

const adds: List<Text> = ["1 -2 3 -1 2 -3\n[]", "1 -1\n1 2 3 -1 -2 -3", "1 -2 3 -4 2 -1 4 -3"]

fn add(diagrams: Str) -> Size {
  var gathering = Gathering()
  gathering.add(scanner.read_keys(diagrams).0)
  adding.add("r", gathering.sorted(), max_segments: 2).size
}

// It has a merged segment, and then one more.
fn sample() -> List<u8> {
  for diagrams in adds { _ = add(diagrams) }
  io.read("r")
}

fn numbers_in(stored: Stored) -> List<Size> {
  Loaded.of(stored, :finding_numbers).numbers_of(scanner.read_keys(adds.join("\n")).0)
}

// Saved registers depend on the order of steps, the keys, the pages and the numbering.
test "the format hasn't changed" {
  expect codec.hex(sample())
    == "4b4e4f5452454732558900000000000000fa00000000000000b7ea097ca7727dc68018e76324c7da401a0100"
      + "0000000000650100000000000087986f9357ab5fb54918d01376dfa4545345474d454e540a05000000000000"
      + "000000000000000000050000000000000000000000000000004b000000000000000000000000000006000000"
      + "000040264e8373112f3ee05d83241ff46187ab1849184900a307d61a7d1c877b87abdeab14c1f1fc0000001f"
      + "1dcfab4788e73aad0001010000011f1dcfab4788e73aad0001011f00000000000032111f0000000000003805"
      + "031f8e1029c1709535e1120302a1023df6fcfaeb010000000000000060045345474d454e540a050000000000"
      + "000000000000000000000000000000403caa8373112f3ee05d83241ff46187ab18fa18891fb7ea097ca7727d"
      + "c6a107d61a7d1c877b87abdeab14c1f1fc1f00000000008847151f0000000000884715041f728cc2973eb688"
      + "9312010160"
  expect numbers_in(Stored.open("r")) == [2, 1, 3, 4, 5]
  expect numbers_in(Stored.of_bytes(io.read("r"))) == [2, 1, 3, 4, 5]
}

test "any flipped bit or lost ending is noticed" {
  file = sample()
  at = each(0..file.size)
  for bit in 0..8 {
    var flipped = copy file
    flipped[at] ^= u8(1) << bit
    expect_refused(flipped, at)
  }

  expect_refused(file[..at], at)
}

fn check_file() {
  stored = Stored.open("r")
  stored.check_all()
}

fn expect_refused(file: [u8], damage_at: Size) {
  Fs.files["r"] = file.list()
  if damage_at < magic.size {
    expect Stored.open("r") fails NotARegister {}
    expect add("[]") fails NotARegister {}
  } else {
    expect check_file() fails Damaged {}
    expect use_fully(file) fails Damaged {}
    expect add("1 2 -1 -2") fails Damaged {}
  }

  expect io.read("r") == file
}

test "only an add may have left anything at the end" {
  file = sample()
  expect_refused(concat([file, each("\n", "KNOTREG2", "SEGMENT!")]), file.size)
}

test "a copy that was made during an add is the register from before it" {
  before = sample()
  Fs.files["r"] = concat([before, each("SEG", "SEGMENT\nand some pages")])
  expect numbers_in(Stored.open("r")) == [2, 1, 3, 4, 5]
  expect add("1 2 -1 -2") == 6 and Stored.open("r").catalog.size == 6
}

test "an open register doesn't see later adds, even one that merges it" {
  _ = add(adds[0])
  opened = Stored.open("r")
  for diagrams in adds { _ = add(diagrams) }
  expect numbers_in(opened) == [2, 1, 0, 0, 0]
}

// Gives the last segment's page and directory good checksums, as only a forger could.
fn resealed(file: [u8], good: Stored) -> List<u8> {
  var forged = file.list(), last = good.head.last
  listing = good.catalog.pages.last() else panic("the sample has pages")
  sum = checksum_of(file[listing.start..last.start])
  if forged.find_bytes(listing.entry.checksum.le_bytes()) is some(at) { forged.store_le64(at, sum) }
  last.checksum = checksum_of(forged[last.start..last.end])
  start = catalog.slot_start(good.head.state.slot)
  forged[start..start + last.encoded().size].copy_from(last.encoded())
  forged
}

test "damage behind a good checksum never causes a panic" {
  file = sample()
  good = Stored.of_bytes(file)
  var accepted = 0
  for at in (good.catalog.pages.last()?.start else 0)..file.size {
    for bit in 0..8 {
      var flipped = copy file
      flipped[at] ^= u8(1) << bit
      use_fully(resealed(flipped, good)) catch Damaged {} { continue }
      accepted += 1
    }
  }

  // The padding of the page's strings is never read, so this shows that the forgery works.
  expect accepted > 64
}

fn use_fully(file: [u8]) {
  stored = Stored.of_bytes(file)
  contents = Loaded.of(stored, :finding_keys)
  numbers = List.filled_by(contents.catalog.size, at => at + 1)
  found = contents.keys_of(numbers)
  expect Loaded.of(stored, :finding_numbers).numbers_of(found).map(number => Int(number)) == numbers
  _ = Answers.of_diagrams(numbers, numbers.size, found)
  _ = merging.merged(stored)
}
