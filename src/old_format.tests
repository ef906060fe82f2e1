import ./answers
import ./merging
import ./loaded { Loaded, Purpose }
import ./samples { old_diagrams, old_register }
import ./scanner
import ./stored { Stored }

fn sealed(saved: SavedRegister) -> List<u8> {
  var file = copy magic.bytes
  bytes.encode_to(saved, edit file)
  file.put_le64(xxh.xxh64(file))
  file
}

fn loaded(file: [u8], purpose: Purpose = :finding_keys) -> Loaded {
  Loaded.of(Stored.of_bytes(file), purpose)
}

test "a converted register has the same numbers" {
  (asked, _) = scanner.read_keys(old_diagrams)
  expect loaded(old_register(), :finding_numbers).numbers_of(asked) == [2, 3, 1, 4, 6, 5]
  expect loaded(old_register()).keys_of([2, 3, 1, 4, 6, 5]) == asked
  expect loaded(sealed(SavedRegister { shelves: [], numbering: [] })).catalog.size == 0
}

fn saved_bits(fields: [u64], width: bits.Width) -> SavedBits {
  var string = Bits.new()
  for field in fields { string.push(field, width) }
  SavedBits { words: string.words, size: string.size }
}

// Key `i` is the steps `i / 64` and `i % 64`, and then `i % 61` over and over.
test "a long shelf is cut into pages" {
  steps = keys.layout_for(32).steps
  shape = ([u64(1)].list() + [u64(1), 0].repeat(64) + [u64(0)].list()).repeat(64)
  labels = List.filled_by(64 * 65, at => u64(if at % 65 == 0 { at / 65 } else { at % 65 - 1 }))
  tails = List.filled_by(4096 * (steps - 2), at => u64(at / (steps - 2) % 61))
  shelf = SavedShelf {
    crossings: 32,
    shape: saved_bits(shape, 1),
    labels: saved_bits(labels, 6),
    tails: saved_bits(tails, 6),
  }

  contents = loaded(sealed(SavedRegister { shelves: [shelf], numbering: [] }))
  expect contents.catalog.pages.size == 2 and contents.catalog.size == 4096

  found = contents.keys_of(List.filled_by(4096, i => i + 1))
  for i in 0..4096 {
    expect bits.field(found.key(i)[0], 0, 18) == u64(i * 64 + i % 61)
    expect bits.field(found.key(i)[0], 6 * (steps - 1), 6) == u64(i % 61)
  }
}

test "any flipped bit or lost ending is noticed" {
  file = old_register()
  for at in 0..file.size {
    for bit in 0..8 {
      var flipped = copy file
      flipped[at] ^= u8(1) << bit
      expect_refused(flipped, at)
    }

    expect_refused(file[..at], at)
  }
}

fn expect_refused(file: [u8], damage_at: Size) {
  if damage_at < magic.size {
    expect converted(file) fails NotARegister {}
  } else {
    expect converted(file) fails Damaged {}
  }
}

test "damage behind a good checksum never causes a panic" {
  file = old_register()
  end = file.size - checksum_bytes
  for at in magic.size..end {
    for bit in 0..8 {
      var forged = file[..end].list()
      forged[at] ^= u8(1) << bit
      forged.put_le64(xxh.xxh64(forged))
      use_fully(forged) catch Damaged {} {}
    }
  }
}

fn use_fully(file: [u8]) {
  contents = loaded(file)
  numbers = List.filled_by(contents.catalog.size, at => at + 1)
  found = contents.keys_of(numbers)
  expect loaded(file, :finding_numbers).numbers_of(found).map(number => Int(number)) == numbers
  _ = answers.Answers.of_diagrams(numbers, contents.catalog, found)
  _ = merging.merged(Stored.of_bytes(file))
}

test "a wild number of crossings is damage" {
  empty = SavedBits { words: [], size: 0 }
  shelf = SavedShelf { crossings: each(0, 3, 1 << 55), shape: empty, labels: empty, tails: empty }
  expect converted(sealed(SavedRegister { shelves: [shelf], numbering: [] })) fails Damaged {}
}
