import codec
import ./code { Code }
import ./loaded { Loaded }
import ./notation
import ./scanner
import ./stored { Stored }

const first_add: List<Text> = ["1 -2 3 -1 2 -3", "1 -2 3 -4 2 -1 4 -3", "[]"]
const second_add: List<Text> = ["1 -1", "1 -1 2 -2 3 -3", "1 2 3 -1 -2 -3"]

fn code_for(line: Str) -> Code { Code.of(notation.read_diagram(line)) }

fn Register.add_lines(edit self, lines: [Text]) {
  var packed = keys.Keys.new()
  for line in lines { packed.push(code_for(line)) }
  @add([packed])
}

fn sample() -> List<u8> {
  var contents = Register()
  contents.add_lines(first_add)
  contents.add_lines(second_add)
  encode(contents)
}

test "a register reads back with the same numbers" {
  loaded = decode(sample())
  numbers = (first_add + second_add).map(line => loaded.number_of(code_for(line)))
  expect numbers == [2, 3, 1, 4, 6, 5]
  expect encode(loaded) == sample()
  expect decode(encode(Register())).size() == 0
}

test "a converted register has the same numbers" {
  loaded = Loaded.of(Stored.of_bytes(sample()), :finding_numbers)
  (asked, _) = scanner.read_keys((first_add + second_add).join("\n"))
  expect loaded.numbers_of(asked) == [2, 3, 1, 4, 6, 5]
  expect loaded.keys_of([2, 3, 1, 4, 6, 5]) == asked
  expect Stored.of_bytes(encode(Register())).catalog.size == 0
}

// Saved registers depend on the order of steps, the keys, the tree and the numbering.
test "the format hasn't changed" {
  expect codec.hex(sample())
    == "4b4e4f545245473182e05df2b8a1023df6fcfaeb01000000000000007006a404e544877bf39650a9823df6fc"
      + "faeb0100000000000000800200823df6fcfa4000823df6fcfa410001823df6fcfaeb01000000000000008002"
      + "01823df6fcfa4000823df6fcfa410001823df6fcfaeb0100000000000000d40803823df6fcfaeb0100000000"
      + "2093184e181b823df6fcfaeb01000000000000c0050c823df6fcfaeb0100000000000000800204823df6fcfa"
      + "eb010000000000403caa12823df6fcfa4100035de6a0d2ef5834a3"
}

test "any flipped bit or lost ending is noticed" {
  file = sample()
  for at in 0..file.size {
    for bit in 0..8 {
      var flipped = copy file
      flipped[at] ^= u8(1) << bit
      expect_refused(flipped, at)
    }

    expect_refused(file[..at], at)
  }
}

fn expect_refused(file: [u8], damage_at: Size) {
  if damage_at < magic.size {
    expect decode(file) fails NotARegister {}
  } else {
    expect decode(file) fails Damaged {}
    expect converted(file) fails Damaged {}
  }
}

test "damage behind a good checksum never causes a panic" {
  file = sample()
  end = file.size - checksum_bytes
  for at in magic.size..end {
    for bit in 0..8 {
      var forged = file[..end].list()
      forged[at] ^= u8(1) << bit
      forged.put_le64(xxh.xxh64(forged))
      use_fully(forged) catch Damaged {} {}
      _ = converted(forged) catch Damaged {} { continue }
    }
  }
}

fn use_fully(file: [u8]) {
  var loaded = decode(file)
  for number in 1..=loaded.size() {
    code = loaded.code_of(number) else panic("the number is in use")
    expect loaded.number_of(code) == number
  }

  loaded.add_lines(first_add + ["1 2 -1 3 -2 -3"])
}

test "a wild number of crossings is damage" {
  empty = SavedBits { words: [], size: 0 }
  shelf = SavedShelf { crossings: each(0, 3, 1 << 55), shape: empty, labels: empty, tails: empty }
  expect decode(sealed(SavedRegister { shelves: [shelf], numbering: [] })) fails Damaged {}
}
