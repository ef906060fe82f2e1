import random
import ./model
import ./notation

type Crossings = Int where 0 <= it <= 12

fn random_code(crossings: Size, edit rng: random.Rng) -> Code {
  Code.of(notation.read_diagram(model.text_of(model.random_diagram(crossings, edit rng))))
}

test "the trefoil's key is five steps of three bits" {
  trefoil = Code.of(notation.read_diagram("O1 U2 O3 U1 O2 U3"))
  expect key_of(trefoil) == [u64(0b000_100_010_011_001) << 49]
}

test "a key gives back its code, with the last step restored" (crossings: u8, seed: u16) {
  var rng = random.new(seed)
  code = random_code(crossings, edit rng)
  expect code_of(key_of(code), crossings)?.steps == code.steps
}

test "a key with a repeated or impossible step is no code" {
  expect code_of([u64(0b000_100_010_011_011) << 49], 3) is none
  expect code_of([u64(0b000_100_010_011_110) << 49], 3) is none
  expect code_of([u64(1) << 63], 0) is none
}

test "groups hold each code once, in alphabetical order" (sizes: List<List<Crossings>>, seed: u16) {
  var rng = random.new(seed), parts = List<Keys>(), expected = List<(Int, List<Int>)>()
  for part_sizes in sizes {
    var part = Keys()
    for crossings in part_sizes {
      code = random_code(crossings, edit rng)
      part.push(code)
      expected.push_unique((crossings, code.steps))
    }

    parts.push(part)
  }

  var found = List<(Int, List<Int>)>()
  for group in sorted_groups(parts) {
    for at in 0..group.size() {
      code = code_of(group.key(at), group.crossings) else panic("it's a code's key")
      found.push((group.crossings, code.steps))
    }
  }

  expect found == expected.sorted()
}

test "keys that share their first word are sorted by the rest" {
  expect sorted_set([7, 3, 7, 1, 2, 9, 7, 3, 7, 2], 2) == [2, 9, 7, 1, 7, 2, 7, 3]
}
