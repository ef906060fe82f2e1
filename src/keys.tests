import random
import ./model
import ./notation

fn random_code(crossings: Size, edit rng: random.Rng) -> Code {
  Code.of(notation.read_diagram(model.text_of(model.random_diagram(crossings, edit rng))))
}

test "the trefoil's key is five steps of three bits" {
  trefoil = Code.of(notation.read_diagram("O1 U2 O3 U1 O2 U3"))
  expect key_of(trefoil) == [u64(0b000_100_010_011_001) << 49]
}

test "a key gives back its code, with the last step restored" (crossings: u8, seed: u16) {
  var rng = random.new(seed)
  code = random_code(crossings, edit rng)
  expect code_of(key_of(code), crossings)?.steps == code.steps
}

test "a key with a repeated or impossible step is no code" {
  expect code_of([u64(0b000_100_010_011_011) << 49], 3) is none
  expect code_of([u64(0b000_100_010_011_110) << 49], 3) is none
  expect code_of([u64(1) << 63], 0) is none
}
