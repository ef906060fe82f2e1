import random
import ./model
import ./notation

fn random_code(crossings: Size, edit rng: random.Rng) -> Code {
  Code.of(notation.read_diagram(model.text_of(model.random_diagram(crossings, edit rng))))
}

test "the trefoil's key is five steps of three bits" {
  trefoil = Code.of(notation.read_diagram("O1 U2 O3 U1 O2 U3"))
  expect key_of(trefoil) == [u64(0b000_100_010_011_001) << 49]
}

test "a key gives back its code, with the last step restored" (crossings: u8, seed: u16) {
  var rng = random.new(seed)
  code = random_code(crossings, edit rng)
  expect code_of(key_of(code), Kind { crossings })?.steps == code.steps
}

test "a key with a repeated or impossible step is no code" {
  expect code_of([u64(0b000_100_010_011_011) << 49], Kind { crossings: 3 }) is none
  expect code_of([u64(0b000_100_010_011_110) << 49], Kind { crossings: 3 }) is none
  expect code_of([u64(1) << 63], Kind { crossings: 0 }) is none
}

fn signed(code: Code, signs: [Bool]) -> Code {
  Code.completed(code.steps[..code.steps.size - 1].list(), signs, code.crossings())
    else panic("they're a code's steps")
}

test "a signed trefoil's key has three more bits" {
  trefoil = signed(Code.of(notation.read_diagram("O1 U2 O3 U1 O2 U3")), [false, true, true])
  expect key_of(trefoil) == [u64(0b000_100_010_011_001_011) << 46]
  expect kind_of(trefoil).layout().key_bits() == 18
}

test "a signed key without its signs is the unsigned key" (more: u8, seed: u16) {
  var rng = random.new(seed), with_signs = Keys(), without = Keys()
  code = random_code(1 + Size(more), edit rng)
  with_signs.push(signed(code, List.filled(code.crossings(), true)))
  without.push(code)
  expect with_signs.without_signs() == without and without.without_signs() == without
}

test "a signed key gives back its signs, which take a bit each" (more: u8, seed: u16) {
  var rng = random.new(seed)
  crossings = 1 + Size(more)
  code = signed(random_code(crossings, edit rng), List.filled_by(crossings, _ => rng.chance(0.5)))
  expect code_of(key_of(code), kind_of(code)) == code

  unsigned = layout_for(crossings)
  expect kind_of(code).layout().key_bits() < unsigned.key_bits() + crossings + unsigned.width
}
