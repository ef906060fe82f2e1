import random
import ./code { Code }
import ./keys { Keys }
import ./model
import ./notation

type Crossings = Int where 0 <= it <= 40

fn number_text(number: Size) -> Text {
  var output = Output {}
  output.add_number(number)
  output.text().utf8_lossy()
}

test "a number is written in decimal" (number: u32) {
  for shift in 0..32 { expect number_text(number >> shift) == "{number >> shift}" }
}

test "every half of eight digits, and every length, is written in decimal" {
  for half in 0..10_000 { expect number_text(10_001 * half) == "{10_001 * half}" }
  for power in 0..16 {
    for number in [Int(10).pow(power) - 1, Int(10).pow(power)] {
      expect number_text(number) == "{number}"
    }
  }
}

fn random_key(crossings: Size, edit rng: random.Rng) -> List<Row> {
  var made = Keys()
  made.push(
    Code.of(notation.read_diagram(model.text_of(model.random_diagram(crossings, edit rng))))
  )
  made.key(0).list()
}

test "codes are written as the plain version writes them" (sizes: List<Crossings>, seed: u16) {
  var rng = random.new(seed), fast = Output {}, plain = Output {}
  for crossings in sizes {
    key = random_key(crossings, edit rng)
    expect fast.add_code(key, Kind { crossings }) and plain.add_plainly(key, Kind { crossings })
  }

  expect fast.text() == plain.text()
}

test "a key with a flipped bit is taken or refused as the plain version does it" {
  crossings = each(1..=small.max_crossings)
  var rng = random.new(crossings)
  key = random_key(crossings, edit rng)
  for at in 0..keys.layout_for(crossings).key_bits() {
    var flipped = copy key, fast = Output {}, plain = Output {}
    flipped[0][at / 64] ^= u64(1) << (63 - at % 64)
    expect fast.add_code(flipped, Kind { crossings })
      == plain.add_plainly(flipped, Kind { crossings })
    expect fast.text() == plain.text()
  }
}
