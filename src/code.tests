import random
import ./model
import ./notation

type Crossings = Int where 0 <= it <= 24
type Few = Int where 1 <= it <= 5

fn standard_text(line: Str) -> Text {
  var output = List<u8>()
  Code.of(notation.read_diagram(line)).write(edit output)
  output.into_text_lossy()
}

fn expect_as_model(steps: [model.Step]) {
  expect standard_text(model.text_of(steps)) == model.text_of(model.standard(steps))
}

test "codes worked by hand" {
  expect standard_text("[]") == "[]"
  expect standard_text("U9 O9") == "O1 U1"
  expect standard_text("U5 O8 U2 O5 U8 O2") == "O1 U2 O3 U1 O2 U3"
  expect standard_text("1 -2 3 -4 2 -1 4 -3") == "O1 U2 O3 U1 O4 U3 O2 U4"
}

test "every tracing of up to four crossings gets the model's code" {
  for steps in model.all_tracings(each(0..=4)) { expect_as_model(steps) }
}

test "a larger diagram gets the model's code" (crossings: Crossings, seed: u16) {
  var rng = random.new(seed)
  expect_as_model(model.random_diagram(crossings, edit rng))
}

// Random diagrams are decided in a few steps. These have tracings that tie for long, or to the end.
test "a symmetric or nearly symmetric diagram gets the model's code" (
  crossings: Few,
  copies: Few,
  has_flaw: Bool,
  seed: u16,
) {
  var rng = random.new(seed)
  expect_as_model(model.symmetric_diagram(crossings, copies, has_flaw, edit rng))
}

test "the start, the direction and the labels don't matter" (crossings: u8, seed: u16) {
  var rng = random.new(seed)
  steps = model.random_of_either_kind(crossings, edit rng)
  expect standard_text(model.text_of(model.retraced(steps, edit rng)))
    == standard_text(model.text_of(steps))
}

fn expect_signed_as_model(steps: [model.Step]) {
  text = standard_text(model.text_of(steps))
  expect text == model.text_of(model.standard(steps))
  expect text.replace("+", "").replace("-", "")
    == standard_text(model.text_of(model.without_signs(steps)))
}

test "every tracing of up to three crossings gets the model's code, with every choice of signs" {
  crossings = each(1..=3)
  for steps in model.all_tracings(crossings) {
    for minuses in 0..1 << crossings {
      expect_signed_as_model(model.with_signs(steps, u64(minuses)))
    }
  }
}

// With only a few minuses, the signs of the tracings that tie agree for long too.
test "signs choose among a symmetric diagram's tracings, and never change its steps" (
  crossings: Few,
  copies: Few,
  has_flaw: Bool,
  seed: u16,
) {
  var rng = random.new(seed)
  steps = model.symmetric_diagram(crossings, copies, has_flaw, edit rng)
  for minuses in [0, rng.next() & rng.next() & rng.next(), rng.next()] {
    expect_signed_as_model(model.with_signs(steps, minuses))
  }
}
