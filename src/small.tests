import random
import ./code { Code }
import ./keys
import ./model
import ./notation

type Few = Int where 1 <= it <= 5

fn small_diagram(steps: [model.Step]) -> Diagram {
  passages = notation.read_diagram(model.text_of(steps)).passages
  Diagram.of(
    steps.size / 2,
    lanes_of(k => u8(passages.get(k)?.partner else 200)),
    lanes_of(k => if passages.get(k)?.is_over == true { 0 } else { under }),
  )
}

fn plain_key(steps: [model.Step]) -> Row {
  words = keys.key_of(Code.of(notation.read_diagram(model.text_of(steps))))
  row_of(k => words.get(k) else 0)
}

fn expect_as_plain(steps: [model.Step]) {
  tracing = small_diagram(steps).first_tracing()
  image = small_diagram(steps).mirrored().first_tracing()
  expect tracing.key() == plain_key(steps)
  expect image.key() == plain_key(model.mirrored(steps))
  expect image.has_same_code(tracing) == (image.key() == tracing.key())
}

test "every tracing of up to four crossings gets the plain version's key" {
  for steps in model.all_tracings(each(1..=4)) { expect_as_plain(steps) }
}

test "a larger diagram gets the plain version's key" (crossings: Crossings, seed: u16) {
  var rng = random.new(seed)
  expect_as_plain(model.random_diagram(crossings, edit rng))
}

test "a symmetric or nearly symmetric diagram gets the plain version's key" (
  crossings: Few,
  copies: Few,
  has_flaw: Bool,
  seed: u16,
) {
  var rng = random.new(seed)
  expect_as_plain(model.symmetric_diagram(crossings, copies, has_flaw, edit rng))
}

test "a run of overs may have any length, and go around the end" {
  length = each(1..=max_crossings)
  var rng = random.new(length)
  rest = model.random_diagram(max_crossings, edit rng)
    .filter(step => step.is_under or step.label > length)
  run = List.filled_by(length, i => model.Step { is_under: false, label: i + 1 })
  for _ in 0..8 { expect_as_plain(model.retraced(run + rest, edit rng)) }
}
