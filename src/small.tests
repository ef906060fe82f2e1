import random
import ./code { Code }
import ./keys
import ./model
import ./notation

type Few = Int where 1 <= it <= 5

fn Batch.push_steps(edit self, steps: [model.Step]) {
  passages = notation.read_diagram(model.text_of(steps)).passages
  @push(
    steps.size / 2,
    lanes_of(k => u8(passages.get(k)?.partner else 200)),
    lanes_of(k => if passages.get(k)?.is_over == true { 0 } else { under }),
  )
}

fn Batch.keys(self) -> List<Row> {
  var found = [rows.blank; batch_size]
  @write_keys(edit found)
  found[..@size].list()
}

fn plain_key(steps: [model.Step]) -> Row {
  words = keys.key_of(Code.of(notation.read_diagram(model.text_of(steps))))
  row_of(k => words.get(k) else 0)
}

fn expect_as_plain(diagrams: [List<model.Step>]) {
  for some_diagrams in diagrams.chunks(batch_size) {
    var batch = Batch()
    for steps in some_diagrams { batch.push_steps(steps) }
    expect batch.keys() == some_diagrams.map(steps => plain_key(steps))
    batch.mirror()
    expect batch.keys() == some_diagrams.map(steps => plain_key(model.mirrored(steps)))
  }
}

test "every tracing of up to four crossings gets the plain version's key" {
  expect_as_plain(model.all_tracings(each(1..=4)))
}

test "larger diagrams get the plain version's keys" (sizes: List<Crossings>, seed: u16) {
  var rng = random.new(seed)
  expect_as_plain(sizes.map(crossings => model.random_diagram(crossings, edit rng)))
}

test "a symmetric or nearly symmetric diagram gets the plain version's key" (
  crossings: Few,
  copies: Few,
  has_flaw: Bool,
  seed: u16,
) {
  var rng = random.new(seed)
  expect_as_plain([model.symmetric_diagram(crossings, copies, has_flaw, edit rng)])
}

test "a run of overs may have any length, and go around the end" {
  length = each(1..=max_crossings)
  var rng = random.new(length)
  rest = model.random_diagram(max_crossings, edit rng)
    .filter(step => step.is_under or step.label > length)
  run = List.filled_by(length, i => model.Step { is_under: false, label: i + 1 })
  expect_as_plain(List.filled_by(8, _ => model.retraced(run + rest, edit rng)))
}
