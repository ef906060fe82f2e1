import random
import ./model
import ./notation

type Crossings = Int where 0 <= it <= 60

fn dt_text(line: Str) -> Text? {
  var output = Output.with_room(0)
  (try DtCode.of(Code.of(notation.read_diagram(line)))).write(edit output)
  output.text().utf8_lossy()
}

test "DT codes worked by hand" {
  expect dt_text("[]") == "[]"
  expect dt_text("U7 O7") == "[2]"
  expect dt_text("O1 O2 U2 U1") == "[4, -2]"
  expect dt_text("O1 U2 O3 U1 O2 U3") == "[4, 6, 2]"
  expect dt_text("O1- U2- O3- U1- O2- U3-") == "[4, 6, 2]\t---"
}

test "a diagram that meets a crossing at two odd steps has no DT code" {
  expect dt_text("O1 O2 U1 U2") is none

  // These two would both be [5, 7, -1, -3].
  expect dt_text("O1 O2 O3 O4 U1 U2 U3 U4") is none
  expect dt_text("O1 O2 O3 O4 U1 U4 U3 U2") is none
}

// Each diagram with no signs, and with every choice of them.
fn all_signings(crossings: Size) -> List<List<model.Step>> {
  model.all_tracings(crossings).flat_map(steps => {
    [steps].list()
      + List.filled_by(1 << crossings, minuses => model.with_signs(steps, u64(minuses)))
  })
}

test "every diagram of up to four crossings gets the model's line, and no other diagram's" {
  var owners = Map<Text, Text>()
  for steps in all_signings(each(0..=4)) {
    standard = model.standard(steps)
    found = dt_text(model.text_of(steps))
    expect (found else "no DT code") == model.dt_text_of(standard)
    if found is some(text) {
      expect owners.get_or_insert(text, model.text_of(standard)) == model.text_of(standard)
    }
  }
}

test "a larger diagram gets the model's DT code, with any signs" (crossings: Crossings, seed: u16) {
  var rng = random.new(seed)
  steps = model.random_with_dt_code(crossings, edit rng)
  for asked in [steps, model.with_signs(steps, rng.next())] {
    expect dt_text(model.text_of(asked)) == model.dt_text_of(model.standard(asked))
  }
}
