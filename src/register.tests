import random
import ./model
import ./notation

// With so few crossings, the same diagram often comes twice.
type Crossings = Int where 0 <= it <= 5

fn code_for(steps: [model.Step]) -> Code { Code.of(notation.read_diagram(model.text_of(steps))) }

fn Register.add_steps(edit self, diagrams: [List<model.Step>]) {
  var packed = Keys()
  for steps in diagrams { packed.push(code_for(steps)) }
  @add([packed])
}

fn Register.text_of(self, number: Int) -> Text? {
  var output = List<u8>()
  (try @code_of(number)).write(edit output)
  output.into_text_lossy()
}

// The model is a list of standard codes that only ever grows at its end.
test "matches a plain list, after every add" (adds: List<List<Crossings>>, seed: u16) {
  var rng = random.new(seed), register = Register(), listed = List<List<model.Step>>()
  for sizes in adds {
    diagrams = sizes.map(crossings => model.random_diagram(crossings, edit rng))
    register.add_steps(diagrams)
    for steps in diagrams
        .map(steps => model.standard(steps))
        .sorted_by(steps => (steps.size, steps)) {
      listed.push_unique(steps)
    }

    expect register.size() == listed.size
    for index, steps in listed {
      expect register.number_of(code_for(model.retraced(steps, edit rng))) == index + 1
      expect register.text_of(index + 1) == model.text_of(steps)
    }

    other = model.random_diagram(rng.below(7), edit rng)
    expect register.number_of(code_for(other)) == listed.find(model.standard(other)).map(i => i + 1)
  }
}

test "of all diagrams with four crossings, just those that were added are found" {
  tracings = model.all_tracings(4)
  codes = tracings.map(steps => model.standard(steps))
  var register = Register(), listed = List<List<model.Step>>()
  for start in 0..3 {
    batch = List.filled_by(80, i => codes[21 * i + start])
    register.add_steps(batch)
    for steps in batch.sorted() { listed.push_unique(steps) }
  }

  expect listed.size > 64 and codes.any(steps => not listed.has(steps))
  for at, steps in tracings {
    expect register.number_of(code_for(steps)) == listed.find(codes[at]).map(index => index + 1)
  }
}

test "a number that isn't in use has no diagram" {
  var register = Register()
  expect register.code_of(1) is none
  register.add_steps([[]])
  expect register.text_of(1) == "[]"
  expect register.code_of(each(Int.min_value(), -1, 0, 2, Int.max_value())) is none
}
