// Prints what a search might: closures of random braids, each with 20 choices of over and under.
//
//   search SEED COUNT [TRACING_SEED [SIGNED]]
//
// The seed chooses the diagrams. Another tracing seed writes the same ones in other ways. If SIGNED
// is 1, they have their signs.
import io
import random

const choices_per_braid = 20

data Step { label: Int, is_under: Bool, is_minus: Bool = false }

// Follows the closed braid once around, or returns none if it has more than one component. Letter
// `i` exchanges strands `i` and `i + 1`, with the left one going over.
fn closure(letters: [Int]) -> List<Step>? {
  var steps = List<Step>(), strand = 0
  loop {
    for label, letter in letters {
      if letter <= strand <= letter + 1 {
        steps.push(Step { label, is_under: strand != letter })
        strand = 2 * letter + 1 - strand
      }
    }

    if strand == 0 { break }
  }

  if steps.size == 2 * letters.size { steps } else { none }
}

fn random_knot(edit rng: random.Rng) -> List<Step> {
  crossings = 12 + rng.below(13)
  loop {
    strands = 3 + rng.below(4)
    letters = List.filled_by(crossings, _ => rng.below(strands - 1))
    uses_all = List.filled_by(strands - 1, i => i).all(i => letters.has(i))
    if uses_all and closure(letters) is some(steps) { return steps }
  }
}

fn torus_knot(edit rng: random.Rng) -> List<Step> {
  loop {
    strands = 2 + rng.below(4)
    crossings = (12 + rng.below(13)) / (strands - 1) * (strands - 1)
    if closure(List.filled_by(crossings, i => i % (strands - 1))) is some(steps) { return steps }
  }
}

fn write_traced(steps: [Step], is_signed: Bool, edit rng: random.Rng, edit text: List<u8>) {
  var labels = List.filled_by(steps.size / 2, i => i + 1)
  rng.shuffle(edit labels)
  start = rng.below(steps.size)
  stride = if rng.chance(0.5) { 1 } else { steps.size - 1 }
  for i in 0..steps.size {
    step = steps[(start + i * stride) % steps.size]
    text.push(if step.is_under { 'U' } else { 'O' })
    text.extend_number(labels[step.label], 10)
    if is_signed {
      text.push(if step.is_minus { '-' } else { '+' })
    }

    text.push(if i + 1 < steps.size { ' ' } else { '\n' })
  }
}

fn main() {
  numbers = Env.args().map(arg => arg.to_int() else panic("the arguments are numbers"))
  var rng = random.new(numbers[0]), tracing_rng = random.stream(numbers[0], numbers.get(2) else 1)
  var knot = List<Step>(), earlier = List<List<Step>>(), text = List<u8>()
  for line in 0..numbers[1] {
    if line % choices_per_braid == 0 { knot = random_knot(edit rng) }
    flips = rng.next()
    steps = if rng.chance(0.001) {
      torus_knot(edit rng)
    } else if rng.chance(0.02) and rng.choice(earlier) is some(repeat) {
      repeat
    } else {
      knot.map(step => {
        is_flipped = (flips >> step.label) & 1 == 1
        Step { ..step, is_under: step.is_under != is_flipped, is_minus: is_flipped }
      })
    }

    write_traced(steps, numbers.get(3) == 1, edit tracing_rng, edit text)
    if rng.chance(0.05) { earlier.push(steps) }
    if text.size > 1 << 16 { io.write_stdout(text.take()) }
  }

  io.write_stdout(text)
}
