// The spec's words, done slowly and plainly, and diagrams to try. Nothing here calls the program.
import random

// A sign is 1 for a plus, -1 for a minus, or 0 if there's none.
pub data Step { is_under: Bool, label: Int, sign: Int = 0 }

pub fn text_of(steps: [Step]) -> Text {
  if steps.is_empty() { return "[]" }
  steps.map(step => "{if step.is_under { "U" } else { "O" }}{step.label}{sign_of(step)}").join(" ")
}

pub fn sign_of(step: Step) -> Str { ["-", "", "+"][step.sign + 1] }

// By crossings, then unsigned before signed, then alphabetically with signs ignored, and then by
// signs, with a plus before a minus.
pub fn order_of(steps: [Step]) -> (Int, Bool, List<(Bool, Int)>, List<Int>) {
  (
    steps.size,
    steps.any(step => step.sign != 0),
    steps.map(step => (step.is_under, step.label)),
    steps.map(step => -step.sign),
  )
}

// Tries every starting point and direction, renumbers, and keeps the first.
pub fn standard(steps: [Step]) -> List<Step> {
  var first = renumbered(steps)
  for start in 0..steps.size {
    for is_backward in [false, true] {
      candidate = renumbered(traced(steps, start, is_backward))
      if order_of(candidate) < order_of(first) { first = candidate }
    }
  }

  first
}

// For steps 1, 3, 5 and so on, the position of the other step at that crossing, with a minus if it
// goes over. It's only a DT code if those positions are all even. A signed diagram's is followed by
// a tab, and the sign of each entry's crossing.
pub fn dt_text_of(steps: [Step]) -> Text {
  var entries = List<Text>(), signs = ""
  for own in 1..=steps.size by 2 {
    for other in 1..=steps.size {
      if other == own or steps[other - 1].label != steps[own - 1].label { continue }
      if other % 2 == 1 { return "no DT code" }
      entries.push("{if steps[other - 1].is_under { "" } else { "-" }}{other}")
      signs.add(sign_of(steps[other - 1]))
    }
  }

  "[{entries.join(", ")}]" + if signs.is_empty() { "" } else { "\t{signs}" }
}

pub fn mirrored(steps: [Step]) -> List<Step> {
  steps.map(step => Step { ..step, is_under: not step.is_under, sign: -step.sign })
}

pub fn without_signs(steps: [Step]) -> List<Step> { steps.map(step => Step { ..step, sign: 0 }) }

// Gives a minus to each crossing that has a bit in `minuses`, in the order that they're met.
pub fn with_signs(steps: [Step], minuses: u64) -> List<Step> {
  var met = Map<Int, Int>()
  steps.map(step => {
    place = met.get_or_insert(step.label, met.size)
    Step { ..step, sign: if (minuses >> (place % 64)) & 1 == 1 { -1 } else { 1 } }
  })
}

fn traced(steps: [Step], start: Int, is_backward: Bool) -> List<Step> {
  rotated = steps[start..].list() + steps[..start].list()
  if is_backward { rotated.reversed() } else { rotated }
}

fn renumbered(steps: [Step]) -> List<Step> {
  var numbers = Map<Int, Int>()
  steps.map(step => Step { ..step, label: numbers.get_or_insert(step.label, numbers.size + 1) })
}

pub fn random_diagram(crossings: Size, edit rng: random.Rng) -> List<Step> {
  var steps = List.filled_by(2 * crossings, i => Step { is_under: i % 2 == 1, label: 1 + i / 2 })
  rng.shuffle(edit steps)
  steps
}

pub fn random_of_either_kind(crossings: Size, edit rng: random.Rng) -> List<Step> {
  steps = random_diagram(crossings, edit rng)
  if rng.chance(0.5) { with_signs(steps, rng.next()) } else { steps }
}

// Each crossing has an odd step and an even one, which is rare in a large random diagram.
pub fn random_with_dt_code(crossings: Size, edit rng: random.Rng) -> List<Step> {
  odds = List.filled_by(crossings, i => Step { is_under: rng.chance(0.5), label: 1 + i })
  var evens = mirrored(odds)
  rng.shuffle(edit evens)
  List.filled_by(2 * crossings, i => if i % 2 == 0 { odds[i / 2] } else { evens[i / 2] })
}

// A pattern that's repeated around the string. A flaw spoils the symmetry at just one place.
pub fn symmetric_diagram(
  crossings: Size,
  copies: Size,
  has_flaw: Bool,
  edit rng: random.Rng,
) -> List<Step> {
  var steps = List<Step>()
  pattern = random_diagram(crossings, edit rng)
  reach = rng.below(copies)
  for turn in 0..copies {
    for step in pattern {
      owner = if step.is_under { (turn + reach) % copies } else { turn }
      steps.push(Step { ..step, label: owner * crossings + step.label })
    }
  }

  if has_flaw { steps.swap(0, 1) }
  retraced(steps, edit rng)
}

// The same diagram from a random start, in a random direction, and with other labels.
pub fn retraced(steps: [Step], edit rng: random.Rng) -> List<Step> {
  spacing = if rng.chance(0.5) { 1 } else { 1_000_003 }
  var labels = List.filled_by(steps.size / 2, i => i * spacing)
  rng.shuffle(edit labels)
  tracing = traced(steps, rng.below(steps.size + 1), rng.chance(0.5))
  renumbered(tracing).map(step => Step { ..step, label: labels[step.label - 1] })
}

// Every tracing of every diagram with this many crossings.
pub fn all_tracings(crossings: Size) -> List<List<Step>> {
  if crossings == 0 { return [[]] }
  var tracings = List<List<Step>>()
  for shorter in all_tracings(crossings - 1) {
    for at in 0..=shorter.size {
      for is_under in [false, true] {
        var longer = copy shorter
        longer.insert(at, Step { is_under, label: crossings })
        longer.push(Step { is_under: not is_under, label: crossings })
        tracings.push(longer)
      }
    }
  }

  tracings
}
