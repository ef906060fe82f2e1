// A code's Dowker-Thistlethwaite (DT) code: for steps 1, 3, 5 and so on, the position of the other
// step at that crossing, with a minus if the step there goes over. Positions count from 1, so the
// odd steps are at a list's even indexes.
import ./code { Code, crossing_of, is_code }
import ./output { Output }

// A signed code's has the sign of each entry's crossing, which is true for a minus.
pub type DtCode { pub readonly entries: List<Int>, pub readonly signs: List<Bool> }

// Returns none if two odd steps share a crossing, which can't happen in the plane. Two even steps
// then share one too, and the entries would say nothing of it.
pub fn DtCode.of(code: Code) -> DtCode? {
  claim (result is not none) == are_odd_steps_apart(code.steps)
  claim if result is some(found) {
    is_dt_code(found.entries, code.steps) and are_entry_signs(found.signs, code)
  }

  var positions = List.filled(code.steps.size, 0)
  for at, step in code.steps { positions[step] = at + 1 }

  // A code has every step, so each has its position.
  proof pigeonhole_in_range(code.steps, step => step, 0, code.steps.size)
  prove every step in 0..positions.size {
    1 <= positions[step] <= positions.size and code.steps[positions[step] - 1] == step
  }

  crossings = code.crossings()
  var entries = List.filled(crossings, 0)
  for at in 0..crossings {
    // The odd steps so far have their entries.
    invariant every k in 0..at { is_entry(entries[k], code.steps, 2 * k) }

    step = code.steps[2 * at]
    is_under = step >= crossings
    other = positions[if is_under { step - crossings } else { step + crossings }]
    if other % 2 == 1 { return none }
    entries[at] = if is_under { -other } else { other }
  }

  signs =
    List.filled_by(code.signs.size, at => code.signs[crossing_of(code.steps[2 * at], crossings)])
  DtCode { entries, signs }
}

// Appends the DT code as text, such as [4, -2]. Any signs follow a tab, as in +-.
pub fn DtCode.write(self, edit output: Output) {
  output.add("[")
  for at, entry in @entries {
    if at > 0 { output.add(", ") }
    if entry < 0 { output.add("-") }
    output.add_number(entry.abs())
  }

  output.add("]")
  if not @signs.is_empty() { output.add("\t") }
  for is_minus in @signs {
    output.add([if is_minus { '-' } else { '+' }])
  }
}

// The steps at these indexes are the over and the under of one crossing.
pub spec fn share_crossing(steps: [Int], a: Int, b: Int) -> Bool {
  0 <= a < steps.size and 0 <= b < steps.size and (steps[a] - steps[b]).abs() == steps.size / 2
}

pub spec fn goes_over(steps: [Int], at: Int) -> Bool {
  0 <= at < steps.size and steps[at] < steps.size / 2
}

pub spec fn are_odd_steps_apart(steps: [Int]) -> Bool {
  every a in 0..steps.size {
    every b in 0..steps.size {
      not (a % 2 == 0 and b % 2 == 0 and share_crossing(steps, a, b))
    }
  }
}

pub spec fn is_dt_code(entries: [Int], steps: [Int]) -> Bool {
  2 * entries.size == steps.size
    and every k in 0..entries.size { is_entry(entries[k], steps, 2 * k) }
}

spec fn is_entry(entry: Int, steps: [Int], at: Int) -> Bool {
  other = entry.abs() - 1
  other % 2 == 1 and share_crossing(steps, at, other) and (entry < 0) == goes_over(steps, other)
}

// Whether the crossing at this index has a minus, or none if the code is unsigned.
pub spec fn sign_at(code: Code, at: Int) -> Bool? {
  step = try code.steps.get(at)
  code.signs.get(if goes_over(code.steps, at) { step } else { step - code.crossings() })
}

pub spec fn are_entry_signs(signs: [Bool], code: Code) -> Bool {
  signs.size == code.signs.size and every k in 0..signs.size { sign_at(code, 2 * k) == signs[k] }
}

// A DT code never stands for two diagrams: it settles which steps share a crossing, and which go
// over.
pub proof fn dt_code_settles_diagram(entries: [Int], steps: [Int], others: [Int], a: Int, b: Int) {
  require is_code(steps), is_dt_code(entries, steps)
  require is_code(others), is_dt_code(entries, others)
  claim steps.size == others.size
  claim share_crossing(steps, a, b) == share_crossing(others, a, b)
  claim goes_over(steps, a) == goes_over(others, a)

  if 0 <= a < steps.size and a % 2 == 1 { even_step_has_entry(entries, steps, a) }
}

// With its signs, it also settles whether the diagram is signed, and the sign at every step.
pub proof fn dt_code_settles_signs(dt_code: DtCode, code: Code, other: Code, at: Int) {
  require is_dt_code(dt_code.entries, code.steps), are_entry_signs(dt_code.signs, code)
  require is_dt_code(dt_code.entries, other.steps), are_entry_signs(dt_code.signs, other)
  claim sign_at(code, at) == sign_at(other, at)

  if 0 <= at < code.steps.size and at % 2 == 1 {
    even_step_has_entry(dt_code.entries, code.steps, at)
  }
}

proof fn even_step_has_entry(entries: [Int], steps: [Int], at: Int) {
  require is_code(steps), is_dt_code(entries, steps), 0 <= at < steps.size, at % 2 == 1
  claim any entry in entries { entry.abs() == at + 1 }

  pigeonhole_in_range(entries, entry => entry.abs() / 2, 1, entries.size + 1)
  prove any entry in entries { entry.abs() / 2 == (at + 1) / 2 }
}
