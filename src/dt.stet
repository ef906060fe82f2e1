// A code's Dowker-Thistlethwaite (DT) code: for steps 1, 3, 5 and so on, the position of the other
// step at that crossing, with a minus if the step there goes over. Positions count from 1, so the
// odd steps are at a list's even indexes.
import ./code { Code }
import ./output { Output }

// It has no place for the crossings' signs.
pub type DtCode { entries: List<Int> }

// Returns none if two odd steps share a crossing, which can't happen in the plane. Two even steps
// then share one too, and the entries would say nothing of it.
pub fn DtCode.of(code: Code) -> DtCode? {
  var positions = List.filled(code.steps.size, 0)
  for at, step in code.steps { positions[step] = at + 1 }

  crossings = code.crossings()
  var entries = List.filled(crossings, 0)
  for at in 0..crossings {
    step = code.steps[2 * at]
    is_under = step >= crossings
    other = positions[if is_under { step - crossings } else { step + crossings }]
    if other % 2 == 1 { return none }
    entries[at] = if is_under { -other } else { other }
  }

  DtCode { entries }
}

// Appends the DT code as text, such as [4, -2].
pub fn DtCode.write(self, edit output: Output) {
  output.add("[")
  for at, entry in @entries {
    if at > 0 { output.add(", ") }
    if entry < 0 { output.add("-") }
    output.add_number(entry.abs())
  }

  output.add("]")
}
