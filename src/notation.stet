// Reads a line that lists the crossings met along the string. These all give the same trefoil:
//
//   O1 U2 O3 U1 O2 U3      o1u2o3u1o2u3      [1, -2, 3, -1, 2, -3]
//
// `[]` is the diagram with no crossings.
import ./diagram { Diagram, Visit }
import ./lines { Progress }

// Why a line is refused. A column counts bytes from 1.
pub type Refusal =
  | not_a_step(column: Int)
  | has_handedness(column: Int)
  | label_too_large(column: Int)
  | no_steps
  | unpaired(crossing: u64, overs: Int, unders: Int)
  | not_a_number

pub Refusal is Shown {
  fn text(self) -> Text {
    match self {
      :not_a_step(column) => "column {column}: expected a step such as O1, U1, 1 or -1"
      :has_handedness(column) =>
        "column {column}: a sign can't follow a step, as handedness isn't recorded"
      :label_too_large(column) => "column {column}: a crossing's label has to be below 2^64"
      :no_steps => "there are no steps; the diagram with no crossings is written []"
      :unpaired(crossing, overs, unders) =>
        "crossing {crossing} has to appear once over and once under, "
          + "but has {overs} over and {unders} under"
      :not_a_number => "expected a register number"
    }
  }
}

pub fn read_numbers(text: [u8]) -> (List<Int>, Progress) {
  var numbers = List<Int>()
  progress = lines.each_line(text, line => numbers.push(read_number(line)))
  (numbers, progress)
}

fn read_number(line: [u8]) -> Int fails Refusal {
  line.trim().to_int() else fail Refusal.not_a_number
}

pub fn read_diagram(line: [u8]) -> Diagram fails Refusal {
  visits = read_visits(line)
  Diagram.of(visits) catch unpaired {
    crossing = visits[unpaired.at].crossing
    overs = visits.count(visit => visit.crossing == crossing and visit.is_over)
    unders = visits.count(visit => visit.crossing == crossing and not visit.is_over)
    fail Refusal.unpaired(crossing, overs, unders)
  }
}

fn read_visits(line: [u8]) -> List<Visit> fails Refusal {
  var at = line.size - line.trim_start().size, text = line.trim_end()
  is_bracketed = text.get(at) == '[' and text.last() == ']'
  if is_bracketed {
    at += 1
    text = text[..text.size - 1]
  }

  var visits = List<Visit>()
  visits.reserve(text.size / 2)
  while at < text.size {
    if is_separator(text[at]) { at += 1 } else { visits.push(read_visit(text, edit at)) }
  }

  if visits.is_empty() and not is_bracketed { fail Refusal.no_steps }
  visits
}

fn is_separator(byte: u8) -> Bool { byte is ' ' | ',' | '\t' }

// Reads the step that begins at `at`, and moves `at` past it.
inline fn read_visit(text: [u8], edit at: Int) -> Visit fails Refusal {
  column = at + 1
  mark = text[at] | 0x20  // This makes a letter lower case.
  is_over = (mark != 'u') & (text[at] != '-')
  at += Int((mark == 'o') | (text[at] == '+') | (not is_over))

  start = at
  var crossing = u64(0)
  while at < text.size and text[at].is_digit() {
    crossing = crossing *% 10 +% u64(text[at] - '0')
    at += 1
  }

  if at == start { fail Refusal.not_a_step(column) }

  // Only a label this long can have wrapped.
  if at - start > 19 {
    crossing = text[start..at].to_u64() else fail Refusal.label_too_large(column)
  }

  // Otherwise O1-2 would be read as two steps.
  if text.get(at) is some('+' | '-') { fail Refusal.has_handedness(at + 1) }

  Visit { crossing, is_over }
}
