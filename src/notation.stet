// Reads a line that lists the crossings met along the string. These all give the same trefoil:
//
//   O1 U2 O3 U1 O2 U3      o1u2o3u1o2u3      [1, -2, 3, -1, 2, -3]
//
// A + or - straight after a label is that crossing's sign, as in `O1+ U1+` or `[7-, -7-]`. `[]` is
// the diagram with no crossings.
import ./diagram { Diagram, Passage, Sign, Visit, is_paired, joins, passages_of, signs_agree }
import ./lines { Progress }

// Why a line is refused. A column counts bytes from 1.
pub type Refusal =
  | not_a_step(column: Int)
  | label_too_large(column: Int)
  | no_steps
  | unpaired(crossing: u64, overs: Int, unders: Int)
  | partly_signed(with_sign: Int, without: Int)  // These count steps from 1.
  | signs_disagree(crossing: u64)
  | not_a_number

pub Refusal is Shown {
  fn text(self) -> Text {
    match self {
      :not_a_step(column) => "column {column}: expected a step such as O1, U1, 1 or -1"
      :label_too_large(column) => "column {column}: a crossing's label has to be below 2^64"
      :no_steps => "there are no steps; the diagram with no crossings is written []"
      :unpaired(crossing, overs, unders) =>
        "crossing {crossing} has to appear once over and once under, "
          + "but has {overs} over and {unders} under"
      :partly_signed(with_sign, without) => "either every step has a sign or none does, "
        + "but step {with_sign} has one and step {without} doesn't"
      :signs_disagree(crossing) =>
        "crossing {crossing} has to have the same sign at both of its steps, but has + and -"
      :not_a_number => "expected a register number"
    }
  }
}

// What a line means, or none if it's refused.
pub spec fn diagram_on(line: [u8]) -> [Passage]? {
  opaque
  visits = try visits_on(line)
  if is_paired(visits) and signs_agree(visits) { passages_of(visits) } else { none }
}

pub spec fn visits_on(line: [u8]) -> [Visit]? {
  (start, text) = (line.size - line.trim_start().size, line.trim_end())
  if text.get(start) == '[' and text.last() == ']' {
    return visits_from(text[..text.size - 1], start + 1)
  }

  visits = try visits_from(text, start)
  if visits.size > 0 { visits } else { none }
}

pub spec fn visits_from(text: [u8], at: Int) -> [Visit]? {
  decreases text.size - at

  if not 0 <= at < text.size { return [] }
  if text[at] is ' ' | ',' | '\t' { return visits_from(text, at + 1) }

  visit = try visit_at(text, at)
  [visit] + try visits_from(text, step_end(text, at))
}

pub spec fn visit_at(text: [u8], at: Int) -> Visit? {
  require 0 <= at < text.size

  (start, end) = (label_start(text, at), label_end(text, at))
  label = value_of_digits(text[start..end], 10)
  if end == start or not 0 <= label <= u64.max_value() { return none }

  Visit { crossing: u64(label), is_over: text[at] is not 'U' | 'u' | '-', sign: sign_at(text, end) }
}

pub spec fn sign_at(text: [u8], at: Int) -> Sign {
  if text.get(at) == '+' { :plus } else if text.get(at) == '-' { :minus } else { :unsigned }
}

pub spec fn label_start(text: [u8], at: Int) -> Int {
  require 0 <= at < text.size

  at + Int(text[at] is 'O' | 'o' | 'U' | 'u' | '+' | '-')
}

pub spec fn step_end(text: [u8], at: Int) -> Int {
  require 0 <= at < text.size

  label_end(text, at) + Int(sign_at(text, label_end(text, at)) != :unsigned)
}

pub spec fn label_end(text: [u8], at: Int) -> Int {
  require 0 <= at < text.size

  digits_end(text, label_start(text, at))
}

pub spec fn digits_end(text: [u8], at: Int) -> Int {
  require 0 <= at <= text.size
  decreases text.size - at
  claim at <= result <= text.size and (result == text.size or not '0' <= text[result] <= '9')
  claim every i in at..result { '0' <= text[i] <= '9' }

  if at < text.size and '0' <= text[at] <= '9' { digits_end(text, at + 1) } else { at }
}

pub fn read_numbers(text: [u8]) -> (List<Int>, Progress) {
  var numbers = List<Int>()
  progress = lines.each_line(text, line => numbers.push(read_number(line)))
  (numbers, progress)
}

fn read_number(line: [u8]) -> Int fails Refusal {
  line.trim().to_int() else fail Refusal.not_a_number
}

pub fn read_diagram(line: [u8]) -> Diagram fails Refusal {
  claim succeeds == (diagram_on(line) is not none)
  claim if succeeds { diagram_on(line) == result.passages }

  visits = read_visits(line)
  Diagram.of(visits) catch flaw {
    match flaw {
      diagram.Unpaired(step) => {
        crossing = visits[step.at].crossing
        overs = visits.count(visit => visit.crossing == crossing and visit.is_over)
        unders = visits.count(visit => visit.crossing == crossing and not visit.is_over)
        fail Refusal.unpaired(crossing, overs, unders)
      }
      diagram.PartlySigned(step) => {
        if visits[0].sign == :unsigned { fail Refusal.partly_signed(step.at + 1, 1) }
        fail Refusal.partly_signed(1, step.at + 1)
      }
      diagram.SignsDisagree(step) => fail Refusal.signs_disagree(visits[step.at].crossing)
    }
  }
}

fn read_visits(line: [u8]) -> List<Visit> fails Refusal {
  claim succeeds == (visits_on(line) is not none)
  claim if succeeds { visits_on(line) == result }

  var at = line.size - line.trim_start().size, text = line.trim_end()
  is_bracketed = text.get(at) == '[' and text.last() == ']'
  if is_bracketed {
    at += 1
    text = text[..text.size - 1]
  }

  var visits = List<Visit>()
  visits.reserve(text.size / 2)
  spec whole = visits_from(text, at)
  while at < text.size {
    invariant at >= 0
      and if visits_from(text, at) is some(rest) { whole == visits + rest } else { whole is none }

    if is_separator(text[at]) { at += 1 } else { visits.push(read_visit(text, edit at)) }
  }

  if visits.is_empty() and not is_bracketed { fail Refusal.no_steps }
  visits
}

fn is_separator(byte: u8) -> Bool { byte is ' ' | ',' | '\t' }

// Reads the step that begins at `at`, and moves `at` past it.
inline fn read_visit(text: [u8], edit at: Int) -> Visit fails Refusal {
  proved require 0 <= at < text.size
  claim succeeds == (visit_at(text, old at) is not none)
  claim if succeeds {
    visit_at(text, old at) == result and at == step_end(text, old at)
  }

  column = at + 1
  mark = text[at] | 0x20  // This makes a letter lower case.
  is_over = (mark != 'u') & (text[at] != '-')
  at += Int((mark == 'o') | (text[at] == '+') | (not is_over))

  start = at
  var crossing = u64(0)
  while at < text.size and text[at].is_digit() {
    invariant start <= at <= digits_end(text, start)
    invariant at - start > 19
      or (crossing == value_of_digits(text[start..at], 10) and crossing < Int(10).power(at - start))

    crossing = crossing *% 10 +% u64(text[at] - '0')
    at += 1
  }

  if at == start { fail Refusal.not_a_step(column) }

  // Only a label this long can have wrapped.
  if at - start > 19 {
    crossing = text[start..at].to_u64() else fail Refusal.label_too_large(column)
  }

  // A branch on which sign it is would be unpredictable.
  next = text.get(at) else ' '
  (is_plus, is_minus) = (next == '+', next == '-')
  at += Int(is_plus | is_minus)
  Visit { crossing, is_over, sign: Sign.all[Int(is_plus) + 2 * Int(is_minus)] }
}
