// All the wording of answers. A register knows diagrams and not knots, so nothing here may call a
// knot new.
import ./dt { DtCode }
import ./keys { Keys }
import ./output { Output }
import ./catalog { Catalog, Damaged }
import ./scanner { Reading }
import ./variants { Variants }

// A line for each question.
pub type Answers {
  output: Output,
  repeats: List<Repeat> = [],
  pub readonly misses: Misses = Misses {},
}

// How many lines couldn't give what was asked for, for each reason.
pub data Misses { not_registered: Size = 0, not_in_use: Size = 0, no_dt_code: Size = 0 }

pub fn Misses.add(edit self, more: Misses) {
  @not_registered += more.not_registered
  @not_in_use += more.not_in_use
  @no_dt_code += more.no_dt_code
}

// A long line that's in the output once, and is printed again at `at`.
data Repeat { at: Size, from: Size, to: Size }

// Passes on the text in pieces.
pub fn Answers.write<E>(self, add: fn([u8]) fails E) {
  text = @output.text()
  var done = 0
  for repeat in @repeats {
    add(text[done..repeat.at])
    add(text[repeat.from..repeat.to])
    done = repeat.at
  }

  add(text[done..])
}

const not_registered = "not registered"

// Takes 0 for a diagram that isn't registered.
pub simd fn Answers.of_numbers(numbers: [Size]) -> Answers {
  var answers = Answers { output: Output.with_room(12 * numbers.size) }
  for number in numbers {
    answers.add_number(number)
    answers.output.add("\n")
  }

  answers
}

pub simd fn Answers.of_variants(found: Variants) -> Answers {
  var answers = Answers { output: Output.with_room(9 * found.numbers.size) }, starts = List<Size>()
  for listed in found.questions {
    at = answers.output.text().size
    starts.push(at)
    match listed {
      :own(from, to) => answers.add_list(found.numbers[from..to])
      :same_as(first) =>
        answers.repeats.push(Repeat { at, from: starts[first], to: starts[first + 1] })
    }
  }

  answers
}

inline fn Answers.add_list(edit self, numbers: [Size]) {
  if numbers.is_empty() { @add_number(0) }
  for at, number in numbers {
    if at > 0 { @output.add(" ") }
    @output.add_number(number)
  }

  @output.add("\n")
}

pub simd fn Answers.of_codes(asked: Keys) -> Answers {
  var output = Output.with_room(code_bytes(asked))
  for at in 0..asked.size() {
    if not output.add_code(asked.key(at), asked.kind(at)) { panic("it's a code's key") }
    output.add("\n")
  }

  Answers { output }
}

// An unsigned code has no handedness, so having the same one doesn't make a knot its own mirror
// image.
pub simd fn Answers.of_mirrors(images: Reading, numbers: [Size]) -> Answers {
  var answers = Answers { output: Output.with_room(code_bytes(images.keys) + 16 * numbers.size) }
  for at, number in numbers {
    answers.add_number(number)
    answers.output.add("\t")
    if not answers.output.add_code(images.keys.key(at), images.keys.kind(at)) {
      panic("it's a code's key")
    }

    if images.is_same_code[at] { answers.output.add("\tsame code") }
    answers.output.add("\n")
  }

  answers
}

// `found` has the key for each of the numbers that's in use.
pub simd fn Answers.of_diagrams(numbers: [Int], catalog: Catalog, found: Keys) -> Answers
    fails Damaged {
  shown(numbers, catalog, found, (edit answers, at) => {
    if not answers.output.add_code(found.key(at), found.kind(at)) { fail Damaged {} }
  })
}

// Takes the same as `of_diagrams`.
pub simd fn Answers.of_dt_codes(numbers: [Int], catalog: Catalog, found: Keys) -> Answers
    fails Damaged {
  shown(numbers, catalog, found, (edit answers, at) => {
    code = keys.code_of_rows(found.key(at), found.kind(at)) else fail Damaged {}
    if DtCode.of(code) is some(dt_code) {
      dt_code.write(edit answers.output)
    } else {
      answers.output.add("no DT code")
      answers.misses.no_dt_code += 1
    }
  })
}

// Gives each number a line. For one that's in use, `add_diagram` gets its key's place in `found`.
inline fn shown(
  numbers: [Int],
  catalog: Catalog,
  found: Keys,
  add_diagram: fn(edit Answers, Size) fails Damaged,
) -> Answers {
  var answers = Answers { output: Output.with_room(code_bytes(found)) }, at = 0
  for number in numbers {
    if catalog.is_in_use(number) {
      add_diagram(edit answers, at)
      at += 1
    } else {
      answers.output.add(not_registered)
      answers.misses.not_in_use += 1
    }

    answers.output.add("\n")
  }

  answers
}

// About how much room the codes take.
fn code_bytes(codes: Keys) -> Size {
  var halves = 0
  for at in 0..codes.size() {
    halves += codes.kind(at).crossings * if codes.kind(at).is_signed { 19 } else { 15 }
  }

  halves / 2
}

inline fn Answers.add_number(edit self, number: Size) {
  if number == 0 {
    @output.add(not_registered)
    @misses.not_registered += 1
  } else {
    @output.add_number(number)
  }
}

pub fn addition_summary(old_size: Size, size: Size) -> Text {
  "{diagrams(size - old_size)} added, {size.with_commas()} in the register"
}

// A message for each reason that came up. `size` is how many diagrams the register has.
pub fn Misses.summaries(self, size: Size) -> List<Text> {
  var summaries = List<Text>()
  if @not_registered > 0 {
    summaries.push(
      "{diagrams(@not_registered)} not registered; the same knot may be there as another diagram"
    )
  }

  if @not_in_use > 0 {
    summaries.push(
      "{@not_in_use.with_noun("number", "numbers")} not in use; the register has {diagrams(size)}"
    )
  }

  if @no_dt_code > 0 {
    summaries.push(
      "{diagrams(@no_dt_code)} with no DT code; "
        + "that needs one odd step and one even step at every crossing"
    )
  }

  summaries
}

fn diagrams(count: Int) -> Text { count.with_noun("diagram", "diagrams") }
