// All the wording of answers. A register knows diagrams and not knots, so nothing here may call a
// knot new.
import ./code { Code }
import ./keys { Keys }
import ./register { Register }
import ./scanner { Reading }

// A line for each question, and how many of them were about something that isn't registered.
pub type Answers { pub readonly text: List<u8> = [], pub readonly missing: Size = 0 }

pub fn Answers.new() -> Answers { Answers {} }

pub fn Answers.numbers_of(asked: Keys, contents: Register) -> Answers {
  var answers = Answers()
  asked.each_key((crossings, key) => answers.add_number(contents.number_of_key(crossings, key)))
  answers
}

pub fn Answers.codes_of(asked: Keys) -> Answers {
  var answers = Answers()
  asked.each_key((crossings, key) => answers.add_code(code_of(key, crossings)))
  answers
}

fn code_of(key: [u64], crossings: Size) -> Code {
  keys.code_of(key, crossings) else panic("the key was made from a code")
}

pub fn Answers.add_code(edit self, code: Code) {
  code.write(edit @text)
  @text.push('\n')
}

pub fn Answers.add_number(edit self, number: Int?) {
  @write_number(number)
  @text.push('\n')
}

pub fn Answers.add_diagram(edit self, number: Int, contents: Register) {
  if contents.code_of(number) is some(code) { @add_code(code) } else { @add_number(none) }
}

// A code has no handedness, so having the same one doesn't make a knot its own mirror image.
pub fn Answers.mirrors_of(images: Reading, contents: Register) -> Answers {
  var answers = Answers(), at = 0
  images.keys.each_key((crossings, key) => {
    answers.write_number(contents.number_of_key(crossings, key))
    answers.text.push('\t')
    code_of(key, crossings).write(edit answers.text)
    if images.is_same_code[at] { answers.text.extend("\tsame code") }
    answers.text.push('\n')
    at += 1
  })

  answers
}

fn Answers.write_number(edit self, number: Int?) {
  if number is some(found) {
    @text.extend_number(found, 10)
  } else {
    @text.extend("not registered")
    @missing += 1
  }
}

pub fn missing_summary(count: Int) -> Text {
  "{count.with_noun("diagram", "diagrams")} not registered; "
    + "the same knot may be there as another diagram"
}

pub fn addition_summary(old_size: Size, size: Size) -> Text {
  "{(size - old_size).with_noun("diagram", "diagrams")} added, {size.with_commas()} in the register"
}

pub fn unused_summary(count: Int, size: Size) -> Text {
  "{count.with_noun("number", "numbers")} not in use; "
    + "the register has {size.with_noun("diagram", "diagrams")}"
}
