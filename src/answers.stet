// All the wording of answers. A register knows diagrams and not knots, so nothing here may call a
// knot new.
import ./code { Code }
import ./keys { Keys }
import ./register { Register }

// A line for each question, and how many of them were about something that isn't registered.
pub type Answers { pub readonly text: List<u8> = [], pub readonly missing: Size = 0 }

pub fn Answers.new() -> Answers { Answers {} }

// The numbers of diagrams that have just been added.
pub fn Answers.numbers_of(added: Keys, contents: Register) -> Answers {
  var answers = Answers()
  added.each_key((crossings, key) => {
    number = contents.number_of_key(crossings, key) else panic("an added diagram has a number")
    answers.add_number(number)
  })

  answers
}

pub fn Answers.add_code(edit self, code: Code) {
  code.write(edit @text)
  @text.push('\n')
}

pub fn Answers.add_number(edit self, number: Int?) {
  found = number else return @add_missing()
  @text.extend_number(found, 10)
  @text.push('\n')
}

fn Answers.add_missing(edit self) {
  @text.extend("not registered\n")
  @missing += 1
}

pub fn missing_summary(count: Int) -> Text {
  "{count.with_noun("diagram", "diagrams")} not registered; "
    + "the same knot may be there as another diagram"
}

pub fn addition_summary(old_size: Size, size: Size) -> Text {
  "{(size - old_size).with_noun("diagram", "diagrams")} added, {size} in the register"
}
