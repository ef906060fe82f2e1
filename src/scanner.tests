import random
import ./model

fn plain_reading(text: [u8]) -> (Keys, Reading, Progress) {
  var keys = Keys(), images = Reading { keys: Keys(), is_same_code: [] }
  progress = lines.each_line(text, line => {
    diagram = notation.read_diagram(line)
    keys.push(Code.of(diagram))
    images.keys.push(Code.of(diagram.mirrored()))
    images.is_same_code.push(Code.of(diagram.mirrored()) == Code.of(diagram))
  })

  (keys, images, progress)
}

fn expect_as_plain(text: [u8]) {
  (keys, images, progress) = plain_reading(text)
  expect read_keys(text) == (keys, progress)
  expect read_images(text) == (images, progress)
}

fn small_count(text: [u8]) -> Int {
  (tokens, end) = tokens_of(text)
  var located = Located {}, batch = Batch(), at: Size = 0
  for i in 0..located.fill(tokens, edit at, end) { _ = located.push_if_paired(i, edit batch) }
  batch.size
}

test "the vector code takes the usual ways of writing a diagram, wherever they start" {
  line = each("O1 U2 O3 U1 O2 U3\n", "o99u7o0u99o07u00\r\n", " 10, -2, 3, -10, 2, -3")
  text = "{" ".repeat(each(0..70))}\n{line}"
  expect small_count(text) == 1
  expect_as_plain(text)
}

test "the plain code takes the rest" {
  line = each(
    "[]",
    "[1 -1]",
    "+1\t-1",
    "O100 U100",
    "O1 O33 U1 U33",
    "# O1 U1",
    "",
    "\rO1 U1",
    "O1+ U1+",
    "1--1-",
  )
  expect small_count(line) == 0
  expect_as_plain("O1 U1\n{line}\nU1 O2 O1 U2")
}

test "a line that's nearly right is refused" {
  line = each(
    "O1 U33",
    "O1 U1 O1",
    "O1 U1 O1 U1",
    "1-1",
    "O 1 U1",
    "O1 U1 U",
    "O1\rU1",
    ",",
    "1 --1",
    "O1+ U1",
    "1 -1-",
    "1- -1+",
  )
  text = "O1 U1 O2 U2\n".repeat(20) + line + "\nU1 O1\n"
  expect read_keys(text).1.refusal is not none
  expect_as_plain(text)
}

type Crossings = Int where 0 <= it <= 34

fn random_line(crossings: Size, edit rng: random.Rng) -> Text {
  (over, under_mark, separator) = [("O", "U", " "), ("o", "u", ""), ("", "-", ", ")][rng.below(3)]
  offset = [0, 0, 40, 90][rng.below(4)]
  steps = model.random_of_either_kind(crossings, edit rng).map(step => {
    "{if step.is_under { under_mark } else { over }}{step.label + offset}{model.sign_of(step)}"
  })

  steps.join(separator) + if rng.chance(0.2) { "\r\n" } else { "\n" }
}

test "a block is read as the plain version reads it, even with a byte changed" (
  sizes: List<Crossings>,
  seed: u16,
) {
  var rng = random.new(seed)
  var text = sizes.map(crossings => random_line(crossings, edit rng)).join("").into_bytes()
  expect_as_plain(text)
  if text.is_empty() { return }

  text[rng.below(text.size)] = rng.choice("0123456789OUou-+ ,\t\r\n#[]/:".bytes) else 0
  expect_as_plain(text)
}

test "any byte in any place is read as the plain version reads it" {
  var text = copy each("O1 u12,-1 12\r\n", "O1- u12+,-1-12+\n").bytes
  at = each(0..text.size)
  for byte in 0..256 {
    text[at] = u8(byte)
    expect_as_plain(text)
  }
}

// Both readers get a line that they accept, among comments and blanks, with any line endings.
test "whatever ends its lines, a text is refused or all of it is read" {
  pieces: List<Text> = ["#", " # note", "", " \t", "?"]
  var text = "", count = 0
  for _ in 0..3 {
    piece = each(pieces)
    text.add(piece + each("\n", "\r\n", "\r"))
    count += Int(piece == "?")
  }

  (keys, progress) = read_keys(text.replace("?", "O1 U1"))
  expect progress.refusal is not none or keys.size() == count
  (numbers, number_progress) = notation.read_numbers(text.replace("?", "7"))
  expect number_progress.refusal is not none or numbers.size == count

  has_lone_cr = text.replace("\r\n", "\n").contains("\r")
  expect has_lone_cr or (progress.refusal is none and number_progress.refusal is none)
}

test "a block may have a token for every byte" {
  expect_as_plain(each("\n", "x").repeat(1000) + "O1 U1")
}
