import file_details
import random
import system { FakeDisk }
import tasks
import ./answers { Answers }
import ./bits
import ./keys { Keys, Kind }
import ./loaded { Loaded, Purpose }
import ./model
import ./questions { Gathering }
import ./register { Register }
import ./rows
import ./scanner
import ./variants

with Fs, Disk, FileInfo, FileControl = FakeDisk.new()

// With so few crossings, the same diagram often comes twice.
type Crossings = Int where 0 <= it <= 5
type MaxSegments = Int where 2 <= it <= 5

fn keys_for(diagrams: [List<model.Step>]) -> Keys {
  scanner.read_keys(diagrams.map(steps => model.text_of(steps)).join("\n")).0
}

fn add_steps(diagrams: [List<model.Step>], max_segments: Size = usual_max_segments) -> List<Size> {
  var gathering = Gathering()
  gathering.add(keys_for(diagrams))
  var addition = add("r", gathering.sorted(), max_segments)
  addition.numbers.next(diagrams.size)
}

fn from_file(purpose: Purpose) -> Register { Register.of(Stored.open("r"), purpose) }

fn from_memory(purpose: Purpose) -> Register {
  Register.of(Stored.open("r"), purpose, expects_many: true)
}

fn numbers_of(diagrams: [List<model.Step>]) -> List<Size> {
  numbers = from_memory(:finding_numbers).numbers_of(keys_for(diagrams))
  expect from_file(:finding_numbers).numbers_of(keys_for(diagrams)) == numbers
  numbers
}

fn variants_of(diagrams: [List<model.Step>]) -> Text {
  asked = keys_for(diagrams)
  text = text_in(Answers.of_variants(from_memory(:finding_variants).variants_of(asked)))
  expect text_in(Answers.of_variants(from_file(:finding_variants).variants_of(asked))) == text
  text
}

fn text_in(answers: Answers) -> Text {
  var text = List<u8>()
  answers.write(piece => text.extend(piece))
  text.into_text_lossy()
}

fn text_of(numbers: [Int]) -> Text {
  register = from_memory(:finding_keys)
  found = register.keys_of(numbers)
  expect from_file(:finding_keys).keys_of(numbers) == found
  text_in(Answers.of_diagrams(numbers, register.catalog(), found))
}

// The model is a list of standard codes that only ever grows at its end.
type Listed { codes: List<List<model.Step>> = [] }

fn Listed.add(edit self, diagrams: [List<model.Step>]) {
  for steps in diagrams
      .map(steps => model.standard(steps))
      .sorted_by(steps => model.order_of(steps)) {
    @codes.push_unique(steps)
  }
}

fn Listed.numbers_of(self, diagrams: [List<model.Step>]) -> List<Size> {
  diagrams.map(steps => Size(1 + (@codes.find(model.standard(steps)) else -1)))
}

fn Listed.variants_of(self, diagrams: [List<model.Step>]) -> Text {
  var numbers = Map<Text, List<Text>>()
  for at, code in @codes {
    numbers.get_or_insert(unsigned_text(code), []).push("{at + 1}")
  }

  diagrams
    .map(steps => (numbers.get(unsigned_text(steps))?.join(" ") else "not registered") + "\n")
    .join("")
}

fn unsigned_text(steps: [model.Step]) -> Text {
  model.text_of(model.standard(model.without_signs(steps)))
}

fn expect_as_listed(adds: [List<List<model.Step>>], max_segments: Size, edit rng: random.Rng) {
  var listed = Listed {}
  for diagrams in adds {
    listed.add(diagrams)
    expect add_steps(diagrams, max_segments) == listed.numbers_of(diagrams)

    all = List.filled_by(listed.codes.size, at => at + 1)
    contents = Stored.open("r")
    expect contents.catalog.size == all.size and contents.catalog.segment_count() <= max_segments
    expect numbers_of(listed.codes.map(steps => model.retraced(steps, edit rng)))
        .map(number => Int(number))
      == all
    expect text_of(all) == listed.codes.map(steps => model.text_of(steps) + "\n").join("")

    other = model.random_of_either_kind(rng.below(7), edit rng)
    expect numbers_of([other]) == listed.numbers_of([other])
    expect variants_of(diagrams + [other]) == listed.variants_of(diagrams + [other])
  }
}

test "matches a plain list, after every add" (
  adds: List<List<Crossings>>,
  max_segments: MaxSegments,
  seed: u16,
) {
  set_time_limit(240s)
  var rng = random.new(seed)
  diagrams =
    adds.map(sizes => sizes.map(crossings => model.random_of_either_kind(crossings, edit rng)))
  expect_as_listed(diagrams, max_segments, edit rng)
}

test "large diagrams match a plain list too" {
  var rng = random.new(1)
  sizes: List<Size> = [24, 31, 32, 36, 37, 64, 70]
  first = sizes.map(crossings => model.random_diagram(crossings, edit rng))
  second = first.map(steps => model.mirrored(steps))
  expect_as_listed([first, second + first, [first[0]].list()], 2, edit rng)
}

// From 35 crossings on, the signs run into a second row, though the steps fit in one up to 37.
test "large signed diagrams match a plain list, beside the same ones without signs" {
  var rng = random.new(1)
  sizes: List<Size> = [31, 32, 34, 35, 36, 37, 64, 70]
  unsigned = sizes.map(crossings => model.random_diagram(crossings, edit rng))
  first = unsigned.map(steps => model.with_signs(steps, rng.next()))
  second = unsigned.map(steps => model.with_signs(steps, rng.next()))
  expect_as_listed([first, second + unsigned + first, [first[0]].list()], 2, edit rng)
}

test "each of hundreds of sizes keeps its place in the input" {
  kinks = List.filled_by(260, crossings => List.filled_by(2 * crossings, i => model.Step {
    is_under: i % 2 == 1,
    label: i / 2,
  }))

  numbers = List.filled_by(260, at => Size(at + 1))
  expect add_steps(kinks.reversed() + kinks[..6].list()) == numbers.reversed() + numbers[..6].list()
}

test "of all diagrams with four crossings, just those that were added are found" {
  tracings = model.all_tracings(4)
  var listed = Listed {}
  for start in 0..3 {
    batch = List.filled_by(80, i => tracings[21 * i + start])
    _ = add_steps(batch, each(2, 3))
    listed.add(batch)
  }

  expected = listed.numbers_of(tracings)
  expect listed.codes.size > 64 and expected.has(0)
  expect numbers_of(tracings) == expected
}

test "of all signed diagrams with three crossings, just those that were added are variants" {
  var rng = random.new(1), listed = Listed {}
  tracings = model.all_tracings(3)
  max_segments = each(2, 5)
  for _ in 0..4 {
    batch = List.filled_by(12, _ => model.with_signs(tracings[rng.below(40)], rng.next()))
      + [tracings[rng.below(40)]].list()
    _ = add_steps(batch, max_segments)
    listed.add(batch)
  }

  expected = listed.variants_of(tracings)
  expect expected.contains("not registered") and expected.lines().any(line => line.count(" ") > 3)
  expect variants_of(tracings) == expected
}

// The variants come from three adds, and one code's run on from one page into the next.
test "thousands of variants are listed in order, each time that they're asked for" {
  var rng = random.new(1), expected = List.filled(2, List<Size>())
  codes = List.filled_by(2, _ => model.random_diagram(13, edit rng))
  max_segments = each(2, 3)
  for (from, to) in [(0, 3000), (3000, 3100), (3100, 3200)] {
    batch = List.filled_by(2 * (to - from), i => model.with_signs(codes[i % 2], u64(from + i / 2)))
    for i, number in add_steps(batch, max_segments) { expected[i % 2].push(number) }
  }

  lines = expected.map(numbers => numbers.sorted().map(number => "{number}").join(" ") + "\n")
  asked = [codes[0], codes[0], [], codes[1], model.with_signs(codes[0], 5), codes[1]].list()
  expect variants_of(asked)
    == lines[0] + lines[0] + "not registered\n" + lines[1] + lines[0] + lines[1]

  register = from_file(:finding_variants)
  expect register.catalog().size == 6400
  expect register.variants_of(keys_for(asked)).numbers.size == 6400
}

test "a number that isn't in use has no diagram" {
  _ = add_steps([])
  expect text_of([1]) == "not registered\n"
  _ = add_steps([[]])
  expect text_of([1]) == "[]\n"
  expect text_of([each(Int.min_value(), -1, 0, 2, Int.max_value())]) == "not registered\n"
}

test "a power cut loses nothing that was added through a link to another folder" {
  io.make_folders("elsewhere")
  file_details.make_symlink("elsewhere/r", "r")
  io.sync_parent("r")

  // This is what's left by an add that was interrupted just after it made or replaced the file.
  io.save("elsewhere/r", catalog.file_of([], Numbering.of([])), durable: false)

  expect add_steps([[]]) == [1]
  Disk.restart(each(0..10))
  expect text_of([1]) == "[]\n"
}

// A failed sync leaves bytes that read back, but aren't on the disk.
test "after an add that the disk failed, the next one's numbers survive a power cut" {
  diagrams = List.filled_by(4, crossings => model.standard(model.all_tracings(crossings)[0]))
  _ = add_steps(diagrams[..1])
  Fs.failing_changes = [each(0..14)]
  _ = add_steps(diagrams[1..3]) catch io.Error(_) { [] }
  Fs.failing_changes = []

  asked = diagrams[..each(3, 4)]
  numbers = add_steps(asked)
  Disk.restart(each(0..10))
  expect numbers_of(asked) == numbers and numbers == List.filled_by(asked.size, at => Size(at + 1))
}

test "an add with nothing new still saves a register that was only just copied" {
  _ = add_steps([[]])
  io.save("r", io.read("r"), durable: false)
  expect add_steps([[]]) == [1]
  Disk.restart(each(0..10))
  expect text_of([1]) == "[]\n"
}

test "an add removes what an interrupted one left, even if that's longer than its own segment" {
  _ = add_steps([[]])
  var file = io.read("r")
  file[catalog.state_start] = State { ..Stored.open("r").head.state, is_adding: true }.encoded()
  io.save("r", file + List.filled(5000, u8(7)))

  _ = add_steps(model.all_tracings(each(0, 1)))
  expect Stored.open("r").last_add().stage is :finished
  expect Stored.open("r").head.last.end == io.read("r").size
}

// The other add found no register, but a crowd of adds made and filled one before its turn came.
test "an add that has to merge waits for one that's come to make the register" {
  diagrams = List.filled_by(3, crossings => model.all_tracings(crossings)[0])
  for at in 0..2 { _ = add_steps(diagrams[at..at + 1]) }
  simulate(only: [:slow], () => {
    (_, numbers) = tasks.all(() => create("r"), () => add_steps(diagrams, 2))
    expect numbers == [1, 2, 3]
  })

  expect numbers_of(diagrams) == [1, 2, 3]
}

test "a merge refuses a register that has one diagram under two numbers" {
  _ = add_steps([[]])
  var gathering = Gathering()
  gathering.add(keys_for([[]]))
  append("r", io.open_to_write("r"), Stored.open("r").head, gathering.sorted())
  before = io.read("r")
  expect add_steps([], 2) fails catalog.Damaged {}
  expect io.read("r") == before
}

// The index keeps ten bits of a hash, so it offers the registered leaf for some of these keys.
test "a key that differs only at its end never gets a registered one's number" {
  var rng = random.new(1), near = Keys()
  crossings = each(24, 50)
  diagram = model.random_diagram(crossings, edit rng)
  _ = add_steps([diagram])

  key = keys_for([diagram]).key(0).list()
  last_bits = keys.layout_for(crossings).key_bits() - 14
  for change in 0..1 << 14 {
    var other = copy key
    edit row = other[last_bits / 512]
    bits.set_field(
      edit row,
      last_bits % 512,
      14,
      bits.field(row, last_bits % 512, 14) ^ u64(change),
    )
    near.push_rows(Kind { crossings }, other)
  }

  file = Stored.open("r")
  numbers = Loaded.of(file, :finding_numbers).numbers_of(near)
  expect numbers[0] == 1 and numbers[1..].all(number => number == 0)
  expect from_file(:finding_numbers).numbers_of(near) == numbers

  just_first = [variants.Run { question: 0, first_rank: 0, size: 1 }].list()
  expect Loaded.of(file, :finding_variants).runs_of(near) == just_first
  expect variants.runs_in(file, near) == just_first
}

test "a key that isn't a code's is reported as damage, and not shown" {
  _ = add_steps([[]])
  file = Stored.open("r")
  var found = Keys()
  found.push_row(Kind { crossings: each(3, 32), is_signed: each(false, true) }, rows.blank)
  expect Answers.of_diagrams([1], file.catalog, found) fails catalog.Damaged {}
  expect Answers.of_dt_codes([1], file.catalog, found) fails catalog.Damaged {}
}
