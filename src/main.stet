// The command line: reads the input, prints the answers, and chooses the exit code.
import cli
import cores
import io
import system
import ./adding { Addition }
import ./answers { Answers, Misses, addition_summary }
import ./catalog { Damaged }
import ./interrupted { Withheld }
import ./lines { Input, Progress }
import ./loaded { Loaded, Purpose }
import ./notation
import ./old_format { NotARegister }
import ./questions { Gathering }
import ./register { Register, few_questions }
import ./scanner
import ./stats
import ./stored { Stored }

// Keeps a register of knot diagrams. Write one diagram on each line, as the crossings that are met
// along the string, over or under: O1 U2 O3 U1 O2 U3, or 1 -2 3 -1 2 -3. To give the crossings'
// signs, put + or - after every step: O1+ U1+. With no FILE or NUMBERS, they're read from standard
// input.
data Knots { command: Command }

type Command =
  | code(file: cli.FileOrDash?)                      // print each diagram's standard code
  | add(register: cli.File, file: cli.FileOrDash?)   // register each diagram, and print its number
  | find(register: cli.File, file: cli.FileOrDash?)  // print each diagram's number
  // print every number that each diagram has when signs are ignored
  | variants(register: cli.File, file: cli.FileOrDash?)
  | mirror(register: cli.File, file: cli.FileOrDash?)  // print each mirror image's number and code
  // rebuild the diagram with each number, or with --dt its DT code
  | show(register: cli.File, numbers: List<Int>, Show)
  | stats(register: cli.File)  // print how many diagrams there are, and the room they take

data Show {
  dt: Bool,  // print Dowker-Thistlethwaite codes, such as [4, 6, 2], and then any signs
}

Knots is cli.Cli { command as "COMMAND" }

const numbers_per_write = 16 << 10

const exit_missing = 1
const exit_refused = 2
const exit_file_trouble = 3

fn path_of(file: cli.FileOrDash?) -> Path? {
  if file is some(named) { named.path() } else { none }
}

// Prints the answers, and counts their misses.
fn print(edit misses: Misses, answers: Answers) {
  answers.write(piece => io.write_stdout(piece))
  misses.add(answers.misses)
}

fn answer_each<E: Copy>(
  take input: Input,
  answer: concurrent fn([u8]) -> (Answers, Progress) fails E,
) -> Misses {
  lines.fold(
    input,
    Misses {},
    text => answer(text),
    (edit misses, take answers) => print(edit misses, answers),
  )
}

// Answers each line, and returns the exit code. The whole register is checked before any answer,
// and before any trouble with the input is reported.
fn look_up(
  path: Path,
  purpose: Purpose,
  file: cli.FileOrDash?,
  answer: concurrent fn(Register, [u8]) -> (Answers, Progress) fails io.Error | Damaged | Withheld,
) -> u8 {
  // The input may come from an add, which prints nothing until the register has its diagrams.
  var input = lines.open_when_ready(path_of(file)) catch failure {
    _ = Register.open(path, purpose)
    fail failure
  }

  var register = Register.open(path, purpose, expects_many: input.is_long_file())
  var misses = Misses {}
  is_all = input.take_first(
    few_questions,
    text => answer(register, text),
    (take answers) => print(edit misses, answers),
  )

  if not is_all {
    register.load()
    misses.add(answer_each(input, text => answer(register, text)))
  }

  report_misses(misses, register)
}

fn print_codes(file: cli.FileOrDash?) -> u8 {
  _ = answer_each(lines.open(path_of(file)), text => {
    (asked, progress) = scanner.read_keys(text)
    (Answers.of_codes(asked), progress)
  })

  0
}

// Nothing is saved unless every line is accepted, and no number is printed until it's saved.
fn add(path: Path, file: cli.FileOrDash?) -> u8 {
  claim before io.write_stdout(_) { adding.add returned _ }

  gathered = lines.fold(
    lines.open(path_of(file)),
    Gathering(),
    text => scanner.read_keys(text),
    (edit all, take part) => all.add(part),
  )
  Addition { numbers, old_size, size } = adding.add(path, gathered.sorted())
  _ = cores.fold_stream(
    numbers,
    (edit source) => {
      next = source.next(numbers_per_write)
      if next.is_empty() { none } else { next }
    },
    :in_order,
    (),
    (take next) => Answers.of_numbers(next),
    (edit _state, take answers) => answers.write(piece => io.write_stdout(piece)),
  )

  report(0, addition_summary(old_size, size))
}

fn find(path: Path, file: cli.FileOrDash?) -> u8 {
  look_up(path, :finding_numbers, file, (register, text) => {
    (asked, progress) = scanner.read_keys(text)
    (Answers.of_numbers(register.numbers_of(asked)), progress)
  })
}

fn variants(path: Path, file: cli.FileOrDash?) -> u8 {
  look_up(path, :finding_variants, file, (register, text) => {
    (asked, progress) = scanner.read_keys(text)
    (Answers.of_variants(register.variants_of(asked)), progress)
  })
}

fn mirror(path: Path, file: cli.FileOrDash?) -> u8 {
  look_up(path, :finding_numbers, file, (register, text) => {
    (images, progress) = scanner.read_images(text)
    (Answers.of_mirrors(images, register.numbers_of(images.keys)), progress)
  })
}

fn diagrams_of(register: Register, numbers: [Int], options: Show) -> Answers {
  found = register.keys_of(numbers)
  if options.dt {
    Answers.of_dt_codes(numbers, register.catalog(), found)
  } else {
    Answers.of_diagrams(numbers, register.catalog(), found)
  }
}

fn show(path: Path, operands: [Int], options: Show) -> u8 {
  if operands.is_empty() {
    return look_up(path, :finding_keys, none, (register, text) => {
      (asked, progress) = notation.read_numbers(text)
      (diagrams_of(register, asked, options), progress)
    })
  }

  register = Register.open(path, :finding_keys, expects_many: operands.size > few_questions)
  var misses = Misses {}
  print(edit misses, diagrams_of(register, operands, options))
  report_misses(misses, register)
}

fn print_stats(path: Path) -> u8 {
  io.write_stdout(stats.table_of(adding.open_finished(path)))
  0
}

fn run(command: Command) -> u8 {
  // A lookup prints nothing until the whole register has been checked or loaded.
  claim before print(_, _) {
    command is :code(_) or Stored.check_all returned _ or Loaded.of returned _
  }

  match command {
    :code(file) => print_codes(file)
    :add(path, file) => add(path.path(), file)
    :find(path, file) => find(path.path(), file)
    :variants(path, file) => variants(path.path(), file)
    :mirror(path, file) => mirror(path.path(), file)
    :show(path, numbers, options) => show(path.path(), numbers, options)
    :stats(path) => print_stats(path.path())
  }
}

fn report_misses(misses: Misses, register: Register) -> u8 {
  var exit_code: u8 = 0
  for summary in misses.summaries(register.catalog().size) {
    exit_code = report(exit_missing, summary)
  }

  exit_code
}

fn report(exit_code: u8, message: Str) -> u8 {
  io.report(exit_code, "knots: {system.unquoted_line(message)}")
}

fn main() -> u8 {
  knots = cli.read<Knots>("knots") catch e { return cli.report(e) }
  run(knots.command) catch failure {
    match failure {
      lines.BadLine(line) => report(exit_refused, "line {line.number}: {line.reason}")
      NotARegister(_) =>
        report(exit_file_trouble, "the file named as REGISTER isn't a knot register")
      Damaged(_) => report(exit_file_trouble, "the register is damaged")
      Withheld(_) => report(
        exit_file_trouble,
        "an interrupted add has to be finished first, by `knots add REGISTER /dev/null`",
      )
      // The reader has gone, as after `| head`, so end quietly with SIGPIPE's code.
      io.Error(e) if e.reason is :closed => 141
      io.Error(e) => report(exit_file_trouble, "{e}")
    }
  }
}
