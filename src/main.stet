// The command line: reads the input, prints the answers, and chooses the exit code.
import cli
import io
import system
import ./code { Code }
import ./lines
import ./notation

// Keeps a register of knot diagrams. Write one diagram on each line, as the crossings that are met
// along the string, over or under: O1 U2 O3 U1 O2 U3, or 1 -2 3 -1 2 -3. With no FILE, diagrams are
// read from standard input.
data Knots { command: Command }

type Command =
  | code(file: cli.FileOrDash?)  // print each diagram's standard code

Knots is cli.Cli { command as "COMMAND" }

const exit_refused = 2
const exit_file_trouble = 3

fn open(file: cli.FileOrDash?) -> io.Reader {
  io.reader_or_stdin(if file is some(named) { named.path() } else { none })
}

fn read_code(line: [u8]) -> Code { Code.of(notation.read_diagram(line)) }

fn print_codes(file: cli.FileOrDash?) -> u8 {
  lines.process(
    open(file),
    List<u8>(),
    (line, edit output) => {
      read_code(line).write(edit output)
      output.push('\n')
    },
    (take output) => io.write_stdout(output),
  )

  0
}

fn run(command: Command) -> u8 {
  match command {
    :code(file) => print_codes(file)
  }
}

fn report(exit_code: u8, message: Str) -> u8 {
  io.report(exit_code, "knots: {system.unquoted_line(message)}")
}

fn main() -> u8 {
  knots = cli.read<Knots>("knots") catch e { return cli.report(e) }
  run(knots.command) catch failure {
    match failure {
      lines.BadLine(line) => report(exit_refused, "line {line.number}: {line.reason}")
      // The reader has gone, as after `| head`, so end quietly with SIGPIPE's code.
      io.Error(e) if e.reason is :closed => 141
      io.Error(e) => report(exit_file_trouble, "{e}")
    }
  }
}
