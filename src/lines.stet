// Works through an input's lines on all cores, and hands over the results in order.
import cores
import io
import unix { Terminal }

// One core takes about this much of a file at a time, which fits in its cache.
const block_bytes = 96 << 10

pub data BadLine { number: Int, reason: Text }

// How many of a block's lines were read. If one was refused, it's the last that's counted.
pub data Progress { line_count: Int = 0, refusal: Text? = none }

// Each core reads its own blocks of a long file. A pipe or a terminal is handled as it arrives, so
// that whoever is writing to it can wait for each answer.
type Source = long_file(io.File, size: Size) | stream(io.Reader)

// The input that's left after `line_count` lines.
pub type Input { source: Source, line_count: Int = 0 }

pub fn Input.is_long_file(self) -> Bool { @source is :long_file(_, _) }

// Opens standard input if there's no path.
pub fn open(path: Path?) -> Input { Input { source: source_of(path) } }

// Opens the input as `open` does. If it's a pipe, this waits until something has arrived, or it has
// ended.
pub fn open_when_ready(path: Path?) -> Input {
  var input = open(path)
  is_typed = path is none and Terminal.is_terminal(:input)
  if edit input.source is :stream(reader) and not is_typed { _ = reader.fill(1) }
  input
}

fn source_of(path: Path?) -> Source {
  if path is some(named) {
    reader = io.reader(named)
    is_long = reader.position() == 0 and reader.size() is some(size) and size > block_bytes
    if is_long { of_file(io.open(named)) } else { :stream(reader) }
  } else if io.open_stdin() is some(file) {
    of_file(file)
  } else {
    :stream(io.stdin())
  }
}

fn of_file(take file: io.File) -> Source {
  size = file.size()
  if size > block_bytes { :long_file(file, size) } else { :stream(file.into_reader()) }
}

// Each block counts for this many more lines, since handling one has costs of its own.
const lines_per_block = 16

// Works through the start of a stream as `fold` would, but on this core, and stops short of about
// `max_lines`. Returns whether that was all of the input.
pub fn Input.take_first<T: Owned, E>(
  edit self,
  max_lines: Size,
  handle: fn([u8]) -> (T, Progress) fails E | io.Error | BadLine,
  deliver: fn(take T) fails E | io.Error | BadLine,
) -> Bool {
  if edit @source is :stream(reader) {
    var spent = 0
    loop {
      size = fill_with_lines(edit reader)
      if size == 0 { return true }

      text = reader.buffered()[..size]
      spent += lines_per_block + text.count(byte => byte == '\n')
      if spent > max_lines { break }

      (result, progress) = handle(text)
      deliver(result)
      count_lines(edit @line_count, progress)
      reader.skip(size)
    }
  }

  false
}

data Tally<S> { state: S, line_count: Int }

// Adds a block's result to the state, even if one of its lines was refused.
inline fn Tally.add<S, T: Owned, E>(
  edit self,
  take part: (T, Progress),
  add: fn(edit S, take T) fails E | BadLine,
) {
  (result, progress) = take part
  add(edit @state, result)
  count_lines(edit @line_count, progress)
}

// Calls `handle` on blocks of whole lines, and `add` on each result in order. If a line is refused,
// the results before it are still added.
pub inline fn fold<S: Owned, T: Owned + Copy, E: Copy>(
  take input: Input,
  take state: S,
  handle: concurrent fn([u8]) -> (T, Progress) fails E | io.Error | BadLine,
  add: concurrent fn(edit S, take T) fails E | io.Error | BadLine,
) -> S {
  start = Tally { state, line_count: input.line_count }
  tally = match take input.source {
    :long_file(file, size) => cores.fold(
      List.filled_by(size.ceil_div(block_bytes), i => i * block_bytes),
      :in_order,
      start,
      at => {
        (text, first) = read_block(file, size, at, block_bytes)
        handle(text[first..])
      },
      (edit tally, take part) => tally.add(part, add),
    )
    :stream(reader) => cores.fold_stream(
      reader,
      (edit source) => next_block(edit source),
      :in_order,
      start,
      (take text) => handle(text),
      (edit tally, take part) => tally.add(part, add),
    ).0
  }

  take tally.state
}

fn count_lines(edit line_count: Int, progress: Progress) {
  line_count += progress.line_count
  if progress.refusal is some(reason) { fail BadLine { number: line_count, reason } }
}

// Reads the lines that begin in the `length` bytes from `at`. Returns them with some bytes in
// front, and how many those are.
fn read_block(file: io.File, size: Size, at: Size, length: Size) -> (List<u8>, Size) {
  from = max(at - 1, 0)
  last = min(at + length, size) - 1 - from
  var text = List<u8>()
  read_more(file, from, min(last + 1 + length / 256, size - from), edit text)
  first = if at == 0 { 0 } else { text[..last].find_or_end('\n') + 1 }
  if first > last { return ([], 0) }

  var searched = last
  loop {
    if text[searched..].find('\n') is some(end) {
      text.truncate(searched + end + 1)
      return (text, first)
    }

    searched = text.size
    if from + searched == size { return (text, first) }
    read_more(file, from, min(2 * searched, size - from), edit text)
  }
}

// Makes `text` the file's `length` bytes from `from`, of which it may have the first already.
fn read_more(file: io.File, from: Size, length: Size, edit text: List<u8>) {
  had = text.size
  text.grow_to(length, 0)

  // The file has become shorter.
  if had + file.read_at(from + had, edit text[had..]) < length { fail file.error(:busy) }
}

// Waits for at least one whole line, and returns all those that have arrived.
fn next_block(edit reader: io.Reader) -> List<u8>? {
  size = fill_with_lines(edit reader)
  if size == 0 { return none }

  text = reader.buffered()[..size].list()
  reader.skip(size)
  text
}

// Reads until there's at least one whole line, and returns the size of the whole lines, which is 0
// at the end of the input.
fn fill_with_lines(edit reader: io.Reader) -> Size {
  amount = if reader.size() is none { 1 } else { block_bytes }
  var searched = 0
  loop {
    size = reader.fill(searched + amount)
    if size < searched + amount { return size }
    if reader.buffered()[searched..].find_last('\n') is some(at) { return searched + at + 1 }
    searched = size
  }
}

// A comment has more than blanks after a CR. That may be all of a file whose lines end in CR.
pub data HiddenLine {}

pub HiddenLine is Shown {
  fn text(self) -> Text {
    "a comment goes on after a carriage return; lines have to end with LF or CR LF"
  }
}

// Whether the line is blank or a comment.
pub fn is_skipped(line: [u8]) -> Bool fails HiddenLine {
  text = line.trim_start()
  if text.first() != '#' { return text.is_empty() }

  if text[text.find_or_end('\r')..].any(byte => byte is not ' ' | '\t' | '\r') {
    fail HiddenLine {}
  }

  true
}

// Calls `handle` on each line that isn't blank or a comment, until one is refused.
pub fn each_line<R: Shown>(text: [u8], handle: fn([u8]) fails R) -> Progress {
  var line_count = 0, rest = text
  while not rest.is_empty() {
    (line, after) = rest.cut('\n')
    rest = after else []
    line_count += 1
    {
      if not is_skipped(line) { handle(line) }
    } catch refusal {
      return Progress { line_count, refusal: "{refusal}" }
    }
  }

  Progress { line_count }
}
