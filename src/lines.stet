// Works through an input's lines on all cores, and hands over the results in order.
import io
import parallel

// A file is read this much at a time. A pipe or a terminal is handled as it arrives, so that
// whoever is writing to it can wait for each answer.
const block_bytes = 4 << 20

// One core takes about this much at a time.
const part_bytes = 64 << 10

pub data BadLine { number: Int, reason: Text }

// How many of a part's lines were read. If one was refused, it's the last that's counted.
pub data Progress { line_count: Int = 0, refusal: Text? = none }

// Calls `handle` on parts of the input that are whole lines. If a line is refused, the results
// before it are still delivered.
pub fn process<T: Owned + Copy, E>(
  take input: io.Reader,
  handle: pure fn([u8]) -> (T, Progress) fails E,
  deliver: fn(take T) fails io.Error,
) {
  var reader = input, line_count = 0
  loop {
    size = fill_with_lines(edit reader)
    if size == 0 { return }

    parts = parallel.map(split(reader.buffered()[..size]), text => handle(text))
    for (result, progress) in take parts {
      deliver(result)
      line_count += progress.line_count
      if progress.refusal is some(reason) { fail BadLine { number: line_count, reason } }
    }

    reader.skip(size)
  }
}

// Reads until there's at least one whole line, and returns the size of the whole lines, which is 0
// at the end of the input.
fn fill_with_lines(edit reader: io.Reader) -> Size {
  amount = if reader.size() is none { 1 } else { block_bytes }
  var searched = 0
  loop {
    size = reader.fill(searched + amount)
    if size < searched + amount { return size }
    if reader.buffered()[searched..].find_last('\n') is some(at) { return searched + at + 1 }
    searched = size
  }
}

fn split(text: [u8]) -> List<[u8]> {
  var parts = List<[u8]>(), rest = text
  while not rest.is_empty() {
    least = min(part_bytes, rest.size)
    end = min(least + rest[least..].find_or_end('\n') + 1, rest.size)
    parts.push(rest[..end])
    rest = rest[end..]
  }

  parts
}

pub fn is_skipped(line: [u8]) -> Bool { line.trim_start().first() is none | some('#') }

// Calls `handle` on each line that isn't blank or a comment, until it refuses one.
pub fn each_line<R: Shown>(text: [u8], handle: fn([u8]) fails R) -> Progress {
  var line_count = 0, rest = text
  while not rest.is_empty() {
    (line, after) = rest.cut('\n')
    rest = after else []
    line_count += 1
    if is_skipped(line) { continue }
    handle(line) catch refusal { return Progress { line_count, refusal: "{refusal}" } }
  }

  Progress { line_count }
}
