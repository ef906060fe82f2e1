// Works through an input's lines on all cores, and hands over the results in order.
import io
import parallel

// A file is read this much at a time. A pipe or a terminal is handled as it arrives, so that
// whoever is writing to it can wait for each answer.
const block_bytes = 4 << 20

// One core takes about this much at a time.
const part_bytes = 8 << 10

pub data BadLine { number: Int, reason: Text }

// What came of one part's lines. If one was refused, it's the last that's counted.
data Part<T> { result: T, line_count: Int = 0, refusal: Text? = none }

// Calls `handle` on each line that isn't blank or a comment. Neighboring lines share a result,
// which starts as `empty`. If a line is refused, the results before it are still delivered.
pub fn process<T: Owned + Copy, R: Shown>(
  take input: io.Reader,
  empty: T,
  handle: pure fn([u8], edit T) fails R,
  deliver: fn(take T) fails io.Error,
) {
  var reader = input, line_count = 0
  loop {
    size = fill_with_lines(edit reader)
    if size == 0 { return }

    parts =
      parallel.map(split(reader.buffered()[..size]), text => process_part(text, empty, handle))
    for part in take parts {
      deliver(take part.result)
      line_count += part.line_count
      if part.refusal is some(reason) { fail BadLine { number: line_count, reason } }
    }

    reader.skip(size)
  }
}

// Reads until there's at least one whole line, and returns the size of the whole lines, which is 0
// at the end of the input.
fn fill_with_lines(edit reader: io.Reader) -> Size {
  amount = if reader.size() is none { 1 } else { block_bytes }
  var searched = 0
  loop {
    size = reader.fill(searched + amount)
    if size < searched + amount { return size }
    if reader.buffered()[searched..].find_last('\n') is some(at) { return searched + at + 1 }
    searched = size
  }
}

fn split(text: [u8]) -> List<[u8]> {
  var parts = List<[u8]>(), rest = text
  while not rest.is_empty() {
    least = min(part_bytes, rest.size)
    end = min(least + rest[least..].find_or_end('\n') + 1, rest.size)
    parts.push(rest[..end])
    rest = rest[end..]
  }

  parts
}

fn process_part<T: Owned + Copy, R: Shown>(
  text: [u8],
  empty: T,
  handle: pure fn([u8], edit T) fails R,
) -> Part<T> {
  var part = Part { result: empty }
  for line in (text.strip_suffix("\n") else text).split('\n') {
    part.line_count += 1
    if line.trim_start().first() is none | some('#') { continue }
    handle(line, edit part.result) catch refusal {
      part.refusal = "{refusal}"
      break
    }
  }

  part
}
