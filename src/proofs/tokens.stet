part of scanner

// The tokens of a text, a byte at a time.

spec data Spot { text: List<u8>, at: Int }

// The text is read as if its last line had an ending, and there were spaces all around it.
spec fn ended_size(text: [u8]) -> Int {
  text.size + Int(text.size > 0 and text[text.size - 1] != '\n')
}

spec fn byte_at(text: [u8], at: Int) -> u8 {
  if 0 <= at < text.size { text[at] } else if 0 <= at < ended_size(text) { '\n' } else { ' ' }
}

spec fn is_digit_at(text: [u8], at: Int) -> Bool { '0' <= byte_at(text, at) <= '9' }

spec fn is_under_mark(text: [u8], at: Int) -> Bool {
  byte_at(text, at) is 'U' | 'u' or (byte_at(text, at) == '-' and not is_digit_at(text, at - 1))
}

spec fn has_token(text: [u8], at: Int) -> Bool {
  byte = byte_at(text, at)
  is_mark = (byte is 'O' | 'o' or is_under_mark(text, at)) and is_digit_at(text, at + 1)
  is_space = byte is ' ' | ',' or (byte == '\r' and byte_at(text, at + 1) == '\n')
  is_last_digit =
    is_digit_at(text, at) and is_digit_at(text, at - 1) and not is_digit_at(text, at + 1)
  not (is_mark or is_space or is_last_digit)
}

spec fn token_at(text: [u8], at: Int) -> Int {
  if byte_at(text, at) == '\n' { return end_of_line }
  if not is_digit_at(text, at) or is_digit_at(text, at - 1) { return unusual }

  digit = byte_at(text, at) - '0'
  label = if is_digit_at(text, at + 1) {
    10 * digit + byte_at(text, at + 1) - '0'
  } else {
    Int(digit)
  }

  label + if is_under_mark(text, at - 1) { Int(under) } else { 0 }
}

spec fn tokens_before(text: [u8], end: Int) -> Int {
  decreases end
  claim result >= 0

  if end <= 0 { 0 } else { tokens_before(text, end - 1) + Int(has_token(text, end - 1)) }
}

spec fn is_stored(tokens: [u8], text: [u8], at: Int) -> Bool {
  not has_token(text, at)
    or (tokens_before(text, at) < tokens.size
      and tokens[tokens_before(text, at)] == token_at(text, at))
}

spec fn are_tokens(tokens: [u8], text: [u8], end: Int) -> Bool {
  every at in 0..end { is_stored(tokens, text, at) }
}

spec fn is_scanned(text: [u8], at: Int, before: Before, tokens: [u8], end: Int) -> Bool {
  at >= 0
    and end == tokens_before(text, at)
    and are_tokens(tokens, text, at)
    and is_set(before.digits, 63) == is_digit_at(text, at - 1)
    and is_set(before.unders, 63) == is_under_mark(text, at - 1)
}

proof fn kept_are_counted(kept: u64, text: [u8], at: Int, count: Int) {
  require 0 <= at, 0 <= count <= 64, every k in 0..64 { is_set(kept, k) == has_token(text, at + k) }
  decreases count
  claim tokens_before(text, at + count)
    == tokens_before(text, at) + rows.selected_before(kept, count)

  if count > 0 { kept_are_counted(kept, text, at, count - 1) }
}

proof fn tokens_grow(text: [u8], from: Int, to: Int) {
  require 0 <= from < to
  decreases to
  claim tokens_before(text, from + 1) <= tokens_before(text, to)

  if from + 1 < to { tokens_grow(text, from, to - 1) }
}

proof fn more_tokens(before: [u8], after: [u8], kept: u64, row: Lanes, text: [u8], at: Int) {
  spec end = tokens_before(text, at)

  require 0 <= at, are_tokens(before, text, at), end + 64 <= before.size == after.size
  require every k in 0..64 {
    is_set(kept, k) == has_token(text, at + k) and row[k] == token_at(text, at + k)
  }

  require every k in 0..64 {
    not is_set(kept, k) or after[end + rows.selected_before(kept, k)] == row[k]
  }

  require every i in 0..end { after[i] == before[i] }

  claim every i in 0..at + 64 { is_stored(after, text, i) } by {
    if i < at { tokens_grow(text, i, at) } else { kept_are_counted(kept, text, at, i - at) }
  }
}

proof fn spaces_have_no_tokens(text: [u8], end: Int) {
  require ended_size(text) <= end
  decreases end
  claim tokens_before(text, end) == tokens_before(text, ended_size(text))

  if end > ended_size(text) { spaces_have_no_tokens(text, end - 1) }
}
