part of scanner

proof fn opposites_pair_up(tokens: Lanes, partners: Lanes, size: Int) {
  require 0 < size < 64
  require every k in 0..size {
    partners[k] < size and tokens[partners[k]] == tokens[k] ^ under
  }

  require every k in 0..size {
    every j in 0..size { tokens[j] != tokens[k] or j == k }
  }

  spec passages = small.passages_in(partners, tokens, size)
  claim is_paired(visits_in(tokens, size)) and joins(passages, visits_in(tokens, size))
  claim diagram.is_diagram(passages) and size % 2 == 0

  code.standard_code_is_code(passages)
}

proof fn keys_match_diagrams(key: Key, passages: [Passage], other_key: Key, other: [Passage]) {
  require diagram.is_diagram(passages), key.is_for(passages)
  require diagram.is_diagram(other), other_key.is_for(other)
  claim (key == other_key)
    == (standard_code(passages) == standard_code(other)
      and standard_signs(passages) == standard_signs(other))

  code.standard_code_is_code(passages)
  keys.keys_match_codes(
    key,
    standard_code(passages),
    standard_signs(passages),
    other_key,
    standard_code(other),
    standard_signs(other),
  )
}

proof fn same_key_is_same_code(image: Row, own: Row, crossings: Size, passages: [Passage]) {
  spec image_key = Key { kind: Kind { crossings }, rows: [image] }
  spec own_key = Key { kind: Kind { crossings }, rows: [own] }

  require diagram.is_diagram(passages),
    own_key.is_for(passages),
    image_key.is_for(mirror_of(passages))

  claim (image == own) == has_code_of_mirror(passages)

  keys_match_diagrams(image_key, mirror_of(passages), own_key, passages)
}

// Where the tokens of a line begin, `count` lines after the one at `first`.
spec fn tokens_start(tokens: [u8], first: Int, count: Int) -> Int {
  decreases count
  claim result >= first

  if count <= 0 { return first }
  start = tokens_start(tokens, first, count - 1)
  start + length_from(tokens, start, end_of_line) + 1
}

spec fn Located.has_line(self, at: Int, tokens: [u8], start: Int) -> Bool {
  0 <= at < batch_size
    and 0 <= start
    and start + 64 <= tokens.size
    and @sizes[at] == length_from(tokens, start, end_of_line)
    and every k in 0..64 { @tokens[at][k] == tokens[start + k] }
}

proof fn first_end_is_found(tokens: [u8], start: Int, ends: u64) {
  require 0 <= start,
    start + 64 <= tokens.size,
    every k in 0..64 { is_set(ends, k) == (tokens[start + k] == end_of_line) }
  claim ends == 0 or ends.trailing_zeros() == length_from(tokens, start, end_of_line)
}

spec fn is_rest(rest: [u8], text: [u8], line: Int) -> Bool {
  line_start(text, line) <= text.size and rest == text[line_start(text, line)..]
}

spec fn is_caught_up(
  text: [u8],
  line_count: Int,
  token: Int,
  unread_line: Int,
  unread: [u8],
) -> Bool {
  0 <= unread_line <= line_count
    and are_accepted(text, line_count)
    and line_start(text, line_count) <= ended_size(text)
    and token == tokens_before(text, line_start(text, line_count))
    and is_rest(unread, text, unread_line)
}

proof fn last_line_has_token(text: [u8], at: Int) {
  require 0 <= at
  claim at >= ended_size(text) or tokens_before(text, at) < tokens_before(text, ended_size(text))
}

// No token is the opposite of an unusual one, or of the end of a line.
spec fn is_in_line(token: Int) -> Bool { token % under < 100 or token == unusual }

proof fn tokens_are_in_line(tokens: [u8], text: [u8], from: Int, to: Int) {
  require 0 <= from <= to <= text.size,
    are_tokens(tokens, text, to),
    every at in from..to { text[at] != '\n' }
  decreases to
  claim tokens_before(text, from) <= tokens_before(text, to)
  claim every at in tokens_before(text, from)..tokens_before(text, to) {
    at < tokens.size and is_in_line(tokens[at])
  }

  if from < to { tokens_are_in_line(tokens, text, from, to - 1) }
}

proof fn line_is_located(text: [u8], tokens: [u8], line: Int, start: Int) {
  spec from = line_start(text, line)
  spec to = from + length_from(text, from, '\n')

  require 0 <= line, are_tokens(tokens, text, ended_size(text)), from <= ended_size(text)
  require start == tokens_before(text, from) < tokens_before(text, ended_size(text))

  claim from < text.size and line_start(text, line + 1) == to + 1 <= ended_size(text)
  claim tokens_before(text, to) == start + length_from(tokens, start, end_of_line)
  claim tokens_before(text, to + 1) == tokens_before(text, to) + 1

  tokens_are_in_line(tokens, text, from, to)
}

spec fn visit_of(token: u8) -> Visit {
  Visit { crossing: u64(token % under), is_over: token < under }
}

spec fn is_usual(text: [u8], at: Int) -> Bool {
  not has_token(text, at) or token_at(text, at) < unusual
}

// `line` is the text from `from` on, less the spaces at its end. A step or a separator begins at
// `at`.
proof fn steps_are_tokens(text: [u8], tokens: [u8], from: Int, line: [u8], at: Int) {
  spec end = from + line.size

  require 0 <= from <= at <= end <= text.size,
    line == text[from..end],
    are_tokens(tokens, text, end)
  require every i in from..end { is_usual(text, i) }
  require byte_at(text, end).is_space(), line.size > 0, text[end - 1] != '\r'
  require not is_digit_at(text, at)
    or not (is_digit_at(text, at - 1) or is_under_mark(text, at - 1))
  decreases end - at

  spec (first, last) = (tokens_before(text, at), tokens_before(text, end))
  claim notation.visits_from(line, at - from) is some(visits)
    and visits.size == last - first
    and every k in 0..visits.size {
      first + k < tokens.size and visits[k] == visit_of(tokens[first + k])
    }

  if at < end {
    prove is_usual(text, at) and (at + 1 == end or is_usual(text, at + 1))
    if text[at] is ' ' | ',' {
      steps_are_tokens(text, tokens, from, line, at + 1)
    } else {
      start = at + Int(not is_digit_at(text, at))
      prove is_digit_at(text, start) and start < end and not is_digit_at(text, start - 1)
      next = start + 1 + Int(is_digit_at(text, start + 1))
      prove next <= end
      prove not is_digit_at(text, next)
      prove notation.label_start(line, at - from) == start - from
        and notation.step_end(line, at - from) == next - from
      prove is_stored(tokens, text, start)
        and tokens_before(text, start) == first
        and tokens_before(text, start + 1) == first + 1
      prove value_of_digits(line[start - from..next - from], 10) == tokens[first] % under
      steps_are_tokens(text, tokens, from, line, next)
    }
  }
}

proof fn blanks_have_no_tokens(text: [u8], from: Int, to: Int) {
  require 0 <= from <= to <= text.size,
    every at in from..to { is_usual(text, at) and text[at].is_space() }
  decreases to
  claim tokens_before(text, from) == tokens_before(text, to)

  if from < to { blanks_have_no_tokens(text, from, to - 1) }
}

proof fn usual_line_is_read(text: [u8], tokens: [u8], from: Int, to: Int, visits: [Visit]) {
  spec first = tokens_before(text, from)

  require 0 <= from <= to <= text.size,
    from == 0 or text[from - 1] == '\n',
    byte_at(text, to) == '\n'
  require are_tokens(tokens, text, to), every at in from..to { is_usual(text, at) }
  require 0 < visits.size == tokens_before(text, to) - first
  require every k in 0..visits.size {
    first + k < tokens.size and visits[k] == visit_of(tokens[first + k])
  }

  claim not is_ignored(text[from..to]) and notation.visits_on(text[from..to]) == visits

  line = text[from..to]
  (start, end) = (to - line.trim_start().size, from + line.trim_end().size)
  blanks_have_no_tokens(text, from, start)
  blanks_have_no_tokens(text, end, to)
  steps_are_tokens(text, tokens, from, line.trim_end(), start)
}

proof fn paired_line_is_read(
  text: [u8],
  tokens: [u8],
  line: Int,
  located: Located,
  at: Int,
  passages: [Passage],
) {
  spec from = line_start(text, line)
  spec start = tokens_before(text, from)

  require 0 <= line, are_tokens(tokens, text, ended_size(text)), from <= ended_size(text)
  require start < tokens_before(text, ended_size(text)), located.has_line(at, tokens, start)
  require text.size <= Size.max_items()
  require 0 < located.sizes[at] < 64,
    is_paired(located.visits(at)),
    joins(passages, located.visits(at))

  claim not is_ignored(line_in(text, line)) and diagram_on(line_in(text, line)) == passages

  (to, visits) = (from + length_from(text, from, '\n'), located.visits(at))
  line_is_located(text, tokens, line, start)
  tokens_are_in_line(tokens, text, from, to)
  prove every k in 0..visits.size { tokens[start + k] < unusual } by {
    prove is_in_line(tokens[start + k]) and is_in_line(tokens[start + passages[k].partner])
  }

  prove every i in from..to { is_usual(text, i) } by {
    tokens_grow(text, i, to)
    if from < i { tokens_grow(text, from, i) }
  }

  usual_line_is_read(text, tokens, from, to, visits)
  diagram.one_way_to_join(passages, visits)
}
