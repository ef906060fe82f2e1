part of scanner

// What reading a block has to give, a line at a time. None of this is compiled.

pub spec fn are_keys(found: [Key], diagrams: [[Passage]], is_mirrored: Bool) -> Bool {
  found.size == diagrams.size and every at, passages in diagrams {
    found[at].is_for(if is_mirrored { mirror_of(passages) } else { passages })
  }
}

pub spec fn Reading.is_of(self, diagrams: [[Passage]], is_mirrored: Bool) -> Bool {
  are_keys(@keys.listed(), diagrams, is_mirrored)
    and (not is_mirrored or are_same_codes(@is_same_code, diagrams))
}

spec fn are_same_codes(is_same: [Bool], diagrams: [[Passage]]) -> Bool {
  is_same.size == diagrams.size
    and every at, passages in diagrams { is_same[at] == has_code_of_mirror(passages) }
}

spec fn has_code_of_mirror(passages: [Passage]) -> Bool {
  standard_code(mirror_of(passages)) == standard_code(passages)
    and standard_signs(mirror_of(passages)) == standard_signs(passages)
}

// It got to the end of the text, or to the first line that has to be refused.
pub spec fn is_progress(progress: Progress, text: [u8]) -> Bool {
  count = accepted_count(progress)
  count >= 0
    and are_accepted(text, count)
    and if progress.refusal is none {
      line_start(text, count) == ended_size(text)
    } else {
      line_start(text, count) < text.size and not is_accepted(line_in(text, count))
    }
}

pub spec fn diagrams_read(text: [u8], progress: Progress) -> [[Passage]] {
  diagrams_in(text, accepted_count(progress))
}

spec fn accepted_count(progress: Progress) -> Int {
  progress.line_count - Int(progress.refusal is not none)
}

spec fn is_ignored(line: [u8]) -> Bool {
  text = line.trim_start()
  text.size == 0 or (text[0] == '#' and hides_nothing(text))
}

// Other programs end a line at a CR, so what follows one may have been meant to be read.
spec fn hides_nothing(comment: [u8]) -> Bool {
  every cr in 0..comment.size {
    every at in cr..comment.size { comment[cr] != '\r' or comment[at] is ' ' | '\t' | '\r' }
  }
}

spec fn is_accepted(line: [u8]) -> Bool { is_ignored(line) or diagram_on(line) is not none }

spec fn are_accepted(text: [u8], count: Int) -> Bool {
  every at in 0..count { is_accepted(line_in(text, at)) }
}

// The diagrams on the first `count` lines.
spec fn diagrams_in(text: [u8], count: Int) -> [[Passage]] {
  require text.size <= Size.max_items()
  decreases count

  if count <= 0 {
    []
  } else {
    diagrams_in(text, count - 1) + diagrams_on(line_in(text, count - 1))
  }
}

spec fn diagrams_on(line: [u8]) -> [[Passage]] {
  if not is_ignored(line) and diagram_on(line) is some(passages) { [passages] } else { [] }
}

spec fn line_in(text: [u8], at: Int) -> [u8] {
  claim result.size <= text.size

  rest = text[min(line_start(text, at), text.size)..]
  rest[..rest.find_or_end('\n')]
}

spec fn line_start(text: [u8], at: Int) -> Int {
  decreases at
  claim result >= 0

  if at <= 0 {
    0
  } else {
    line_start(text, at - 1) + length_from(text, line_start(text, at - 1), '\n') + 1
  }
}

spec fn length_from(bytes: [u8], start: Int, ending: u8) -> Int {
  bytes[start.clamp(0, bytes.size)..].find_or_end(ending)
}

// The line is accepted with these steps, and `read_keys` would give it this key.
pub spec fn is_read_as(line: [u8], visits: [Visit], key: Key) -> Bool {
  notation.visits_on(line) == visits and diagram_on(line) is some(passages) and key.is_for(passages)
}

// Two lines get the same key just when one is the other from another start, in either direction,
// with any labels and with the same signs, however each is written.
pub proof fn one_key_for_each_diagram(
  line: [u8],
  visits: [Visit],
  key: Key,
  other_line: [u8],
  other: [Visit],
  other_key: Key,
) {
  require visits.size <= Size.max_items(), other.size <= Size.max_items()
  require is_read_as(line, visits, key), is_read_as(other_line, other, other_key)
  claim (key == other_key)
    == any tracing in 0..max(2 * visits.size, 1) { standard.is_retracing(other, visits, tracing) }

  unfold diagram_on(line)
  unfold diagram_on(other_line)
  (passages, other_passages) = (diagram.passages_of(visits), diagram.passages_of(other))
  keys_match_diagrams(key, passages, other_key, other_passages)
  if key == other_key {
    standard.same_code_is_retracing(visits, passages, other, other_passages)
  }

  prove every tracing in 0..max(2 * visits.size, 1) {
    if standard.is_retracing(other, visits, tracing) { key == other_key }
  } by {
    standard.retracing_keeps_code(visits, passages, other, other_passages, tracing)
  }
}

// Stripping a line's key, as `variants` does, leaves the key of the same line written without
// signs.
pub proof fn signs_come_off(
  line: [u8],
  visits: [Visit],
  key: Key,
  stripped: Key,
  unsigned_line: [u8],
  unsigned_key: Key,
) {
  spec unsigned = visits.map(visit => Visit { ..visit, sign: :unsigned })

  require visits.size <= Size.max_items(), is_read_as(line, visits, key), stripped.is_left_of(key)
  require is_read_as(unsigned_line, unsigned, unsigned_key)

  claim stripped == unsigned_key

  unfold diagram_on(line)
  unfold diagram_on(unsigned_line)
  (passages, bare) = (diagram.passages_of(visits), diagram.passages_of(unsigned))
  standard.signs_keep_steps(passages, bare)
  keys.stripping_keeps_steps(stripped, key, standard_code(passages), standard_signs(passages))
  keys_match_diagrams(stripped, bare, unsigned_key, bare)
}
