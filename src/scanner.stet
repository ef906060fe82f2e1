// Reads a block of diagrams. Vector code takes the lines that are small, correct, unsigned and
// plainly written, and leaves every other line to lines.stet and notation.stet, which alone refuse
// any.
part reading_rules, proofs/tokens, proofs/reading

import masks
import ./bits { is_set }
import ./code { Code }
import ./diagram { Passage, Visit, is_paired, joins, mirror_of }
import ./keys { Key, Keys, Kind }
import ./lines { Progress }
import ./notation { diagram_on }
import ./standard { standard_code, standard_signs }
import ./rows { Lanes, Row, has_bit, lanes_of, picked }
import ./small { Batch, batch_size, under }

// Each diagram's key, or its mirror image's. For images, it also says whether each has the same
// code as its diagram.
pub data Reading { keys: Keys, is_same_code: List<Bool> = [] }

// Whichever code reads a line, it's refused just when it isn't a diagram, and otherwise gets the
// key of its standard code. These stop at the first line that's refused.
pub fn read_keys(text: [u8]) -> (Keys, Progress) {
  claim is_progress(result.1, text)
    and are_keys(result.0.listed(), diagrams_read(text, result.1), false)

  (reading, progress) = read(text, false)
  (take reading.keys, progress)
}

pub fn read_images(text: [u8]) -> (Reading, Progress) {
  claim is_progress(result.1, text) and result.0.is_of(diagrams_read(text, result.1), true)

  read(text, true)
}

const usual_line_bytes = 100

// A token is a step's label, plus `under` if it's under, or else one of these. No token is the
// opposite of `unusual`, so a line that has one never pairs up.
const end_of_line = u8(255)
const unusual = u8(254)

// For each line, `places` has the place of the token in each slot. The other slots hold anything.
data Located {
  tokens: [Lanes; batch_size] = [[0; 64]; batch_size],
  places: [Lanes; batch_size] = [[0; 64]; batch_size],
  sizes: [Size; batch_size] = [0; batch_size],
}

simd fn read(text: [u8], is_mirrored: Bool) -> (Reading, Progress) {
  claim is_progress(result.1, text) and result.0.is_of(diagrams_read(text, result.1), is_mirrored)

  (tokens, end) = tokens_of(text)
  var reading = Reading { keys: Keys.with_room(text.size / usual_line_bytes) }
  var located = Located {}, batch = Batch(), at: Size = 0, line_count = 0

  // This only catches up when a line's text is needed.
  var unread = text, unread_line = 0
  spec var done: List<List<Passage>> = []
  while at < end {
    invariant is_caught_up(text, line_count, at, unread_line, unread) and batch.size == 0
    invariant done == diagrams_in(text, line_count) and reading.is_of(done, is_mirrored)

    spec first = at
    for i in 0..located.fill(tokens, edit at, end) {
      invariant is_caught_up(text, line_count, tokens_start(tokens, first, i), unread_line, unread)
      invariant done + batch.diagrams == diagrams_in(text, line_count)
        and reading.is_of(done, is_mirrored)

      spec (start, waiting) = (tokens_start(tokens, first, i), batch.diagrams)
      proof line_is_located(text, tokens, line_count, start)
      if located.push_if_paired(i, edit batch) {
        proof paired_line_is_read(
          text,
          tokens,
          line_count,
          located,
          i,
          batch.diagrams[waiting.size],
        )
        prove batch.diagrams == waiting + diagrams_on(line_in(text, line_count))
      } else {
        reading.add_batch(edit batch, is_mirrored, proof_only(done))
        spec done = diagrams_in(text, line_count)
        for passed in unread_line..line_count {
          invariant is_rest(unread, text, passed)

          unread = unread[unread.find_or_end('\n') + 1..]
        }

        unread_line = line_count
        line = unread[..unread.find_or_end('\n')]
        prove line == line_in(text, line_count)
        reading.add_line(line, is_mirrored, proof_only(done)) catch refusal {
          return (reading, Progress { line_count: line_count + 1, refusal: "{refusal}" })
        }

        spec done = diagrams_in(text, line_count + 1)
      }

      line_count += 1
    }

    reading.add_batch(edit batch, is_mirrored, proof_only(done))
    spec done = diagrams_in(text, line_count)
  }

  proof last_line_has_token(text, line_start(text, line_count))
  (reading, Progress { line_count })
}

fn Reading.add_line(edit self, line: [u8], is_mirrored: Bool, done: ProofOnly<List<List<Passage>>>)
    fails notation.Refusal | lines.HiddenLine {
  proved require @is_of(done, is_mirrored)
  claim succeeds == is_accepted(line) and @is_of(done + diagrams_on(line), is_mirrored)

  if lines.is_skipped(line) { return }

  diagram = notation.read_diagram(line)
  code = Code.of(diagram)
  if is_mirrored {
    mirrored = diagram.mirrored()
    prove mirrored.passages == mirror_of(diagram.passages)
    image = Code.of(mirrored)
    @keys.push(image)
    @is_same_code.push(image == code)
  } else {
    @keys.push(code)
  }
}

// Empties the batch.
simd fn Reading.add_batch(
  edit self,
  edit batch: Batch,
  is_mirrored: Bool,
  done: ProofOnly<List<List<Passage>>>,
) {
  proved require @is_of(done, is_mirrored)
  claim batch.size == 0 and @is_of(done + old batch.diagrams, is_mirrored)

  spec diagrams = batch.diagrams
  if batch.size == 0 { return }

  var found = [rows.blank; batch_size]
  batch.write_keys(edit found)
  if is_mirrored {
    var images = [rows.blank; batch_size]
    batch.mirror()
    batch.write_keys(edit images)
    for i in 0..batch.size {
      invariant @is_of(done + diagrams[..i], true)

      proof same_key_is_same_code(images[i], found[i], batch.crossings_of(i), diagrams[i])
      @is_same_code.push(rows.differences(images[i], found[i]) == 0)
      @keys.push_row(Kind { crossings: batch.crossings_of(i) }, images[i])
    }
  } else {
    for i in 0..batch.size {
      invariant @is_of(done + diagrams[..i], false)

      @keys.push_row(Kind { crossings: batch.crossings_of(i) }, found[i])
    }
  }

  batch.clear()
}

// Takes up to a batch of lines, and returns how many.
simd fn Located.fill(edit self, tokens: [u8], edit at: Size, end: Size) -> Size {
  claim result <= batch_size and at == tokens_start(tokens, old at, result)
  claim every i in 0..result {
    tokens_start(tokens, old at, i) < end and @has_line(i, tokens, tokens_start(tokens, old at, i))
  }

  var slots: [Row; batch_size] = [rows.blank; batch_size], count = 0, start = at
  while count < batch_size and start < end {
    ahead = tokens[start..start + 64]
    row = lanes_of(k => ahead[k])
    ends = masks.bitmask_x64(k => row[k] == end_of_line)
    size = if ends != 0 { ends.trailing_zeros() } else { tokens[start..].find_or_end(end_of_line) }
    proof first_end_is_found(tokens, start, ends)
    @tokens[count] = row
    @sizes[count] = size
    slots[count] = rows.as_row(slots_of(row))
    start += size + 1
    count += 1
  }

  // Going backward lets a line's own tokens overwrite those that come after it.
  for i in 0..count {
    edit places = @places[i]
    if @sizes[i] > 48 { place_sixteen(slots[i][6], slots[i][7], 48, edit places) }
    (a, b, c, d, e, f) =
      (slots[i][0], slots[i][1], slots[i][2], slots[i][3], slots[i][4], slots[i][5])
    place_sixteen(e, f, 32, edit places)
    place_sixteen(c, d, 16, edit places)
    place_sixteen(a, b, 0, edit places)
  }

  at = start
  count
}

// The slots come in words, since some processors won't let a load pass a store to an unknown place.
inline fn place_sixteen(low: u64, high: u64, first: u8, edit places: Lanes) {
  for k in reverse 0..8 { places[Int((high >> (8 * k)) & 63)] = first + 8 + u8(k) }
  for k in reverse 0..8 { places[Int((low >> (8 * k)) & 63)] = first + u8(k) }
}

// Labels that are 32 apart share a slot, which makes a line that has both look unpaired.
inline fn slots_of(tokens: Lanes) -> Lanes {
  lanes_of(k => (tokens[k] & 31) | if tokens[k] >= under { 32 } else { 0 })
}

// The steps that a line's tokens stand for.
spec fn Located.visits(self, at: Int) -> [Visit] {
  if 0 <= at < batch_size and @sizes[at] <= 64 { visits_in(@tokens[at], @sizes[at]) } else { [] }
}

spec fn visits_in(tokens: Lanes, size: Int) -> [Visit] {
  require 0 <= size <= 64

  tokens[..size].map(token => Visit { crossing: u64(token % under), is_over: token < under })
}

// Returns false unless every token is the only one of its kind, and has its opposite in the line.
inline fn Located.push_if_paired(self, at: Size, edit batch: Batch) -> Bool {
  // It only takes steps that `Diagram.of` would, and pairs them in the same way.
  proved require at < batch_size
  claim if result {
    0 < @sizes[at] < 64
      and is_paired(@visits(at))
      and batch.size == old batch.size + 1
      and (old batch.diagrams).is_prefix_of(batch.diagrams)
      and joins(batch.diagrams[old batch.size], @visits(at))
  } else {
    identical(batch, old batch)
  }

  size = @sizes[at]
  crossings = small.Crossings.of(size / 2) else return false
  tokens = @tokens[at]
  slots = slots_of(tokens)
  places = picked(@places[at], slots)
  partners = picked(@places[at], lanes_of(k => slots[k] ^ 32))
  opposites = picked(tokens, partners)
  paired = masks.bitmask_x64(k => {
    (places[k] == u8(k)) & (partners[k] < u8(size)) & (opposites[k] == tokens[k] ^ under)
  })

  if (~paired).trailing_zeros() < size { return false }
  prove every k in 0..size { has_bit(paired, k) }
  prove every k in 0..size {
    @places[at][slots[k]] == k and partners[k] < size and tokens[partners[k]] == tokens[k] ^ under
  }

  proof opposites_pair_up(tokens, partners, size)
  batch.push(crossings, partners, tokens)
  true
}

// Returns the tokens and how many there are. The list goes on for a vector's length after them.
simd fn tokens_of(text: [u8]) -> (List<u8>, Size) {
  claim are_tokens(result.0, text, ended_size(text))
    and result.1 == tokens_before(text, ended_size(text))

  var tokens = List.filled(text.size / 2 + 128, u8(0)), end = 0, before = Before {}, at = 0
  while at + window_size <= text.size {
    end = add_tokens(
      text[at..at + window_size],
      edit before,
      edit tokens,
      end,
      proof_only(Spot { text, at }),
    )
    at += 64
  }

  // The last line may have no ending.
  var rest = [u8(' '); 2 * window_size]
  rest[..text.size - at].copy_from(text[at..])
  if text.last() is some(last) and last != '\n' { rest[text.size - at] = '\n' }
  end = add_tokens(
    rest[..window_size],
    edit before,
    edit tokens,
    end,
    proof_only(Spot { text, at }),
  )
  end = add_tokens(
    rest[64..64 + window_size],
    edit before,
    edit tokens,
    end,
    proof_only(Spot { text, at: at + 64 }),
  )
  proof spaces_have_no_tokens(text, at + 128)
  tokens.grow_to(end + 64, 0)
  (tokens, end)
}

// A vector of text, and one more byte to look ahead at.
const window_size = 65

// Which bytes of the last vector were digits, and which were marks for under.
data Before { digits: u64 = 0, unders: u64 = 0 }

// A step's token comes from its label's first digit.
inline fn add_tokens(
  window: [u8],
  edit before: Before,
  edit tokens: List<u8>,
  end: Size,
  spot: ProofOnly<Spot>,
) -> Size {
  require window.size == window_size
  proved require every k in 0..window_size { window[k] == byte_at(spot.text, spot.at + k) }
  proved require is_scanned(spot.text, spot.at, before, tokens, end)
  claim is_scanned(spot.text, spot.at + 64, before, tokens, result)

  bytes = lanes_of(k => window[k])
  next = lanes_of(k => window[k + 1])
  digits = masks.bitmask_x64(k => bytes[k] -% '0' < 10)
  before_digit = masks.bitmask_x64(k => next[k] -% '0' < 10)
  after_digit = (digits <<% 1) | (before.digits >> 63)
  spec (text, at) = (spot.text, spot.at)
  prove every k in 0..64 {
    is_set(digits, k) == is_digit_at(text, at + k)
      and is_set(before_digit, k) == is_digit_at(text, at + k + 1)
  }

  prove every k in 0..64 { is_set(after_digit, k) == is_digit_at(text, at + k - 1) }

  minuses = masks.bitmask_x64(k => bytes[k] == '-') & ~after_digit
  unders = masks.bitmask_x64(k => bytes[k] | 0x20 == 'u') | minuses
  after_under = (unders <<% 1) | (before.unders >> 63)
  prove every k in 0..64 { is_set(unders, k) == is_under_mark(text, at + k) }
  prove every k in 0..64 { is_set(after_under, k) == is_under_mark(text, at + k - 1) }
  before = Before { digits, unders }

  marks = (masks.bitmask_x64(k => bytes[k] | 0x20 == 'o') | unders) & before_digit
  spaces = masks.bitmask_x64(k => {
    (bytes[k] == ' ') | (bytes[k] == ',') | ((bytes[k] == '\r') & (next[k] == '\n'))
  })

  last_digits = digits & after_digit & ~before_digit
  first_digits = digits & ~after_digit

  row = lanes_of(k => {
    digit = bytes[k] -% '0'
    label = if has_bit(before_digit, k) { tens[Int(digit & 15)] +% next[k] -% '0' } else { digit }
    step = if has_bit(after_under, k) { label | under } else { label }
    if has_bit(first_digits, k) { step } else if bytes[k] == '\n' { end_of_line } else { unusual }
  })

  kept = ~(marks | spaces | last_digits)
  prove every k in 0..64 { is_set(kept, k) == has_token(text, at + k) }
  prove every k in 0..64 { row[k] == token_at(text, at + k) }
  proof kept_are_counted(kept, text, at, 64)

  if end + 64 > tokens.size { tokens.grow_by(end, 0) }
  spec earlier = tokens
  new_end = rows.put_selected(row, kept, edit tokens, end)
  proof more_tokens(earlier, tokens, kept, row, text, at)
  new_end
}

const tens: [u8; 16] = [0, 10, 20, 30, 40, 50, 60, 70, 80, 90, 0, 0, 0, 0, 0, 0]
