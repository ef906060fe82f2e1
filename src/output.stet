// Text that's being put together. It keeps spare room at its end, so that numbers and codes can be
// written a word or a vector at a time.
import masks
import ./keys { Kind }
import ./rows { Lanes, Row, has_bit, lanes_of, picked }
import ./small

pub type Output { buffer: List<u8> = [], end: Size = 0 }

pub fn Output.with_room(size: Size) -> Output {
  Output { buffer: List.filled(size + code_room, 0) }
}

pub fn Output.text(self) -> [u8] { @buffer[..@end] }

inline fn Output.make_room(edit self, size: Size) {
  if @end + size > @buffer.size { @buffer.grow_by(@end / 2 + size, 0) }
}

pub inline fn Output.add(edit self, text: [u8]) {
  @make_room(text.size)
  @buffer[@end..@end + text.size].copy_from(text)
  @end += text.size
}

pub inline fn Output.add_number(edit self, number: Size) {
  if not 1 <= number <= 99_999_999 { return @add("{number}") }

  // Each round splits every field in two, by multiplying in place of dividing.
  fours = u64(number / 10_000) | (u64(number % 10_000) << 32)
  hundreds = ((fours * 10_486) >> 20) & 0x7f_0000_007f
  twos = hundreds | ((fours - 100 * hundreds) << 16)
  tens = ((twos * 103) >> 10) & 0x000f_000f_000f_000f
  digits = tens | ((twos - 10 * tens) << 8)

  zeros = digits.trailing_zeros() / 8
  @make_room(8)
  @buffer.store_le64(@end, (digits | 0x3030_3030_3030_3030) >> (8 * zeros))
  @end += 8 - zeros
}

// Adds the key's code, such as O1 U2 O3 U1 O2 U3. Returns false if the key isn't a code's.
pub inline fn Output.add_code(edit self, key: [Row], kind: Kind) -> Bool {
  if kind.is_signed { return @add_plainly(key, kind) }

  few = small.Crossings.of(kind.crossings) else return @add_plainly(key, kind)
  steps = small.steps_of(key[0], few) else return false
  @add_steps(steps, few)
  true
}

fn Output.add_plainly(edit self, key: [Row], kind: Kind) -> Bool {
  code = keys.code_of_rows(key, kind) else return false
  var text = List<u8>()
  code.write(edit text)
  @add(text)
  true
}

const code_room = 4 * 64

// Spells each step in four bytes, and then drops the leading zeros.
inline fn Output.add_steps(edit self, steps: Lanes, crossings: small.Crossings) {
  count = u8(crossings)
  letters = lanes_of(k => if steps[k] < count { 'O' } else { 'U' })
  labels = lanes_of(k => min(steps[k], steps[k] -% count))
  tens = picked(tens_digits, labels)
  ones = picked(ones_digits, labels)

  @make_room(code_room)
  var end = @end
  for quarter in 0..4 {
    if quarter == 3 and crossings <= 24 { break }

    places = lanes_of(k => u8(16 * quarter + k / 4))
    (first, second, third) = (picked(letters, places), picked(tens, places), picked(ones, places))
    text = lanes_of(k => {
      head = if has_bit(0x1111_1111_1111_1111, k) { first[k] } else { second[k] }
      tail = if has_bit(0x4444_4444_4444_4444, k) { third[k] } else { ' ' }
      if has_bit(0x3333_3333_3333_3333, k) { head } else { tail }
    })

    kept = masks.bitmask_x64(k => (text[k] != 0) & (places[k] < 2 * count))
    end = rows.put_selected(text, kept, edit @buffer, end)
  }

  @end = end - 1  // The last step has no space after it.
}

// These are for labels that count from 0.
const tens_digits = lanes_of(k => if k < 9 { 0 } else { '0' + u8((k + 1) / 10) })
const ones_digits = lanes_of(k => '0' + u8((k + 1) % 10))
