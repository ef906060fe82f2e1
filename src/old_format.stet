// The format that registers had before catalog.stet's: the magic bytes, a SavedRegister, and then
// an XXH64 checksum of both. It's only read, and the first add replaces it.
import bytes { Bytes }
import parallel
import xxh
import ./bits { Bits }
import ./catalog { Damaged, Entry }
import ./keys
import ./numbering { Numbering }
import ./page { Outline, Page }
import ./rows { Row }

const magic = "KNOTREG1"
const checksum_bytes = 8

data SavedRegister { shelves: List<SavedShelf>, numbering: List<SavedBits> }
data SavedShelf { crossings: Size, shape: SavedBits, labels: SavedBits, tails: SavedBits }
data SavedBits { words: List<u64>, size: Size }

SavedRegister is Bytes { is_saved = true }

// The file is something else, such as a list of diagrams that was named in the register's place.
pub data NotARegister {}

fn unsealed(file: [u8]) -> SavedRegister fails NotARegister | Damaged {
  if not file.starts_with(magic) { fail NotARegister {} }
  end = file.size - checksum_bytes
  if end < magic.size or file.load_le64(end) != xxh.xxh64(file[..end]) { fail Damaged {} }

  bytes.try_decode<SavedRegister>(file[magic.size..end]) else fail Damaged {}
}

// The same register, as catalog.stet lays it out.
pub fn converted(file: [u8]) -> List<u8> fails NotARegister | Damaged {
  saved = unsealed(file)
  for at in 1..saved.shelves.size {
    if saved.shelves[at - 1].crossings >= saved.shelves[at].crossings { fail Damaged {} }
  }

  var pages = List<(Entry, Page)>()
  for shelf in take parallel.map(saved.shelves, shelf => pages_of(shelf)) { pages.append(shelf) }
  size = pages.sum(((entry, _)) => entry.leaves)
  numbering = Numbering.from_choices(saved.numbering.map(load_bits), size) else fail Damaged {}
  catalog.file_of(pages, numbering)
}

fn pages_of(shelf: SavedShelf) -> List<(Entry, Page)> fails Damaged {
  whole = as_one_page(shelf)
  var unpacked = List<Row>()
  if not whole.unpack(edit unpacked) { fail Damaged {} }

  layout = whole.outline.layout
  unpacked.chunks(page.capacity(layout) * layout.key_rows()).map(some_keys => {
    var words = List<u64>()
    words.reserve(8 * some_keys.size + page.slack_words)
    for row in some_keys { words.extend(row) }
    starts =
      List.filled_by(some_keys.size / layout.key_rows(), i => Size(8 * i * layout.key_rows()))
    words.grow_by(page.slack_words, 0)
    catalog.entered_page(keys.Kind { crossings: shelf.crossings }, words, starts)
  })
}

// A shelf has a page's strings, except that its shape begins at a word's highest bit.
fn as_one_page(shelf: SavedShelf) -> Page fails Damaged {
  (shape, labels, tails) = (load_bits(shelf.shape), load_bits(shelf.labels), load_bits(shelf.tails))

  // A key has at least a bit for each crossing. This keeps a wild count from overflowing its size.
  if shelf.crossings > labels.size + tails.size { fail Damaged {} }

  layout = keys.layout_for(shelf.crossings)
  nodes = shape.size / 2
  if shape.size != 2 * nodes or labels.size != nodes * layout.width { fail Damaged {} }
  if layout.key_bits() > labels.size + tails.size { fail Damaged {} }

  // Each leaf has a run of ones.
  var leaves = 0, bit_before = u64(0)
  for word in shape.words {
    leaves += (word & ~((word >> 1) | (bit_before << 63))).count_ones()
    bit_before = word & 1
  }

  var ended = copy shape
  ended.push(1, 1)
  Page.filled_by(Outline { layout, leaves, nodes, tail_bits: tails.size }, (edit into) => {
    words = ended.words.map(word => word.reverse_bits()) + labels.words + tails.words
    for at, word in words { into.store_le64(8 * at, word) }
  })
}

fn load_bits(saved: SavedBits) -> Bits fails Damaged {
  Bits.of(saved.words, saved.size) else fail Damaged {}
}
