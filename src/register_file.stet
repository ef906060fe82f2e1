// A register as a file: the magic bytes, a SavedRegister, and then an XXH64 checksum of both.
import bytes { Bytes }
import parallel
import xxh
import ./bits { Bits }
import ./keys
import ./catalog { Damaged }
import ./register { Register, Shelf }
import ./tree { Strings, Tree }

const magic = "KNOTREG1"
const checksum_bytes = 8

data SavedRegister { shelves: List<SavedShelf>, numbering: List<SavedBits> }
data SavedShelf { crossings: Size, shape: SavedBits, labels: SavedBits, tails: SavedBits }
data SavedBits { words: List<u64>, size: Size }

SavedRegister is Bytes { is_saved = true }

// The file is something else, such as a list of diagrams that was named in the register's place.
pub data NotARegister {}

pub fn encode(contents: Register) -> List<u8> {
  sealed(SavedRegister {
    shelves: contents.shelves.map(shelf => SavedShelf {
      crossings: shelf.crossings,
      shape: saved_bits(shelf.tree.strings.shape),
      labels: saved_bits(shelf.tree.strings.labels),
      tails: saved_bits(shelf.tree.strings.tails),
    }),
    numbering: contents.numbering.choices().map(saved_bits),
  })
}

fn saved_bits(string: Bits) -> SavedBits { SavedBits { words: string.words, size: string.size } }

fn sealed(saved: SavedRegister) -> List<u8> {
  var file = copy magic.bytes
  bytes.encode_to(saved, edit file)
  file.put_le64(xxh.xxh64(file))
  file
}

pub fn decode(file: [u8]) -> Register fails NotARegister | Damaged {
  if not file.starts_with(magic) { fail NotARegister {} }
  end = file.size - checksum_bytes
  if end < magic.size or file.load_le64(end) != xxh.xxh64(file[..end]) { fail Damaged {} }

  saved = bytes.try_decode<SavedRegister>(file[magic.size..end]) else fail Damaged {}
  Register.of(parallel.map(saved.shelves, load_shelf), saved.numbering.map(load_bits))
}

fn load_shelf(saved: SavedShelf) -> Shelf fails Damaged {
  strings = Strings {
    shape: load_bits(saved.shape),
    labels: load_bits(saved.labels),
    tails: load_bits(saved.tails),
  }

  // A key has at least a bit for each crossing. This keeps a wild count from overflowing its size.
  if saved.crossings > strings.labels.size + strings.tails.size { fail Damaged {} }

  tree = Tree.of(keys.layout_for(saved.crossings), strings) else fail Damaged {}
  Shelf { crossings: saved.crossings, tree }
}

fn load_bits(saved: SavedBits) -> Bits fails Damaged {
  Bits.of(saved.words, saved.size) else fail Damaged {}
}
