// The layout of a register's file, and what its directories say about its pages.
//
//   head     the magic bytes, a state byte, and two slots, one of which links to the last directory
//   segment  a marker, some pages, and a directory that lists them and links to the one before
//   segment  …
//
// A segment is one tree, which first branches on the kind of key. Each add appends one, and now and
// then they're all merged into the first. A diagram's rank is its place among the leaves of all the
// pages. That gives its number, except in a merged segment, which has a Numbering.
//
// A link has its directory's checksum, and a directory has its pages', so every byte is covered
// but the state byte. That one has to agree with the slots, as `Head.decode` describes.
// interrupted.stet has the stages that a head goes through during an add.
import bytes { Bytes }
import crc
import ./bits { Bits }
import ./keys { Kind }
import ./numbering { Numbering }
import ./page { Outline, Page }

pub const magic = "KNOTREG2"
pub const marker = "SEGMENT\n"
pub const state_start = magic.size
const slot_size = 32
pub const head_size = state_start + 1 + 2 * slot_size

// What's stored isn't a register, or isn't the one that was saved.
pub data Damaged {}

pub fn checksum_of(stored: [u8]) -> u64 { crc.crc64(0, stored) }

// Where a directory is.
pub data Link { start: Size, end: Size, checksum: u64 }

// This ends where the first segment begins.
pub const no_link = Link { start: head_size, end: head_size, checksum: 0 }

// What a finished add leaves in the slot that doesn't count.
pub const retired = Link { start: 0, end: 0, checksum: 0 }

pub type Slot = Int where 0 <= it <= 1

pub fn slot_start(slot: Slot) -> Size { state_start + 1 + slot * slot_size }

// What a slot holds.
pub fn Link.encoded(self) -> List<u8> {
  var encoded = List<u8>()
  for word in [u64(@start), u64(@end), @checksum] { encoded.put_le64(word) }
  encoded.put_le64(checksum_of(encoded))
  encoded
}

fn link_in(head: [u8], slot: Slot) -> Link? {
  stored = head[slot_start(slot)..slot_start(slot) + slot_size]
  start = try Size.of(stored.load_le64(0))
  end = try Size.of(stored.load_le64(8))
  link = Link { start, end, checksum: stored.load_le64(16) }
  if link.encoded() == stored { link } else { none }
}

// Which slot counts, and whether an add may be writing the other one and the end of the file. This
// is one byte, so that its write can't be torn.
pub data State { slot: Slot, is_adding: Bool = false }

// No few flipped bits turn one of these into another.
const state_bytes: [u8; 4] = [0x0f, 0x33, 0x55, 0x96]

pub fn State.encoded(self) -> u8 { state_bytes[2 * @slot + Int(@is_adding)] }

// `spare` is the link in the slot that doesn't count, or none if an add left it half written.
pub data Head { state: State, last: Link, spare: Link? }

// A changed state byte can't pass a retired slot off as the last link. Earlier versions of this
// program left the link before the last in its place, so that has to be the older of the two. In a
// new file, they left the same link in both, with the first counting.
pub fn Head.decode(stored: [u8]) -> Head fails Damaged {
  if stored.size != head_size { fail Damaged {} }
  at = state_bytes.find(stored[state_start]) else fail Damaged {}
  state = State { slot: at / 2, is_adding: at % 2 == 1 }
  last = link_in(stored, state.slot) else fail Damaged {}
  spare = link_in(stored, 1 - state.slot)
  if last == retired or (state.slot == 1 and spare == last) { fail Damaged {} }

  is_older = spare is some(other) and (other.end < last.end or other == last)
  if not is_older and not state.is_adding { fail Damaged {} }
  Head { state, last, spare }
}

// Since a link has a checksum of all that it leads to, another register has another head.
pub fn Head.begins(self, file: [u8]) -> Bool {
  other = Head.decode(file.first_items(head_size)) catch Damaged {} { return false }
  other == self
}

fn new_head(last: Link) -> List<u8> {
  concat([magic, [State { slot: 0 }.encoded()], last.encoded(), retired.encoded()])
}

// The words are the first of the page's lowest key, and of its highest.
pub data Entry {
  crossings: Size,
  leaves: Size,
  nodes: Size,
  tail_bits: Size,
  low_word: u64,
  high_word: u64,
  checksum: u64,
  is_signed: Bool = false,
}

Entry is Bytes { skip is_signed }

pub fn Entry.kind(self) -> Kind { Kind { crossings: @crossings, is_signed: @is_signed } }

// Makes a page as `Page.of` does, along with its entry.
pub fn entered_page(kind: Kind, words: [u64], starts: [Size]) -> (Entry, Page) {
  made = Page.of(kind.layout(), words, starts)
  entry = Entry {
    crossings: kind.crossings,
    is_signed: kind.is_signed,
    leaves: starts.size,
    nodes: made.outline.nodes,
    tail_bits: made.outline.tail_bits,
    low_word: words[starts[0]],
    high_word: words[starts[starts.size - 1]],
    checksum: checksum_of(made.bytes()),
  }

  (entry, made)
}

pub fn Entry.outline(self) -> Outline {
  Outline { layout: @kind().layout(), leaves: @leaves, nodes: @nodes, tail_bits: @tail_bits }
}

// Keeps a wild count from overflowing, or from asking for more memory than the file's size
// warrants.
fn Entry.could_fit(self, room: Size) -> Bool {
  if max(max(@crossings, @nodes), @tail_bits) / 8 > room { return false }

  outline = @outline()
  outline.byte_size() <= room
    and outline.layout.key_bits() <= outline.label_bits() + @tail_bits
    and 1 <= @leaves <= min(@nodes, page.capacity(outline.layout))
}

fn Entry.can_follow(self, before: Entry) -> Bool {
  (before.kind(), before.high_word) <= (@kind(), @low_word)
}

pub data SavedBits { words: List<u64>, size: Size }

pub fn SavedBits.of(string: Bits) -> SavedBits {
  SavedBits { words: string.words, size: string.size }
}

pub data Directory { previous: Link, pages: List<Entry> = [], numbering: List<SavedBits> = [] }
Directory is Bytes { is_saved = true }

// If any page is signed, a byte follows for each, which is 1 for those that are. So an unsigned
// segment is just as it was before there were signs, and earlier versions refuse any other.
pub fn Directory.encoded(self) -> List<u8> {
  var encoded = bytes.encode(self)
  if @pages.any(entry => entry.is_signed) {
    for entry in @pages { encoded.push(u8(Int(entry.is_signed))) }
  }

  encoded
}

fn Directory.decode(stored: [u8]) -> Directory fails Damaged {
  var end = 0
  var directory = bytes.try_decode_at<Directory>(stored, edit end) else fail Damaged {}
  flags = stored[end..]
  if not flags.is_empty() and flags.size != directory.pages.size { fail Damaged {} }
  for at, flag in flags {
    edit entry = directory.pages[at]
    if flag > min(entry.crossings, 1) { fail Damaged {} }  // `[]` has nothing to sign.
    entry.is_signed = flag == 1
  }

  directory
}

pub fn Link.to(encoded: [u8], start: Size) -> Link {
  Link { start, end: start + encoded.size, checksum: checksum_of(encoded) }
}

// A whole file that has just one segment.
pub fn file_of(pages: [(Entry, Page)], numbering: Numbering) -> List<u8> {
  if pages.is_empty() { return new_head(no_link) }

  directory = Directory {
    previous: no_link,
    pages: pages.map(((entry, _)) => entry),
    numbering: numbering.choices().map(pass => SavedBits.of(pass)),
  }.encoded()

  last = Link.to(directory, head_size + marker.size + pages.sum(((_, made)) => made.bytes().size))
  var file = new_head(last)
  file.reserve_exact(last.end - head_size)
  file.extend(marker)
  for (_, made) in pages { file.extend(made.bytes()) }
  file.extend(directory)
  file
}

// A page, where its bytes begin, and the rank of its first leaf.
pub data Listing { entry: Entry, start: Size, first_rank: Size }

pub type Catalog {
  segment_ends: List<Size> = [],  // These are ranks.
  pub readonly pages: List<Listing> = [],
  pub readonly size: Size = 0,
  pub readonly numbering: Numbering = Numbering.of([]),
}

// Follows the links back from the last directory. `bytes_at` takes a start and a size, which are
// never beyond the last directory's end.
pub fn Catalog.read<E>(
  last: Link,
  bytes_at: fn(Size, Size) -> List<u8> fails E | Damaged,
) -> Catalog fails E | Damaged {
  var segments = List<(Link, Directory)>(), link = last
  while link != no_link {
    if link.end < link.start { fail Damaged {} }
    stored = bytes_at(link.start, link.end - link.start)
    if checksum_of(stored) != link.checksum { fail Damaged {} }

    directory = Directory.decode(stored)
    previous = directory.previous
    if previous.end > link.start - marker.size
        or bytes_at(previous.end, marker.size) != marker.bytes {
      fail Damaged {}
    }

    segments.push((link, directory))
    link = previous
  }

  var catalog = Catalog {}
  while segments.pop() is some((own, directory)) { catalog.add_segment(directory, own.start) }
  catalog
}

fn Catalog.add_segment(edit self, take directory: Directory, pages_end: Size) fails Damaged {
  var start = directory.previous.end + marker.size
  for at, entry in directory.pages {
    if not entry.could_fit(pages_end - start) { fail Damaged {} }
    if at > 0 and not entry.can_follow(directory.pages[at - 1]) { fail Damaged {} }
    @pages.push(Listing { entry, start, first_rank: @size })
    @size += entry.leaves
    start += entry.outline().byte_size()
  }

  if start != pages_end or directory.pages.is_empty() { fail Damaged {} }
  @segment_ends.push(@size)
  if directory.previous == no_link {
    var choices = List<Bits>()
    for pass in take directory.numbering {
      choices.push(Bits.of(take pass.words, pass.size) else fail Damaged {})
    }

    @numbering = Numbering.from_choices(choices, @size) else fail Damaged {}
  } else if not directory.numbering.is_empty() {
    fail Damaged {}
  }
}

pub fn Catalog.segment_count(self) -> Size { @segment_ends.size }

pub fn Catalog.numbers_at(self, take ranks: List<Int>) -> List<Size> {
  claim result.size == old ranks.size
  claim every at, rank in old ranks { rank < 0 or result[at] == @numbering.index_of(rank) + 1 }

  @numbering.to_indexes(edit ranks)
  ranks.map(index => Size(index + 1))
}

// A list of keys leaves out the numbers that aren't in use, so whatever makes or reads one has to
// ask this. Otherwise lines would get the wrong diagrams.
pub inline fn Catalog.is_in_use(self, number: Int) -> Bool { 1 <= number <= @size }

// Skips the numbers that aren't in use.
pub fn Catalog.ranks_of(self, numbers: [Int]) -> List<Int> {
  // These are the ranks that `numbers_at` gives those numbers for.
  spec in_use = numbers.filter(number => 1 <= number <= @size)
  claim result.size == in_use.size
  claim every at, rank in result { rank >= 0 and @numbering.index_of(rank) + 1 == in_use[at] }

  var ranks = List<Int>()
  ranks.reserve(numbers.size)
  for number in numbers {
    if @is_in_use(number) { ranks.push(number - 1) }
  }

  @numbering.to_ranks(edit ranks)
  ranks
}

pub fn Catalog.page_with(self, rank: Size) -> Size {
  require rank < @size

  @pages.partition_point(listing => listing.first_rank <= rank) - 1
}

// The pages' positions, in a list for each kind, in the kinds' order.
pub fn Catalog.pages_by_kind(self) -> List<List<Size>> {
  sorted = List.filled_by(@pages.size, at => Size(at)).sorted_by(at => @pages[at].entry.kind())
  sorted.chunks_by(at => @pages[at].entry.kind()).map(same => same.list())
}

// For each rank, the add that brought its diagram, counting from 0.
pub fn Catalog.batches(self) -> List<Size> {
  var batches = @numbering.batches(@segment_ends.first() else 0)
  last_merged = batches.max() else 0
  for segment, end in @segment_ends { batches.grow_to(end, last_merged + segment) }
  batches
}
