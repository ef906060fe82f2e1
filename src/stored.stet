// A register that's read from its file a page at a time. An add never changes the pages that are
// there, so this stays as it was when it was opened.
import cores
import io
import ./catalog { Catalog, Damaged, Head, Link, checksum_of, head_size, magic, marker }
import ./interrupted { LastAdd, Stage }
import ./old_format { NotARegister }
import ./page { Page }
import ./rows { Row }

// A register in the old format, or one from a pipe, is held as the bytes of a new one.
type Source = file(io.File) | image(List<u8>)

// `counted_size` is how many of the catalog's diagrams the slot that counts leads to.
pub type Stored {
  source: Source,
  pub readonly head: Head,
  pub readonly catalog: Catalog,
  counted_size: Size,
}

pub fn Stored.last_add(self) -> LastAdd { LastAdd.of(@head, @counted_size, @catalog.size) }

// This only reads. To answer from a register, open it with `adding.open_finished`.
pub fn Stored.open(path: Path) -> Stored {
  if io.stat(path)?.kind is not some(:file) { return Stored.of_bytes(io.read(path)) }

  file = io.open(path)
  if not has_magic(file) { return Stored.of_bytes(file.read_all()) }

  Stored.of(settled_head_of(file), :file(file))
}

// If an add may be writing the head, or still saving what it links to, this waits for it to end.
fn settled_head_of(file: io.File) -> Head {
  glimpse: Head? = head_of(file) catch Damaged {} { none }
  if glimpse is some(head) and Stage.of_head(head).lookup is :answer { return head }

  file.lock(shared: true)
  settled = head_of(file)

  // That add may have been interrupted, and its numbers can't be given until they're on the disk.
  // One that can't be synced, such as a DVD, has nothing to lose.
  if Stage.of_head(settled).lookup is :finish {
    file.sync() catch io.Error { reason: :read_only | :invalid | :unsupported, .. } {}
  }

  file.unlock()
  settled
}

// Takes a file that begins with the magic bytes, and that no add is changing.
pub fn Stored.of_locked(take file: io.File) -> Stored { Stored.of(head_of(file), :file(file)) }

pub fn Stored.file(self) -> read io.File? {
  if @source is :file(file) { file } else { none }
}

pub fn Stored.of_bytes(take file: List<u8>) -> Stored {
  image = if file.starts_with(magic) { file } else { old_format.converted(file) }
  head = Head.decode(image.first_items(head_size))
  check_ending(head, image.size, image[min(head.last.end, image.size)..].first_items(marker.size))
  Stored.of(head, :image(image))
}

fn Stored.of(head: Head, take source: Source) -> Stored {
  counted = source.catalog_at(head.last)
  var stored = Stored { counted_size: counted.size, catalog: counted, source, head }
  if interrupted.newer_link(head) is some(link) { stored.follow_if_whole(link) }
  stored
}

// Takes the catalog that the link leads to, unless any of its pages is missing or damaged.
fn Stored.follow_if_whole(edit self, newer: Link) {
  if newer.end > @source.size() { return }

  longer = @source.catalog_at(newer) catch Damaged {} { return }
  shorter = replace(edit @catalog, longer)
  @check_all() catch Damaged {} { @catalog = shorter }
}

fn Source.catalog_at(self, last: Link) -> Catalog {
  Catalog.read(last, (start, size) => {
    var found = List.filled(size, u8(0))
    @read(start, edit found)
    found
  })
}

fn Source.size(self) -> Size {
  match self {
    :file(file) => file.size()
    :image(image) => image.size
  }
}

pub fn has_magic(file: io.File) -> Bool { up_to(magic.size, file, 0) == magic.bytes }

fn head_of(file: io.File) -> Head {
  head = Head.decode(up_to(head_size, file, 0))
  check_ending(head, file.size(), up_to(marker.size, file, head.last.end))
  head
}

fn up_to(size: Size, file: io.File, start: Size) -> List<u8> {
  var found = List.filled(size, u8(0))
  found.truncate(file.read_at(start, edit found))
  found
}

// Only an interrupted add may have left anything after the last directory. A copy that was made
// during one can have the head from before it, but then the marker comes next.
fn check_ending(head: Head, file_size: Size, next: [u8]) {
  if file_size < head.last.end { fail Damaged {} }
  if not head.state.is_adding and not marker.starts_with(next) { fail Damaged {} }
}

fn Source.read(self, start: Size, edit into: [u8]) {
  match self {
    :file(file) => if file.read_at(start, edit into) < into.size { fail Damaged {} }
    :image(image) => into.copy_from(image[start..start + into.size])
  }
}

fn Stored.read_checked(self, at: Size, edit into: [u8]) {
  listing = @catalog.pages[at]
  @source.read(listing.start, edit into)
  if checksum_of(into) != listing.entry.checksum { fail Damaged {} }
}

const pages_per_group = 16

// Shares the pages among the cores, as groups of their positions.
pub inline fn Stored.map_page_groups<R: Copy + Owned, E: Copy>(
  self,
  visit: concurrent fn([Size]) -> R fails E,
) -> List<R> {
  pages = List.filled_by(@catalog.pages.size, at => Size(at))
  cores.map(pages.chunks(pages_per_group).list(), group => visit(group))
}

pub fn Stored.check_all(self) {
  _ = @map_page_groups(group => {
    var buffer = List<u8>()
    for at in group { @check(at, edit buffer) }
  })
}

// Reads a page just to compare its checksum.
pub fn Stored.check(self, at: Size, edit buffer: List<u8>) {
  size = @catalog.pages[at].entry.outline().byte_size()
  buffer.grow_to(size, 0)
  @read_checked(at, edit buffer[..size])
}

pub fn Stored.page(self, at: Size) -> Page {
  Page.filled_by(@catalog.pages[at].entry.outline(), (edit into) => @read_checked(at, edit into))
}

// Reads a page, checks its structure too, and makes `keys` its keys.
pub fn Stored.unpack(self, at: Size, edit keys: List<Row>) -> Page {
  entry = @catalog.pages[at].entry
  page = @page(at)
  if not page.unpack(edit keys) { fail Damaged {} }

  key_rows = page.outline.layout.key_rows()
  keys.truncate(entry.leaves * key_rows)
  if keys[0][0] != entry.low_word or keys[keys.size - key_rows][0] != entry.high_word {
    fail Damaged {}
  }

  page
}
