// A page of three-crossing keys that begin with these steps.
fn page_of(first_steps: [u64], is_signed: Bool = false) -> (Entry, Page) {
  words = first_steps.map(step => step << 61) + List.filled(page.slack_words, u64(0))
  entered_page(
    Kind { crossings: 3, is_signed },
    words,
    List.filled_by(first_steps.size, at => Size(at)),
  )
}

fn catalog_in(file: [u8]) -> Catalog {
  Catalog.read(
    Head.decode(file[..head_size]).last,
    (start, size) => file[start..start + size].list(),
  )
}

// Appends a segment, whose directory `change` may spoil.
fn with_segment(file: [u8], pages: [(Entry, Page)], change: fn(edit Directory)) -> List<u8> {
  var directory = Directory {
    previous: Head.decode(file[..head_size]).last,
    pages: pages.map(((entry, _)) => entry),
  }

  change(edit directory)
  var longer = concat([file, marker]) + pages.flat_map(((_, made)) => made.bytes().list())
  head = new_head(Link.to(directory.encoded(), longer.size))
  longer[..head_size].copy_from(head)
  longer + directory.encoded()
}

type DirectoryLink = Link where it.end >= head_size

fn head_bytes(state: State, last: Link, spare: Link) -> List<u8> {
  (first, second) = if state.slot == 0 { (last, spare) } else { (spare, last) }
  concat([magic, [state.encoded()], first.encoded(), second.encoded()])
}

test "a head reads back, unless a bit flips that an add couldn't have been writing" (
  state: State,
  last: DirectoryLink,
) {
  head = Head { state, last, spare: retired }
  stored = head_bytes(state, last, retired)
  expect Head.decode(stored) == head

  spare = slot_start(1 - head.state.slot)
  for at in 8 * state_start..8 * head_size {
    var flipped = copy stored
    flipped[at / 8] ^= u8(1) << (at % 8)
    if head.state.is_adding and spare <= at / 8 < spare + slot_size {
      expect Head.decode(flipped) == Head { ..head, spare: none }
    } else {
      expect Head.decode(flipped) fails Damaged {}
    }
  }
}

test "an empty register is just a head" {
  file = file_of([], Numbering.of([]))
  expect file.size == head_size
    and catalog_in(file).size == 0
    and catalog_in(file).batches().is_empty()
}

test "later segments are numbered after a merged one" {
  merged = file_of([page_of([0, 1]), page_of([2])], Numbering.of([1, 0, 1]))
  file = with_segment(merged, [page_of([3, 4])], (edit _directory) => {})
  catalog = catalog_in(file)
  expect catalog.size == 5 and catalog.segment_count() == 2
  expect catalog.batches() == [1, 0, 1, 2, 2]
  expect catalog.numbers_at([0, 1, 2, 3, 4]) == [2, 1, 3, 4, 5]
  expect catalog.ranks_of([0, 1, 2, 3, 4, 5, 6]) == [1, 0, 2, 3, 4]
  expect List.filled_by(5, rank => catalog.page_with(rank)) == [0, 0, 1, 2, 2]
  for listing in catalog.pages {
    stored = file[listing.start..listing.start + listing.entry.outline().byte_size()]
    expect checksum_of(stored) == listing.entry.checksum
  }
}

test "a directory that doesn't fit its segment is damage, even with a good checksum" {
  (flaw, wild) = (each(0..9), each(1 << 20, 1 << 56))
  first = file_of([page_of([0])], Numbering.of([]))
  file = with_segment(first, [page_of([1, 2]), page_of([3])], (edit directory) => match flaw {
    0 => directory.pages[1].crossings = wild
    1 => directory.pages[1].leaves = wild
    2 => directory.pages[1].nodes = wild
    3 => directory.pages[1].tail_bits = wild
    4 => directory.previous.end = wild
    5 => directory.previous.start = wild
    6 => directory.pages.reverse()
    7 => directory.pages.truncate(1)
    else => directory.numbering.push(SavedBits { words: [0], size: 3 })
  })

  expect catalog_in(file) fails Damaged {}
}

test "a directory says which pages are signed, and they come after the unsigned ones" {
  (unsigned, signed) = (page_of([1, 2]), page_of([0], is_signed: true))
  catalog = catalog_in(file_of([unsigned, signed], Numbering.of([])))
  expect catalog.pages.map(listing => listing.entry) == [unsigned.0, signed.0]
  expect catalog.pages_by_kind() == [[0], [1]]
  expect catalog_in(file_of([signed, unsigned], Numbering.of([]))) fails Damaged {}
}

test "earlier versions read a directory just when it has no signed page" {
  is_signed = each(false, true)
  directory = Directory { previous: no_link, pages: [page_of([0]).0, page_of([1], is_signed).0] }
  expect (bytes.try_decode<Directory>(directory.encoded()) is none) == is_signed
}

test "flags that don't fit a directory's pages are damage" {
  entry = page_of([0]).0
  encoded =
    Directory { previous: no_link, pages: [Entry { ..entry, crossings: 0 }, entry] }.encoded()
  expect Directory.decode(concat([encoded, [0, 1]])).pages[1].is_signed
  flags = each<List<u8>>([0], [0, 1, 0], [0, 2], [1, 1])
  expect Directory.decode(encoded + flags) fails Damaged {}
}
