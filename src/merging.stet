// Makes one tree of all of a register's segments.
import cores
import ./catalog { Damaged, Entry }
import ./keys { Kind }
import ./numbering { Numbering }
import ./page { Outline, Page }
import ./pile { Pile, SortedPile }
import ./rows { Row }
import ./stored { Stored }

// The file of a register that has the same diagrams and numbers, in one segment.
pub fn merged(stored: Stored) -> List<u8> {
  old_batches = stored.catalog.batches()
  shelves = cores.map(stored.catalog.pages_by_kind(), group => {
    pile = pile_of(stored, group)
    by_index = group.flat_map(at => {
      listing = stored.catalog.pages[at]
      old_batches[listing.first_rank..listing.first_rank + listing.entry.leaves].list()
    })

    (
      List.filled_by(pile.page_count(), at => pile.page(at)),
      pile.order.map(index => by_index[index]),
    )
  })

  var pages = List<(Entry, Page)>(), batches = List<Size>()
  for (some_pages, some_batches) in take shelves {
    pages.append(some_pages)
    batches.append(some_batches)
  }

  catalog.file_of(pages, Numbering.of(batches))
}

// The part of the one tree that has this kind of key, as if it weren't cut into pages.
pub data Branch { kind: Kind, outline: Outline }

pub fn branches(stored: Stored) -> List<Branch> {
  cores.map(stored.catalog.pages_by_kind(), group => {
    pile = pile_of(stored, group)
    Branch { kind: pile.kind, outline: pile.outline() }
  })
}

// Takes pages of one kind.
fn pile_of(stored: Stored, pages: [Size]) -> SortedPile {
  var pile = Pile(stored.catalog.pages[pages[0]].entry.kind()), unpacked = List<Row>()
  for at in pages {
    key_rows = stored.unpack(at, edit unpacked).outline.layout.key_rows()
    for key in unpacked.chunks(key_rows) { pile.push(key) }
  }

  sorted = pile.sorted()
  if not sorted.repeats.is_empty() { fail Damaged {} }
  sorted
}
