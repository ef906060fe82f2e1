part of page

// Finds one leaf's key without walking from the start of the page. Bookmarks aren't saved.

const bookmark_spacing = 8

// Each bookmark is a word that says where a walk is, and then the words of the path that its next
// leaf starts from.
pub type MarkedPage {
  pub readonly page: Page,
  bookmarks: List<u64>,
  stride: Size,
  mean_tail_bits: Size,
}

// No count in a page of several keys is larger than `max_key_bits`.
const count_bits = 21
const count_mask = (1 << count_bits) - 1

// Takes a page that's within its capacity, and the keys that it has been unpacked to.
pub simd fn MarkedPage.of(take page: Page, keys: [Row]) -> MarkedPage {
  leaves = page.outline.leaves
  var walk = page.walk_from(0, 0, 0), positions = List<u64>(), deepest = 0
  for at in 0..leaves by bookmark_spacing {
    if at > 0 {
      for _ in 0..bookmark_spacing { _ = page.next_leaf(edit walk) }
    }

    positions.push(u64(walk.closed | (walk.shared << count_bits) | (walk.tail << (2 * count_bits))))
    deepest = max(deepest, walk.shared)
  }

  stride = 1 + (deepest * page.outline.layout.width).ceil_div(64)
  key_rows = page.outline.layout.key_rows()
  var bookmarks = List.filled(positions.size * stride + 8 * key_rows, u64(0))
  for i, position in positions {
    bookmarks[i * stride] = position
    first = i * bookmark_spacing * key_rows
    for word in 0..stride - 1 {
      bookmarks[i * stride + 1 + word] = keys[first + word / 8][word % 8]
    }
  }

  MarkedPage { mean_tail_bits: page.outline.tail_bits / leaves, page, bookmarks, stride }
}

// One row of a leaf's key.
pub inline fn MarkedPage.key_row(self, leaf: Size, column: Size) -> Row {
  at = leaf / bookmark_spacing * @stride
  position = Int(@bookmarks[at])
  var walk = @page.walk_from(
    position & count_mask,
    (position >> count_bits) & count_mask,
    @page.tails_start + (position >> (2 * count_bits)),
  )

  // Whatever comes after the bookmark's own words is replaced by the first leaf's labels.
  skipped = column * row_bits
  var path = rows.row_at(@bookmarks, at + 1 + 8 * column), left = leaf % bookmark_spacing
  loop {
    next = @page.next_leaf(edit walk)
    path = spliced(path, next.shared_bits - skipped, @page.row_from(next.labels_origin + skipped))
    if left == 0 {
      key = spliced(path, next.path_bits - skipped, @page.row_from(next.tail_origin + skipped))
      return spliced(key, @page.outline.layout.key_bits() - skipped, rows.blank)
    }

    left -= 1
  }
}

// These start the cache misses of `key_row`. The second needs what the first fetches.
pub inline fn MarkedPage.prefetch_bookmark(self, leaf: Size) {
  at = leaf / bookmark_spacing * @stride
  @bookmarks.prefetch(at)
  @bookmarks.prefetch(at + 8)
}

pub inline fn MarkedPage.prefetch_strings(self, leaf: Size) {
  position = Int(@bookmarks[leaf / bookmark_spacing * @stride])
  closed = position & count_mask
  labels = (@page.labels_start + closed * @page.outline.layout.width) >> 3
  tail_bits = (position >> (2 * count_bits)) + leaf % bookmark_spacing * @mean_tail_bits
  tail = (@page.tails_start + tail_bits - @page.outline.layout.key_bits() + @mean_tail_bits) >> 3
  @page.padded.prefetch(closed >> 2)
  @page.padded.prefetch(labels)
  @page.padded.prefetch(labels + 64)
  @page.padded.prefetch(tail)
  @page.padded.prefetch(tail + 64)
}
