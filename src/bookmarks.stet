part of page

// Finds one leaf's key without walking from the start of the page. Bookmarks aren't saved.

const bookmark_spacing = 8

// Each bookmark is a word that says where a walk is, and then the words of the path that its next
// leaf starts from.
pub type MarkedPage {
  pub readonly page: Page,
  bookmarks: List<u64>,
  stride: Count,
  key_bits: Size,
  pub readonly key_rows: Size,
  mean_tail_bits: Size,
}

// No count in a page of several keys is larger than `max_key_bits`.
const count_bits = 21
const count_mask = (1 << count_bits) - 1
type Count = Int where 0 <= it <= count_mask

pub type Leaf = Int where 0 <= it < max_leaves

// Takes a page that's within its capacity, and the keys that it has been unpacked to.
pub simd fn MarkedPage.of(take page: Page, keys: [Row]) -> MarkedPage {
  claim result.page == old page
  claim if (old page).is_within_capacity() and (old page).is_unpacked_to(keys) {
    result.is_marked()
  }

  Outline { layout, leaves, .. } = page.outline
  count = leaves.ceil_div(bookmark_spacing)

  // This walk counts in steps.
  var walk = page.walk_from(0, 0, 0), positions = List.filled(count, u64(0)), deepest = 0
  spec is_good = page.is_within_capacity() and page.is_unpacked_to(keys)
  for i in 1..count {
    invariant walk.counts_steps_to(page, (i - 1) * bookmark_spacing)
      and positions.size == count
      and deepest >= 0
    invariant if is_good {
      every j in 0..min(i, count) {
        is_position(positions[j], page, j * bookmark_spacing, deepest)
      }
    }

    for passed in 0..bookmark_spacing {
      invariant walk.counts_steps_to(page, (i - 1) * bookmark_spacing + passed)

      depth = walk.descend(page.padded, 1)
      walk.ascend(page.padded, 1, layout.steps, depth)
    }

    closed = walk.labels_origin - page.labels_start
    proof if is_good { position_fits(page, i * bookmark_spacing) }
    positions[i] = u64(
      walk.shared_bits | (closed << count_bits) | ((walk.tail * layout.width) << (2 * count_bits))
    )
    deepest = max(deepest, walk.shared_bits)
  }

  stride = 1 + (deepest * layout.width).ceil_div(64)
  key_rows = layout.key_rows()
  var bookmarks = List.filled(count * stride + 8 * key_rows, u64(0))
  for i, position in positions {
    spec before = bookmarks
    bookmarks[i * stride] = position
    for column in 0..(stride - 1).ceil_div(8) {
      at = i * stride + 1 + 8 * column
      bookmarks[at..at + 8].copy_from(keys[i * bookmark_spacing * key_rows + column])
    }

    proof if is_good {
      one_more_bookmark(before, bookmarks, page, keys, i, stride, deepest)
    }
  }

  mean_tail_bits = page.outline.tail_bits / leaves
  MarkedPage { page, bookmarks, stride, key_bits: layout.key_bits(), key_rows, mean_tail_bits }
}

pub spec fn Page.is_within_capacity(self) -> Bool {
  @outline.leaves == 1 or @outline.leaves * @key_bits() <= max_key_bits
}

pub spec fn MarkedPage.is_marked(self) -> Bool {
  @key_bits == @page.key_bits()
    and every at in 0..(@page.outline.leaves + bookmark_spacing - 1) / bookmark_spacing {
      is_bookmark(@bookmarks, @page, at, @stride)
    }
}

// One row of a leaf's key.
pub inline fn MarkedPage.key_row(self, leaf: Leaf, column: Column) -> Row {
  proved require column.at < column.of
  spec is_good = @is_marked() and leaf < @page.outline.leaves
  claim if is_good { @page.has_row(leaf, column.at, result) }

  (bytes, width, key_bits) = (@page.padded[..], @page.outline.layout.width, @key_bits)
  at = leaf / bookmark_spacing * @stride
  (shared, closed, tail) = position_in(@bookmarks[at])
  var walk = @page.walk_from(shared, closed, @page.tails_start + tail)

  // Whatever comes after the bookmark's own words is replaced by the first leaf's labels.
  var path = rows.row_at(@bookmarks, at + 1 + 8 * column.at), left = leaf % bookmark_spacing
  proof if is_good {
    bookmark_is_read(@bookmarks, @page, leaf / bookmark_spacing, @stride, column.at, path)
  }

  loop {
    spec own = leaf - left

    // The path has all that the next leaf shares with the one before it.
    invariant if is_good {
      walk.is_before_leaf(@page, own)
        and @page.has_start(own, column.at, path, @page.shared_bits(own))
    }

    spec (above, before) = (walk, path)
    path_bits = walk.descend(bytes, width)
    path = walk.path_after(bytes, column, path)
    proof if is_good {
      walk_descends(@page, own, above, walk, path_bits)
      path_is_rebuilt(@page, own, walk, column, before, path)
    }

    if left == 0 {
      whole = walk.with_tail(bytes, column, path, path_bits)
      key = spliced(whole, column.share_of(key_bits), rows.blank)
      proof if is_good {
        key_is_rebuilt(@page, own, walk, column, path, whole)
        rest_is_cleared(@page, own, column.at, whole, key)
      }

      return key
    }

    spec below = walk
    walk.ascend(bytes, width, key_bits, path_bits)
    proof if is_good {
      walk_ascends(@page, own, below, walk)
      start_is_shared(@page, own + 1, column.at, path, path_bits)
    }

    left -= 1
  }
}

inline fn position_in(word: u64) -> (Count, Count, Count) {
  (
    Int(word & count_mask),
    Int((word >> count_bits) & count_mask),
    Int((word >> (2 * count_bits)) & count_mask),
  )
}

// These start the cache misses of `key_row`. The second needs what the first fetches.
pub inline fn MarkedPage.prefetch_bookmark(self, leaf: Leaf) {
  at = leaf / bookmark_spacing * @stride
  @bookmarks.prefetch(at)
  @bookmarks.prefetch(at + 8)
}

pub inline fn MarkedPage.prefetch_strings(self, leaf: Leaf) {
  (_, closed, tail) = position_in(@bookmarks[leaf / bookmark_spacing * @stride])
  labels = (@page.labels_start + closed * @page.outline.layout.width) >> 3
  likely_end = @page.tails_start + tail + (leaf % bookmark_spacing + 1) * @mean_tail_bits
  key = (likely_end - @key_bits) >> 3
  @page.padded.prefetch(closed >> 2)
  @page.padded.prefetch(labels)
  @page.padded.prefetch(labels + 64)
  @page.padded.prefetch(key)
  @page.padded.prefetch(key + 64)
}
