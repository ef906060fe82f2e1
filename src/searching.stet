part of page

// Finds some keys in a page without unpacking it. Most leaves are passed over by their shape alone.

// Takes increasing keys of one row, and returns the leaf of each that's here. Returns none if the
// part of the page that it needed makes no sense.
pub simd fn Page.search(self, keys: [Row]) -> List<Size?>? {
  if not @has_whole_shape() { return none }

  var found: List<Size?> = List.filled(keys.size, none)
  if keys.is_empty() { return found }

  (bytes, width, key_bits) = (@padded[..], @outline.layout.width, @outline.layout.key_bits())
  (leaves, tails_end) = (@outline.leaves, @tails_start + @outline.tail_bits)
  in_key = spliced([u64.max_value(); 8], key_bits, rows.blank)
  var walk = @walk_from(0, 0, @tails_start), leaf = 0, own = rows.blank, at = 0, wanted = keys[0]
  loop {
    var path_bits = walk.descend(bytes, width)
    if walk.shared_bits < 0 or path_bits > key_bits { return none }
    if not @tails_start <= walk.tail <= tails_end - key_bits + path_bits { return none }

    whole = walk.with_tail(bytes, only_row, walk.path_after(bytes, only_row, own), path_bits)
    own = rows.row_of(k => whole[k] & in_key[k])
    while not rows.is_before(own, wanted) {
      if rows.differences(own, wanted) == 0 { found[at] = leaf }
      at += 1
      if at == keys.size { return found }
      wanted = keys[at]
    }

    // A leaf that shares the bit where this one falls short of the key falls short there too.
    matched = rows.common_bits(own, wanted)
    loop {
      walk.ascend(bytes, width, key_bits, path_bits)
      leaf += 1
      if leaf == leaves { return found }
      if walk.shared_bits <= matched { break }
      path_bits = walk.descend(bytes, width)
    }
  }
}
