part of page

// Finds some keys in a page without unpacking it. Most leaves are passed over by their shape alone.

pub spec fn Page.is_in_order(self) -> Bool {
  every b in 0..@outline.leaves {
    every a in 0..b { is_at_most(@digits_of(a), @digits_of(b)) }
  }
}

pub spec fn are_in_order(keys: [Row]) -> Bool {
  every b in 0..keys.size {
    every a in 0..b { is_at_most(digits_of(keys[a]), digits_of(keys[b])) }
  }
}

// A leaf that's found has the key. If all is in order and none is found, then no leaf has it.
pub spec fn Page.is_answer(self, found: Size?, key: Row, is_ordered: Bool) -> Bool {
  if found is some(leaf) { return leaf < @outline.leaves and @has_row(leaf, 0, key) }
  not is_ordered or every leaf in 0..@outline.leaves { not @has_row(leaf, 0, key) }
}

// Takes increasing keys of one row, and returns the leaf of each that's here. Returns none if the
// part of the page that it needed makes no sense.
pub simd fn Page.search(self, keys: [Row]) -> List<Size?>? {
  spec is_ordered = @is_in_order() and are_in_order(keys)
  claim if result is some(answers) {
    answers.size == keys.size and every i, key in keys { @is_answer(answers[i], key, is_ordered) }
  }

  if not @has_whole_shape() { return none }

  var found: List<Size?> = List.filled(keys.size, none)
  if keys.is_empty() { return found }

  (bytes, width, key_bits) = (@padded[..], @outline.layout.width, @outline.layout.key_bits())
  (leaves, tails_end) = (@outline.leaves, @tails_start + @outline.tail_bits)
  in_key = spliced([u64.max_value(); 8], key_bits, rows.blank)
  proof mask_is_key(in_key, only_row, key_bits)
  var walk = @walk_from(0, 0, @tails_start), leaf = 0, own = rows.blank, at = 0, wanted = keys[0]
  loop {
    invariant leaf < leaves
      and walk.is_before_leaf(self, leaf)
      and @has_start(leaf, 0, own, @shared_bits(leaf))
    invariant @is_searched(keys, found, at, leaf, is_ordered) and wanted == keys[at]

    spec (above, before) = (walk, own)
    var path_bits = walk.descend(bytes, width)
    proof walk_descends(self, leaf, above, walk, path_bits)
    if walk.shared_bits < 0 or path_bits > key_bits { return none }
    if not @tails_start <= walk.tail <= tails_end - key_bits + path_bits { return none }

    path = walk.path_after(bytes, only_row, own)
    whole = walk.with_tail(bytes, only_row, path, path_bits)
    own = rows.row_of(k => whole[k] & in_key[k])
    proof {
      path_is_rebuilt(self, leaf, walk, only_row, before, path)
      key_is_rebuilt(self, leaf, walk, only_row, path, whole)
      rest_is_masked(self, leaf, 0, whole, in_key, own)
    }

    while not rows.is_before(own, wanted) {
      spec so_far = found
      if rows.differences(own, wanted) == 0 { found[at] = leaf }
      proof key_is_settled(self, keys, so_far, found, at, leaf, own, is_ordered)
      at += 1
      if at == keys.size { return found }
      wanted = keys[at]
    }

    // A leaf that shares the bit where this one falls short of the key falls short there too.
    matched = rows.common_bits(own, wanted)
    loop {
      invariant leaf < leaves and walk.is_at_leaf(self, leaf) and path_bits == @path_bits(leaf)

      // Each leaf that's passed over has `own`'s bits, up to the one that falls short.
      invariant @has_start(leaf, 0, own, matched + 1)
        and @is_searched(keys, found, at, leaf, is_ordered)

      spec below = walk
      walk.ascend(bytes, width, key_bits, path_bits)
      proof {
        walk_ascends(self, leaf, below, walk)
        leaf_falls_short(self, keys, found, at, leaf, own, is_ordered)
        start_carries_on(self, leaf + 1, own, matched + 1)
      }

      leaf += 1
      if leaf == leaves { return found }
      if walk.shared_bits <= matched { break }

      spec passed = walk
      path_bits = walk.descend(bytes, width)
      proof walk_descends(self, leaf, passed, walk, path_bits)
    }
  }
}
