part of page

// The first row of a leaf's key, as `rows.digits_of` would give it.
spec fn Page.digits_of(self, leaf: Int) -> [Int] {
  opaque

  claim result.size == row_bits
    and every at in 0..row_bits { result[at] == Int(@key_bit(leaf, at)) }

  range_list(0, row_bits).map(at => Int(@key_bit(leaf, at)))
}

proof fn row_is_leaf(page: Page, leaf: Int, row: Row) {
  claim page.has_row(leaf, 0, row) == (digits_of(row) == page.digits_of(leaf))
  claim if page.has_row(leaf, 0, row) { ends_by(row, page.key_bits()) }
}

spec fn ends_by(row: Row, count: Int) -> Bool {
  every at in count..row_bits { not bit_at(row, at) }
}

// The keys before `at` are answered, and the leaves before `leaf` are before all the other keys.
spec fn Page.is_searched(
  self,
  keys: [Row],
  found: [Size?],
  at: Int,
  leaf: Int,
  is_ordered: Bool,
) -> Bool {
  0 <= at < keys.size and @is_answered(keys, found, at, leaf, is_ordered)
}

spec fn Page.is_answered(
  self,
  keys: [Row],
  found: [Size?],
  at: Int,
  leaf: Int,
  is_ordered: Bool,
) -> Bool {
  0 <= at <= keys.size == found.size
    and leaf >= 0
    and (every i in 0..at { @is_answer(found[i], keys[i], is_ordered) })
    and (every i in at..keys.size { found[i] is none })
    and (not is_ordered or every i in at..keys.size {
      every passed in 0..leaf { not @has_row(passed, 0, keys[i]) }
    })
}

proof fn key_is_settled(
  page: Page,
  keys: [Row],
  before: [Size?],
  after: [Size?],
  at: Int,
  leaf: Size,
  own: Row,
  is_ordered: Bool,
) {
  require page.is_searched(keys, before, at, leaf, is_ordered), leaf < page.outline.leaves
  require not is_ordered or page.is_in_order()
  require page.has_row(leaf, 0, own), is_at_most(digits_of(keys[at]), digits_of(own))
  require after == if own == keys[at] { before.with_item_at(at, some(leaf)) } else { before }
  claim page.is_answered(keys, after, at + 1, leaf, is_ordered)

  if is_ordered and own != keys[at] {
    prove every later in leaf..page.outline.leaves { not page.has_row(later, 0, keys[at]) } by {
      row_is_leaf(page, leaf, own)
      row_is_leaf(page, later, keys[at])
      if digits_of(own) == digits_of(keys[at]) { bits.same_string(own, keys[at]) }
    }
  }
}

proof fn leaf_falls_short(
  page: Page,
  keys: [Row],
  found: [Size?],
  at: Int,
  leaf: Int,
  own: Row,
  is_ordered: Bool,
) {
  require page.is_searched(keys, found, at, leaf, is_ordered), not is_ordered or are_in_order(keys)
  require not is_at_most(digits_of(keys[at]), digits_of(own)), ends_by(own, page.key_bits())
  require page.has_start(leaf, 0, own, parting(digits_of(own), digits_of(keys[at]), 0) + 1)
  claim page.is_searched(keys, found, at, leaf + 1, is_ordered)

  matched = parting(digits_of(own), digits_of(keys[at]), 0)
  prove every i in 0..matched + 1 { page.digits_of(leaf)[i] == digits_of(own)[i] }

  if is_ordered {
    prove every i in at..keys.size { not page.has_row(leaf, 0, keys[i]) } by {
      row_is_leaf(page, leaf, keys[i])
    }
  }
}

proof fn start_carries_on(page: Page, leaf: Int, row: Row, count: Int) {
  require 0 < leaf, page.has_start(leaf - 1, 0, row, count)
  claim page.has_start(leaf, 0, row, min(count, page.shared_bits(leaf)))
}
