// A succinct prefix tree of keys that all have the same number of steps.
//
// A key's path ends as soon as no other key shares it. The tree is three strings of bits, each in
// depth-first order, which is also the keys' sorted order:
//
//   shape   a 1 on entering each node below the root, and a 0 on leaving it: two bits per node
//   labels  the step that leads to each of those nodes
//   tails   for each leaf, the rest of its key
//
// So the keys 0120, 0131 and 2000 have the shape 11101000 10, the labels 0 1 2 3 2, and the tails
// 0, 1 and 000.
//
// A run of zeros and then a run of ones lead from one leaf to the next. To save walking from the
// start, a tree in memory has a bookmark at every 32nd leaf. Bookmarks aren't saved.
import ./bits { Bits, Width }

const bookmark_spacing = 32

// A key is a string of bits: `steps` fields of `width` bits, padded with zeros to whole words.
pub data Layout { steps: Size, width: Width } where steps > 0

pub fn Layout.key_bits(self) -> Size { @steps * @width }
pub fn Layout.key_words(self) -> Size { (@key_bits() + 63) / 64 }
pub fn Layout.key_rows(self) -> Size { (@key_bits() + 511) / 512 }

pub data Strings { shape: Bits, labels: Bits, tails: Bits }

pub type Tree {
  pub readonly layout: Layout,
  pub readonly strings: Strings,
  pub readonly size: Size = 0,
  bookmarks: List<Leaf> = [],
  bookmark_keys: List<u64> = [],
  bookmark_heads: List<u64> = [],  // Each key's first word again, so that a search stays in cache.
}

// Where a leaf ends in each string. `shared` is how many bits of its path it has in common with the
// leaf before, and `path` how many there are. The default is the place before the first leaf.
data Leaf {
  shared: Int = 0,
  path: Int = 0,
  shape_end: Size = 0,
  labels_end: Size = 0,
  tails_end: Int = 0,
}

fn Leaf.labels_start(self) -> Int { @labels_end - (@path - @shared) }

// Returns none unless the strings describe one or more keys in increasing order.
pub fn Tree.of(layout: Layout, take strings: Strings) -> Tree? {
  if layout.key_bits() > strings.labels.size + strings.tails.size { return none }

  var tree = Tree { layout, strings }, leaf = Leaf {}
  var key = List.filled(layout.key_words(), u64(0))
  while tree.after(leaf) is some(next) {
    if not tree.can_follow(next, key) { return none }
    leaf = next
    tree.read_labels(leaf, edit key)
    if tree.size % bookmark_spacing == 0 {
      tree.read_tail(leaf, edit key)
      tree.bookmarks.push(leaf)
      tree.bookmark_keys.extend(key)
      tree.bookmark_heads.push(key[0])
    }

    tree.size += 1
  }

  if tree.is_last(leaf) { tree } else { none }
}

// Whether the leaf is inside the strings, and its key is greater than the one before.
inline fn Tree.can_follow(self, leaf: Leaf, previous_key: [u64]) -> Bool {
  if leaf.shared < 0 or leaf.path > @layout.key_bits() { return false }
  if leaf.labels_end > @strings.labels.size or leaf.tails_end > @strings.tails.size { return false }

  branch = bits.field(@strings.labels.words, leaf.labels_start(), @layout.width)
  @size == 0 or branch > bits.field(previous_key, leaf.shared, @layout.width)
}

// Whether all that's left after the leaf is the way back up to the root.
fn Tree.is_last(self, leaf: Leaf) -> Bool {
  leaf.shape_end + leaf.path / @layout.width == @strings.shape.size
    and leaf.labels_end == @strings.labels.size
    and leaf.tails_end == @strings.tails.size
}

inline fn Tree.after(self, leaf: Leaf) -> Leaf? {
  ups = @strings.shape.run_length(leaf.shape_end, false)
  downs = @strings.shape.run_length(leaf.shape_end + ups, true)
  if downs == 0 { return none }

  shared = leaf.path - ups * @layout.width
  path = shared + downs * @layout.width
  Leaf {
    shared,
    path,
    shape_end: leaf.shape_end + ups + downs,
    labels_end: leaf.labels_end + downs * @layout.width,
    tails_end: leaf.tails_end + @layout.key_bits() - path,
  }
}

// Turns the path of the leaf before into this leaf's.
inline fn Tree.read_labels(self, leaf: Leaf, edit key: [u64]) {
  count = leaf.path - leaf.shared
  bits.overwrite(edit key, leaf.shared, @strings.labels.words, leaf.labels_start(), count)
}

inline fn Tree.read_tail(self, leaf: Leaf, edit key: [u64]) {
  count = @layout.key_bits() - leaf.path
  bits.overwrite(edit key, leaf.path, @strings.tails.words, leaf.tails_end - count, count)
}

// Visits the keys in increasing order.
pub inline fn Tree.each_key(self, visit: fn([u64])) {
  var key = List.filled(@layout.key_words(), u64(0)), leaf = Leaf {}
  while @after(leaf) is some(next) {
    leaf = next
    @read_labels(leaf, edit key)
    @read_tail(leaf, edit key)
    visit(key)
  }
}

// Returns the key that has `rank` keys before it.
pub fn Tree.key_at(self, rank: Size) -> List<u64> {
  require rank < @size

  var key = @bookmark_key(rank / bookmark_spacing).list()
  var leaf = @bookmarks[rank / bookmark_spacing]
  for _ in 0..rank % bookmark_spacing {
    leaf = @after(leaf) else panic("the tree has as many leaves as were counted")
    @read_labels(leaf, edit key)
  }

  @read_tail(leaf, edit key)
  key
}

// Returns how many keys come before this one, or none if it isn't in the tree.
pub fn Tree.find(self, key: [u64]) -> Size? {
  require key.size == @layout.key_words()

  bookmark = @last_bookmark_up_to(key)
  first = bookmark * bookmark_spacing
  var leaf = @bookmarks[bookmark]
  @prefetch_after(leaf)
  var matched = bits.common_length(@bookmark_key(bookmark), 0, key, 0, @layout.key_bits())
  if matched == @layout.key_bits() { return first }

  // `matched` is how far the key has followed the current path. Only a path that leaves the current
  // one within the step where the key did can follow it further.
  for rank in first + 1..min(first + bookmark_spacing, @size) {
    leaf = @after(leaf) else panic("the tree has as many leaves as were counted")
    if leaf.shared > matched { continue }
    if leaf.shared + @layout.width <= matched { return none }

    labels = @strings.labels.words
    count = leaf.path - leaf.shared
    matched = leaf.shared + bits.common_length(labels, leaf.labels_start(), key, leaf.shared, count)
    if matched == leaf.path {
      return if @tail_matches(leaf, key) { rank } else { none }
    }
  }

  none
}

// Starts the cache misses of a walk from this leaf all at once.
inline fn Tree.prefetch_after(self, leaf: Leaf) {
  @strings.shape.words.prefetch(leaf.shape_end / 64)
  @strings.labels.words.prefetch(leaf.labels_end / 64)
  for line in 0..8 {
    @strings.tails.words.prefetch(leaf.tails_end / 64 + 8 * line)
  }
}

fn Tree.tail_matches(self, leaf: Leaf, key: [u64]) -> Bool {
  count = @layout.key_bits() - leaf.path
  bits.common_length(@strings.tails.words, leaf.tails_end - count, key, leaf.path, count) == count
}

// Returns 0 for a key that's before every bookmark.
fn Tree.last_bookmark_up_to(self, key: [u64]) -> Size {
  var low = 0, count = @bookmarks.size
  while count > 1 {
    half = count / 2
    head = @bookmark_heads[low + half]
    is_up_to = if head == key[0] { @bookmark_key(low + half) <= key } else { head < key[0] }
    low += half * Int(is_up_to)
    count -= half
  }

  low
}

inline fn Tree.bookmark_key(self, bookmark: Size) -> [u64] {
  @bookmark_keys[bookmark * @layout.key_words()..(bookmark + 1) * @layout.key_words()]
}

// Builds a tree from keys in increasing order. A key is held back until the next one comes, because
// its path has to be long enough to part from both of its neighbors.
pub type Builder { layout: Layout, strings: Strings, held: List<u64> = [], shared_steps: Size = 0 }

pub fn Builder.new(layout: Layout) -> Builder {
  Builder { layout, strings: Strings { shape: Bits.new(), labels: Bits.new(), tails: Bits.new() } }
}

// allow(slow-guard): it goes through the key anyway.
pub fn Builder.push(edit self, key: [u64]) {
  require key.size == @layout.key_words(), @held[..] < key

  if not @held.is_empty() {
    @write_held(bits.common_length(@held, 0, key, 0, @layout.key_bits()) / @layout.width)
  }

  @held.clear()
  @held.extend(key)
}

fn Builder.write_held(edit self, shared_with_next: Size) {
  depth = max(@shared_steps, shared_with_next) + 1
  width = @layout.width
  @strings.shape.push_run(true, depth - @shared_steps)
  @strings.shape.push_run(false, depth - shared_with_next)
  @strings.labels.extend(@held, @shared_steps * width, (depth - @shared_steps) * width)
  @strings.tails.extend(@held, depth * width, (@layout.steps - depth) * width)
  @shared_steps = shared_with_next
}

pub fn Builder.finish(take self) -> Tree {
  require not @held.is_empty()

  @write_held(0)
  Tree.of(@layout, take @strings) else panic("a tree that was just built is well formed")
}
