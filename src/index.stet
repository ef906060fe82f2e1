// A hash table that says which leaves might have a key, so that a lookup needn't search the tree
// of every add. It holds no keys, and isn't saved: the tree always has the last word.
import masks
import ./rows { Row }

// A slot is 0 if it's free. Otherwise it has a place, and above that some bits of the key's hash.
pub const place_bits = 22
const place_mask = (u32(1) << place_bits) - 1
pub type Place = Int where 0 <= it < 1 << place_bits

// A bucket is one cache line, and fills from its first slot. A full one spills into the next.
type Bucket = [u32; 16]
const mean_load = 11

pub type Index { buckets: List<Bucket>, counts: List<u8> }

pub fn Index.with_room(count: Size) -> Index {
  size = count / mean_load + 1
  Index { buckets: List.filled(size, [u32(0); 16]), counts: List.filled(size, 0) }
}

// This is NH, from UMAC, for each row.
pub inline fn hash_of(key: [Row]) -> u64 {
  var hash = u64(0)
  for row in key {
    salted = rows.row_of(k => row[k] +% salts[k])
    for k in 0..8 { hash +%= (salted[k] & 0xffff_ffff) * (salted[k] >> 32) }
    hash = (hash ^ (hash >> 32)) *% golden_ratio
  }

  hash
}

const golden_ratio = u64(0x9e37_79b9_7f4a_7c15)
const salts = rows.row_of(k => golden_ratio.rotate_left(7 * k) *% golden_ratio)

inline fn Index.home_of(self, hash: u64) -> Size { Size(hash.mul_high(u64(@buckets.size))) }

inline fn Index.after(self, bucket: Size) -> Size {
  if bucket + 1 < @buckets.size { bucket + 1 } else { 0 }
}

inline fn tag_of(hash: u64) -> u32 { max(u32.wrap(hash) >> place_bits, 1) }

pub inline fn Index.prefetch(self, hash: u64) { @buckets.prefetch(@home_of(hash)) }

// There has to be room.
inline fn Index.add(edit self, hash: u64, place: Place) {
  var bucket = @home_of(hash)
  while @counts[bucket] == 16 { bucket = @after(bucket) }
  count = @counts[bucket]
  @counts[bucket] = count + 1
  @buckets[bucket][count] = (tag_of(hash) << place_bits) | u32(place)
}

// Adds keys that have `key_rows` rows each, at the places from `first` on.
pub simd fn Index.add_keys(edit self, keys: [Row], key_rows: Size, first: Size) {
  hashes = if key_rows == 1 {
    List.filled_by(keys.size, at => hash_of(keys[at..at + 1]))
  } else {
    keys.chunks(key_rows).map(key => hash_of(key))
  }

  for at, hash in hashes {
    if hashes.get(at + 16) is some(ahead) { @prefetch(ahead) }
    @add(hash, first + at)
  }
}

// Visits every place that was added with this hash, and about one other in a hundred calls.
pub inline fn Index.each_candidate(self, hash: u64, visit: fn(Place)) {
  tag = tag_of(hash)
  var bucket = @home_of(hash)
  loop {
    slots = @buckets[bucket][..]
    var matches = u64(masks.bitmask_x16(k => slots[k] >> place_bits == tag))
    while matches != 0 {
      visit(Int(slots[matches.trailing_zeros()] & place_mask))
      matches = masks.clear_first_set_bit(matches)
    }

    if slots[15] == 0 { return }
    bucket = @after(bucket)
  }
}
