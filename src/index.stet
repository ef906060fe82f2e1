// A hash table that says which leaves might have a key, so that a lookup needn't search the tree
// of every add. It holds no keys, and isn't saved: the tree always has the last word.
import masks
import ./rows { Row }

// A slot is 0 if it's free. Otherwise it has a place, and above that some bits of the key's hash.
pub const place_bits = 22
const place_mask = (u32(1) << place_bits) - 1
pub type Place = Int where 0 <= it < 1 << place_bits

// A bucket is one cache line, and fills from its first slot. A full one spills into the next.
type Bucket = [u32; 16]
const mean_load = 11

pub type Index {
  buckets: List<Bucket>,
  counts: List<u8>,
  added: ProofOnly<List<Added>> = proof_only([]),
}
  claim 0 < @buckets.size == @counts.size
  claim every at, count in @counts { count <= 16 and (count == 16) == (@buckets[at][15] != 0) }
  claim every entry in @added { is_reached(@buckets, @counts, entry) }

spec data Added { hash: u64, place: Int, bucket: Int, slot: Int }

pub spec fn Index.has(self, hash: u64, place: Int) -> Bool {
  any entry in @added { entry.hash == hash and entry.place == place }
}

// The entry is in its slot, and every bucket on the way there from its home is full.
spec fn is_reached(buckets: [Bucket], counts: [u8], entry: Added) -> Bool {
  0 <= entry.bucket < buckets.size == counts.size
    and 0 <= entry.slot < min(counts[entry.bucket], 16)
    and buckets[entry.bucket][entry.slot] >> place_bits == tag_of(entry.hash)
    and buckets[entry.bucket][entry.slot] & place_mask == entry.place
    and are_full(counts, home_in(counts.size, entry.hash), entry.bucket)
}

spec fn are_full(counts: [u8], from: Int, to: Int) -> Bool {
  every at in 0..counts.size { counts[at] == 16 or not is_between(at, from, to) }
}

// Going on from `from`, and around the end if need be, `at` comes before `to`.
spec fn is_between(at: Int, from: Int, to: Int) -> Bool {
  if from <= to { from <= at < to } else { from <= at or at < to }
}

spec fn home_in(size: Int, hash: u64) -> Int { Int(hash.mul_high(u64(size.clamp(0, 1 << 56)))) }

pub fn Index.with_room(count: Size) -> Index {
  size = count / mean_load + 1
  Index { buckets: List.filled(size, [u32(0); 16]), counts: List.filled(size, 0) }
}

// This is NH, from UMAC, for each row.
pub inline fn hash_of(key: [Row]) -> u64 {
  var hash = u64(0)
  for row in key {
    salted = rows.row_of(k => row[k] +% salts[k])
    for k in 0..8 { hash +%= (salted[k] & 0xffff_ffff) * (salted[k] >> 32) }
    hash = (hash ^ (hash >> 32)) *% golden_ratio
  }

  hash
}

const golden_ratio = u64(0x9e37_79b9_7f4a_7c15)
const salts = rows.row_of(k => golden_ratio.rotate_left(7 * k) *% golden_ratio)

inline fn Index.home_of(self, hash: u64) -> Size { Size(hash.mul_high(u64(@buckets.size))) }

inline fn Index.after(self, bucket: Size) -> Size {
  if bucket + 1 < @buckets.size { bucket + 1 } else { 0 }
}

inline fn tag_of(hash: u64) -> u32 { max(u32.wrap(hash) >> place_bits, 1) }

pub inline fn Index.prefetch(self, hash: u64) { @buckets.prefetch(@home_of(hash)) }

// There has to be room.
pub inline fn Index.add(edit self, hash: u64, place: Place) {
  claim @has(hash, place)
  claim (old @added).is_prefix_of(@added)

  var bucket = @home_of(hash)
  while @counts[bucket] == 16 {
    invariant are_full(@counts, home_in(@counts.size, hash), bucket)

    bucket = @after(bucket)
  }

  count = @counts[bucket]
  @counts[bucket] = count + 1
  @buckets[bucket][count] = (tag_of(hash) << place_bits) | u32(place)
  @added = proof_only(@added + [Added { hash, place, bucket, slot: count }])
}

// Adds keys that have `key_rows` rows each, at the places from `first` on.
pub simd fn Index.add_keys(edit self, keys: [Row], key_rows: Size, first: Size) {
  require key_rows > 0
  claim every at in 0..keys.size / key_rows {
    @has(hash_of(keys[at * key_rows..at * key_rows + key_rows]), first + at)
  }

  claim every hash: u64 {
    every place: Place { @has(hash, place) or not (old self).has(hash, place) }
  }

  hashes = if key_rows == 1 {
    List.filled_by(keys.size, at => hash_of(keys[at..at + 1]))
  } else {
    List.filled_by(
      keys.size / key_rows,
      at => hash_of(keys[at * key_rows..at * key_rows + key_rows]),
    )
  }

  for at, hash in hashes {
    invariant (old @added).is_prefix_of(@added)
      and every done in 0..at { @has(hashes[done], first + done) }

    if hashes.get(at + 16) is some(ahead) { @prefetch(ahead) }
    @add(hash, first + at)
  }
}

// Pushes an item for every place that was added with this hash, and for about one other in a
// hundred calls.
pub inline fn Index.push_candidates<T: Equal + Copy + Plain>(
  self,
  hash: u64,
  edit found: List<T>,
  item_for: fn(Place) -> T,
) {
  claim every place: Place {
    if @has(hash, place) { found.has(item_for(place)) }
  }

  claim (old found).is_prefix_of(found)

  tag = tag_of(hash)
  var bucket = @home_of(hash)
  spec home = bucket
  loop {
    invariant (old found).is_prefix_of(found)
    invariant every entry in @added {
      entry.hash != hash
        or bucket == entry.bucket
        or is_between(bucket, home, entry.bucket)
        or found.has(item_for(entry.place))
    }

    slots = @buckets[bucket][..]
    var matches = u64(masks.bitmask_x16(k => slots[k] >> place_bits == tag))
    while matches != 0 {
      invariant (old found).is_prefix_of(found)
      invariant every entry in @added {
        entry.hash != hash
          or (bucket == entry.bucket and has_bit(matches, entry.slot))
          or is_between(bucket, home, entry.bucket)
          or found.has(item_for(entry.place))
      }

      found.push(item_for(Int(slots[matches.trailing_zeros()] & place_mask)))
      matches = masks.clear_first_set_bit(matches)
    }

    if slots[15] == 0 { return }
    bucket = @after(bucket)
  }
}
