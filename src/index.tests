fn Index.candidates(self, hash: u64) -> List<Int> {
  var places = List<Int>()
  @push_candidates(hash, edit places, place => Int(place))
  places
}

fn index_of(hashes: [u64]) -> Index {
  var index = Index.with_room(hashes.size)
  for place, hash in hashes { index.add(hash, place) }
  index
}

test "each place is a candidate for its hash" (hashes: List<u64>) {
  index = index_of(hashes)
  for place, hash in hashes { expect index.candidates(hash).has(place) }
}

test "a full bucket spills into the next, and the last into the first" {
  hash = each(u64(0), u64.max_value())
  count = each(0, 15, 16, 17, 100)
  expect index_of(List.filled(count, hash)).candidates(hash) == List.filled_by(count, i => i)
}

test "keys that differ in a few bits are seldom candidates for each other" {
  (word, shift) = (each(0, 4, 15), each(0, 24, 52))
  hashes = List.filled_by(4096, i => {
    var key = [rows.blank; 2]
    key[word / 8][word % 8] = u64(i) << shift
    hash_of(key)
  })

  index = index_of(hashes)
  expect hashes.sum(hash => index.candidates(hash).size - 1) < 4096 / 25
}
