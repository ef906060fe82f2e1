import system { FakeDisk }

with Fs, Disk, FileInfo, FileControl = FakeDisk.new()

type Length = Int where 1 <= it <= 12

test "each line is in just one block, however the file is cut" (
  lengths: List<u8>,
  length: Length,
  is_ended: Bool,
) {
  text = lengths.map(count => "x".repeat(count % 20)).join("\n") + if is_ended { "\n" } else { "" }
  io.save("in", text)
  file = io.open("in")
  var joined = List<u8>()
  for at in 0..text.size by length {
    (block, first) = read_block(file, text.size, at, length)
    expect joined.last() is none | some('\n') or block[first..].is_empty()
    joined.extend(block[first..])
  }

  expect joined == text.bytes
}

test "a file that has become shorter is reported" {
  io.save("in", "O1 U1\n")
  expect read_block(io.open("in"), 12, 0, 8) fails io.Error { reason: :busy, .. }
}
