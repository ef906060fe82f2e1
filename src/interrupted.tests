import io
import system { FakeDisk }
import ./adding
import ./merging
import ./questions { Gathering }
import ./scanner
import ./stored { Stored }

with Fs, Disk, FileInfo, FileControl = FakeDisk.new()

fn add(diagrams: Str) {
  var gathering = Gathering()
  gathering.add(scanner.read_keys(diagrams).0)
  _ = adding.add("r", gathering.sorted())
}

// Makes two adds of one diagram each, and returns the file as the second leaves it at this stage.
fn file_left(stage: Stage) -> List<u8> {
  add("[]")
  first = Stored.open("r").head
  add("O1 U1")

  var file = io.read("r")
  (older, newer) = (first.state.slot, 1 - first.state.slot)
  state = match stage {
    :finished => return file
    :begun | :linked => State { slot: older, is_adding: true }
    :switched => State { slot: newer, is_adding: true }
    :unretired => State { slot: newer }
  }

  file[state_start] = state.encoded()
  link = first.last.encoded()
  file[slot_start(older)..slot_start(older) + link.size].copy_from(link)
  if stage is :begun { file.truncate(file.size - 1) }
  file
}

test "a lookup finishes just a linked or a switched add, and an add finishes any" {
  stage = each(Stage.all)
  file = file_left(stage)
  io.save("r", file)
  expect Stored.open("r").last_add().stage == stage

  size = if stage is :begun { 1 } else { 2 }
  opened = adding.open_finished("r")
  expect opened.catalog.size == size
  if stage is :linked | :switched {
    expect opened.last_add().stage is :finished
  } else {
    expect io.read("r") == file
  }

  io.save("r", file)
  add("")
  added = Stored.open("r")
  expect added.last_add().stage is :finished and added.catalog.size == size
}

test "a lookup doesn't merge a full register just to finish a switched add" {
  for count in 2..32 { add(List.filled_by(count, i => "O{i} U{i} ").join("")) }
  io.save("r", file_left(:switched))
  opened = adding.open_finished("r")
  expect opened.last_add().stage is :finished and opened.catalog.segment_count() == 32
}

test "just a linked add's numbers are withheld" {
  stage = each(Stage.all)
  last_add = Stored.of_bytes(file_left(stage)).last_add()
  expect last_add.withhold([0, 1, 3]) succeeds
  if stage is :linked {
    expect last_add.withhold([1, 2]) fails Withheld {}
  } else {
    expect last_add.withhold([1, 2]) succeeds
  }
}

test "a merged file that's marked as switched keeps its diagrams, whichever slot counts" {
  add("[]")
  var file = merging.merged(Stored.open("r"))
  mark_as_switched(edit file)
  expect Stored.of_bytes(file).last_add().stage is :switched

  file[state_start] = State { slot: 1, is_adding: true }.encoded()
  changed = Stored.of_bytes(file)
  expect changed.last_add().stage is :linked and changed.catalog.size == 1
}
