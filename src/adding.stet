// Adds diagrams to a register's file, so that a crash or another add can't lose any.
//
// An add locks the file, says in the head that it has begun, and writes a segment and the slot that
// isn't in use. Once those are saved, it changes the one byte that makes that slot count. Last,
// it retires the other slot, so that damage to that byte can't bring the old register back.
// interrupted.stet names those stages, and says what's done if an add ends at one of them.
//
// The file is only changed or replaced by whoever has its lock, and has since seen that the path
// still leads to it. The way to restore a backup in README.md relies on that, and does the same.
import cores
import file_details
import io
import ./catalog { Directory, Entry, Head, Link, Slot, State, magic, marker }
import ./interrupted { Stage }
import ./merging
import ./numbering { Numbering }
import ./old_format
import ./page { Page }
import ./questions { Gathering, Numbers, Questions }
import ./stored { Stored }

// Every segment slows an add and a small lookup, and repeats the top of the tree.
const usual_max_segments = 32

pub data Addition { numbers: Numbers, old_size: Size, size: Size }

// Gives the next numbers to the diagrams that don't have one. They're saved when this returns.
pub fn add(
  path: Path,
  take diagrams: Questions,
  max_segments: Size = usual_max_segments,
) -> Addition {
  require max_segments >= 2

  contents = open_locked(path, max_segments)
  diagrams.look_up(contents, :check)

  // Whoever made or replaced the file may have been interrupted before its name was saved, and a
  // lookup can give a number as soon as it's appended. Behind a link, it's the target's name.
  io.sync_parent(file_details.resolve_link(path))
  append(path, locked_file(contents), contents.head, diagrams)

  old_size = contents.catalog.size
  size = old_size + diagrams.piles.sum(pile => pile.order.size)
  Addition { numbers: diagrams.into_numbers(old_size + 1), old_size, size }
}

// Opens a register to answer from it, and first finishes an interrupted add if its stage calls for
// that. A register that can't be written, or that isn't a file, is returned as it is.
pub fn open_finished(path: Path) -> Stored {
  loop {
    opened = Stored.open(path)
    if opened.file() is none or opened.last_add().stage.lookup is :answer { return opened }

    // This writes no segment, so it needs no room for one. With the usual limit, a lookup would
    // merge a full register for nothing.
    _ = add(path, Gathering().sorted(), max_segments: Size.max_items()) catch io.Error(_) {
      return opened
    }
  }
}

// Returns a register that has room for a segment. No other add changes it until it's dropped.
fn open_locked(path: Path, max_segments: Size) -> Stored {
  loop {
    file = io.open_to_write(path, create: false) catch io.Error { reason: :missing, .. } {
      create(path)
      continue
    }

    // Whoever had the lock may have replaced the file.
    file.lock()
    if not leads_to(path, file) { continue }

    if not stored.has_magic(file) {
      convert(path, file)
      continue
    }

    contents = Stored.of_locked(file)
    has_room = contents.catalog.segment_count() < max_segments
    if has_room and contents.last_add().stage.add is not :merge { return contents }

    merge(path, contents)
  }
}

fn leads_to(path: Path, file: io.File) -> Bool {
  io.stat(path) is some(named) and named.is_same_file(file.stat())
}

fn locked_file(contents: Stored) -> read io.File {
  contents.file() else panic("it was opened as a file")
}

// The file has changed since it was looked at, so it's left as it is.
data Overtaken {}

// Another program may ignore the lock, so by the end the path may lead to another register.
// `io.update` asks again if that happens later still, and takes turns with `create`.
fn merge(path: Path, contents: Stored) {
  // If this is interrupted before the new file's name is saved, a power cut brings the old one
  // back. A failure is no reason to stop, since only a merge can then save the linked segment.
  is_linked = contents.last_add().stage is :linked
  if is_linked {
    locked_file(contents).sync() catch _ {}
  }

  var merged = merging.merged(contents)
  if is_linked { interrupted.mark_as_switched(edit merged) }

  io.update(path, saved => {
    file = saved else fail Overtaken {}

    // Even an exact copy has to be left, since another add may have its lock.
    if not leads_to(path, locked_file(contents)) or not contents.head.begins(file) {
      fail Overtaken {}
    }

    copy merged
  }) catch Overtaken {} {}
}

// There's no file to lock yet, so this never replaces one.
fn create(path: Path) {
  empty = catalog.file_of([], Numbering.of([]))
  io.save_new(file_details.resolve_link(path), empty) catch io.Error { reason: :exists, .. } {}
}

// This takes turns with the adds of the old format, which used `io.update` and not the lock.
fn convert(path: Path, locked: io.File) {
  io.update(path, saved => {
    file = saved else fail Overtaken {}
    if not leads_to(path, locked) or file.starts_with(magic) { fail Overtaken {} }
    old_format.converted(file)
  }) catch Overtaken {} {}
}

fn append(path: Path, file: io.File, head: Head, diagrams: Questions) {
  // Even if nothing is new, the numbers can't be given until the file is on the disk.
  is_nothing_new = diagrams.piles.all(pile => pile.order.is_empty())
  if is_nothing_new and Stage.of_head(head).add is :append { return save_state(file, head.state) }

  save_state(file, State { ..head.state, is_adding: true })
  file.resize(head.last.end)
  if is_nothing_new { return finish(file, head.state.slot) }

  slot = 1 - head.state.slot
  save_link(file, slot, write_segment(file, head.last, diagrams)) catch io.Error(failure) {
    cut_off(path, file, head.last.end) catch _ {}  // The first failure is the one to report.
    fail failure
  }

  save_state(file, State { slot, is_adding: true })
  finish(file, slot)
}

// After a failed sync, a segment still reads back though it isn't on the disk, so a lookup would
// find the file linked. The handle that failed can't change the file any more.
fn cut_off(path: Path, failed: io.File, size: Size) {
  file = io.open_to_write(path, create: false)
  if file.stat().is_same_file(failed.stat()) { file.resize(size) }
}

// Takes the slot that counts.
fn finish(file: io.File, slot: Slot) {
  save_link(file, 1 - slot, catalog.retired)

  // This needs no sync, since the register is the same without it.
  file.write_at(catalog.state_start, [State { slot }.encoded()])
}

fn save_link(file: io.File, slot: Slot, link: Link) {
  file.write_at(catalog.slot_start(slot), link.encoded())
  file.sync()
}

fn save_state(file: io.File, state: State) {
  file.write_at(catalog.state_start, [state.encoded()])
  file.sync()
}

// A core makes this many pages at a time.
const pages_per_job = 4

// The system caches a file in larger pieces if it's written in large, aligned ones, and every later
// run then reads it a quarter faster.
const write_bytes = 1 << 20

// `pending` has yet to be written, at `start`.
data Written { start: Size, pending: List<u8>, entries: List<Entry> = [] }

fn Written.add(edit self, file: io.File, entry: Entry, page: Page) {
  @entries.push(entry)
  @pending.extend(page.bytes())
  count = (@start + @pending.size).round_down(write_bytes) - @start
  if count > 0 {
    file.write_at(@start, @pending[..count])
    @pending.remove_range(0, count)
    @start += count
  }
}

fn write_segment(file: io.File, previous: Link, diagrams: Questions) -> Link {
  var jobs = List<(Size, Size)>()
  for pile in diagrams.piles_in_order() {
    for first in 0..diagrams.piles[pile].page_count() by pages_per_job { jobs.push((pile, first)) }
  }

  written = cores.fold(
    jobs,
    :in_order,
    Written { start: previous.end, pending: copy marker.bytes },
    ((at, first)) => {
      pile = diagrams.piles[at]
      List.filled_by(min(pages_per_job, pile.page_count() - first), i => pile.page(first + i))
    },
    (edit so_far, take pages) => for (entry, page) in pages { so_far.add(file, entry, page) },
  )

  directory = Directory { previous, pages: written.entries }.encoded()
  file.write_at(written.start, concat([written.pending, directory]))
  Link.to(directory, written.start + written.pending.size)
}
