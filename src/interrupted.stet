// An add is interrupted if a kill, a power cut or a failing disk ends it early. This module names
// the stages that it can leave a register's file in, and says what the next command does about
// each. stored.stet and adding.stet do the reading and writing.
import ./catalog { Head, Link, State, head_size, no_link, retired, slot_start, state_start }

// An add takes the file from finished through begun, linked and switched, and back to finished.
pub table Stage | lookup: LookupDuty | add: AddDuty {
  // No add is under way, and the slot that doesn't count is retired.
  finished      | :answer            | :append

  // The state byte says that an add is under way, and that's all there is to go by. Its link is
  // missing or half written, or leads to a segment that isn't whole, so its diagrams don't count.
  // The file also looks like this just before it's finished, when there's nothing left to ignore.
  begun         | :answer            | :tidy

  // The add's segment is whole, but its link is in the slot that doesn't count. Its diagrams are
  // kept, since an earlier version's finished add looks the same if the state byte has changed.
  // Damage to the segment would turn this back into begun, and take their numbers away unnoticed.
  linked        | :finish            | :merge

  // The add's slot counts, but the other still has the link before. The switch, or the name of a
  // file that was merged, may not be on the disk, so a power cut could turn this back into linked.
  switched      | :finish            | :tidy

  // An earlier version made the last add, and ended it without retiring the other slot.
  unretired     | :answer            | :tidy
}

pub type LookupDuty =
  // It answers from the slot that counts, and changes nothing.
  | answer
  // It waits for any add that's still running, syncs the file, and then adds nothing, which leaves
  // the file finished. If that add fails, as it does without permission to write, the lookup still
  // answers, but `LastAdd.withhold` keeps back a linked add's numbers.
  | finish

pub type AddDuty =
  // It only has its own diagrams to write, if it has any.
  | append
  // Even with nothing to add, it cuts off all that follows the last directory, and retires the
  // other slot.
  | tidy
  // The segment may read back and yet never reach the disk. So it first merges the register into a
  // new file, which it leaves switched.
  | merge

// The head alone can't tell whether a segment is whole, so what this calls linked may be only
// begun. `LastAdd.of` settles that, once a lookup has waited and synced.
pub fn Stage.of_head(head: Head) -> Stage {
  if not head.state.is_adding {
    return if head.spare == retired { :finished } else { :unretired }
  }

  if newer_link(head) is not none { return :linked }
  if head.spare is some(link) and link != retired { :switched } else { :begun }
}

// The link that an add had written, but not yet made to count.
pub fn newer_link(head: Head) -> Link? {
  if head.spare is some(link) and link.end > head.last.end { link } else { none }
}

// How far a register's last add got. If it's linked, its numbers are those above `old_size`, up to
// `size`.
pub type LastAdd { pub readonly stage: Stage, old_size: Size, size: Size }

// `old_size` is how many diagrams the slot that counts leads to. `size` has those of a newer link
// too, if its segment is whole.
pub fn LastAdd.of(head: Head, old_size: Size, size: Size) -> LastAdd {
  stage = Stage.of_head(head)
  LastAdd {
    stage: if stage is :linked and size <= old_size { :begun } else { stage },
    old_size,
    size,
  }
}

// A question needs one of the numbers of a linked add, which the lookup couldn't finish.
pub data Withheld {}

// Every number goes through here before it's in an answer, or is used to find one.
pub fn LastAdd.withhold(self, numbers: [Int]) fails Withheld {
  if @stage is :linked and numbers.any(number => @old_size < number <= @size) { fail Withheld {} }
}

// Makes a new file switched, so that lookups see an add to finish until its name has been saved.
// That takes the link before its one segment, which is `no_link`. With a retired slot, the file
// would only be begun. If damage makes `no_link` count, the file is linked, and loses nothing.
pub fn mark_as_switched(edit file: [u8]) {
  file[state_start] = State { slot: 0, is_adding: true }.encoded()
  file[slot_start(1)..head_size].copy_from(no_link.encoded())
}

// Whatever the state byte is changed to, the head is refused or still has the newest link. If it
// was finished, then it's refused unless the same slot counts.
pub proof fn state_byte_loses_nothing(stored: [u8], head: Head, byte: u8, changed: Head) {
  require stored.size == head_size, Head.decode(stored) returns first and first == head
  require Head.decode(stored.with_item_at(state_start, byte)) returns second and second == changed
  claim (newer_link(changed) else changed.last).end == (newer_link(head) else head.last).end
  claim if Stage.of_head(head) is :finished {
    changed.last == head.last
      and changed.state.slot == head.state.slot
      and newer_link(changed) is none
  }
}
