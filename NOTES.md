# Notes

## Open questions about the spec
- **Should a code record each crossing's handedness?** The spec gives only over and under, so that is all
  that's read, and `O1+` is refused. Such a code can't tell the left trefoil from the right one, or a granny
  knot from a square knot, so each pair shares a number. "Mirror image" means the code with every over and
  under exchanged. When that is the same code, the program says "same code", and never that the knot is its
  own mirror image.
- **Is O10 alphabetically before O2?** Here it isn't. O comes before U, and then crossings compare as numbers.
- **Which final steps are "forced"?** Both kinds are left out of the tree. A code's last step follows from
  the others, and isn't stored at all. The steps after a code's last branch are forced only by what else is
  registered, so they get no nodes but are kept beside the tree. Without them a diagram couldn't be rebuilt,
  and an unregistered one could be given another's number.
- **Should a code that can't be drawn in the plane be refused,** such as `O1 O2 U1 U2`? The spec names only one
  reason to refuse a code, so these virtual diagrams are accepted.
- **May numbers change when the register grows?** The spec doesn't say. People cite them, so they never do.
- **Should a register whose head is older than the rest be refused?** If a disk or a sync tool puts back the first
  73 bytes from before some adds, the file looks just like a copy that was made during one. It opens without those
  adds, and the next `add` cuts them off and gives their numbers again. Refusing it would refuse such copies too.
- **Must a copy over a register be safe while an `add` is writing to it?** Here the two may leave it damaged, which
  the next command reports, though the `add` may not. Use `mv`, or `flock REGISTER cp …`. To rule it out, every
  `add` would have to rewrite the whole file.

## Rules that must always hold
1. My diagram has one number, wherever I start tracing, whichever way I go and however I label the crossings.
2. A code is refused unless each crossing appears once over and once under, and no other code is.
3. A number gives me back the diagram that it was given to, and no other diagram gets that number.
4. Adding diagrams never loses or renumbers an earlier one, even if the add crashes or runs beside another. A number
   that any command has given me survives a power cut.
5. A diagram that isn't found is never called a new knot.
6. A damaged register is reported, even by a lookup that doesn't use the damaged part. It isn't answered from or
   overwritten.

## Other rules that a user would notice
- Numbers start at 1 and have no gaps. One `add` numbers its unregistered diagrams by their number of crossings
  and then alphabetically, and not in the order of the input.
- The first refused line ends a run. The answers to earlier lines are still printed, but `add` saves nothing.
- `add` prints numbers only once they're saved. If that output is lost, adding the same input again prints them.
- Commands other than `add` answer each line from a pipe as it arrives, from the register as it was at the start.
- `add` refuses an existing file that isn't a register, even an empty one.
- `add` writes to the register in place, so it needs permission to write the file, and changes its time even when
  nothing is new. Only a merge, a conversion or keeping an unfinished `add`'s diagrams replaces the file, which
  parts it from any hard links.
- If the first `add` crashes or the disk fails, it may leave an empty register.
- What an unfinished `add` left at the file's end is ignored, so a copy made during one opens. Anything else there
  is damage. If it had written all of its diagrams and the link to them, they count as added, and a lookup syncs
  the file before it answers.
- If the disk fails to save them, `add` takes them back. Rule 4 has one exception: if the disk fails a sync, and a
  kill or a second failure comes too, lookups may give numbers that a power cut loses, until an `add` succeeds.
- A change that leaves just what an unfinished `add` would can't be told from one, so it isn't reported. One value
  of the state byte does that, or two if an earlier version made the last `add`. They change no answer.
- A lookup that starts while an `add` is saving its diagrams may wait for it.
- If another program overwrites a register while a command has it open, the command may report damage.
- If another register is moved or linked into place during an `add`, that one keeps its diagrams, unless it comes in
  the instant before a merge or a conversion renames its file. The `add` goes to one of the two, or fails.
- Once an `add` has converted a register from the old format, the old program can't read it.
- `mirror` doesn't need the diagram itself to be registered, and never adds its image.
- Steps may be in lower case or run together, as in `o1u1`. Leading zeros don't change a label.
- A line ends with LF or CR LF. A lone CR doesn't end a comment, and a byte-order mark is refused.
