# Notes

## Open questions about the spec
- What should a lookup do if an interrupted `add`'s diagrams count, but it can't write the register to finish that
  `add`? It could give their numbers, as it used to, but damage could then take them back unnoticed, against rule 9. For
  now it answers about every other diagram, and ends with exit code 3 if it's asked about one of those.

## Rules that must always hold
1. My diagram has one number, wherever I start tracing, whichever way I go and however I label the crossings.
   Two signed lines get one number just when they're the same diagram with the same signs.
2. A code is refused just when a crossing isn't once over and once under, or its signs are partly missing or disagree.
3. A number gives me back the diagram that it was given to, with its signs, and no other diagram gets that number.
4. Adding diagrams never loses or renumbers an earlier one, even if the add crashes or runs beside another. A number
   that any command has given me survives a power cut.
5. A diagram that isn't found is never called a new knot.
6. A damaged register is reported, even by a lookup that doesn't use the damaged part. It isn't answered from or
   overwritten.
7. Taking the signs off a signed standard code leaves exactly the unsigned standard code, and `variants` lists every
   registered diagram with that code, and no other.
8. `show --dt` gives each number that I ask for one line, in the order that I asked. No two registered diagrams that
   have DT codes print the same line.
9. Damage never silently takes away a number that I was given, or gives it to another diagram. An interrupted `add` or
   a power cut alone isn't damage.
10. A number that `add` prints is known to the lookup that it's piped into.

## Other rules that a user would notice
- Alphabetically, O comes before U, and then crossings compare as numbers, so O2 is before O10.
- Of the tracings that give the standard code when signs are ignored, a signed diagram keeps the one whose signs come
  first, with `+` before `-`.
- A code that can't be drawn in the plane, such as `O1 O2 U1 U2`, is accepted, with any signs.
- A diagram gets a DT code whenever each crossing has one odd step and one even one, even if it can't be drawn.
- Numbers start at 1, have no gaps and never change. One `add` numbers its unregistered diagrams by their number of
  crossings, then unsigned before signed, then alphabetically with signs ignored, and then by their signs.
- `find` never gives a signed diagram's number for an unsigned one, or the reverse. `[]` is unsigned.
- A mirror image has every over and under exchanged and every sign reversed. `same code` needs the signs to agree too.
- A `+` or `-` straight after a label is always its sign, so `1--1-` is a signed kink, and `1-1` is refused.
- `stats` counts signed and unsigned diagrams in the same rows. If any are signed, its last line says how many.
- The first refused line ends a run. The answers to earlier lines are still printed, but `add` saves nothing.
- `add` prints numbers only once they're saved. If that output is lost, adding the same input again prints them.
- Commands other than `add` answer each line from a pipe as it arrives.
- A lookup's first input is the first byte from its pipe, even a comment's. One that reads a terminal or a file opens
  the register at once.
- `add` refuses an existing file that isn't a register, even an empty one.
- `add` writes to the register in place, so it needs permission to write the file, and changes its time even when
  nothing is new. Only a merge, a conversion or keeping an unfinished `add`'s diagrams replaces the file, which
  parts it from any hard links.
- If the first `add` crashes or the disk fails, it may leave an empty register.
- What an unfinished `add` left at the file's end is ignored, so a copy made during one opens. Anything else there
  is damage. If it had written all of its diagrams and the link to them, they count as added, and the next command
  finishes that `add` before it answers. So even a lookup or `stats` may then write or replace the file.
- A register whose head is older than the rest looks just like such a copy. It opens without the later adds, and the
  next `add` cuts them off and gives their numbers again.
- If the disk fails to save an `add`'s diagrams, it takes them back. Rule 9 has one exception: if an `add` is stopped
  in its last step, by a kill or a failed sync, and a lookup can't finish it either, that lookup may give its numbers.
  A power cut and then damage may take those away.
- A change that leaves just what an unfinished `add` would can't be told from one, so it isn't reported. One value
  of the state byte does that, or two if an earlier version made the last `add`. They change no answer.
- A lookup that starts while an `add` is saving its diagrams may wait for it.
- If another program overwrites a register while a command has it open, the command may report damage.
- Only README.md's way of restoring a backup is safe beside an `add`. A copy over the register may damage it, which the
  next command reports, though the `add` may not. A register that's moved or linked into place keeps its diagrams,
  unless it comes in the instant before a merge or a conversion renames its file.
- Once an `add` has converted a register from the old format, the old program can't read it.
- Once a register has a signed diagram, the versions from before signs call it damaged, and leave it alone.
- `mirror` doesn't need the diagram itself to be registered, and never adds its image.
- Steps may be in lower case or run together, as in `o1u1`. Leading zeros don't change a label.
- A line ends with LF or CR LF. A byte-order mark is refused.
