# Notes

## Rules that must always hold
1. My diagram has one number, wherever I start tracing, whichever way I go and however I label the crossings.
   Two signed lines get one number just when they're the same diagram with the same signs.
2. A code is refused just when a crossing isn't once over and once under, or its signs are partly missing or disagree.
3. A number that any command has given me always gives back its diagram, with its signs, and no other diagram gets it.
   No `add` loses or changes it, even one that's interrupted or runs beside another, and nor does a power cut.
4. Damage never changes an answer or takes away a number unnoticed. It's reported, even by a lookup that doesn't use the
   damaged part, and the register isn't answered from or overwritten. An interrupted `add` or a power cut alone isn't
   damage.
5. A diagram that isn't found is never called a new knot.
6. Taking the signs off a signed standard code leaves exactly the unsigned standard code, and `variants` lists every
   registered diagram with that code, and no other.
7. `show --dt` gives each number that I ask for one line, in the order that I asked. No two registered diagrams that
   have DT codes print the same line.
8. A number that `add` prints is known to the lookup that it's piped into.

Rules 3 and 4 have just the three exceptions that README.md gives under "Limits".

## Other rules that a user would notice
**Input**
- Steps may be in lower case or run together, as in `o1u1`, and leading zeros don't change a label. A `+` or `-`
  straight after a label is always its sign, so `1--1-` is a signed kink, and `1-1` is refused.
- A line ends with LF or CR LF. A byte-order mark is refused.
- A code that can't be drawn in the plane, such as `O1 O2 U1 U2`, is accepted, with any signs. It even gets a DT code,
  if each crossing has one odd step and one even one.
- The first refused line ends a run. The answers to earlier lines are still printed, but `add` saves nothing.
- Commands other than `add` answer each line from a pipe as it arrives. A lookup's first input is the first byte from
  its pipe, even a comment's. One that reads a terminal or a file opens the register at once.

**Codes and numbers**
- Alphabetically, O comes before U, and then crossings compare as numbers, so O2 is before O10. Of the tracings that
  tie, a signed diagram keeps the one whose signs come first, with `+` before `-`.
- Numbers start at 1 and have no gaps. One `add` numbers its unregistered diagrams by their number of crossings, then
  unsigned before signed, then alphabetically with signs ignored, and then by their signs.
- `[]` is unsigned.
- `mirror` doesn't need the diagram itself to be registered, and never adds its image.
- `stats` counts signed and unsigned diagrams in the same rows. If any are signed, its last line says how many.

**The register's file**
- `add` refuses an existing file that isn't a register, even an empty one.
- If `add`'s output is lost, adding the same input again prints the same numbers.
- `add` writes to the register in place, so it needs permission to write the file, and changes its time even when
  nothing is new. Only a merge, a conversion or keeping an interrupted `add`'s diagrams replaces the file, which parts
  it from any hard links.
- A lookup that starts while an `add` is saving its diagrams may wait for it.
- An interrupted `add`'s diagrams count only if it had also written the link to them. Otherwise what it left at the
  file's end is ignored, so a copy made during an `add` opens, but anything else there is damage. An `add` whose
  diagrams the disk fails to save takes them back, and a first `add` that's interrupted may leave an empty register.
- Older versions can't read a register that has been converted from their format. Those from before signs call one with
  a signed diagram damaged, and leave it alone.
