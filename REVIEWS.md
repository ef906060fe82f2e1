# Reviews

## 2027-01-07, of fae05f2

### One bug: after an interrupted `add`, damage goes unreported, and a number is given twice

It takes two mishaps. An `add` is stopped while it's syncing its diagrams, and that part of the file is damaged before
the next `add`. Here strace only times the kill.

    $ echo 'O1 U1' | knots add r.knots
    1
    $ echo 'O1 U2 O3 U1 O2 U3' > trefoil
    $ strace -f -o /dev/null -e inject=fsync:signal=KILL:when=3 knots add r.knots trefoil
    $ knots find r.knots trefoil
    2
    $ truncate -s -1 r.knots
    $ knots find r.knots trefoil
    not registered
    $ echo 'O1 O2 U2 U1' | knots add r.knots
    2

**The right answer** to the last two commands is `the register is damaged`, with exit code 3 and the file left alone.
`find` had given the trefoil number 2, and NOTES.md says that such diagrams count as added. Its rules 3 and 6 say that
no other diagram gets that number, and that damage is reported and never answered from or overwritten. The exception
that it gives is for changes that "change no answer".

**The program** reported no damage, in `find`, `show`, `stats` or `add`, and gave the trefoil's number to another
diagram. Flipping the lowest bit of any of 139 of that file's 255 bytes also loses number 2 without a warning.

An ordinary Ctrl-C will do for the kill. Of 100, spread over an `add` of five million, 6 left the file in this state.
In the one that I followed, `find` gave number 2525860, one flipped bit made that `not registered`, and the next `add`
cut the register from 72 MB to 255 bytes.

### For the owner to decide

README.md or NOTES.md allows each of these, so they aren't counted as bugs. But they could hurt a user.

- **`knots add R FILE | knots show --dt R` says `not registered` for the diagrams just added,** with exit code 1,
  since `show` answers from the register as it was when it started. It's a natural way to get their DT codes.
- **`show --dt` gives different knots one code, not only mirror images.** The signed granny and square knots, as
  examples.jsonl has them, are both `[4, 6, 2, 10, 12, 8]`, with exit code 0 and no warning.
- **Two hard links to a register part at a merge,** without a word. After 33 adds by one name and one by the other,
  number 33 was a different diagram under each. Symbolic links worked.
- **A file whose lines end in a lone CR is all one comment, if it begins with `#`.** Given
  `# search\rO1 U1\rO1 U2 O3 U1 O2 U3\r`, `add` says `0 diagrams added` and exits with 0.
- **Huge symmetric diagrams are slow.** `code` took 75 s for the torus knot with 100,001 crossings. A random diagram
  with a million takes under a second.
- **After a failed sync and then a kill, `find` gives the new number.** NOTES.md says that a power cut may then lose
  it. I didn't cut the power.
- **Putting back a register's older first 73 bytes drops the later adds,** and the next `add` gives their numbers
  again. The ticket on handedness has already accepted this one.

### What else I tried, with no fault found

- Every command against a Python model of my own, on 76 registers of up to 70 adds, with 340,000 questions. They had 0
  to 260 crossings, signs, symmetry, long shared beginnings and every notation, and came by pipe, file and operand.
- A register of 18 million diagrams, piped into itself. Diagrams of a million crossings, 2,499 sizes in one register, a
  code with 131,072 variants, and one line 20 million times.
- 70 adds at once, through merges and beside lookups. A kill and a disk error at each of an `add`'s five syncs, and a
  limit on the file's size. A finished register cut at each length, and with a bit flipped in each byte.
- A register moved over, copied over, cut or removed during a lookup, reached by links or a pipe, or made by one of
  three earlier versions.
- A line at a time from a pipe and a terminal, on one, two and four cores. Odd text, numbers and file names, and closed
  or full output.
