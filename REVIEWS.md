# Reviews

## 2027-01-07, of fae05f2

### One bug: after an interrupted `add`, damage goes unreported, and a number is given twice

It takes two mishaps. An `add` is stopped while it's syncing its diagrams, and that part of the file is damaged before
the next `add`. Here strace only times the kill.

    $ echo 'O1 U1' | knots add r.knots
    1
    $ echo 'O1 U2 O3 U1 O2 U3' > trefoil
    $ strace -f -o /dev/null -e inject=fsync:signal=KILL:when=3 knots add r.knots trefoil
    $ knots find r.knots trefoil
    2
    $ truncate -s -1 r.knots
    $ knots find r.knots trefoil
    not registered
    $ echo 'O1 O2 U2 U1' | knots add r.knots
    2

**The right answer** to the last two commands is `the register is damaged`, with exit code 3 and the file left alone.
`find` had given the trefoil number 2, and NOTES.md says that such diagrams count as added. Its rules 3 and 6 say that
no other diagram gets that number, and that damage is reported and never answered from or overwritten. The exception
that it gives is for changes that "change no answer".

**The program** reported no damage, in `find`, `show`, `stats` or `add`, and gave the trefoil's number to another
diagram. Flipping the lowest bit of any of 139 of that file's 255 bytes also loses number 2 without a warning.

An ordinary Ctrl-C will do for the kill. Of 100, spread over an `add` of five million, 6 left the file in this state.
In the one that I followed, `find` gave number 2525860, one flipped bit made that `not registered`, and the next `add`
cut the register from 72 MB to 255 bytes.

### For the owner to decide

README.md or NOTES.md allows each of these, so they aren't counted as bugs. But they could hurt a user.

- **`knots add R FILE | knots show --dt R` says `not registered` for the diagrams just added,** with exit code 1,
  since `show` answers from the register as it was when it started. It's a natural way to get their DT codes.
- **`show --dt` gives different knots one code, not only mirror images.** The signed granny and square knots, as
  examples.jsonl has them, are both `[4, 6, 2, 10, 12, 8]`, with exit code 0 and no warning.
- **Two hard links to a register part at a merge,** without a word. After 33 adds by one name and one by the other,
  number 33 was a different diagram under each. Symbolic links worked.
- **A file whose lines end in a lone CR is all one comment, if it begins with `#`.** Given
  `# search\rO1 U1\rO1 U2 O3 U1 O2 U3\r`, `add` says `0 diagrams added` and exits with 0.
- **Huge symmetric diagrams are slow.** `code` took 75 s for the torus knot with 100,001 crossings. A random diagram
  with a million takes under a second.
- **After a failed sync and then a kill, `find` gives the new number.** NOTES.md says that a power cut may then lose
  it. I didn't cut the power.
- **Putting back a register's older first 73 bytes drops the later adds,** and the next `add` gives their numbers
  again. The ticket on handedness has already accepted this one.

### What else I tried, with no fault found

- Every command against a Python model of my own, on 76 registers of up to 70 adds, with 340,000 questions. They had 0
  to 260 crossings, signs, symmetry, long shared beginnings and every notation, and came by pipe, file and operand.
- A register of 18 million diagrams, piped into itself. Diagrams of a million crossings, 2,499 sizes in one register, a
  code with 131,072 variants, and one line 20 million times.
- 70 adds at once, through merges and beside lookups. A kill and a disk error at each of an `add`'s five syncs, and a
  limit on the file's size. A finished register cut at each length, and with a bit flipped in each byte.
- A register moved over, copied over, cut or removed during a lookup, reached by links or a pipe, or made by one of
  three earlier versions.
- A line at a time from a pipe and a terminal, on one, two and four cores. Odd text, numbers and file names, and closed
  or full output.

## 2027-01-07, a second review, of d94c492

The code is the same, so the bug above is still open.

### One bug: `flock REGISTER cp …` can leave the register damaged, if the `add` merges

NOTES.md says that a plain copy over a register during an `add` may damage it, and to use `mv` or
`flock REGISTER cp …` instead. The second isn't safe during an `add` that merges, which is about one in 31. Here
strace only makes the disk slow, and ten runs of ten ended the same way.

    $ kinks() { for i in $(seq $1); do printf "O$i U$i "; done; echo; }
    $ for n in $(seq 32); do kinks $n | knots add r.knots; done >/dev/null 2>&1
    $ echo 'O1 U2 O3 U1 O2 U3' | knots add backup >/dev/null 2>&1
    $ slow='strace -f --seccomp-bpf -o /dev/null -e trace=fsync -e inject=fsync:delay_exit=1s'
    $ kinks 33 | $slow knots add r.knots &
    $ sleep 0.5; flock r.knots cp backup r.knots; wait
    33
    knots: 1 diagram added, 33 in the register
    $ knots show r.knots 1
    knots: the register is damaged

**The right answer** is the backup's trefoil, `O1 U2 O3 U1 O2 U3`, as it is with `seq 31`. The ticket on handedness
says that a plain copy needn't be safe, but this is the way that NOTES.md offers to make it safe.

**The program** left a file that's neither the old register nor the backup, though `add` and `flock` both exited
with 0. The backup itself is unharmed, so it can be copied again.

It happens without strace too. I started `flock` while an `add` of 100,000 had the lock, on registers of up to 16,000
diagrams. Of 400 adds that merged, 11 left the register damaged. Of 400 that didn't merge, none did. On a register of
five million, all 20 merging adds failed with `the register is damaged`, though the copy came out whole.

### For the owner to decide

- **`mv` has a gap at a merge too,** which NOTES.md names. With the merge's rename held up for a second, the register
  that I moved into place was lost, and `add` exited with 0. So neither way of restoring a backup is always safe.
- **`variants` is slow for a huge code with many variants.** With 19,992 variants of one code of 10,000 crossings,
  asking about 1,000 of them took 172 s, where `find` took 0.9 s. At 1,000 crossings, with 99,700 variants, 300 lines
  took 1.2 s. I doubt that a search would give the first, so it isn't counted as a bug.
- **`show` can take more memory than all that it prints.** For 100,000 diagrams of 10,000 crossings, it took 18 GB of
  the 19 that I allowed, to print 12 GB from a register of 3.7 GB.
- **A merge needs about three times the register's size in memory.** At 4.9 GB, the 32nd `add` took 183 MB, and the
  33rd took 13.8 GB. An `add` has no way to skip its merge.

### What else I tried, with no fault found

- Every code of up to 7 crossings, and every signed one of up to 6: 62 million lines and 2.5 million diagrams. `add`,
  `find`, `show`, `mirror`, `variants` and the order of the numbers agreed with a brute-force model of my own.
- Those again in the release build, and in one without AVX-512, with the same answers and the same register. The
  latter also agreed at 8 to 10,000 crossings. Each command that uses a register gave the same answers under valgrind.
- A register of 4.9 GB through a merge, one from 4,200 adds, and a code with 1.9 million variants.
- 129 kills and errors, one at a time, at the system calls of an `add` that merges. No number was lost or changed, and
  the next `add` left no stray file. A register that was moved into place during a slow sync kept its diagrams.
- A merge through two links, or under a name of 255 bytes or one that isn't UTF-8. It keeps the file's owner, mode and
  extended attributes. A folder, a named pipe and a loop of links as the register.
- Sockets, non-blocking pipes, input in small pieces, a file that's partly read already, lines that end near a block's
  edge, and the largest and smallest numbers in `show`.
