# Reviews

## 2027-01-09, at 927a87a
**No bug found.**

### What I tried
I added the package to a separate program, which had its own tape that moves one shift at a time.
- 40,000 random layouts, with 1 to 64 bits, run limits from 2 to 101 and 2 to 6 heads, mostly spaced as closely as allowed. They took 3.6 million reads and 200,000 homings, with at most one slip a pass, and many slips in the first and last shifts. Heads were switched off along the way, and then reported 0s, 1s or noise. The data, corrections, waiting slips and run lengths were all right, and a `Track` always agreed with the tape.
- The limits: an Int's extremes for each argument of `Layout.new` and `switch_off_head` and for the offset, 20 million words, a million heads, a span of 2^56, a million slips in one read, a million failed homings, and a reach of a billion. None took more than 2 seconds.
- The demo and both benchmarks. bench/recovery.stet gives exactly README.md's table.

### For the owner to decide
README.md names each of these gaps, so they aren't bugs, but each gives a wrong answer with no warning. Layouts are written as in `Layout.new(data_bits, max_run, heads, spacing)`.

1. **A homing that's under way still believes a head that you switch off.** With (64, 6, 3, 6), begin a `Homing` with a reach of 100 on your own tape, 70 cells behind. After its first pass, head 0 sticks at 1 and you switch it off in the Layout. The homing *succeeds* with a correction of -103, which leaves the tape 173 cells behind. The right correction is 70. README.md says to begin the homing afterward, but the ticket and NOTES.md's rule 13 make no exception. Should a `Homing` be able to switch a head off too?
2. **Two slips in one read can give wrong data, even in a recovering read.** With (64, 6, 2, 6), store 6851479597311344680 and skip in shifts 16 and 17. It returns 6851479597311345457, and the track isn't lost. Of a million random pairs, 71 gave wrong data, and 652 did with (64, 2, 2, 2).
3. **Switching off the first or last head lets more double slips through.** With (64, 6, 3, 6), none of a million random pairs gave wrong data with every head on, or with head 1 off. About 50 did with head 0 or head 2 off. With head 2 off, 15% were accepted and left the track out of line, up from 2%, and with a spacing of 100 it was 54%. For example, skips in shifts 76 and 77 leave it two cells out and not lost, so the next read is outside the guarantee.
4. **A plain read of a lost track can give wrong data.** With (64, 6, 2, 6) and 12648431 in word 7, a read with skips in shifts 20 and 40 is refused. The next, with just a repeat in shift 31, returns 3214666.
5. **A track that's a whole word out gives its neighbor's data.** With (64, 6, 3, 6), after `shift(70)` both kinds of read of word 7 return word 8's data, with a correction of 0. A checksum of the data alone wouldn't catch that.
6. **Two slips in one pass of a homing can make it succeed in the wrong place.** With (8, 6, 2, 6), put 15 in word 0 and 66 in word 1, and lose the track 17 cells ahead. `read_recovering(0, 20, 3, [[], [:skip(6), :skip(11)]])` returns 47, and leaves the track 6 cells out and not lost.

Two more can stop a program:
- A long reach is slow even on a track that's in line. A billion cells took 0.3 s, so the largest allowed would take months.
- A layout of 2^56 heads is accepted, and its track's first read runs out of memory.

### Also seen
NOTES.md says that leftover slips are ignored even if their shift numbers are out of range. A negative one panics all the same, in the caller, as the `Slip` is made. A test shows that this is meant, so I don't count it as a bug.
