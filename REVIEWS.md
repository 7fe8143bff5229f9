# Reviews

## 2027-01-09, at 927a87a
**No bug found.**

### What I tried
I added the package to a separate program, which had its own tape that moves one shift at a time.
- 40,000 random layouts, with 1 to 64 bits, run limits from 2 to 101 and 2 to 6 heads, mostly spaced as closely as allowed. They took 3.6 million reads and 200,000 homings, with at most one slip a pass, and many slips in the first and last shifts. Heads were switched off along the way, and then reported 0s, 1s or noise. The data, corrections, waiting slips and run lengths were all right, and a `Track` always agreed with the tape.
- The limits: an Int's extremes for each argument of `Layout.new` and `switch_off_head` and for the offset, 20 million words, a million heads, a span of 2^56, a million slips in one read, a million failed homings, and a reach of a billion. None took more than 2 seconds.
- The demo and both benchmarks. bench/recovery.stet gives exactly README.md's table.

### For the owner to decide
README.md names each of these gaps, so they aren't bugs, but each gives a wrong answer with no warning. Layouts are written as in `Layout.new(data_bits, max_run, heads, spacing)`.

1. **A homing that's under way still believes a head that you switch off.** With (64, 6, 3, 6), begin a `Homing` with a reach of 100 on your own tape, 70 cells behind. After its first pass, head 0 sticks at 1 and you switch it off in the Layout. The homing *succeeds* with a correction of -103, which leaves the tape 173 cells behind. The right correction is 70. README.md says to begin the homing afterward, but the ticket and NOTES.md's rule 13 make no exception. Should a `Homing` be able to switch a head off too?
2. **Two slips in one read can give wrong data, even in a recovering read.** With (64, 6, 2, 6), store 6851479597311344680 and skip in shifts 16 and 17. It returns 6851479597311345457, and the track isn't lost. Of a million random pairs, 71 gave wrong data, and 652 did with (64, 2, 2, 2).
3. **Switching off the first or last head lets more double slips through.** With (64, 6, 3, 6), none of a million random pairs gave wrong data with every head on, or with head 1 off. About 50 did with head 0 or head 2 off. With head 2 off, 15% were accepted and left the track out of line, up from 2%, and with a spacing of 100 it was 54%. For example, skips in shifts 76 and 77 leave it two cells out and not lost, so the next read is outside the guarantee.
4. **A plain read of a lost track can give wrong data.** With (64, 6, 2, 6) and 12648431 in word 7, a read with skips in shifts 20 and 40 is refused. The next, with just a repeat in shift 31, returns 3214666.
5. **A track that's a whole word out gives its neighbor's data.** With (64, 6, 3, 6), after `shift(70)` both kinds of read of word 7 return word 8's data, with a correction of 0. A checksum of the data alone wouldn't catch that.
6. **Two slips in one pass of a homing can make it succeed in the wrong place.** With (8, 6, 2, 6), put 15 in word 0 and 66 in word 1, and lose the track 17 cells ahead. `read_recovering(0, 20, 3, [[], [:skip(6), :skip(11)]])` returns 47, and leaves the track 6 cells out and not lost.

Two more can stop a program:
- A long reach is slow even on a track that's in line. A billion cells took 0.3 s, so the largest allowed would take months.
- A layout of 2^56 heads is accepted, and its track's first read runs out of memory.

### Also seen
NOTES.md says that leftover slips are ignored even if their shift numbers are out of range. A negative one panics all the same, in the caller, as the `Slip` is made. A test shows that this is meant, so I don't count it as a bug.

## 2027-01-09, a second look, at ba14e30
**No bug found.**

### What I tried
I looked where the first review didn't, again from a separate program.
- Everything that the heads could report, for 405 layouts of 1 to 7 bits with 2 to 4 heads, and with each head off. That's 4.4 billion sets of readings. `mend` accepted just those that a separate model in JavaScript could produce, and its data and corrections were right.
- The package built into JavaScript and WebAssembly libraries, for every data size and 16 run limits, with powers of two and the least and greatest data. All 245,760 reads with one slip were right, and so were the homings.
- Ordinary data, such as small numbers, text and floats, under two slips. Also heads that misread a cell, or stick before they're switched off.
- Changing one argument to compare times: the track's size, a million leftover lists of slips, and slips that are tied, sorted or reversed. None was slow, even under `stet run`.
- README.md's examples as printed, copying a track, changing a readonly field, and `stet release` of the package and of a caller. All behaved as they should. The figures under "What it can't do" hold for random data on a track that begins in line.

### For the owner to decide
These are outside the guarantee too, so they aren't bugs, but each gives a wrong answer with no warning. README.md doesn't mention 7 or 8, and its figures make 9 and 10 look safer than they are.

7. **One misread cell in a pass that slips can give wrong data, if only two heads are on.** With (64, 6, 2, 6), sense 12648430 with a skip in shift 30, and flip cell 29 of head 1's reading, counting from 0. `mend` returns 338965535. So does (64, 6, 3, 6) with head 1 off, if you flip head 2's. With two heads, 1% of 5 million such reads gave wrong data, and 63 did when a head stuck partway through instead. None did with three heads on, or with no slip. Should README.md say that it assumes that the heads read correctly?
8. **A head that's stuck at 0, and not yet off, can make a homing succeed in the wrong place after just one slip.** With (64, 6, 3, 6), put 15 in word 0 of your own tape, in line, and have head 0 report 0s. Home with a reach of 100, and skip in shift 47 of the third pass. It succeeds with a correction of 5, which leaves the tape 6 cells ahead. The right correction is -1, and head 1 was on and working. Should README.md say to home again after you switch a head off?
9. **Two slips give wrong data far more often if the numbers are small.** With (64, 6, 2, 6), store 76 and skip twice in shift 61. A recovering read returns 299, and the track isn't lost. Over every pair of slips, 2,282 in a million were wrong for numbers below 256, and 1,260 for 32-bit ones, against 62 for random data. Three heads 6 apart still let 1,736 through for numbers below 256. Nearly all of the extra ones are two slips in the same shift. Even without those, the first row of "How often it goes wrong" had 1,139 wrong reads for numbers below 256, against 341 in my run with random data.
10. **A read with no slip doesn't always recover a refused read.** README.md says that it did every time, but those trials began in line. With (64, 6, 2, 6), put 22 in word 7 and 1 in word 8. Read word 7 with a skip in shift 75, which waits, and then with skips in shifts 20 and 40, which is refused. A plain read with no slip now returns 12638327719163013382, and leaves the track 5 cells ahead. From three cells out, 3% of such reads of random data were wrong, and the rest were refused. A recovering read gives 22.

## What the owner has decided since
- Gaps 1 and 8 are mended: a `Homing` can switch a head off, and goes by every head that's on.
- The inputs of gaps 2 and 9 now give a recovering read the right data, since it discards a read that corrects two cells. README.md says what can still get through.
- Gaps 7 and 10 give the same answers, and README.md now warns of both.
