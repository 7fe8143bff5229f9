# Notes

## Open questions about the spec
None.

## Rules that must always hold
1. An encoded word never has a run longer than the limit that I chose.
2. Starting in line, however many reads I make with at most one slip each, in any shift, every one returns exactly what I stored.
3. Meanwhile no read leaves the track more than one cell out of line, and a read with no slip leaves it in line. Only a slip that comes after every head has read the whole word may wait for the next read to be corrected.
4. Heads that are too close together to guarantee that are refused when I set the track up, and heads that are far enough apart are accepted.
5. If no such use could have produced the readings, I get a failure and not a guess.
6. A word is no longer than its data, the run limit and the rules for its marks make necessary. With its blanks, it takes at most three cells more than the shortest word with just an end mark and two blanks would. The owner allows four, and prefers fewer.
7. A repair uses only what the heads saw in one pass, and every reading has the same length.

## Other rules
- Every shift of a read can slip, and no other can. Writing, moving to a word and the corrective shift are exact.
- A write lands in the word that it names, even if the track is out of line.
- A read that fails applies no correction, so the track stays where the slips left it.
- A read's slips may be listed in any order, and two in the same shift add up.
- The track is blank beyond its ends. A track that's far out of line reads a neighbor's cells, or those blanks.
- The run limit counts the start mark as part of the next cell's run, even if the two differ. So the first run after the mark is always shorter than the limit.
- The spacing is judged against the run limit that was asked for, even if the words are too short to have so long a run.
