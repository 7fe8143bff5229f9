# Notes

## Open questions about the spec
1. **Should a track that has lost its place refuse to read?** Two slips in one read are beyond the guarantee, but their harm can outlast that read. Half of the refused ones leave the track two cells out. Later reads with one slip each may then return wrong data with no error, as README.md measures. Today every read is judged by its own readings. A track could instead remember a refusal, and refuse every read until you say that it's back in line. That would also stop the reads that now recover by themselves.
2. **Should short words allow closer heads?** The spacing is judged against the run limit that was asked for, since you said that the same layouts are accepted. So 8 bits with a limit of 64 need heads 64 cells apart, though a word has only 11 cells. For words of 2 to 10 bits, a search found that a span of `data_bits - 1` (and at least 2) already tells every word apart. Accepting closer heads would need a new proof, and perhaps a new repair. Asking for a lower limit gets you closer heads today.
3. **Is one cell worth a new format?** Counting the start mark in the next cell's run keeps the encoder simple, but the repair doesn't need it. Without that rule, a word would be one cell shorter for 35 of the 64 data sizes with a limit of 2, for 9 with a limit of 3 (64 bits would take 75 cells), for 4 with a limit of 4 and for 1 with a limit of 5. Words that are already stored would no longer decode to the same data.

## Rules that must always hold
1. An encoded word never has a run longer than the limit that I chose.
2. Starting in line, however many reads I make with at most one slip each, in any shift, every one returns exactly what I stored.
3. Meanwhile no read leaves the track more than one cell out of line, and a read with no slip leaves it in line. Only a slip that comes after every head has read the whole word may wait for the next read to be corrected.
4. Heads that are too close together to guarantee that are refused when I set the track up, and heads that span the run limit are accepted, up to a span of 2^56 cells. If a refusal suggests a spacing, it's the least that's accepted.
5. If no such use could have produced the readings, I get a failure and not a guess.
6. A word is no longer than its data, the run limit and the rules for its marks make necessary. With its blanks, it takes at most three cells more than the shortest word with just an end mark and two blanks would. The owner allows four, and prefers fewer.
7. A repair uses only what the heads saw in one pass, and every reading has the same length.

## Other rules
- Every shift of a read can slip, and no other can. Writing, moving to a word and the corrective shift are exact.
- A write lands in the word that it names, even if the track is out of line.
- A read that fails applies no correction, so the track stays where the slips left it.
- A read's slips may be listed in any order, and two in the same shift add up.
- The track is blank beyond its ends. A track that's far out of line reads a neighbor's cells, or those blanks.
- The run limit counts the start mark as part of the next cell's run, even if the two differ. So the first run after the mark is always shorter than the limit.
- The spacing is judged against the run limit that was asked for, even if the words are too short to have so long a run.
