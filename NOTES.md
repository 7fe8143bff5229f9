# Notes

## Open questions about the spec
None.

## Rules that must always hold
Unless a rule says otherwise, every head that's on reads correctly.

1. An encoded word never has a run longer than the limit that I chose.
2. Starting in line, however many reads I make with at most one slip each, in any shift, every one returns exactly what I stored.
3. Meanwhile no read leaves the track more than one cell out of line, and a read with no slip leaves it in line. Only a slip that comes after every head that's on has read the whole word may wait for the next read to be corrected.
4. Heads that are too close together to guarantee that are refused when I set the track up, and heads that span the run limit are accepted, up to a span of 2^56 cells. If a refusal suggests a spacing, it's the least that's accepted. Likewise, a head can't be switched off if the others wouldn't span the run limit.
5. If no such use could have produced the readings of the heads that are on, I get a failure and not a guess.
6. A word is no longer than its data, the run limit and the rules for its marks make necessary. With its blanks, it takes at most three cells more than the shortest word with just an end mark and two blanks would. The owner allows four, and prefers fewer.
7. A repair uses only what the heads saw in one pass, and every reading has the same length.
8. With at most one slip in each pass, homing within its reach always succeeds, whatever the words hold, if there's at least one. However far out it began, such a homing that succeeds ends at most one cell out of line, and in line if nothing slipped.
9. Whatever the slips and the track's length, a homing makes at most 5 + 2 * reach / word_size passes, rounded down. One that fails applies no correction.
10. Homing goes only by what the heads saw, never by the simulator's offset or stored data, and changes no word.
11. Any refused read or failed homing makes the track lost, as does a recovering read's second correction of two cells in a row, and only a successful homing ends that. Plain reads answer the same, and as fast, whether it's lost or not.
12. A recovering read never gives data that it read while the track was lost. On a lost track within reach, with a homing left and at most one slip in each pass from then on, it returns exactly what I stored.
13. What a head reports once it's off never changes an answer.
14. Switching a head off changes no word, doesn't move the track, and doesn't change whether it's lost. A homing keeps the moves and passes that it has made. If it's refused, nothing changes.
15. A recovering read never returns data from a pass that it corrected by two cells. On a track that isn't lost and is at most one cell out, with at most one slip in each pass, it returns exactly what I stored, with no homing.
16. With three or more heads on and at most one slip in each pass, a homing that succeeds ends at most one cell out of line, even if one head is stuck from the start of any pass onward. If it's stuck at 0, a homing within reach still succeeds.
17. With any number of heads, a pass in which a head that's on reports a 1 in every sample fails a homing at once.

## Other rules
- Every shift of a pass can slip, and no other can. Writing, moving to a word, a homing's moves and the corrective shift are exact.
- A write lands in the word that it names, even if the track is out of line.
- A read that fails applies no correction, so the track stays where the slips left it.
- A read's slips may be listed in any order, and two in the same shift add up.
- The track is blank beyond its ends. A track that's far out of line reads a neighbor's cells, or those blanks.
- The run limit counts the start mark as part of the next cell's run, even if the two differ. So the first run after the mark is always shorter than the limit.
- The spacing is judged against the run limit that was asked for, even if the words are too short to have so long a run.
- A homing takes a head to be stuck at 1 by its `reading_size()` samples, whatever the reading's other bits are.
- Slips that are left over after a call's last pass are ignored, even if their shift numbers are out of range.
- A recovering read panics on a bad index, reach or count, even if it wouldn't have needed it.
- A recovering read's count of homings includes those that failed, and its count of passes includes theirs and those of refused and discarded reads.
- A head can be switched off for a homing that has ended, which leaves its answer as it was.
- If there are several reasons not to switch a head off, the error gives the first of these: there's no such head, there are only two, one is off already, or the others are too close together.
