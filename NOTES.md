# Notes

## Open questions about the spec
None.

## Rules that must always hold
Unless a rule says otherwise, every head that's on reads correctly.

### Words and heads
1. An encoded word never has a run longer than the chosen limit.
2. A word is no longer than its data, the run limit and the rules for its marks make necessary. With its blanks, it takes at most three cells more than the shortest word with just an end mark and two blanks would.
3. The heads that are on always span the run limit. Heads that wouldn't are refused, both when a layout is set up and when a head is switched off. A layout whose heads do span it is accepted, up to a span of 2^56 cells. If a refusal suggests a spacing, it's the least that's accepted.
4. What a head reports once it's off never changes an answer. Switching it off changes no word, doesn't move the track, and doesn't change whether it's lost, and a homing keeps the moves and passes that it has made. A switch that's refused changes nothing.

### Reads
5. Starting in line, any number of reads with at most one slip each, in any shift, all return exactly what was stored. None leaves the track more than one cell out of line, and one with no slip leaves it in line. Only a slip that comes after every head that's on has read the whole word may wait for the next read to correct it.
6. If no such use could have produced the readings of the heads that are on, a read fails and doesn't guess.
7. A repair uses only what the heads saw in one pass, and every reading has the same length.

### Homing
8. With at most one slip in each pass, a homing within its reach succeeds, whatever the words hold, if there's at least one. However far out it began, such a homing that succeeds ends at most one cell out of line, and in line if nothing slipped. With three or more heads on, one of them may be stuck from the start of any pass onward. A homing that succeeds then still ends at most one cell out, and one within reach still succeeds if that head is stuck at 0.
9. With any number of heads, a pass in which a head that's on reports a 1 in every sample fails a homing at once.
10. Whatever the slips and the track's length, a homing makes at most 3 + 2 * reach / word_size passes, rounded down. One that fails applies no correction.
11. Homing goes only by what the heads saw, never by the simulator's offset or stored data, and changes no word.

### Lost tracks and recovering reads
12. Any refused read or failed homing makes the track lost, as does a recovering read's second correction of two cells in a row, and only a successful homing ends that. Being lost affects neither a plain read's answer nor its speed.
13. A recovering read never returns data that it read while the track was lost, or in a pass that it corrected by two cells. With at most one slip in each pass, it returns exactly what was stored if the track is lost but within reach and a homing is left. So it does, with no homing, if the track isn't lost and is at most one cell out.

## Other rules
- Every shift of a pass can slip, and no other can. Writing, moving to a word, a homing's moves and the corrective shift are exact.
- A write lands in the word that it names, even if the track is out of line.
- Two slips in the same shift add up.
- The start mark counts as part of the next cell's run even if the two differ, so the first run after the mark is always shorter than the limit.
- The spacing is judged against the run limit that was asked for, even if the words are too short to have so long a run.
- A homing takes a head to be stuck at 1 by its `reading_size()` samples, whatever the reading's other bits are.
- A recovering read panics on a bad index, reach or count, even if it wouldn't have needed it.
- A recovering read's count of homings includes those that failed, and its count of passes includes theirs and those of refused reads.
- If there are several reasons not to switch a head off, the error gives the first of these: there's no such head, there are only two, one is off already, or the others are too close together.
