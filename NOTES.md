# Notes

## Open questions about the spec
- **How large is a word?** The spec doesn't say. We read "word-wide comparison" as meaning a machine word, so a word holds from 1 to 64 bits of data. Longer data goes in several words, and each of those can suffer a slip of its own.
- **Does a reader know how many bits went by?** We assume not, since a slip would then give itself away. Every head takes the same number of samples whether or not the track slipped. That costs a mark at the end of each word, and two blank cells between words.
- **With more than two heads, which spacing counts?** We take the distance from the first head to the last, which has to be at least the run limit. So more heads may stand closer together. They still only guarantee one repair in a word.
- **Is a skip in a read's last shift "in a word"?** We say not. The word has passed every head by then, and no sample shows the skip. Its data is still right, but the correction waits for the next read.

## Rules that must always hold
1. An encoded word never has a run longer than the limit that I chose.
2. If one shift skips or repeats a bit while my word is read, or none does, I get back exactly the data that I stored.
3. After a slip in my word, the corrective shift puts the track back in line, and a track that didn't slip is left where it is.
4. Heads that are too close together to guarantee that are refused when I set the track up, and heads that are far enough apart are accepted.
5. If no stored word and single slip could have produced the readings, I get a failure and not a guess.
6. A word is no longer than its data, the run limit and its end mark make necessary.

## Other rules
- Only the shifts of a read can slip. Writing, moving to a word and the corrective shift are exact.
- A write lands in the word that it names, even if the track is out of line.
- A read that fails applies no correction, so the track stays where the slips left it.
- A read's slips may be listed in any order, and two in the same shift add up.
- The track is blank beyond its ends. A track that's far out of line reads a neighbor's cells, or those blanks.
- The spacing is judged against the run limit that was asked for, even if the words are too short to have so long a run.
