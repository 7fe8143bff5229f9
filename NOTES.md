# Notes

## Open questions about the spec
- **How large is a word?** The spec doesn't say. We read "word-wide comparison" as meaning a machine word, so a word holds from 1 to 64 bits of data. Longer data goes in several words, and each of those can suffer a slip of its own.
- **Does a reader know how many bits went by?** We assume not, since a slip would then give itself away. Every head takes the same number of samples whether or not the track slipped. That costs a mark at the end of each word, and two blank cells between words.
- **With more than two heads, which spacing counts?** We take the distance from the first head to the last, which has to be at least the run limit. So more heads may stand closer together. They still only guarantee one repair in a word.

## Rules that must always hold
1. An encoded word never has a run longer than the limit that I chose.
2. If one shift skips or repeats a bit while my word is read, or none does, I get back exactly the data that I stored.
3. After that read, the corrective shift puts the track back in line, and a track that didn't slip is left where it is.
4. Heads that are too close together to guarantee that are refused when I set the track up, and heads that are far enough apart are accepted.
5. If no stored word and single slip could have produced the readings, I get a failure and not a guess.
6. A word is no longer than its data, the run limit and its end mark make necessary.
