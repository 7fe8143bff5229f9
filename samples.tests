// The tracks and tapes that several subjects' tests start from.

import ./model
import ./sliptrack { Layout, Track }
import ./tape { Tape }

// A track that has a word for each of these numbers, and is `offset` cells ahead.
pub fn track_of(layout: Layout, data: [u64], offset: Int = 0) -> Track {
  var track = Track.new(layout, data.size)
  for index, number in data { track.write(index, number) }
  track.shift(offset)
  track
}

// A track of 64-bit words with a run limit of 6 and heads 6 apart. Its other words hold 0. A word
// has 67 cells, and a read takes 76 shifts with two heads.
pub fn sample_track(
  word_7: u64 = 12648430,
  word_8: u64 = 48879,
  heads: Int = 2,
  size: Size = 10,
) -> Track {
  var data = List.filled(size, u64(0))
  (data[7], data[8]) = (word_7, word_8)
  track_of(Layout.new(64, 6, heads, 6), data)
}

// A tape that's 70 cells behind, on which this head reports only 1s from the second pass on.
pub fn tape_that_sticks(layout: Layout, head: Int) -> Tape {
  Tape {
    ..Tape.new(layout, List.filled(10, u64(0)), -70),
    stuck: (head, model.row("1".repeat(70))),
    sticks_after: 1,
  }
}
