// The tracks that several subjects' tests start from.

import ./sliptrack { Layout, Track }

// A track that has a word for each of these numbers, and is `offset` cells ahead.
pub fn track_of(layout: Layout, data: [u64], offset: Int = 0) -> Track {
  var track = Track.new(layout, data.size)
  for index, number in data { track.write(index, number) }
  track.shift(offset)
  track
}

// A track of 64-bit words with a run limit of 6 and heads 6 apart. Its other words hold 0. A word
// has 67 cells, and a read takes 76 shifts with two heads.
pub fn sample_track(
  word_7: u64 = 12648430,
  word_8: u64 = 48879,
  heads: Int = 2,
  size: Size = 10,
) -> Track {
  var data = List.filled(size, u64(0))
  (data[7], data[8]) = (word_7, word_8)
  track_of(Layout.new(64, 6, heads, 6), data)
}
