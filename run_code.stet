// Turns numbers into words that have no long runs, and back.
//
// A word's last cell is always 1. That's its end mark, by which a reader can tell where it stopped.
// The rest of the word follows from its *ties*: tie i is 1 if cell i equals cell i + 1. So a word
// has no run longer than k just when it never has k ties in a row.
//
// The number n is stored as the nth such pattern of ties, in numeric order. No pattern is passed
// over, so no code with an end mark has shorter words. The ties are then the digits of n, where
// tie i weighs as much as there are patterns of i ties. For k = 2, those are Fibonacci's numbers.

import u128
import ./cells { Cells }

pub type DataBits = Int where 1 <= it <= 64

// With runs of 1 there's only one word of each size, and that holds no data.
pub type RunLimit = Int where it >= 2

// The longest word is for 64 bits and runs of 2.
pub type WordSize = Int where 2 <= it <= 93

pub type RunCode {
  pub readonly word_size: WordSize,
  pub readonly max_run: RunLimit,
  pub readonly max_data: u64,
  weights: List<u64>,
}

pub fn RunCode.new(data_bits: DataBits, max_run: RunLimit) -> RunCode {
  max_data = u64.max_value() >> (64 - data_bits)
  weights = tie_weights(max_data, max_run)
  RunCode { word_size: weights.size + 1, max_run, max_data, weights }
}

pub fn RunCode.encode(self, data: u64) -> Cells {
  require data <= @max_data

  word_with(ties_for(data, @weights), @word_size)
}

// Returns none for cells that `encode` never returns.
pub fn RunCode.decode(self, word: Cells) -> u64? {
  if word.bit_width() != @word_size { return none }
  ties = ties_of(word, @word_size)
  if has_ones_in_a_row(ties, @max_run) { return none }

  var total = i128(0)
  for i, weight in @weights {
    if ties.shr(i).low & 1 == 1 { total += weight }
  }

  if total <= @max_data { u64(total) } else { none }
}

// Returns the weight of each tie, for the fewest ties that can count up to max_data.
fn tie_weights(max_data: u64, max_run: RunLimit) -> List<u64> {
  var weights = List<u64>()
  loop {
    // A pattern has fewer than max_run ones, a zero and then any shorter pattern. Or it's all ones,
    // if it's short enough for that.
    var patterns = i128(Int(weights.size < max_run))
    for weight in weights.last_items(max_run) { patterns += weight }
    if patterns > max_data { return weights }
    weights.push(u64(patterns))
  }
}

// Taking the heaviest tie that fits, each time, never takes max_run of them in a row.
fn ties_for(data: u64, weights: [u64]) -> Cells {
  var ties = u128.zero, rest = data
  for weight in reverse weights {
    ties = ties.shl(1)
    if rest >= weight {
      rest -= weight
      ties.low |= 1
    }
  }

  ties
}

inline fn ties_of(word: Cells, size: WordSize) -> Cells {
  cells.first(word.bit_xor(word.shr(1)).bit_not(), size - 1)
}

// Each cell is the parity of the changes from there on, counting the one from the end mark to the
// blank that follows it.
inline fn word_with(ties: Cells, size: WordSize) -> Cells {
  changes = ties.bit_xor(cells.ones(size))
  high = parities(changes.high)
  Cells { high, low: parities(changes.low) ^ (u64(0) -% (high & 1)) }
}

// Bit i of the result is the parity of bits i and above.
inline fn parities(bits: u64) -> u64 {
  var result = bits
  for step in 0..6 { result ^= result >> (1 << step) }
  result
}

inline fn has_ones_in_a_row(row: Cells, count: RunLimit) -> Bool {
  // `starts` marks each place where `length` ones begin. The length nearly doubles in each pass.
  var starts = row, length = 1
  while length < min(count, 128) {
    step = min(length, count - length)
    starts = starts.bit_and(starts.shr(step))
    length += step
  }

  starts != u128.zero
}
