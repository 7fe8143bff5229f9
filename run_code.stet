// Turns numbers into words that have no long runs, and back.
//
// A word's first and last cells are always 1. Those are its start mark and its end mark, by which a
// reader can tell where it was. The cells between follow from the word's *ties*: tie i is 1 if cell
// i + 1 equals cell i + 2. The start mark may equal the next cell too, so it counts as a 1 below
// tie 0. A word then has no run longer than k if it never has k ties in a row.
//
// The number n is stored as the nth such pattern of ties, in numeric order. The ties are then the
// digits of n, where tie i weighs as much as there are patterns of i ties. For k = 2, those are
// Fibonacci's numbers.
//
// Only the words that end in 0001 are passed over, since that's how the next word's start mark
// looks after the blanks between them. Their last ties are 110, which come just before the first
// pattern whose last tie is 1. So passing over them only makes the last tie lighter.

part proofs/weights, proofs/tables, proofs/words, proofs/decoding, proofs/setup

import u128
import ./cells { Cells, Place, is_set }

pub type DataBits = Int where 1 <= it <= 64

// With runs of 1 there's only one word of each size, and that holds no data.
pub type RunLimit = Int where it >= 2

// The longest word is for 64 bits and runs of 2.
pub type WordSize = Int where 3 <= it <= 95

pub type RunCode {
  pub readonly word_size: WordSize,
  pub readonly max_run: RunLimit,
  pub readonly max_data: u64,
  // A mask of a word's cells.
  all_cells: Cells,
  // A mask of the three cells before the end mark.
  ending: Cells,
  // The ties of max_data. Any later pattern stands for too large a number.
  last_ties: Cells,
  // What each byte of the ties weighs, for each value that it can have.
  byte_weights: Box<[[u64; 256]; max_tie_bytes]>,
  // One for each byte of the ties that's in use.
  finders: List<ByteFinder>,
  // What each tie weighs. The tables are all that the code keeps of this.
  weights: ProofOnly<List<u64>>,
}
  claim is_code(@weights, @max_data, @max_run) and @word_size == @weights.size + 2
  claim @all_cells == cells.ones(@word_size)
  claim @ending == cells.ones(@word_size - 1).bit_xor(cells.ones(max(@word_size - 4, 0)))
  claim are_ties(@last_ties, @max_data, @weights, 0, @weights.size)
  claim are_byte_weights(@byte_weights, @weights, @weights.size)
  claim @finders.size == @weights.size.ceil_div(8)
  claim every byte, finder in @finders { finder.is_right(@weights, byte, @max_data) }

const max_tie_bytes = 12

// Finds a byte of the ties from the top bits of what's left to encode. Those pick a bucket of
// numbers that's so narrow that the byte changes at most once inside it.
type ByteFinder { bucket_bits: BucketBits, buckets: [Bucket; 1024] }
type BucketBits = Int where 0 <= it < 64

// The bytes for the least and the greatest number in a bucket.
type Bucket { least: u8 = 0, greatest: u8 = 0 }

pub fn RunCode.new(data_bits: DataBits, max_run: RunLimit) -> RunCode {
  claim never panics
  claim terminates

  max_data = u64.max_value() >> (64 - data_bits)
  weights = tie_weights(max_data, max_run)
  word_size = weights.size + 2
  limit: ProofOnly<Int> = proof_only(max_run)
  RunCode {
    word_size,
    max_run,
    max_data,
    all_cells: cells.ones(word_size),
    ending: cells.ones(word_size - 1).bit_xor(cells.ones(max(word_size - 4, 0))),
    last_ties: ties_for(max_data, weights),
    byte_weights: weigh_bytes(weights),
    finders: List.filled_by(
      weights.size.ceil_div(8),
      byte => finder_for(byte, weights, max_data, limit),
    ),
    weights: proof_only(weights),
  }
}

pub fn RunCode.encode(self, data: u64) -> Cells {
  require data <= @max_data
  claim never panics
  claim terminates
  claim has_marks(result, @word_size) and has_no_run_over(result, @word_size, @max_run)
  claim every word: Cells { @stores(word, data) == (word == result) }

  var ties = u128.zero, rest = data
  for byte, finder in reverse @finders {
    invariant rest == left(data, @weights, 8 * byte, @weights.size)
    invariant are_ties(ties, data, @weights, 8 * byte, @weights.size)

    proof finder_serves(finder, data, rest, @weights, byte, @max_data)
    weights = @byte_weights[byte]
    bucket = finder.buckets[Int(rest >> finder.bucket_bits)]
    found = if rest >= weights[bucket.greatest] { bucket.greatest } else { bucket.least }
    proof byte_is_added(ties, found, data, @weights, byte)
    rest -= weights[found]
    ties = ties.shl(8)
    ties.low |= found
  }

  proof word_has_its_ties(ties, @all_cells)
  proof stored_word_is_well_formed(self, word_with(ties, @all_cells), data)
  proof one_word_stores(self, word_with(ties, @all_cells), data)
  word_with(ties, @all_cells)
}

// Returns none for cells that `encode` never returns.
pub inline fn RunCode.decode(self, word: Cells) -> u64? {
  claim if result is some(data) { @stores(word, data) }
  claim if result is not none {
    has_marks(word, @word_size) and has_no_run_over(word, @word_size, @max_run)
  }

  claim every data: u64 {
    if @stores(word, data) { result == data }
  }

  ties = ties_of(word, @all_cells)
  proof {
    stored_word_is_accepted(self, word)
    if is_set(word, 0) and not @last_ties.less(ties) {
      no_ties_beyond_the_last(self, ties)
      ending_is_tested(self, word)
      runs_are_tested(ties, @word_size, @max_run)
    }
  }

  if word.low & 1 == 0 or word.bit_and(@ending) == u128.zero or @last_ties.less(ties) {
    return none
  }

  if has_ones_in_a_row(with_start_mark(ties.shl(1)), min(@max_run, @word_size)) { return none }

  // The sum is at most max_data, so it never wraps.
  proof accepted_word_is_stored(self, word)
  var data = u64(0)
  for byte in 0..max_tie_bytes {
    invariant data == weight_of(ties, @weights, 0, 8 * byte) % (1 << 64)

    proof byte_is_weighed(ties, @weights, byte)
    data = data +% @byte_weights[byte][u8.wrap(ties.shr(8 * byte).low)]
  }

  proof stored_word_is_well_formed(self, word, data)
  data
}

// Returns the weight of each tie, for the fewest ties that can count up to max_data.
fn tie_weights(max_data: u64, max_run: RunLimit) -> List<u64> {
  require max_data >= 1

  claim is_code(result, max_data, max_run)
  claim result.size <= 93 and result[result.size - 1] <= max_data
  claim never panics
  claim terminates

  var weights = List<i128>()
  loop {
    // Until the last is made lighter, each tie weighs as much as there are patterns below it.
    invariant every tie, weight in weights { weight == pattern_count(tie, max_run, max_run) }
    invariant every tie in 0..weights.size { last_weight(tie, max_run) <= max_data }
    invariant every tie in 0..weights.size - 1 { weights[tie] <= max_data }
    invariant every weight in weights { 0 <= weight <= 2 * max_data }
    invariant weights.size <= 93
    decreases 93 - weights.size

    // A pattern has fewer than max_run ones, a zero and then any shorter pattern. Or it's all ones,
    // if it's short enough for that with the start mark's.
    var patterns = i128(Int(weights.size + 1 < max_run))
    for i, weight in weights.last_items(max_run) {
      invariant 0 <= patterns <= 1 + (i << 65)

      patterns += weight
    }

    proof count_is_a_sum(weights, max_run, max_run)
    prove patterns == pattern_count(weights.size, max_run, max_run)
    passed_over = if weights.last_items(3) is [a, b, last] { last - a - b } else { 0 }
    if patterns - passed_over > max_data {
      weights[weights.size - 1] -= passed_over
      prove weights[weights.size - 1] == last_weight(weights.size - 1, max_run)
      return weights.map(weight => u64(weight))
    }

    proof {
      tie_93_is_too_heavy(max_run)
      if weights.size > 0 {
        next_tie_is_light(weights.size, max_run)
        counts_grow(weights.size - 1, max_run)
      }
    }

    weights.push(patterns)
  }
}

// An entry can wrap, but only for a byte that no encoded word has.
fn weigh_bytes(weights: [u64]) -> Box<[[u64; 256]; max_tie_bytes]> {
  require weights.size <= 8 * max_tie_bytes
  claim are_byte_weights(result, weights, weights.size)

  var tables = Box.of([[u64(0); 256]; max_tie_bytes])
  for tie, weight in weights {
    invariant are_byte_weights(tables, weights, tie)

    edit table = tables[tie / 8]
    bit = 1 << (tie % 8)
    for lower in 0..bit {
      invariant every value in 0..bit + lower { weighs(table[value], weights, tie / 8, value) }

      proof top_bit_adds_its_weight(weights, 8 * (tie / 8), tie % 8, lower)
      table[bit + lower] = weight +% table[lower]
    }
  }

  tables
}

fn finder_for(byte: Size, weights: [u64], max_data: u64, max_run: ProofOnly<Int>) -> ByteFinder {
  proved require is_code(weights, max_data, max_run) and 8 * byte < weights.size
  proved require weights[weights.size - 1] <= max_data

  claim result.is_right(weights, byte, max_data)
  claim never panics

  proof buckets_are_enough(weights, byte, max_run)
  start = 8 * byte
  own_weights = weights[start..].first_items(8)
  max_rest = match weights[start + own_weights.size..] {
    [] => max_data
    [last] => max(last - 1, max_data - last)  // The last tie may leave more than it weighs.
    [next, ..] => next - 1
  }

  spec end = byte_end(byte, weights)
  prove own_weights == weights[start..end] and max_rest == most_left(weights, end, max_data)
  proof most_left_is_enough(weights, end, max_data, max_run)

  // Any byte can be followed by a zero and then any pattern, so it stands for at least as many
  // numbers as the tie below it weighs. No tie weighs more than twice the one below, so max_rest is
  // less than 512 times that, and 1024 buckets are enough.
  bucket_bits = if byte == 0 { 0 } else { weights[start - 1].bit_width() - 1 }
  var finder = ByteFinder { bucket_bits, buckets: [Bucket {}; 1024] }
  prove 1 << bucket_bits <= if byte == 0 { 1 } else { weights[start - 1] }
  prove max_rest >> bucket_bits < 1024
  for index in 0..=max_rest >> bucket_bits {
    // The buckets so far give the right byte for every number in them.
    invariant every rest in 0..=max_rest {
      if rest >> bucket_bits < index { finder.serves(rest, weights, byte) }
    }

    least = index << bucket_bits
    greatest = min(least | ((u64(1) << bucket_bits) - 1), max_rest)
    (least_ties, greatest_ties) = (ties_for(least, own_weights), ties_for(greatest, own_weights))
    proof own_ties_are_a_byte(least_ties, least, weights, byte)
    proof own_ties_are_a_byte(greatest_ties, greatest, weights, byte)
    bucket = Bucket { least: u8(least_ties.low), greatest: u8(greatest_ties.low) }
    prove every rest in 0..=max_rest {
      if rest >> bucket_bits == index { bucket.serves(rest, weights, byte) }
    } by {
      bucket_ends(index, bucket_bits, rest)
      bucket_serves(bucket, least, rest, greatest, weights, byte, max_run)
    }

    finder.buckets[Int(index)] = bucket
  }

  finder
}

// Taking the heaviest tie that fits, each time, never takes max_run of them in a row.
fn ties_for(data: u64, weights: [u64]) -> Cells {
  claim are_ties(result, data, weights, 0, weights.size)

  var ties = u128.zero, rest = data
  for tie, weight in reverse weights {
    invariant rest == left(data, weights, tie, weights.size)

    proof cells.shifted_cells(ties)
    proof cells.outside_is_blank(ties)
    ties = ties.shl(1)
    proof start_mark_cells(ties)
    if rest >= weight {
      rest -= weight
      ties.low |= 1
    }
  }

  ties
}

// If the end mark is missing or isn't the last 1, there's a tie beyond those that a word can have.
inline fn ties_of(word: Cells, all_cells: Cells) -> Cells {
  word.bit_xor(word.shr(1)).bit_xor(all_cells).shr(1)
}

// Each cell after the start mark is the parity of the changes from there on, counting the one from
// the end mark to the blank that follows it.
inline fn word_with(ties: Cells, all_cells: Cells) -> Cells {
  changes = ties.shl(1).bit_xor(all_cells)
  high = parities(changes.high)
  with_start_mark(Cells { high, low: parities(changes.low) ^ (u64(0) -% (high & 1)) })
}

pub inline fn with_start_mark(row: Cells) -> Cells { Cells { ..row, low: row.low | 1 } }

// Bit i of the result is the parity of bits i and above.
inline fn parities(bits: u64) -> u64 {
  var result = bits
  for step in 0..6 { result ^= result >> (1 << step) }
  result
}

inline fn has_ones_in_a_row(row: Cells, count: Place) -> Bool {
  claim if count > 0 {
    result == any i in 0..128 { ones_from(row, i) >= count }
  }

  var starts = row, length = 1
  while length < count {
    // `starts` marks each place where `length` ones begin. Every pass but the last doubles that.
    invariant marks_runs(starts, row, length)

    step = min(length, count - length)
    proof runs_are_joined(starts, row, length, step)
    starts = starts.bit_and(starts.shr(step))
    length += step
  }

  proof cells.last_set_cell(starts)
  starts != u128.zero
}

// Whether the word begins and ends with 1, and doesn't end in 0001.
pub spec fn has_marks(word: Cells, size: Int) -> Bool {
  end = size - 1
  is_set(word, 0)
    and word.bit_width() == size
    and (is_set(word, end - 1) or is_set(word, end - 2) or is_set(word, end - 3))
}

// Among any `max_run + 1` cells in a row, two neighbors differ.
pub spec fn has_no_run_over(word: Cells, size: Int, max_run: Int) -> Bool {
  every start in 0..size - max_run { has_change(word, start, start + max_run) }
}

pub spec fn has_change(word: Cells, from: Int, to: Int) -> Bool {
  any i in from..to { is_set(word, i) != is_set(word, i + 1) }
}
