// Why the tables give, a byte at a time, what taking one tie at a time would.

part of run_code

// What the first `count` cells of a row weigh, if they hold the ties from `from` up.
spec fn weight_of(row: Cells, weights: [u64], from: Int, count: Int) -> Int {
  decreases max(count, 0)
  claim result >= 0

  if count <= 0 { return 0 }
  weight_of(row, weights, from, count - 1)
    + if is_set(row, count - 1) { weight_at(weights, from + count - 1) } else { 0 }
}

proof fn ties_weigh_what_is_taken(
  row: Cells,
  number: Int,
  weights: [u64],
  from: Int,
  to: Int,
  count: Int,
) {
  require are_ties(row, number, weights, from, to), 0 <= count <= 128
  decreases count
  claim weight_of(row, weights, from, count)
    == left(number, weights, from + count, to) - left(number, weights, from, to)

  if count > 0 {
    ties_weigh_what_is_taken(row, number, weights, from, to, count - 1)
  }
}

// The number of values that a byte can have while it holds only the first `count` ties.
spec fn value_count(byte: Int, count: Int) -> Int { 1 << max(0, min(count - 8 * byte, 8)) }

spec fn byte_row(value: Int) -> Cells { Cells { low: u64.wrap(value) } }

spec fn weighs(entry: u64, weights: [u64], byte: Int, value: Int) -> Bool {
  entry == weight_of(byte_row(value), weights, 8 * byte, 8) % (1 << 64)
}

// The tables are right for the first `count` ties.
spec fn are_byte_weights(tables: [[u64; 256]; max_tie_bytes], weights: [u64], count: Int) -> Bool {
  every byte in 0..max_tie_bytes {
    every value in 0..256 {
      if value < value_count(byte, count) { weighs(tables[byte][value], weights, byte, value) }
    }
  }
}

proof fn top_bit_adds_its_weight(weights: [u64], from: Int, place: Int, lower: Int) {
  spec value = (1 << place) + lower

  require 0 <= place < 8, 0 <= lower < 1 << place

  claim weight_of(byte_row(value), weights, from, 8)
    == weight_of(byte_row(lower), weights, from, 8) + weight_at(weights, from + place)

  prove every i in 0..8 {
    is_set(byte_row(value), i) == (i == place or is_set(byte_row(lower), i))
  } by bits

  prove not is_set(byte_row(lower), place) by bits
  one_more_tie(byte_row(lower), byte_row(value), weights, from, place, 8)
}

proof fn one_more_tie(row: Cells, more: Cells, weights: [u64], from: Int, place: Int, count: Int) {
  require 0 <= place, not is_set(row, place)
  require every i in 0..count { is_set(more, i) == (i == place or is_set(row, i)) }
  decreases max(count, 0)
  claim weight_of(more, weights, from, count)
    == weight_of(row, weights, from, count)
      + if place < count { weight_at(weights, from + place) } else { 0 }

  if count > 0 { one_more_tie(row, more, weights, from, place, count - 1) }
}

// Where a byte's ties end. The last byte may have fewer than 8.
spec fn byte_end(byte: Int, weights: [u64]) -> Int { min(8 * byte + 8, weights.size) }

// The value holds the ties of this byte that a number takes, if the later bytes have been taken.
spec fn is_byte_for(value: u8, rest: Int, weights: [u64], byte: Int) -> Bool {
  are_ties(byte_row(value), rest, weights, 8 * byte, byte_end(byte, weights))
}

// The byte that `encode` picks from this bucket is the right one.
spec fn Bucket.serves(self, rest: Int, weights: [u64], byte: Int) -> Bool {
  weight = weight_of(byte_row(@greatest), weights, 8 * byte, 8)
  @greatest < value_count(byte, weights.size)
    and weight <= u64.max_value()
    and is_byte_for(if rest >= weight { @greatest } else { @least }, rest, weights, byte)
}

spec fn ByteFinder.serves(self, rest: Int, weights: [u64], byte: Int) -> Bool {
  index = rest >> @bucket_bits
  0 <= index < 1024 and @buckets[index].serves(rest, weights, byte)
}

// It finds the byte for whatever the later bytes can leave of any data.
spec fn ByteFinder.is_right(self, weights: [u64], byte: Int, max_data: u64) -> Bool {
  every data in 0..=max_data {
    @serves(left(data, weights, byte_end(byte, weights), weights.size), weights, byte)
  }
}

proof fn finder_serves(
  finder: ByteFinder,
  data: u64,
  rest: u64,
  weights: [u64],
  byte: Int,
  max_data: u64,
) {
  require finder.is_right(weights, byte, max_data), data <= max_data
  require rest == left(data, weights, 8 * byte + 8, weights.size)
  claim finder.serves(rest, weights, byte)
}

// The most that the ties from `end` up can leave of any data.
spec fn most_left(weights: [u64], end: Int, max_data: u64) -> Int {
  if end >= weights.size { return max_data }
  next = weight_at(weights, end)
  if end == weights.size - 1 { max(next - 1, max_data - next) } else { next - 1 }
}

proof fn most_left_is_enough(weights: [u64], end: Int, max_data: u64, max_run: Int) {
  spec most = most_left(weights, end, max_data)

  require is_code(weights, max_data, max_run), 0 < end <= weights.size

  claim most < capacity(weights, end, max_run)
  claim every data in 0..=max_data { left(data, weights, end, weights.size) <= most }

  if end < weights.size { more_allowed(end, max_run - 1, max_run, max_run) }
}

proof fn ties_of_a_slice(number: Int, weights: [u64], from: Int, to: Int, tie: Int) {
  require 0 <= from <= to <= weights.size, 0 <= tie
  decreases max(to - from - tie, 0)
  claim left(number, weights[from..to], tie, to - from) == left(number, weights, from + tie, to)

  if tie < to - from { ties_of_a_slice(number, weights, from, to, tie + 1) }
}

proof fn own_ties_are_a_byte(row: Cells, rest: Int, weights: [u64], byte: Int) {
  spec start = 8 * byte
  spec end = byte_end(byte, weights)

  require 0 <= start < weights.size, are_ties(row, rest, weights[start..end], 0, end - start)

  claim row.low < value_count(byte, weights.size)
  claim is_byte_for(u8.wrap(row.low), rest, weights, byte)

  prove every i in 0..128 { is_set(row, i) == takes(rest, weights, start + i, end) } by {
    ties_of_a_slice(rest, weights, start, end, i + 1)
  }

  few_cells(row, end - start)
}

proof fn few_cells(row: Cells, count: Int) {
  require 0 <= count <= 8
  require every i in 0..128 {
    if i >= count { not is_set(row, i) }
  }

  claim row.high == 0 and row.low < 1 << count by bits
}

// A byte stands for at least as many numbers as the tie below it weighs. So if a bucket is no wider
// than that, every number in it has the byte of the least or that of the greatest.
proof fn bucket_serves(
  bucket: Bucket,
  least: u64,
  rest: u64,
  greatest: u64,
  weights: [u64],
  byte: Int,
  max_run: Int,
) {
  spec start = 8 * byte
  spec end = byte_end(byte, weights)

  require are_weights(weights, max_run), 0 <= start < weights.size
  require least <= rest <= greatest < capacity(weights, end, max_run)
  require greatest - least < if byte == 0 { 1 } else { weight_at(weights, start - 1) }
  require is_byte_for(bucket.least, least, weights, byte)
  require is_byte_for(bucket.greatest, greatest, weights, byte)
  require bucket.greatest < value_count(byte, weights.size)

  claim bucket.serves(rest, weights, byte)

  ties_weigh_what_is_taken(byte_row(bucket.greatest), greatest, weights, start, end, 8)
  rest_fits(rest, weights, start, end, max_run)
  rest_fits(greatest, weights, start, end, max_run)

  // So the numbers that share this one's byte reach one end of the bucket or the other.
  prove greatest - least < room_below(rest, weights, start, end, max_run)
  if rest >= greatest - left(greatest, weights, start, end) {
    same_ties(greatest, rest, weights, start, end, max_run)
  } else if least >= rest - left(rest, weights, start, end) {
    same_ties(rest, least, weights, start, end, max_run)
  } else {
    same_ties(rest, greatest, weights, start, end, max_run)
  }
}

proof fn bucket_ends(index: u64, bits: BucketBits, rest: u64) {
  spec least = index <<% bits
  spec last = least | ((u64(1) <<% bits) -% 1)

  require rest >> bits == index

  claim least <= rest <= last by bits
  claim last -% least < u64(1) <<% bits by bits
}

// Taking a byte's ties from what the later ones left is the same as carrying on from those.
proof fn carry_on(number: Int, weights: [u64], tie: Int, end: Int, to: Int) {
  require tie <= end <= to
  decreases end - tie
  claim left(left(number, weights, end, to), weights, tie, end) == left(number, weights, tie, to)

  if tie < end { carry_on(number, weights, tie + 1, end, to) }
}

proof fn byte_is_added(ties: Cells, found: u8, data: Int, weights: [u64], byte: Int) {
  spec count = weights.size
  spec end = byte_end(byte, weights)
  spec rest = left(data, weights, end, count)
  spec moved = ties.shl(8)
  spec joined = Cells { ..moved, low: moved.low | found }

  require 0 <= 8 * byte < count, are_ties(ties, data, weights, 8 * byte + 8, count)
  require is_byte_for(found, rest, weights, byte)

  claim are_ties(joined, data, weights, 8 * byte, count)
  claim found < value_count(byte, count)
  claim weight_of(byte_row(found), weights, 8 * byte, 8)
    == rest - left(data, weights, 8 * byte, count)

  few_cells(byte_row(found), end - 8 * byte)
  carry_on(data, weights, 8 * byte, end, count)
  ties_weigh_what_is_taken(byte_row(found), rest, weights, 8 * byte, end, 8)
  prove every i in 0..128 {
    is_set(joined, i) == if i < 8 { is_set(byte_row(found), i) } else { is_set(ties, i - 8) }
  } by bits
}
