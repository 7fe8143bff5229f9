// What the ties weigh, and what comes of taking the heaviest that fits each time.

part of run_code

// The number of patterns of `count` ties that never have `max_run` ones in a row, and that have
// fewer than `allowed` at the top. The start mark counts as a 1 below them.
spec fn pattern_count(count: Int, allowed: Int, max_run: Int) -> Int {
  decreases max(count, 0)
  claim result >= 0

  if allowed <= 0 { return 0 }
  if count <= 0 {
    return if allowed >= 2 { 1 } else { 0 }
  }

  pattern_count(count - 1, max_run, max_run) + pattern_count(count - 1, allowed - 1, max_run)
}

proof fn more_allowed(count: Int, fewer: Int, more: Int, max_run: Int) {
  require fewer <= more
  decreases max(count, 0)
  claim pattern_count(count, fewer, max_run) <= pattern_count(count, more, max_run)

  if count > 0 { more_allowed(count - 1, fewer - 1, more - 1, max_run) }
}

// The count as tie_weights adds it up.
proof fn count_is_a_sum(counts: [i128], allowed: Int, max_run: Int) {
  require allowed >= 0
  require every i, count in counts { count == pattern_count(i, max_run, max_run) }
  decreases counts.size
  claim pattern_count(counts.size, allowed, max_run)
    == counts[max(counts.size - allowed, 0)..].sum() + if counts.size + 1 < allowed { 1 } else { 0 }

  if counts.size > 0 and allowed > 0 {
    count_is_a_sum(counts[..counts.size - 1], allowed - 1, max_run)
  }
}

// The ties below a 0 may start a new run. But if the last tie is 0, the next two can't both be 1.
spec fn allowed_below_zero(tie: Int, tie_count: Int, max_run: Int) -> Int {
  if tie == tie_count - 1 and tie >= 2 { 2 } else { max_run }
}

// Each tie weighs as much as there are patterns that can stand below it when it's 0.
spec fn are_weights(weights: [u64], max_run: Int) -> Bool {
  max_run >= 2 and 1 <= weights.size and every tie, weight in weights {
    weight == pattern_count(tie, allowed_below_zero(tie, weights.size, max_run), max_run)
  }
}

spec fn weight_at(weights: [u64], tie: Int) -> Int {
  claim result >= 0

  if 0 <= tie < weights.size { weights[tie] } else { 0 }
}

// How many numbers the first `count` ties can stand for.
spec fn capacity(weights: [u64], count: Int, max_run: Int) -> Int {
  weight_at(weights, count - 1) + pattern_count(count - 1, max_run - 1, max_run)
}

// The weights are those of a code that has a pattern for each number up to `max_data`.
spec fn is_code(weights: [u64], max_data: u64, max_run: Int) -> Bool {
  are_weights(weights, max_run) and max_data < capacity(weights, weights.size, max_run)
}

// What's left of a number once each tie that fits has been taken, from `to - 1` down to `from`.
spec fn left(number: Int, weights: [u64], from: Int, to: Int) -> Int {
  decreases max(to - from, 0)
  claim if number >= 0 { 0 <= result <= number }

  if from >= to { return number }
  rest = left(number, weights, from + 1, to)
  if rest >= weight_at(weights, from) { rest - weight_at(weights, from) } else { rest }
}

// Whether this is one of the ties that are taken.
spec fn takes(number: Int, weights: [u64], tie: Int, to: Int) -> Bool {
  tie < to and left(number, weights, tie + 1, to) >= weight_at(weights, tie)
}

// The ties below this one have to have fewer than this many ones at their top.
spec fn allowed_below(number: Int, weights: [u64], tie: Int, to: Int, max_run: Int) -> Int {
  decreases max(to - tie, 0)

  if tie >= to { return max_run }
  if not takes(number, weights, tie, to) { return allowed_below_zero(tie, weights.size, max_run) }
  allowed_below(number, weights, tie + 1, to, max_run) - 1
}

// How many numbers take the same ties as this one, from `tie` up.
spec fn room_below(number: Int, weights: [u64], tie: Int, to: Int, max_run: Int) -> Int {
  pattern_count(tie, allowed_below(number, weights, tie, to, max_run), max_run)
}

// The ties below can always stand for what's left, so there's never a run that leaves no pattern.
proof fn rest_fits(number: Int, weights: [u64], tie: Int, to: Int, max_run: Int) {
  require are_weights(weights, max_run), 0 <= tie < to <= weights.size
  require 0 <= number < capacity(weights, to, max_run)
  decreases to - tie
  claim left(number, weights, tie, to) < room_below(number, weights, tie, to, max_run)
  claim 0 < allowed_below(number, weights, tie, to, max_run) <= max_run

  if tie + 1 < to { rest_fits(number, weights, tie + 1, to, max_run) }
}

// The numbers that take the same ties are next to each other.
proof fn same_ties(number: Int, other: Int, weights: [u64], tie: Int, to: Int, max_run: Int) {
  spec taken = number - left(number, weights, tie, to)

  require are_weights(weights, max_run), 0 <= tie < to <= weights.size
  require 0 <= number < capacity(weights, to, max_run)
  require taken <= other < taken + room_below(number, weights, tie, to, max_run)
  decreases to - tie

  claim left(other, weights, tie, to) == other - taken
  claim every i in tie..to {
    takes(other, weights, i, to) == takes(number, weights, i, to)
  }

  if tie + 1 < to {
    rest_fits(number, weights, tie + 1, to, max_run)
    same_ties(number, other, weights, tie + 1, to, max_run)
  }
}

// The row holds the ties that this number takes, with tie `from` in its first cell.
spec fn are_ties(row: Cells, number: Int, weights: [u64], from: Int, to: Int) -> Bool {
  every i in 0..128 { is_set(row, i) == takes(number, weights, from + i, to) }
}

pub proof fn start_mark_cells(row: Cells) {
  claim every i in 0..128 {
    is_set(with_start_mark(row), i) == (i == 0 or is_set(row, i))
  } by bits
}
