// Why `decode` accepts just the encoded words, and adds up the data that each stores.

part of run_code

proof fn ones_go_on(row: Cells, place: Int, step: Int) {
  require 0 <= step <= ones_from(row, place)
  decreases step
  claim ones_from(row, place) == step + ones_from(row, place + step)

  if step > 0 { ones_go_on(row, place + 1, step - 1) }
}

// `starts` marks each place where this many ones begin.
spec fn marks_runs(starts: Cells, row: Cells, length: Int) -> Bool {
  every i in 0..128 { is_set(starts, i) == (ones_from(row, i) >= length) }
}

proof fn runs_are_joined(starts: Cells, row: Cells, length: Int, step: Place) {
  require marks_runs(starts, row, length), 0 < step <= length
  claim marks_runs(starts.bit_and(starts.shr(step)), row, length + step)

  cells.combined_cells(starts, starts.shr(step))
  prove every i in 0..128 {
    (ones_from(row, i) >= length + step) == (is_set(starts, i) and is_set(starts, i + step))
  } by {
    if step <= ones_from(row, i) { ones_go_on(row, i, step) }
  }
}

proof fn moved_ones(ties: Cells, row: Cells, place: Int, count: Int) {
  require 0 <= place, count < 128, has_no_ties_from(ties, count)
  require every i in 0..127 { is_set(row, i + 1) == is_set(ties, i) }
  decreases max(128 - place, 0)
  claim ones_from(row, place + 1) == ones_from(ties, place) <= max(count - place, 0)

  if place < 127 { moved_ones(ties, row, place + 1, count) }
}

proof fn runs_are_tested(ties: Cells, size: WordSize, max_run: RunLimit) {
  spec row = with_start_mark(ties.shl(1))

  require has_no_ties_from(ties, size - 2)

  claim has_short_runs(ties, max_run)
    == every i in 0..128 { ones_from(row, i) < min(max_run, size) }

  cells.shifted_cells(ties)
  start_mark_cells(ties.shl(1))
  prove every i in 0..128 { ones_from(row, i + 1) == ones_from(ties, i) < size - 1 } by {
    moved_ones(ties, row, i, size - 2)
  }

  prove every i in 1..128 { ones_from(row, i) == ones_from(ties, i - 1) < size - 1 }

  prove ones_from(row, 0) == 1 + ones_from(ties, 0)
}

// A pattern's first ties weigh less than the number of patterns that could stand in their place.
proof fn pattern_is_light(ties: Cells, weights: [u64], count: Int, max_run: Int) {
  require are_weights(weights, max_run), has_short_runs(ties, max_run)
  require 0 <= count < weights.size < 128
  decreases count
  claim weight_of(ties, weights, 0, count)
    < pattern_count(count, max_run - ones_from(ties, count), max_run)

  if count > 0 { pattern_is_light(ties, weights, count - 1, max_run) }
}

// So a tie that's 0 wouldn't have fitted, and the ties are those that their own weight takes.
proof fn pattern_is_taken(ties: Cells, weights: [u64], tie: Int, max_run: Int) {
  spec count = weights.size
  spec number = weight_of(ties, weights, 0, count)

  require are_weights(weights, max_run), 0 <= tie <= count < 128
  require has_short_runs(ties, max_run), not is_passed_over(ties, count)
  decreases count - tie

  claim left(number, weights, tie, count) == weight_of(ties, weights, 0, tie)
  claim every i in tie..count { is_set(ties, i) == takes(number, weights, i, count) }

  if tie < count {
    pattern_is_taken(ties, weights, tie + 1, max_run)
    if tie == count - 1 and tie >= 2 {
      pattern_is_light(ties, weights, tie - 1, max_run)
      pattern_is_light(ties, weights, tie - 2, max_run)
    }

    prove is_set(ties, tie) or weight_of(ties, weights, 0, tie) < weights[tie]
  }
}

// The patterns come in the order of their numbers.
proof fn ties_are_in_order(lower: Cells, a: Int, upper: Cells, b: Int, weights: [u64]) {
  spec count = weights.size

  require count < 128, lower.less(upper)
  require are_ties(lower, a, weights, 0, count), are_ties(upper, b, weights, 0, count)

  claim a < b

  spec tie = lower.bit_xor(upper).bit_width() - 1
  cells.last_difference(lower, upper)
  cells.greater_has_last_difference(lower, upper, tie)
}

proof fn weight_of_a_byte(ties: Cells, byte: Cells, weights: [u64], from: Int, count: Int) {
  require 0 <= from, 0 <= count, every i in 0..count { is_set(byte, i) == is_set(ties, from + i) }
  decreases count
  claim weight_of(ties, weights, 0, from + count)
    == weight_of(ties, weights, 0, from) + weight_of(byte, weights, from, count)

  if count > 0 { weight_of_a_byte(ties, byte, weights, from, count - 1) }
}

proof fn byte_is_weighed(ties: Cells, weights: [u64], byte: Int) {
  spec value = u8.wrap(ties.shr(8 * byte).low)

  require 0 <= byte < max_tie_bytes, has_no_ties_from(ties, weights.size)

  claim value < value_count(byte, weights.size)
  claim weight_of(ties, weights, 0, 8 * byte + 8)
    == weight_of(ties, weights, 0, 8 * byte) + weight_of(byte_row(value), weights, 8 * byte, 8)

  spec moved = ties.shr(8 * byte)
  cells.cells_moved_down(ties, 8 * byte)
  first_byte_cells(moved)
  few_cells(byte_row(value), max(0, min(weights.size - 8 * byte, 8)))
  weight_of_a_byte(ties, byte_row(value), weights, 8 * byte, 8)
}

proof fn first_byte_cells(row: Cells) {
  claim every i in 0..128 {
    is_set(byte_row(u8.wrap(row.low)), i) == (i < 8 and is_set(row, i))
  } by bits
}

proof fn ending_is_tested(code: RunCode, word: Cells) {
  spec size = code.word_size
  spec ties = ties_of(word, code.all_cells)

  require is_set(word, 0), has_no_ties_from(ties, size - 2)

  claim (word.bit_and(code.ending) == u128.zero) == is_passed_over(ties, size - 2)

  cells.ones_cells(size - 1)
  cells.ones_cells(max(size - 4, 0))
  cells.combined_cells(cells.ones(size - 1), cells.ones(max(size - 4, 0)))
  cells.combined_cells(word, code.ending)
  cells.last_set_cell(word.bit_and(code.ending))
  spec seen = word.bit_and(code.ending)
  prove (seen == u128.zero)
    == not (is_set(word, size - 2) or is_set(word, size - 3) or is_set(word, size - 4))
  ending_ties(word, size)
}

// The word passes the tests that `decode` makes.
spec fn RunCode.accepts(self, word: Cells) -> Bool {
  ties = ties_of(word, @all_cells)
  is_set(word, 0)
    and not @last_ties.less(ties)
    and not is_passed_over(ties, @weights.size)
    and has_short_runs(ties, @max_run)
}

proof fn no_ties_beyond_the_last(code: RunCode, ties: Cells) {
  require not code.last_ties.less(ties)
  claim has_no_ties_from(ties, code.weights.size)

  spec last = code.last_ties
  cells.last_set_cell(last)
}

proof fn stored_word_is_accepted(code: RunCode, word: Cells) {
  spec ties = ties_of(word, code.all_cells)

  claim every data: u64 {
    if code.stores(word, data) {
      code.accepts(word) and data == weight_of(ties, code.weights, 0, 8 * max_tie_bytes)
    }
  } by {
    taken_ties_are_a_pattern(ties, data, code.weights, code.max_run)
    ties_weigh_what_is_taken(ties, data, code.weights, 0, code.weights.size, 8 * max_tie_bytes)
    if code.last_ties.less(ties) {
      ties_are_in_order(code.last_ties, code.max_data, ties, data, code.weights)
    }
  }
}

proof fn accepted_word_is_stored(code: RunCode, word: Cells) {
  spec ties = ties_of(word, code.all_cells)
  spec total = weight_of(ties, code.weights, 0, 8 * max_tie_bytes)

  require code.accepts(word)

  claim total <= code.max_data and code.stores(word, u64.wrap(total))

  spec count = code.weights.size
  spec number = weight_of(ties, code.weights, 0, count)
  no_ties_beyond_the_last(code, ties)
  pattern_is_taken(ties, code.weights, 0, code.max_run)
  ties_weigh_what_is_taken(ties, number, code.weights, 0, count, 8 * max_tie_bytes)
  if ties == code.last_ties {
    ties_weigh_what_is_taken(ties, code.max_data, code.weights, 0, count, count)
  } else {
    ties_are_in_order(ties, number, code.last_ties, code.max_data, code.weights)
  }
}

// No two words store the same data.
proof fn one_word_stores(code: RunCode, word: Cells, data: u64) {
  spec all_cells = code.all_cells

  require code.stores(word, data)

  claim every other: Cells {
    if code.stores(other, data) { other == word }
  } by {
    cells.same_cells(ties_of(other, all_cells), ties_of(word, all_cells))
    ties_give_their_word(word, all_cells)
  }
}

proof fn ties_give_their_word(word: Cells, all_cells: Cells) {
  require is_set(word, 0)
  claim word_with(ties_of(word, all_cells), all_cells) == word by bits
}
