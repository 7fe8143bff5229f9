// How a word's cells follow from its ties, and why it has its marks and no long run.

part of run_code

// The word has a start mark, and the ties that this data takes.
spec fn RunCode.stores(self, word: Cells, data: u64) -> Bool {
  data <= @max_data
    and is_set(word, 0)
    and are_ties(ties_of(word, @all_cells), data, @weights, 0, @weights.size)
}

proof fn tie_cells(word: Cells, size: WordSize) {
  claim every i in 0..128 {
    is_set(ties_of(word, cells.ones(size)), i)
      == ((is_set(word, i + 1) == is_set(word, i + 2)) == (i + 1 < size))
  }

  spec changes = word.bit_xor(word.shr(1))
  cells.ones_cells(size)
  cells.shifted_cells(word)
  cells.combined_cells(word, word.shr(1))
  cells.combined_cells(changes, cells.ones(size))
  cells.shifted_cells(changes.bit_xor(cells.ones(size)))
}

proof fn word_has_its_ties(ties: Cells, all_cells: Cells) {
  require not is_set(ties, 127)
  claim ties_of(word_with(ties, all_cells), all_cells) == ties by bits
  claim is_set(word_with(ties, all_cells), 0) by bits
}

spec fn has_no_ties_from(ties: Cells, count: Int) -> Bool {
  every i in count..128 { not is_set(ties, i) }
}

// There are no ties beyond a word's own just if its end mark is its last 1.
proof fn end_mark_is_last(word: Cells, size: WordSize) {
  spec ties = ties_of(word, cells.ones(size))

  claim (word.bit_width() == size) == has_no_ties_from(ties, size - 2)

  tie_cells(word, size)
  cells.last_set_cell(word)
  cells.outside_is_blank(word)
}

// How many ones there are in a row, from this cell on.
spec fn ones_from(row: Cells, place: Int) -> Int {
  decreases max(128 - place, 0)
  claim result >= 0 and not is_set(row, place + result)

  if place < 128 and is_set(row, place) { 1 + ones_from(row, place + 1) } else { 0 }
}

// There are never `max_run` ties in a row, if the start mark counts as one.
spec fn has_short_runs(ties: Cells, max_run: Int) -> Bool {
  1 + ones_from(ties, 0) < max_run and every i in 0..128 { ones_from(ties, i) < max_run }
}

// The last ties are 110, as they are in a word that ends in 0001.
spec fn is_passed_over(ties: Cells, count: Int) -> Bool {
  is_set(ties, count - 3) and is_set(ties, count - 2) and not is_set(ties, count - 1)
}

proof fn ending_ties(word: Cells, size: WordSize) {
  spec ties = ties_of(word, cells.ones(size))

  require is_set(word, 0), has_no_ties_from(ties, size - 2)

  claim has_marks(word, size) == not is_passed_over(ties, size - 2)
  claim word.bit_width() == size

  tie_cells(word, size)
  end_mark_is_last(word, size)
  cells.last_set_cell(word)
}

proof fn run_is_counted(ties: Cells, data: u64, weights: [u64], tie: Int, max_run: Int) {
  require are_ties(ties, data, weights, 0, weights.size), 0 <= tie <= weights.size < 128
  require max_run >= 2
  decreases weights.size - tie
  claim allowed_below(data, weights, tie, weights.size, max_run) <= max_run - ones_from(ties, tie)

  if tie < weights.size { run_is_counted(ties, data, weights, tie + 1, max_run) }
}

proof fn taken_ties_are_a_pattern(ties: Cells, data: u64, weights: [u64], max_run: Int) {
  spec count = weights.size

  require is_code(weights, data, max_run), count < 128, are_ties(ties, data, weights, 0, count)

  claim has_short_runs(ties, max_run) and not is_passed_over(ties, count)
  claim left(data, weights, 0, count) == 0

  prove every i in 0..count { ones_from(ties, i) < max_run } by {
    rest_fits(data, weights, i, count, max_run)
    run_is_counted(ties, data, weights, i, max_run)
  }

  rest_fits(data, weights, 0, count, max_run)
  run_is_counted(ties, data, weights, 0, max_run)
  if count >= 3 { rest_fits(data, weights, count - 3, count, max_run) }
}

proof fn stored_word_is_well_formed(code: RunCode, word: Cells, data: u64) {
  spec size = code.word_size
  spec max_run = code.max_run

  require code.stores(word, data)

  claim has_marks(word, size) and has_no_run_over(word, size, max_run)

  spec ties = ties_of(word, code.all_cells)
  taken_ties_are_a_pattern(ties, data, code.weights, max_run)
  tie_cells(word, size)
  end_mark_is_last(word, size)
  cells.last_set_cell(word)
  ending_ties(word, size)
  prove every start in 0..size - max_run { has_change(word, start, start + max_run) } by {
    spec tie = max(start - 1, 0)
    spec last = tie + 1 + ones_from(ties, tie)
    prove last < start + max_run and is_set(word, last) != is_set(word, last + 1)
  }
}
