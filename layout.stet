// How words are encoded on a track, and where its heads stand.

part proofs/layout

import ./cells { Cells, is_set }
import ./heads { Heads, SwitchError, max_span }
import ./repair { Pass, ReadingSize }
import ./run_code { DataBits, RunCode, RunLimit, WordSize, has_marks, has_no_run_over }

pub type Layout {
  code: RunCode,
  // Where the heads stand, and which is off. The fields below all follow from it.
  internal readonly head_row: Heads,
  // This is kept for speed. Working it out in each `mend` makes a read about 2% slower.
  outer_heads: (Size, Size),
  // These three are kept since the package's users read them as fields.
  pub readonly heads: Int,
  // The distance in cells from each head to the next.
  pub readonly spacing: Size,
  // The head that has been switched off, if any. Head 0 meets a word first.
  pub readonly off_head: Int? = none,
}
  claim @heads == @head_row.count and @spacing == @head_row.spacing
  claim @off_head == @head_row.off_head() and @outer_heads == @head_row.outer()

  // This follows from `head_row`'s claims, but proofs that use the public fields are slow to find
  // it.
  claim @heads >= 2 and (@heads - 1) * @spacing <= max_span

  // So every Layout can be mended.
  claim @head_row.least_span == @code.max_run

pub type SetupError =
  | data_bits_out_of_range
  | run_limit_too_small
  | too_few_heads
  | spacing_too_small(Int)  // This has the least spacing that would do.
  | span_too_large          // The span is too large, or would be with the least spacing.

SetupError is Shown {
  fn text(self) -> Text {
    match self {
      :data_bits_out_of_range => "a word holds from 1 to 64 bits of data"
      :run_limit_too_small => "a word can't hold data unless max_run is at least 2"
      :too_few_heads => "it takes at least 2 heads to repair a slip"
      :spacing_too_small(least) => "the heads have to be at least {least.with_noun("cell")} apart"
      :span_too_large => "the first and last heads can't be more than 2^56 cells apart"
    }
  }
}

pub data TooWide { max_data: u64 }

TooWide is Shown {
  fn text(self) -> Text {
    "a word of this layout can't hold a number above {@max_data}"
  }
}

pub data Mended {
  data: u64,
  // The shift that puts the track back in line: -1 for a skip and 1 for a repeat. A slip that comes
  // after every head that's on has read the word may be left out, and is then added to the next
  // correction.
  correction: Int,
}

pub type ReadError = wrong_number_of_readings | beyond_repair

ReadError is Shown {
  fn text(self) -> Text {
    match self {
      :wrong_number_of_readings => "there has to be one reading for each head"
      :beyond_repair => "no word gives these readings with one slip or none"
    }
  }
}

// Sets up words that hold `data_bits` bits with no run longer than `max_run`, to be read by `heads`
// heads that stand `spacing` cells apart. It fails unless the first head and the last are at least
// `max_run` cells apart. If they were closer, every head could lose a bit from the same run, and
// in a long enough word nothing would show which run that was.
pub fn Layout.new(data_bits: Int, max_run: Int, heads: Int, spacing: Int) -> Layout
    fails SetupError {
  claim never panics
  claim terminates
  claim succeeds == is_layout(data_bits, max_run, heads, spacing)

  claim if succeeds {
    result.max_run() == max_run and result.heads == heads and result.spacing == spacing
  }

  claim if succeeds {
    result.max_data() == (1 << data_bits) - 1 and result.off_head is none
  }

  // What an error says is true, and a spacing that it suggests is the least that's accepted.
  claim if fails :data_bits_out_of_range { not 1 <= data_bits <= 64 }
  claim if fails :run_limit_too_small { max_run < 2 }
  claim if fails :too_few_heads { heads < 2 }
  claim if fails :spacing_too_small(least) {
    spacing < least
      and is_layout(data_bits, max_run, heads, least)
      and (heads - 1) * (least - 1) < max_run
  }

  claim if fails :span_too_large {
    heads >= 2 and every wider: Int {
      wider < spacing or not max_run <= (heads - 1) * wider <= 1 << 56
    }
  }

  bits = DataBits.of(data_bits) else fail :data_bits_out_of_range
  limit = RunLimit.of(max_run) else fail :run_limit_too_small
  if heads < 2 { fail :too_few_heads }
  least = max_run.ceil_div(heads - 1)
  if i128(heads - 1) * max(spacing, least) > max_span { fail :span_too_large }
  if spacing < least { fail :spacing_too_small(least) }
  head_row = Heads.new(heads, spacing, limit)
  Layout { code: RunCode.new(bits, limit), head_row, outer_heads: head_row.outer(), heads, spacing }
}

// The conditions that README.md gives for a layout.
spec fn is_layout(data_bits: Int, max_run: Int, heads: Int, spacing: Int) -> Bool {
  1 <= data_bits <= 64 and heads >= 2 and 2 <= max_run <= (heads - 1) * spacing <= 1 << 56
}

// Has mending, and any homing that begins later, ignore a head for good. It fails, and changes
// nothing, unless the others can still repair every slip.
pub fn Layout.switch_off_head(edit self, head: Int) fails SwitchError {
  spec before = old self

  claim never panics
  claim succeeds == before.can_spare(head)
  claim if succeeds { @off_head == head } else { identical(self, before) }
  claim @is_built_like(before)

  // What an error says is true.
  claim (fails :no_such_head) == not 0 <= head < @heads
  claim if fails :only_two_heads { @heads == 2 }
  claim if fails :one_already_off { before.off_head is not none }
  claim if fails :others_too_close { @span_without(head) < @max_run() }

  @head_row.switch_off(head)
  (@off_head, @outer_heads) = (@head_row.off_head(), @head_row.outer())
}

// The conditions that README.md gives for switching a head off.
pub spec fn Layout.can_spare(self, head: Int) -> Bool {
  0 <= head < @heads and @heads > 2 and @off_head is none and @span_without(head) >= @max_run()
}

// The distance from the first of the other heads to the last.
spec fn Layout.span_without(self, head: Int) -> Int {
  @spacing * if 0 < head < @heads - 1 { @heads - 1 } else { @heads - 2 }
}

// They encode words alike and have the same heads, whether those are on or off.
pub spec fn Layout.is_built_like(self, other: Layout) -> Bool {
  identical(@code, other.code) and @heads == other.heads and @spacing == other.spacing
}

pub fn Layout.max_run(self) -> Int { @code.max_run }

// The largest number that a word holds.
pub fn Layout.max_data(self) -> u64 { @code.max_data }

// The number of cells in an encoded word.
pub fn Layout.word_size(self) -> Size { @code.word_size }

// The number of samples that each head takes of a word: a blank, the word and two more blanks. It's
// also the distance from one word to the next.
pub fn Layout.reading_size(self) -> Size { reading_size_for(@code.word_size) }

pub fn reading_size_for(word_size: WordSize) -> ReadingSize { word_size + 3 }

// The number of shifts that it takes for every head to read a word, even one that's off.
pub fn Layout.shifts_per_read(self) -> Int { @reading_size() + (@heads - 1) * @spacing }

// Returns the word that stores this data, in the first `word_size()` cells.
pub fn Layout.encode(self, data: u64) -> Cells fails TooWide {
  claim never panics
  claim succeeds == (data <= @max_data())
  claim if fails TooWide { max_data } { max_data == @max_data() }
  claim if succeeds { has_no_run_over(result, @word_size(), @max_run()) }
  claim if succeeds { has_marks(result, @word_size()) }

  // `decode` undoes it, and accepts no other word for this data.
  claim if succeeds { @decode(result) == data }
  claim if succeeds {
    every word: Cells {
      if @decode(word) == data { word == result }
    }
  }

  if data > @code.max_data { fail TooWide { max_data: @code.max_data } }
  @code.encode(data)
}

// Returns the data in an undamaged word, or none if `encode` never returns these cells.
pub fn Layout.decode(self, word: Cells) -> u64? {
  claim never panics
  claim terminates
  claim if result is some(data) {
    data <= @max_data()
      and has_marks(word, @word_size())
      and has_no_run_over(word, @word_size(), @max_run())
  }

  @code.decode(word)
}

// Recovers a word's data from what the heads saw, and says how to put the track back in line. The
// readings are in the order in which the heads meet the word, and have `reading_size()` cells each.
// It fails unless some word gives exactly these readings with one slip or none, on a track that
// began at most one cell out of line. A head that's off still has a reading, which can be anything.
pub fn Layout.mend(self, readings: [Cells]) -> Mended fails ReadError {
  claim never panics
  claim never allocates
  claim terminates

  claim (fails :wrong_number_of_readings) == (readings.size != @heads)
  claim if succeeds { readings.size == @heads and -2 <= result.correction <= 2 }

  // It never guesses: the answer accounts for every cell that was read by a head that's on.
  claim if succeeds {
    any pass: Pass {
      pass.size == @reading_size()
        and @decode(pass.word) == result.data
        and pass.start + pass.slip == -result.correction
        and any shift in 0..=Int.max_value() { pass.gives(readings, @spacing, @off_head, shift) }
    }
  }

  if readings.size != @heads { fail :wrong_number_of_readings }
  (leading, trailing) = @outer_heads
  pass = repair.pass_shown(readings[leading], readings[trailing], @reading_size())
    else fail :beyond_repair
  if not pass.explains(readings, @spacing, @off_head) { fail :beyond_repair }
  data = @decode(pass.word) else fail :beyond_repair
  Mended { data, correction: -(pass.start + pass.slip) }
}
