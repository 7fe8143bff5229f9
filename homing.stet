// Brings a track back in line, from what the heads see alone.
//
// Words can all look alike, so the only landmark is where the track begins. A homing backs up until
// the heads are over the blanks before the first word, and then steps forward until they see a 1.
// That's the first word's start mark. A skip can hide it from one head, but not from two. So with
// three heads on, it's still seen if one of them is stuck at 0.
//
// No pass over the words is all blank, since it takes in a start mark or an end mark. So if the
// first pass is blank, the heads are before the words or past them, and if they're past them, they
// never see a 1. If it isn't blank, the track was out of reach, and the 1 could be any word's.
//
// Nor is any pass all 1s, since it takes in a blank. A head that says otherwise is stuck at 1.

import ./cells { Cells, Place, is_set }
import ./heads { Heads, SwitchError }
import ./layout { Layout, ReadError, reading_size_for }
import ./run_code { WordSize }

pub const max_reach = 1 << 56

pub type HomingStatus = needs_pass | succeeded | failed

// A homing in progress. Make its `next_move`, and then, if it needs a pass, sweep the track as a
// read of word 0 would and give it the readings. Repeat that until it has succeeded or failed.
pub type Homing {
  // These are from the layout, whose tables are too large to copy for each homing.
  word_size: WordSize,
  head_row: Heads,
  // The head that this homing ignores, if any. It follows from `head_row`, and is kept since the
  // package's users read it as a field.
  pub readonly off_head: Int?,
  reach: Size,
  pub readonly status: HomingStatus = :needs_pass,
  // How many cells to move the track forward now, or back if it's negative. A homing that has ended
  // has one too: it brings the track in line, or after a failure, undoes the other moves.
  pub readonly next_move: Int,
  // The sum of the moves, with `next_move`.
  pub readonly correction: Int,
  pub readonly passes: Int = 0,
}
  claim @off_head == @head_row.off_head()
  claim 0 <= @passes <= 3 + 2 * @reach / @word_size
  claim @correction.abs() <= 1 << 60
  claim if @status == :failed { @correction == 0 }
  claim if @status == :needs_pass {
    @passes < 3 + 2 * @reach / @word_size
      and @correction == @passes * (@word_size + 1) - (@reach + @word_size + 3)
  }

// Begins to home a track that's at most `reach` cells out of line, either way. It ignores the
// head that's off now, if any.
pub fn Homing.new(layout: Layout, reach: Int) -> Homing {
  require 0 <= reach <= max_reach

  claim never panics
  claim result.is_for(layout, reach) and result.status == :needs_pass and result.passes == 0
  claim result.correction == result.next_move

  back = -(reach + layout.reading_size())
  Homing {
    word_size: layout.word_size(),
    head_row: layout.head_row,
    off_head: layout.off_head,
    reach,
    next_move: back,
    correction: back,
  }
}

// Takes what each head saw in the pass that was asked for, as `Layout.mend` does, and decides on
// the next move. It fails, and changes nothing, unless there's one reading for each head.
pub fn Homing.see(edit self, readings: [Cells]) fails ReadError {
  require @status == :needs_pass

  claim never panics
  claim (fails :wrong_number_of_readings) == (readings.size != @head_row.count)
  claim succeeds == (readings.size == @head_row.count)
  claim if fails { identical(self, old self) }
  claim if succeeds {
    @passes == old @passes + 1 and @correction == old @correction + @next_move
  }

  // A head that's on and reports a 1 in every sample fails the homing at once.
  claim every head, reading in readings {
    if succeeds and @off_head != head and is_all_ones(reading, @word_size + 3) {
      @status == :failed
    }
  }

  if readings.size != @head_row.count { fail :wrong_number_of_readings }
  reading_size = reading_size_for(@word_size)
  blanks = fewest_blanks(readings, @off_head)
  is_blank = blanks >= reading_size
  @passes += 1
  if is_blank and @passes < max_passes(@reach, @word_size) {
    // After a skip, a longer step could bring the start mark to the first sample, where a second
    // skip would hide it from every head.
    @next_move = @word_size + 1
  } else if not is_blank and @passes > 1 and not has_all_ones(readings, @off_head, reading_size) {
    @status = :succeeded
    @next_move = blanks - 1  // In line, one blank comes before the word.
  } else {
    @status = :failed
    @next_move = -@correction
  }

  @correction += @next_move
}

// Ignores a head from now on, and keeps the moves and passes that have been made. It fails just as
// `Layout.switch_off_head` does, and then changes nothing.
pub fn Homing.switch_off_head(edit self, head: Int) fails SwitchError {
  claim never panics
  claim if fails { identical(self, old self) }
  claim if succeeds {
    identical(self, Homing { ..old self, head_row: @head_row, off_head: head })
      and @head_row.stands_like(old @head_row)
  }

  @head_row.switch_off(head)
  @off_head = @head_row.off_head()
}

// How many samples came before the first 1 that any head that's on saw, or 128 if none saw one.
pub fn fewest_blanks(readings: [Cells], off_head: Int?) -> Place {
  claim every head, reading in readings { off_head == head or result <= reading.trailing_zeros() }

  claim result == 128
    or any head, reading in readings { off_head != head and result == reading.trailing_zeros() }

  var fewest = 128
  for head, reading in readings {
    if off_head != head { fewest = min(fewest, reading.trailing_zeros()) }
  }

  fewest
}

// Whether a head that's on reported a 1 in each of its `size` samples.
fn has_all_ones(readings: [Cells], off_head: Int?, size: Place) -> Bool {
  claim result == any head, reading in readings { off_head != head and is_all_ones(reading, size) }

  for head, reading in readings {
    if off_head != head and reading.bit_not().trailing_zeros() >= size { return true }
  }

  false
}

pub spec fn is_all_ones(reading: Cells, size: Int) -> Bool {
  every i in 0..size { is_set(reading, i) }
}

// This many reach the start mark from the far end of the reach, even if each loses a cell to a
// repeat.
fn max_passes(reach: Size, word_size: WordSize) -> Int { 3 + 2 * reach / word_size }

pub spec fn Homing.is_for(self, layout: Layout, reach: Int) -> Bool {
  @word_size == layout.word_size() and @head_row == layout.head_row and @reach == reach
}
