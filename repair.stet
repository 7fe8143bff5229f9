// Lines up what the heads read, and fills one head's gap from another's reading.
//
// A reading covers a slot: a blank, a word that begins and ends with 1, and two more blanks. The
// track may start a cell out of line and then slip, so a head can be up to two cells out. It still
// reads all of the word but its start mark, and of other words it can only see the next start mark.
//
// A reading is out by one more cell, or one fewer, from the place where the track slipped. That
// place is earlier for the trailing head than for the leading one. So in between, only the trailing
// head has slipped. No run is long enough to cover that stretch, so the two disagree somewhere in
// it. Up to there the word is what the leading head read, and after that it's what the trailing
// head read, moved by one cell. Those two are the first and last of the heads that are on.

part proofs/repair

import ./cells { Cells, is_set }
import ./run_code

// How far the track is ahead, or how far a slip puts it ahead: 1 for a skip, and -1 for a repeat.
pub type Offset = Int where -1 <= it <= 1

pub type ReadingSize = Int where 6 <= it <= 98

// All that decides what the heads see in one read, except for which shift slipped.
pub data Pass {
  word: Cells,
  size: ReadingSize,
  // Whether another word follows. If not, the track is blank from here on.
  has_next: Bool,
  // Where the track was when the read began.
  start: Offset,
  slip: Offset,
}

// Works out the pass from the leading head's reading and the trailing head's. It's right if some
// pass gives them, and otherwise it may return anything.
pub inline fn pass_shown(first: Cells, last: Cells, size: ReadingSize) -> Pass? {
  claim if result is some(pass) { pass.size == size and pass.word.bit_width() == size - 3 }

  has_next = sees_next_word(first, last, size)
  (leading, trailing) = if has_next {
    (cells.first(first, size - 1), cells.first(last, size - 1))
  } else {
    (first, last)
  }

  word_size = size - 3
  slip = slip_shown(leading, trailing, word_size)
  view = fill_gap(leading, trailing, slip)

  // In line, one blank comes before the word.
  blanks = view.bit_width() - word_size
  if not 0 <= blanks <= 3 { return none }
  word = run_code.with_start_mark(view.shr(blanks))
  proof width_of_word(view, blanks)

  // A track only gets two cells out by slipping, even if that left the word whole.
  if has_next { return Pass { word, size, has_next, start: 1, slip: 1 } }
  if blanks == 3 { return Pass { word, size, has_next, start: -1, slip: -1 } }
  Pass { word, size, has_next, start: 1 - blanks, slip }
}

// Whether the trailing head's last sample is the next word's start mark, as it is two cells ahead.
// Two cells behind, it's this word's end mark. But then the leading head began with a blank, and
// one of the two saw a 1 just before the end, since no word ends in 0001.
inline fn sees_next_word(leading: Cells, trailing: Cells, size: ReadingSize) -> Bool {
  trailing.bit_width() == size
    and (leading.low & 1 == 1 or leading.bit_or(trailing).shr(size - 4).low & 7 == 0)
}

// Tells a skip from a repeat by how long the word looks, from where the leading head saw it start
// to where the trailing head saw it end. Comparing the heads isn't enough for that, since in 010101
// the two kinds of slip look alike.
inline fn slip_shown(leading: Cells, trailing: Cells, word_size: Size) -> Offset {
  (word_size - (trailing.bit_width() - leading.trailing_zeros())).sign()
}

// Returns what the heads would have read without the slip, though the start mark may be missing.
inline fn fill_gap(leading: Cells, trailing: Cells, slip: Offset) -> Cells {
  if slip == 0 { return trailing }
  aligned = if slip > 0 { trailing.shl(1) } else { trailing.shr(1) }

  // They only agree if the track slipped before the trailing head reached the word.
  if leading == trailing { return aligned }
  disagreement = leading.bit_xor(trailing).trailing_zeros()
  cells.splice(leading, aligned, disagreement + 1)
}

// Whether the pass gives these readings, if it slips in the same shift for every head that's on.
pub inline fn Pass.explains(self, readings: [Cells], spacing: Size, off_head: Int?) -> Bool {
  proved require @word.bit_width() == @size - 3
  claim result == any shift in 0..=Int.max_value() { @gives(readings, spacing, off_head, shift) }

  prove every reading in readings {
    every place: Int {
      if @slip == 0 { @is_reading(reading, place) == (reading == @view(@start)) }
    }
  } by {
    possible_places(self, reading)
  }

  steady = @view(@start)
  if @slip == 0 {
    for head, reading in readings {
      invariant @gives(readings[..head], spacing, off_head, 0)

      proof possible_places(self, reading)
      if reading != steady and off_head != head { return false }
    }

    prove @gives(readings, spacing, off_head, 0)
    return true
  }

  slipped = @view(@start + @slip)

  // Each head narrows down the shifts in which the slip can have happened. It came after the last
  // cell that doesn't match the slipped view, and no later than the first that doesn't match the
  // steady one.
  var earliest = 0, latest = Int.max_value()
  for head, reading in readings {
    invariant earliest >= 0
    invariant every shift in 0..=Int.max_value() {
      (earliest <= shift <= latest) == @gives(readings[..head], spacing, off_head, shift)
    }

    if off_head == head { continue }
    proof possible_places(self, reading)
    delay = head * spacing
    if reading != slipped {
      earliest = max(earliest, delay + reading.bit_xor(slipped).bit_width())
    }

    if reading != steady {
      latest = min(latest, delay + reading.bit_xor(steady).trailing_zeros())
    }
  }

  prove (earliest <= latest) == @gives(readings, spacing, off_head, earliest)
  earliest <= latest
}

// Returns what a head reads on a track that stays this far ahead.
inline fn Pass.view(self, offset: Int) -> Cells {
  require -2 <= offset <= 2

  own = @word.shl(3).shr(2 + offset)
  if @has_next and offset == 2 { own.bit_or(Cells { low: 1 }.shl(@size - 1)) } else { own }
}

pub spec fn Pass.has_marks(self) -> Bool { run_code.has_marks(@word, @size - 3) }

// Whether a cell is 1, counting from the blank before the word. The others that a head can reach,
// from 2 before the slot to 2 after it, are blank but for the next word's start mark.
pub spec fn Pass.cell(self, place: Int) -> Bool {
  is_set(@word, place - 1) or (@has_next and place == @size + 1)
}

// Whether this is what a head reads if the track slips after it has taken `place` samples.
pub spec fn Pass.is_reading(self, reading: Cells, place: Int) -> Bool {
  every i in 0..128 {
    is_set(reading, i) == (i < @size and @cell(i + @start + if i < place { 0 } else { @slip }))
  }
}

// Whether this is what the heads that are on read if the track slips in this shift.
pub spec fn Pass.gives(self, readings: [Cells], spacing: Int, off_head: Int?, shift: Int) -> Bool {
  every head, reading in readings {
    off_head == head or @is_reading(reading, shift - head * spacing)
  }
}

// Whether a slip's correction waits for the next read, if it comes after the trailing head has
// taken `place` samples. It does once that head has read the end mark, unless it brings the mark
// back or takes the head on to the next word's start mark.
pub spec fn Pass.waits(self, place: Int) -> Bool {
  if place >= @size { return true }  // Only a head that's off is still reading.
  blanks_read = place + @start - (@size - 2)
  if @slip == 1 { blanks_read >= 0 and not (@start == 1 and @has_next) } else { blanks_read >= 1 }
}
