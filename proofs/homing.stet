// Why homing finds the first word's start mark. Places count from the blank before that word, so
// the mark is at place 1.

part of track

// The place of the last word's end mark.
spec fn Track.last_mark(self) -> Int { @slots.size * (@layout.word_size() + 3) - 3 }

// What holds of a homing that began `start` cells ahead, as long as no pass slips twice.
spec fn Track.is_on_course(
  self,
  homing: Homing,
  start: Int,
  reach: Int,
  slips: [List<Slip>],
) -> Bool {
  place = @offset + homing.correction
  match homing.status {
    // After a blank pass, the next begins before the first mark or well past the last.
    :needs_pass => (homing.passes == 0 or place <= 0 or place > @last_mark() + 1)
      and (start.abs() > reach or (place <= 0 and (@offset - start).abs() <= homing.passes))
    :succeeded => place.abs()
      <= if 0 < homing.passes <= slips.size { slips[homing.passes - 1].size } else { 0 }
    :failed => start.abs() > reach
  }
}

proof fn ends_are_blank(track: Track) {
  claim every place: Int {
    if track.cell(0, place) { track.slots.size > 0 and 1 <= place <= track.last_mark() }
  } by {
    slot_holds_its_word(track, place.floor_div(track.layout.word_size() + 3))
  }
}

proof fn marks_are_set(track: Track, index: Int) {
  spec size = track.layout.word_size() + 3

  require 0 <= index < track.slots.size

  claim track.cell(0, index * size + 1) and track.cell(0, index * size + size - 3)

  cells.last_set_cell(track.word(index))
}

// The place of the first start mark or end mark after this place.
spec fn Track.next_mark(self, place: Int) -> Int {
  size = @layout.word_size() + 3
  slot = place.floor_div(size) * size
  if place < 1 { 1 } else if place < slot + size - 3 { slot + size - 3 } else { slot + size + 1 }
}

proof fn next_mark_is_near(track: Track, place: Int) {
  spec size = track.layout.word_size() + 3

  require track.slots.size > 0, place < track.last_mark()

  claim track.cell(0, track.next_mark(place)) and place < track.next_mark(place)
  claim place < 1 or track.next_mark(place) - place <= size - 2

  spec index = place.floor_div(size)
  marks_are_set(
    track,
    if place < 1 { 0 } else if place < index * size + size - 3 { index } else { index + 1 },
  )
}

// What the first 1 that the leading or trailing head sees says about where a pass began.
proof fn first_mark_is_seen(track: Track, ahead: Int, slips: [Slip], readings: [Cells]) {
  spec layout = track.layout
  spec size = layout.word_size() + 3
  spec place = track.offset + ahead
  spec extra = drift(slips, Int.max_value())
  spec leading = readings[layout.leading]
  spec trailing = readings[layout.trailing]
  spec blanks = leading.bit_or(trailing).trailing_zeros()

  require readings.size == layout.heads
  require every slip in slips { slip.shift_number() < layout.shifts_per_read() }
  require every head, reading in readings {
    track.is_reading(reading, 0, ahead, slips, head * layout.spacing)
  }

  claim track.slots.size > 0 or blanks >= size
  claim if slips.size <= 1 { extra.abs() <= slips.size }
  claim if slips.size <= 1 and track.slots.size > 0 {
    if blanks >= size {
      place + extra + size - 2 <= 0 or place >= track.last_mark()
    } else {
      1 - size <= place <= track.last_mark() + 1
        and (place > 0 or (place + extra + blanks - 1).abs() <= slips.size)
    }
  }

  prove track.is_reading(leading, 0, ahead, slips, layout.leading * layout.spacing)
  prove track.is_reading(trailing, 0, ahead, slips, layout.trailing * layout.spacing)
  ends_are_blank(track)
  cells.first_cell_of_either(leading, trailing)
  if slips.size <= 1 and track.slots.size > 0 {
    spec shift = if slips is [slip] { slip.shift_number() } else { 0 }
    prove every time: Int {
      drift(slips, time) == if time < shift { 0 } else { extra }
    }

    if place < track.last_mark() {
      next_mark_is_near(track, place)

      // If the leading head skips this mark, the trailing head has slipped before it.
      spec at = track.next_mark(place) - place
      prove if at < size + min(extra, 0) {
        is_set(leading, at) or is_set(leading, at - extra) or is_set(trailing, at - extra)
      }
    }
  }
}

proof fn drifts_add_up(slips: [List<Slip>], done: Int, more: Int) {
  require done >= 0, more >= 0
  decreases more

  claim total_drift(slips, done + more)
    == total_drift(slips, done) + total_drift(slips[min(done, slips.size)..], more)

  if more > 0 { drifts_add_up(slips, done, more - 1) }
}
