// Why homing a Track finds the first word's start mark. Places count from the blank before that
// word, so the mark is at place 1.

part of track

// The place of the last word's end mark.
spec fn Track.last_mark(self) -> Int { @slots.size * (@layout.word_size() + 3) - 3 }

// What holds of a homing that began `start` cells ahead, as long as no pass slips twice. The track
// has made `moved` cells of its moves.
pub spec fn Track.is_on_course(
  self,
  homing: Homing,
  start: Int,
  moved: Int,
  reach: Int,
  slips: [List<Slip>],
) -> Bool {
  offset = @offset - moved
  place = offset + homing.correction
  match homing.status {
    // After a blank pass, the next begins before the first mark or well past the last.
    :needs_pass => (homing.passes == 0 or place <= 0 or place > @last_mark() + 1)
      and (start.abs() > reach or (place <= 0 and (offset - start).abs() <= homing.passes))
    :succeeded => place.abs()
      <= if 0 < homing.passes <= slips.size { slips[homing.passes - 1].size } else { 0 }
    :failed => start.abs() > reach
  }
}

proof fn ends_are_blank(track: Track) {
  claim every place: Int {
    if track.cell(0, place) { track.slots.size > 0 and 1 <= place <= track.last_mark() }
  } by {
    slot_holds_its_word(track, place.floor_div(track.layout.word_size() + 3))
  }
}

proof fn marks_are_set(track: Track, index: Int) {
  spec size = track.layout.word_size() + 3

  require 0 <= index < track.slots.size

  claim track.cell(0, index * size + 1) and track.cell(0, index * size + size - 3)

  cells.last_set_cell(track.word(index))
}

// The place of the first start mark or end mark after this place.
spec fn Track.next_mark(self, place: Int) -> Int {
  size = @layout.word_size() + 3
  slot = place.floor_div(size) * size
  if place < 1 { 1 } else if place < slot + size - 3 { slot + size - 3 } else { slot + size + 1 }
}

proof fn next_mark_is_near(track: Track, place: Int) {
  spec size = track.layout.word_size() + 3

  require track.slots.size > 0, place < track.last_mark()

  claim track.cell(0, track.next_mark(place)) and place < track.next_mark(place)
  claim place < 1 or track.next_mark(place) - place <= size - 2

  spec index = place.floor_div(size)
  marks_are_set(
    track,
    if place < 1 { 0 } else if place < index * size + size - 3 { index } else { index + 1 },
  )
}

// A slip moves a head by one cell at most, so it still reads one of the three blanks between words.
proof fn blank_is_seen(track: Track, ahead: Int, slips: [Slip], reading: Cells, delay: Int) {
  spec size = track.layout.word_size() + 3
  spec slot = (track.offset + ahead).floor_div(size)
  spec at = size - 1 - (track.offset + ahead).floor_mod(size)

  require slips.size <= 1, track.is_reading(reading, 0, ahead, slips, delay)

  claim not is_all_ones(reading, size)

  cell_is_in_a_slot(track, 0, slot, size - 2)
  cell_is_in_a_slot(track, 0, slot, size - 1)
  slot_holds_its_word(track, slot)

  // The third blank is the first cell of the next slot.
  cell_is_in_a_slot(track, 0, slot + 1, 0)
  prove drift(slips, delay + at).abs() <= 1
  prove not is_set(reading, at)
}

// The first head from this one on that's neither off nor silent.
spec fn working_head(layout: Layout, silent: Int?, from: Int) -> Int {
  if layout.off_head != from and silent != from { return from }
  if layout.off_head != from + 1 and silent != from + 1 { from + 1 } else { from + 2 }
}

// Whether the heads that are on gave these readings, in a pass that began `ahead` cells past the
// first word. One of them may be `silent`, and report only 0s.
pub spec fn Track.gives_readings(
  self,
  readings: [Cells],
  ahead: Int,
  slips: [Slip],
  silent: Int?,
) -> Bool {
  readings.size == @layout.heads <= 1 << 48 and every head, reading in readings {
    @layout.off_head == head
      or if silent == head {
        reading == u128.zero
      } else {
        @is_reading(reading, 0, ahead, slips, head * @layout.spacing)
      }
  }
}

// So a working head is never taken to be stuck at 1.
pub proof fn no_reading_is_all_ones(
  track: Track,
  ahead: Int,
  slips: [Slip],
  readings: [Cells],
  silent: Int?,
) {
  spec layout = track.layout

  require slips.size <= 1, track.gives_readings(readings, ahead, slips, silent)

  claim every head, reading in readings {
    layout.off_head == head or not is_all_ones(reading, layout.word_size() + 3)
  } by {
    cells.first_set_cell(reading)
    if layout.off_head != head and silent != head {
      blank_is_seen(track, ahead, slips, reading, head * layout.spacing)
    }
  }
}

proof fn empty_track_is_blank(track: Track, ahead: Int, slips: [Slip], readings: [Cells]) {
  spec size = track.layout.word_size() + 3

  require track.slots.size == 0, track.gives_readings(readings, ahead, slips, none)

  claim fewest_blanks(readings, track.layout.off_head) >= size

  prove every head, reading in readings {
    track.layout.off_head == head or reading.trailing_zeros() >= size
  } by {
    cells.first_set_cell(reading)
  }
}

// What the first 1 that any head sees says about where a pass began. A head may only be silent if
// three or more are on.
pub proof fn first_mark_is_seen(
  track: Track,
  ahead: Int,
  slips: [Slip],
  readings: [Cells],
  silent: Int?,
) {
  spec layout = track.layout
  spec size = layout.word_size() + 3
  spec place = track.offset + ahead
  spec extra = drift(slips, Int.max_value())
  spec blanks = fewest_blanks(readings, layout.off_head)

  require slips.size <= 1,
    track.slots.size > 0,
    track.gives_readings(readings, ahead, slips, silent)
  require silent is none or layout.heads >= if layout.off_head is none { 3 } else { 4 }

  claim if blanks >= size {
    place + extra + size - 2 <= 0 or place >= track.last_mark()
  } else {
    1 - size <= place <= track.last_mark() + 1
      and (place > 0 or (place + extra + blanks - 1).abs() <= slips.size)
  }

  ends_are_blank(track)
  one_slip_drifts_one_cell(slips)
  spec shift = if slips is [slip] { slip.shift_number() } else { 0 }
  prove every time: Int {
    drift(slips, time) == if time < shift { 0 } else { extra }
  }

  // No head sees a 1 that isn't there.
  prove every head, reading in readings {
    if layout.off_head != head and reading.trailing_zeros() == blanks < size {
      track.cell(0, place + blanks) or track.cell(0, place + blanks + extra)
    }
  } by {
    cells.first_set_cell(reading)
  }

  if place < track.last_mark() {
    spec first = working_head(layout, silent, 0)
    spec second = working_head(layout, silent, first + 1)
    prove second < layout.heads and first * layout.spacing < second * layout.spacing
    cells.first_set_cell(readings[first])
    cells.first_set_cell(readings[second])
    next_mark_is_near(track, place)

    // If one head skips this mark, the next has slipped before it.
    spec at = track.next_mark(place) - place
    prove if at < size + min(extra, 0) {
      is_set(readings[first], at)
        or is_set(readings[first], at - extra)
        or is_set(readings[second], at - extra)
    }
  }
}
