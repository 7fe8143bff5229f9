// How slips add up, and why the simulated heads see what the proof of the repair assumes.

part of track

proof fn word_fits_its_slot(word: Cells) {
  require word.bit_width() < 128
  claim word.shl(1).shr(1) == word and not is_set(word.shl(1), 0) by bits
}

// What a head reads on a track that stays this far ahead.
spec fn Track.is_view(self, row: Cells, index: Int, offset: Int) -> Bool {
  every i in 0..128 {
    is_set(row, i) == (i < @layout.word_size() + 3 and @cell(index, i + offset))
  }
}

spec fn Track.slot_cells(self, index: Int) -> Cells {
  if 0 <= index < @slots.size { @slots[index] } else { u128.zero }
}

proof fn slot_holds_its_word(track: Track, index: Int) {
  spec slot = track.slot_cells(index)

  claim every i: Int {
    is_set(slot, i) == (i < track.layout.word_size() + 1 and is_set(track.word(index), i - 1))
  }

  claim every i: Int {
    if i >= track.layout.word_size() { not is_set(track.word(index), i) }
  }

  cells.shifted_cells(slot)
  cells.last_set_cell(track.word(index))
}

proof fn cell_is_in_a_slot(track: Track, index: Int, slots: Int, i: Int) {
  spec size = track.layout.word_size() + 3

  require 0 <= i < size

  claim track.cell(index, slots * size + i) == is_set(track.slot_cells(index + slots), i)

  slot_holds_its_word(track, index + slots)
}

proof fn slots_are_joined(track: Track, index: Int, offset: Int) {
  spec size = track.layout.word_size() + 3
  spec slots = offset.floor_div(size)
  spec missed = offset.floor_mod(size)
  spec own = track.slot_cells(index + slots)
  spec next = track.slot_cells(index + slots + 1)
  spec joined = own.shr(missed).bit_or(next.shl(size - missed))

  claim track.is_view(cells.first(joined, size), index, offset)
  claim if offset == 0 { track.is_view(own, index, 0) }

  slot_holds_its_word(track, index + slots)
  cells.outside_is_blank(next)
  cells.cells_moved_down(own, missed)
  cells.cells_moved_up(next, size - missed)
  cells.combined_cells(own.shr(missed), next.shl(size - missed))
  cells.first_cells(joined, size)
  prove every i in 0..size {
    track.cell(index, i + offset)
      == if i + missed < size { is_set(own, i + missed) } else { is_set(next, i + missed - size) }
  } by {
    // The reading begins in one slot and ends in the next.
    if i + missed < size {
      cell_is_in_a_slot(track, index, slots, i + missed)
    } else {
      cell_is_in_a_slot(track, index, slots + 1, i + missed - size)
    }
  }
}

proof fn all_have_slipped(slips: [Slip], shift: Int) {
  require every slip in slips { slip.shift_number() <= shift }
  claim drift(slips, shift) == drift(slips, Int.max_value())
}

// The slips before this one came no later, so a head's samples from here on are out by them all.
proof fn slip_is_spliced(
  track: Track,
  index: Int,
  ahead: Int,
  slips: [Slip],
  done: Int,
  reading: Cells,
  slipped: Cells,
  delay: Int,
) {
  spec size = track.layout.word_size() + 3
  spec so_far = slips[..done + 1]
  spec taken = max(0, min(slips[done].shift_number() - delay, size))

  require 0 <= done < slips.size
  require every i in 0..done { slips[i].shift_number() <= slips[done].shift_number() }
  require track.is_reading(reading, index, ahead, slips[..done], delay)
  require track.is_view(slipped, index, track.offset + ahead + drift(so_far, Int.max_value()))

  claim track.is_reading(cells.splice(reading, slipped, taken), index, ahead, so_far, delay)

  cells.spliced_cells(reading, slipped, taken)
  prove every i in 0..size {
    drift(so_far, delay + i)
      == if i < taken { drift(slips[..done], delay + i) } else { drift(so_far, Int.max_value()) }
  } by {
    if i >= taken { all_have_slipped(so_far, delay + i) }
  }
}

proof fn order_is_ignored(a: [Slip], b: [Slip]) {
  require is_permutation(a, b)
  claim every shift: Int { drift(a, shift) == drift(b, shift) }
}

proof fn one_slip_drifts_one_cell(slips: [Slip]) {
  require slips.size <= 1
  claim drift(slips, Int.max_value()).abs() <= slips.size
}

proof fn drifts_add_up(slips: [List<Slip>], done: Int, more: Int) {
  require done >= 0, more >= 0
  decreases more

  claim total_drift(slips, done + more)
    == total_drift(slips, done) + total_drift(slips[min(done, slips.size)..], more)

  if more > 0 { drifts_add_up(slips, done, more - 1) }
}

// Within two cells of a slot, there's nothing but its word and the next word's start mark.
proof fn cells_of_a_pass(track: Track, index: Int, pass: Pass) {
  spec size = track.layout.word_size() + 3

  require 0 <= index < track.slots.size, pass.word == track.word(index), pass.size == size
  require pass.has_next == (index + 1 < track.slots.size)

  claim every place in -2..size + 2 { track.cell(index, place) == pass.cell(place) } by {
    spec slots = if place < 0 { -1 } else if place < size { 0 } else { 1 }
    slot_holds_its_word(track, index + slots)
    slot_holds_its_word(track, index)
  }
}

// With one slip or none, `sense` gives the readings that the proof of the repair is about.
proof fn read_is_mended(track: Track, index: Int, slips: [Slip], readings: [Cells]) {
  spec layout = track.layout
  spec extra = drift(slips, Int.max_value())

  require track.offset.abs() <= 1, slips.size <= 1, track.is_in_range(index, slips)
  require readings.size == layout.heads <= 1 << 48
  require every head, reading in readings {
    track.is_reading(reading, index, 0, slips, head * layout.spacing)
  }

  claim -1 <= extra <= 1 and every slip in slips { extra == slip.drift(Int.max_value()) }
  claim layout.mend(readings) returns mended
    and track.stored(index) == mended.data
    and track.offset + extra + mended.correction
      == if slips is [slip] and track.waits(index, slip) { extra } else { 0 }

  spec shift = if slips is [slip] { slip.shift_number() } else { 0 }
  prove every time: Int {
    drift(slips, time) == if time < shift { 0 } else { extra }
  }

  spec pass = Pass {
    word: track.word(index),
    size: layout.reading_size(),
    has_next: index + 1 < track.slots.size,
    start: track.offset,
    slip: extra,
  }

  cells_of_a_pass(track, index, pass)

  // This ties the simulator's readings to those of the repair's model.
  prove every head, reading in readings { pass.is_reading(reading, shift - head * layout.spacing) }
  slip_is_mended(layout, pass, track.stored(index) else 0, readings, shift)
}
