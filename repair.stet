// Lines up what the heads read, and fills one head's gap from another's reading.
//
// A reading covers a slot: a blank, a word that ends in 1, and another blank. It's right up to the
// place where the track slipped, and out by one cell from there on. That place is earlier for the
// trailing head than for the leading one. So in between, the leading head is still right while the
// trailing head is already out. No run is long enough to cover that stretch, so the two disagree
// somewhere in it. Up to there the slot is what the leading head read, and after that it's what the
// trailing head read, moved by one cell.

part proofs/repair

import ./cells { Cells, is_set }

// How far the track has got ahead: 1 after a skip, and -1 after a repeat.
pub type Offset = Int where -1 <= it <= 1

pub type ReadingSize = Int where 5 <= it <= 97

// Tells a skip from a repeat by where the trailing head saw the end mark. Comparing the heads isn't
// enough for that, since in 010101 the two kinds of slip look alike.
pub inline fn offset_shown(trailing: Cells, size: ReadingSize) -> Offset {
  (size - 1 - trailing.bit_width()).sign()
}

// Returns the slot that the two heads were reading, if the track slipped just once.
pub inline fn fill_gap(leading: Cells, trailing: Cells, offset: Offset) -> Cells {
  if offset == 0 { return trailing }
  aligned = moved(trailing, -offset)

  // They only agree if the track slipped before the trailing head reached the word.
  if leading == trailing { return aligned }
  disagreement = leading.bit_xor(trailing).trailing_zeros()
  cells.splice(leading, aligned, disagreement + 1)
}

// Whether one slip, in the same shift for every head, turns this slot into these readings. With an
// offset of 0, it's whether they all equal the slot.
pub inline fn explains(slot: Cells, offset: Offset, readings: [Cells], spacing: Size) -> Bool {
  claim result
    == any shift in 0..=Int.max_value() { are_readings(readings, slot, spacing, shift, offset) }

  prove every reading in readings {
    every place: Int {
      if offset == 0 { is_reading(reading, slot, place, 0) == (reading == slot) }
    }
  } by {
    possible_places(reading, slot, 0)
  }

  prove if offset == 0 {
    are_readings(readings, slot, spacing, 0, 0) == readings.all(reading => reading == slot)
  }

  if offset == 0 { return readings.all(reading => reading == slot) }
  slipped = moved(slot, offset)

  // Each head narrows down the shifts in which the slip can have happened. It came after the last
  // cell that doesn't match the slipped slot, and no later than the first that doesn't match the
  // slot itself.
  var earliest = 0, latest = Int.max_value()
  for head, reading in readings {
    invariant earliest >= 0
    invariant every shift in 0..=Int.max_value() {
      (earliest <= shift <= latest) == are_readings(readings[..head], slot, spacing, shift, offset)
    }

    proof possible_places(reading, slot, offset)
    delay = head * spacing
    if reading != slipped {
      earliest = max(earliest, delay + reading.bit_xor(slipped).bit_width())
    }

    if reading != slot {
      latest = min(latest, delay + reading.bit_xor(slot).trailing_zeros())
    }
  }

  prove (earliest <= latest) == are_readings(readings, slot, spacing, earliest, offset)
  earliest <= latest
}

// Returns the row as it's read on a track that's this far ahead.
inline fn moved(row: Cells, offset: Offset) -> Cells {
  if offset > 0 { row.shr(1) } else if offset < 0 { row.shl(1) } else { row }
}

// Whether this is what a head reads if the track slips after it has taken `place` samples.
pub spec fn is_reading(reading: Cells, slot: Cells, place: Int, offset: Int) -> Bool {
  every i in 0..128 {
    is_set(reading, i) == is_set(slot, if i < place { i } else { i + offset })
  }
}

// Whether this is what the heads read if the track slips in this shift.
pub spec fn are_readings(
  readings: [Cells],
  slot: Cells,
  spacing: Int,
  shift: Int,
  offset: Int,
) -> Bool {
  every head, reading in readings { is_reading(reading, slot, shift - head * spacing, offset) }
}
