// Why each step of the repair is right. proved.stet puts the steps together.

part of repair

// A blank, a word that ends in 1, and blanks from there on.
pub spec fn is_slot(slot: Cells, size: Int) -> Bool {
  not is_set(slot, 0)
    and is_set(slot, size - 2)
    and every i in size - 1..129 { not is_set(slot, i) }
}

proof fn moved_cells(row: Cells, offset: Offset) {
  claim every i in 0..128 { is_set(moved(row, offset), i) == is_set(row, i + offset) }

  cells.shifted_cells(row)
}

pub proof fn offset_is_shown(
  trailing: Cells,
  slot: Cells,
  size: ReadingSize,
  place: Int,
  offset: Offset,
) {
  require is_slot(slot, size), is_reading(trailing, slot, place, offset)
  require place < if offset == 1 { size - 1 } else { size }
  claim offset_shown(trailing, size) == offset

  cells.last_set_cell(trailing)
  prove if offset <= 0 { is_set(trailing, size - 2 - offset) }
}

// The heads slip at `early` and `late`. In between, the slot has to change from one cell to the
// next, unless the trailing head slipped before it reached the word.
pub proof fn gap_is_filled(
  leading: Cells,
  trailing: Cells,
  slot: Cells,
  size: ReadingSize,
  early: Int,
  late: Int,
  offset: Offset,
) {
  require is_slot(slot, size), early <= late
  require is_reading(leading, slot, late, offset), is_reading(trailing, slot, early, offset)
  require offset == 0
    or early <= 0
    or (early == 1 and offset == -1)
    or any i in early..late { i < size and is_set(slot, i) != is_set(slot, i + offset) }

  claim fill_gap(leading, trailing, offset) == slot

  cells.outside_is_blank(slot)
  cells.outside_is_blank(trailing)
  moved_cells(trailing, -offset)
  if offset != 0 and leading == trailing {
    cells.same_cells(moved(trailing, -offset), slot)
  } else if offset != 0 {
    spec at = leading.bit_xor(trailing).trailing_zeros()
    cells.first_difference(leading, trailing)

    // The heads can only disagree where one has slipped and the other hasn't yet.
    prove early <= at < late
    cells.spliced_cells(leading, moved(trailing, -offset), at + 1)
    cells.same_cells(cells.splice(leading, moved(trailing, -offset), at + 1), slot)
  }
}

// The places where a head can have slipped lie between two of its disagreements.
proof fn possible_places(reading: Cells, slot: Cells, offset: Offset) {
  spec slipped = moved(slot, offset)

  claim every place: Int {
    is_reading(reading, slot, place, offset)
      == ((reading == slipped or reading.bit_xor(slipped).bit_width() <= place)
        and (reading == slot or place <= reading.bit_xor(slot).trailing_zeros()))
  }

  moved_cells(slot, offset)
  cells.first_difference(reading, slot)
  cells.last_difference(reading, slipped)
}
