// The package's main guarantee, as a proof. Its users can't import this file.

import ./cells { Cells, is_set }
import ./layout { Layout, Mended }
import ./repair { Offset, are_readings }

// Any single skip or repeat is mended exactly, in any word that has its end mark and no long run.
// An offset of 1 is a skip, -1 is a repeat, and 0 is a read with no slip.
pub fn mend_one_slip(
  layout: Layout,
  word: Cells,
  data: u64,
  readings: [Cells],
  shift: Size,
  offset: Offset,
) -> Mended {
  proved require layout.decode(word) == data and word.bit_width() == layout.word_size()
  proved require has_no_run_over(word, layout.word_size(), layout.max_run())
  proved require readings.size == layout.heads
  proved require are_readings(readings, word.shl(1), layout.spacing, shift, offset)

  // A skip in the last shift passes over no cell of the word, and no head sees it.
  proved require shift < layout.shifts_per_read() - if offset == 1 { 1 } else { 0 }

  claim succeeds and result.data == data and result.correction == -offset

  spec slot = word.shl(1)
  spec size = layout.reading_size()
  spec span = (layout.heads - 1) * layout.spacing
  spec leading = readings[0]
  spec trailing = readings[layout.heads - 1]
  proof slot_of(word, layout.word_size())
  proof repair.offset_is_shown(trailing, slot, size, shift - span, offset)
  proof cells_change(word, layout.word_size(), layout.max_run(), shift - span, shift, offset)
  proof repair.gap_is_filled(leading, trailing, slot, size, shift - span, shift, offset)
  layout.mend(readings)
}

// Among any `max_run + 1` cells in a row, two neighbors differ.
pub spec fn has_no_run_over(word: Cells, size: Int, max_run: Int) -> Bool {
  every start in 0..size - max_run { has_change(word, start, start + max_run) }
}

spec fn has_change(word: Cells, from: Int, to: Int) -> Bool {
  any i in from..to { is_set(word, i) != is_set(word, i + 1) }
}

proof fn slot_of(word: Cells, size: Int) {
  require 2 <= size <= 93, word.bit_width() == size
  claim repair.is_slot(word.shl(1), size + 2)
  claim word.shl(1).low & 1 == 0 and word.shl(1).shr(1) == word by bits
}

// Between the places where the first head and the last slip, either a run ends or the word does.
proof fn cells_change(word: Cells, size: Int, max_run: Int, early: Int, late: Int, offset: Offset) {
  spec slot = word.shl(1)

  require 2 <= size <= 93, word.bit_width() == size, has_no_run_over(word, size, max_run)
  require 0 < max_run <= late - early, early < size + if offset == 1 { 1 } else { 2 }

  claim offset == 0
    or early <= 0
    or (early == 1 and offset == -1)
    or any i in early..late { i < size + 2 and is_set(slot, i) != is_set(slot, i + offset) }

  slot_of(word, size)
  cells.shifted_cells(word)
  spec start = if offset == 1 { early - 1 } else { early - 2 }
  if offset != 0 and start >= 0 {
    if start + max_run < size {
      prove has_change(word, start, start + max_run)
      prove every i in 0..size { is_set(word, i) == is_set(slot, i + 1) }
    } else {
      prove is_set(slot, size) != is_set(slot, size + 1)
    }
  }
}
