// The package's main guarantee, as a proof. Its users can't import this file.

import ./cells { Cells, is_set }
import ./layout { Layout, Mended }
import ./repair { Pass }
import ./run_code { has_change, has_no_run_over }

// Any single skip or repeat is mended, in any shift, in any word that has its marks and no long
// run. A read may begin wherever one may end, so this holds for any number of reads in a row.
pub fn mend_one_slip(
  layout: Layout,
  pass: Pass,
  data: u64,
  readings: [Cells],
  shift: Int,
) -> Mended {
  proved require layout.decode(pass.word) == data and pass.has_marks()
  proved require has_no_run_over(pass.word, layout.word_size(), layout.max_run())
  proved require pass.size == layout.reading_size() and readings.size == layout.heads
  proved require 0 <= shift < layout.shifts_per_read()
    and pass.gives(readings, layout.spacing, shift)

  spec span = (layout.heads - 1) * layout.spacing

  claim succeeds and result.data == data

  // The track ends at most one cell out of line, and in line if this read didn't slip.
  claim if succeeds {
    (pass.start + pass.slip + result.correction).abs() <= pass.slip.abs()
  }

  claim if succeeds {
    result.correction == -pass.start - if waits(pass, shift - span) { 0 } else { pass.slip }
  }

  spec early = shift - span
  proof cells_change(Pass { ..pass, has_next: false }, layout.max_run(), early, shift)
  proof repair.pass_is_shown(pass, readings[0], readings[layout.heads - 1], early, shift)
  prove every head, reading in readings {
    repair.as_seen(pass, early, shift).is_reading(reading, shift - head * layout.spacing)
  } by {
    repair.reads_as_seen(pass, reading, early, shift - head * layout.spacing, shift)
  }

  layout.mend(readings)
}

// Whether a slip's correction waits for the next read, if it comes after the last head has taken
// `place` samples. It does once that head has read the end mark, unless it brings the mark back or
// takes the head on to the next word's start mark.
pub spec fn waits(pass: Pass, place: Int) -> Bool {
  blanks_read = place + pass.start - (pass.size - 2)
  if pass.slip == 1 {
    blanks_read >= 0 and not (pass.start == 1 and pass.has_next)
  } else {
    blanks_read >= 1
  }
}

// Between the places where the first head and the last slip, either a run ends or the word does.
proof fn cells_change(pass: Pass, max_run: Int, early: Int, late: Int) {
  spec size = pass.size - 3

  require pass.has_marks(), not pass.has_next, has_no_run_over(pass.word, size, max_run)
  require 0 < max_run <= late - early

  claim repair.has_change_between(pass, early, late)

  cells.last_set_cell(pass.word)
  spec from = early + pass.start - if pass.slip == 1 { 1 } else { 2 }
  if pass.slip != 0 and 0 <= from < size {
    if from + max_run < size {
      prove has_change(pass.word, from, from + max_run)
      prove every i in 0..size { is_set(pass.word, i) == pass.cell(i + 1) }
    } else {
      prove pass.cell(size) != pass.cell(size + 1)
    }
  }
}
