// The package's main guarantee, as a proof. Its users can't import this file.

import ./cells { Cells, is_set }
import ./layout { Layout, Mended }
import ./repair { Pass }

// Any single skip or repeat is mended, in any shift, in any word that has its marks and no long
// run. A read may begin wherever one may end, so this holds for any number of reads in a row.
pub fn mend_one_slip(
  layout: Layout,
  pass: Pass,
  data: u64,
  readings: [Cells],
  shift: Size,
) -> Mended {
  proved require layout.decode(pass.word) == data and has_marks(pass.word, layout.word_size())
  proved require has_no_run_over(pass.word, layout.word_size(), layout.max_run())
  proved require pass.size == layout.reading_size() and readings.size == layout.heads
  proved require shift < layout.shifts_per_read() and pass.gives(readings, layout.spacing, shift)

  spec span = (layout.heads - 1) * layout.spacing

  claim succeeds and result.data == data

  // The track ends at most one cell out of line, and in line if this read didn't slip.
  claim if succeeds {
    (pass.start + pass.slip + result.correction).abs() <= pass.slip.abs()
  }

  claim if succeeds {
    result.correction == -pass.start - if waits(pass, shift - span) { 0 } else { pass.slip }
  }

  layout.mend(readings)
}

// Whether a slip's correction waits for the next read, if it comes after the last head has taken
// `place` samples. It does once that head has read the end mark, unless it brings the mark back or
// takes the head on to the next word's start mark.
pub spec fn waits(pass: Pass, place: Int) -> Bool {
  blanks_read = place + pass.start - (pass.size - 2)
  if pass.slip == 1 {
    blanks_read >= 0 and not (pass.start == 1 and pass.has_next)
  } else {
    blanks_read >= 1
  }
}

// It begins and ends with 1, and doesn't end in 0001.
pub spec fn has_marks(word: Cells, size: Int) -> Bool {
  is_set(word, 0)
    and word.bit_width() == size
    and (is_set(word, size - 2) or is_set(word, size - 3) or is_set(word, size - 4))
}

// Among any `max_run + 1` cells in a row, two neighbors differ.
pub spec fn has_no_run_over(word: Cells, size: Int, max_run: Int) -> Bool {
  every start in 0..size - max_run { has_change(word, start, start + max_run) }
}

spec fn has_change(word: Cells, from: Int, to: Int) -> Bool {
  any i in from..to { is_set(word, i) != is_set(word, i + 1) }
}
