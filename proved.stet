// The package's main guarantees, as proofs. Its users can't import this file.

import ./cells { Cells }
import ./layout { Layout, Mended, slip_is_mended }
import ./repair { Pass }

// With a simulator of your own, any single skip or repeat is mended, in any shift, whatever data
// was encoded.
pub fn mend_one_slip(
  layout: Layout,
  pass: Pass,
  data: u64,
  readings: [Cells],
  shift: Int,
) -> Mended {
  proved require data <= layout.max_data() and layout.encode(data) == pass.word
  proved require pass.size == layout.reading_size() and readings.size == layout.heads
  proved require 0 <= shift < layout.shifts_per_read()
    and pass.gives(readings, layout.spacing, shift)

  spec span = (layout.heads - 1) * layout.spacing

  claim succeeds and result.data == data

  // The track ends at most one cell out of line, and in line if this read didn't slip.
  claim if succeeds {
    (pass.start + pass.slip + result.correction).abs() <= pass.slip.abs()
  }

  claim if succeeds {
    result.correction == -pass.start - if pass.waits(shift - span) { 0 } else { pass.slip }
  }

  proof slip_is_mended(layout, pass, data, readings, shift)
  layout.mend(readings)
}
