// Puts the steps of the repair together.

part of layout

// Any single skip or repeat is mended, in any shift, in any word that `decode` accepts.
pub proof fn slip_is_mended(layout: Layout, pass: Pass, data: u64, readings: [Cells], shift: Int) {
  spec (leading, trailing) = (layout.outer_heads.0, layout.outer_heads.1)
  spec early = shift - trailing * layout.spacing

  require layout.decode(pass.word) == data
  require pass.size == layout.reading_size(), readings.size == layout.heads <= 1 << 48
  require pass.gives(readings, layout.spacing, layout.off_head, shift)

  claim layout.mend(readings) returns mended
    and mended.data == data
    and mended.correction == -pass.start - if pass.waits(early) { 0 } else { pass.slip }

  // To the heads that are on, a slip after their last sample is no slip at all, and one before
  // their first sample is as if it came just then.
  spec seen = if early < pass.size { pass } else { Pass { ..pass, slip: 0 } }
  spec begins = leading * layout.spacing
  spec seen_at = if early < pass.size { max(shift, begins) } else { begins }

  seen_slip_is_mended(layout, seen, data, readings, seen_at)
}

// The same, for a slip that comes between the leading head's first sample and the trailing head's
// last.
proof fn seen_slip_is_mended(layout: Layout, pass: Pass, data: u64, readings: [Cells], shift: Int) {
  spec (leading, trailing) = (layout.outer_heads.0, layout.outer_heads.1)
  spec early = shift - trailing * layout.spacing
  spec late = shift - leading * layout.spacing

  require layout.decode(pass.word) == data
  require pass.size == layout.reading_size(), readings.size == layout.heads <= 1 << 48
  require 0 <= late, early < pass.size, pass.gives(readings, layout.spacing, layout.off_head, shift)

  claim layout.mend(readings) returns mended
    and mended.data == data
    and mended.correction == -pass.start - if pass.waits(early) { 0 } else { pass.slip }

  cells_change(Pass { ..pass, has_next: false }, layout.max_run(), early, late)
  repair.pass_is_shown(pass, readings[leading], readings[trailing], early, late)
  prove every head, reading in readings {
    layout.off_head == head
      or repair.as_seen(pass, early, late).is_reading(reading, shift - head * layout.spacing)
  } by {
    if layout.off_head != head {
      repair.reads_as_seen(pass, reading, early, shift - head * layout.spacing, late)
    }
  }
}

// Between the places where the outer heads that are on slip, either a run ends or the word does.
proof fn cells_change(pass: Pass, max_run: Int, early: Int, late: Int) {
  spec size = pass.size - 3

  require pass.has_marks(), not pass.has_next, has_no_run_over(pass.word, size, max_run)
  require 0 < max_run <= late - early

  claim repair.has_change_between(pass, early, late)

  cells.last_set_cell(pass.word)
  spec from = early + pass.start - if pass.slip == 1 { 1 } else { 2 }
  if pass.slip != 0 and 0 <= from < size {
    if from + max_run < size {
      prove run_code.has_change(pass.word, from, from + max_run)
      prove every i in 0..size { is_set(pass.word, i) == pass.cell(i + 1) }
    } else {
      prove pass.cell(size) != pass.cell(size + 1)
    }
  }
}
