// Puts the steps of the repair together.

part of layout

// Any single skip or repeat is mended, in any shift, in any word that `decode` accepts.
pub proof fn slip_is_mended(layout: Layout, pass: Pass, data: u64, readings: [Cells], shift: Int) {
  spec early = shift - layout.trailing * layout.spacing

  require layout.decode(pass.word) == data
  require pass.size == layout.reading_size(), readings.size == layout.heads <= 1 << 48
  require 0 <= shift < layout.shifts_per_read(),
    pass.gives(readings, layout.spacing, layout.off_head, shift)

  claim layout.mend(readings) returns mended
    and mended.data == data
    and mended.correction == -pass.start - if pass.waits(early) { 0 } else { pass.slip }

  cells_change(Pass { ..pass, has_next: false }, layout.max_run(), early, shift)
  repair.pass_is_shown(pass, readings[0], readings[layout.heads - 1], early, shift)
  prove every head, reading in readings {
    repair.as_seen(pass, early, shift).is_reading(reading, shift - head * layout.spacing)
  } by {
    repair.reads_as_seen(pass, reading, early, shift - head * layout.spacing, shift)
  }
}

// Between the places where the first head and the last slip, either a run ends or the word does.
proof fn cells_change(pass: Pass, max_run: Int, early: Int, late: Int) {
  spec size = pass.size - 3

  require pass.has_marks(), not pass.has_next, has_no_run_over(pass.word, size, max_run)
  require 0 < max_run <= late - early

  claim repair.has_change_between(pass, early, late)

  cells.last_set_cell(pass.word)
  spec from = early + pass.start - if pass.slip == 1 { 1 } else { 2 }
  if pass.slip != 0 and 0 <= from < size {
    if from + max_run < size {
      prove run_code.has_change(pass.word, from, from + max_run)
      prove every i in 0..size { is_set(pass.word, i) == pass.cell(i + 1) }
    } else {
      prove pass.cell(size) != pass.cell(size + 1)
    }
  }
}
