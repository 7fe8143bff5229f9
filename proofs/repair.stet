// Why each step of the repair is right. proofs/layout.stet puts the steps together.

part of repair

// A pass whose word has its marks, and slips at `early` for the trailing head and `late` for the
// leading one.
spec fn is_pair(pass: Pass, leading: Cells, trailing: Cells, early: Int, late: Int) -> Bool {
  pass.has_marks()
    and early < pass.size
    and 0 <= late
    and early + 2 <= late
    and pass.is_reading(leading, late)
    and pass.is_reading(trailing, early)
}

// The heads disagree somewhere, unless the trailing head slipped before the word or after it.
pub spec fn has_change_between(pass: Pass, early: Int, late: Int) -> Bool {
  pass.slip == 0 or early + pass.start <= 1 or is_after_word(pass, early) or any i in early..late {
    i < pass.size and pass.cell(i + pass.start) != pass.cell(i + pass.start + pass.slip)
  }
}

// A slip here leaves the word's cells where they were, in this head's reading.
spec fn is_after_word(pass: Pass, place: Int) -> Bool {
  place + pass.start >= pass.size - if pass.slip == 1 { 2 } else { 1 }
}

// A slip here moves all of the word's cells, in this head's reading.
spec fn is_before_word(pass: Pass, place: Int) -> Bool {
  place + pass.start <= if pass.slip == 1 { 0 } else { 1 }
}

proof fn word_cells(pass: Pass) {
  require pass.word.bit_width() == pass.size - 3
  claim is_set(pass.word, pass.size - 4)
  claim every i: Int {
    if i < 0 or i >= pass.size - 3 { not is_set(pass.word, i) }
  }
}

proof fn width_of_word(view: Cells, blanks: Int) {
  spec moved = view.shr(blanks)

  require 0 <= blanks <= 3, view.bit_width() > blanks

  claim run_code.with_start_mark(moved).bit_width() == view.bit_width() - blanks

  cells.last_set_cell(view)
  cells.outside_is_blank(view)
  cells.cells_moved_down(view, blanks)
  run_code.start_mark_cells(moved)
  cells.last_set_cell(run_code.with_start_mark(moved))
}

proof fn view_cells(pass: Pass, offset: Int) {
  require pass.word.bit_width() == pass.size - 3, -2 <= offset <= 2
  claim every i in 0..128 {
    is_set(pass.view(offset), i) == (i < pass.size and pass.cell(i + offset))
  }

  word_cells(pass)
  spec own = pass.word.shl(3).shr(2 + offset)
  cells.cells_moved_up(pass.word, 3)
  cells.cells_moved_down(pass.word.shl(3), 2 + offset)
  cells.with_cell_set(own, pass.size - 1)
}

// The places where a head can have slipped lie between two of its disagreements.
proof fn possible_places(pass: Pass, reading: Cells) {
  spec steady = pass.view(pass.start)
  spec slipped = pass.view(pass.start + pass.slip)

  require pass.word.bit_width() == pass.size - 3

  claim every place: Int {
    pass.is_reading(reading, place)
      == ((reading == slipped or reading.bit_xor(slipped).bit_width() <= place)
        and (reading == steady or place <= reading.bit_xor(steady).trailing_zeros()))
  }

  view_cells(pass, pass.start)
  view_cells(pass, pass.start + pass.slip)
  cells.first_difference(reading, steady)
  cells.last_difference(reading, slipped)
}

proof fn next_word_is_seen(pass: Pass, leading: Cells, trailing: Cells, early: Int, late: Int) {
  spec size = pass.size

  require is_pair(pass, leading, trailing, early, late)

  claim sees_next_word(leading, trailing, size) == (pass.has_next and pass.start + pass.slip == 2)

  word_cells(pass)
  cells.last_set_cell(trailing)
  prove (trailing.bit_width() == size) == is_set(trailing, size - 1)
  prove (leading.low & 1 == 1) == is_set(leading, 0) by bits
  cells.three_cells(leading, trailing, size - 4)
}

// Without the next word's start mark, a reading is that of the last word on a track.
proof fn next_word_is_dropped(pass: Pass, reading: Cells, place: Int) {
  require pass.has_marks(), pass.start + pass.slip == 2, pass.is_reading(reading, place)
  claim Pass { ..pass, has_next: false }.is_reading(cells.first(reading, pass.size - 1), place)

  cells.first_cells(reading, pass.size - 1)
}

proof fn slip_is_shown(pass: Pass, leading: Cells, trailing: Cells, early: Int, late: Int) {
  require is_pair(pass, leading, trailing, early, late), not pass.has_next

  claim slip_shown(leading, trailing, pass.size - 3)
    == if is_before_word(pass, late) or is_after_word(pass, early) { 0 } else { pass.slip }

  start_is_shown(pass, leading, late)
  end_is_shown(pass, trailing, early)
}

proof fn start_is_shown(pass: Pass, reading: Cells, place: Int) {
  spec at = reading.trailing_zeros()

  require pass.has_marks(), not pass.has_next, place >= 0, pass.is_reading(reading, place)

  claim if is_before_word(pass, place) {
    at == 1 - pass.start - pass.slip
  } else if pass.slip == 1 and place + pass.start == 1 {
    at >= 1 - pass.start
  } else {
    at == 1 - pass.start
  }

  word_cells(pass)
  prove if is_before_word(pass, place) { is_set(reading, 1 - pass.start - pass.slip) }
  prove if place + pass.start > 1 { is_set(reading, 1 - pass.start) }
}

proof fn end_is_shown(pass: Pass, reading: Cells, place: Int) {
  spec end = pass.size - 2 - pass.start

  require pass.has_marks(), not pass.has_next, pass.is_reading(reading, place)

  claim if is_after_word(pass, place) {
    reading.bit_width() == end
  } else if pass.slip == 1 and place == end - 1 {
    reading.bit_width() <= end - 1
  } else {
    reading.bit_width() == end - pass.slip
  }

  word_cells(pass)
  cells.last_set_cell(reading)

  // Saying which cells are set and which are blank saves a long search.
  if is_after_word(pass, place) {
    prove is_set(reading, end - 1)
    prove every i in end..128 { not is_set(reading, i) }
    cells.width_is(reading, end)
  } else if pass.slip == 1 and place == end - 1 {
    prove every i in end - 1..128 { not is_set(reading, i) }
  } else {
    prove is_set(reading, end - 1 - pass.slip)
    prove every i in end - pass.slip..128 { not is_set(reading, i) }
    cells.width_is(reading, end - pass.slip)
  }
}

// The row is what a head reads at this offset, but perhaps for the start mark.
spec fn shows_word(pass: Pass, row: Cells, offset: Int) -> Bool {
  every i in 0..128 {
    if i + offset > 1 { is_set(row, i) == is_set(pass.word, i + offset - 1) }
  }
}

proof fn gap_is_filled(pass: Pass, leading: Cells, trailing: Cells, early: Int, late: Int) {
  require is_pair(pass, leading, trailing, early, late), not pass.has_next
  require pass.slip != 0, not is_after_word(pass, early), has_change_between(pass, early, late)
  claim shows_word(pass, fill_gap(leading, trailing, pass.slip), pass.start)

  word_cells(pass)
  cells.shifted_cells(trailing)
  spec aligned = if pass.slip > 0 { trailing.shl(1) } else { trailing.shr(1) }
  prove every i in 0..128 {
    if i > early and i + pass.start > 1 {
      is_set(aligned, i) == is_set(pass.word, i + pass.start - 1)
    }
  }

  if leading == trailing {
    prove early + pass.start <= 1
  } else {
    spec at = leading.bit_xor(trailing).trailing_zeros()
    cells.first_difference(leading, trailing)

    // The heads can only disagree where one has slipped and the other hasn't yet.
    prove early <= at < late
    cells.spliced_cells(leading, aligned, at + 1)
  }
}

proof fn word_is_shown(pass: Pass, row: Cells, offset: Int) {
  require pass.has_marks(), -2 <= offset <= 1, shows_word(pass, row, offset)
  claim row.bit_width() == pass.size - 2 - offset
  claim run_code.with_start_mark(row.shr(1 - offset)) == pass.word

  word_cells(pass)
  cells.last_set_cell(row)
  cells.cells_moved_down(row, 1 - offset)
  spec moved = row.shr(1 - offset)
  run_code.start_mark_cells(moved)
  cells.same_cells(run_code.with_start_mark(moved), pass.word)
}

// What pass_shown finds. A slip that no head can see looks like no slip at all.
pub spec fn as_seen(pass: Pass, early: Int, late: Int) -> Pass {
  offset = pass.start + pass.slip
  if pass.has_next and offset == 2 { return pass }
  alone = Pass { ..pass, has_next: false }
  if is_after_word(pass, early) { return Pass { ..alone, slip: 0 } }
  if is_before_word(pass, late) and -1 <= offset <= 1 {
    Pass { ..alone, start: offset, slip: 0 }
  } else {
    alone
  }
}

pub proof fn pass_is_shown(pass: Pass, first: Cells, last: Cells, early: Int, late: Int) {
  spec alone = Pass { ..pass, has_next: false }

  require is_pair(pass, first, last, early, late), has_change_between(alone, early, late)

  claim pass_shown(first, last, pass.size) == as_seen(pass, early, late)

  next_word_is_seen(pass, first, last, early, late)
  if pass.has_next and pass.start + pass.slip == 2 {
    next_word_is_dropped(pass, first, late)
    next_word_is_dropped(pass, last, early)
    view_is_shown(
      alone,
      cells.first(first, pass.size - 1),
      cells.first(last, pass.size - 1),
      early,
      late,
    )
  } else {
    prove alone.is_reading(first, late) and alone.is_reading(last, early)
    view_is_shown(alone, first, last, early, late)
  }
}

proof fn view_is_shown(pass: Pass, leading: Cells, trailing: Cells, early: Int, late: Int) {
  spec slip = slip_shown(leading, trailing, pass.size - 3)
  spec view = fill_gap(leading, trailing, slip)
  spec offset = pass.start + if is_before_word(pass, late) { pass.slip } else { 0 }

  require is_pair(pass, leading, trailing, early, late), not pass.has_next
  require has_change_between(pass, early, late)

  claim slip == if is_before_word(pass, late) or is_after_word(pass, early) { 0 } else { pass.slip }
  claim view.bit_width() == pass.size - 2 - offset
  claim run_code.with_start_mark(view.shr(1 - offset)) == pass.word

  slip_is_shown(pass, leading, trailing, early, late)
  if slip == 0 { word_cells(pass) } else { gap_is_filled(pass, leading, trailing, early, late) }

  word_is_shown(pass, view, offset)
}

// The heads between the first and the last can't see a slip that those two don't.
pub proof fn reads_as_seen(pass: Pass, reading: Cells, early: Int, place: Int, late: Int) {
  require pass.has_marks(), early <= place <= late, pass.is_reading(reading, place)
  claim as_seen(pass, early, late).is_reading(reading, place)
}
