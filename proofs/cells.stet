// What each word-wide operation does to each cell. Other proofs use these in place of the bits.

part of cells

pub proof fn outside_is_blank(row: Cells) {
  claim every i: Int {
    if not 0 <= i < 128 { not is_set(row, i) }
  }
}

pub proof fn shifted_cells(row: Cells) {
  claim every i in 0..128 { is_set(row.shr(1), i) == is_set(row, i + 1) } by bits
  claim every i in 0..128 { is_set(row.shl(1), i) == is_set(row, i - 1) } by bits
}

pub proof fn spliced_cells(before: Cells, after: Cells, place: Place) {
  claim every i in 0..128 {
    is_set(splice(before, after, place), i) == is_set(if i < place { before } else { after }, i)
  } by bits
}

pub proof fn last_set_cell(row: Cells) {
  claim every i in 0..128 {
    if i >= row.bit_width() { not is_set(row, i) }
  } by bits

  claim row.bit_width() == 0 or is_set(row, row.bit_width() - 1) by bits
}

pub proof fn width_is(row: Cells, width: Place) {
  require is_set(row, width - 1), every i in width..128 { not is_set(row, i) }
  claim row.bit_width() == width

  last_set_cell(row)
}

pub proof fn first_difference(a: Cells, b: Cells) {
  spec at = a.bit_xor(b).trailing_zeros()

  claim every i in 0..128 {
    if i < at { is_set(a, i) == is_set(b, i) }
  } by bits

  claim a == b or (0 <= at < 128 and is_set(a, at) != is_set(b, at)) by bits
}

pub proof fn last_difference(a: Cells, b: Cells) {
  spec at = a.bit_xor(b).bit_width() - 1

  claim every i in 0..128 {
    if i > at { is_set(a, i) == is_set(b, i) }
  }

  claim a == b or (0 <= at < 128 and is_set(a, at) != is_set(b, at)) by bits

  last_set_cell(a.bit_xor(b))
}

pub proof fn same_cells(a: Cells, b: Cells) {
  require every i in 0..128 { is_set(a, i) == is_set(b, i) }
  claim a == b
}

pub proof fn cells_moved_up(row: Cells, count: Place) {
  decreases count
  claim every i in 0..128 { is_set(row.shl(count), i) == is_set(row, i - count) }

  if count > 0 {
    cells_moved_up(row, count - 1)
    one_cell_more(row, count - 1)
    shifted_cells(row.shl(count - 1))
  }
}

pub proof fn cells_moved_down(row: Cells, count: Place) {
  decreases count
  claim every i in 0..128 { is_set(row.shr(count), i) == is_set(row, i + count) }

  if count > 0 {
    cells_moved_down(row, count - 1)
    one_cell_more(row, count - 1)
    shifted_cells(row.shr(count - 1))
  }
}

proof fn one_cell_more(row: Cells, count: Place) {
  claim row.shl(count + 1) == row.shl(count).shl(1) by bits
  claim row.shr(count + 1) == row.shr(count).shr(1) by bits
}

pub proof fn with_cell_set(row: Cells, place: Int) {
  require 0 <= place < 128
  claim every i in 0..128 {
    is_set(row.bit_or(Cells { low: 1 }.shl(place)), i) == (i == place or is_set(row, i))
  } by bits
}

pub proof fn first_cells(row: Cells, count: Place) {
  claim every i in 0..128 {
    is_set(first(row, count), i) == (i < count and is_set(row, i))
  } by bits
}

pub proof fn three_cells(a: Cells, b: Cells, place: Int) {
  require 0 <= place < 125
  claim (a.bit_or(b).shr(place).low & 7 != 0)
    == (is_set(a, place)
      or is_set(a, place + 1)
      or is_set(a, place + 2)
      or is_set(b, place)
      or is_set(b, place + 1)
      or is_set(b, place + 2)) by bits
}

pub proof fn ones_cells(count: Place) {
  claim every i in 0..128 { is_set(ones(count), i) == (i < count) } by bits
}

pub proof fn combined_cells(a: Cells, b: Cells) {
  claim every i in 0..128 { is_set(a.bit_and(b), i) == (is_set(a, i) and is_set(b, i)) } by bits
  claim every i in 0..128 { is_set(a.bit_or(b), i) == (is_set(a, i) or is_set(b, i)) } by bits
  claim every i in 0..128 { is_set(a.bit_xor(b), i) == (is_set(a, i) != is_set(b, i)) } by bits
}

pub proof fn greater_has_last_difference(lower: Cells, upper: Cells, place: Int) {
  require lower.less(upper), 0 <= place < 128, lower.bit_xor(upper).bit_width() == place + 1
  claim is_set(upper, place)

  if lower.high == upper.high {
    greater_half(lower.low, upper.low, place)
  } else {
    greater_half(lower.high, upper.high, place - 64)
  }
}

proof fn greater_half(lower: u64, upper: u64, place: Int) {
  require lower < upper, 0 <= place < 64, (lower ^ upper).bit_width() == place + 1
  claim (upper >> place) & 1 == 1 by bits
}

pub proof fn first_set_cell(row: Cells) {
  spec at = row.trailing_zeros()

  claim every i in 0..128 {
    if i < at { not is_set(row, i) }
  } by bits

  claim at == 128 or (0 <= at < 128 and is_set(row, at)) by bits
}
