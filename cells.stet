// Rows of memory cells, and the word-wide operations on them.

part proofs/cells

import u128 { U128 }

// Cell i is bit i, and passes a head before cell i + 1 does. A blank cell is 0.
pub type Cells = U128

// A position in a row of cells, or just past its end.
pub type Place = Int where 0 <= it <= 128

// Returns a row whose first `count` cells are 1.
pub inline fn ones(count: Place) -> Cells { u128.max_value.shl(count).bit_not() }

// Returns the first `count` cells, and leaves the rest blank.
pub inline fn first(row: Cells, count: Place) -> Cells { row.bit_and(ones(count)) }

// Returns the cells of `before` up to `place`, and those of `after` from there on.
pub inline fn splice(before: Cells, after: Cells, place: Place) -> Cells {
  after.bit_xor(first(before.bit_xor(after), place))
}

// Whether a cell is 1. Cells outside the row are blank.
pub spec fn is_set(row: Cells, place: Int) -> Bool {
  opaque

  if not 0 <= place < 128 { return false }
  if place < 64 { (row.low >> place) & 1 == 1 } else { (row.high >> (place - 64)) & 1 == 1 }
}
