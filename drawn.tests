// The types of the tests' generated inputs, and how a drawn slip is fitted to a layout.

import ./model { Fault }
import ./sliptrack { Layout, Slip }

pub type HeadCount = Int where 2 <= it <= 5

// There are enough to switch one off.
pub type ManyHeads = HeadCount where it >= 3

pub type Spacing = Int where 2 <= it <= 12

// An index into a track of three words, so that steps often name the same one.
pub type Word = Int where 0 <= it < 3

// An offset that's within the guarantee, or just beyond it.
pub type Near = Int where -3 <= it <= 3

// A slip that's drawn before it's known how many shifts a read takes.
pub data DrawnSlip { is_skip: Bool, when: When }

// Slips near either end of a read are the hard ones, so they're drawn as often as all the others.
pub type When = near_an_end(Edge) | anywhere(u16)

// One of the first four shifts, or if it's negative, one of the last four.
pub type Edge = Int where -4 <= it < 4

// The slips of one pass, and of each pass of a call.
pub type DrawnPass = List<DrawnSlip> where it.size <= 4
pub type DrawnPasses = List<DrawnPass> where it.size <= 12

// Returns the model's fault for this slip, in one of the first `shifts` shifts.
pub fn DrawnSlip.fault(self, shifts: Int) -> Fault {
  number = match @when {
    :near_an_end(edge) => Int(edge)
    :anywhere(place) => Int(place)
  }

  Fault { shift: number.floor_mod(shifts), extra: if @is_skip { 1 } else { -1 } }
}

// Returns the same slip for a Track.
pub fn DrawnSlip.slip(self, shifts: Int) -> Slip {
  shift = @fault(shifts).shift
  if @is_skip { :skip(shift) } else { :repeat(shift) }
}

pub fn faults_for(layout: Layout, pass: [DrawnSlip]) -> List<Fault> {
  pass.map(drawn => drawn.fault(layout.shifts_per_read()))
}

pub fn slips_for(layout: Layout, pass: [DrawnSlip]) -> List<Slip> {
  pass.map(drawn => drawn.slip(layout.shifts_per_read()))
}
