// A simulator of a user's own. It moves the model's tape a cell at a time, and shows the package
// nothing but the readings.

import ./homing { Homing }
import ./layout { Layout }
import ./model { Fault }

pub data Tape { cells: List<Bool>, offset: Int }

pub fn Tape.new(layout: Layout, data: [u64], offset: Int) -> Tape {
  Tape { cells: model.tape(data.map(number => layout.encode(number)), layout.word_size()), offset }
}

// Homes the tape as README.md says to, with a list of faults for each pass.
pub fn Tape.home(edit self, layout: Layout, reach: Int, faults: [List<Fault>] = []) -> Homing {
  var homing = Homing.new(layout, reach)
  loop {
    @offset += homing.next_move
    if homing.status != :needs_pass { return homing }
    own: List<Fault> = faults.get(homing.passes) else []
    size = layout.word_size() + 3
    homing.see(model.sweep(@cells, @offset, size, layout.heads, layout.spacing, own))
    @offset += own.sum(fault => fault.extra)
  }
}
