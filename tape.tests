// A simulator of a user's own. It moves the model's tape a cell at a time, and shows the package
// nothing but the readings.

import ./cells { Cells }
import ./homing { Homing }
import ./layout { Layout, Mended }
import ./model { Fault }

pub data Tape {
  cells: List<Bool>,
  offset: Int,
  is_lost: Bool = false,
  passes: Int = 0,
  // A head, and what it reports once the tape has made `sticks_after` passes.
  stuck: (Int, Cells)? = none,
  sticks_after: Int = 0,
}

pub fn Tape.new(layout: Layout, data: [u64], offset: Int) -> Tape {
  Tape { cells: model.tape(data.map(number => layout.encode(number)), layout.word_size()), offset }
}

fn Tape.pass(edit self, layout: Layout, index: Int, faults: [Fault]) -> List<Cells> {
  size = layout.word_size() + 3
  start = index * size + @offset
  @offset += faults.sum(fault => fault.extra)
  var readings = model.sweep(@cells, start, size, layout.heads, layout.spacing, faults)
  if @stuck is some((head, reported)) and @passes >= @sticks_after { readings[head] = reported }
  @passes += 1
  readings
}

// Homes the tape as README.md says to, with a list of faults for each pass.
pub fn Tape.home(edit self, layout: Layout, reach: Int, faults: [List<Fault>] = []) -> Homing {
  var homing = Homing.new(layout, reach)
  @finish(edit homing, layout, faults)
  homing
}

// Makes a homing's next move and pass.
pub fn Tape.step(edit self, edit homing: Homing, layout: Layout, faults: [List<Fault>] = []) {
  @offset += homing.next_move
  homing.see(@pass(layout, 0, faults.get(homing.passes) else []))
}

pub fn Tape.finish(edit self, edit homing: Homing, layout: Layout, faults: [List<Fault>] = []) {
  while homing.status == :needs_pass { @step(edit homing, layout, faults) }
  @offset += homing.next_move
  @is_lost = homing.status == :failed
}

// What a recovering read did. It has no data if it failed.
pub data Outcome { data: u64? = none, correction: Int = 0, passes: Int = 0, homings: Int = 0 }

pub fn Tape.read_recovering(
  edit self,
  layout: Layout,
  index: Int,
  reach: Int,
  max_homings: Int,
  faults: [List<Fault>],
) -> Outcome {
  var outcome = Outcome {}, discarded = 0
  while outcome.data is none and (not @is_lost or outcome.homings < max_homings) {
    unused = faults.last_items(max(faults.size - outcome.passes, 0))
    if @is_lost {
      homing = @home(layout, reach, unused)
      outcome.correction += homing.correction
      outcome.passes += homing.passes
      outcome.homings += 1
      discarded = 0
    } else {
      outcome.passes += 1
      Mended { data, correction } = layout.mend(
        @pass(layout, index, unused.first() else [])
      ) catch _ {
        @is_lost = true
        continue
      }

      @offset += correction
      outcome.correction += correction
      if correction is -2 | 2 { discarded += 1 } else { outcome.data = data }
      if discarded == 2 { @is_lost = true }
    }
  }

  outcome
}
