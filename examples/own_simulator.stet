// Reads and homes a simulator that isn't a Track, and switches off a head that sticks.
import sliptrack { Cells, Homing, Layout }

type Tape {
  layout: Layout,
  cells: List<Bool> = [],
  // How many cells it's ahead of where it should be.
  offset: Int = 0,
  // The shifts that will skip a cell in the next pass.
  skips: List<Int> = [],
  // This head reports only 1s.
  stuck_head: Int? = none,
}

// Adds a word, with one blank before it and two after it.
fn Tape.append(edit self, data: u64) {
  word = @layout.encode(data)
  @cells.push(false)
  for place in 0..@layout.word_size() { @cells.push(word.shr(place).low & 1 == 1) }
  @cells.extend([false, false])
}

// Moves the tape exactly.
fn Tape.shift(edit self, distance: Int) { @offset += distance }

// Makes a pass over a word, and returns what each head saw. Only its slips move the tape.
fn Tape.sense(edit self, index: Int) -> List<Cells> {
  size = @layout.reading_size()
  var readings = List.filled(@layout.heads, Cells {})
  for shift in 0..@layout.shifts_per_read() {
    if @skips.has(shift) { @offset += 1 }
    for head, edit reading in readings {
      sample = shift - head * @layout.spacing
      if not 0 <= sample < size { continue }

      // The tape is blank beyond its ends.
      is_one = @stuck_head == head or (@cells.get(index * size + sample + @offset) else false)
      if is_one { reading = reading.bit_or(Cells { low: 1 }.shl(sample)) }
    }
  }

  @skips.clear()
  readings
}

// If this returns none, the tape is lost. Home it, and call this again once that succeeds.
fn read_word(edit tape: Tape, layout: Layout, index: Int) -> u64? {
  for _ in 0..2 {
    mended = layout.mend(tape.sense(index)) catch _ { return none }
    tape.shift(mended.correction)
    if mended.correction.abs() <= 1 { return mended.data }
  }

  none
}

// Returns whether the tape has found its place.
fn home(edit tape: Tape, layout: Layout) -> Bool {
  var homing = Homing.new(layout, reach: 100)
  loop {
    // The last move brings the tape in line, or after a failure, undoes the others.
    tape.shift(homing.next_move)
    if homing.status != :needs_pass { return homing.status == :succeeded }
    homing.see(tape.sense(0))
  }
}

fn describe(data: u64?) -> Text { data.map(number => number.hex(6)) else "lost" }

fn main() {
  var layout = Layout.new(data_bits: 64, max_run: 6, heads: 3, spacing: 6)
  var tape = Tape { layout }
  tape.append(0xc0ffee)
  tape.append(0xdecade)

  tape.skips = [30]
  Console.print("one skip: {describe(read_word(edit tape, layout, 1))}")

  tape.skips = [20, 40]
  Console.print("two skips: {describe(read_word(edit tape, layout, 1))}")
  if home(edit tape, layout) {
    Console.print("after homing: {describe(read_word(edit tape, layout, 1))}")
  }

  tape.stuck_head = 0
  Console.print("head 0 stuck: {describe(read_word(edit tape, layout, 1))}")
  layout.switch_off_head(0)
  if home(edit tape, layout) {
    Console.print("head 0 off: {describe(read_word(edit tape, layout, 1))}")
  }
}
