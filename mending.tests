// What `Layout.mend` makes of the readings that the model gives.

import ./drawn { HeadCount, ManyHeads }
import ./model
import ./sliptrack { Cells, Layout, Mended, Track }

// Every way to read a word with one slip or none, on a track that begins at most one cell out of
// line, and what mending it should give. The word is the last on the tape, or between two others.
fn single_slips(layout: Layout, data: u64) -> List<(List<Cells>, Mended)> {
  word = layout.encode(data)
  size = layout.word_size() + 3
  span = (layout.heads - 1) * layout.spacing

  // The last head that's on takes its first sample after this shift.
  delay = if layout.off_head == layout.heads - 1 { span - layout.spacing } else { span }
  var cases = List<(List<Cells>, Mended)>()
  for has_next in [false, true] {
    tape = model.tape(List.filled(if has_next { 3 } else { 1 }, word), layout.word_size())
    for start in -1..=1 {
      first_cell = start + if has_next { size } else { 0 }
      steady = model.sweep(tape, first_cell, size, layout.heads, layout.spacing, [])
      cases.push((steady, Mended { data, correction: -start }))

      // In this shift, that head should reach the word's last cell.
      word_ends = delay + layout.word_size() - start
      for shift in 0..size + span {
        for extra in [-1, 1] {
          // A later slip shows only if it brings back that cell, or reaches the next word in time.
          reaches_next = start == 1 and has_next and shift < delay + size
          shows = shift <= word_ends
            or if extra == -1 { shift == word_ends + 1 } else { reaches_next }

          fault = model.Fault { shift, extra }
          readings = model.sweep(tape, first_cell, size, layout.heads, layout.spacing, [fault])
          cases.push(
            (readings, Mended { data, correction: -start - if shows { extra } else { 0 } })
          )
        }
      }
    }
  }

  cases
}

type Limit = Int where 2 <= it <= 66

fn tightest(data_bits: Int, max_run: Int, heads: Int) -> Layout {
  Layout.new(data_bits, max_run, heads, max_run.ceil_div(heads - 1))
}

// The heads are as close together as they can be with this one off.
fn tightest_without(head: Int, data_bits: Int, max_run: Int, heads: Int) -> Layout {
  gaps = if 0 < head < heads - 1 { heads - 1 } else { heads - 2 }
  var layout = Layout.new(data_bits, max_run, heads, max_run.ceil_div(gaps))
  layout.switch_off_head(head)
  layout
}

fn with_reading(take readings: List<Cells>, head: Int, reading: Cells) -> List<Cells> {
  readings[head] = reading
  readings
}

fn outcome(layout: Layout, readings: [Cells]) -> Mended? {
  layout.mend(readings) catch :beyond_repair { none }
}

// One slip.

test "every slip in every short word is mended" {
  layout = tightest(each(1, 2, 6), each(2..=5), each(2, 3))
  for data in 0..=layout.max_data() {
    for (readings, mended) in single_slips(layout, data) { expect layout.mend(readings) == mended }
  }
}

test "heads that are farther apart than a word is long can still mend it" {
  layout = Layout.new(4, 3, each(2, 3), 20)
  for (readings, mended) in single_slips(layout, u64(each(0..16))) {
    expect layout.mend(readings) == mended
  }
}

test "every slip in a word of 64 bits is mended" (max_run: Limit, heads: HeadCount, data: u64) {
  layout = tightest(64, max_run, heads)
  for (readings, mended) in single_slips(layout, data) { expect layout.mend(readings) == mended }
}

test "every slip in every short word is mended with a head off" {
  heads = each(3, 4)
  head = each(0..heads)
  layout = tightest_without(head, each(1, 2, 6), each(2..=5), heads)
  for data in 0..=layout.max_data() {
    for (readings, mended) in single_slips(layout, data) {
      for reported in [readings[head], Cells {}, Cells {}.bit_not()] {
        expect layout.mend(with_reading(readings, head, reported)) == mended
      }
    }
  }
}

test "every slip in a word of 64 bits is mended, whatever a head that's off reports" (
  max_run: Limit,
  heads: ManyHeads,
  choice: u8,
  data: u64,
  reported: Cells,
) {
  head = Int(choice) % heads
  layout = tightest_without(head, 64, max_run, heads)
  for (readings, mended) in single_slips(layout, data) {
    expect layout.mend(with_reading(readings, head, reported)) == mended
  }
}

// Heads that are too close.

// Whether two words can give the same readings to heads that span one cell less than the limit,
// with one slip from one of these starts.
fn is_ambiguous(data_bits: Int, max_run: Int, starts: [Int], extras: [Int]) -> Bool {
  layout = tightest(data_bits, max_run, 2)
  size = layout.reading_size()
  var sources = Map<List<Cells>, u64>()
  for data in 0..=layout.max_data() {
    tape = model.tape([layout.encode(data)], layout.word_size())
    for start in starts {
      for extra in extras {
        for shift in 0..size {
          readings = model.sweep(tape, start, size, 2, max_run - 1, [model.Fault { shift, extra }])
          if sources.get_or_insert(readings, data) != data { return true }
        }
      }
    }
  }

  false
}

test "heads one cell too close confuse two words after a single skip" {
  expect is_ambiguous(7, each(2..=4), starts: [0], extras: [1])
}

// With a limit of `data_bits` or more, closer heads could do. The owner chose to keep the rule.
test "heads one cell too close confuse two words at any limit below the data size, if slips wait" {
  data_bits = each(3..=10)
  expect is_ambiguous(data_bits, each(2..data_bits), starts: [-1, 0, 1], extras: [-1, 1])
}

// Readings that no slip explains.

test "mending needs a reading for each head" {
  expect tightest(8, 4, 3)
    .mend(List.filled(each(0, 2, 4), Cells {})) fails :wrong_number_of_readings
}

test "the error for the wrong number of readings says so" {
  expect tightest(64, 6, 2).mend([]) fails error
    and "{error}" == "there has to be one reading for each head"
}

test "of all that two heads could report, just what one slip explains is accepted" {
  (data_bits, max_run, spacing) = each((2, 2, 2), (3, 2, 3), (3, 3, 3), (2, 4, 9))
  layout = Layout.new(data_bits, max_run, 2, spacing)
  var expected = Map<List<Cells>, Mended>()
  for data in 0..=layout.max_data() {
    for (readings, mended) in single_slips(layout, data) { expected[readings] = mended }
  }

  // The rows have one cell more than a reading should.
  rows = List.filled_by(2 << layout.reading_size(), low => Cells { low: u64(low) })
  for leading in rows {
    for trailing in rows {
      readings: List<Cells> = [leading, trailing]
      expect outcome(layout, readings) == expected.get(readings)
    }
  }
}

test "a middle head is believed only if it saw the same slip" {
  layout = tightest(3, each(2..=4), 3)
  var expected = Map<List<Cells>, Mended>()
  for data in 0..=layout.max_data() {
    for (readings, mended) in single_slips(layout, data) { expected[readings] = mended }
  }

  for genuine, _ in expected {
    for low in 0..1 << layout.reading_size() {
      readings: List<Cells> = [genuine[0], Cells { low: u64(low) }, genuine[2]]
      expect outcome(layout, readings) == expected.get(readings)
    }
  }
}

test "the heads that are on are believed only if they saw the same slip" {
  head = each(0..4)
  layout = tightest_without(head, 3, each(2, 4), 4)
  var expected = Map<List<Cells>, Mended>()
  for data in 0..=layout.max_data() {
    for (readings, mended) in single_slips(layout, data) {
      expected[with_reading(readings, head, Cells {})] = mended
    }
  }

  misreading = (head + each(1..4)) % 4
  for genuine, _ in expected {
    for low in 0..1 << layout.reading_size() {
      readings = with_reading(genuine, misreading, Cells { low: u64(low) })
      expect outcome(layout, readings) == expected.get(readings)
    }
  }
}

test "a misread cell in a long word is refused, unless a slip explains it" (
  max_run: Limit,
  heads: HeadCount,
  data: u64,
  choices: [u16; 2],
) {
  layout = tightest(64, max_run, heads)
  cases = single_slips(layout, data)
  (genuine, _) = cases[Int(choices[0]) % cases.size]
  head = Int(choices[1]) % heads
  for place in 0..128 {
    var readings = copy genuine
    readings[head] = readings[head].bit_xor(Cells { low: 1 }.shl(place))
    if outcome(layout, readings) is some(mended) {
      expect single_slips(layout, mended.data).has((readings, mended))
    }
  }
}

test "a stuck head spoils a read until it's switched off" {
  var layout = Layout.new(64, 6, 3, 6), track = Track.new(layout, 10)
  track.write(7, 12648430)
  track.write(8, 48879)
  head = each(0..3)
  reported = each(Cells {}, model.row("1".repeat(70)), track.sense(8)[head])
  readings = with_reading(track.sense(7, [:skip(30)]), head, reported)
  expect layout.mend(readings) fails :beyond_repair
  expect layout.mend(readings[..2]) fails :wrong_number_of_readings

  layout.switch_off_head(head)
  expect layout.mend(readings) == Mended { data: 12648430, correction: -1 }
  expect layout.mend(readings[..2]) fails :wrong_number_of_readings
}

test "a misread cell in a pass that slips fools two heads, and a third gets it refused" {
  heads = each(2, 3)
  var track = Track.new(Layout.new(64, 6, heads, 6), 10)
  track.write(7, 12648430)
  var readings = track.sense(7, [:skip(30)])
  readings[1] = readings[1].bit_xor(Cells { low: 1 << 29 })
  expect outcome(track.layout, readings)?.data == if heads == 2 { u64(338965535) } else { none }
}

test "with three heads, a misread cell can still get a wrong correction" {
  var track = Track.new(Layout.new(64, 6, 3, 6), 10)
  track.write(7, 12648430)

  // The last head reads the end mark twice, as it would after a repeat.
  var readings = track.sense(7)
  readings[2] = readings[2].bit_xor(Cells { low: 1 }.shl(68))
  expect track.layout.mend(readings) == Mended { data: 12648430, correction: 1 }
}
