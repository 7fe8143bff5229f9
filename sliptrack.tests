import ./drawn { HeadCount, ManyHeads }
import ./model

fn refusal(max_run: Int, heads: Int, spacing: Int) -> SetupError? {
  _ = Layout.new(64, max_run, heads, spacing) catch e { return e }
  none
}

test "heads that are too close are refused, with the least spacing that would do" {
  max_run = each(2..=12)
  heads = each(2..=6)
  var least = 1
  while (heads - 1) * least < max_run { least += 1 }

  expect Layout.new(64, max_run, heads, least) succeeds
  for spacing in [least - 1, 0, -1, Int.min_value()] {
    expect refusal(max_run, heads, spacing) == :spacing_too_small(least)
  }
}

test "a layout that makes no sense is refused" {
  expect Layout.new(each(-1, 0, 65), 6, 2, 6) fails :data_bits_out_of_range
  expect Layout.new(64, each(-1, 0, 1), 2, 6) fails :run_limit_too_small
  expect Layout.new(64, 6, each(Int.min_value(), 0, 1), 6) fails :too_few_heads
  expect Layout.new(64, 6, each(2, Int.max_value()), Int.max_value()) fails :span_too_large
}

test "heads may span 2^56 cells and no more, however many there are" {
  most = 1 << 56
  expect Layout.new(64, 6, 2, most).spacing == most
  expect Layout.new(64, 6, most + 1, 1).heads == most + 1
  expect Layout.new(64, 6, 2, most + 1) fails :span_too_large
  expect Layout.new(64, 6, most + 2, 1) fails :span_too_large
}

test "no spacing is suggested if even the least would make the span too large" {
  most = 1 << 56
  (max_run, heads) = each((Int.max_value(), 2), (most + 1, 2), (most, 4), (6, most + 2))
  expect refusal(max_run, heads, each(-1, 0, 6)) == :span_too_large

  expect refusal(most, 2, 6) == :spacing_too_small(most)
  expect refusal(most - 1, 4, 6) == :spacing_too_small(most / 3)
  expect refusal(6, most + 1, 0) == :spacing_too_small(1)
}

test "the advice on spacing counts one cell or several" {
  expect "{SetupError.spacing_too_small(1)}" == "the heads have to be at least 1 cell apart"
  expect "{SetupError.spacing_too_small(6)}" == "the heads have to be at least 6 cells apart"
}

test "the sizes of words for 64 bits" {
  for (max_run, size) in [(2, 95), (3, 76), (4, 70), (5, 68), (6, 67), (64, 67), (66, 67)] {
    expect Layout.new(64, max_run, 2, max_run).word_size() == size
  }
}

test "a word and its blanks take at most three cells more than an end mark and two blanks need" {
  max_run = each(2..=70)
  for data_bits in 1..=64 {
    size = Layout.new(data_bits, max_run, 2, max_run).reading_size()

    // No word that saves a fourth cell could hold the data.
    expect model.count_end_marked(size - 2 - 4, max_run) < i128(1) << data_bits
  }
}

test "data that's too wide is refused, and isn't cut short" {
  byte = Layout.new(8, 3, 2, 3)
  expect byte.decode(byte.encode(255)) == 255
  expect byte.encode(256) fails TooWide { max_data: 255 }
}

test "a word of zeros is stored with no runs at all" {
  expect Layout.new(4, 3, 2, 3).encode(0) == model.row("1010101")
}

// Every way to read a word with one slip or none, on a track that begins at most one cell out of
// line, and what mending it should give. The word is the last on the tape, or between two others.
fn single_slips(layout: Layout, data: u64) -> List<(List<Cells>, Mended)> {
  word = layout.encode(data)
  size = layout.word_size() + 3
  span = (layout.heads - 1) * layout.spacing

  // The last head that's on takes its first sample after this shift.
  delay = if layout.off_head == layout.heads - 1 { span - layout.spacing } else { span }
  var cases = List<(List<Cells>, Mended)>()
  for has_next in [false, true] {
    tape = model.tape(List.filled(if has_next { 3 } else { 1 }, word), layout.word_size())
    for start in -1..=1 {
      first_cell = start + if has_next { size } else { 0 }
      steady = model.sweep(tape, first_cell, size, layout.heads, layout.spacing, [])
      cases.push((steady, Mended { data, correction: -start }))

      // In this shift, that head should reach the word's last cell.
      word_ends = delay + layout.word_size() - start
      for shift in 0..size + span {
        for extra in [-1, 1] {
          // A later slip shows only if it brings back that cell, or reaches the next word in time.
          reaches_next = start == 1 and has_next and shift < delay + size
          shows = shift <= word_ends
            or if extra == -1 { shift == word_ends + 1 } else { reaches_next }

          fault = model.Fault { shift, extra }
          readings = model.sweep(tape, first_cell, size, layout.heads, layout.spacing, [fault])
          cases.push(
            (readings, Mended { data, correction: -start - if shows { extra } else { 0 } })
          )
        }
      }
    }
  }

  cases
}

fn tightest(data_bits: Int, max_run: Int, heads: Int) -> Layout {
  Layout.new(data_bits, max_run, heads, max_run.ceil_div(heads - 1))
}

test "every slip in every short word is mended" {
  layout = tightest(each(1, 2, 6), each(2..=5), each(2, 3))
  for data in 0..=layout.max_data() {
    for (readings, mended) in single_slips(layout, data) { expect layout.mend(readings) == mended }
  }
}

test "heads that are farther apart than a word is long can still mend it" {
  layout = Layout.new(4, 3, each(2, 3), 20)
  for (readings, mended) in single_slips(layout, u64(each(0..16))) {
    expect layout.mend(readings) == mended
  }
}

type Limit = Int where 2 <= it <= 66

test "every slip in a word of 64 bits is mended" (max_run: Limit, heads: HeadCount, data: u64) {
  layout = tightest(64, max_run, heads)
  for (readings, mended) in single_slips(layout, data) { expect layout.mend(readings) == mended }
}

// Whether two words can give the same readings to heads that span one cell less than the limit,
// with one slip from one of these starts.
fn is_ambiguous(data_bits: Int, max_run: Int, starts: [Int], extras: [Int]) -> Bool {
  layout = tightest(data_bits, max_run, 2)
  size = layout.reading_size()
  var sources = Map<List<Cells>, u64>()
  for data in 0..=layout.max_data() {
    tape = model.tape([layout.encode(data)], layout.word_size())
    for start in starts {
      for extra in extras {
        for shift in 0..size {
          readings = model.sweep(tape, start, size, 2, max_run - 1, [model.Fault { shift, extra }])
          if sources.get_or_insert(readings, data) != data { return true }
        }
      }
    }
  }

  false
}

test "heads that were one cell closer couldn't tell two words apart" {
  expect is_ambiguous(7, each(2..=4), starts: [0], extras: [1])
}

// With a limit of `data_bits` or more, closer heads could do. The owner chose to keep the rule.
test "nor could they with any limit below the data size, once a slip is waiting" {
  data_bits = each(3..=10)
  expect is_ambiguous(data_bits, each(2..data_bits), starts: [-1, 0, 1], extras: [-1, 1])
}

test "there has to be a reading for each head" {
  expect tightest(8, 4, 3)
    .mend(List.filled(each(0, 2, 4), Cells {})) fails :wrong_number_of_readings
}

fn outcome(layout: Layout, readings: [Cells]) -> Mended? {
  layout.mend(readings) catch :beyond_repair { none }
}

test "of all that two heads could report, just what one slip explains is accepted" {
  (data_bits, max_run, spacing) = each((2, 2, 2), (3, 2, 3), (3, 3, 3), (2, 4, 9))
  layout = Layout.new(data_bits, max_run, 2, spacing)
  var expected = Map<List<Cells>, Mended>()
  for data in 0..=layout.max_data() {
    for (readings, mended) in single_slips(layout, data) { expected[readings] = mended }
  }

  // The rows have one cell more than a reading should.
  rows = List.filled_by(2 << layout.reading_size(), low => Cells { low: u64(low) })
  for leading in rows {
    for trailing in rows {
      readings: List<Cells> = [leading, trailing]
      expect outcome(layout, readings) == expected.get(readings)
    }
  }
}

test "a middle head is believed only if it saw the same slip" {
  layout = tightest(3, each(2..=4), 3)
  var expected = Map<List<Cells>, Mended>()
  for data in 0..=layout.max_data() {
    for (readings, mended) in single_slips(layout, data) { expected[readings] = mended }
  }

  for genuine, _ in expected {
    for low in 0..1 << layout.reading_size() {
      readings: List<Cells> = [genuine[0], Cells { low: u64(low) }, genuine[2]]
      expect outcome(layout, readings) == expected.get(readings)
    }
  }
}

test "a misread cell in a long word is refused, unless a slip explains it" (
  max_run: Limit,
  heads: HeadCount,
  data: u64,
  choices: [u16; 2],
) {
  layout = tightest(64, max_run, heads)
  cases = single_slips(layout, data)
  (genuine, _) = cases[Int(choices[0]) % cases.size]
  head = Int(choices[1]) % heads
  for place in 0..128 {
    var readings = copy genuine
    readings[head] = readings[head].bit_xor(Cells { low: 1 }.shl(place))
    if outcome(layout, readings) is some(mended) {
      expect single_slips(layout, mended.data).has((readings, mended))
    }
  }
}

// The heads are as close together as they can be with this one off.
fn tightest_without(head: Int, data_bits: Int, max_run: Int, heads: Int) -> Layout {
  gaps = if 0 < head < heads - 1 { heads - 1 } else { heads - 2 }
  var layout = Layout.new(data_bits, max_run, heads, max_run.ceil_div(gaps))
  layout.switch_off_head(head)
  layout
}

fn with_reading(take readings: List<Cells>, head: Int, reading: Cells) -> List<Cells> {
  readings[head] = reading
  readings
}

test "every slip in every short word is mended with a head off" {
  heads = each(3, 4)
  head = each(0..heads)
  layout = tightest_without(head, each(1, 2, 6), each(2..=5), heads)
  for data in 0..=layout.max_data() {
    for (readings, mended) in single_slips(layout, data) {
      for reported in [readings[head], Cells {}, Cells {}.bit_not()] {
        expect layout.mend(with_reading(readings, head, reported)) == mended
      }
    }
  }
}

test "every slip in a word of 64 bits is mended, whatever a head that's off reports" (
  max_run: Limit,
  heads: ManyHeads,
  choice: u8,
  data: u64,
  reported: Cells,
) {
  head = Int(choice) % heads
  layout = tightest_without(head, 64, max_run, heads)
  for (readings, mended) in single_slips(layout, data) {
    expect layout.mend(with_reading(readings, head, reported)) == mended
  }
}

test "the heads that are on are believed only if they saw the same slip" {
  head = each(0..4)
  layout = tightest_without(head, 3, each(2, 4), 4)
  var expected = Map<List<Cells>, Mended>()
  for data in 0..=layout.max_data() {
    for (readings, mended) in single_slips(layout, data) {
      expected[with_reading(readings, head, Cells {})] = mended
    }
  }

  misreading = (head + each(1..4)) % 4
  for genuine, _ in expected {
    for low in 0..1 << layout.reading_size() {
      readings = with_reading(genuine, misreading, Cells { low: u64(low) })
      expect outcome(layout, readings) == expected.get(readings)
    }
  }
}

test "a stuck head spoils a read until it's switched off" {
  var layout = Layout.new(64, 6, 3, 6), track = Track.new(layout, 10)
  track.write(7, 12648430)
  track.write(8, 48879)
  head = each(0..3)
  reported = each(Cells {}, model.row("1".repeat(70)), track.sense(8)[head])
  readings = with_reading(track.sense(7, [:skip(30)]), head, reported)
  expect layout.mend(readings) fails :beyond_repair
  expect layout.mend(readings[..2]) fails :wrong_number_of_readings

  layout.switch_off_head(head)
  expect layout.mend(readings) == Mended { data: 12648430, correction: -1 }
  expect layout.mend(readings[..2]) fails :wrong_number_of_readings
}

test "a misread cell in a pass that slips fools two heads, and a third gets it refused" {
  heads = each(2, 3)
  var track = Track.new(Layout.new(64, 6, heads, 6), 10)
  track.write(7, 12648430)
  var readings = track.sense(7, [:skip(30)])
  readings[1] = readings[1].bit_xor(Cells { low: 1 << 29 })
  expect outcome(track.layout, readings)?.data == if heads == 2 { u64(338965535) } else { none }
}

test "with three heads, a misread cell can still get a wrong correction" {
  var track = Track.new(Layout.new(64, 6, 3, 6), 10)
  track.write(7, 12648430)

  // The last head reads the end mark twice, as it would after a repeat.
  var readings = track.sense(7)
  readings[2] = readings[2].bit_xor(Cells { low: 1 }.shl(68))
  expect track.layout.mend(readings) == Mended { data: 12648430, correction: 1 }
}
