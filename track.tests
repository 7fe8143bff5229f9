import ./model
import ./run_code { DataBits }

type Heads = Int where 2 <= it <= 5
type Spacing = Int where 2 <= it <= 12
type Faults = List<(Bool, u16)> where it.size <= 4

test "each head sees the same slip at a different place" {
  var track = Track.new(Layout.new(3, 2, 2, 2), 1)
  track.write(0, 4)
  expect track.sense(0) == [model.row("0110010"), model.row("0110010")]

  // Head 0 misses cell 5, and head 1 misses cell 3.
  expect track.sense(0, [:skip(5)]) == [model.row("0110000"), model.row("0110100")]
  expect track.offset == 1

  // Head 0 reads cell 3 twice, and head 1 reads cell 1 twice.
  track.shift(-1)
  expect track.sense(0, [:repeat(4)]) == [model.row("0110001"), model.row("0111001")]
  expect track.offset == -1
}

test "the heads see what they would on a tape that moves a cell at a time" (
  data_bits: DataBits,
  heads: Heads,
  spacing: Spacing,
  numbers: [u64; 3],
  offset: i8,
  drawn: Faults,
) {
  layout = Layout.new(data_bits, spacing, heads, spacing)
  words = numbers.map(number => layout.encode(model.fit(number, data_bits)))
  tape = model.tape(words, layout.word_size())
  size = layout.word_size() + 2

  var slips = List<Slip>(), faults = List<model.Fault>()
  for (is_skip, number) in drawn {
    shift = Int(number) % layout.shifts_per_read()
    slips.push(if is_skip { :skip(shift) } else { :repeat(shift) })
    faults.push(model.Fault { shift, extra: if is_skip { 1 } else { -1 } })
  }

  var track = Track.new(layout, 3)
  for index, number in numbers { track.write(index, model.fit(number, data_bits)) }
  track.shift(offset)
  var ahead = Int(offset)
  for index in 0..3 {
    expected = model.sweep(tape, index * size + ahead, size, heads, spacing, faults)
    expect track.sense(index, slips) == expected
    ahead += faults.sum(fault => fault.extra)
    expect track.offset == ahead
  }
}

test "a write that's refused leaves the word as it was" {
  var track = Track.new(Layout.new(8, 3, 2, 3), 1)
  track.write(0, 77)
  before = track.sense(0)
  expect track.write(0, 256) fails TooWide { .. }
  expect track.sense(0) == before
}

type Word = Int where 0 <= it < 3
type Step = write(Word, u64) | read(Word) | read_with_skip(Word, u16) | read_with_repeat(Word, u16)

test "a track that slips once in a read acts like a plain list" (
  data_bits: DataBits,
  spacing: Spacing,
  steps: List<Step>,
) {
  var track = Track.new(Layout.new(data_bits, 2 * spacing, 3, spacing), 3)
  var stored = [u64(0); 3]
  shifts = track.layout.shifts_per_read()
  for step in steps {
    match step {
      :write(index, number) => {
        stored[index] = model.fit(number, data_bits)
        track.write(index, stored[index])
      }
      :read(index) => expect track.read(index) == Mended { data: stored[index], correction: 0 }
      :read_with_skip(index, number) => {
        // The next test has the last shift.
        slip = Slip.skip(Int(number) % (shifts - 1))
        expect track.read(index, [slip]) == Mended { data: stored[index], correction: -1 }
      }
      :read_with_repeat(index, number) => {
        slip = Slip.repeat(Int(number) % shifts)
        expect track.read(index, [slip]) == Mended { data: stored[index], correction: 1 }
      }
    }

    expect track.offset == 0
  }
}

test "a skip after the whole word has passed is corrected by the next read" (a: u64, b: u64) {
  var track = Track.new(Layout.new(64, 6, 2, 6), 2)
  track.write(0, a)
  track.write(1, b)
  last_shift = track.layout.shifts_per_read() - 1
  expect track.read(0, [:skip(last_shift)]) == Mended { data: a, correction: 0 }
  expect track.read(1) == Mended { data: b, correction: -1 }
  expect track.offset == 0
}

test "two slips the same way are refused, and leave the track where they put it" (data: u64) {
  var track = Track.new(Layout.new(64, 6, 2, 6), 1)
  track.write(0, data)
  expect track.read(0, [:skip(20), :skip(40)]) fails :beyond_repair
  expect track.offset == 2

  track.shift(-2)
  expect track.read(0) == Mended { data, correction: 0 }
}

fn track_with_two_words() -> Track {
  var track = Track.new(Layout.new(64, 6, 2, 6), 100)
  track.write(7, 12648430)
  track.write(8, 48879)
  track
}

// Makes these reads, and returns their data and the sum of their corrections.
fn read_all(edit track: Track, reads: [(Int, List<Slip>)]) -> (List<u64>, Int) {
  var data = List<u64>(), corrections = 0
  for (index, slips) in reads {
    mended = track.read(index, slips)
    data.push(mended.data)
    corrections += mended.correction
  }

  (data, corrections)
}

test "a skip in the last shift doesn't cost the next read its repair" {
  var track = track_with_two_words()
  last = track.layout.shifts_per_read() - 1
  (slip, total) = each((Slip.skip(30), -2), (Slip.repeat(30), 0))
  (data, corrections) = read_all(edit track, [(7, [:skip(last)]), (8, [slip]), (8, [])])
  expect data == [12648430, 48879, 48879]
  expect corrections == total
  expect track.offset == 0
}

test "a repeat in the last shift, on a track that's ahead, doesn't cost the next read its repair" {
  var track = track_with_two_words()
  last = track.layout.shifts_per_read() - 1
  (data, corrections) =
    read_all(edit track, [(7, [:skip(last)]), (8, [:repeat(last)]), (7, [:repeat(30)]), (7, [])])

  expect data == [12648430, 48879, 12648430, 12648430]
  expect corrections == 1
}

test "a skip in the last shift and one in the next read's first are both corrected" {
  var track = track_with_two_words()
  last = track.layout.shifts_per_read() - 1
  (data, corrections) = read_all(edit track, [(7, [:skip(last)]), (8, [:skip(0)]), (99, [])])
  expect data == [12648430, 48879, 0]
  expect corrections == -2
}

test "a slip inside a word is corrected at once" {
  var track = track_with_two_words()
  expect track.read(7, [:skip(30)]) == Mended { data: 12648430, correction: -1 }
  expect track.read(7, [:repeat(30)]) == Mended { data: 12648430, correction: 1 }
  expect track.read(7) == Mended { data: 12648430, correction: 0 }
}
