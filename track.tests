// Sensing, writing and plain reads.

import ./drawn { DrawnPass, DrawnSlip, HeadCount, Near, Spacing, Word, faults_for, slips_for }
import ./model
import ./run_code { DataBits }
import ./samples { sample_track, track_of }

// Sensing.

test "each head sees the same slip at a different place" {
  var track = Track.new(Layout.new(3, 2, 2, 2), 1)
  track.write(0, 4)
  expect track.sense(0) == [model.row("0101100100"), model.row("0101100100")]

  // Head 0 misses cell 5, and head 1 misses cell 3.
  expect track.sense(0, [:skip(5)]) == [model.row("0101101000"), model.row("0101001000")]
  expect track.offset == 1

  // Head 0 reads cell 3 twice, and head 1 reads cell 1 twice.
  track.shift(-1)
  expect track.sense(0, [:repeat(4)]) == [model.row("0101110010"), model.row("0110110010")]
  expect track.offset == -1
}

test "the heads see what they would on a tape that moves a cell at a time" (
  data_bits: DataBits,
  heads: HeadCount,
  spacing: Spacing,
  numbers: [u64; 3],
  offset: i8,
  pass: DrawnPass,
) {
  layout = Layout.new(data_bits, spacing, heads, spacing)
  data = numbers.map(number => model.fit(number, data_bits))
  tape = model.tape(data.map(number => layout.encode(number)), layout.word_size())
  size = layout.word_size() + 3
  (slips, faults) = (slips_for(layout, pass), faults_for(layout, pass))

  var track = track_of(layout, data, offset)
  var ahead = Int(offset)
  for index in 0..3 {
    expected = model.sweep(tape, index * size + ahead, size, heads, spacing, faults)
    expect track.sense(index, slips) == expected
    ahead += faults.sum(fault => fault.extra)
    expect track.offset == ahead
  }
}

// Writing.

test "a write that's refused leaves the word as it was" {
  var track = Track.new(Layout.new(8, 3, 2, 3), 1)
  track.write(0, 77)
  before = track.sense(0)
  expect track.write(0, 256) fails TooWide { .. }
  expect track.sense(0) == before
}

test "a write lands in the word that it names, and leaves the track where it was" {
  var track = Track.new(Layout.new(8, 3, 2, 3), 3)
  offset = each(-1, 1, track.layout.reading_size(), -1000)
  track.shift(offset)
  track.write(1, 77)
  expect track.offset == offset
  expect track.write(1, 256) fails TooWide { .. }
  expect track.offset == offset

  track.shift(-offset)
  for index, data in [0, 77, 0] {
    expect track.read(index) == Mended { data: u64(data), correction: 0 }
  }
}

test "a slip that's waiting is still corrected after a write" {
  var track = Track.new(Layout.new(8, 3, 2, 3), 2)
  last = track.layout.shifts_per_read() - 1
  (slip, correction) = each((Slip.skip(last), -1), (Slip.repeat(last), 1))
  expect track.read(0, [slip]).correction == 0
  track.write(1, 77)
  expect track.read(1) == Mended { data: 77, correction }
  expect track.offset == 0
}

// Reads with one slip or none.

test "a slip inside a word is corrected at once" {
  var track = sample_track()
  expect track.read(7, [:skip(30)]) == Mended { data: 12648430, correction: -1 }
  expect track.read(7, [:repeat(30)]) == Mended { data: 12648430, correction: 1 }
  expect track.read(7) == Mended { data: 12648430, correction: 0 }
}

type Use = write(Word, u64) | read(Word) | read_with_slip(Word, DrawnSlip)

test "a track that slips once in a read acts like a plain list" (
  data_bits: DataBits,
  spacing: Spacing,
  uses: List<Use>,
) {
  var track = Track.new(Layout.new(data_bits, 2 * spacing, 3, spacing), 3)
  var stored = [u64(0); 3]
  shifts = track.layout.shifts_per_read()
  for use in uses {
    match use {
      :write(index, number) => {
        stored[index] = model.fit(number, data_bits)
        track.write(index, stored[index])
      }
      :read(index) => expect track.read(index) == Mended { data: stored[index], correction: 0 }
      :read_with_slip(index, drawn_slip) => {
        // A later slip may wait for the next read.
        (slip, correction) = if drawn_slip.is_skip {
          (drawn_slip.slip(shifts - 2), -1)
        } else {
          (drawn_slip.slip(shifts - 1), 1)
        }

        expect track.read(index, [slip]) == Mended { data: stored[index], correction }
      }
    }

    expect track.offset == 0
  }
}

// What every read with one slip or none has to do, whatever reads came before it.
fn expect_good_read(edit track: Track, index: Int, slips: [Slip], stored: u64) {
  expect track.read(index, slips).data == stored
  expect track.offset.abs() <= slips.size
}

test "any number of reads that slip once each, in any shift, give what was stored" (
  data_bits: DataBits,
  max_run: Spacing,
  heads: HeadCount,
  uses: List<Use>,
) {
  layout = Layout.new(data_bits, max_run, heads, max_run.ceil_div(heads - 1))
  var track = Track.new(layout, 3), stored = [u64(0); 3]
  for use in uses {
    match use {
      :write(index, number) => {
        offset = track.offset
        stored[index] = model.fit(number, data_bits)
        track.write(index, stored[index])
        expect track.offset == offset
      }
      :read(index) => expect_good_read(edit track, index, [], stored[index])
      :read_with_slip(index, slip) => {
        expect_good_read(edit track, index, slips_for(layout, [slip]), stored[index])
      }
    }
  }
}

// Tries every choice of one slip or none for each of `count` reads, and then a read with no slip.
// A read changes nothing but the offset, so choices that lead to the same offset go on as one.
fn expect_good_reads(edit track: Track, index: Int, stored: u64, count: Int) {
  var choices: List<List<Slip>> = [[]]
  for shift in 0..track.layout.shifts_per_read() {
    choices.push([:skip(shift)])
    choices.push([:repeat(shift)])
  }

  var offsets = Set.of([track.offset])
  for round in 0..=count {
    for offset in replace(edit offsets, Set<Int>()) {
      for slips in if round < count { choices[..] } else { choices[..1] } {
        track.shift(offset - track.offset)
        expect_good_read(edit track, index, slips, stored)
        offsets.add(track.offset)
      }
    }
  }
}

test "every three slips in a row are mended, in any short word between any others" {
  (data_bits, max_run) = each((3, 2), (1, 2), (1, 3), (4, 3), (4, 4), (5, 6))
  var track = Track.new(Layout.new(data_bits, max_run, 2, max_run), 3)
  index = each(0..3)
  for others in 0..=track.layout.max_data() {
    for other in 0..3 { track.write(other, others) }
    for stored in 0..=track.layout.max_data() {
      track.write(index, stored)
      expect_good_reads(edit track, index, stored, 3)
    }
  }
}

test "a track mends its reads with any one of three heads off" {
  var track = sample_track(heads: 3)
  expect track.layout.off_head is none
  head = each(0..3)
  track.switch_off_head(head)
  expect track.layout.off_head == head and track.layout.shifts_per_read() == 82
  expect track.read(7) == Mended { data: 12648430, correction: 0 }
  expect track.read(7, [:skip(30)]) == Mended { data: 12648430, correction: -1 }
  expect track.read(7, [:repeat(30)]) == Mended { data: 12648430, correction: 1 }
}

test "every three slips in a row are mended with a head off, even if a slip was waiting" {
  (data_bits, max_run, heads, spacing) = each((3, 2, 3, 2), (1, 3, 3, 12), (3, 4, 4, 2))
  var track = Track.new(Layout.new(data_bits, max_run, heads, spacing), 3)
  track.shift(each(-1..=1))
  track.switch_off_head(each(0..heads))
  index = each(0..3)
  for stored in 0..=track.layout.max_data() {
    track.write(index, stored)
    expect_good_reads(edit track, index, stored, 3)
  }
}

// Slips that wait.

test "a slip after the whole word has passed is corrected by the next read" (a: u64, b: u64) {
  var track = Track.new(Layout.new(64, 6, 2, 6), 2)
  track.write(0, a)
  track.write(1, b)
  last_shift = track.layout.shifts_per_read() - 1
  (slip, correction) =
    each((Slip.skip(last_shift - 1), -1), (Slip.skip(last_shift), -1), (Slip.repeat(last_shift), 1))

  expect track.read(0, [slip]) == Mended { data: a, correction: 0 }
  expect track.read(1) == Mended { data: b, correction }
  expect track.offset == 0
}

test "the last shifts can slip even if the heads are as far apart as they may be" {
  var track = Track.new(Layout.new(64, 6, 2, 1 << 56), 1)
  track.write(0, 77)
  last = track.layout.shifts_per_read() - 1
  expect track.read(0, [:skip(last - 30)]) == Mended { data: 77, correction: -1 }
  expect track.read(0, [:repeat(last)]) == Mended { data: 77, correction: 0 }
  expect track.read(0) == Mended { data: 77, correction: 1 }
}

// Makes these reads, and returns their data and the sum of their corrections.
fn read_all(edit track: Track, reads: [(Int, List<Slip>)]) -> (List<u64>, Int) {
  var data = List<u64>(), corrections = 0
  for (index, slips) in reads {
    mended = track.read(index, slips)
    data.push(mended.data)
    corrections += mended.correction
  }

  (data, corrections)
}

test "a skip in the last shift doesn't cost the next read its repair" {
  var track = sample_track()
  last = track.layout.shifts_per_read() - 1
  (slip, total) = each((Slip.skip(30), -2), (Slip.repeat(30), 0))
  (data, corrections) = read_all(edit track, [(7, [:skip(last)]), (8, [slip]), (8, [])])
  expect data == [12648430, 48879, 48879]
  expect corrections == total
  expect track.offset == 0
}

test "a repeat in the last shift, on a track that's ahead, doesn't cost the next read its repair" {
  var track = sample_track()
  last = track.layout.shifts_per_read() - 1
  (data, corrections) =
    read_all(edit track, [(7, [:skip(last)]), (8, [:repeat(last)]), (7, [:repeat(30)]), (7, [])])

  expect data == [12648430, 48879, 12648430, 12648430]
  expect corrections == 1
}

test "a skip in the last shift and one in the next read's first are both corrected" {
  var track = sample_track(size: 100)
  last = track.layout.shifts_per_read() - 1
  (data, corrections) = read_all(edit track, [(7, [:skip(last)]), (8, [:skip(0)]), (99, [])])
  expect data == [12648430, 48879, 0]
  expect corrections == -2
}

test "with the last head off, a slip waits once the others have read the word" {
  var track = sample_track(heads: 3)
  track.switch_off_head(2)
  expect track.read(7, [:skip(73)]) == Mended { data: 12648430, correction: -1 }
  expect track.read(7, [:skip(each(74, 81))]) == Mended { data: 12648430, correction: 0 }
  expect track.offset == 1
  expect track.read(7) == Mended { data: 12648430, correction: -1 }
}

test "with the first or middle head off, a skip that only the last head sees doesn't wait" {
  var track = sample_track(heads: 3)
  track.switch_off_head(each(0, 1))
  expect track.read(7, [:skip(74)]) == Mended { data: 12648430, correction: -1 }
}

// Refused reads.

test "with any slips, a read gives just what the heads' readings are mended to" (
  data_bits: DataBits,
  spacing: Spacing,
  number: u64,
  offset: Near,
  pass: DrawnPass,
) {
  layout = Layout.new(data_bits, spacing, 2, spacing)
  data = model.fit(number, data_bits)
  tape = model.tape([layout.encode(data), layout.encode(0)], layout.word_size())
  (slips, faults) = (slips_for(layout, pass), faults_for(layout, pass))
  readings = model.sweep(tape, offset, layout.word_size() + 3, 2, spacing, faults)
  expected: Mended? = layout.mend(readings) catch :beyond_repair { none }

  var track = track_of(layout, [data, 0], offset)
  mended: Mended? = track.read(0, slips) catch :beyond_repair { none }
  expect mended == expected
  expect track.offset == offset + faults.sum(fault => fault.extra) + (expected?.correction else 0)
}

test "two slips the same way are refused, and leave the track where they put it" (data: u64) {
  var track = Track.new(Layout.new(64, 6, 2, 6), 1)
  track.write(0, data)
  expect track.read(0, [:skip(20), :skip(40)]) fails :beyond_repair
  expect track.offset == 2

  track.shift(-2)
  expect track.read(0) == Mended { data, correction: 0 }
}

test "a refused read makes the track lost, and a mended one doesn't" {
  var track = sample_track()
  expect not track.is_lost
  expect track.read(7, [:skip(30)]) succeeds
  expect not track.is_lost
  expect track.read(7, [:skip(20), :skip(40)]) fails :beyond_repair
  expect track.is_lost
}

test "writing, sensing, moving and good reads leave a track as lost as it was" {
  var track = sample_track()
  was_lost = each(false, true)
  if was_lost {
    expect track.read(7, [:skip(20), :skip(40)]) fails :beyond_repair
  }

  expect track.read(7) == Mended { data: 12648430, correction: if was_lost { -2 } else { 0 } }
  track.write(7, 5)
  _ = track.sense(7, [:skip(20), :skip(40)])
  track.shift(-2)
  expect track.is_lost == was_lost
}
