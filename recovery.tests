// Recovering reads, and the lost tracks that they home.

import ./drawn { DrawnPasses, DrawnSlip, ManyHeads, Near, Spacing, Word, faults_for, slips_for }
import ./model
import ./run_code { DataBits }
import ./samples { sample_track, track_of }
import ./sliptrack { Cells, HomingFailed, Layout, Mended, Recovered, Slip, StillLost, Track }
import ./tape { Outcome, Tape }

// A refused read, or a lost track.

test "a recovering read with one slip is a plain read" {
  var track = sample_track()
  expect track.read_recovering(7, 100, each(0, 3), [[:skip(30)]])
    == Recovered { data: 12648430, correction: -1, passes: 1, homings: 0 }
}

test "a recovering read with two slips homes once, and reads again" {
  var track = sample_track()
  (first, second, correction) = each(
    (Slip.skip(20), Slip.skip(40), -2),
    (Slip.repeat(20), Slip.repeat(40), 2),
    (Slip.skip(20), Slip.repeat(40), 0),
  )

  recovered = track.read_recovering(7, 100, 3, [[first, second]])
  expect (recovered.data, recovered.correction, recovered.homings) == (12648430, correction, 1)
  expect track.offset == 0 and not track.is_lost
}

test "a lost track is homed before a recovering read, even if it's back in line" {
  var track = sample_track()
  expect track.read(7, [:skip(20), :skip(40)]) fails :beyond_repair
  expect track.is_lost and track.offset == 2
  expect track.read_recovering(7, 100, 0) fails StillLost { correction: 0, passes: 0 }
  expect track.offset == 2
  expect track.read(7) == Mended { data: 12648430, correction: -2 }
  expect track.is_lost
  track.write(7, 5)
  expect track.is_lost

  recovered = track.read_recovering(7, 100, 3)
  expect (recovered.data, recovered.correction, recovered.homings) == (5, 0, 1)
  expect not track.is_lost
}

test "a recovering read needs a reach that's long enough" {
  var track = sample_track()
  track.shift(1_000_000)
  expect track.home(100) fails HomingFailed { .. }
  expect track.read_recovering(7, 100, 3) fails StillLost { correction: 0, .. }
  expect track.offset == 1_000_000 and track.is_lost

  recovered = track.read_recovering(7, 1_000_000, 3)
  expect (recovered.data, recovered.correction, recovered.homings) == (12648430, -1_000_000, 1)
}

test "a recovering read counts a failed homing, and its next may succeed" {
  // With a reach of 0, homing fails in one pass from two cells ahead. The repeats bring it in line.
  var track = sample_track()
  slips: List<List<Slip>> = [[:skip(20), :skip(40)], [:repeat(74), :repeat(75)]]
  var with_one = copy track
  expect with_one.read_recovering(7, 0, 1, slips) fails StillLost { correction: 0, passes: 2 }
  expect track.read_recovering(7, 0, 2, slips)
    == Recovered { data: 12648430, correction: 0, passes: 5, homings: 2 }
}

test "a recovering read keeps a homing's correction, though the read after it is refused" {
  var track = sample_track()
  slips: List<List<Slip>> = [[:skip(20), :skip(40)], [], [], [:repeat(20), :repeat(40)]]
  expect track.read_recovering(7, 2, 1, slips) fails StillLost { correction: -2, passes: 4 }
  expect track.offset == -2 and track.is_lost
}

test "a failed recovering read says why" {
  expect "{StillLost { correction: 0, passes: 0 }}" == "the track is lost, and no homing is left"
}

test "a lost track within reach gives what was stored, with one slip in each pass" (
  data_bits: DataBits,
  spacing: Spacing,
  numbers: [u64; 3],
  index: Word,
  start: i8,
  one_each: List<DrawnSlip>,
) {
  data = numbers.map(number => model.fit(number, data_bits))
  var track = track_of(Layout.new(data_bits, spacing, 2, spacing), data, 1000)
  expect track.read(0) fails :beyond_repair
  track.shift(Int(start) - 1000)

  slips = one_each.map(slip => slips_for(track.layout, [slip]))
  recovered = track.read_recovering(index, Int(start).abs(), 1, slips)
  expect recovered.data == data[index]
  expect track.offset.abs() <= 1 and not track.is_lost
}

// A correction of two cells.

test "two skips that fool a plain read don't fool a recovering one" {
  (data, first, second, wrong) =
    each((u64(76), 61, 61, u64(299)), (u64(6851479597311344680), 16, 17, u64(6851479597311345457)))

  var track = sample_track(word_7: data, word_8: 0)
  slips: List<Slip> = [:skip(first), :skip(second)]
  expect track.read(7, slips) == Mended { data: wrong, correction: -2 }
  expect track.read_recovering(7, 100, 0, [slips])
    == Recovered { data, correction: -2, passes: 2, homings: 0 }
  expect track.offset == 0 and not track.is_lost
}

test "a recovering read that corrects two cells reads again, with the next pass's slips" {
  var track = sample_track(word_8: 0)
  _ = track.read(7, [:skip(75)])
  expect track.offset == 1
  expect track.read_recovering(7, 100, 0, [[:skip(30)], [:repeat(30)]])
    == Recovered { data: 12648430, correction: -1, passes: 2, homings: 0 }

  _ = track.read(7, [:repeat(75)])
  expect track.offset == -1
  expect track.read_recovering(7, 100, 0, [[:repeat(30)]])
    == Recovered { data: 12648430, correction: 2, passes: 2, homings: 0 }

  expect track.read_recovering(7, 100, 0, [[:skip(30)]])
    == Recovered { data: 12648430, correction: -1, passes: 1, homings: 0 }
}

test "a recovering read applies a second correction of two cells, and the track is then lost" {
  var track = sample_track(word_7: 76, word_8: 0)
  slips: List<List<Slip>> = List.filled(2, [:skip(61), :skip(61)])
  expect track.read_recovering(7, 100, 0, slips) fails StillLost { correction: -4, passes: 2 }
  expect track.offset == 0 and track.is_lost
}

test "a recovering read homes if its second read corrects two cells too, or is refused" {
  var track = sample_track(word_7: 76, word_8: 0)
  (first, second) = each((61, 61), (20, 40))
  expect track.read_recovering(7, 100, 1, [[:skip(61), :skip(61)], [:skip(first), :skip(second)]])
    == Recovered { data: 76, correction: -4, passes: 6, homings: 1 }
  expect track.offset == 0 and not track.is_lost
}

test "after a discarded read and a refusal, a recovering read needs the reach for the refused slips" {
  var track = sample_track(word_7: 76, word_8: 0), other = copy track
  slips: List<List<Slip>> = [[:skip(61), :skip(61)], [:skip(20), :skip(40)]]
  expect track.read_recovering(7, 0, 1, slips) fails StillLost { correction: -2, passes: 3 }
  expect track.offset == 2 and track.is_lost

  expect other.read_recovering(7, 2, 1, slips)
    == Recovered { data: 76, correction: -4, passes: 5, homings: 1 }
}

test "a slip may wait in either of a recovering read's two reads" {
  var track = sample_track(word_8: 0)
  expect track.read_recovering(7, 100, 0, [[:skip(75)]])
    == Recovered { data: 12648430, correction: 0, passes: 1, homings: 0 }
  expect track.offset == 1

  expect track.read_recovering(7, 100, 0, [[:skip(30)], [:repeat(75)]])
    == Recovered { data: 12648430, correction: -2, passes: 2, homings: 0 }
  expect track.offset == -1 and not track.is_lost
}

test "with the last head off, two late skips get past a plain read, and a recovering one corrects them" {
  var track = sample_track(word_8: 0, heads: 3), all_on = copy track
  slips: List<Slip> = [:skip(76), :skip(77)]
  expect all_on.read(7, slips) fails :beyond_repair

  track.switch_off_head(2)
  expect track.read(7, slips) == Mended { data: 12648430, correction: 0 }
  expect track.offset == 2 and not track.is_lost
  expect track.read_recovering(7, 100, 0)
    == Recovered { data: 12648430, correction: -2, passes: 2, homings: 0 }
  expect track.offset == 0
}

test "after a homing, a recovering read may again discard one read" {
  var track = sample_track(word_7: 76, word_8: 0)
  twice: List<Slip> = [:skip(61), :skip(61)]

  // The homing takes three passes.
  expect track.read_recovering(7, 100, 1, [twice, twice, [], [], [], twice])
    == Recovered { data: 76, correction: -6, passes: 7, homings: 1 }
}

// Tries every two slips in the first pass of a recovering read that begins in line.
fn expect_no_pair_fools(layout: Layout, data: u64) {
  var track = track_of(layout, [data; 3]), slips = List<Slip>()
  for shift in 0..layout.shifts_per_read() { slips.extend([:skip(shift), :repeat(shift)]) }
  for at, first in slips {
    for second in slips[at..] {
      track.shift(-track.offset)
      expect track.read_recovering(1, 2, 1, [[first, second]]).data == data
    }
  }
}

test "from in line, no two slips in one pass make a recovering read of a short word wrong" {
  (data_bits, max_run, heads, spacing) = each((4, 2, 2, 2), (6, 3, 3, 2), (8, 6, 2, 6))
  layout = Layout.new(data_bits, max_run, heads, spacing)
  for data in 0..=layout.max_data() { expect_no_pair_fools(layout, data) }
}

test "from in line, no two slips in one pass make a recovering read of a 64-bit word wrong" (
  number: u64,
  width: DataBits,
) {
  expect_no_pair_fools(Layout.new(64, 6, 2, 6), model.fit(number, width))
}

test "a slip that waited and one in each pass cost a recovering read no homing" (
  data_bits: DataBits,
  spacing: Spacing,
  numbers: [u64; 3],
  reads: List<(Word, [DrawnSlip; 2])>,
) {
  data = numbers.map(number => model.fit(number, data_bits))
  var track = track_of(Layout.new(data_bits, spacing, 2, spacing), data)
  for (index, one_each) in reads {
    slips = one_each.map(slip => slips_for(track.layout, [slip]))
    expect track.read_recovering(index, 0, 0, slips).data == data[index]
    expect track.offset.abs() <= 1
  }
}

// Against a separate tape.

type Homings = Int where 0 <= it <= 3
type Reads = List<(Word, Homings, DrawnPasses)> where it.size <= 4

fn expect_same_recoveries(
  edit track: Track,
  edit tape: Tape,
  layout: Layout,
  reach: Int,
  reads: Reads,
) {
  for (index, max_homings, passes) in reads {
    faults = passes.map(pass => faults_for(layout, pass))
    slips = passes.map(pass => slips_for(layout, pass))
    expected = tape.read_recovering(layout, index, reach, max_homings, faults)
    outcome = {
      got = track.read_recovering(index, reach, max_homings, slips)
      Outcome {
        data: got.data,
        correction: got.correction,
        passes: got.passes,
        homings: got.homings,
      }
    } catch lost {
      Outcome { correction: lost.correction, passes: lost.passes, homings: max_homings }
    }

    expect outcome == expected
    expect (track.offset, track.is_lost) == (tape.offset, tape.is_lost)
  }
}

test "with any slips, recovering reads do just what they do on a separate tape" (
  data_bits: DataBits,
  spacing: Spacing,
  numbers: [u64; 3],
  start: i8,
  reach: u8,
  reads: Reads,
) {
  layout = Layout.new(data_bits, spacing, 2, spacing)
  data = numbers.map(number => model.fit(number, data_bits))
  var tape = Tape.new(layout, data, start), track = track_of(layout, data, start)
  expect_same_recoveries(edit track, edit tape, layout, reach, reads)
}

test "with any slips, a track with a head off acts like a separate tape on which it's stuck" (
  data_bits: DataBits,
  heads: ManyHeads,
  spacing: Spacing,
  choice: u8,
  reported: Cells,
  numbers: [u64; 3],
  start: Near,
  reach: u8,
  reads: Reads,
) {
  var layout = Layout.new(data_bits, spacing, heads, spacing)
  data = numbers.map(number => model.fit(number, data_bits))
  var tape = Tape.new(layout, data, start), track = track_of(layout, data, start)

  head = Int(choice) % heads
  tape.stuck = (head, reported)
  layout.switch_off_head(head)
  track.switch_off_head(head)
  expect_same_recoveries(edit track, edit tape, layout, reach, reads)
}

// What can still go wrong.

test "three slips, or two after one that waited, can still fool a recovering read" {
  var track = sample_track(word_7: 222, word_8: 0)
  expect track.read_recovering(7, 100, 3, [[:repeat(6), :skip(9), :repeat(11)]])
    == Recovered { data: 223, correction: 1, passes: 1, homings: 0 }

  track.write(7, 6)
  _ = track.read(7, [:skip(75)])
  expect track.read_recovering(7, 100, 3, [[:skip(0), :repeat(10)]])
    == Recovered { data: 1, correction: -1, passes: 1, homings: 0 }
}

test "two slips in a pass of a homing can make a recovering read wrong, with the track not lost" {
  var track = track_of(Layout.new(8, 6, 2, 6), [15, 66], 17)
  expect track.read(0) fails :beyond_repair
  expect track.read_recovering(0, 20, 3, [[], [:skip(6), :skip(11)]]).data == 47
  expect track.offset.abs() == 6 and not track.is_lost
}

test "a recovering read can't tell that a track is a whole word out" {
  var track = sample_track()
  track.shift(70)
  expect track.read_recovering(7, 100, 3)
    == Recovered { data: 48879, correction: 0, passes: 1, homings: 0 }
}

test "after a skip that waited and a refusal, a read with no slip is wrong until the track is homed" {
  var track = sample_track(word_7: 22, word_8: 1)
  expect track.read(7, [:skip(75)]).data == 22
  expect track.read(7, [:skip(20), :skip(40)]) fails :beyond_repair

  var unhomed = copy track
  expect unhomed.read(7).data == 12638327719163013382

  recovered = track.read_recovering(7, 100, 1)
  expect (recovered.data, recovered.correction, recovered.homings) == (22, -3, 1)
}
