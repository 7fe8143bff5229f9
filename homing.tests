// Homing a simulator of one's own, and homing a Track.

import sim
import tasks
import ./drawn { DrawnPasses, DrawnSlip, HeadCount, ManyHeads, Spacing, faults_for, slips_for }
import ./model { Fault }
import ./run_code { DataBits }
import ./samples { sample_track, tape_that_sticks, track_of }
import ./sliptrack { Homed, HomingFailed, Mended, Slip, Track }
import ./tape { Tape }

// A Homing and a separate tape.

test "a homing makes the moves that were worked out by hand" {
  // A word has 7 cells. The track is 3 ahead, so the first pass begins 12 cells before it does.
  var homing = Homing.new(Layout.new(3, 2, 2, 2), 5)
  expect homing.next_move == -15
  homing.see([Cells {}, Cells {}])
  expect (homing.status, homing.next_move) == (:needs_pass, 8)
  homing.see([model.row("0000010101"), model.row("0000010101")])
  expect (homing.status, homing.next_move) == (:succeeded, 4)
  expect (homing.correction, homing.passes) == (-3, 2)
}

test "a homing needs a reading for each head, and a pass without them doesn't count" {
  var homing = Homing.new(Layout.new(8, 4, 3, 2), 5)
  before = homing
  expect homing.see(List.filled(each(0, 2, 4), Cells {})) fails :wrong_number_of_readings
  expect homing == before
}

test "a homing needs a reading even for a head that's off" {
  var layout = Layout.new(64, 6, 3, 6)
  layout.switch_off_head(each(0..3))
  var homing = Homing.new(layout, 5)
  expect homing.see(List.filled(each(2, 4), Cells {})) fails :wrong_number_of_readings
}

test "a homing that has ended takes no more readings" {
  sim.allow_panics(1)
  reach = each(0, 100)
  expect tasks.isolated(() => {
    layout = Layout.new(3, 2, 2, 2)
    var tape = Tape.new(layout, [0], 50)
    var homing = tape.home(layout, reach)
    homing.see([Cells {}, Cells {}])
  }) fails tasks.StopReport(_)
}

test "with no words, homing fails and undoes its moves" {
  layout = Layout.new(64, 6, 2, 6)
  (reach, start) = (each(0, 100), each(-5, 0, 5))
  var tape = Tape.new(layout, [], start)
  homing = tape.home(layout, reach)
  expect (homing.status, homing.correction, tape.offset) == (:failed, 0, start)
  expect homing.passes <= 3 + 2 * reach / 67
}

// Homes the tape with every choice of one slip or none for each pass. Choices that leave the tape
// and the homing the same go on as one. A head that's off gets every cell wrong. One that's `stuck`
// reports those cells from the start of a pass onward, and every such pass is tried.
fn expect_good_homings(
  layout: Layout,
  cells: [Bool],
  start: Int,
  reach: Int,
  stuck: (Int, Cells)? = none,
) {
  var choices: List<Fault> = [Fault { shift: 0, extra: 0 }]
  for shift in 0..layout.shifts_per_read() {
    choices.extend([Fault { shift, extra: 1 }, Fault { shift, extra: -1 }])
  }

  // Each has where the tape would be without the homing's moves, and the head that has stuck.
  var pending = List<(Homing, Int, (Int, Cells)?)>()
  for now in [none, stuck] {
    _ = pending.push_unique((Homing.new(layout, reach), start, now))
  }

  while pending.pop() is some((earlier, began, broken)) {
    for fault in choices {
      at = began + earlier.correction
      var readings =
        model.sweep(cells, at, layout.word_size() + 3, layout.heads, layout.spacing, [fault])

      if layout.off_head is some(head) { readings[head] = readings[head].bit_not() }
      if broken is some((head, reported)) { readings[head] = reported }
      var homing = copy earlier
      homing.see(readings)
      expect homing.passes <= 3 + 2 * reach / layout.word_size()
      expect homing.correction == earlier.correction + homing.next_move
      if broken is some((_, reported)) and reported != Cells {} {
        expect (homing.status, homing.correction) == (:failed, 0)
        continue
      }

      match homing.status {
        :needs_pass => {
          for now in [broken, stuck] { _ = pending.push_unique((homing, began + fault.extra, now)) }
        }
        :succeeded => expect (began + fault.extra + homing.correction).abs() <= fault.extra.abs()
        :failed => expect start.abs() > reach and homing.correction == 0
      }
    }
  }
}

test "short words are homed from any start, with every choice of one slip or none for each pass" {
  // The limit of 9 allows words that are nearly all blank, and the spacing of 12 is over a word.
  (data_bits, max_run, heads, spacing) =
    each((1, 2, 2, 2), (1, 3, 4, 1), (3, 2, 2, 12), (4, 9, 2, 9))
  layout = Layout.new(data_bits, max_run, heads, spacing)
  (size, reach) = (each(1, 2), each(0, 4))
  for data in 0..=layout.max_data() {
    tape = Tape.new(layout, List.filled(size, data), 0)
    for start in -15..=tape.cells.size + 15 {
      expect_good_homings(layout, tape.cells, start, reach)
    }
  }
}

test "with a head off, short words are homed from any start, with one slip or none in each pass" {
  (data_bits, max_run, heads, spacing) = each((1, 2, 3, 2), (1, 2, 4, 1), (2, 2, 3, 12))
  var layout = Layout.new(data_bits, max_run, heads, spacing)
  layout.switch_off_head(each(0..heads))
  (size, reach) = (each(1, 2), each(0, 4))
  for data in 0..=layout.max_data() {
    tape = Tape.new(layout, List.filled(size, data), 0)
    for start in -15..=tape.cells.size + 15 {
      expect_good_homings(layout, tape.cells, start, reach)
    }
  }
}

test "a repeat in every pass doesn't keep a homing from the far end of its reach" {
  layout = Layout.new(each(1, 3, 64), 3, 2, 3)
  faults: List<List<Fault>> = List.filled(100, [Fault { shift: 0, extra: -1 }])
  for reach in 0..=100 {
    var tape = Tape.new(layout, [0], -reach)
    homing = tape.home(layout, reach, faults)
    expect homing.status == :succeeded and tape.offset.abs() <= 1
    expect homing.passes <= 3 + 2 * reach / layout.word_size()
  }
}

test "with working heads and one slip a pass, the middle heads change nothing about a homing" (
  data_bits: DataBits,
  heads: ManyHeads,
  spacing: Spacing,
  numbers: [u64; 2],
  start: i8,
  reach: u8,
  one_each: List<DrawnSlip>,
) {
  layout = Layout.new(data_bits, spacing, heads, spacing)
  outer = Layout.new(data_bits, spacing, 2, (heads - 1) * spacing)
  faults = one_each.map(slip => faults_for(layout, [slip]))
  var tape = Tape.new(layout, numbers.map(number => model.fit(number, data_bits)), start)
  var twin = copy tape
  expect tape.home(layout, reach, faults).status == twin.home(outer, reach, faults).status
  expect tape == twin
}

// A Track.

test "homing brings back a track that's a whole word out" {
  var track = sample_track()
  track.shift(70)
  expect track.read(7).data == 48879
  expect track.home(70).correction == -70
  expect track.read(7) == Mended { data: 12648430, correction: 0 }
}

test "a track and a separate tape are homed alike, even if every word holds 0" {
  var data = List.filled(100, u64(0))
  (data[7], data[8]) = each((u64(12648430), u64(48879)), (u64(0), u64(0)))
  (start, reach, most_passes) = each((70, 70, 5), (-70, 70, 5), (0, 0, 3))
  var track = track_of(Layout.new(64, 6, 2, 6), data, start)
  homed = track.home(reach)
  expect homed.correction == -start and homed.passes <= most_passes
  expect track.offset == 0 and not track.is_lost

  var tape = Tape.new(track.layout, data, start)
  homing = tape.home(track.layout, reach)
  expect homing.status == :succeeded and tape.offset == 0
  expect Homed { correction: homing.correction, passes: homing.passes } == homed
}

test "a failed homing leaves the track where it was and lost, until one succeeds" {
  var track = sample_track(size: 100)
  start = each(1_000_000, -1_000_000, 700)
  track.shift(start)
  expect track.home(100) fails HomingFailed { .. }
  expect track.offset == start and track.is_lost
  expect track.home(1_000_000).correction == -start
  expect track.offset == 0 and not track.is_lost
}

test "beyond its reach, a homing fails and leaves the track where it was, and lost" {
  var track = sample_track(word_7: 0, word_8: 0)
  (start, count) = each((150, 1), (1000, 5), (-1000, 5))
  track.shift(start)
  expect track.home(100) fails HomingFailed { passes } and passes == count
  expect track.offset == start and track.is_lost
}

test "a homing can succeed from a little beyond its reach" {
  var track = sample_track(word_7: 0, word_8: 0)
  track.shift(-140)
  expect track.home(100) == Homed { correction: 140, passes: 5 }
  expect track.offset == 0 and not track.is_lost
}

test "a failed homing says why" {
  expect "{HomingFailed { passes: 1 }}"
    == "homing didn't find the track's first word within its reach"
}

test "a track with no words can't be homed" {
  var track = Track.new(Layout.new(64, 6, 2, 6), 0)
  start = each(0, 70)
  track.shift(start)
  expect track.home(each(0..=140)) fails HomingFailed { .. }
  expect track.offset == start and track.is_lost
}

test "short words are homed within reach, with any one slip made in every pass" {
  var track = Track.new(Layout.new(3, 2, 2, 2), each(1, 3))
  data = u64(each(0..8))
  for index in 0..track.size() { track.write(index, data) }
  for start in -40..=40 {
    for shift in 0..track.layout.shifts_per_read() {
      for (slip, extra) in [(Slip.skip(shift), 1), (Slip.repeat(shift), -1)] {
        track.shift(start - track.offset)
        slips: List<List<Slip>> = List.filled(20, [slip])
        homed = track.home(10, slips) catch failed {
          expect start.abs() > 10 and failed.passes <= 5
          expect track.offset == start + failed.passes * extra
          continue
        }

        expect track.offset.abs() <= 1 and homed.passes <= 5
        expect track.offset == start + homed.passes * extra + homed.correction
      }
    }
  }
}

type Numbers = List<u64> where it.size <= 4

test "with any slips, a track is homed just as a separate tape is" (
  data_bits: DataBits,
  heads: HeadCount,
  spacing: Spacing,
  numbers: Numbers,
  start: i8,
  reach: u8,
  passes: DrawnPasses,
) {
  layout = Layout.new(data_bits, spacing, heads, spacing)
  data = numbers.map(number => model.fit(number, data_bits))
  var tape = Tape.new(layout, data, start)
  homing = tape.home(layout, reach, passes.map(pass => faults_for(layout, pass)))
  expect homing.passes <= 3 + 2 * Int(reach) / layout.word_size()

  var track = track_of(layout, data, start)
  homed = track.home(reach, passes.map(pass => slips_for(layout, pass))) catch failed {
    Homed { correction: 0, passes: failed.passes }
  }

  expect homed == Homed { correction: homing.correction, passes: homing.passes }
  expect track.offset == tape.offset and track.is_lost == (homing.status == :failed)

  track.shift(-track.offset)
  for index, number in data { expect track.read(index).data == number }
}

// A head that's stuck and still on.

test "a head that sticks at 1 fails a homing at once" {
  heads = each(3, 2)
  layout = Layout.new(64, 6, heads, 6)
  var tape = tape_that_sticks(layout, each(0..heads))
  homing = tape.home(layout, 100)
  expect (homing.status, homing.passes, tape.offset) == (:failed, 2, -70)
}

test "a homing goes by a head's samples, and ignores a lone 1 that's past the last of them" {
  var homing = Homing.new(Layout.new(64, 6, 3, 6), 100)
  homing.see([Cells {}; 3])
  (reported, status, next_move, correction) = each(
    ("1".repeat(128), HomingStatus.failed, 102, 0),
    ("0".repeat(70) + "1", HomingStatus.needs_pass, 68, -34),
    ("0".repeat(69) + "1", HomingStatus.succeeded, 68, -34),
  )

  homing.see([model.row(reported), Cells {}, Cells {}])
  expect (homing.status, homing.next_move, homing.correction) == (status, next_move, correction)
}

test "a head that's stuck at 1 spoils a homing until it's switched off" {
  var layout = Layout.new(64, 6, 3, 6)
  var tape = Tape.new(layout, [0, 0, 0, 0, 0, 0, 0, 12648430, 48879, 0], 70)
  head = each(0, 2)
  tape.stuck = (head, model.row("1".repeat(70)))
  expect tape.home(layout, 70).status == :failed

  layout.switch_off_head(head)
  homing = tape.home(layout, 70)
  expect (homing.status, homing.correction, tape.offset) == (:succeeded, -70, 0)
}

test "three heads find the place though one reports only 0s, and a skip hides the mark from another" {
  (head, spacing, shift) = each((0, 6, 47), (2, 6, 35), (0, 3, 41))
  layout = Layout.new(64, 6, 3, spacing)
  var tape = Tape.new(layout, [15, 0, 0, 0, 0, 0, 0, 0, 0, 0], 0)
  tape.stuck = (head, Cells {})
  homing = tape.home(layout, 100, [[], [], [Fault { shift, extra: 1 }]])
  expect (homing.status, homing.passes) == (:succeeded, 3)
  expect tape.offset.abs() <= 1
}

test "with three heads on, short words are never homed wrongly, whichever sticks and whenever" {
  (data_bits, max_run, heads, spacing, off_head) =
    each((1, 2, 3, 1, -1), (2, 3, 3, 12, -1), (1, 2, 4, 1, 0), (1, 3, 4, 1, 2))

  var layout = Layout.new(data_bits, max_run, heads, spacing)
  if off_head >= 0 { layout.switch_off_head(off_head) }
  head = (off_head + each(1..=3)) % heads
  reported = model.row(each("0", "1").repeat(layout.reading_size()))
  (size, reach) = (each(1, 2), each(0, 4))
  for data in 0..=layout.max_data() {
    tape = Tape.new(layout, List.filled(size, data), 0)
    for start in -15..=tape.cells.size + 15 {
      expect_good_homings(layout, tape.cells, start, reach, (head, reported))
    }
  }
}

test "one of only two heads that's stuck at 0 can still mislead a homing, as README.md says" {
  layout = Layout.new(64, 6, 2, 6)
  var tape = Tape.new(layout, [15], 0)
  tape.stuck = (0, Cells {})
  homing = tape.home(layout, 100, [[], [], [Fault { shift: 41, extra: 1 }]])
  expect (homing.status, tape.offset) == (:succeeded, 6)
}

test "a head that sticks at 1 partway through a pass can still mislead a homing" {
  layout = Layout.new(64, 6, 3, 6)
  var tape = tape_that_sticks(layout, 0)
  tape.stuck = (0, model.row("0".repeat(10) + "1".repeat(60)))
  expect (tape.home(layout, 100).status, tape.offset) == (:succeeded, -163)
}
