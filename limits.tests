// Arguments and offsets at the ends of their ranges, and the panics beyond those.

import sim
import tasks
import ./samples { sample_track }
import ./sliptrack { Cells, HomingFailed, Layout, Slip, Track }

type Call =
  | sense(Int, List<Slip>)
  | read(Int, List<Slip>)
  | write(Int)
  | home(Int, List<List<Slip>>)
  | recover(Int, List<List<Slip>>)

// Whether the call panics, on a track of two words that's this far out of line. A read of that
// track takes 12 shifts.
fn panics(call: Call, offset: Int) -> Bool {
  sim.allow_panics(1)
  tasks.isolated(() => {
    var track = Track.new(Layout.new(3, 2, 2, 2), 2)
    track.shift(offset)
    match call {
      :sense(index, slips) => _ = track.sense(index, slips)
      :read(index, slips) => _ = track.read(index, slips) catch _ {}
      :write(index) => track.write(index, 0)
      :recover(reach, slips) => _ = track.read_recovering(0, reach, 1, slips) catch _ {}
      :home(reach, slips) => _ = track.home(reach, slips) catch _ {}
    }

    false
  }) catch tasks.StopReport(_) {
    true
  }
}

// Indexes, reaches and counts.

test "just the indexes that are out of range panic, even on a track that's out of line" {
  index = each(-1..=2)
  call = each(Call.sense(index, []), Call.read(index, []), Call.write(index))
  expect panics(call, offset: each(-1..=1)) == (index is -1 | 2)
}

test "a recovering read's index and count have to be in range, even if it's lost and can't home" {
  sim.allow_panics(1)
  (index, homings, is_lost) = (each(-1, 0, 99, 100), each(-1, 0), each(false, true))
  has_panicked = tasks.isolated(() => {
    var track = sample_track(size: 100)
    if is_lost {
      _ = track.read(7, [:skip(20), :skip(40)]) catch _ {}
    }

    _ = track.read_recovering(index, 100, homings) catch _ {}
    false
  }) catch tasks.StopReport(_) {
    true
  }

  expect has_panicked == (index is -1 | 100 or homings == -1)
}

test "a homing may have the longest reach" {
  var track = sample_track()
  track.shift(1 << 56)
  expect track.home(1 << 56).correction == -(1 << 56)
}

test "a reach that's out of range panics" {
  reach = each(Int.min_value(), -1, 0, (1 << 56) + 1, Int.max_value())
  expect panics(each(Call.home(reach, []), Call.recover(reach, [])), offset: 0) == (reach != 0)
}

// Shift numbers.

test "just the shift numbers that are out of range panic, wherever they are in the list" {
  shift = each(0, 11, 12, 13, Int.max_value())
  slip = each(Slip.skip(shift), Slip.repeat(shift))
  slips: List<Slip> = each([slip], [slip, :skip(3)], [:repeat(3), slip])
  expect panics(each(Call.sense(0, slips), Call.read(0, slips)), offset: 0) == (shift >= 12)
}

test "a shift number can't be negative" {
  sim.allow_panics(1)
  (shift, is_skip) = (each(-1, Int.min_value()), each(false, true))
  expect tasks.isolated(() => if is_skip { Slip.skip(shift) } else { Slip.repeat(shift) }) fails _
}

test "a homing's shift numbers have to be in range, except in leftovers" {
  (pass, shift) = (each(0..4), each(11, 12))
  var slips = List.filled(4, List<Slip>())
  slips[pass].push(:repeat(shift))

  // This homing takes two passes.
  expect panics(Call.home(0, slips), offset: 0) == (pass < 2 and shift == 12)
}

test "a recovering read's shift numbers have to be in range, except in leftovers" {
  (pass, shift) = (each(0..6), each(11, 12))
  var slips = List.filled(6, List<Slip>())
  slips[pass].push(:repeat(shift))

  // Its first read is refused, its homing takes two passes, and then it reads again.
  expect panics(Call.recover(20, slips), offset: 20) == (pass < 4 and shift == 12)
}

// Offsets.

test "slips that cancel out don't overflow the offset, in either order" {
  offset = each(Int.min_value(), Int.max_value())
  slips: List<Slip> = each([:skip(3), :repeat(3)], [:repeat(3), :skip(3)], [:skip(3), :repeat(5)])
  var track = Track.new(Layout.new(3, 2, 2, 2), 2)
  track.shift(offset)
  expect track.sense(0, slips) == [Cells {}, Cells {}]
  expect track.read(0, slips) fails :beyond_repair
  expect track.offset == offset
}

test "a slip that leaves the offset out of an Int's range panics" {
  (slip, offset) = each((Slip.skip(3), Int.max_value()), (Slip.repeat(3), Int.min_value()))
  expect panics(each(Call.sense(0, [slip]), Call.read(0, [slip])), offset)
}

test "a homing's moves don't overflow the offset" {
  var track = sample_track()
  start = each(Int.min_value(), Int.max_value())
  track.shift(start)
  expect track.home(100) fails HomingFailed { .. }
  expect track.offset == start
}
