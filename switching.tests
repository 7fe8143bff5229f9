// Switching a head off. Each other subject has its own tests of how it works with one off.

import ./drawn { DrawnPass, slips_for }
import ./samples { sample_track, tape_that_sticks }
import ./sliptrack { Homing, Layout, SwitchError, Track }
import ./tape { Tape }

// In a Layout.

test "any one of three heads can be switched off, and then no other" {
  var layout = Layout.new(64, 6, 3, 6)
  expect layout.switch_off_head(each(Int.min_value(), -1, 3, Int.max_value())) fails :no_such_head
  expect layout.off_head is none

  head = each(0..3)
  layout.switch_off_head(head)
  expect layout.off_head == head
  expect layout.switch_off_head(each(0..3)) fails :one_already_off
  expect layout.off_head == head
}

test "neither of two heads can be switched off" {
  var layout = Layout.new(64, 6, 2, 6)
  expect layout.switch_off_head(each(0, 1)) fails :only_two_heads
  expect layout.off_head is none
}

test "a head can be switched off just if the others span the run limit" {
  (heads, spacing) = (each(3..=5), each(2..=4))
  max_run = each(2..=(heads - 1) * spacing)
  for head in 0..heads {
    var layout = Layout.new(8, max_run, heads, spacing)
    others = List.filled_by(heads, other => other).filter(other => other != head)
    if (others[others.size - 1] - others[0]) * spacing >= max_run {
      expect layout.switch_off_head(head) succeeds
    } else {
      expect layout.switch_off_head(head) fails :others_too_close
      expect layout.off_head is none
    }
  }
}

test "a head can be switched off however many there are" {
  most = 1 << 56
  var layout = Layout.new(64, 6, most + 1, 1)
  head = each(0, 1, most)
  layout.switch_off_head(head)
  expect layout.off_head == head and layout.shifts_per_read() == most + 70
}

test "a refusal to switch a head off says why" {
  expect SwitchError.all.map(error => "{error}") == [
    "there's no head with that number",
    "there are only 2 heads, and it takes both to repair a slip",
    "a head is off already, and only one can be",
    "the other heads are too close together to repair a slip",
  ]
}

// On a Track.

test "a track refuses to switch off a head that it can't" {
  var track = sample_track(heads: 3)
  expect track.switch_off_head(each(-1, 3)) fails :no_such_head
  expect track.layout.off_head is none
  track.switch_off_head(1)
  expect track.switch_off_head(each(0..3)) fails :one_already_off
  expect track.layout.off_head == 1

  var with_two = Track.new(Layout.new(64, 6, 2, 6), 10)
  expect with_two.switch_off_head(each(0, 1)) fails :only_two_heads
  var crowded = Track.new(Layout.new(64, 6, 3, 5), 10)
  expect crowded.switch_off_head(each(0, 2)) fails :others_too_close
  expect crowded.switch_off_head(1) succeeds
}

test "switching a head off leaves the raw readings as they were" (offset: i8, pass: DrawnPass) {
  var all_on = sample_track(heads: 3)
  all_on.shift(offset)
  slips = slips_for(all_on.layout, pass)
  for head in 0..3 {
    var track = copy all_on, other = copy all_on
    track.switch_off_head(head)
    expect track.offset == offset and not track.is_lost
    for index in 0..10 {
      expect track.sense(index, slips) == other.sense(index, slips)
    }
  }
}

test "a lost track stays lost and in its place when a head is switched off, and then recovers" {
  var track = sample_track(heads: 3)
  expect track.read(7, [:skip(20), :skip(40)]) fails :beyond_repair
  track.switch_off_head(1)
  expect track.is_lost and track.offset == 2

  recovered = track.read_recovering(7, 100, 3)
  expect (recovered.data, recovered.correction, recovered.homings) == (12648430, -2, 1)
  expect track.read(8).data == 48879
}

// In a Homing.

// Expects a refusal that changes nothing.
fn expect_refusal(edit homing: Homing, head: Int, reason: SwitchError) {
  before = homing
  expect homing.switch_off_head(head) fails error and error == reason
  expect homing == before
}

test "a homing refuses to switch off a head that it can't, and goes on" {
  (heads, spacing) = each((3, 6), (3, 3), (2, 6))
  layout = Layout.new(64, 6, heads, spacing)
  var tape = Tape.new(layout, List.filled(10, u64(0)), -70), homing = Homing.new(layout, 100)
  tape.step(edit homing, layout)
  expect_refusal(edit homing, each(-1, 3), :no_such_head)
  if heads == 2 {
    expect_refusal(edit homing, each(0, 1), :only_two_heads)
  } else if spacing == 3 {
    expect_refusal(edit homing, each(0, 2), :others_too_close)
  } else {
    homing.switch_off_head(1)
    expect_refusal(edit homing, each(0, 1), :one_already_off)
  }

  tape.finish(edit homing, layout)
  expect (homing.status, homing.correction, tape.offset) == (:succeeded, 70, 0)
}

test "a head that was off when a homing began counts as the one that's off" {
  var layout = Layout.new(64, 6, 4, 6)
  layout.switch_off_head(2)
  var homing = Homing.new(layout, 100)
  expect homing.off_head == 2
  expect_refusal(edit homing, each(0..4), :one_already_off)
}

test "a homing that's under way ignores a head once it's switched off" {
  layout = Layout.new(64, 6, 3, 6)
  head = each(0..3)
  var tape = tape_that_sticks(layout, head), homing = Homing.new(layout, 100)
  tape.step(edit homing, layout)
  homing.switch_off_head(head)
  tape.finish(edit homing, layout)
  expect (homing.status, homing.correction, homing.passes) == (:succeeded, 70, 4)
  expect tape.offset == 0
}

test "switching a head off leaves a homing's answer as it was, once it has ended" {
  layout = Layout.new(64, 6, 3, 6)
  var tape = Tape.new(layout, [0], each(-70, 1000)), twin = copy tape
  var homing = tape.home(layout, 100)
  answer = (homing.status, homing.next_move, homing.correction, homing.passes)
  homing.switch_off_head(0)
  expect (homing.status, homing.next_move, homing.correction, homing.passes) == answer
  expect homing.off_head == 0

  // No head is stuck, so it's just like a homing that had this one off from the start.
  var others = copy layout
  others.switch_off_head(0)
  expect homing == twin.home(others, 100)
}

// A Layout, and what was made from it.

test "a layout and a homing refuse to switch a head off for the same reasons, in the same order" {
  var layout = Layout.new(64, 6, 3, 3), homing = Homing.new(layout, 100)
  expect layout.switch_off_head(0) fails :others_too_close
  expect_refusal(edit homing, 0, :others_too_close)

  layout.switch_off_head(1)
  homing.switch_off_head(1)
  expect layout.switch_off_head(0) fails :one_already_off
  expect_refusal(edit homing, 0, :one_already_off)
  expect layout.switch_off_head(3) fails :no_such_head
  expect_refusal(edit homing, 3, :no_such_head)
}

test "switching a head off in a layout doesn't reach a track or a homing that was made from it" {
  var layout = Layout.new(64, 6, 3, 6), homing = Homing.new(layout, 100)
  track = Track.new(layout, 10)
  layout.switch_off_head(0)
  expect track.layout.off_head is none and homing.off_head is none

  var tape = tape_that_sticks(layout, 0)
  tape.finish(edit homing, layout)
  expect (homing.status, homing.passes) == (:failed, 2)
}
