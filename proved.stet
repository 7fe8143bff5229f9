// The package's main guarantees, as proofs. Its users can't import this file.

import ./cells { Cells }
import ./heads { SwitchError }
import ./homing { Homing, HomingStatus }
import ./layout { Layout, Mended, slip_is_mended }
import ./repair { Pass }
import ./track { Homed, Recovered, Slip, Track, drift, first_mark_is_seen, no_reading_is_all_ones }

pub type Use = write(Int, u64) | read(Int) | read_with_slip(Int, Slip) | switch_off(Int)

// A new track acts like a plain list, through any series of writes and of reads that slip at most
// once each, whenever a head is switched off. No read leaves it more than one cell out of line, and
// one with no slip leaves it in line.
pub fn acts_like_a_list(layout: Layout, size: Size, uses: [Use]) -> Bool {
  proved require every use in uses { is_allowed(use, layout, size) }

  claim succeeds and result
  claim never panics
  claim terminates

  var track = Track.new(layout, size), stored = List.filled(size, u64(0))
  for use in uses {
    invariant track.layout.is_built_like(layout) and track.size() == size == stored.size
    invariant track.offset.abs() <= 1
    invariant every index, data in stored { track.stored(index) == data }

    match use {
      :write(index, data) => {
        track.write(index, data)
        stored[index] = data
      }
      :read(index) => {
        if track.read(index).data != stored[index] or track.offset != 0 { return false }
      }
      :read_with_slip(index, slip) => {
        if track.read(index, [slip]).data != stored[index] or track.offset.abs() > 1 {
          return false
        }
      }
      :switch_off(head) => track.switch_off_head(head) catch _ {}
    }
  }

  true
}

// It names a word of the track, and data that fits or a shift of a read.
pub spec fn is_allowed(use: Use, layout: Layout, size: Int) -> Bool {
  match use {
    :write(index, data) => 0 <= index < size and data <= layout.max_data()
    :read(index) => 0 <= index < size
    :read_with_slip(index, slip) => 0 <= index < size and is_shift_of_a_read(slip, layout)
    :switch_off(_) => true
  }
}

pub spec fn is_shift_of_a_read(slip: Slip, layout: Layout) -> Bool {
  match slip {
    :skip(shift) | :repeat(shift) => {
      shift < layout.word_size() + 3 + (layout.heads - 1) * layout.spacing
    }
  }
}

// Beyond the guarantee too, `sense` returns for any slips in any order, as long as an Int can say
// where they leave the track.
pub fn sense_any_slips(edit track: Track, index: Int, slips: [Slip]) -> List<Cells> {
  proved require every slip in slips { is_shift_of_a_read(slip, track.layout) }
  proved require 0 <= index < track.size()
  proved require Int.min_value() <= track.offset + drift(slips, Int.max_value()) <= Int.max_value()

  claim never panics
  claim terminates

  track.sense(index, slips)
}

// So does `read`, unless it fails, if that leaves room for a correction.
pub fn read_any_slips(edit track: Track, index: Int, slips: [Slip]) -> Mended {
  proved require every slip in slips { is_shift_of_a_read(slip, track.layout) }
  proved require 0 <= index < track.size()
  proved require Int.min_value() + 2
    <= track.offset + drift(slips, Int.max_value())
    <= Int.max_value() - 2

  claim never panics
  claim terminates

  track.read(index, slips)
}

// With a simulator of your own, any single skip or repeat is mended, in any shift, whatever data
// was encoded.
pub fn mend_one_slip(
  layout: Layout,
  pass: Pass,
  data: u64,
  readings: [Cells],
  shift: Int,
) -> Mended {
  proved require data <= layout.max_data() and layout.encode(data) == pass.word
  proved require pass.size == layout.reading_size() and readings.size == layout.heads
  proved require 0 <= shift < layout.shifts_per_read()
    and pass.gives(readings, layout.spacing, layout.off_head, shift)

  // The last head that's on takes its first sample after this shift.
  spec delay =
    layout.spacing * (layout.heads - if layout.off_head == layout.heads - 1 { 2 } else { 1 })

  claim succeeds and result.data == data

  // The track ends at most one cell out of line, and in line if this read didn't slip.
  claim if succeeds {
    (pass.start + pass.slip + result.correction).abs() <= pass.slip.abs()
  }

  claim if succeeds {
    result.correction == -pass.start - if pass.waits(shift - delay) { 0 } else { pass.slip }
  }

  proof slip_is_mended(layout, pass, data, readings, shift)
  layout.mend(readings)
}

// If a head could be switched off, then even while it's on, nothing that it reports can make that
// data wrong. At worst the read is refused.
pub fn mend_with_misreading_head(
  layout: Layout,
  pass: Pass,
  data: u64,
  readings: [Cells],
  shift: Int,
  head: Int,
) -> Mended {
  proved require layout.can_spare(head)
  proved require data <= layout.max_data() and layout.encode(data) == pass.word
  proved require pass.size == layout.reading_size() and readings.size == layout.heads
  proved require 0 <= shift < layout.shifts_per_read()
    and pass.gives(readings, layout.spacing, head, shift)

  claim if succeeds { result.data == data }

  var others = copy layout
  others.switch_off_head(head)
  mended = layout.mend(readings)

  // The answer explains the other heads' readings too, and those settle the data by themselves.
  proof slip_is_mended(others, pass, data, readings, shift)
  prove every shown: Pass {
    every at: Int {
      if shown.size == layout.reading_size()
          and layout.decode(shown.word) == mended.data
          and shown.gives(readings, layout.spacing, layout.off_head, at) {
        mended.data == data
      }
    }
  } by {
    slip_is_mended(others, shown, mended.data, readings, at)
  }

  mended
}

// With at most one slip in each pass, homing within its reach doesn't fail or panic, and ends at
// most one cell out of line.
pub fn home_within_reach(edit track: Track, reach: Int, slips: [List<Slip>]) -> Homed {
  proved require track.size() > 0 and track.offset.abs() <= reach <= 1 << 56
  proved require are_single_slips(slips, track.layout)

  claim succeeds and track.offset.abs() <= 1 and not track.is_lost
  claim never panics

  track.home(reach, slips)
}

// Nor does a recovering read of a lost track, which returns what was stored.
pub fn recover_within_reach(
  edit track: Track,
  index: Int,
  reach: Int,
  max_homings: Int,
  slips: [List<Slip>],
) -> Recovered {
  proved require track.is_lost and track.offset.abs() <= reach <= 1 << 56
  proved require 0 <= index < track.size() and max_homings > 0
  proved require are_single_slips(slips, track.layout)

  claim succeeds and (old track).stored(index) == result.data
  claim never panics

  track.read_recovering(index, reach, max_homings, slips)
}

pub spec fn are_single_slips(slips: [List<Slip>], layout: Layout) -> Bool {
  every own in slips {
    own.size <= 1 and every slip in own { is_shift_of_a_read(slip, layout) }
  }
}

// A head that reports only 0s or only 1s once a homing has made `after` passes, and may be switched
// off once it has made `off_after`.
pub data Stuck { head: Int, is_at_one: Bool, after: Size, off_after: Size? }

// Homes a track as README.md says to home a simulator of your own. It begins with three or more
// heads on, one of them sticks, and there's at most one slip in each pass.
pub fn home_with_stuck_head(
  edit track: Track,
  reach: Int,
  slips: [List<Slip>],
  stuck: Stuck,
) -> HomingStatus {
  proved require track.layout.heads >= if track.layout.off_head is none { 3 } else { 4 }
  proved require 0 <= stuck.head < track.layout.heads
  proved require track.size() > 0 and 0 <= reach <= 1 << 56
  proved require are_single_slips(slips, track.layout)

  spec before = old track
  spec is_off_in_time = stuck.off_after is some(passes)
    and passes <= stuck.after
    and before.layout.can_spare(stuck.head)
  spec is_harmless = not stuck.is_at_one or is_off_in_time

  claim succeeds
  claim terminates

  // However far out it began, it never succeeds in the wrong place.
  claim if succeeds and result == :succeeded { track.offset.abs() <= 1 }
  claim if is_harmless and before.offset.abs() <= reach { succeeds and result == :succeeded }

  var homing = Homing.new(track.layout, reach)
  loop {
    invariant homing.is_for(track.layout, reach)
      and (homing.passes > 0 or homing.status == :needs_pass)

    invariant if before.layout.can_spare(stuck.head)
        and stuck.off_after is some(passes)
        and passes < homing.passes {
      track.layout.off_head == stuck.head
    } else {
      identical(track.layout, before.layout)
    }

    invariant (not is_harmless and homing.status == :failed)
      or track.is_on_course(
        homing,
        before.offset,
        homing.correction - homing.next_move,
        reach,
        slips,
      )

    decreases 3 + 2 * reach / before.layout.word_size() - homing.passes

    track.shift(homing.next_move)
    if homing.status != :needs_pass { return homing.status }
    if stuck.off_after == homing.passes {
      track.switch_off_head(stuck.head) catch _ {}
      homing.switch_off_head(stuck.head) catch _ {}
    }

    own = slips.get(homing.passes) else []
    spec earlier = track
    var readings = track.sense(0, own)
    size = track.layout.reading_size()
    has_stuck = homing.passes >= stuck.after
    if has_stuck {
      readings[stuck.head] = if stuck.is_at_one { cells.ones(size) } else { Cells {} }
    }

    spec is_heard_stuck = has_stuck and homing.off_head != stuck.head
    spec silent = if is_heard_stuck { stuck.head } else { none }
    proof if is_heard_stuck and stuck.is_at_one {
      cells.ones_cells(size)
    } else {
      no_reading_is_all_ones(earlier, 0, own, readings, silent)
      first_mark_is_seen(earlier, 0, own, readings, silent)
    }

    homing.see(readings)
  }
}

// The readings are the same, but perhaps for the head that's off.
pub spec fn agree_where_on(layout: Layout, readings: [Cells], others: [Cells]) -> Bool {
  readings.size == others.size
    and every head, reading in readings { layout.off_head == head or reading == others[head] }
}

// What a head reports once it's off never changes what `mend` returns, or how it fails.
pub fn mending_ignores_off_head(layout: Layout, readings: [Cells], others: [Cells]) -> Bool {
  proved require agree_where_on(layout, readings, others)

  claim succeeds and result

  mended = layout.mend(readings) catch error {
    _ = layout.mend(others) catch other_error { return other_error == error }
    return false
  }

  layout.mend(others) == mended
}

// A pass has each head's reading, and another that the head that's off might have given.
pub type HomingStep = pass(List<Cells>, Cells) | switch_off(Int)

// What a head reports changes nothing about a homing once it's off, whenever it was switched off.
pub fn homing_ignores_off_head(take layout: Layout, reach: Int, steps: [HomingStep]) -> Bool {
  proved require 0 <= reach <= 1 << 56

  claim result

  var homing = Homing.new(layout, reach), twin = Homing.new(layout, reach)
  for step in steps {
    invariant identical(homing, twin) and homing.is_for(layout, reach)

    match step {
      :switch_off(head) => {
        layout.switch_off_head(head) catch _ {}
        homing.switch_off_head(head) catch _ {}
        twin.switch_off_head(head) catch _ {}
      }
      :pass(readings, reported) => {
        if homing.status != :needs_pass { continue }
        var others = copy readings
        if layout.off_head is some(head) and head < others.size { others[head] = reported }
        homing.see(readings) catch _ {}
        twin.see(others) catch _ {}
      }
    }
  }

  homing == twin
}

// After any passes and switches, a homing refuses to switch a head off just when its layout would,
// and with the same error.
pub fn homing_refuses_as_its_layout_does(
  take layout: Layout,
  reach: Int,
  steps: [HomingStep],
) -> Bool {
  proved require 0 <= reach <= 1 << 56

  claim result

  var homing = Homing.new(layout, reach)
  for step in steps {
    invariant homing.is_for(layout, reach)

    match step {
      :switch_off(head) => {
        expected = refusal_of(() => layout.switch_off_head(head))
        if refusal_of(() => homing.switch_off_head(head)) != expected { return false }
      }
      :pass(readings, _) => if homing.status == :needs_pass {
        homing.see(readings) catch _ {}
      }
    }
  }

  true
}

fn refusal_of(switch_off: fn() fails SwitchError) -> SwitchError? {
  switch_off() catch error { return error }
  none
}
