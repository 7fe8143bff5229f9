// A simulated track, whose words slide past fixed heads and sometimes slip.
//
// Each word lies in a slot, with one blank before it and two after. Head 0 meets it first, and each
// other head `spacing` shifts after the one before. A head takes a sample after each shift, for as
// long as the slot should be under it. So shift t of a read should bring cell t - h * spacing to
// head h.

part proofs/track, proofs/track_homing

import u128
import ./cells { Cells, is_set }
import ./heads { SwitchError }
import ./homing { Homing, fewest_blanks, is_all_ones, max_reach }
import ./layout { Layout, Mended, ReadError, TooWide, slip_is_mended }
import ./repair { Pass }

// A shift that goes wrong. It has that shift's number, from 0 to below `shifts_per_read()`.
pub type Slip =
  | skip(ShiftNumber)    // The track moves two cells, so each head misses one.
  | repeat(ShiftNumber)  // The track stays still, so each head reads a cell twice.

// A read can take more shifts than a Size can count.
pub type ShiftNumber = Int where it >= 0

pub data Homed {
  // The sum of the homing's moves.
  correction: Int,
  passes: Int,
}

pub data HomingFailed { passes: Int }

HomingFailed is Shown {
  fn text(self) -> Text { "homing didn't find the track's first word within its reach" }
}

pub data Recovered {
  data: u64,
  // The sum of the corrections of its homings and its reads, even those that were discarded.
  correction: Int,
  // These include the reads that were refused or discarded, and the homings that failed.
  passes: Int,
  homings: Int,
}

// A recovering read had no homing left. Its homings and its discarded reads moved the track by
// `correction`.
pub data StillLost { correction: Int, passes: Int }

StillLost is Shown {
  fn text(self) -> Text { "the track is lost, and no homing is left" }
}

pub type Track {
  pub readonly layout: Layout,
  slots: List<Cells>,
  // How many cells the track is ahead of where it should be. Only a simulation can know this, so
  // the repair never looks at it.
  pub readonly offset: Int = 0,
  // Whether a read has been refused, a homing has failed or a recovering read has discarded two
  // reads in a row, and no homing has succeeded since.
  pub readonly is_lost: Bool = false,
}
  // Each slot has a blank, and then an encoded word.
  claim every slot in @slots {
    not is_set(slot, 0) and @layout.decode(slot.shr(1)) is not none
  }

// Makes a track of `size` words, which all hold 0.
pub fn Track.new(take layout: Layout, size: Size) -> Track {
  claim never panics
  claim identical(result.layout, layout) and result.size() == size and result.offset == 0
  claim every index in 0..size { result.stored(index) == 0 }
  claim not result.is_lost

  zero = layout.encode(0) catch _ { panic("every layout can hold 0") }
  proof word_fits_its_slot(zero)
  Track { layout, slots: List.filled(size, zero.shl(1)) }
}

pub fn Track.size(self) -> Size { @slots.size }

// Stores data in a word. Writes are simulated as exact, even if the track is out of line.
pub fn Track.write(edit self, index: Int, data: u64) fails TooWide {
  require 0 <= index < @size()

  claim 0 <= index < @size()  // No other call returns or fails.
  claim never panics
  claim succeeds == (data <= @layout.max_data())
  claim if succeeds { @stored(index) == data } else { identical(self, old self) }

  // It touches no other word, and leaves a slip that's waiting for the next read to correct.
  claim every other: Int { other == index or @word(other) == (old self).word(other) }
  claim @offset == old @offset and @size() == (old self).size() and identical(@layout, old @layout)
  claim @is_lost == old @is_lost

  word = @layout.encode(data)
  proof word_fits_its_slot(word)
  @slots[index] = word.shl(1)
}

// Moves the track forward by exactly this many cells, or back if it's negative.
pub fn Track.shift(edit self, distance: Int) {
  claim @is_moved(old self, distance) and @is_lost == old @is_lost

  @offset += distance
}

// Has reads and homing ignore a head for good, as `Layout.switch_off_head` does. `sense` still
// returns what that head saw.
pub fn Track.switch_off_head(edit self, head: Int) fails SwitchError {
  spec before = old self

  claim never panics
  claim succeeds == before.layout.can_spare(head)
  claim if succeeds { @layout.off_head == head } else { identical(self, before) }
  claim if fails e { Layout.switch_off_head failed e }

  // It changes nothing else.
  claim @layout.is_built_like(before.layout) and @slots == before.slots
  claim every index: Int { @stored(index) == before.stored(index) }
  claim @offset == before.offset and @is_lost == before.is_lost

  @layout.switch_off_head(head)
}

// Reads a word, mends it and applies the corrective shift. If it fails, the track stays where the
// slips left it, and is lost. It answers the same whether the track was lost or not.
pub fn Track.read(edit self, index: Int, slips: [Slip] = []) -> Mended fails ReadError {
  spec before = old self

  claim before.is_in_range(index, slips)  // No other call returns or fails.
  claim @is_moved(
    before,
    drift(slips, Int.max_value()) + if succeeds { result.correction } else { 0 },
  )

  claim @is_lost == (before.is_lost or fails)

  // Whatever the slips, it never guesses: its answer is what `mend` made of the heads' readings.
  claim before Layout.mend(own, seen) {
    identical(own, before.layout) and Track.sense(index: index, slips: slips) returned seen
  }

  claim if succeeds { Layout.mend returned result } else { Layout.mend failed }

  // `acts_like_a_list`, in proved.stet, carries this through any number of reads.
  claim if before.offset.abs() <= 1 and slips.size <= 1 {
    succeeds and before.stored(index) == result.data and @offset.abs() <= slips.size
  }

  claim if before.offset.abs() <= 1 and slips is [slip] {
    @offset == if before.waits(index, slip) { slip.drift(Int.max_value()) } else { 0 }
  }

  readings = @sense(index, slips)
  proof if before.offset.abs() <= 1 and slips.size <= 1 {
    read_is_mended(before, index, slips, readings)
  }

  mended = @layout.mend(readings) catch e {
    @is_lost = true
    fail e
  }

  @shift(mended.correction)
  mended
}

// Slides a word past the heads, and returns what each of them saw. The track is left as far out of
// line as the slips put it.
// allow(slow-guard): a pass sorts and applies each slip anyway, so checking it adds little.
pub fn Track.sense(edit self, index: Int, slips: [Slip] = []) -> List<Cells> {
  require 0 <= index < @size()
  require are_shifts_of_a_read(slips, @layout)

  spec before = old self

  claim before.is_in_range(index, slips)  // No other call returns.
  claim @is_moved(before, drift(slips, Int.max_value())) and @is_lost == before.is_lost
  claim result.size == @layout.heads
  claim every head, reading in result {
    before.is_reading(reading, index, 0, slips, head * @layout.spacing)
  }

  @sweep(index, 0, slips)
}

// Brings the track back in line, if it's at most `reach` cells out. `slips` has a list for each
// pass, in order. If it fails, the track stays where the slips left it, and is lost.
pub fn Track.home(edit self, reach: Int, slips: [List<Slip>] = []) -> Homed fails HomingFailed {
  require 0 <= reach <= max_reach

  spec before = old self
  spec most_passes = 3 + 2 * reach / before.layout.word_size()

  claim 0 <= reach <= 1 << 56  // No other call returns or fails.
  claim terminates
  claim @is_lost == fails
  claim if succeeds {
    1 <= result.passes <= most_passes
      and @is_moved(before, total_drift(slips, result.passes) + result.correction)
  }

  claim if fails HomingFailed { passes } {
    1 <= passes <= most_passes and @is_moved(before, total_drift(slips, passes))
  }

  // It counts every pass, and the Homing is shown nothing but what the heads saw in the latest.
  claim if succeeds { Track.sweep.calls.size == result.passes }
  claim if fails HomingFailed { passes } { Track.sweep.calls.size == passes }
  claim before Homing.see(_, seen) { last Track.sweep returned seen }

  claim if succeeds { result.correction.abs() <= 1 << 60 }  // So adding to it can't overflow.
  claim if @size() == 0 { fails }
  claim if slip_once_each(slips, 0) and @size() > 0 and before.offset.abs() <= reach { succeeds }

  // However far out it began, only a slip in its last pass can leave it out of line.
  claim if slip_once_each(slips, 0) and succeeds {
    @offset.abs() <= if result.passes <= slips.size { slips[result.passes - 1].size } else { 0 }
  }

  // The moves are only added to the offset at the end, so those that are undone can't overflow it.
  var homing = Homing.new(@layout, reach)
  while homing.status == :needs_pass {
    invariant homing.is_for(@layout, reach) and (homing.passes > 0 or homing.status == :needs_pass)
    invariant @is_moved(before, total_drift(slips, homing.passes))
    invariant Track.sweep.calls.size == homing.passes
    invariant @size() > 0 or homing.status != :succeeded
    invariant if slip_once_each(slips, 0) and @size() > 0 {
      @is_on_course(homing, before.offset, 0, reach, slips)
    }

    decreases most_passes - homing.passes

    own = slips_in_pass(slips, homing.passes)
    spec earlier = self
    readings = @sense_start(homing.correction, own)
    proof if @size() == 0 {
      empty_track_is_blank(earlier, homing.correction, own, readings)
    } else if own.size <= 1 {
      one_slip_drifts_one_cell(own)
      no_reading_is_all_ones(earlier, homing.correction, own, readings, silent: none)
      first_mark_is_seen(earlier, homing.correction, own, readings, silent: none)
    }

    homing.see(readings) catch _ { panic("a pass gives one reading for each head") }
  }

  @shift(homing.correction)
  @is_lost = homing.status == :failed
  if @is_lost { fail HomingFailed { passes: homing.passes } }
  Homed { correction: homing.correction, passes: homing.passes }
}

// Reads a word, but first homes the track whenever it's lost, up to `max_homings` times. A read
// that corrects two cells is discarded and made again, and a second in a row makes the track lost.
// `slips` has a list for each pass, in order, whether that's a read's or a homing's.
pub fn Track.read_recovering(
  edit self,
  index: Int,
  reach: Int,
  max_homings: Int,
  slips: [List<Slip>] = [],
) -> Recovered fails StillLost {
  require 0 <= index < @size()
  require 0 <= reach <= max_reach
  require max_homings >= 0

  spec before = old self

  claim 0 <= index < @size() and 0 <= reach <= 1 << 56 and max_homings >= 0  // No other call ends.
  claim terminates
  claim @is_lost == fails
  claim if succeeds {
    @is_moved(before, total_drift(slips, result.passes) + result.correction)
  }

  claim if fails StillLost { correction, passes } {
    @is_moved(before, total_drift(slips, passes) + correction)
  }

  claim Track.home.calls.size == if succeeds { result.homings } else { max_homings }
  claim if succeeds { Int(before.is_lost) <= result.homings <= max_homings }

  // Its data comes from a plain read that corrected one cell at most, whatever the slips, and it
  // makes no read while the track is lost.
  claim before Track.read(_, word, _) { word == index }
  claim before Track.read(track) { not track.is_lost }
  claim if succeeds {
    last Track.read returned mended and mended.data == result.data and mended.correction.abs() <= 1
  }

  // Within the guarantee, it returns what was stored. It only reads twice if the first pass leaves
  // the track two cells out.
  claim if before.needs_no_homing(slips) {
    succeeds
      and before.stored(index) == result.data
      and 1 <= result.passes <= max(1, before.cells_out_after(slips, 1))
      and result.homings == 0
      and @offset.abs() <= 1
  }

  // One homing brings back a lost track that's within reach.
  claim if before.is_lost and max_homings > 0 and before.can_home_after(0, reach, slips) {
    succeeds and result.homings == 1 and before.stored(index) == result.data and @offset.abs() <= 1
  }

  // So it does if the first read loses the track, whatever that read's slips were.
  claim if not before.is_lost
      and max_homings > 0
      and before.can_home_after(1, reach - discard_margin(), slips) {
    succeeds
      and result.homings <= 1
      and (result.homings == 0 or (before.stored(index) == result.data and @offset.abs() <= 1))
  }

  var tally = Tally {}
  loop {
    invariant 0 <= tally.homings <= max_homings and Track.home.calls.size == tally.homings
    invariant tally.passes >= 0
      and @is_moved(before, total_drift(slips, tally.passes) + tally.correction)

    // The track is lost every time around, except perhaps the first.
    invariant if tally.homings == 0 and @is_lost == before.is_lost {
      tally == Tally {}
    } else {
      @is_lost
    }

    invariant before.is_lost or @is_lost == (Track.read.calls.size > 0)

    // In the last three claims' cases, no homing is needed, or the first begins within reach.
    invariant if before.needs_no_homing(slips) { not @is_lost }
    invariant if before.is_lost and before.can_home_after(0, reach, slips) { tally.homings == 0 }
    invariant if @is_lost
        and not before.is_lost
        and before.can_home_after(1, reach - discard_margin(), slips) {
      tally.homings == 0 and tally.passes >= 1 and @offset.abs() <= reach
    }

    decreases max_homings - tally.homings + Int(not @is_lost)

    if @is_lost {
      if tally.homings == max_homings {
        fail StillLost { correction: tally.correction, passes: tally.passes }
      }

      @try_homing(reach, slips, edit tally)
    }

    if not @is_lost and @read_word(index, slips, edit tally) is some(data) {
      return tally.recovered(data)
    }
  }
}

// What a recovering read has done so far. The next pass has the slips in `slips[passes]`.
data Tally { correction: Int = 0, passes: Int = 0, homings: Int = 0 }

fn Tally.recovered(self, data: u64) -> Recovered {
  Recovered { data, correction: @correction, passes: @passes, homings: @homings }
}

// Returns a word's data, or none if the track is now lost. A read that corrects two cells is
// discarded, since two slips can look just like another word that's read with one slip after a slip
// that waited. Without `inline` here and below, a recovering read is about 3% slower.
inline fn Track.read_word(edit self, index: Int, slips: [List<Slip>], edit tally: Tally) -> u64? {
  for _ in 0..2 {
    own = slips_in_pass(slips, tally.passes)
    tally.passes += 1
    mended = @read(index, own) catch _ { return none }
    tally.correction += mended.correction
    if mended.correction.abs() <= 1 { return mended.data }
  }

  @is_lost = true
  none
}

// Makes one of a recovering read's homings. If it fails, the track is still lost.
inline fn Track.try_homing(edit self, reach: Int, slips: [List<Slip>], edit tally: Tally) {
  tally.homings += 1
  homed = @home(reach, slips[min(tally.passes, slips.size)..]) catch failed {
    proof drifts_add_up(slips, tally.passes, failed.passes)
    tally.passes += failed.passes
    return
  }

  proof drifts_add_up(slips, tally.passes, homed.passes)
  tally.passes += homed.passes
  tally.correction += homed.correction
}

fn slips_in_pass(slips: [List<Slip>], pass: Int) -> [Slip] {
  if pass < slips.size { slips[pass] } else { [] }
}

// Does for a homing what `sense` does for word 0, from `ahead` cells past it. A `require` on
// `sweep` would serve both, but makes every read slower.
// allow(slow-guard): it's the same check as in `sense`, and costs as little.
inline fn Track.sense_start(edit self, ahead: Int, slips: [Slip]) -> List<Cells> {
  require are_shifts_of_a_read(slips, @layout)

  @sweep(0, ahead, slips)
}

inline fn are_shifts_of_a_read(slips: [Slip], layout: Layout) -> Bool {
  slips.all(slip => slip.shift_number() < layout.shifts_per_read())
}

// Makes a pass that begins `ahead` cells past this word. Only its slips are added to the offset.
inline fn Track.sweep(edit self, index: Int, ahead: Int, slips: [Slip]) -> List<Cells> {
  require 0 <= index <= @size()

  spec before = old self

  claim @is_moved(before, drift(slips, Int.max_value())) and @is_lost == before.is_lost
  claim result.size == @layout.heads
  claim every head, reading in result {
    before.is_reading(reading, index, ahead, slips, head * @layout.spacing)
  }

  // The offset is only changed at the end, so slips that cancel out can't overflow it.
  var readings = List.filled(@layout.heads, @view(index, ahead)), moved = 0
  in_order = slips.sorted_by(slip => slip.shift_number())
  for done, slip in in_order {
    invariant every head, reading in readings {
      before.is_reading(reading, index, ahead, in_order[..done], head * @layout.spacing)
    }

    moved += slip.distance()
    slipped = @view(index, ahead + moved)
    for head, edit reading in readings {
      invariant every i in 0..head {
        before.is_reading(readings[i], index, ahead, in_order[..done + 1], i * @layout.spacing)
      }

      // A slip may come before this head's first sample, or after its last.
      taken = (slip.shift_number() - head * @layout.spacing).clamp(0, @layout.reading_size())
      proof slip_is_spliced(
        before,
        index,
        ahead,
        in_order,
        done,
        reading,
        slipped,
        head * @layout.spacing,
      )
      reading = cells.splice(reading, slipped, taken)
    }
  }

  proof order_is_ignored(slips, in_order)
  @shift(moved)
  readings
}

// Returns what a head would read for this word if the track were `moved` cells farther ahead.
fn Track.view(self, index: Int, moved: Int) -> Cells {
  require 0 <= index <= @size()  // Homing looks for word 0 even if there are no words.

  claim @is_view(result, index, @offset + moved)
  claim never panics

  offset = i128(@offset) + moved
  proof slots_are_joined(self, index, offset)
  if offset == 0 { return @slot(index) }
  size = @layout.reading_size()
  start = index + Int(offset.floor_div(size))
  missed = Int(offset.floor_mod(size))
  cells.first(@slot(start).shr(missed).bit_or(@slot(start + 1).shl(size - missed)), size)
}

// The track is blank before its first word and after its last.
fn Track.slot(self, index: Int) -> Cells { @slots.get(index) else u128.zero }

fn Slip.shift_number(self) -> ShiftNumber {
  match self {
    :skip(number) | :repeat(number) => number
  }
}

fn Slip.distance(self) -> Int {
  match self {
    :skip(_) => 1
    :repeat(_) => -1
  }
}

// The data that a word of the track holds.
pub spec fn Track.stored(self, index: Int) -> u64? { @layout.decode(@word(index)) }

// A word's cells. The track is blank before its first word and after its last.
pub spec fn Track.word(self, index: Int) -> Cells {
  if 0 <= index < @slots.size { @slots[index].shr(1) } else { u128.zero }
}

// The track is this many cells ahead of where it was, and has the same layout and words.
pub spec fn Track.is_moved(self, before: Track, distance: Int) -> Bool {
  @offset == before.offset + distance
    and @slots == before.slots
    and identical(@layout, before.layout)
}

// Whether a cell of the track is 1, counting from the blank before this word.
pub spec fn Track.cell(self, index: Int, place: Int) -> Bool {
  size = @layout.word_size() + 3
  is_set(@word(index + place.floor_div(size)), place.floor_mod(size) - 1)
}

// How far the slips have put the track ahead, by the end of this shift.
pub spec fn drift(slips: [Slip], shift: Int) -> Int { slips.sum(slip => slip.drift(shift)) }

// How far the slips of the first passes put the track ahead.
pub spec fn total_drift(slips: [List<Slip>], passes: Int) -> Int {
  if passes <= 0 { return 0 }
  total_drift(slips, passes - 1)
    + if passes <= slips.size { drift(slips[passes - 1], Int.max_value()) } else { 0 }
}

// How far out of line the slips of the first passes would leave the track, with no correction.
spec fn Track.cells_out_after(self, slips: [List<Slip>], passes: Int) -> Int {
  (@offset + total_drift(slips, passes)).abs()
}

// Whether a recovering read is within the guarantee from the start. Its second pass only matters if
// the first leaves the track two cells out.
spec fn Track.needs_no_homing(self, slips: [List<Slip>]) -> Bool {
  not @is_lost
    and @offset.abs() <= 1
    and (slips.size == 0 or slips[0].size <= 1)
    and (@cells_out_after(slips, 1) <= 1 or slips.size <= 1 or slips[1].size <= 1)
}

// Whether the slips of the first passes leave the track within reach, and no later pass slips
// twice.
spec fn Track.can_home_after(self, passes: Int, reach: Int, slips: [List<Slip>]) -> Bool {
  @cells_out_after(slips, passes) <= reach and slip_once_each(slips, passes)
}

// How much farther a recovering read may move the track before its first homing. If its first read
// is discarded, that one and the next may correct 2 cells each, and the next may slip by 1.
spec fn discard_margin() -> Int {
  began_with_discard = Track.read.calls.size > 0
    and Track.read.calls[0].result is some(mended)
    and mended.correction.abs() == 2
  if began_with_discard { 2 + 2 + 1 } else { 0 }
}

// Whether every pass from this one on has one slip or none.
pub spec fn slip_once_each(slips: [List<Slip>], from: Int) -> Bool {
  every pass, own in slips { pass < from or own.size <= 1 }
}

pub spec fn Slip.drift(self, shift: Int) -> Int {
  match self {
    :skip(number) => if number <= shift { 1 } else { 0 }
    :repeat(number) => if number <= shift { -1 } else { 0 }
  }
}

// Whether this is what a head reads from `ahead` cells past a word, if it takes its first sample
// after shift `delay`.
pub spec fn Track.is_reading(
  self,
  reading: Cells,
  index: Int,
  ahead: Int,
  slips: [Slip],
  delay: Int,
) -> Bool {
  every i in 0..128 {
    is_set(reading, i)
      == (i < @layout.word_size() + 3
        and @cell(index, i + @offset + ahead + drift(slips, delay + i)))
  }
}

pub spec fn Track.is_in_range(self, index: Int, slips: [Slip]) -> Bool {
  0 <= index < @slots.size
    and every slip in slips { slip.shift_number() < @layout.shifts_per_read() }
}

// Whether a read's only slip is left for the next read to correct. README.md has this as a table.
pub spec fn Track.waits(self, index: Int, slip: Slip) -> Bool {
  last_shifts = match (@offset, slip) {
    (0, :skip(_)) => 2
    (0, :repeat(_)) => 1
    (-1, :skip(_)) => 1
    (1, :skip(_)) => if index == @slots.size - 1 { 3 } else { 0 }
    (1, :repeat(_)) => 2
    else => 0
  }

  // They count back from where the last head that's on finishes.
  unseen = if @layout.off_head == @layout.heads - 1 { @layout.spacing } else { 0 }
  slip.shift_number() >= @layout.shifts_per_read() - unseen - last_shifts
}
