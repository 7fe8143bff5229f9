// Times each call on a million random words of 64 bits, for a few run limits.
import random
import sliptrack { Cells, Layout, Slip, Track }

const word_count = 1_000_000

// Prints the best time of several rounds, and checks the answers by their sum.
inline fn time(name: Str, expected: [u64], answer_at: fn(Int) -> u64) {
  var best = 1h
  for round in 0..5 {
    // Each round leaves out a few more words, or the compiler would do the work just once.
    start = Clock.monotonic()
    var total = u64(0)
    for index in round..word_count { total = total +% answer_at(index) }
    best = min(best, Clock.monotonic() - start)

    for answer in expected[round..] { total = total -% answer }
    if total != 0 { panic("{name} gave a wrong answer") }
  }

  nanoseconds = best.float_seconds() * 1e9 / F64(word_count)
  Console.print("  {name.pad_end(24)}{nanoseconds.to_fixed(1).pad_start(6)} ns a word")
}

fn mend_at(layout: Layout, readings: [Cells], index: Int) -> u64 {
  mended = layout.mend(readings[2 * index..2 * index + 2]) catch e { panic("{e}") }
  mended.data
}

fn time_layout(max_run: Int) {
  start = Clock.monotonic()
  layout = Layout.new(data_bits: 64, max_run: max_run, heads: 2, spacing: max_run)
  setup = Clock.monotonic() - start
  Console.print("runs of up to {max_run}: {layout.word_size()} cells, set up in {setup}")

  var rng = random.new(1), track = Track.new(layout, word_count)
  var data = List<u64>(), words = List<Cells>(), slips = List<Slip>()
  var clean = List<Cells>(), slipped = List<Cells>()
  for index in 0..word_count {
    data.push(rng.next())
    words.push(layout.encode(data[index]))
    shift = rng.below(layout.shifts_per_read())
    slips.push(if rng.chance(0.5) { :skip(shift) } else { :repeat(shift) })
    track.write(index, data[index])
    clean.append(track.sense(index))
    slipped.append(track.sense(index, [slips[index]]))
    track.shift(-track.offset)
  }

  time("encode", words.map(word => word.low), i => {
    word = layout.encode(data[i]) catch e { panic("{e}") }
    word.low
  })

  time("mend with no slip", data, i => mend_at(layout, clean, i))
  time("mend a slip", data, i => mend_at(layout, slipped, i))
  time("simulate and mend a slip", data, i => {
    mended = track.read(i, [slips[i]]) catch e { panic("{e}") }
    mended.data
  })
}

fn main() {
  for max_run in [2, 6, 32] { time_layout(max_run) }
}
