// Counts what goes wrong when one pass has two slips, for plain reads and recovering ones.
import random { Rng }
import sliptrack { Layout, Slip, Track }

data Tally { refused: Int = 0, wrong: Int = 0, out_of_line: Int = 0, wrong_recovering: Int = 0 }

fn random_slip(edit rng: Rng, layout: Layout) -> Slip {
  shift = rng.below(layout.shifts_per_read())
  if rng.chance(0.5) { :skip(shift) } else { :repeat(shift) }
}

// Each read is of the middle of three new numbers of this many bits, and begins `start` cells
// ahead.
fn tally_pairs(count: Int, bits: Int, start: Int, heads: Int = 2, off_head: Int? = none) -> Tally {
  var layout = Layout.new(data_bits: 64, max_run: 6, heads: heads, spacing: 6)
  if off_head is some(head) { layout.switch_off_head(head) }
  var rng = random.new(1), track = Track.new(layout, 3), tally = Tally {}
  for _ in 0..count {
    numbers = List.filled_by(3, _ => rng.next() >> (64 - bits))
    for index, number in numbers { track.write(index, number) }
    stored = numbers[1]
    pair: List<Slip> = [random_slip(edit rng, layout), random_slip(edit rng, layout)]

    // An earlier refusal may have left the track lost.
    _ = track.home(100)
    track.shift(start)
    if track.read_recovering(1, 100, 3, [pair]).data != stored { tally.wrong_recovering += 1 }

    track.shift(start - track.offset)
    mended = track.read(1, pair) catch _ {
      tally.refused += 1
      continue
    }

    if mended.data != stored { tally.wrong += 1 }
    if track.offset != 0 { tally.out_of_line += 1 }
  }

  tally
}

fn main() {
  count = 10_000_000
  for bits in [64, 8] {
    Console.print("{count.with_commas()} pairs of slips, in numbers of {bits} bits")
    for start in -1..=1 {
      Console.print("  from an offset of {start}: {tally_pairs(count, bits, start)}")
    }

    Console.print("  three heads, all on: {tally_pairs(count, bits, 0, heads: 3)}")
    for head in 0..3 {
      tally = tally_pairs(count, bits, 0, heads: 3, off_head: head)
      Console.print("  three heads, head {head} off: {tally}")
    }
  }
}
