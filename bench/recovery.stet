// Counts the recovering reads that fail or give wrong data, when any shift may slip.
import random { Rng }
import sliptrack { Layout, Slip, Track }

const reach = 100
const max_homings = 3

data Tally { failed: Int = 0, wrong: Int = 0, passes: Int = 0, most_passes: Int = 0 }

fn random_slips(edit rng: Rng, layout: Layout, one_in: Int) -> List<Slip> {
  var slips = List<Slip>()
  for shift in 0..layout.shifts_per_read() {
    if rng.below(one_in) == 0 {
      slips.push(if rng.chance(0.5) { :skip(shift) } else { :repeat(shift) })
    }
  }

  slips
}

// Reads random words of a track that holds random numbers of this many bits. Nothing but the reads
// ever moves it.
fn tally_reads(count: Int, one_in: Int, bits: Int, seed: u64) -> Tally {
  layout = Layout.new(data_bits: 64, max_run: 6, heads: 2, spacing: 6)
  var rng = random.new(seed), track = Track.new(layout, 100), tally = Tally {}
  stored = List.filled_by(track.size(), _ => rng.next() >> (64 - bits))
  for index, data in stored { track.write(index, data) }

  // Slips are drawn for as many passes as a call could make, and drawn again once they're used.
  pass_limit = 1 + max_homings * (6 + 2 * reach / layout.word_size())
  var slips = List.filled_by(pass_limit, _ => random_slips(edit rng, layout, one_in))
  for _ in 0..count {
    index = rng.below(track.size())
    passes = {
      recovered = track.read_recovering(index, reach, max_homings, slips)
      if recovered.data != stored[index] { tally.wrong += 1 }
      recovered.passes
    } catch lost {
      tally.failed += 1
      lost.passes
    }

    for edit used in slips[..passes] { used = random_slips(edit rng, layout, one_in) }
    tally.passes += passes
    tally.most_passes = max(tally.most_passes, passes)
  }

  tally
}

fn main() {
  count = 10_000_000
  for bits in [64, 8] {
    Console.print("{count.with_commas()} reads of numbers of {bits} bits")
    for one_in in [100, 1000, 10_000] {
      tally = tally_reads(count, one_in, bits, seed: 1)
      mean = F64(tally.passes) / F64(count)
      Console.print("  1 slip in {one_in.with_commas()} shifts")
      Console.print("    {tally.failed} failed, and {tally.wrong} gave wrong data")
      Console.print("    {mean.to_fixed(4)} passes a read, and at most {tally.most_passes}")
    }
  }
}
