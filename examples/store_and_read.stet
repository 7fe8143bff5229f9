import sliptrack { Layout, Slip, Track }

// Reads word 7. The simulated track makes these slips, which have a list for each pass.
fn show_read(edit track: Track, slips: [List<Slip>]) {
  got = track.read_recovering(index: 7, reach: 100, max_homings: 3, slips: slips) catch lost {
    Console.print("no data: {lost}")
    return
  }

  Console.print("{got.data.hex(6)}, correction {got.correction}, homings {got.homings}")
}

fn main() {
  // This fails if the heads are too close together to repair every slip.
  layout = Layout.new(data_bits: 64, max_run: 6, heads: 2, spacing: 6)
  var track = Track.new(layout, size: 100)
  track.write(7, 0xc0ffee)

  show_read(edit track, [])                        // Nothing slips.
  show_read(edit track, [[:skip(30)]])             // One slip is repaired in the same pass.
  show_read(edit track, [[:skip(20), :skip(40)]])  // After two, it homes and reads again.
}
