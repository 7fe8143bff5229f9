// Stores a message on a track that slips in nearly every read, and shows what the heads saw.
import sliptrack { Cells, Layout, Slip, Track }

fn draw(row: Cells, size: Int) -> Text {
  var text = ""
  for place in 0..size {
    text.add(if row.shr(place).low & 1 == 1 { "#" } else { "." })
  }

  text
}

// Does what `track.read` does, a step at a time.
fn show_read(edit track: Track, index: Int, slips: [Slip]) {
  readings = track.sense(index, slips)
  mended = track.layout.mend(readings)
  track.shift(mended.correction)

  size = track.layout.word_size()
  Console.print("word {index}, with slips {slips}")
  for head, reading in readings {
    Console.print("  head {head}  {draw(reading, track.layout.reading_size())}")
  }

  Console.print("  mended   {draw(track.layout.encode(mended.data), size)}")
  letters = u32(mended.data).be_bytes().utf8_lossy()
  Console.print("  holds \"{letters}\", and the corrective shift is {mended.correction}\n")
}

fn main() {
  layout = Layout.new(data_bits: 32, max_run: 4, heads: 3, spacing: 2)
  Console.print("32 bits take {layout.word_size()} cells, with no run longer than 4.\n")

  var track = Track.new(layout, 3)
  for index, letters in ["mind", " the", " gap"] { track.write(index, letters.bytes.load_be32(0)) }
  show_read(edit track, 0, [])
  show_read(edit track, 1, [:skip(14)])
  show_read(edit track, 2, [:repeat(22)])

  _ = track.read(0, [:skip(9), :skip(25)]) catch e { Console.print("Two skips in a word: {e}.") }
  _ = Layout.new(data_bits: 32, max_run: 4, heads: 3, spacing: 1) catch e {
    Console.print("A spacing of 1: {e}.")
  }
}
