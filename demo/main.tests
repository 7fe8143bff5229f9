import system { FakeLog, FakeStdout }

test "the demo mends a skip and a repeat" {
  var stdout = FakeStdout.new()
  code = with Console = edit stdout, Log = FakeLog.new() { main() }
  expect code == 0
  expect stdout.out.utf8_lossy() == """
    32 bits take 36 cells, with no run longer than 4.

    word 0, with slips []
      head 0  .#..##..#.##..###..#.#..#..###..##..#..
      head 1  .#..##..#.##..###..#.#..#..###..##..#..
      head 2  .#..##..#.##..###..#.#..#..###..##..#..
      mended   #..##..#.##..###..#.#..#..###..##..#
      holds "mind", and the corrective shift is 0

    word 1, with slips [skip(14)]
      head 0  .###....#.###.#.#.#...##...####..#.#...
      head 1  .###....#.##.##.#.#...##...####..#.#...
      head 2  .###....#.##.##.#.#...##...####..#.#...
      mended   ###....#.###.##.#.#...##...####..#.#
      holds " the", and the corrective shift is -1

    word 2, with slips [repeat(22)]
      head 0  .##.##.###....#.#..#.##..#...####..#.#.
      head 1  .##.##.###....#.#..##.#..#...####..#.#.
      head 2  .##.##.###....#.#...#.#..#...####..#.#.
      mended   ##.##.###....#.#..#.#..#...####..#.#
      holds " gap", and the corrective shift is 1

    Two skips in a word: no word gives these readings with one slip or none.
    A spacing of 1: the heads have to be at least 2 cells apart.

    """
}
