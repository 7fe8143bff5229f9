import system { FakeLog, FakeStdout }

const readme: Str = embed "../README.md"
const source: Str = embed "own_simulator.stet"

test "the example's own tape is mended, homed, and read with a stuck head off" {
  var stdout = FakeStdout.new()
  code = with Console = edit stdout, Log = FakeLog.new() { main() }
  expect code == 0
  expect stdout.out.utf8_lossy() == """
    one skip: decade
    two skips: lost
    after homing: decade
    head 0 stuck: lost
    head 0 off: decade

    """
}

test "README.md's code for a simulator of one's own is copied from the example" {
  after_start = readme.split_text("```stet\n").last() else panic("a split has at least one part")
  (code, _) = after_start.cut_text("```")
  expect code.contains("fn read_word") and source.contains(code)
}
