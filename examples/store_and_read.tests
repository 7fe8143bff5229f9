import system { FakeLog, FakeStdout }

const readme: Str = embed "../README.md"
const source: Str = embed "store_and_read.stet"

test "README.md shows the first example in full, with what it prints" {
  var stdout = FakeStdout.new()
  code = with Console = edit stdout, Log = FakeLog.new() { main() }
  expect code == 0
  expect readme.contains("```text\n{stdout.out.utf8_lossy()}```")

  // A user imports the package by the name that they added it under.
  expect readme.contains("```stet\n{source.replace("import sliptrack", "import me/sliptrack")}```")
}
