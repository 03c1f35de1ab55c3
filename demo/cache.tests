import system { FakeLog, FakeStdout }
import ./readme { expect_shown }

const source: Str = embed "cache.stet"

test "the shop takes back space that the crawler borrowed, as README.md shows" {
  var stdout = FakeStdout.new()
  code = with Console = edit stdout, Log = FakeLog.new() { main() }
  expect code == 0
  expect stdout.out.utf8_lossy() == "crawler lost b\ncontents of d\n"
  expect_shown(source, printed: stdout.out.utf8_lossy())
}
