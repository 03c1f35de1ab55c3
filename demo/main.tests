import system { FakeLog, FakeStdout }

test "the crawler loses its pages, and nobody else loses anything" {
  var stdout = FakeStdout.new()
  code = with Console = edit stdout, Log = FakeLog.new() { main() }
  expect code == 0
  expect stdout.out.utf8_lossy().lines().filter(line => line.starts_with("  ")) == [
    "  evicted crawler/page-1",
    "  refused: the owner would be over its share, and nobody further over can make room",
    "  evicted crawler/page-2",
    "  evicted crawler/page-3",
  ]
}
