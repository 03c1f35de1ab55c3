import system { FakeLog, FakeStdout }

test "a cart grows until it has evicted the other, and is then refused more" {
  var stdout = FakeStdout.new()
  code = with Console = edit stdout, Log = FakeLog.new() { main() }
  expect code == 0
  expect stdout.out.utf8_lossy() == "dropped the cart of t2\nno room for milk\n"
}
