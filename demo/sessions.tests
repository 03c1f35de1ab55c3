import system { FakeLog, FakeStdout }
import ./readme { expect_shown }

const source: Str = embed "sessions.stet"

test "the session that's left idle is cleaned up, and the one that's used isn't" {
  var stdout = FakeStdout.new()
  code = with Console = edit stdout, Log = FakeLog.new() { main() }
  expect code == 0
  expect stdout.out.utf8_lossy() == "welcome back\nclosed bob's session\nplease sign in\n"
  expect_shown(source, printed: stdout.out.utf8_lossy())
}
