import system { FakeLog, FakeStdout }
import ./readme { expect_shown }

const source: Str = embed "carts.stet"

test "a cart grows until it has evicted the other, and is then refused more" {
  var stdout = FakeStdout.new()
  code = with Console = edit stdout, Log = FakeLog.new() { main() }
  expect code == 0
  expect stdout.out.utf8_lossy() == "dropped the cart of t2\nno room for milk\n"
  expect_shown(source, printed: stdout.out.utf8_lossy())
}

test "a cart whose lifetime has ended takes no more items" {
  var carts = Carts.new(budget: 10), stdout = FakeStdout.new()
  carts.set_owner("shop", share: 10)
  _ = carts.insert("shop", "t1", [], weight: 1, lifetime: 3600)
  with Console = edit stdout { add_item(edit carts, 3600, "shop", "t1", "tea") }
  expect stdout.out.utf8_lossy() == "the cart of t1 expired\nplease sign in\n"
}
