# Callers
Programs that slow/importers.sh ships, along with README.md's examples.

## Every call
It uses types that the package's own proofs don't, and asks for its own guards to be proved.

```stet
must only panic explicitly

import local/fairmap { FairMap }

data Page { site: Text, number: u32 }
unique type Buffer { bytes: List<u8> }

fn main() {
  var map = FairMap<u8, Page, Buffer>.new(budget: 10)
  (a, b) = (Page { site: "a", number: 1 }, Page { site: "b", number: 2 })
  map.set_owner(1, share: 6, guarantee: 2)
  map.set_owner(2, share: 4)
  _ = map.insert(1, a, Buffer { bytes: [7] }, weight: 3, lifetime: 5)
  _ = map.insert(2, b, Buffer { bytes: [] }, weight: 7, idle: 9)
  Console.print("{map.would_evict(1, b, 1).size} would go")

  _ = map.pin(1, a)
  _ = map.set_weight(1, a, 2)
  _ = map.set_importance(1, a, 1)
  _ = map.touch(1, a)
  _ = map.renew(1, a, lifetime: 20)
  _ = map.unpin(1, a)
  Console.print("{map.advance(map.next_deadline() else 0).size} expired at {map.now}")
  Console.print("{map.get(1, a)?.bytes.size else 0} byte weighs {map.entry(1, a)?.weight else 0}")

  _ = map.remove(1, a)
  _ = map.remove_owner(2)
  (keys, used) = (map.keys(1)?.size else 0, map.usage(1)?.used else 0)
  Console.print("{map.owners().size} owner has {keys} and {used}")
}
```
This prints `1 would go`, `1 expired at 9`, `1 byte weighs 2` and `1 owner has 0 and 0`.

## An edit in a short main
It doesn't follow README.md's advice on `get`, so its proof rests on the claims of `insert`.

```stet
import local/fairmap { FairMap }

fn main() {
  var map = FairMap<Text, Text, Text>.new(budget: 100)
  map.set_owner("shop", share: 60)
  _ = map.insert("shop", "a", "0", weight: 1)
  if edit map.get("shop", "a") is some(v) { v = "1" }
  Console.print(map.get("shop", "a") else "missing")
}
```
This prints `1`.
