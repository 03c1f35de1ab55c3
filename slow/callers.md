# Callers
Programs that slow/importers.sh ships, along with README.md's examples.

## Every call
It uses types that the package's own proofs don't, and asks for its own guards to be proved.

```stet
must only panic explicitly

import local/fairmap { FairMap }

data Page { site: Text, number: u32 }
unique type Buffer { bytes: List<u8> }

fn main() {
  var map = FairMap<u8, Page, Buffer>.new(budget: 10)
  (a, b) = (Page { site: "a", number: 1 }, Page { site: "b", number: 2 })
  map.set_owner(1, share: 6, guarantee: 2)
  map.set_owner(2, share: 4)
  _ = map.insert(1, a, Buffer { bytes: [7] }, weight: 3, lifetime: 5)
  _ = map.insert(2, b, Buffer { bytes: [] }, weight: 7, idle: 9)
  Console.print("{map.would_evict(1, b, 1).size} would go")

  _ = map.pin(1, a)
  _ = map.set_weight(1, a, 2)
  _ = map.set_importance(1, a, 1)
  _ = map.touch(1, a)
  _ = map.renew(1, a, lifetime: 20)
  _ = map.unpin(1, a)
  Console.print("{map.advance(map.next_deadline() else 0).size} expired at {map.now}")
  Console.print("{map.get(1, a)?.bytes.size else 0} byte weighs {map.entry(1, a)?.weight else 0}")

  _ = map.remove(1, a)
  _ = map.remove_owner(2)
  (keys, used) = (map.keys(1)?.size else 0, map.usage(1)?.used else 0)
  Console.print("{map.owners().size} owner has {keys} and {used}")
}
```
This prints `1 would go`, `1 expired at 9`, `1 byte weighs 2` and `1 owner has 0 and 0`.

## An edit in a short main
It doesn't follow README.md's rule for `get`, so its proof rests on the claims of `insert`.

```stet
import local/fairmap { FairMap }

fn main() {
  var map = FairMap<Text, Text, Text>.new(budget: 100)
  map.set_owner("shop", share: 60)
  _ = map.insert("shop", "a", "0", weight: 1)
  if edit map.get("shop", "a") is some(v) { v = "1" }
  Console.print(map.get("shop", "a") else "missing")
}
```
This prints `1`.

## The same edit, by the rule
A main that reads the value back by `entry`, as this one does, only proves if it follows the rule.

```stet
import local/fairmap { FairMap }

fn set_to_one(edit map: FairMap<Text, Text, Text>) {
  if edit map.get("shop", "a") is some(v) { v = "1" }
}

fn main() {
  var map = FairMap<Text, Text, Text>.new(budget: 100)
  map.set_owner("shop", share: 60)
  _ = map.insert("shop", "a", "0", weight: 1)
  set_to_one(edit map)
  Console.print("{map.entry("shop", "a")?.value else "missing"}")
}
```
This prints `1`.

## Claims that rest on the package's
Its proof needs the claims of every call that changes the map.

```stet
import local/fairmap { FairMap }

type Cache = FairMap<Text, Text, Text>

fn store(edit cache: Cache, key: Str) -> Bool {
  claim if result { cache.entry("shop", key) is not none }

  cache.insert("shop", key, "0", weight: 1, lifetime: 5) is :stored(..)
}

fn resize(edit cache: Cache, key: Str) {
  claim (cache.entry("shop", key) is none) == ((old cache).entry("shop", key) is none)

  _ = cache.set_weight("shop", key, 2)
}

fn keep(edit cache: Cache, key: Str) {
  claim cache.used <= old cache.used

  _ = cache.set_importance("shop", key, 1)
  _ = cache.touch("shop", key)
  _ = cache.renew("shop", key, lifetime: 20)
  _ = cache.pin("shop", key)
  _ = cache.unpin("shop", key)
}

fn forget(edit cache: Cache, key: Str) {
  claim cache.now >= 9 and cache.usage("shop") is none

  _ = cache.advance(9)
  _ = cache.remove("shop", key)
  _ = cache.remove_owner("shop")
}

fn main() {
  var cache = Cache.new(budget: 10)
  cache.set_owner("shop", share: 6)
  if store(edit cache, "a") { resize(edit cache, "a") }
  keep(edit cache, "a")
  Console.print("{cache.used} used")
  forget(edit cache, "a")
  Console.print("{cache.used} used")
}
```
This prints `2 used` and `0 used`.

## Edits of records and arrays
The edits branch and loop, and one map is a field of the caller's own type.

```stet
import local/fairmap { FairMap }

data Session { user: Text, visits: Int, pages: List<Text> }
type Site { sessions: FairMap<Text, Text, Session> }
type Pages = FairMap<Int, Int, [u8; 4096]>

fn Session.visit(edit self, page: Str) {
  @visits += 1
  if @pages.size >= 10 { _ = @pages.remove(0) }
  if not @pages.has(page) { @pages.push(page) }
}

fn Site.visit(edit self, token: Str, page: Str) {
  if edit @sessions.get("shop", token) is some(session) { session.visit(page) }
}

fn stamp(edit page: [u8; 4096]) {
  for edit byte in page { byte = 7 }
}

fn stamp_page(edit pages: Pages, key: Int) {
  if edit pages.get(1, key) is some(page) { stamp(edit page) }
}

fn main() {
  var site = Site { sessions: FairMap.new(budget: 100) }
  site.sessions.set_owner("shop", share: 60)
  _ = site.sessions.insert("shop", "t", Session { user: "ann", visits: 0, pages: [] }, weight: 1)
  for page in ["a", "b"] {
    _ = site.sessions.advance(1)
    if site.sessions.set_weight("shop", "t", 2) is :changed(_) { site.visit("t", page) }
  }

  if site.sessions.get("shop", "t") is some(session) { Console.print("{session.visits} visits") }

  var pages = Pages.new(budget: 100)
  pages.set_owner(1, share: 60)
  for key in 0..5 { _ = pages.insert(1, key, [0; 4096], weight: 1) }
  for key in 0..9 { stamp_page(edit pages, key) }
  if pages.get(1, 4) is some(page) { Console.print("stamped {page[9]}") }
}
```
This prints `2 visits` and `stamped 7`.

## An edit that prints, returns a value and may fail

```stet
import local/fairmap { FairMap }

type Carts = FairMap<Text, Text, List<Text>>
data Full {}

fn restock(edit cart: List<Text>, items: [Str]) -> Int {
  for item in items {
    if cart.size > 5 { fail Full {} }
    if item == "" { continue }
    Console.print("adding {item}")
    cart.push(item)
  }

  cart.sort()
  cart.size
}

fn restock_cart(edit carts: Carts, site: Str, token: Str, items: [Str]) -> Int? {
  if edit carts.get(site, token) is some(cart) { restock(edit cart, items) } else { none }
}

fn main() {
  var carts = Carts.new(budget: 10)
  carts.set_owner("shop", share: 10)
  _ = carts.insert("shop", "t", [], weight: 1)
  Console.print("{restock_cart(edit carts, "shop", "t", ["tea", "milk"]) else 0}")
}
```
This prints `adding tea`, `adding milk` and `2`.
