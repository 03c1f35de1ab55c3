// The first example that README.md shows. The tests fail if the two differ.

import fairmap { FairMap }

// The types are those of an owner, a key and a value.
type Cache = FairMap<Text, Text, Text>

fn store(edit cache: Cache, owner: Str, key: Str, weight: Int) {
  match cache.insert(owner, key, "contents of {key}", weight) {
    :stored(evicted, _) => for gone in evicted { Console.print("{gone.owner} lost {gone.key}") }
    :refused(reason, _) => Console.print("{key} wasn't stored: {reason}")
  }
}

fn main() {
  var cache = Cache.new(budget: 100)
  cache.set_owner("shop", share: 60, guarantee: 20)
  cache.set_owner("crawler", share: 40)

  for key in ["a", "b", "c"] { store(edit cache, "crawler", key, weight: 30) }
  _ = cache.pin("crawler", "a")
  store(edit cache, "shop", "d", weight: 40)
  Console.print(cache.get("shop", "d") else "missing")
}
