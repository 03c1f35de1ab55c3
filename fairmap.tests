type Cache = FairMap<Text, Text, Text>

// Makes a map from each owner's name, share and guarantee.
fn cache_of(budget: Size, owners: [(Str, Size, Size)]) -> Cache {
  var cache = Cache.new(budget)
  for (owner, share, guarantee) in owners { cache.set_owner(owner, share, guarantee) }
  cache
}

test "an owner may use idle space far beyond its share" {
  var cache = cache_of(10, [("ann", 1, 0), ("bob", 9, 9)])
  expect cache.insert("ann", "a", "apple", 10) is :stored(..)
  expect cache.get("ann", "a") == "apple" and cache.used == 10
  expect cache.usage("ann") == Usage { share: 1, guarantee: 0, used: 10 }
}

test "two owners that use the same key have two entries" {
  var cache = cache_of(10, [("ann", 5, 0), ("bob", 5, 0)])
  _ = cache.insert("ann", "a", "apple", 1)
  expect cache.get("bob", "a") is none and cache.remove("bob", "a") is none
  _ = cache.insert("bob", "a", "avocado", 1)
  expect cache.get("ann", "a") == "apple" and cache.get("bob", "a") == "avocado"
}

test "a replaced entry is handed back, and its space is reused" {
  var cache = cache_of(10, [("ann", 10, 0)])
  _ = cache.insert("ann", "a", "apple", 8)
  expect cache.insert("ann", "a", "apricot", 10) is :stored(some(replaced))
    and replaced.value == "apple"
  expect cache.used == 10
}

test "a value can be changed in place, and removed" {
  var cache = cache_of(10, [("ann", 10, 0)])
  _ = cache.insert("ann", "a", "apple", 3)
  if edit cache.get("ann", "a") is some(value) { value.add(" pie") }
  expect cache.remove("ann", "a")?.value == "apple pie"
  expect cache.used == 0 and cache.entry("ann", "a") is none
}

test "a refused value is handed back with the reason" {
  var cache = cache_of(10, [("ann", 10, 0)])
  expect cache.insert("eve", "a", "apple", 1) is :refused(:unknown_owner, "apple")
  expect cache.insert("ann", "a", "apple", each(0, -1, Int.min_value()))
    is :refused(:weight_not_positive, "apple")
  expect cache.insert("ann", "a", "apple", each(11, Int.max_value()))
    is :refused(:heavier_than_budget, "apple")
  expect cache.used == 0
}

test "guarantees have to fit in their shares, and together in the budget" {
  var cache = cache_of(10, [("ann", 20, 6)])
  expect cache.set_owner("bob", 3, 4) fails :guarantee_over_share
  expect cache.set_owner("bob", 5, 5) fails :guarantees_over_budget
  expect cache.owners() == ["ann"]
  cache.set_owner("ann", 20, 10)
  expect cache.guaranteed == 10
}

test "removing an owner hands back its entries, and frees its guarantee" {
  var cache = cache_of(10, [("ann", 10, 10)])
  _ = cache.insert("ann", "a", "apple", 3)
  expect cache.keys("ann") == ["a"]
  expect cache.remove_owner("ann") is some(entries) and entries.get("a")?.value == "apple"
  expect cache.used == 0 and cache.guaranteed == 0
  expect cache.keys("ann") is none and cache.remove_owner("ann") is none
}
