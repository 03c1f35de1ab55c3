// What the tests share. tests/model.tests uses none of it, so that it stays an independent check.

import fairmap { FairMap, Refusal }

// Each entry that these helpers store has its key as its value.
pub type Cache = FairMap<Text, Text, Text>

// For tests that need many owners or keys.
pub type Table = FairMap<Int, Int, Int>

// Makes a map from each owner's name, share and guarantee.
pub fn cache_of(budget: Size, owners: [(Str, Size, Size)]) -> Cache {
  var cache = Cache.new(budget)
  for (owner, share, guarantee) in owners { cache.set_owner(owner, share, guarantee) }
  cache
}

pub fn ann_and_bob() -> Cache { cache_of(100, [("ann", 50, 0), ("bob", 50, 0)]) }

// Inserts an entry, and returns the keys that were evicted, or fails with the refusal.
pub fn put(
  edit cache: Cache,
  owner: Str,
  key: Str,
  weight: Int,
  importance: Int = 0,
  lifetime: Int? = none,
  idle: Int? = none,
) -> List<Text> fails Refusal {
  match cache.insert(owner, key, key, weight, importance, lifetime, idle) {
    :stored(evicted, _) => {
      expect_handed_back(evicted, cache)
      evicted.map(gone => gone.key)
    }
    :refused(reason, _) => fail reason
  }
}

// Inserts an entry that has to fit in idle space.
pub fn store(
  edit cache: Cache,
  owner: Str,
  key: Str,
  weight: Int,
  importance: Int = 0,
  lifetime: Int? = none,
  idle: Int? = none,
) {
  expect put(edit cache, owner, key, weight, importance, lifetime, idle).is_empty()
}

// Gives Ann the entries a1, a2 and so on, with these weights, and likewise for other owners.
pub fn fill(edit cache: Cache, owner: Str, weights: [Int]) {
  for at, weight in weights { store(edit cache, owner, "{owner[..1]}{at + 1}", weight) }
}

// Returns the keys that expired.
pub fn advance(edit cache: Cache, time: Int) -> List<Text> {
  expired = cache.advance(time)
  expect_handed_back(expired, cache)
  expired.map(gone => gone.key)
}

// Checks that each entry came back with its value, and has left the map.
pub fn expect_handed_back(entries: [fairmap.Evicted<Text, Text, Text>], cache: Cache) {
  for gone in entries {
    expect gone.entry.value == gone.key and cache.get(gone.owner, gone.key) is none
  }
}

// Returns the deadline of one of Ann's entries.
pub fn deadline_of(cache: Cache, key: Str) -> Int? {
  (cache.entry("ann", key) else panic("ann has no such entry")).deadline
}
