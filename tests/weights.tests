// Changing an entry's weight in place, as a caller sees it.

import fairmap { Refusal, Usage }
import ./helpers { Cache, ann_and_bob, deadline_of, expect_handed_back, store }

// Changes one of ann's entries, and returns the owner and key of each that was evicted.
fn reweigh(edit cache: Cache, key: Str, weight: Int) -> List<Text> fails Refusal {
  match cache.set_weight("ann", key, weight) {
    :changed(evicted) => {
      expect_handed_back(evicted, cache)
      expect cache.entry("ann", key)?.weight == weight
      evicted.map(gone => "{gone.owner}/{gone.key}")
    }
    :refused(reason) => fail reason
    :no_such_entry => panic("ann has no such entry")
  }
}

test "a weight that fits evicts nothing, and the space that's given up is idle" {
  var cache = ann_and_bob()
  store(edit cache, "ann", "a", 10, importance: 3)
  for weight in [30, 30, 5] {
    expect reweigh(edit cache, "a", weight).is_empty()
    expect cache.usage("ann")?.used == weight and cache.used == weight
  }

  expect cache.entry("ann", "a") is some(entry) and entry.value == "a" and entry.importance == 3
  store(edit cache, "bob", "x", 95)
}

test "a change of weight restarts neither limit" {
  var cache = ann_and_bob()
  expect cache.insert("ann", "s", "s", 10, lifetime: 25, idle: 10) is :stored([], _)
  expect cache.advance(9).is_empty() and reweigh(edit cache, "s", 20).is_empty()
  expect deadline_of(cache, "s") == 10
  expect cache.touch("ann", "s") and deadline_of(cache, "s") == 19
  expect cache.advance(18).is_empty() and reweigh(edit cache, "s", 30).is_empty()
  expect cache.touch("ann", "s") and deadline_of(cache, "s") == 25
  expect cache.advance(25) is [gone] and gone.key == "s" and gone.entry.weight == 30
}

test "a reweighed entry keeps its place in the order of eviction" {
  var cache = ann_and_bob()
  for key in ["a", "b", "c"] { store(edit cache, "ann", key, 20) }
  expect reweigh(edit cache, "a", 30).is_empty()
  expect cache.insert("bob", "x", "x", 50) is :stored([gone], _)
    and gone.key == "a"
    and gone.entry.weight == 30
}

test "room for a heavier entry comes from the owner furthest over its share" {
  var cache = ann_and_bob()
  for key in ["w", "x", "y", "z"] { store(edit cache, "bob", key, 20) }
  store(edit cache, "ann", "a", 20)
  expect reweigh(edit cache, "a", 50) == ["bob/w", "bob/x"]
  expect cache.used == 90
}

test "a heavier entry isn't evicted to make room for itself, though it's the least important" {
  var cache = ann_and_bob()
  store(edit cache, "ann", "a", 25)
  store(edit cache, "ann", "b", 25, importance: 1)
  store(edit cache, "bob", "x", 50)
  expect reweigh(edit cache, "a", 40) == ["ann/b"]
  expect reweigh(edit cache, "a", 60) fails :over_share
  expect cache.entry("ann", "a")?.weight == 40
}

test "a refused weight changes nothing, and a missing entry is reported before any refusal" {
  var cache = ann_and_bob()
  cache.set_owner("ann", share: 100)
  cache.set_owner("bob", share: 50, guarantee: 50)
  rows = [("bob", "x", 50), ("ann", "a", 30), ("ann", "b", 10)]
  for (owner, key, weight) in rows { store(edit cache, owner, key, weight) }

  expect reweigh(edit cache, "a", 60) fails :protected
  expect reweigh(edit cache, "a", each(0, Int.min_value())) fails :weight_not_positive
  expect reweigh(edit cache, "a", each(101, Int.max_value())) fails :heavier_than_budget
  for (owner, key, weight) in rows {
    expect cache.entry(owner, key) is some(entry) and entry.value == key and entry.weight == weight
  }

  expect cache.set_weight(each("ann", "eve"), "x", each(0, 1, 101)) is :no_such_entry
  expect cache.used == 90
}

test "an overdue entry's weight can be changed, and stays overdue" {
  var cache = ann_and_bob()
  expect cache.insert("ann", "a", "a", 10, lifetime: 5) is :stored([], _)
  expect cache.pin("ann", "a") and cache.advance(8).is_empty()
  expect reweigh(edit cache, "a", 20).is_empty()
  expect cache.usage("ann") == Usage { share: 50, guarantee: 0, used: 20, pinned: 20 }
  expect deadline_of(cache, "a") == 5 and not cache.touch("ann", "a")
  expect cache.unpin("ann", "a") is :expired(entry) and entry.weight == 20
  expect cache.usage("ann") == Usage { share: 50, guarantee: 0, used: 0, pinned: 0 }
}

test "a pinned entry can't grow the pins past the share, even in idle space" {
  var cache = ann_and_bob()
  for key in ["a", "b"] {
    store(edit cache, "ann", key, 10)
    expect cache.pin("ann", key)
  }

  expect reweigh(edit cache, "a", each(41, 90)) fails :pins_over_share
  expect reweigh(edit cache, "a", 40).is_empty() and cache.usage("ann")?.pinned == 50
  store(edit cache, "bob", "x", 50)
}

test "an entry can't outgrow its share behind a guarantee, even in idle space" {
  var cache = ann_and_bob()
  cache.set_owner("ann", share: 10, guarantee: 1)
  store(edit cache, "ann", "a", 1)
  expect reweigh(edit cache, "a", 101) fails :heavier_than_budget
  expect reweigh(edit cache, "a", each(11, 100)) fails :heavier_than_share
  expect reweigh(edit cache, "a", 10).is_empty()

  cache.set_owner("ann", share: 10)
  expect reweigh(edit cache, "a", 100).is_empty()
}

test "an entry that new terms leave over both limits can stay or shrink, and can't grow" {
  var cache = ann_and_bob()
  store(edit cache, "ann", "a", 30)
  expect cache.pin("ann", "a")
  cache.set_owner("ann", share: 10, guarantee: 1)
  for weight in [30, 20] { expect reweigh(edit cache, "a", weight).is_empty() }
  expect reweigh(edit cache, "a", 21) fails :heavier_than_share
  expect cache.usage("ann") == Usage { share: 10, guarantee: 1, used: 20, pinned: 20 }
}
