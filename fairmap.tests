// Owners, insertions, evictions and pins. The other tests are in tests/.

import ./tests/helpers { cache_of, fill, put, store }

test "an owner may use idle space far beyond its share" {
  var cache = cache_of(10, [("ann", 1, 0), ("bob", 9, 9)])
  expect cache.insert("ann", "a", "apple", 10) is :stored(..)
  expect cache.get("ann", "a") == "apple" and cache.used == 10
  expect cache.usage("ann") == Usage { share: 1, guarantee: 0, used: 10, pinned: 0 }
}

test "two owners that use the same key have two entries" {
  var cache = cache_of(10, [("ann", 5, 0), ("bob", 5, 0)])
  _ = cache.insert("ann", "a", "apple", 1)
  expect cache.get("bob", "a") is none and cache.remove("bob", "a") is none
  _ = cache.insert("bob", "a", "avocado", 1)
  expect cache.get("ann", "a") == "apple" and cache.get("bob", "a") == "avocado"
}

test "a replaced entry is handed back, and its space is reused" {
  var cache = cache_of(10, [("ann", 10, 0)])
  _ = cache.insert("ann", "a", "apple", 8)
  expect cache.insert("ann", "a", "apricot", 10) is :stored([], some(replaced))
    and replaced.value == "apple"
  expect cache.used == 10
}

test "a value can be changed in place, and removed" {
  var cache = cache_of(10, [("ann", 10, 0)])
  _ = cache.insert("ann", "a", "apple", 3)
  if edit cache.get("ann", "a") is some(value) { value.add(" pie") }
  expect cache.remove("ann", "a")?.value == "apple pie"
  expect cache.used == 0 and cache.entry("ann", "a") is none
}

test "a refused value is handed back with the reason" {
  var cache = cache_of(10, [("ann", 10, 0)])
  expect cache.insert("eve", "a", "apple", 1) is :refused(:unknown_owner, "apple")
  expect cache.insert("ann", "a", "apple", each(0, -1, Int.min_value()))
    is :refused(:weight_not_positive, "apple")
  expect cache.insert("ann", "a", "apple", each(11, Int.max_value()))
    is :refused(:heavier_than_budget, "apple")
  expect cache.used == 0
}

test "guarantees have to fit in their shares, and together in the budget" {
  var cache = cache_of(10, [("ann", 20, 6)])
  expect cache.set_owner("bob", 3, 4) fails :guarantee_over_share
  expect cache.set_owner("bob", 5, 5) fails :guarantees_over_budget
  expect cache.owners() == ["ann"]
  cache.set_owner("ann", 20, 10)
  expect cache.guaranteed == 10
}

test "a guarantee that's left out of new terms isn't kept" {
  var cache = cache_of(100, [("ann", 50, 40)])
  cache.set_owner("ann", share: 60)
  expect cache.usage("ann")?.guarantee == 0 and cache.guaranteed == 0
}

test "removing an owner hands back its entries, and frees its guarantee" {
  var cache = cache_of(10, [("ann", 10, 10)])
  _ = cache.insert("ann", "a", "apple", 3)
  expect cache.keys("ann") == ["a"]
  expect cache.remove_owner("ann") is some(entries) and entries.get("a")?.value == "apple"
  expect cache.used == 0 and cache.guaranteed == 0
  expect cache.keys("ann") is none and cache.remove_owner("ann") is none
}

test "each eviction comes from whoever is then furthest over their share" {
  var cache = cache_of(12, [("ann", 2, 0), ("bob", 4, 0), ("cy", 6, 0)])
  fill(edit cache, "ann", [1, 1, 1, 1, 1])
  fill(edit cache, "bob", [2, 2, 2, 1])
  expect put(edit cache, "cy", "c1", 6) == ["a1", "b1", "a2", "a3", "b2"]
}

test "an owner's least important entries go first, and of those the oldest" {
  var cache = cache_of(4, [("ann", 0, 0), ("bob", 4, 0)])
  for (key, importance) in [
    ("top", Int.max_value()),
    ("old", 0),
    ("low", Int.min_value()),
    ("new", 0),
  ] {
    _ = put(edit cache, "ann", key, 1, importance)
  }

  expect put(edit cache, "bob", "b1", 4) == ["low", "old", "new", "top"]
}

test "a noisy owner evicts its own entries" {
  var cache = cache_of(10, [("ann", 5, 0), ("noisy", 5, 0)])
  fill(edit cache, "ann", [2, 2])
  for n in 0..100 { _ = put(edit cache, "noisy", "n{n}", 1, importance: 99) }
  expect cache.usage("ann")?.used == 4 and cache.usage("noisy")?.used == 6
}

test "one huge entry can't push out an owner that's within its share" {
  var cache = cache_of(10, [("ann", 5, 0), ("noisy", 5, 0)])
  fill(edit cache, "ann", [2, 2])
  fill(edit cache, "noisy", [3, 3])
  expect put(edit cache, "noisy", "huge", 7) fails :over_share
  expect cache.keys("noisy") == ["n1", "n2"] and cache.used == 10
}

test "the inserter gives before an owner that's just as far over" {
  var cache = cache_of(5, [("ann", 2, 0), ("bob", 2, 0)])
  fill(edit cache, "ann", [1, 1, 1])
  fill(edit cache, "bob", [1, 1])
  expect put(edit cache, "bob", "b3", 1) == ["b1"]
}

test "an entry that a guarantee needs is passed over for a lighter one" {
  var cache = cache_of(10, [("ann", 6, 5), ("bob", 5, 0)])
  fill(edit cache, "ann", [6, 2, 2])
  expect put(edit cache, "bob", "b1", 5) fails :protected
  expect cache.used == 10
  expect put(edit cache, "bob", "b1", 4) == ["a2", "a3"]
}

test "an owner can reach its guarantee when the shares add up to more than the budget" {
  var cache = cache_of(10, [("ann", 4, 4), ("bob", 100, 0)])
  fill(edit cache, "ann", [2])
  fill(edit cache, "bob", [2, 2, 2, 2])
  expect put(edit cache, "ann", "a2", 2) == ["b1"]
  expect put(edit cache, "ann", "a3", 2) == ["a1"]
}

test "an entry that grows isn't evicted to make room for itself, and survives a refusal" {
  var cache = cache_of(10, [("ann", 5, 0), ("bob", 5, 4)])
  fill(edit cache, "ann", [3, 3])
  fill(edit cache, "bob", [4])
  expect put(edit cache, "ann", "a1", 7) fails :protected
  expect cache.entry("ann", "a1")?.weight == 3
  expect put(edit cache, "ann", "a1", 6) == ["a2"]
}

test "new terms evict nothing, and apply to the next insertion" {
  var cache = cache_of(4, [("ann", 2, 2), ("bob", 1, 0), ("cy", 1, 0)])
  fill(edit cache, "ann", [1, 1])
  fill(edit cache, "bob", [1, 1])
  cache.set_owner("ann", 0)
  expect cache.used == 4
  expect put(edit cache, "cy", "c1", 1) == ["a1"]
}

test "a plan puts nothing back, even if its last eviction would have been enough" {
  var cache = cache_of(100, [("hog", 50, 0), ("ann", 10, 0)])
  fill(edit cache, "hog", [50])
  fill(edit cache, "ann", List.filled(5, 10))
  expect put(edit cache, "hog", "h2", 25) == ["a1", "a2", "h1"]
  expect cache.used == 55
}

test "an owner's own insertion can leave it below its guarantee" {
  var cache = cache_of(100, [("ann", 50, 50), ("bob", 50, 0)])
  store(edit cache, "ann", "a1", 50, importance: 9)
  fill(edit cache, "bob", [50])
  expect put(edit cache, "ann", "a2", 1) == ["a1"]
  expect cache.usage("ann")?.used == 1
}

test "the largest budget, shares and weights don't overflow" {
  most = Size.largest()
  var cache = cache_of(most, [("ann", 0, 0), ("bob", most, most)])
  fill(edit cache, "ann", [most])
  expect put(edit cache, "ann", "a2", most) == ["a1"]
  expect put(edit cache, "bob", "b1", most) == ["a2"]
  expect put(edit cache, "ann", "a3", most) fails :protected
}

test "a pinned entry is passed over, and gets its old place back when it's unpinned" {
  var cache = cache_of(3, [("ann", 1, 0), ("bob", 3, 0)])
  fill(edit cache, "ann", [1, 1, 1])
  expect cache.pin("ann", "a1")
  expect put(edit cache, "bob", "b1", 3) fails :protected
  expect put(edit cache, "bob", "b1", 1) == ["a2"]
  expect cache.unpin("ann", "a1") is :unpinned
  expect put(edit cache, "bob", "b2", 1) == ["a1"]
}

test "an owner doesn't evict its own pinned entry, even after it's replaced or reranked" {
  var cache = cache_of(2, [("ann", 2, 0)])
  fill(edit cache, "ann", [1])
  expect cache.pin("ann", "a1")
  _ = put(edit cache, "ann", "a1", 2)
  expect cache.set_importance("ann", "a1", -5)
  expect put(edit cache, "ann", "a2", 1) fails :protected
  expect cache.remove("ann", "a1") is some(entry) and entry.is_pinned
}

test "when the owner furthest over is all pinned, only one within its share moves on to the next" {
  var cache = cache_of(10, [("hog", 6, 0), ("ann", 4, 1), ("bob", 2, 0)])
  fill(edit cache, "hog", [6])
  fill(edit cache, "ann", [1, 1, 1, 1])
  expect cache.pin("hog", "h1")
  cache.set_owner("hog", 2)
  expect put(edit cache, "bob", "b1", 3) fails :over_share
  expect put(edit cache, "bob", "b1", 2) == ["a1", "a2"]
}

test "raising an entry's importance moves it back in the queue" {
  var cache = cache_of(2, [("ann", 2, 0)])
  fill(edit cache, "ann", [1, 1])
  expect cache.set_importance("ann", "a1", 1)
  expect put(edit cache, "ann", "a3", 1) == ["a2"]
}

test "an entry that isn't there can't be pinned, unpinned or reranked" {
  var cache = cache_of(2, [("ann", 2, 0)])
  owner = each("ann", "eve")
  expect not cache.pin(owner, "a") and cache.unpin(owner, "a") is :no_such_entry
  expect not cache.set_importance(owner, "a", 1)
}

test "a preview says what would be evicted, or why the entry would be refused" {
  var cache = cache_of(4, [("ann", 2, 2), ("bob", 2, 0)])
  fill(edit cache, "ann", [2, 2])
  expect cache.would_evict("bob", "b1", 2) == [("ann", "a1")]
  expect cache.would_evict("bob", "b1", 3) fails :protected
  expect "{Refusal.protected}" == "pins and guarantees protect the space that the entry needs"
}

unique type Connection { id: Int }

test "values that can't be copied are stored, evicted and handed back" {
  var pool = FairMap<Int, Int, Connection>.new(1)
  pool.set_owner(0, share: 1)
  _ = pool.insert(0, 1, Connection { id: 1 }, 1)
  expect pool.pin(0, 1) and pool.set_importance(0, 1, 5)
  :refused(_, second) = pool.insert(0, 2, Connection { id: 2 }, 1) else panic("it's pinned")
  expect pool.unpin(0, 1) is :unpinned
  :stored(evicted, _) = pool.insert(0, 2, second, 1) else panic("there's room")
  var connections = List<Connection>()
  for gone in take evicted { connections.push(take gone.entry.value) }
  expect connections.map(each => each.id) == [1] and pool.remove(0, 2)?.value.id == 2
}

test "each refusal and error has its own message" {
  expect Refusal.all.map(reason => "{reason}") == [
    "the map has no such owner",
    "an entry has to weigh at least 1",
    "a lifetime or an idle limit has to be at least 1",
    "the entry weighs more than the whole budget",
    "the owner has a guarantee, and the entry weighs more than its share",
    "the owner's pinned entries would weigh more than its share",
    "the owner would be over its share, and nobody further over can make room",
    "pins and guarantees protect the space that the entry needs",
  ]
  expect "{PinsOverShare {}}" == "the owner's pinned entries would weigh more than its share"
  expect "{LifetimeNotPositive {}}" == "a lifetime or an idle limit has to be at least 1"
  expect TermsError.all.map(error => "{error}") == [
    "an owner's guarantee can't be more than its share",
    "the guarantees would add up to more than the budget",
  ]
}
