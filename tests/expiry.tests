// Deadlines and the clock, as a caller sees them.

import fairmap { LifetimeNotPositive }
import ./helpers { Cache, Table, advance, ann_and_bob, cache_of, deadline_of, store }

const largest = Int.max_value()

test "the deadline is whichever limit ends first, and a replacement has only its own" {
  var cache = ann_and_bob()
  store(edit cache, "ann", "a", 10, lifetime: 5, idle: 8)
  expect deadline_of(cache, "a") == 5
  store(edit cache, "ann", "a", 10, lifetime: 20, idle: 9)
  expect deadline_of(cache, "a") == 9
  store(edit cache, "ann", "a", 10, idle: 30)
  expect deadline_of(cache, "a") == 30
  store(edit cache, "ann", "a", 10, lifetime: largest)
  expect deadline_of(cache, "a") == largest
  store(edit cache, "ann", "a", 10)
  expect deadline_of(cache, "a") is none
}

test "a limit below 1 is refused, just after a weight below 1" {
  var cache = ann_and_bob()
  expect cache.insert("eve", "a", "apple", 1, lifetime: 0) is :refused(:unknown_owner, "apple")
  expect cache.insert("ann", "a", "apple", 0, lifetime: 0)
    is :refused(:weight_not_positive, "apple")
  expect cache.would_evict("ann", "a", 0, lifetime: 0) fails :weight_not_positive
  expect cache.insert("ann", "a", "apple", 101, idle: -1)
    is :refused(:lifetime_not_positive, "apple")
  expect cache.would_evict("ann", "a", 101, idle: -1) fails :lifetime_not_positive

  bad = each(0, Int.min_value())
  expect cache.would_evict("ann", "a", 1, lifetime: bad, idle: 1) fails :lifetime_not_positive
  expect cache.would_evict("ann", "a", 1, lifetime: 1, idle: bad) fails :lifetime_not_positive
}

test "a pin keeps an entry past its deadline, until it's unpinned" {
  var cache = ann_and_bob()
  store(edit cache, "ann", "a", 10, idle: 5)
  expect cache.pin("ann", "a") and cache.next_deadline() is none
  expect advance(edit cache, 5).is_empty() and cache.get("ann", "a") == "a"
  expect cache.usage("ann") is some(before) and (before.used, before.pinned) == (10, 10)
  expect not cache.touch("ann", "a") and deadline_of(cache, "a") == 5
  expect cache.unpin("ann", "a") is :expired(entry) and entry.value == "a"
  expect cache.usage("ann") is some(after) and (after.used, after.pinned) == (0, 0)
  expect cache.unpin("ann", "a") is :no_such_entry
}

test "a guarantee doesn't keep an entry from expiring, and its space is then idle" {
  var cache = ann_and_bob()
  cache.set_owner("ann", share: 50, guarantee: 50)
  store(edit cache, "ann", "a", 50, lifetime: 5)
  expect cache.insert("bob", "b", "b", 60) is :refused(:protected, _)
  expect advance(edit cache, 5) == ["a"] and cache.usage("ann")?.used == 0
  store(edit cache, "bob", "b", 60)
}

test "a limit that would end beyond the largest integer never ends" {
  var cache = ann_and_bob()
  expect advance(edit cache, 1).is_empty()
  store(edit cache, "ann", "a", 10, lifetime: largest)
  store(edit cache, "ann", "b", 10, lifetime: largest - 1)
  expect deadline_of(cache, "a") is none and deadline_of(cache, "b") == largest
  expect advance(edit cache, largest) == ["b"]

  store(edit cache, "ann", "c", 10, lifetime: each(1, largest), idle: each(1, largest))
  expect deadline_of(cache, "c") is none and advance(edit cache, largest).is_empty()
}

test "entries expire by deadline, then by owner, and then by their last use" {
  var cache = ann_and_bob()
  store(edit cache, "bob", "a", 10, lifetime: 10)
  for key in ["b", "c"] { store(edit cache, "ann", key, 10, lifetime: 10) }
  store(edit cache, "ann", "d", 10)
  store(edit cache, "bob", "e", 10, lifetime: 7)
  expect cache.touch("ann", "b") and cache.next_deadline() == 7
  expect advance(edit cache, 6).is_empty()
  expect cache.advance(10).map(gone => "{gone.owner}/{gone.key}")
    == ["bob/e", "ann/c", "ann/b", "bob/a"]
  expect cache.used == 10 and cache.next_deadline() is none
  expect advance(edit cache, each(3, Int.min_value())).is_empty() and cache.now == 10
}

test "only a touch restarts the idle limit, and it never extends the lifetime" {
  var cache = ann_and_bob()
  store(edit cache, "ann", "s", 10, lifetime: 25, idle: 10)
  expect deadline_of(cache, "s") == 10
  expect advance(edit cache, 9).is_empty() and cache.touch("ann", "s")
  expect deadline_of(cache, "s") == 19

  expect advance(edit cache, 12).is_empty() and cache.get("ann", "s") == "s"
  expect cache.pin("ann", "s") and cache.unpin("ann", "s") is :unpinned
  expect cache.set_importance("ann", "s", 1) and deadline_of(cache, "s") == 19

  for time in [18, 24] {
    expect advance(edit cache, time).is_empty() and cache.touch("ann", "s")
    expect deadline_of(cache, "s") == 25
  }

  expect advance(edit cache, 25) == ["s"]
  expect not cache.touch("ann", "s") and not cache.renew("ann", "s", lifetime: 5)
}

test "renewing or replacing an overdue entry makes it fresh, and it's still pinned" {
  var cache = ann_and_bob()
  for key in ["a", "b"] {
    store(edit cache, "ann", key, 10, lifetime: 5)
    expect cache.pin("ann", key)
  }

  expect advance(edit cache, 8).is_empty()
  expect cache.renew("ann", "a", lifetime: 0) fails LifetimeNotPositive {}
  expect deadline_of(cache, "a") == 5
  expect cache.renew("ann", "a", lifetime: 4) and deadline_of(cache, "a") == 12
  expect cache.insert("ann", "b", "new", 10) is :stored([], some(replaced))
    and replaced.value == "b"
  expect deadline_of(cache, "b") is none
  for key in ["a", "b"] {
    expect cache.entry("ann", key)?.is_pinned == true and cache.unpin("ann", key) is :unpinned
  }

  expect advance(edit cache, 1000) == ["a"]
}

test "a touch moves an entry in the order of eviction, and a renewal doesn't" {
  var cache = ann_and_bob()
  for key in ["a", "b", "c"] { store(edit cache, "ann", key, 30, lifetime: 20) }
  expect cache.touch("ann", "a") and cache.renew("ann", "b", lifetime: 50)
  expect cache.would_evict("bob", "d", 50) == [("ann", "b"), ("ann", "c")]
  expect cache.insert("bob", "d", "d", 50) is :stored(evicted, _)
    and evicted.map(gone => gone.key) == ["b", "c"]
  expect advance(edit cache, 50) == ["a"]
}

test "a renewal checks its limits first, and with neither it clears the deadline for good" {
  var cache = ann_and_bob()
  expect cache.renew(each("ann", "eve"), "a", idle: 0) fails LifetimeNotPositive {}
  store(edit cache, "ann", "a", 10, lifetime: 9, idle: 5)
  expect cache.renew("ann", "a") and cache.next_deadline() is none
  expect cache.touch("ann", "a") and advance(edit cache, largest).is_empty()
}

test "a renewal doesn't keep a limit that's left out" {
  var cache = cache_of(100, [("ann", 60, 0)])
  store(edit cache, "ann", "a", 1, lifetime: 10)
  expect cache.renew("ann", "a", idle: 8)
  expect advance(edit cache, 7).is_empty() and cache.touch("ann", "a")
  expect deadline_of(cache, "a") == 15
  expect advance(edit cache, 14).is_empty() and advance(edit cache, 15) == ["a"]
}

test "a renewal keeps an entry's turn among those with the same deadline" {
  var cache = cache_of(100, [("ann", 50, 0)])
  store(edit cache, "ann", "a", 10, lifetime: 5)
  store(edit cache, "ann", "b", 10, lifetime: 10)
  expect cache.renew("ann", "a", lifetime: 10)
  expect advance(edit cache, 10) == ["a", "b"]
}

test "an overdue entry stays overdue if it's pinned again, reranked or refused a replacement" {
  var cache = cache_of(100, [("ann", 50, 0)])
  store(edit cache, "ann", "a", 10, lifetime: 5)
  expect cache.pin("ann", "a") and advance(edit cache, 8).is_empty()
  expect cache.pin("ann", "a") and cache.set_importance("ann", "a", 7)
  expect cache.insert("ann", "a", "new", 51, lifetime: 100) is :refused(:pins_over_share, "new")
  expect deadline_of(cache, "a") == 5 and not cache.touch("ann", "a")
  expect cache.unpin("ann", "a") is :expired(entry) and entry.value == "a"
}

test "an owner keeps its turn in a tie when its terms change, and not when it's added again" {
  var cache = cache_of(100, [("ann", 10, 0), ("bob", 10, 0), ("cy", 80, 0)])
  is_added_again = each(false, true)
  if is_added_again { _ = cache.remove_owner("ann") } else { cache.set_owner("ann", share: 20) }

  cache.set_owner("ann", share: 10)
  for owner in ["bob", "ann"] { store(edit cache, owner, owner, 50, lifetime: 10) }
  (first, second) = if is_added_again { ("bob", "ann") } else { ("ann", "bob") }
  expect cache.would_evict("cy", "c", 1) == [(first, first)]
  expect advance(edit cache, 10) == [first, second]
}

test "packing an owner changes neither the order of eviction nor that of expiry" {
  (ann, bob) = (0, 1)
  var table = Table.new(100)
  table.set_owner(ann, share: 50)
  table.set_owner(bob, share: 100)
  for key in 0..100 {
    expect table.insert(ann, key, key, 1, lifetime: 10) is :stored([], _)
  }

  expect table.touch(ann, 0) and table.set_importance(ann, 99, -1)
  for key in 0..100 {
    if key is not 0 | 30 | 60 | 99 { expect table.remove(ann, key) is not none }
  }

  expect table.would_evict(bob, 0, 100) == [(ann, 99), (ann, 30), (ann, 60), (ann, 0)]
  expect table.advance(10).map(gone => gone.key) == [30, 60, 99, 0]
}

// Does what README.md says to do before a request, after a long pause. Returns what each step
// handed back.
fn catch_up_in_steps(edit cache: Cache, time: Int) -> List<List<Text>> {
  var steps = List<List<Text>>()
  while cache.next_deadline() is some(deadline) and deadline <= time {
    steps.push(advance(edit cache, deadline))
  }

  expect advance(edit cache, time).is_empty()
  steps
}

test "a caller that catches up in steps refuses an expired session, and gives a new one its time" {
  var cache = ann_and_bob()
  for (key, lifetime) in [("a", 601), ("b", 602), ("c", 603)] {
    store(edit cache, "ann", key, 1, lifetime: lifetime)
  }

  steps = catch_up_in_steps(edit cache, 5000)
  expect not cache.touch("ann", "c")
  expect steps == [["a"], ["b"], ["c"]]
  store(edit cache, "ann", "d", 1, lifetime: 3600)
  expect deadline_of(cache, "d") == 8600
}
