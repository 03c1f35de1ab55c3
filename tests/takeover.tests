// Whatever greedy owners do, the space that they've borrowed can be taken back.

import fairmap { PinsOverShare, Refusal }
import random
import ./helpers { Table, cache_of, fill, put }

test "an owner that keeps taking what evictions leave idle can't squeeze another out" {
  (is_pinned, guarantee) = (each(false, true), each(0, 1))
  var cache = cache_of(100, [("ann", 90, 90), ("noisy", 10, guarantee)])
  fill(edit cache, "ann", List.filled(10, 10))
  var rng = random.new(1)
  for n in 0..1000 {
    _ = cache.insert("ann", "new{n}", "new{n}", 1 + rng.below(10))
    idle = cache.budget - cache.used
    _ = cache.insert("noisy", "log", "log", (cache.entry("noisy", "log")?.weight else 0) + idle)
    if is_pinned {
      _ = cache.pin("noisy", "log") catch _ { false }
    }
  }

  is_protected = is_pinned or guarantee > 0
  expect put(edit cache, "ann", "last", 90).has("log") == not is_protected
}

test "a pin can't keep borrowed space" {
  var cache = cache_of(100, [("hog", 10, 0), ("shop", 90, 50)])
  _ = put(edit cache, "hog", "a", 100)
  expect cache.pin("hog", "a") fails PinsOverShare {}
  expect not cache.pin("hog", "z")
  expect cache.insert("shop", "s", "s", 1) is :stored([gone], _)
    and (gone.owner, gone.key) == ("hog", "a")
    and not gone.entry.is_pinned
}

test "an owner may pin up to its share, by pinning or by replacing" {
  var cache = cache_of(100, [("hog", 10, 0)])
  for (key, weight) in [("a", 6), ("b", 4), ("c", 1)] { _ = put(edit cache, "hog", key, weight) }
  expect cache.pin("hog", "a") and cache.pin("hog", "b") and cache.usage("hog")?.pinned == 10
  expect cache.pin("hog", "c") fails PinsOverShare {}
  expect cache.pin("hog", "a")

  expect cache.would_evict("hog", "a", 7) fails :pins_over_share
  expect cache.insert("hog", "a", "new", 7) is :refused(:pins_over_share, "new")
  expect cache.entry("hog", "a") is some(kept) and kept.weight == 6 and kept.is_pinned

  _ = put(edit cache, "hog", "a", 5)
  expect cache.entry("hog", "a") is some(lighter) and lighter.weight == 5 and lighter.is_pinned
  expect cache.pin("hog", "c") and cache.usage("hog")?.pinned == 10
}

test "an owner that new terms leave over a limit keeps what it has, and can't add to it" {
  var cache = cache_of(100, [("hog", 40, 0)])
  for (key, weight) in [("a", 30), ("b", 1)] { _ = put(edit cache, "hog", key, weight) }
  expect cache.pin("hog", "a")
  cache.set_owner("hog", 10)
  expect cache.entry("hog", "a")?.is_pinned == true and cache.pin("hog", "a")
  expect cache.pin("hog", "b") fails PinsOverShare {}
  expect put(edit cache, "hog", "a", 31) fails :pins_over_share
  for weight in [30, 20] {
    _ = put(edit cache, "hog", "a", weight)
    expect cache.entry("hog", "a") is some(entry) and entry.weight == weight and entry.is_pinned
  }

  // An entry of 21 would also raise the pins, but that's checked later.
  cache.set_owner("hog", 10, 1)
  expect put(edit cache, "hog", "a", each(20, 21)) fails :heavier_than_share
  expect cache.entry("hog", "a") is some(kept) and kept.weight == 20 and kept.is_pinned
}

test "an owner with no share may use idle space, and can't pin it" {
  var cache = cache_of(100, [("guest", 0, 0)])
  expect put(edit cache, "guest", "a", 60).is_empty()
  expect put(edit cache, "guest", "b", 60) == ["a"]
  expect cache.pin("guest", "b") fails PinsOverShare {}
}

test "a guarantee of 1 can't shield a heavy entry" {
  var cache = cache_of(100, [("hog", 10, 1), ("shop", 90, 50)])
  for (weight, reason) in [
    (101, Refusal.heavier_than_budget),
    (100, Refusal.heavier_than_share),
    (11, Refusal.heavier_than_share),
  ] {
    expect cache.would_evict("hog", "a", weight) fails previewed and previewed == reason
    expect cache.insert("hog", "a", "apple", weight) is :refused(given, "apple") and given == reason
  }

  expect cache.insert("shop", "s", "s", 1) is :stored([], _)
}

test "an owner with a guarantee may fill idle space with lighter entries, which can be taken back" {
  var cache = cache_of(100, [("hog", 10, 1), ("shop", 90, 50)])
  fill(edit cache, "hog", List.filled(10, 10))
  expect put(edit cache, "shop", "s1", 90) == List.filled_by(9, n => "h{n + 1}")
}

test "entries go whole, so a guarantee can keep an owner somewhat over its share" {
  var cache = cache_of(100, [("hog", 10, 10), ("shop", 90, 90)])
  fill(edit cache, "hog", [9, 9])
  expect put(edit cache, "shop", "s1", 83) fails :protected
  expect put(edit cache, "shop", "s1", 82).is_empty()
}

const budget = 100
const hogs = 3
const newcomer = hogs

fn make_greedy_call(edit table: Table, edit rng: random.Rng) {
  (owner, key) = (rng.below(hogs), rng.below(8))
  match rng.below(12) {
    0..=2 => _ = table.pin(owner, key) catch _ { false }
    3 => _ = table.unpin(owner, key)
    4 => _ = table.remove(owner, key)
    5 => {
      grown = (table.entry(owner, key)?.weight else 0) + budget - table.used
      _ = table.insert(owner, key, 0, grown)
    }
    6 => {
      grown = (table.entry(owner, key)?.weight else 0) + budget - table.used
      _ = table.set_weight(owner, key, grown)
    }
    7 => _ = table.set_weight(owner, key, 1 + rng.below(15))
    else => _ = table.insert(owner, key, 0, 1 + rng.below(15), importance: rng.below(3))
  }
}

// The narrower limit that README.md gives for an owner whose entries are light.
fn most_kept(table: Table, owner: Int) -> Int {
  usage = table.usage(owner) else panic("each hog has terms")
  entries = (table.keys(owner) else []).filter_map(key => copy table.entry(owner, key))
  heaviest = entries.filter(entry => not entry.is_pinned).map(entry => entry.weight).max() else 0
  if usage.guarantee == 0 {
    usage.pinned
  } else {
    max(usage.pinned, usage.guarantee + heaviest - 1)
  }
}

test "a newcomer can have all of the map that's beyond the others' shares and guarantees" (
  seed: u32,
) {
  has_guarantees = each(false, true)
  var rng = random.new(seed), table = Table.new(budget), kept = 0
  table.set_owner(newcomer, share: budget)
  for owner in 0..hogs {
    share = rng.below(16)
    guarantee = if has_guarantees { rng.below(share + 1) } else { 0 }
    table.set_owner(owner, share, guarantee)
    kept += share + guarantee
  }

  for _ in 0..120 {
    make_greedy_call(edit table, edit rng)
    narrowed = List.filled_by(hogs, owner => most_kept(table, owner)).sum()
    for weight in [budget - kept, budget - narrowed] {
      var trial = copy table
      expect trial.insert(newcomer, 0, 0, weight) is :stored(..)
    }
  }
}
