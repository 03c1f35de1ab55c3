// A call's work mustn't grow much with the size of the map. These tests count steps and not time,
// so they give the same answer on any machine.

import random
import runtime
import ./helpers { Table }

fn steps_so_far() -> Int {
  runtime.read(:test_steps) else panic("a test counts its steps")
}

fn steps_for_each(count: Int, call: fn(Int)) -> Int {
  start = steps_so_far()
  for n in 0..count { call(n) }
  (steps_so_far() - start) / count
}

// The second size is the first one squared, so logarithmic work at most doubles.
fn expect_logarithmic<E>(steps_at: fn(Size) -> Int fails E) fails E {
  expect 0 < steps_at(10_000) <= 2 * steps_at(100)
}

fn full_table(size: Size, owners: Size) -> Table {
  var table = Table.new(size)
  for owner in 0..owners { table.set_owner(owner, share: 1) }
  for key in 0..size { _ = table.insert(key % owners, key, key, 1) }
  table
}

test "an eviction takes logarithmic work, with one owner to take from or many" {
  has_many_owners = each(false, true)
  expect_logarithmic(size => {
    var table = full_table(size, owners: if has_many_owners { size } else { 1 })
    table.set_owner(-1, share: size)
    steps_for_each(size, key => { expect table.insert(-1, key, key, 1) is :stored([_], _) })
  })
}

test "passing over the entries that a guarantee protects takes logarithmic work" {
  expect_logarithmic(size => {
    var table = Table.new(2 * size + 1)
    table.set_owner(0, share: 2 * size, guarantee: 2 * size)
    table.set_owner(1, share: 1)
    for key in 0..size { _ = table.insert(0, key, key, 2) }
    _ = table.insert(0, size, 0, 1)
    steps_for_each(1, _ => { expect table.insert(1, 0, 0, 1) is :stored([_], _) })
  })
}

test "pinning, reranking and removing take logarithmic work, with the memory that they free" {
  has_many_owners = each(false, true)
  expect_logarithmic(size => {
    owners = if has_many_owners { size } else { 1 }
    var table = full_table(size, owners)
    steps_for_each(size, key => {
      owner = key % owners
      expect table.pin(owner, key) and table.unpin(owner, key) is :unpinned
      expect table.set_importance(owner, key, 1) and table.remove(owner, key) is not none
      if has_many_owners { expect table.remove_owner(owner) is not none }
    })
  })
}

// Owner 0 has about half of the entries, and one or many others have the rest. Each owner has
// pinned none, some or all of its own, and holds near its share or far from it.
fn drawn_table(edit rng: random.Rng, size: Size) -> Table {
  others = [1, 2, size / 10][rng.below(3)]
  rows = List.filled_by(size, key => (if key % 2 == 0 { 0 } else { 1 + key / 2 % others }, key))
  weights = rows.map(_ => 1 + rng.below(3))
  var table = Table.new(weights.sum() + rng.below(3))
  for owner in 0..=others { table.set_owner(owner, share: table.budget) }
  pins_in_ten = List.filled_by(others + 1, _ => [0, 0, 3, 10][rng.below(4)])
  for (owner, key) in rows {
    _ = table.insert(owner, key, key, weights[key])
    if rng.below(10) < pins_in_ten[owner] { _ = table.pin(owner, key) }
  }

  for owner in 0..=others {
    used = table.usage(owner)?.used else 0
    share = used * (2 + rng.below(4)) / 4
    table.set_owner(owner, share, guarantee: [0, 0, min(share, used)][rng.below(3)])
  }

  table
}

// Returns the least weight for which, with all of owner 0's unpinned entries gone and the new one
// counted, that still wouldn't fit, the owner would be over its share, and nobody would be further
// over.
fn lightest_hopeless(table: Table, key: Int) -> Int {
  mine = table.usage(0) else panic("owner 0 has terms")
  replaced = table.entry(0, key)
  pinned = mine.pinned - if replaced is some(entry) and entry.is_pinned { entry.weight } else { 0 }
  others = table.owners().filter(owner => owner != 0).filter_map(owner => table.usage(owner))
  most_that_fits = table.budget - others.sum(usage => usage.used) - pinned
  furthest_over = others.map(usage => usage.used - usage.share).max() else 0
  max(most_that_fits + 1, mine.share - pinned + max(furthest_over, 1))
}

test "any hopeless insertion is refused after logarithmic work, and so is its preview" (seed: u32) {
  var rng = random.new(seed), table = drawn_table(edit rng, size: 1024)
  for key in [-1, 0, 2, 4] {
    for extra in [0, 1, rng.below(500)] {
      weight = lightest_hopeless(table, key) + extra
      steps = steps_for_each(1, _ => {
        expect table.would_evict(0, key, weight) fails _
        expect table.insert(0, key, 0, weight) is :refused(..)
      })

      // The two calls take under 700 steps at any size. Planning to evict all of owner 0's entries
      // would take over 100,000.
      expect steps <= 1000
    }
  }
}

// The even keys are overdue, and each odd one has a deadline of its own, after `size`.
fn timed_table(size: Size, owners: Size) -> Table {
  var table = Table.new(size)
  for owner in 0..owners { table.set_owner(owner, share: size) }
  for key in 0..size {
    _ = table.insert(key % owners, key, key, 1, idle: if key % 2 == 0 { 1 } else { size + key })
    if key % 2 == 0 { expect table.pin(key % owners, key) }
  }

  expect table.advance(1).is_empty()
  table
}

test "advancing takes logarithmic work, and that again for each entry that expires" {
  (has_many_owners, does_expire) = (each(false, true), each(false, true))
  expect_logarithmic(size => {
    var table = timed_table(size, owners: if has_many_owners { size } else { 1 })
    steps_for_each(size / 2, n => {
      if does_expire {
        expect table.advance(size + 2 * n + 1).size == 1
      } else {
        expect table.advance(n).is_empty() and table.next_deadline() == size + 1
      }
    })
  })
}

test "touching and renewing take logarithmic work" {
  has_many_owners = each(false, true)
  expect_logarithmic(size => {
    owners = if has_many_owners { size } else { 1 }
    var table = timed_table(size, owners)
    steps_for_each(size, key => {
      expect table.renew(key % owners, key, idle: 5) and table.touch(key % owners, key)
    })
  })
}

// Each of owner -1's entries grows, which evicts one of the others', and then shrinks and grows in
// the space that it gave up.
fn steps_to_resize(size: Size, owners: Size, resize: fn(edit Table, Int, Int) -> Int?) -> Int {
  var table = full_table(size, owners)
  table.set_owner(-1, share: size)
  for key in 0..size / 4 { _ = table.insert(-1, key, key, 1, lifetime: 5) }
  steps_for_each(size / 4, key => {
    expect resize(edit table, key, 2) == 1
    expect resize(edit table, key, 1) == 0 and resize(edit table, key, 2) == 0
  })
}

fn by_setting_weight(edit table: Table, key: Int, weight: Int) -> Int? {
  if table.set_weight(-1, key, weight) is :changed(evicted) { evicted.size } else { none }
}

fn by_replacing(edit table: Table, key: Int, weight: Int) -> Int? {
  outcome = table.insert(-1, key, key, weight, lifetime: 5)
  if outcome is :stored(evicted, _) { evicted.size } else { none }
}

test "changing a weight takes logarithmic work, and no more than replacing the entry" {
  has_many_owners = each(false, true)
  expect_logarithmic(size => {
    owners = if has_many_owners { size } else { 1 }
    steps = steps_to_resize(size, owners, by_setting_weight)
    expect steps <= steps_to_resize(size, owners, by_replacing)
    steps
  })
}

test "a hopeless change of weight is refused after logarithmic work" (seed: u32) {
  var rng = random.new(seed), table = drawn_table(edit rng, size: 1024)
  for key in [0, 2, 4] {
    weight = lightest_hopeless(table, key)
    expect steps_for_each(1, _ => { expect table.set_weight(0, key, weight) is :refused(_) }) <= 500
  }
}
