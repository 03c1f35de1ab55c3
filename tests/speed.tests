// A call's work mustn't grow much with the size of the map. These tests count steps and not time,
// so they give the same answer on any machine.

import fairmap { FairMap }
import runtime

type Table = FairMap<Int, Int, Int>

fn steps_so_far() -> Int {
  runtime.read(:test_steps) else panic("a test counts its steps")
}

fn steps_for_each(count: Int, call: fn(Int)) -> Int {
  start = steps_so_far()
  for n in 0..count { call(n) }
  (steps_so_far() - start) / count
}

// The second size is the first one squared, so logarithmic work at most doubles.
fn expect_logarithmic<E>(steps_at: fn(Size) -> Int fails E) fails E {
  expect 0 < steps_at(10_000) <= 2 * steps_at(100)
}

fn full_table(size: Size, owners: Size) -> Table {
  var table = Table.new(size)
  for owner in 0..owners { table.set_owner(owner, share: 1) }
  for key in 0..size { _ = table.insert(key % owners, key, key, 1) }
  table
}

test "an eviction takes logarithmic work, with one owner to take from or many" {
  has_many_owners = each(false, true)
  expect_logarithmic(size => {
    var table = full_table(size, owners: if has_many_owners { size } else { 1 })
    table.set_owner(-1, share: size)
    steps_for_each(size, key => { expect table.insert(-1, key, key, 1) is :stored([_], _) })
  })
}

test "so does passing over the entries that a guarantee protects" {
  expect_logarithmic(size => {
    var table = Table.new(2 * size + 1)
    table.set_owner(0, share: 2 * size, guarantee: 2 * size)
    table.set_owner(1, share: 1)
    for key in 0..size { _ = table.insert(0, key, key, 2) }
    _ = table.insert(0, size, 0, 1)
    steps_for_each(1, _ => { expect table.insert(1, 0, 0, 1) is :stored([_], _) })
  })
}

test "so do pinning, reranking and removing, with the memory that's freed on the way" {
  has_many_owners = each(false, true)
  expect_logarithmic(size => {
    owners = if has_many_owners { size } else { 1 }
    var table = full_table(size, owners)
    steps_for_each(size, key => {
      owner = key % owners
      expect table.pin(owner, key) and table.unpin(owner, key)
      expect table.set_importance(owner, key, 1) and table.remove(owner, key) is not none
      if has_many_owners { expect table.remove_owner(owner) is not none }
    })
  })
}
