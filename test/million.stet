// Times insertions, changes of weight and expiry in a full map of a million entries, and checks
// what they did.

import fairmap { FairMap }
import random

pub const entries = 1_000_000

pub type Table = FairMap<Int, Int, Int>

// Returns how many entries were evicted, or none if the insertion was refused.
fn offer(edit table: Table, owner: Int, key: Int, weight: Int, importance: Int = 0) -> Int? {
  match table.insert(owner, key, key, weight, importance) {
    :stored(evicted, _) => evicted.size
    :refused(..) => none
  }
}

pub fn timed(name: Str, count: Int, step: fn(Int) -> Bool) {
  start = Clock.monotonic()
  for n in 0..count {
    if not step(n) { panic("a call didn't end as it should have") }
  }

  nanoseconds = (Clock.monotonic() - start).micros() * 1000 / count
  Console.print("{name}: {nanoseconds.with_commas()} ns each")
}

fn churn(owners: Int) {
  var table = Table.new(entries), rng = random.new(1)
  for owner in 0..owners { table.set_owner(owner, share: entries / owners) }
  timed("filling, owners = {owners}", entries, n => {
    offer(edit table, n % owners, n, 1, rng.below(1000)) == 0
  })

  timed("evicting, owners = {owners}", entries, n => {
    offer(edit table, rng.below(owners), entries + n, 1, rng.below(1000)) == 1
  })
}

// Owner 0 can spare a weight of 1, and its only entry that's so light is the last of a million.
fn behind_a_guarantee() {
  var table = Table.new(2 * entries + 1)
  table.set_owner(0, share: 2 * entries, guarantee: 2 * entries)
  table.set_owner(1, share: 1)
  for key in 0..entries { _ = offer(edit table, 0, key, 2) }
  timed("passing over a million protected entries", entries, _ => {
    offer(edit table, 0, -1, 1, importance: 1) == 0
      and offer(edit table, 1, 0, 1) == 1
      and table.remove(1, 0) is not none
  })
}

fn all_at_once() {
  var table = Table.new(entries)
  for owner in 0..1000 { table.set_owner(owner, share: 1) }
  table.set_owner(-1, share: entries)
  for key in 0..entries { _ = offer(edit table, key % 1000, key, 1) }
  _ = table.pin(0, 0)
  timed("refusing after planning a million", 1, _ => offer(edit table, -1, 0, entries) is none)
  _ = table.unpin(0, 0)
  timed("evicting a million at once", 1, _ => offer(edit table, -1, 0, entries) == entries)
}

// Owner 0's entry wouldn't fit even if all of its others went, and owner 1 is within its share.
fn hopeless_retries() {
  half = entries / 2
  var table = Table.new(entries)
  for owner in 0..2 { table.set_owner(owner, share: half) }
  start = Clock.monotonic()
  for key in 0..entries { _ = offer(edit table, key % 2, key, 1) }

  // All the refusals together have to take less time than filling the map did.
  filled = Clock.monotonic()
  deadline = filled + (filled - start)
  timed("refusing a hopeless entry", 10_000, _ => {
    if Clock.monotonic() >= deadline { panic("the refusals took longer than filling the map") }
    table.insert(0, -1, 0, 600_000) is :refused(:over_share, _)
  })

  timed("trading half a million for one", 1, _ => {
    table.insert(0, -1, 0, half) is :stored(evicted, _)
      and evicted.size == half
      and evicted.all(gone => gone.owner == 0)
  })
}

// Each owner has five entries that are soon overdue, and five that all expire together much later.
fn past_overdue_entries() {
  owners = entries / 10
  var table = Table.new(entries)
  start = Clock.monotonic()
  for owner in 0..owners {
    table.set_owner(owner, share: 10)
    for key in 0..5 { _ = table.insert(owner, key, key, 1, lifetime: 1) }
    for key in 0..5 { _ = table.pin(owner, key) }
    for key in 5..10 { _ = table.insert(owner, key, key, 1, lifetime: 200_000) }
  }

  filled = Clock.monotonic()
  timed("advancing past half a million overdue", 100_000, n => table.advance(n + 1).is_empty())
  if Clock.monotonic() - filled >= filled - start {
    panic("advancing took longer than filling the map")
  }

  timed("expiring half a million at once", 1, _ => {
    table.advance(200_000).map(gone => (gone.owner, gone.key))
      == List.filled_by(entries / 2, n => (n / 5, 5 + n % 5))
  })
}

// Owner 0 has one entry, which grows until it has evicted all of owner 1's.
fn one_growing_entry() {
  var table = Table.new(entries)
  table.set_owner(0, share: entries)
  table.set_owner(1, share: 1)
  _ = offer(edit table, 0, 0, 1)
  for key in 1..entries { _ = offer(edit table, 1, key, 1) }
  timed("growing an entry, which evicts one", entries / 10, n => {
    table.set_weight(0, 0, n + 2) is :changed([gone]) and gone.key == n + 1
  })

  timed("growing it to the whole budget", 1, _ => {
    table.set_weight(0, 0, entries) is :changed(evicted) and evicted.size == entries * 9 / 10 - 1
  })
}

fn main() {
  for owners in [1, 1000, 100_000] { churn(owners) }
  behind_a_guarantee()
  all_at_once()
  hopeless_retries()
  past_overdue_entries()
  one_growing_entry()
}
