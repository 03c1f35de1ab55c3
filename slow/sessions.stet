// Times a million entries whose deadlines are in random order, until they all expire at once.

import random
import ../test/million { Table, entries, timed }

fn sessions(owners: Int) {
  var table = Table.new(entries), rng = random.new(1)
  for owner in 0..owners { table.set_owner(owner, share: entries / owners) }
  timed("filling with deadlines, owners = {owners}", entries, n => {
    table.insert(n % owners, n, n, 1, idle: 2 + rng.below(1000)) is :stored([], _)
  })

  timed("advancing and touching, owners = {owners}", entries / 10, _ => {
    key = rng.below(entries)
    table.advance(1).is_empty() and table.touch(key % owners, key)
  })

  timed(
    "expiring a million at once, owners = {owners}",
    1,
    _ => table.advance(2000).size == entries,
  )
}

fn main() {
  for owners in [1, 1000, 100_000] { sessions(owners) }
}
