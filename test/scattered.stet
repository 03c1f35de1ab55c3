// Measures the memory that's kept when a few scattered entries outlast the rest. This needs a built
// program, since a test only counts the blocks in use, and not the free space that's stuck between.

import fairmap { FairMap }
import random
import tasks
import ./footprint { Exit, memory_left, slack }

type Table = FairMap<Int, Int, Int>

fn check(name: Str, bytes: Int, limit: Int) {
  Console.print("{name}: {bytes.with_commas()} of {limit.with_commas()} bytes")
  if bytes > limit { panic("the map kept too much memory") }
}

fn every_hundredth_of_a_million() {
  at_start = memory_left()
  var table = Table.new(1_000_000)
  table.set_owner(0, share: 1_000_000)
  for key in 0..1_000_000 {
    _ = table.insert(0, key, key, 1, lifetime: if key % 100 == 0 { none } else { 10 })
  }

  if table.advance(10).size != 990_000 { panic("the wrong entries expired") }
  check("every hundredth of a million", at_start - memory_left(), limit: 10_000_000)
  if table.keys(0)?.size != 10_000 { panic("the wrong entries are left") }
}

// One owner's entries go in the order that they were stored, apart from some drawn at random.
fn in_stored_order(exit: Exit, one_in: Int, stayers_lifetime: Int?) {
  size = 40_000
  var rng = random.new(one_in)
  stays = List.filled_by(size, _ => rng.below(one_in) == 0)
  at_start = memory_left()
  var table = Table.new(size)
  table.set_owner(0, share: size)
  for key, does_stay in stays {
    (importance, lifetime) = if does_stay { (1, stayers_lifetime) } else { (0, some(10)) }
    _ = table.insert(0, key, key, 1, importance, lifetime)
  }

  kept = stays.count(does_stay => does_stay)
  match exit {
    :removed => for key, does_stay in stays {
      if not does_stay { _ = table.remove(0, key) }
    }
    :expired => _ = table.advance(10)
    :unpinned_when_overdue => {
      for key, does_stay in stays {
        if not does_stay { _ = table.pin(0, key) }
      }

      _ = table.advance(10)
      for key in 0..size { _ = table.unpin(0, key) }
    }
    :evicted => {
      _ = table.insert(0, -1, 0, weight: size - kept)
      _ = table.remove(0, -1)
    }
  }

  // A pin frees an entry's nodes early. The copies of the rest then just trade places with the last
  // copies each time that the table shrinks, so only the limit by the map's fullest size applies.
  counted = if exit is :unpinned_when_overdue { size } else { kept }
  limit = slack + 1000 * counted
  check("{exit.name}, but for 1 in {one_in}", at_start - memory_left(), limit)
  if table.keys(0)?.size != kept { panic("the wrong entries are left") }
}

const budget = 20_000

// Each round fills the map, and then all but a few of the new entries expire in a random order.
fn like_rounds<V: Owned>(owners: Int, value_for: fn(Int) -> V) {
  var rng = random.new(owners), when_first_full = 0, most_kept = 0
  at_start = memory_left()
  var table = FairMap<Int, Int, V>.new(budget)
  for owner in 0..owners { table.set_owner(owner, share: 1) }
  for round in 0..10 {
    for key in round * budget..(round + 1) * budget - table.used {
      lifetime = if rng.below(100) == 0 { 1_000_000 } else { 1 + rng.below(1000) }
      _ = table.insert(key % owners, key, value_for(key), 1, importance: 0, lifetime)
    }

    if round == 0 { when_first_full = at_start - memory_left() }
    _ = table.advance(table.now + 1000)
    most_kept = max(most_kept, at_start - memory_left())
  }

  check("like rounds, owners = {owners}", most_kept, limit: slack + when_first_full)
}

// The worst case that we know. Each round's owners have tables of a new size, which can't use the
// space that's stuck between the last round's, and then all but a few of them go in a random order.
fn unlike_rounds() {
  var rng = random.new(1), added = 0, most_owners = 0, most_kept = 0
  at_start = memory_left()
  var table = Table.new(budget)
  for size in 4..24 {
    first = added
    while table.used + 4 * size < budget {
      table.set_owner(added, share: 1)
      for key in 0..=4 * size { _ = table.insert(added, key, key, 1, lifetime: 1) }
      for key in size..=4 * size { _ = table.remove(added, key) }
      added += 1
    }

    most_owners = max(most_owners, table.owners().size)
    most_kept = max(most_kept, at_start - memory_left())
    var owners = List.filled_by(added - first, n => first + n)
    rng.shuffle(edit owners)
    for owner in owners[owners.size / 20..] { _ = table.remove_owner(owner) }
  }

  check("unlike rounds", most_kept, limit: slack + 1000 * budget + 2000 * most_owners)
}

fn main() {
  limits = tasks.Limits { memory: 1 << 30 }
  tasks.isolated(limits: limits, () => every_hundredth_of_a_million())
  for exit in Exit.all {
    for one_in in [10, 40, 150, 1000] {
      for lifetime in [none, some(20)] {
        tasks.isolated(limits: limits, () => in_stored_order(exit, one_in, lifetime))
      }
    }
  }

  for owners in [1, 100, 2000] {
    tasks.isolated(limits: limits, () => like_rounds(owners, key => key))
  }

  tasks.isolated(limits: limits, () => like_rounds(100, key => "a value on the heap, {key}"))
  tasks.isolated(limits: limits, () => unlike_rounds())
}
