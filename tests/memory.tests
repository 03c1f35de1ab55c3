// The map's memory has to follow what it holds now, and not what it once held.

import fairmap { FairMap }
import random
import tasks
import ../test/footprint { Exit, memory_left, slack }
import ./helpers { Table }

// A full map takes about 150 KB. The test fails if it goes over the limit.
test "owners that take turns to use the idle space don't each keep its memory" {
  tasks.isolated(limits: tasks.Limits { memory: 1 << 20 }, () => {
    var table = Table.new(1000)
    for owner in 0..100 {
      table.set_owner(owner, share: 10)
      for key in 0..1000 { _ = table.insert(owner, key, key, 1) }
      expect table.used == 1000
      for key in 0..1000 { _ = table.remove(owner, key) }
    }
  })
}

// Each of these grows or shrinks some part of the map by a lot.
type Step = fill | pin | unpin | remove | evict | remove_owner | add_crowd | remove_crowd

const budget = 2000
const regulars = 4  // The owners that hold many entries. Those numbered after them are the crowd.

// A step that shrinks something may leave a few behind, so it isn't enough to free what's empty.
fn take_step(edit table: Table, edit rng: random.Rng) {
  (owner, count, kept) = (rng.below(regulars), rng.below(budget + 1), rng.below(4).pow(3))
  table.set_owner(owner, share: budget)
  match Step.all[rng.below(Step.all.size)] {
    :fill => for key in 0..count { _ = table.insert(owner, key, key, 1) }
    :pin => for key in 0..count { _ = table.pin(owner, key) }
    :unpin => for key in 0..budget { _ = table.unpin(owner, key) }
    :remove => for key in kept..budget { _ = table.remove(owner, key) }
    :evict => _ = table.insert(owner, budget - 1, 0, weight: budget - kept)
    :remove_owner => _ = table.remove_owner(owner)
    :add_crowd => for n in 0..count {
      table.set_owner(regulars + n, share: 1)
      _ = table.insert(regulars + n, 0, 0, 1)
    }
    :remove_crowd => for n in kept..budget { _ = table.remove_owner(regulars + n) }
  }
}

test "after any calls, memory is bounded by the entries and owners that are left" (seed: u32) {
  tasks.isolated(limits: tasks.Limits { memory: 64 << 20 }, () => {
    var rng = random.new(seed)
    at_start = memory_left()
    var table = Table.new(budget)
    for _ in 0..20 {
      take_step(edit table, edit rng)
      bytes = at_start - memory_left()
      owners = table.owners()
      entries = owners.filter_map(owner => table.keys(owner)).sum(keys => keys.size)

      // In a map that has only grown, an entry takes about 175 bytes, and an owner up to 500. This
      // allows four times that, and a little for the map itself.
      expect bytes <= 32_000 + 700 * entries + 2000 * owners.size
    }
  })
}

test "touching, renewing, reweighing and replacing add no memory, and expiry frees it" {
  owners = each(1, budget)
  tasks.isolated(limits: tasks.Limits { memory: 64 << 20 }, () => {
    at_start = memory_left()
    var table = Table.new(budget)
    for owner in 0..owners { table.set_owner(owner, share: 1) }
    for key in 0..budget { _ = table.insert(key % owners, key, key, 1, idle: 1000) }
    when_full = memory_left()
    for time in 0..40 {
      expect table.advance(time).is_empty()
      for key in 0..budget {
        expect match time / 10 {
          0 => table.touch(key % owners, key)
          1 => table.renew(key % owners, key, lifetime: 1000)
          2 => table.set_weight(key % owners, key, 1) is :changed([])
          else => table.insert(key % owners, key, key, 1, idle: 1000) is :stored([], some(_))
        }
      }

      expect when_full - memory_left() <= 32_000
    }

    expect table.advance(2000).size == budget
    expect at_start - memory_left() <= 32_000 + 2000 * owners
  })
}

// A page is stored inside its owner's table, so any spare room there is as large as a page.
type Pages = FairMap<Int, Int, [u8; 4096]>

test "a map that 20,000 owners have each stored a few pages in ends up small" {
  (count, do_expire) = (each(1..=5), each(true, false))
  tasks.isolated(limits: tasks.Limits { memory: 512 << 20 }, () => {
    at_start = memory_left()
    var pages = Pages.new(1_000_000)
    for owner in 0..20_000 {
      pages.set_owner(owner, share: 50)
      for key in 0..count { _ = pages.insert(owner, key, [0; 4096], 4500, lifetime: 1) }
      if not do_expire {
        for key in 0..count { _ = pages.remove(owner, key) }
      }

      expect pages.advance(owner + 1).size == if do_expire { count } else { 0 }
    }

    expect at_start - memory_left() <= 6_000_000
    expect pages.used == 0
  })
}

const owners_of_pages = 64

// Takes out one of an owner's pages, which has to be the only one in the map that isn't pinned.
fn take_out(edit pages: Pages, owner: Int, key: Int, exit: Exit) {
  match exit {
    :removed => expect pages.remove(owner, key) is not none
    :expired =>
      expect pages.renew(owner, key, lifetime: 1) and pages.advance(pages.now + 1).size == 1
    :unpinned_when_overdue => {
      expect pages.pin(owner, key) and pages.renew(owner, key, lifetime: 1)
      expect pages.advance(pages.now + 1).is_empty() and pages.unpin(owner, key) is :expired(_)
    }
    :evicted => {
      pages.set_owner(-1, share: pages.budget)
      weight = pages.budget - pages.used + 1
      expect pages.insert(-1, 0, [0; 4096], weight) is :stored([_], _)
      _ = pages.remove_owner(-1)
    }
  }
}

test "an owner has room for at most eight values for each that it holds, so none once it's empty" (
  seed: u32,
) {
  tasks.isolated(limits: tasks.Limits { memory: 64 << 20 }, () => {
    var rng = random.new(seed)

    // Each owner holds the same numbers of pages in turn, so a page too many shows many times over.
    counts = List.filled_by(3, _ => rng.below(2 << rng.below(5))) + [0]
    exits = counts.map(_ => Exit.all[rng.below(Exit.all.size)])
    at_start = memory_left()
    var pages = Pages.new(1_000_000), held = 0
    for owner in 0..owners_of_pages { pages.set_owner(owner, share: 100) }
    for turn, count in counts {
      for owner in 0..owners_of_pages {
        for key in held..count {
          expect pages.insert(owner, key, [0; 4096], 1) is :stored([], _) and pages.pin(owner, key)
        }

        for key in count..held {
          _ = pages.unpin(owner, key)
          take_out(edit pages, owner, key, exits[turn])
        }
      }

      expect at_start - memory_left() <= slack + owners_of_pages * (500 + 8 * 4300 * count)
      expect pages.used == owners_of_pages * count
      held = count
    }
  })
}
