// Keys in the order that they fall due. Each owner has a schedule of its entries, and the map has
// one of its owners, so finding what expires next never visits an owner that has nothing due.

import ./queue { Item, Queue }

// Of two keys with the same deadline, the one with the lower turn comes first.
pub data Due { deadline: Int, turn: Int }

pub Due is Ordered

// Nothing is passed over for its weight here, so every weight is 1. A SortedMap would need none,
// but it would keep some of the memory of the keys that had left it.
pub type Schedule<K: Key + Copy + Owned> { queue: Queue<K, Due> = Queue.new() }
  claim every item: Item<K, Due> {
    if @queue.has(item) { item.weight == 1 }
  }

pub data Slot<K: Owned> { key: K, due: Due }

pub fn Schedule.new() -> Schedule<K> {
  claim result.count() == 0 and every slot: Slot<K> { not result.has(slot) }

  Schedule {}
}

// Adds, moves or removes a key. One that's never due isn't listed.
pub fn Schedule.update(edit self, key: K, before: Due?, after: Due?) {
  proved require @can_update(key, before, after)
  claim @count() + count_of(before) <= (old self).count() + count_of(after)
  claim every slot: Slot<K> {
    @has(slot)
      == if before == after {
        (old self).has(slot)
      } else if slot.due == after {
        slot.key == key
      } else {
        slot.due != before and (old self).has(slot)
      }
  }

  prove every other: Item<K, Due> {
    if @queue.has(other) { @has(Slot { key: other.key, due: other.rank }) }
  }

  if before == after { return }
  if before is some(due) { @queue.remove(due) }
  if after is some(due) { @queue.add(Item { key, rank: due, weight: 1 }) }
}

pub fn Schedule.first_due(self) -> Due? {
  claim (result is none) == (@first_key() is none)
  claim if result is some(due) and @first_key() is some(key) { @has(Slot { key, due }) }
  claim every slot: Slot<K> {
    if @has(slot) { result is some(due) and due <= slot.due }
  }

  @queue.first()?.rank
}

pub fn Schedule.first_key(self) -> read K? { (try @queue.first()).key }

// The claims above are written in terms of these definitions.

pub spec fn Schedule.has(self, slot: Slot<K>) -> Bool {
  opaque
  @queue.has(Item { key: slot.key, rank: slot.due, weight: 1 })
}

pub spec fn Schedule.count(self) -> Int { @queue.count() }

// Whether the key is due at `before`, no other is due at `after`, and there's room for one more.
pub spec fn Schedule.can_update(self, key: K, before: Due?, after: Due?) -> Bool {
  (if before is some(due) { @has(Slot { key, due }) })
    and (every slot: Slot<K> {
      if @has(slot) and slot.due == after { before == after }
    })
    and @count() < Size.largest()
}

spec fn count_of(due: Due?) -> Int {
  if due is none { 0 } else { 1 }
}
