// Items in the order that they fall due. Each owner has a schedule of its keys, and the map has one
// of its owners, so finding what expires next never visits an owner that has nothing due.

import ./queue { Candidate, Queue, Rank }

// Of two items with the same deadline, the one with the lower turn comes first.
pub data Due { deadline: Int, turn: Int }

pub Due is Ordered

// It's a Queue in which an item's importance is its deadline, and every weight is 1. A SortedMap
// would keep some of the memory of the items that had left it.
pub type Schedule<Item: Key + Copy + Owned> { queue: Queue<Item> = Queue.new() }
  claim every candidate: Candidate<Item> {
    if @queue.has(candidate) { candidate.weight == 1 }
  }

pub data Slot<Item: Owned> { item: Item, due: Due }

pub fn Schedule.new() -> Schedule<Item> {
  claim result.count() == 0 and every slot: Slot<Item> { not result.has(slot) }

  Schedule {}
}

// Adds, moves or removes an item. One that's never due isn't listed.
pub fn Schedule.update(edit self, item: Item, was: Due?, now: Due?) {
  proved require if was is some(due) { @has(Slot { item, due }) }
  proved require every slot: Slot<Item> {
    if @has(slot) and slot.due == now { was == now }
  }

  proved require @count() < Size.largest()
  claim @count() + count_of(was) <= (old self).count() + count_of(now)
  claim every slot: Slot<Item> {
    @has(slot)
      == if was == now {
        (old self).has(slot)
      } else if slot.due == now {
        slot.item == item
      } else {
        slot.due != was and (old self).has(slot)
      }
  }

  prove every other: Candidate<Item> {
    if @queue.has(other) { @has(Slot { item: other.key, due: as_due(other.rank) }) }
  }

  if was == now { return }
  if was is some(due) { @queue.remove(as_rank(due)) }
  if now is some(due) {
    @queue.add(Candidate { key: item, rank: as_rank(due), weight: 1 })
  }
}

pub fn Schedule.first_due(self) -> Due? {
  claim (result is none) == (@first_item() is none)
  claim if result is some(due) and @first_item() is some(item) { @has(Slot { item, due }) }
  claim every slot: Slot<Item> {
    if @has(slot) { result is some(due) and due <= slot.due }
  }

  as_due((try @queue.first(none, 1)).rank)
}

pub fn Schedule.first_item(self) -> read Item? { (try @queue.first(none, 1)).key }

fn as_rank(due: Due) -> Rank { Rank { importance: due.deadline, arrival: due.turn } }

fn as_due(rank: Rank) -> Due { Due { deadline: rank.importance, turn: rank.arrival } }

// The claims above are written in terms of these definitions.

pub spec fn Schedule.has(self, slot: Slot<Item>) -> Bool {
  opaque
  @queue.has(Candidate { key: slot.item, rank: as_rank(slot.due), weight: 1 })
}

pub spec fn Schedule.count(self) -> Int { @queue.count() }

spec fn count_of(due: Due?) -> Int {
  if due is none { 0 } else { 1 }
}
