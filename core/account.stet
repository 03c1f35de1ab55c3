// One owner's part of the map.

import ./deadlines { Limits, Time }
import ./memory { shrink_if_sparse }
import ./queue { Item, Queue, Weight }
import ./roster { Listing }
import ./schedule { Due, Schedule, Slot }
import ./standings { Standing }

// A value, and what the map knows about it.
pub type Entry<V: Owned> {
  pub value: V,
  pub readonly weight: Weight,
  pub readonly importance: Int,
  pub readonly is_pinned: Bool,
  pub readonly deadline: Int?,
  limits: Limits,
  arrival: Int,
}

// An entry's place in the order of eviction. The least important goes first, and of those the
// oldest.
pub data Rank { importance: Int, arrival: Int }

pub Rank is Ordered

// An entry that may be evicted.
pub type Candidate<K: Key + Owned> = Item<K, Rank>

fn rank_of<V: Owned>(entry: Entry<V>) -> Rank {
  Rank { importance: entry.importance, arrival: entry.arrival }
}

// Returns none if the entry has no deadline, or if a pin keeps it from expiring.
fn due_of<V: Owned>(entry: Entry<V>) -> Due? {
  if entry.is_pinned { return none }
  Due { deadline: try entry.deadline, turn: entry.arrival }
}

pub type Account<K: Key + Copy + Owned, V: Owned> {
  pub readonly share: Size = 0,
  pub readonly guarantee: Size = 0,
  pub readonly joined: Int,  // How many owners were added to the map before this one.
  pub readonly used: Size = 0,
  pub readonly pinned: Size = 0,  // The part of `used` that's pinned.
  pub readonly entries: Map<K, Entry<V>> = Map(),
  pub readonly queue: Queue<K, Rank> = Queue.new(),  // The entries that aren't pinned.
  schedule: Schedule<K> = Schedule.new(),            // Those of them that have a deadline.
  arrivals: Int = 0,
  peak_entries: Size = 0,
}
  claim @guarantee <= @share
  claim @used == @entries.entry_list().sum(pair => pair.value.weight)
  claim @pinned == @pinned_weight()
  claim every candidate: Candidate<K> { @queue.has(candidate) == describes(@entries, candidate) }
  claim @queue.count() <= @entries.entry_list().count(pair => not pair.value.is_pinned)
  claim every slot: Slot<K> {
    @schedule.has(slot) == (@entries.get(slot.key) is some(entry) and due_of(entry) == slot.due)
  }
  claim @schedule.count() <= @entries.entry_list().count(pair => due_of(pair.value) is not none)
  // No deadline is after the end of its entry's lifetime.
  claim every _, entry in @entries {
    if entry.limits.end_of_life() is some(end) {
      entry.deadline is some(deadline) and deadline <= end
    }
  }
  // No two entries have the same rank.
  claim every _, entry in @entries { entry.arrival < @arrivals }
  claim every key, entry in @entries {
    every other_key, other in @entries { key == other_key or entry.arrival != other.arrival }
  }

pub fn Account.new(joined: Int) -> Account<K, V> { Account { joined } }

pub fn Account.set_terms(edit self, share: Size, guarantee: Size) {
  proved require guarantee <= share

  (@share, @guarantee) = (share, guarantee)
}

// Adds an entry under a key that isn't in use.
pub fn Account.add(
  edit self,
  key: K,
  take value: V,
  weight: Weight,
  importance: Int,
  is_pinned: Bool,
  limits: Limits,
  now: Time,
) {
  proved require not @entries.has(key) and @used + weight <= Size.largest()

  deadline = limits.deadline(now)
  entry = Entry { value, weight, importance, is_pinned, deadline, limits, arrival: @arrivals }
  enlist(edit @queue, edit @pinned, key, entry)
  @schedule.update(key, none, due_of(entry))
  @entries[key] = entry
  @used += weight
  @arrivals = @arrivals.checked_add(1) else counter_is_full()
}

pub fn Account.remove(edit self, key: K) -> Entry<V>? {
  entry = try @take_out(key)
  if shrink_if_sparse(edit @entries, edit @peak_entries) {
    // Each node that's left keeps the free memory around it from going back. Copies take the places
    // that were freed last, which are side by side if entries went in the order that they came.
    (@queue, @schedule) = (copy @queue, copy @schedule)
  }

  entry
}

// Removes an entry, and leaves the table its room. `remove` may give that back.
fn Account.take_out(edit self, key: K) -> Entry<V>? {
  proof is_queued_unless_pinned(self, key)
  entry = try @entries.swap_remove(key)
  delist(edit @queue, edit @pinned, entry)
  @schedule.update(key, due_of(entry), none)
  @used -= entry.weight
  entry
}

// Changes what decides when an entry is evicted. It keeps its age.
pub fn Account.mark(edit self, key: K, importance: Int, is_pinned: Bool) {
  proved require @entries.has(key)

  proof is_queued_unless_pinned(self, key)
  edit entry = @entries[key]
  before = due_of(entry)
  delist(edit @queue, edit @pinned, entry)
  entry.importance = importance
  entry.is_pinned = is_pinned
  enlist(edit @queue, edit @pinned, key, entry)
  @schedule.update(key, before, due_of(entry))
}

// Changes an entry's weight. It keeps its rank, and the schedule doesn't depend on weights.
pub fn Account.reweigh(edit self, key: K, weight: Weight) {
  proved require @entries.has(key) and @used - @weight_of(key) + weight <= Size.largest()

  proof is_queued_unless_pinned(self, key)
  edit entry = @entries[key]
  delist(edit @queue, edit @pinned, entry)
  @used += weight - entry.weight
  entry.weight = weight
  enlist(edit @queue, edit @pinned, key, entry)
}

// Makes an entry the newest, and restarts its idle limit.
pub fn Account.touch(edit self, key: K, now: Time) {
  proved require @entries.has(key)
  claim every standing: Standing { @stands_at(standing) == (old self).stands_at(standing) }
  claim @used == old @used and @pinned == old @pinned
  claim every other: K {
    other == key or identical(@entries.get(other), (old @entries).get(other))
  }

  claim (old @entries).get(key) is some(before)
    and identical(
      @entries.get(key),
      some(Entry { ..before, deadline: before.limits.deadline(now), arrival: old @arrivals }),
    )

  proof is_queued_unless_pinned(self, key)

  // The entry goes straight back, so this mustn't call `remove`. That would free the table of an
  // owner with one entry, only to allocate it again, on every touch.
  entry = @take_out(key) else never
  @add(key, take entry.value, entry.weight, entry.importance, entry.is_pinned, entry.limits, now)
  proof is_queued_unless_pinned(self, key)
}

// Replaces an entry's limits. It keeps its age, and the queue doesn't depend on deadlines.
pub fn Account.renew(edit self, key: K, limits: Limits, now: Time) {
  proved require @entries.has(key)

  edit entry = @entries[key]
  before = due_of(entry)
  entry.limits = limits
  entry.deadline = limits.deadline(now)
  @schedule.update(key, before, due_of(entry))
}

// Every entry is counted in just one place: the pinned weight if it's pinned, and otherwise the
// queue. A change to an entry's weight, rank or pin goes between `delist` and `enlist`. They take
// fields and not the account, whose claims don't hold in between, and they're inline so that each
// call is proved with what its caller knows.
inline fn enlist<K: Key + Copy + Owned, V: Owned>(
  edit queue: Queue<K, Rank>,
  edit pinned: Size,
  key: K,
  entry: Entry<V>,
) {
  if entry.is_pinned {
    pinned += entry.weight
  } else {
    queue.add(Candidate<K> { key, rank: rank_of(entry), weight: entry.weight })
  }
}

inline fn delist<K: Key + Copy + Owned, V: Owned>(
  edit queue: Queue<K, Rank>,
  edit pinned: Size,
  entry: Entry<V>,
) {
  if entry.is_pinned { pinned -= entry.weight } else { queue.remove(rank_of(entry)) }
}

pub fn Account.value_of(self, key: K) -> edit V? { (try @entries.get(key)).value }

// Returns the weight that's stored under a key, which is 0 if the key isn't in use.
pub fn Account.weight_of(self, key: K) -> Size {
  if @entries.get(key) is some(entry) { entry.weight } else { 0 }
}

// Returns the weight of the entries that aren't pinned, leaving out any under this key.
pub fn Account.unpinned_apart_from(self, key: K) -> Int {
  claim result == @weight_to_give(key)

  left_out = if @entries.get(key) is some(entry) and not entry.is_pinned { entry.weight } else { 0 }
  @used - @pinned - left_out
}

// Says whether the pinned weight may change by this much. New terms can leave it over the share,
// and then it may still stay as it is, or fall.
pub fn Account.may_add_to_pins(self, growth: Int) -> Bool { growth <= max(@share - @pinned, 0) }

// Returns where the owner belongs in the map's roster.
pub fn Account.listing(self) -> Listing { Listing { standing: @standing(), due: @next_due() } }

// Returns none if there's no entry that another owner could evict.
fn Account.standing(self) -> Standing? {
  claim every standing: Standing { (result == standing) == @stands_at(standing) }

  if not @queue.has_any_within(@used - @guarantee) { return none }
  Standing.new(excess: @used - @share, joined: @joined)
}

// Returns the owner's place in the map's schedule, or none if it has no entry that could expire.
pub fn Account.next_due(self) -> Due? {
  claim every _, entry in @entries {
    if due_of(entry) is some(due) { result is some(first) and first.deadline <= due.deadline }
  }

  proof is_fully_scheduled(self)
  Due { deadline: (try @schedule.first_due()).deadline, turn: @joined }
}

pub fn Account.next_to_expire(self) -> K? {
  claim (result is none) == (@next_due() is none)
  claim if result is some(key) {
    @entries.get(key) is some(entry)
      and due_of(entry) is some(first)
      and first.deadline == @next_due()?.deadline
      and every other_key, other in @entries {
        if other_key != key and due_of(other) is some(due) { first < due }
      }
  }

  proof is_fully_scheduled(self)
  @schedule.first_key()
}

pub fn Account.into_entries(take self) -> Map<K, Entry<V>> { take @entries }

// It's a function of its own so that claims can allow just this panic.
pub fn counter_is_full() -> never {
  panic("a map can't count more than 2^63 - 1 owners, or insertions and touches")
}

// The claims above are written in terms of these definitions.

// Whether the owner can lose an entry and still have its guarantee, and this is its standing.
pub spec fn Account.stands_at(self, standing: Standing) -> Bool {
  standing.excess() == @used - @share
    and standing.joined == @joined
    and @queue.has_any(none, @used - @guarantee)
}

pub spec fn Account.pinned_weight(self) -> Int {
  @entries.entry_list().sum(pair => if pair.value.is_pinned { pair.value.weight } else { 0 })
}

pub spec fn Account.unpinned_weight(self) -> Int {
  @entries.entry_list().sum(pair => if pair.value.is_pinned { 0 } else { pair.value.weight })
}

// The weight that an owner could give up to store an entry under this key.
pub spec fn Account.weight_to_give(self, key: K) -> Int {
  @entries.entry_list().sum(pair => {
    if pair.value.is_pinned or pair.key == key { 0 } else { pair.value.weight }
  })
}

// Whether a candidate stands for an entry that's there, and that isn't pinned.
pub spec fn describes<K: Key + Owned, V: Owned>(
  entries: Map<K, Entry<V>>,
  candidate: Candidate<K>,
) -> Bool {
  entries.get(candidate.key) is some(entry)
    and not entry.is_pinned
    and entry.weight == candidate.weight
    and entry.importance == candidate.rank.importance
    and entry.arrival == candidate.rank.arrival
}

pub spec fn as_candidate<K: Key + Copy + Owned, V: Owned>(key: K, entry: Entry<V>) -> Candidate<K> {
  Candidate<K> {
    key,
    rank: Rank { importance: entry.importance, arrival: entry.arrival },
    weight: entry.weight,
  }
}

// Of an owner's entries, the older has the lower number.
pub spec fn arrival_of<V: Owned>(entry: Entry<V>) -> Int { entry.arrival }

pub spec fn limits_of<V: Owned>(entry: Entry<V>) -> Limits { entry.limits }

pub spec fn with_weight<V: Owned>(entry: Entry<V>, weight: Weight) -> Entry<V> {
  Entry { ..entry, weight }
}

proof fn is_queued_unless_pinned<K: Key + Copy + Owned, V: Owned>(account: Account<K, V>, key: K) {
  claim if account.entries.get(key) is some(entry) and not entry.is_pinned {
    account.queue.has(as_candidate(key, entry))
  }
}

proof fn is_fully_scheduled<K: Key + Copy + Owned, V: Owned>(account: Account<K, V>) {
  claim every key, entry in account.entries {
    if due_of(entry) is some(due) { account.schedule.has(Slot { key, due }) }
  }
}
