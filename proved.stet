// A generic function's claims are proved for the types that the package calls it with. This file
// has them proved for maps of Int, maps of Text and maps of mixed types. Users can't import it.

// This covers all that `make` calls. Don't put it in fairmap.stet, where it would also apply to a
// user's release, which then rejects each guard whose proof needs the package's claims.
must only panic explicitly

part laws

import sorted
import ./core/account { counter_is_full }
import ./core/queue { Queue }
import ./fairmap { FairMap }

pub fn use_ints(edit map: FairMap<Int, Int, Int>, take call: Call<Int, Int, Int>) {
  make(edit map, call)
}

pub fn use_texts(edit map: FairMap<Text, Text, Text>, take call: Call<Text, Text, Text>) {
  make(edit map, call)
}

pub data Address { host: Text, port: Int }
pub unique type Connection { unsent: List<u8> }

// Text owners, record keys, and values that can't be copied.
pub fn use_mixed(
  edit map: FairMap<Text, Address, Connection>,
  take call: Call<Text, Address, Connection>,
) {
  make(edit map, call)
}

// Stet also checks generic code with Int for every type parameter. The map never ranks a queue by
// an Int, so without this, the claims that rule out that queue's panics wouldn't be proved.
pub fn use_int_ranks(edit queue: Queue<Int, Int>, rank: Int) { queue.remove(rank) }

// There's a case for each of FairMap's public functions, and for each function in fairness.stet.
pub type Call<Owner: Owned, K: Owned, V: Owned> =
  | new(budget: Size)
  | set_owner(owner: Owner, share: Size, guarantee: Size)
  | remove_owner(Owner)
  | insert(owner: Owner, key: K, value: V, weight: Int, importance: Int, lifetime: Int?, idle: Int?)
  | would_evict(owner: Owner, key: K, weight: Int, lifetime: Int?, idle: Int?)
  | set_weight(Owner, K, Int)
  | remove(Owner, K)
  | pin(Owner, K)
  | unpin(Owner, K)
  | set_importance(Owner, K, Int)
  | touch(Owner, K)
  | renew(owner: Owner, key: K, lifetime: Int?, idle: Int?)
  | advance(Int)
  | next_deadline
  | get(Owner, K, V)
  | entry(Owner, K)
  | usage(Owner)
  | owners
  | keys(Owner)
  | evicts_fairly(
    owner: Owner,
    key: K,
    value: V,
    weight: Int,
    importance: Int,
    lifetime: Int?,
    idle: Int?,
  )
  | locks_nobody_out(
    owner: Owner,
    key: K,
    value: V,
    weight: Int,
    importance: Int,
    lifetime: Int?,
    idle: Int?,
  )

fn make<Owner: Key + Copy + Owned, K: Key + Copy + Owned, V: Owned>(
  edit map: FairMap<Owner, K, V>,
  take call: Call<Owner, K, V>,
) {
  // No call panics, on any map and with any arguments, unless a counter reaches 2^63, the ranking
  // reaches 2^48 owners, or the stack runs out.
  claim never panics except [counter_is_full, sorted.SortedMap.count_one_more, "deep recursion"]
  claim terminates

  match take call {
    :new(budget) => map = FairMap.new(budget)
    :set_owner(owner, share, guarantee) => map.set_owner(owner, share, guarantee)
    :remove_owner(owner) => _ = map.remove_owner(owner)
    :insert(owner, key, value, weight, importance, lifetime, idle) =>
      _ = map.insert(owner, key, value, weight, importance, lifetime, idle)
    :would_evict(owner, key, weight, lifetime, idle) =>
      _ = map.would_evict(owner, key, weight, lifetime, idle)
    :set_weight(owner, key, weight) => _ = map.set_weight(owner, key, weight)
    :remove(owner, key) => _ = map.remove(owner, key)
    :pin(owner, key) => _ = map.pin(owner, key)
    :unpin(owner, key) => _ = map.unpin(owner, key)
    :set_importance(owner, key, importance) => _ = map.set_importance(owner, key, importance)
    :touch(owner, key) => _ = map.touch(owner, key)
    :renew(owner, key, lifetime, idle) => _ = map.renew(owner, key, lifetime, idle)
    :advance(time) => _ = map.advance(time)
    :next_deadline => _ = map.next_deadline()
    :get(owner, key, value) => {
      proof get_finds_the_entry(map, owner, key)
      if edit map.get(owner, key) is some(stored) { stored = value }
    }
    :entry(owner, key) => _ = map.entry(owner, key)
    :usage(owner) => _ = map.usage(owner)
    :owners => _ = map.owners()
    :keys(owner) => _ = map.keys(owner)
    :evicts_fairly(owner, key, value, weight, importance, lifetime, idle) =>
      _ = fairmap.evicts_fairly(edit map, owner, key, value, weight, importance, lifetime, idle)
    :locks_nobody_out(owner, key, value, weight, importance, lifetime, idle) =>
      _ = fairmap.locks_nobody_out(edit map, owner, key, value, weight, importance, lifetime, idle)
  }
}
