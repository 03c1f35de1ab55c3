// The four rules under "Who gets evicted" in README.md, as definitions for claims to use. They read
// only the owners' terms and entries, and not the queues or the standings that the planner
// searches. Don't have them call the planner's helpers, or one slip would change both.

part proofs/rules

import ./account { Account, Entry, as_candidate, describes }
import ./planner { Request, Victim, are_evictable, taken_from, weight_of }
import ./refusal { Refusal }

// An insertion that needs `shortfall` more than the idle space. In each method, `taken` is the
// entries that have been chosen so far.
pub spec data Insertion<Owner: Key + Copy + Owned, K: Key + Copy + Owned, V: Owned> {
  accounts: Map<Owner, Account<K, V>>,
  request: Request<Owner, K>,
  shortfall: Int,
}

// The inserter is counted as if it already held the new entry, in place of any that it replaces.
pub spec fn Insertion.held(self, taken: [Victim<Owner, K>], owner: Owner) -> Int {
  account = @accounts.get(owner) else return 0
  growth = @request.weight - (account.entries.get(@request.key)?.weight else 0)
  account.used - taken_from(taken, owner) + (if owner == @request.owner { growth } else { 0 })
}

// How far an owner is over its share.
pub spec fn Insertion.excess(self, taken: [Victim<Owner, K>], owner: Owner) -> Int {
  @held(taken, owner) - (@accounts.get(owner)?.share else 0)
}

// Rule 2: whether an entry is still there, and isn't pinned, being replaced or held by a guarantee.
pub spec fn Insertion.is_unprotected(
  self,
  taken: [Victim<Owner, K>],
  victim: Victim<Owner, K>,
) -> Bool {
  @accounts.get(victim.owner) is some(account)
    and describes(account.entries, victim.candidate)
    and not taken.has(victim)
    and if victim.owner == @request.owner {
      victim.candidate.key != @request.key
    } else {
      @held(taken, victim.owner) - victim.candidate.weight >= account.guarantee
    }
}

// Rule 3: an inserter that's over its share only takes from owners that are further over.
pub spec fn Insertion.may_go(self, taken: [Victim<Owner, K>], victim: Victim<Owner, K>) -> Bool {
  own_excess = @excess(taken, @request.owner)
  @is_unprotected(taken, victim)
    and (victim.owner == @request.owner
      or own_excess <= 0
      or @excess(taken, victim.owner) > own_excess)
}

// Rule 4: an inserter that's within its guarantee gives last.
spec fn Insertion.gives_last(self, taken: [Victim<Owner, K>], owner: Owner) -> Bool {
  owner == @request.owner and @held(taken, owner) <= (@accounts.get(owner)?.guarantee else 0)
}

// Rule 1: of two owners, the one that's further over its share gives first. In a tie it's the
// inserter, and otherwise the one that was added first.
pub spec fn Insertion.gives_before(self, taken: [Victim<Owner, K>], a: Owner, b: Owner) -> Bool {
  if @gives_last(taken, a) or @gives_last(taken, b) { return @gives_last(taken, b) }
  if @excess(taken, a) != @excess(taken, b) { return @excess(taken, a) > @excess(taken, b) }
  if a == @request.owner or b == @request.owner { return a == @request.owner }
  (@accounts.get(a)?.joined else 0) < (@accounts.get(b)?.joined else 0)
}

// Rule 2: an owner gives its least important entry, and of those the oldest.
spec fn Insertion.goes_before(
  self,
  taken: [Victim<Owner, K>],
  a: Victim<Owner, K>,
  b: Victim<Owner, K>,
) -> Bool {
  if a.owner != b.owner { return @gives_before(taken, a.owner, b.owner) }
  (first, second) = (a.candidate.rank, b.candidate.rank)
  first.importance < second.importance
    or (first.importance == second.importance and first.arrival < second.arrival)
}

// Whether an entry may go, and comes before every other that may.
pub spec fn Insertion.is_next(self, taken: [Victim<Owner, K>], victim: Victim<Owner, K>) -> Bool {
  opaque
  @may_go(taken, victim) and every other: Victim<Owner, K> {
    if other != victim and @may_go(taken, other) { @goes_before(taken, victim, other) }
  }
}

// Whether each of these was the next to go, at a point when the new entry didn't fit yet.
pub spec fn Insertion.follows_rules(self, taken: [Victim<Owner, K>]) -> Bool {
  last = taken.last() else return true
  earlier = taken[..taken.size - 1]
  @follows_rules(earlier) and weight_of(earlier) < @shortfall and @is_next(earlier, last)
}

// Whether the rules evict just these entries, in this order, and the new one then fits.
pub spec fn Insertion.makes_room(self, taken: [Victim<Owner, K>]) -> Bool {
  @follows_rules(taken) and weight_of(taken) >= @shortfall
}

// Whether the rules take these entries, and then allow no more, though the new one doesn't fit yet.
pub spec fn Insertion.is_stuck(self, taken: [Victim<Owner, K>], reason: Refusal) -> Bool {
  is_any_withheld = any victim: Victim<Owner, K> { @is_unprotected(taken, victim) }
  @follows_rules(taken)
    and weight_of(taken) < @shortfall
    and (every victim: Victim<Owner, K> { not @may_go(taken, victim) })
    and reason == if is_any_withheld { Refusal.over_share } else { Refusal.protected }
}

pub spec fn Insertion.gets_stuck(self, reason: Refusal) -> Bool {
  any taken: List<Victim<Owner, K>> { @is_stuck(taken, reason) }
}

pub spec fn Insertion.can_fit(self) -> Bool {
  any taken: List<Victim<Owner, K>> { @makes_room(taken) }
}
