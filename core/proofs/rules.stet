// What follows from the rules alone, however a plan is found.

part of rules

// The rules leave no choice, so two plans that follow them agree for as long as both go on.
proof fn rules_leave_no_choice<Owner: Key + Copy + Owned, K: Key + Copy + Owned, V: Owned>(
  insertion: Insertion<Owner, K, V>,
  short: [Victim<Owner, K>],
  long: [Victim<Owner, K>],
) {
  require insertion.follows_rules(short), insertion.follows_rules(long), short.size <= long.size
  decreases long.size
  claim short == long[..short.size]
  claim if short.size < long.size {
    weight_of(short) < insertion.shortfall and insertion.is_next(short, long[short.size])
  }

  if short.size < long.size {
    rules_leave_no_choice(insertion, short, long[..long.size - 1])
  } else if short.size > 0 {
    at = short.size - 1
    rules_leave_no_choice(insertion, short[..at], long[..at])
  }
}

pub proof fn stuck_never_fits<Owner: Key + Copy + Owned, K: Key + Copy + Owned, V: Owned>(
  insertion: Insertion<Owner, K, V>,
  taken: [Victim<Owner, K>],
  reason: Refusal,
) {
  require insertion.is_stuck(taken, reason)
  claim not insertion.can_fit()

  prove every other: List<Victim<Owner, K>> { not insertion.makes_room(other) } by {
    if taken.size <= other.size {
      rules_leave_no_choice(insertion, taken, other)
    } else {
      rules_leave_no_choice(insertion, other, taken)
    }
  }
}

// Whether the inserter's own entries aren't enough, and nobody else could give even once they'd
// gone.
pub spec fn Insertion.is_hopeless(self, reason: Refusal) -> Bool {
  inserter = @accounts.get(@request.owner) else return false
  least_excess = @excess([], @request.owner) - inserter.weight_to_give(@request.key)
  is_any_withheld = any victim: Victim<Owner, K> {
    victim.owner != @request.owner and @is_unprotected([], victim)
  }

  inserter.weight_to_give(@request.key) < @shortfall
    and (every victim: Victim<Owner, K> {
      if victim.owner != @request.owner and @is_unprotected([], victim) {
        least_excess > 0 and @excess([], victim.owner) <= least_excess
      }
    })
    and reason == if is_any_withheld { Refusal.over_share } else { Refusal.protected }
}

// The rules take the inserter's entries one by one, starting from these, and then allow no more.
pub proof fn hopeless_gets_stuck<Owner: Key + Copy + Owned, K: Key + Copy + Owned, V: Owned>(
  insertion: Insertion<Owner, K, V>,
  taken: [Victim<Owner, K>],
  reason: Refusal,
) {
  require insertion.is_hopeless(reason), insertion.follows_rules(taken)
  require are_evictable(insertion.accounts, taken)
  require every victim in taken {
    victim.owner == insertion.request.owner and victim.candidate.key != insertion.request.key
  }

  decreases max(insertion.shortfall - weight_of(taken), 0)
  claim insertion.gets_stuck(reason) and not insertion.can_fit()

  (owner, key) = (insertion.request.owner, insertion.request.key)
  account = insertion.accounts[owner]
  pairs = account.entries.entry_list()
  loss_adds_up(insertion, taken, owner, account)
  sum_le(
    pairs,
    pair => weight_if_taken(taken, owner, pair),
    pair => if pair.value.is_pinned or pair.key == key { 0 } else { pair.value.weight },
  )
  prove every victim: Victim<Owner, K> {
    if victim.owner != owner {
      insertion.is_unprotected(taken, victim) == insertion.is_unprotected([], victim)
        and not insertion.may_go(taken, victim)
    }
  }

  if first_own(insertion, taken, pairs) is some(victim) {
    prove every other: Victim<Owner, K> {
      if other != victim and insertion.may_go(taken, other) {
        other.owner == owner and victim.candidate.rank < other.candidate.rank
      }
    } by {
      prove any pair in pairs { other.candidate == as_candidate(pair.key, pair.value) }
    }

    hopeless_gets_stuck(insertion, taken + [victim], reason)
  } else {
    prove every victim: Victim<Owner, K> {
      victim.owner != owner or not insertion.is_unprotected(taken, victim)
    }

    // `gets_stuck` only goes over lists that could exist, so this one mustn't be too long.
    pigeonhole(taken, victim => victim.candidate.key, account.entries.keys())
    stuck_never_fits(insertion, taken, reason)
  }
}

// Of these entries of the inserter's, the first in rank that could still go.
spec fn first_own<Owner: Key + Copy + Owned, K: Key + Copy + Owned, V: Owned>(
  insertion: Insertion<Owner, K, V>,
  taken: [Victim<Owner, K>],
  pairs: [MapEntry<K, Entry<V>>],
) -> Victim<Owner, K>? {
  claim if result is some(first) {
    first.owner == insertion.request.owner and insertion.is_unprotected(taken, first)
  }

  claim every pair in pairs {
    candidate = as_candidate(pair.key, pair.value)
    if insertion.is_unprotected(taken, Victim { owner: insertion.request.owner, candidate }) {
      result is some(first) and first.candidate.rank <= candidate.rank
    }
  }

  pair = pairs.last() else return none
  victim = Victim { owner: insertion.request.owner, candidate: as_candidate(pair.key, pair.value) }
  earlier = first_own(insertion, taken, pairs[..pairs.size - 1])
  if not insertion.is_unprotected(taken, victim) { return earlier }
  if earlier is some(first) and first.candidate.rank < victim.candidate.rank {
    first
  } else {
    victim
  }
}

// Compares each entry that was taken with one that could still go at the end.
pub proof fn none_jumped_the_queue<Owner: Key + Copy + Owned, K: Key + Copy + Owned, V: Owned>(
  insertion: Insertion<Owner, K, V>,
  taken: [Victim<Owner, K>],
  kept: Victim<Owner, K>,
) {
  require insertion.follows_rules(taken), not taken.has(kept)
  require insertion.accounts.get(kept.owner) is some(account)
    and describes(account.entries, kept.candidate)
  require kept.owner != insertion.request.owner or kept.candidate.key != insertion.request.key
  claim every gone in taken {
    if gone.owner == kept.owner and kept.candidate.weight <= gone.candidate.weight {
      gone.candidate.rank.importance <= kept.candidate.rank.importance
    }
  }

  claim every gone in taken {
    if kept.owner != insertion.request.owner and insertion.is_unprotected(taken, kept) {
      insertion.excess(taken, kept.owner) <= insertion.excess([], gone.owner)
    }
  }

  if taken.last() is some(last) {
    earlier = taken[..taken.size - 1]
    none_jumped_the_queue(insertion, earlier, kept)
    prove insertion.may_go(earlier, last)
    prove if insertion.may_go(earlier, kept) { insertion.goes_before(earlier, last, kept) }
    prove taken_from(earlier, last.owner) >= 0
  }
}

// What a plan takes from an owner is the weight of those of its entries that are in the plan.
proof fn loss_adds_up<Owner: Key + Copy + Owned, K: Key + Copy + Owned, V: Owned>(
  insertion: Insertion<Owner, K, V>,
  taken: [Victim<Owner, K>],
  owner: Owner,
  account: Account<K, V>,
) {
  require insertion.follows_rules(taken), identical(insertion.accounts.get(owner), some(account))
  claim account.entries.entry_list().sum(pair => weight_if_taken(taken, owner, pair))
    == taken_from(taken, owner)

  if taken.last() is some(last) {
    (earlier, pairs) = (taken[..taken.size - 1], account.entries.entry_list())
    loss_adds_up(insertion, earlier, owner, account)
    prove insertion.is_unprotected(earlier, last)
    if pairs.find_where(pair => pair.key == last.candidate.key) is some(at) {
      sum_differs_at(
        pairs,
        at,
        pair => weight_if_taken(taken, owner, pair),
        pair => weight_if_taken(earlier, owner, pair),
      )
    } else {
      sum_same(
        pairs,
        pair => weight_if_taken(taken, owner, pair),
        pair => weight_if_taken(earlier, owner, pair),
      )
    }
  }
}

spec fn weight_if_taken<Owner: Key + Copy + Owned, K: Key + Copy + Owned, V: Owned>(
  taken: [Victim<Owner, K>],
  owner: Owner,
  pair: MapEntry<K, Entry<V>>,
) -> Int {
  if taken.has(Victim { owner, candidate: as_candidate(pair.key, pair.value) }) {
    pair.value.weight
  } else {
    0
  }
}

pub proof fn stuck_has_no_giver<Owner: Key + Copy + Owned, K: Key + Copy + Owned, V: Owned>(
  insertion: Insertion<Owner, K, V>,
  taken: [Victim<Owner, K>],
  reason: Refusal,
  giver: Owner,
) {
  require insertion.is_stuck(taken, reason)
  require insertion.accounts.get(giver) is some(account)
    and if giver == insertion.request.owner {
      not account.entries.has(insertion.request.key)
    } else {
      account.guarantee == 0 and insertion.excess([], insertion.request.owner) <= 0
    }

  claim insertion.accounts[giver].unpinned_weight() < insertion.shortfall

  pairs = insertion.accounts[giver].entries.entry_list()
  loss_adds_up(insertion, taken, giver, insertion.accounts[giver])
  prove every at, pair in pairs {
    pair.value.is_pinned or weight_if_taken(taken, giver, pair) == pair.value.weight
  } by {
    victim = Victim { owner: giver, candidate: as_candidate(pair.key, pair.value) }
    sum_without(pairs, at, each => each.value.weight)
    prove not insertion.may_go(taken, victim)
    prove taken_from(taken, insertion.request.owner) >= 0
  }

  sum_le(
    pairs,
    pair => if pair.value.is_pinned { 0 } else { pair.value.weight },
    pair => weight_if_taken(taken, giver, pair),
  )
}

// When an inserter that's within its share gets stuck, an owner that's within its limits is down to
// its share plus its guarantee.
pub proof fn stuck_leaves_little<Owner: Key + Copy + Owned, K: Key + Copy + Owned, V: Owned>(
  insertion: Insertion<Owner, K, V>,
  taken: [Victim<Owner, K>],
  reason: Refusal,
  giver: Owner,
  account: Account<K, V>,
) {
  require insertion.is_stuck(taken, reason), insertion.excess([], insertion.request.owner) <= 0
  require giver != insertion.request.owner, identical(insertion.accounts.get(giver), some(account))
  require account.pinned <= account.share
  require every _, entry in account.entries {
    account.guarantee == 0 or entry.weight <= account.share
  }

  claim account.used - taken_from(taken, giver) <= account.share + account.guarantee

  pairs = account.entries.entry_list()
  if account.used - taken_from(taken, giver) > account.share + account.guarantee {
    loss_adds_up(insertion, taken, giver, account)
    prove every at, pair in pairs {
      pair.value.is_pinned or weight_if_taken(taken, giver, pair) == pair.value.weight
    } by {
      victim = Victim { owner: giver, candidate: as_candidate(pair.key, pair.value) }
      sum_without(pairs, at, each => each.value.weight)
      prove not insertion.may_go(taken, victim)
      prove taken_from(taken, insertion.request.owner) >= 0
    }

    sum_le(
      pairs,
      pair => if pair.value.is_pinned { 0 } else { pair.value.weight },
      pair => weight_if_taken(taken, giver, pair),
    )
  }
}

// What a plan takes from each owner adds up to no more than it takes in all.
pub proof fn losses_add_up<Owner: Key + Copy + Owned, K: Key + Copy + Owned, V: Owned>(
  accounts: Map<Owner, Account<K, V>>,
  taken: [Victim<Owner, K>],
) {
  claim accounts.entry_list().sum(pair => taken_from(taken, pair.key)) <= weight_of(taken)

  if taken.last() is some(last) {
    (earlier, pairs) = (taken[..taken.size - 1], accounts.entry_list())
    losses_add_up(accounts, earlier)
    if pairs.find_where(pair => pair.key == last.owner) is some(at) {
      sum_differs_at(
        pairs,
        at,
        pair => taken_from(taken, pair.key),
        pair => taken_from(earlier, pair.key),
      )
    }
  }
}
