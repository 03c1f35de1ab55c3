// Why the planner's search of the queues and the standings gives the answer that rules.stet
// defines.

part of planner

spec fn is_first_to_give<K: Key + Copy + Owned, V: Owned>(
  account: Account<K, V>,
  loss: Loss,
  candidate: Candidate<K>,
) -> Bool {
  limit = account.used - loss.weight - account.guarantee
  describes(account.entries, candidate)
    and qualifies(candidate, loss.last, limit)
    and every other: Candidate<K> {
      if describes(account.entries, other) and qualifies(other, loss.last, limit) {
        candidate.rank <= other.rank
      }
    }
}

spec fn can_give<K: Key + Copy + Owned, V: Owned>(account: Account<K, V>, loss: Loss) -> Bool {
  account.queue.has_any(loss.last, account.used - loss.weight - account.guarantee)
}

// Whether an owner has something to give after these losses, and this is then its standing.
spec fn is_standing<Owner: Key + Copy + Owned, K: Key + Copy + Owned, V: Owned>(
  rival: Rival<Owner>,
  accounts: Map<Owner, Account<K, V>>,
  losses: Map<Owner, Loss>,
) -> Bool {
  loss = loss_in(losses, rival.owner)
  accounts.get(rival.owner) is some(account)
    and can_give(account, loss)
    and rival.standing.excess() == account.used - loss.weight - account.share
    and rival.standing.joined == account.joined
}

// Whether `first` and `rest` are just the rivals that have something to give after these losses,
// and `first` is the furthest over its share.
spec fn are_ranked<Owner: Key + Copy + Owned, K: Key + Copy + Owned, V: Owned>(
  first: Rival<Owner>?,
  rest: Rivals<Owner>,
  accounts: Map<Owner, Account<K, V>>,
  losses: Map<Owner, Loss>,
) -> Bool {
  (every rival: Rival<Owner> {
    (rival == first or rest.has(rival))
      == (rival.owner != rest.inserter and is_standing(rival, accounts, losses))
  })
    and every rival: Rival<Owner> {
      if rest.has(rival) {
        first is some(ahead) and ahead != rival and ahead.standing <= rival.standing
      }
    }
}

// Whether every entry that could still go is further along its queue than the draft has got.
spec fn skips_nothing<Owner: Key + Copy + Owned, K: Key + Copy + Owned, V: Owned>(
  insertion: Insertion<Owner, K, V>,
  draft: Draft<Owner, K>,
) -> Bool {
  every victim: Victim<Owner, K> {
    if insertion.is_unprotected(draft.victims, victim)
        and loss_in(draft.losses, victim.owner).last is some(last) {
      last < victim.candidate.rank
    }
  }
}

// Whether `own` is the first of the inserter's entries that could still go, or none if none could.
spec fn leads_own<Owner: Key + Copy + Owned, K: Key + Copy + Owned, V: Owned>(
  insertion: Insertion<Owner, K, V>,
  taken: [Victim<Owner, K>],
  own: Candidate<K>?,
) -> Bool {
  owner = insertion.request.owner
  (if own is some(candidate) { insertion.is_unprotected(taken, Victim { owner, candidate }) })
    and every other: Victim<Owner, K> {
      if other.owner == owner and insertion.is_unprotected(taken, other) {
        own is some(candidate) and candidate.rank <= other.candidate.rank
      }
    }
}

// Whether `rival` comes before every other rival with an entry that could still go.
spec fn leads_rivals<Owner: Key + Copy + Owned, K: Key + Copy + Owned, V: Owned>(
  insertion: Insertion<Owner, K, V>,
  taken: [Victim<Owner, K>],
  rival: Rival<Owner>?,
) -> Bool {
  (if rival is some(first) {
    first.owner != insertion.request.owner
      and first.standing.excess() == insertion.excess(taken, first.owner)
      and first.standing.joined == insertion.accounts.get(first.owner)?.joined
  })
    and every other: Victim<Owner, K> {
      if other.owner != insertion.request.owner and insertion.is_unprotected(taken, other) {
        rival is some(first)
          and (first.owner == other.owner
            or insertion.gives_before(taken, first.owner, other.owner))
      }
    }
}

proof fn first_rival_leads<Owner: Key + Copy + Owned, K: Key + Copy + Owned, V: Owned>(
  insertion: Insertion<Owner, K, V>,
  draft: Draft<Owner, K>,
  first: Rival<Owner>?,
  rest: Rivals<Owner>,
) {
  require never_tie(insertion.accounts), skips_nothing(insertion, draft)
  require rest.inserter == insertion.request.owner,
    are_ranked(first, rest, insertion.accounts, draft.losses)
  claim leads_rivals(insertion, draft.victims, first)

  prove every other: Victim<Owner, K> {
    if other.owner != insertion.request.owner and insertion.is_unprotected(draft.victims, other) {
      first is some(ahead)
        and (ahead.owner == other.owner
          or insertion.gives_before(draft.victims, ahead.owner, other.owner))
    }
  } by {
    account = insertion.accounts[other.owner]
    loss = loss_in(draft.losses, other.owner)
    standing = Standing.new(account.used - loss.weight - account.share, account.joined)
    prove is_standing(Rival { standing, owner: other.owner }, insertion.accounts, draft.losses)
  }
}

proof fn rival_is_next<Owner: Key + Copy + Owned, K: Key + Copy + Owned, V: Owned>(
  insertion: Insertion<Owner, K, V>,
  draft: Draft<Owner, K>,
  first: Rival<Owner>,
  own: Candidate<K>?,
  victim: Victim<Owner, K>,
) {
  require skips_nothing(insertion, draft)
  require leads_rivals(insertion, draft.victims, first), leads_own(insertion, draft.victims, own)
  require victim.owner == first.owner
  require insertion.accounts.get(first.owner) is some(giver)
    and is_first_to_give(giver, loss_in(draft.losses, first.owner), victim.candidate)
  require insertion.gives_before(draft.victims, first.owner, insertion.request.owner)
    or (own is none and insertion.excess(draft.victims, insertion.request.owner) <= 0)
  claim insertion.is_next(draft.victims, victim)

  prove insertion.is_unprotected(draft.victims, victim)
}

proof fn own_is_next<Owner: Key + Copy + Owned, K: Key + Copy + Owned, V: Owned>(
  insertion: Insertion<Owner, K, V>,
  draft: Draft<Owner, K>,
  rival: Rival<Owner>?,
  candidate: Candidate<K>,
) {
  require leads_rivals(insertion, draft.victims, rival),
    leads_own(insertion, draft.victims, candidate)
  require if rival is some(first) {
    insertion.gives_before(draft.victims, insertion.request.owner, first.owner)
  }

  claim insertion.is_next(draft.victims, Victim { owner: insertion.request.owner, candidate })
}

proof fn nothing_may_go<Owner: Key + Copy + Owned, K: Key + Copy + Owned, V: Owned>(
  insertion: Insertion<Owner, K, V>,
  draft: Draft<Owner, K>,
  rival: Rival<Owner>?,
  reason: Refusal,
) {
  require insertion.follows_rules(draft.victims), draft.freed < insertion.shortfall
  require leads_rivals(insertion, draft.victims, rival), leads_own(insertion, draft.victims, none)
  require if rival is some(first) {
    own_excess = insertion.excess(draft.victims, insertion.request.owner)
    reason == :over_share
      and is_standing(first, insertion.accounts, draft.losses)
      and own_excess > 0
      and own_excess >= first.standing.excess()
  } else {
    reason == :protected
  }

  claim insertion.is_stuck(draft.victims, reason)

  rival_could_give(insertion, draft, rival)
}

// `plan` may refuse a hopeless insertion at once, since the rules would get stuck for that reason.
proof fn hopeless_is_refused<Owner: Key + Copy + Owned, K: Key + Copy + Owned, V: Owned>(
  insertion: Insertion<Owner, K, V>,
  rival: Rival<Owner>?,
  rest: Rivals<Owner>,
) {
  require never_tie(insertion.accounts), rest.inserter == insertion.request.owner
  require are_ranked(rival, rest, insertion.accounts, Map())
  require insertion.accounts.get(insertion.request.owner) is some(inserter)
    and inserter.weight_to_give(insertion.request.key) < insertion.shortfall
    and if rival is some(first) {
      least_excess = insertion.excess([], insertion.request.owner)
        - inserter.weight_to_give(insertion.request.key)
      least_excess > 0 and first.standing.excess() <= least_excess
    }

  claim insertion.gets_stuck(reason_for_refusing(rival)) and not insertion.can_fit()

  draft = Draft<Owner, K> {}
  first_rival_leads(insertion, draft, rival, rest)
  rival_could_give(insertion, draft, rival)
  hopeless_gets_stuck(insertion, [], reason_for_refusing(rival))
}

proof fn rival_could_give<Owner: Key + Copy + Owned, K: Key + Copy + Owned, V: Owned>(
  insertion: Insertion<Owner, K, V>,
  draft: Draft<Owner, K>,
  rival: Rival<Owner>?,
) {
  require if rival is some(first) {
    first.owner != insertion.request.owner and is_standing(first, insertion.accounts, draft.losses)
  }

  claim if rival is some(first) {
    any victim: Victim<Owner, K> {
      victim.owner == first.owner and insertion.is_unprotected(draft.victims, victim)
    }
  }

  if rival is some(first) {
    account = insertion.accounts[first.owner]
    loss = loss_in(draft.losses, first.owner)
    prove every candidate: Candidate<K> {
      if account.queue.has(candidate)
          and qualifies(candidate, loss.last, account.used - loss.weight - account.guarantee) {
        insertion.is_unprotected(draft.victims, Victim { owner: first.owner, candidate })
      }
    }
  }
}

// Taking the next entry keeps the plan's invariants.
proof fn after_choosing<Owner: Key + Copy + Owned, K: Key + Copy + Owned, V: Owned>(
  insertion: Insertion<Owner, K, V>,
  before: Draft<Owner, K>,
  after: Draft<Owner, K>,
  victim: Victim<Owner, K>,
) {
  require after.victims == before.victims + [victim], before.freed < insertion.shortfall
  require every owner: Owner {
    loss_in(after.losses, owner).last
      == if owner == victim.owner {
        some(victim.candidate.rank)
      } else {
        loss_in(before.losses, owner).last
      }
  }

  require insertion.follows_rules(before.victims), insertion.is_next(before.victims, victim)
  require skips_nothing(insertion, before),
    is_allowed(insertion.accounts, insertion.request, before.victims)
  claim insertion.follows_rules(after.victims)
  claim skips_nothing(insertion, after)
  claim is_allowed(insertion.accounts, insertion.request, after.victims)

  prove insertion.may_go(before.victims, victim)

  prove after.victims[..after.victims.size - 1] == before.victims
  prove every other: Victim<Owner, K> {
    if insertion.is_unprotected(after.victims, other) {
      insertion.is_unprotected(before.victims, other) and other != victim
    }
  }
}
