// The definitions that the map's claims are written in terms of. None of this runs. Don't merge one
// with the code that it checks, or one slip would change both.

part of fairmap

spec fn FairMap.used_by(self, owner: Owner) -> Int { @usage(owner)?.used else 0 }

spec fn FairMap.pinned_by(self, owner: Owner) -> Int { @usage(owner)?.pinned else 0 }

// How far an owner is over its share.
spec fn FairMap.excess(self, owner: Owner) -> Int {
  @used_by(owner) - (@usage(owner)?.share else 0)
}

spec fn FairMap.joined(self, owner: Owner) -> Int? { @accounts.get(owner)?.joined }

// Whether an entry counts as newer than all of its owner's others.
spec fn FairMap.is_newest(self, owner: Owner, key: K) -> Bool {
  @entry(owner, key) is some(newest) and every other_key: K {
    if other_key != key and @entry(owner, other_key) is some(other) {
      arrival_of(other) < arrival_of(newest)
    }
  }
}

// When an entry will expire, if it's there and nothing changes.
spec fn FairMap.expiry_of(self, owner: Owner, key: K) -> Int? {
  entry = try @entry(owner, key)
  if entry.is_pinned { none } else { entry.deadline }
}

spec fn FairMap.is_overdue(self, owner: Owner, key: K) -> Bool {
  @entry(owner, key) is some(entry)
    and entry.is_pinned
    and entry.deadline is some(deadline)
    and deadline <= @now
}

// Of two entries that have deadlines, the one with the lower turn is handed back first.
spec fn FairMap.turn_to_expire(self, owner: Owner, entry: Entry<V>) -> (Int, Int, Int) {
  (entry.deadline else 0, @joined(owner) else 0, arrival_of(entry))
}

// Whether an entry's turn is before that of every other that could expire.
spec fn FairMap.expires_first(self, owner: Owner, key: K) -> Bool {
  @entry(owner, key) is some(first) and every other: Owner {
    every other_key: K {
      if (other != owner or other_key != key)
          and @expiry_of(other, other_key) is not none
          and @entry(other, other_key) is some(entry) {
        @turn_to_expire(owner, first) < @turn_to_expire(other, entry)
      }
    }
  }
}

// Whether every entry that could expire has a later turn than this.
spec fn FairMap.has_nothing_before(self, turn: (Int, Int, Int)) -> Bool {
  every owner: Owner {
    every key: K {
      if @expiry_of(owner, key) is not none and @entry(owner, key) is some(entry) {
        turn < @turn_to_expire(owner, entry)
      }
    }
  }
}

spec fn FairMap.are_in_order_of_expiry(self, expired: [Evicted<Owner, K, V>]) -> Bool {
  every j in 0..expired.size {
    every i in 0..j {
      @turn_to_expire(expired[i].owner, expired[i].entry)
        < @turn_to_expire(expired[j].owner, expired[j].entry)
    }
  }
}

// Whether an entry has just these limits, both counted from `start`.
spec fn has_limits<V: Owned>(entry: Entry<V>, start: Int, lifetime: Int?, idle: Int?) -> Bool {
  limits_of(entry).end_of_life() == end_of(start, lifetime)
    and limits_of(entry).idle_limit() == idle
    and entry.deadline == earlier(end_of(start, lifetime), end_of(start, idle))
}

// Whether each owner's pinned weight is within its share, or else is no more than it was.
spec fn FairMap.raises_no_pins_over_share(self, was: FairMap<Owner, K, V>) -> Bool {
  every owner: Owner {
    @pinned_by(owner) <= max(was.pinned_by(owner), @usage(owner)?.share else 0)
  }
}

// Whether an owner's pins are within its share, and so is each entry that a guarantee could
// protect.
spec fn FairMap.is_within_limits(self, owner: Owner) -> Bool {
  usage = @usage(owner) else return true
  usage.pinned <= usage.share and every key: K {
    if usage.guarantee > 0 and @entry(owner, key) is some(entry) { entry.weight <= usage.share }
  }
}

spec fn FairMap.keeps_owners_within_limits(self, was: FairMap<Owner, K, V>) -> Bool {
  every owner: Owner {
    if was.is_within_limits(owner) { @is_within_limits(owner) }
  }
}

spec fn FairMap.is_heavier_than_share(self, owner: Owner, weight: Int) -> Bool {
  @usage(owner) is some(usage) and usage.guarantee > 0 and weight > usage.share
}

// Whether this replaces a pinned entry with a heavier one, and the pins would then exceed the
// share.
spec fn FairMap.outgrows_pins(self, owner: Owner, key: K, weight: Int) -> Bool {
  @entry(owner, key) is some(replaced)
    and replaced.is_pinned
    and weight > replaced.weight
    and @pinned_by(owner) - replaced.weight + weight > (@usage(owner)?.share else 0)
}

// Whether the owner may have this entry, if there's room for it.
spec fn FairMap.admits(self, owner: Owner, key: K, weight: Int) -> Bool {
  @usage(owner) is not none
    and 0 < weight <= @budget
    and not @is_heavier_than_share(owner, weight)
    and not @outgrows_pins(owner, key, weight)
}

// An insertion as the rules of eviction see it. It's none if it's refused before they're asked.
spec fn FairMap.insertion(self, owner: Owner, key: K, weight: Int) -> Insertion<Owner, K, V>? {
  if not @admits(owner, key, weight) { return none }
  shortfall = @used - (@entry(owner, key)?.weight else 0) + weight - @budget
  Insertion { accounts: @accounts, request: Request { owner, key, weight }, shortfall }
}

// Whether the owner may have this entry, and nothing has to go for it.
spec fn FairMap.fits_in_idle_space(self, owner: Owner, key: K, weight: Int) -> Bool {
  @admits(owner, key, weight) and weight <= @budget - @used + (@entry(owner, key)?.weight else 0)
}

// Whether the owner may have this entry, and the rules can make room for it.
spec fn FairMap.can_make_room(self, owner: Owner, key: K, weight: Int) -> Bool {
  @insertion(owner, key, weight) is some(insertion) and insertion.can_fit()
}

// Whether the rules choose just these victims, in this order, and stop as soon as the entry fits.
spec fn FairMap.rules_choose(
  self,
  victims: [Victim<Owner, K>],
  owner: Owner,
  key: K,
  weight: Int,
) -> Bool {
  @insertion(owner, key, weight) is some(insertion) and insertion.makes_room(victims)
}

// Whether nothing went missing when this entry was given its weight. What's handed back was in the
// map, wasn't pinned and is listed once, and every other entry is as it was. The total, and each
// other owner's usage, have changed by just what came and went.
spec fn FairMap.has_lost_only(
  self,
  evicted: [Evicted<Owner, K, V>],
  was: FairMap<Owner, K, V>,
  owner: Owner,
  key: K,
  weight: Int,
) -> Bool {
  growth = weight - (was.entry(owner, key)?.weight else 0)
  were_evicted(evicted, was, self)
    and (every other: Owner {
      every other_key: K {
        (other == owner and other_key == key)
          or identical(@entry(other, other_key), was.entry(other, other_key))
          or any gone in evicted { gone.owner == other and gone.key == other_key }
      }
    })
    and @used == was.used + growth - weight_of(as_victims(evicted))
    and every other: Owner {
      other == owner
        or @used_by(other) == was.used_by(other) - taken_from(as_victims(evicted), other)
    }
}

// Whether no other owner has been pushed below its guarantee, or further below it.
spec fn FairMap.respects_guarantees(self, was: FairMap<Owner, K, V>, owner: Owner) -> Bool {
  every other: Owner {
    if other != owner and was.usage(other) is some(before) {
      @used_by(other) >= min(before.used, before.guarantee)
    }
  }
}

// Whether, if this owner is over its share, no other that was within its own has lost anything.
spec fn FairMap.respects_shares(self, was: FairMap<Owner, K, V>, owner: Owner) -> Bool {
  every other: Owner {
    if other != owner and was.excess(other) <= 0 and @excess(owner) > 0 {
      @used_by(other) == was.used_by(other)
    }
  }
}

// Whether a reason is true, and none that's checked before it is.
spec fn FairMap.justifies(
  self,
  reason: Refusal,
  owner: Owner,
  key: K,
  weight: Int,
  has_good_limits: Bool,
) -> Bool {
  match reason {
    :unknown_owner => @usage(owner) is none
    :weight_not_positive => @usage(owner) is not none and weight < 1
    :lifetime_not_positive => @usage(owner) is not none and weight >= 1 and not has_good_limits
    :heavier_than_budget => @usage(owner) is not none and has_good_limits and weight > @budget
    :heavier_than_share =>
      has_good_limits and weight <= @budget and @is_heavier_than_share(owner, weight)
    :pins_over_share => has_good_limits
      and weight <= @budget
      and not @is_heavier_than_share(owner, weight)
      and @outgrows_pins(owner, key, weight)
    :over_share | :protected => has_good_limits
      and @insertion(owner, key, weight) is some(insertion)
      and insertion.gets_stuck(reason)
  }
}

spec fn as_victims<Owner: Key + Copy + Owned, K: Key + Copy + Owned, V: Owned>(
  evicted: [Evicted<Owner, K, V>],
) -> [Victim<Owner, K>] {
  evicted.map(gone => Victim { owner: gone.owner, candidate: as_candidate(gone.key, gone.entry) })
}

// Whether two maps have the same budget, and the same owners on the same terms and in the same
// order.
spec fn FairMap.has_terms_of(self, was: FairMap<Owner, K, V>) -> Bool {
  @budget == was.budget and every owner: Owner {
    @usage(owner)?.share == was.usage(owner)?.share
      and @usage(owner)?.guarantee == was.usage(owner)?.guarantee
      and @joined(owner) == was.joined(owner)
  }
}

// An entry's weight if it's there and pinned, and otherwise 0.
spec fn FairMap.pinned_at(self, owner: Owner, key: K) -> Int {
  if @entry(owner, key) is some(entry) and entry.is_pinned { entry.weight } else { 0 }
}

// Whether nothing has changed but one entry, and the totals that include its weight.
spec fn FairMap.differs_only_at(self, was: FairMap<Owner, K, V>, owner: Owner, key: K) -> Bool {
  growth = (@entry(owner, key)?.weight else 0) - (was.entry(owner, key)?.weight else 0)
  pinned_growth = @pinned_at(owner, key) - was.pinned_at(owner, key)
  @has_terms_of(was)
    and @used == was.used + growth
    and (every other: Owner {
      @used_by(other) == was.used_by(other) + (if other == owner { growth } else { 0 })
        and @pinned_by(other)
          == was.pinned_by(other) + (if other == owner { pinned_growth } else { 0 })
    })
    and every other: Owner {
      every other_key: K {
        (other == owner and other_key == key)
          or identical(@entry(other, other_key), was.entry(other, other_key))
      }
    }
}

// Whether nothing has changed but one entry's importance or pin.
spec fn FairMap.differs_only_in_marks(
  self,
  was: FairMap<Owner, K, V>,
  owner: Owner,
  key: K,
) -> Bool {
  @differs_only_at(was, owner, key)
    and if @entry(owner, key) is some(after) {
      was.entry(owner, key) is some(before)
        and identical(after.value, before.value)
        and after.weight == before.weight
        and arrival_of(after) == arrival_of(before)
        and after.deadline == before.deadline
        and identical(limits_of(after), limits_of(before))
    } else {
      was.entry(owner, key) is none
    }
}

// Whether nothing has changed but one entry's limits, deadline or age.
spec fn FairMap.differs_only_in_timing(
  self,
  was: FairMap<Owner, K, V>,
  owner: Owner,
  key: K,
) -> Bool {
  @differs_only_at(was, owner, key)
    and if @entry(owner, key) is some(after) {
      was.entry(owner, key) is some(before)
        and identical(after.value, before.value)
        and after.weight == before.weight
        and after.importance == before.importance
        and after.is_pinned == before.is_pinned
    } else {
      was.entry(owner, key) is none
    }
}

// Whether an entry has this weight, and is otherwise just as it was.
spec fn FairMap.has_reweighed(
  self,
  was: FairMap<Owner, K, V>,
  owner: Owner,
  key: K,
  weight: Int,
) -> Bool {
  was.entry(owner, key) is some(before)
    and @entry(owner, key) is some(after)
    and after.weight == weight
    and identical(after, with_weight(before, after.weight))
}

// Whether the budget, and the terms and entries of every owner but one, are as they were.
spec fn FairMap.leaves_other_owners(self, was: FairMap<Owner, K, V>, owner: Owner) -> Bool {
  @budget == was.budget and every other: Owner {
    other == owner or identical(@accounts.get(other), was.accounts.get(other))
  }
}

spec fn were_evicted<Owner: Key + Copy + Owned, K: Key + Copy + Owned, V: Owned>(
  evicted: [Evicted<Owner, K, V>],
  was: FairMap<Owner, K, V>,
  map: FairMap<Owner, K, V>,
) -> Bool {
  (every gone in evicted {
    identical(some(gone.entry), was.entry(gone.owner, gone.key))
      and not gone.entry.is_pinned
      and map.entry(gone.owner, gone.key) is none
  })
    and every j in 0..evicted.size {
      every i in 0..j {
        evicted[i].owner != evicted[j].owner or evicted[i].key != evicted[j].key
      }
    }
}

// Whether these victims, and nothing else, have moved from the map to `evicted`.
spec fn FairMap.has_evicted(
  self,
  was: FairMap<Owner, K, V>,
  victims: [Victim<Owner, K>],
  evicted: [Evicted<Owner, K, V>],
) -> Bool {
  evicted.size == victims.size
    and (every i, gone in evicted {
      gone.owner == victims[i].owner and gone.key == victims[i].candidate.key
    })
    and were_evicted(evicted, was, self)
    and @has_terms_of(was)
    and @used == was.used - weight_of(victims)
    and (every owner: Owner {
      @used_by(owner) == was.used_by(owner) - taken_from(victims, owner)
        and @pinned_by(owner) == was.pinned_by(owner)
    })
    and every owner: Owner {
      every key: K {
        identical(@entry(owner, key), was.entry(owner, key))
          or any gone in evicted { gone.owner == owner and gone.key == key }
      }
    }
}
