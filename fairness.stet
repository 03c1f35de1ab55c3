// What an insertion must never do to an owner. These claims don't mention the eviction rules, so a
// mistake that's made in both the rules and the planner can still break them. proved.stet has them
// proved, and nothing else calls these functions.

part of fairmap

internal fn evicts_fairly<Owner: Key + Copy + Owned, K: Key + Copy + Owned, V: Owned>(
  edit map: FairMap<Owner, K, V>,
  owner: Owner,
  key: K,
  take value: V,
  weight: Int,
  importance: Int,
  lifetime: Int?,
  idle: Int?,
) -> List<Evicted<Owner, K, V>> {
  spec was = old map

  // The last entry to go couldn't have stayed.
  claim if result.last() is some(gone) { map.used + gone.entry.weight > map.budget }

  // Nobody loses an entry and keeps a less important one that's unpinned and no heavier.
  claim every gone in result {
    every kept_key: K {
      if (gone.owner != owner or kept_key != key)
          and map.entry(gone.owner, kept_key) is some(kept)
          and not kept.is_pinned
          and kept.weight <= gone.entry.weight {
        gone.entry.importance <= kept.importance
      }
    }
  }

  // I lose nothing to someone else's insertion if a third owner stays further over its share than
  // I was, and has an entry that it could spare.
  claim every gone in result {
    every other: Owner {
      every kept_key: K {
        if gone.owner != owner and other != owner and map.can_spare(other, kept_key) {
          map.excess(other) <= was.excess(gone.owner)
        }
      }
    }
  }

  :stored(evicted, _) =
    map.insert(owner, key, value, weight, importance, lifetime, idle) else return []
  proof if was.insertion(owner, key, weight) is some(insertion) {
    // The entry didn't fit until the last one went. Without these steps, that takes a long search.
    taken = as_victims(evicted)
    prove map.used == map.budget + insertion.shortfall - weight_of(taken)
    prove if taken.last() is some(last) {
      weight_of(taken) - last.candidate.weight < insertion.shortfall
    }

    prove every other: Owner {
      every kept_key: K {
        if (other != owner or kept_key != key)
            and map.entry(other, kept_key) is some(kept)
            and not kept.is_pinned {
          every at, gone in evicted {
            (if gone.owner == other and kept.weight <= gone.entry.weight {
              gone.entry.importance <= kept.importance
            })
              and if gone.owner != owner and other != owner and map.can_spare(other, kept_key) {
                map.excess(other) <= was.excess(gone.owner)
              }
          }
        }
      }
    } by {
      if map.entry(other, kept_key) is some(entry) {
        prove identical(was.entry(other, kept_key), some(entry))
        none_jumped_the_queue(insertion, as_victims(evicted), Victim {
          owner: other,
          candidate: as_candidate(kept_key, entry),
        })
      }
    }
  }

  evicted
}

// Returns whether the entry was stored.
internal fn locks_nobody_out<Owner: Key + Copy + Owned, K: Key + Copy + Owned, V: Owned>(
  edit map: FairMap<Owner, K, V>,
  owner: Owner,
  key: K,
  take value: V,
  weight: Int,
  importance: Int,
  lifetime: Int?,
  idle: Int?,
) -> Bool {
  spec was = old map
  spec is_new = not has_bad_limit(lifetime, idle)
    and was.admits(owner, key, weight)
    and was.entry(owner, key) is none
  spec needed = weight - (was.budget - was.used)

  // I can always trade my own unpinned entries for a new one.
  claim if is_new and was.unpinned_weight(owner) >= needed { result }

  // Up to my share, I can always have the unpinned space of an owner with no guarantee.
  claim every other: Owner {
    if is_new
        and was.excess(owner) + weight <= 0
        and was.usage(other)?.guarantee == 0
        and was.unpinned_weight(other) >= needed {
      result
    }
  }

  // Up to my share, I can always have what others hold beyond their shares and guarantees.
  claim if is_new and was.excess(owner) + weight <= 0 and was.reclaimable() >= needed { result }

  :refused(reason, _) =
    map.insert(owner, key, value, weight, importance, lifetime, idle) else return true
  proof if is_new and was.insertion(owner, key, weight) is some(insertion) {
    prove insertion.gets_stuck(reason)
    prove every taken: List<Victim<Owner, K>> {
      every giver: Owner {
        if insertion.is_stuck(taken, reason)
            and (giver == owner
              or (was.excess(owner) + weight <= 0 and was.usage(giver)?.guarantee == 0)) {
          was.unpinned_weight(giver) < needed
        }
      }
    } by {
      stuck_has_no_giver(insertion, taken, reason, giver)
    }

    prove every taken: List<Victim<Owner, K>> {
      if insertion.is_stuck(taken, reason) and was.excess(owner) + weight <= 0 {
        was.reclaimable() < needed
      }
    } by {
      pairs = was.accounts.entry_list()
      prove every pair in pairs {
        was.reclaimable_from(pair.key) <= taken_from(taken, pair.key)
      } by {
        prove taken_from(taken, pair.key) >= 0
        if pair.key != owner and was.is_within_limits(pair.key) {
          prove identical(was.accounts.get(pair.key), some(pair.value))
          prove every kept_key, entry in pair.value.entries {
            pair.value.guarantee == 0 or entry.weight <= pair.value.share
          } by {
            prove identical(was.entry(pair.key, kept_key), some(entry))
          }

          prove insertion.excess([], owner) <= 0
          stuck_leaves_little(insertion, taken, reason, pair.key, pair.value)
        }
      }

      sum_le(pairs, pair => was.reclaimable_from(pair.key), pair => taken_from(taken, pair.key))
      losses_add_up(was.accounts, taken)
    }
  }

  false
}

// Whether an entry is unpinned, and its owner would still have its guarantee without it.
spec fn FairMap.can_spare(self, owner: Owner, key: K) -> Bool {
  @entry(owner, key) is some(entry)
    and not entry.is_pinned
    and @usage(owner) is some(usage)
    and usage.used - entry.weight >= usage.guarantee
}

spec fn FairMap.unpinned_weight(self, owner: Owner) -> Int {
  if @accounts.get(owner) is some(account) { account.unpinned_weight() } else { 0 }
}

// What an owner holds beyond its share and its guarantee, if it's within its limits.
spec fn FairMap.reclaimable_from(self, owner: Owner) -> Int {
  beyond = @excess(owner) - (@usage(owner)?.guarantee else 0)
  if @is_within_limits(owner) { max(beyond, 0) } else { 0 }
}

spec fn FairMap.reclaimable(self) -> Int {
  @accounts.entry_list().sum(pair => @reclaimable_from(pair.key))
}
