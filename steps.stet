// The private steps that the calls in fairmap.stet are made of.

part of fairmap

// Returns the entries that have to go for this one to be stored, or fails with the first reason
// that it can't be. It changes nothing.
fn FairMap.plan(
  self,
  owner: Owner,
  key: K,
  weight: Int,
  lifetime: Int?,
  idle: Int?,
) -> List<Victim<Owner, K>> fails Refusal {
  spec has_good_limits = not has_bad_limit(lifetime, idle)

  claim if succeeds {
    0 < weight <= @budget
      and has_good_limits
      and @accounts.get(owner) is some(account)
      and @used - weight_of(result) - account.weight_of(key) + weight <= @budget
      and is_allowed(@accounts, Request { owner, key, weight }, result)
      and @rules_choose(result, owner, key, weight)
  }

  // This follows from the rules, but a user's proof of `insert` may not find that.
  claim if has_good_limits and @fits_in_idle_space(owner, key, weight) {
    succeeds and result.size == 0
  }

  claim if fails reason { @justifies(reason, owner, key, weight, has_good_limits) }
  claim if has_good_limits and @can_make_room(owner, key, weight) { succeeds }

  account = @accounts.get(owner) else fail :unknown_owner

  // Entries that weighed nothing could fill memory without ever filling the budget.
  if weight <= 0 { fail :weight_not_positive }
  if not are_positive(lifetime, idle) { fail :lifetime_not_positive }
  if weight > @budget { fail :heavier_than_budget }

  // Entries go whole, so even a guarantee of 1 could protect all of this one.
  if account.guarantee > 0 and weight > account.share { fail :heavier_than_share }

  growth = weight - account.weight_of(key)
  is_pinned = account.entries.get(key)?.is_pinned else false
  if is_pinned and not account.may_add_to_pins(growth) { fail :pins_over_share }

  shortfall = @used + growth - @budget
  if shortfall <= 0 { return [] }
  planner.plan(@accounts, @roster.standings, Request { owner, key, weight }, shortfall)
}

fn FairMap.evict(edit self, victims: [Victim<Owner, K>]) -> List<Evicted<Owner, K, V>> {
  proved require are_evictable(@accounts, victims)
  claim @has_evicted(old self, victims, result) and as_victims(result) == victims

  var evicted = List<Evicted<Owner, K, V>>()
  for at, victim in victims {
    invariant @has_evicted(old self, victims[..at], evicted)
    invariant as_victims(evicted) == victims[..at]

    entry = @remove(victim.owner, victim.candidate.key) else never
    evicted.push(Evicted { owner: victim.owner, key: victim.candidate.key, entry })
  }

  evicted
}

fn FairMap.add(
  edit self,
  owner: Owner,
  key: K,
  take value: V,
  weight: Weight,
  importance: Int,
  is_pinned: Bool,
  limits: Limits,
) {
  proved require @accounts.has(owner) and @entry(owner, key) is none and @used + weight <= @budget
  proved require not has_passed(limits.deadline(@now), @now)
  claim @entry(owner, key) is some(entry)
    and identical(entry.value, old value)
    and entry.weight == weight
    and entry.importance == importance
    and entry.is_pinned == is_pinned
    and identical(limits_of(entry), limits)
    and entry.deadline == limits.deadline(@now)
  claim @differs_only_at(old self, owner, key) and @is_newest(owner, key)

  edit account = @accounts[owner]
  before = account.listing()
  account.add(key, value, weight, importance, is_pinned, limits, @now)
  @roster.update(owner, before, account.listing())
  @used += weight
}

fn FairMap.reweigh(edit self, owner: Owner, key: K, weight: Weight) {
  proved require @entry(owner, key) is some(entry) and @used - entry.weight + weight <= @budget
  claim @has_reweighed(old self, owner, key, weight) and @differs_only_at(old self, owner, key)

  edit account = @accounts[owner]
  (before, used_before) = (account.listing(), account.used)
  account.reweigh(key, weight)
  @roster.update(owner, before, account.listing())
  @used += account.used - used_before
}

fn FairMap.mark(edit self, owner: Owner, key: K, importance: Int, is_pinned: Bool) {
  proved require @entry(owner, key) is some(entry)
    and (is_pinned or not has_passed(entry.deadline, @now))
  claim @entry(owner, key) is some(after)
    and after.importance == importance
    and after.is_pinned == is_pinned
  claim @differs_only_in_marks(old self, owner, key)

  edit account = @accounts[owner]
  before = account.listing()
  account.mark(key, importance, is_pinned)
  @roster.update(owner, before, account.listing())
}

fn FairMap.next_to_expire(self) -> (Owner, K) {
  proved require @roster.schedule.first_due() is not none
  claim @expiry_of(result.0, result.1) == @roster.schedule.first_due()?.deadline
  claim @expires_first(result.0, result.1)

  proof is_fully_scheduled(self)
  owner = @roster.schedule.first_key() else never
  (owner, @accounts[owner].next_to_expire() else never)
}

proof fn is_fully_scheduled<Owner: Key + Copy + Owned, K: Key + Copy + Owned, V: Owned>(
  map: FairMap<Owner, K, V>,
) {
  claim every owner, account in map.accounts {
    if account.next_due() is some(due) { map.roster.schedule.has(Slot { key: owner, due }) }
  }
}
