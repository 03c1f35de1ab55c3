// A map with one weight budget that many owners share.

pub module

must be proved
must terminate

part fairness

import ./core/account as accounting {
  Account, arrival_of, as_candidate, counter_is_full, limits_of, with_weight,
}
import ./core/deadlines { Limits, are_positive, earlier, end_of, has_bad_limit, has_passed }
import ./core/memory { shrink_if_sparse }
import ./core/planner {
  Request, Victim, are_current, are_evictable, is_allowed, never_tie, taken_from, weight_of,
}
import ./core/roster { Listing, Roster }
import ./core/rules {
  Insertion, losses_add_up, none_jumped_the_queue, stuck_has_no_giver, stuck_leaves_little,
}
import ./core/schedule { Slot }
import ./core/queue
import ./core/refusal

// The weight of a stored entry, which is at least 1.
pub type Weight = queue.Weight

// A value, with its weight, its importance, whether it's pinned, and any deadline.
pub type Entry<V: Owned> = accounting.Entry<V>

// An owner's terms, the weight of its entries, and how much of that is pinned.
pub data Usage { share: Size, guarantee: Size, used: Size, pinned: Size }

pub type TermsError = guarantee_over_share | guarantees_over_budget

TermsError is Shown {
  fn text(self) -> Text {
    match self {
      :guarantee_over_share => "an owner's guarantee can't be more than its share"
      :guarantees_over_budget => "the guarantees would add up to more than the budget"
    }
  }
}

// A pin was refused, since it would have raised its owner's pinned weight above its share.
pub data PinsOverShare {}

PinsOverShare is Shown {
  fn text(self) -> Text { "{Refusal.pins_over_share}" }
}

// A renewal was refused, since its lifetime or its idle limit was below 1.
pub data LifetimeNotPositive {}

LifetimeNotPositive is Shown {
  fn text(self) -> Text { "{Refusal.lifetime_not_positive}" }
}

// Why an insertion or a change of weight was refused. README.md explains each case.
pub type Refusal = refusal.Refusal

// An entry that the map has taken out, to make room or because it expired.
pub data Evicted<Owner: Owned, K: Owned, V: Owned> { owner: Owner, key: K, entry: Entry<V> }

// What an insertion did. Either way, any value that isn't in the map afterward is handed back.
pub type Outcome<Owner: Owned, K: Owned, V: Owned> =
  | stored(evicted: List<Evicted<Owner, K, V>>, replaced: Entry<V>?)
  | refused(reason: Refusal, value: V)

// What `set_weight` did.
pub type WeightOutcome<Owner: Owned, K: Owned, V: Owned> =
  | changed(evicted: List<Evicted<Owner, K, V>>)
  | no_such_entry
  | refused(reason: Refusal)

// What `unpin` did. An entry that was overdue expires as soon as its pin comes off.
pub type UnpinOutcome<V: Owned> = unpinned | expired(Entry<V>) | no_such_entry

// Each owner has keys of its own, so two owners that use the same key have two entries.
pub type FairMap<Owner: Key + Copy + Owned, K: Key + Copy + Owned, V: Owned> {
  pub readonly budget: Size,
  pub readonly used: Size = 0,        // The weight of all the entries.
  pub readonly guaranteed: Size = 0,  // The sum of all the guarantees.
  pub readonly now: Int = 0,          // The time, in the caller's unit. Only `advance` moves it.
  accounts: Map<Owner, Account<K, V>> = Map(),
  roster: Roster<Owner> = Roster {},
  joins: Int = 0,
  peak_accounts: Size = 0,
}
  claim @now >= 0
  claim @used <= @budget
  claim @used == @accounts.entry_list().sum(pair => pair.value.used)
  claim @guaranteed <= @budget
  claim @guaranteed == @accounts.entry_list().sum(pair => pair.value.guarantee)
  // The ranking of owners is never stale.
  claim are_current(@roster.standings, @accounts)
  // No two owners tie in it.
  claim every _, account in @accounts { account.joined < @joins }
  claim never_tie(@accounts)
  // The schedule lists just the owners that have an entry that could expire, by their earliest.
  claim every slot: Slot<Owner> {
    @roster.schedule.has(slot)
      == (@accounts.get(slot.key) is some(account) and account.next_due() == slot.due)
  }
  claim @roster.schedule.count()
    <= @accounts.entry_list().count(pair => pair.value.next_due() is not none)
  // Only a pinned entry is ever in the map at its deadline, or after it.
  claim every _, account in @accounts {
    every _, entry in account.entries {
      if not entry.is_pinned and entry.deadline is some(deadline) { deadline > @now }
    }
  }
  claim every pub method except [get, advance] { @now == old @now }
  claim every pub method except [get] { @raises_no_pins_over_share(old self) }
  // Only new terms can take an owner over its limits.
  claim every pub method except [get, set_owner] { @keeps_owners_within_limits(old self) }

pub fn FairMap.new(budget: Size) -> FairMap<Owner, K, V> {
  claim result.budget == budget and every owner: Owner { result.usage(owner) is none }
  claim result.now == 0

  FairMap { budget }
}

// Adds an owner, or changes its terms. Both numbers are amounts of weight. The shares may add up to
// more than the budget, but the guarantees may not. This never evicts or unpins anything.
pub fn FairMap.set_owner(edit self, owner: Owner, share: Size, guarantee: Size = 0)
    fails TermsError {
  claim fails
    == (guarantee > share
      or old @guaranteed - ((old self).usage(owner)?.guarantee else 0) + guarantee > @budget)
  claim if fails { identical(self, old self) }
  claim if succeeds {
    @usage(owner) is some(after) and after.share == share and after.guarantee == guarantee
  }

  // In a tie, a new owner gives after all the others, and new terms don't change an owner's turn.
  claim if (old self).joined(owner) is some(turn) {
    @joined(owner) == turn
  } else if succeeds {
    @joined(owner) is some(turn) and every _, other in old @accounts { other.joined < turn }
  }

  // An owner that holds nothing starts within its limits, and the same terms again leave it there.
  claim if @used_by(owner) == 0
      or (@usage(owner) == (old self).usage(owner) and (old self).is_within_limits(owner)) {
    @is_within_limits(owner)
  }

  claim @leaves_other_owners(old self, owner)
  claim every key: K { identical(@entry(owner, key), (old self).entry(owner, key)) }

  if guarantee > share { fail :guarantee_over_share }
  guaranteed = @guaranteed - (@accounts.get(owner)?.guarantee else 0) + guarantee
  if guaranteed > @budget { fail :guarantees_over_budget }

  if not @accounts.has(owner) {
    @accounts[owner] = Account.new(@joins)
    @joins = @joins.checked_add(1) else counter_is_full()
  }

  edit account = @accounts[owner]
  before = account.listing()
  account.set_terms(share, guarantee)
  @roster.update(owner, before, account.listing())
  @guaranteed = guaranteed
}

// Removes an owner and hands back all of its entries, or returns none if there's no such owner.
pub fn FairMap.remove_owner(edit self, owner: Owner) -> Map<K, Entry<V>>? {
  claim (result is none) == ((old self).usage(owner) is none) and @usage(owner) is none
  claim if result is some(entries) {
    every key: K { identical(entries.get(key), (old self).entry(owner, key)) }
  }

  claim @leaves_other_owners(old self, owner)

  account = try @accounts.swap_remove(owner)
  _ = shrink_if_sparse(edit @accounts, edit @peak_accounts)
  @roster.update(owner, account.listing(), Listing {})
  @used -= account.used
  @guaranteed -= account.guarantee
  account.into_entries()
}

// Stores a value, in place of any that the owner has under this key, and evicts others if it needs
// their space. Of an owner's entries, those with the lowest importance go first. If the entry that
// it replaces was pinned, so is the new one. Even in idle space, an owner with a guarantee can't
// store an entry that's heavier than its share, and no owner can raise its pins above its share.
//
// The entry expires when its `lifetime` ends, or once it has gone untouched for `idle`. It takes
// neither limit from an entry that it replaces.
pub fn FairMap.insert(
  edit self,
  owner: Owner,
  key: K,
  take value: V,
  weight: Int,
  importance: Int = 0,
  lifetime: Int? = none,
  idle: Int? = none,
) -> Outcome<Owner, K, V> {
  spec was = old self
  spec has_good_limits = not has_bad_limit(lifetime, idle)

  // A refusal changes nothing, and hands the value back.
  claim if result is :refused(_, returned) {
    identical(self, was) and identical(returned, old value)
  }

  // A refusal's reason is the first that's true.
  claim if result is :refused(reason, _) {
    was.justifies(reason, owner, key, weight, has_good_limits)
  }

  // No entry is stored with a lifetime or an idle limit below 1.
  claim if result is :stored(..) { has_good_limits }

  // An entry is stored whenever the rules can make room for it.
  claim if has_good_limits
      and was.insertion(owner, key, weight) is some(insertion)
      and insertion.can_fit() {
    result is :stored(..)
  }

  // An entry that fits in idle space is stored, and evicts nothing, if its owner's terms allow it.
  claim if has_good_limits
      and was.admits(owner, key, weight)
      and weight <= was.budget - was.used + (was.entry(owner, key)?.weight else 0) {
    result is :stored(evicted, _) and evicted.size == 0
  }

  // It evicts just what the rules choose, in their order, and stops as soon as the entry fits.
  claim if result is :stored(evicted, _) {
    was.insertion(owner, key, weight) is some(insertion)
      and insertion.makes_room(as_victims(evicted))
  }

  // A preview would have named just these entries, or given the same reason.
  claim match result {
    :stored(evicted, _) => was.would_evict(owner, key, weight, lifetime, idle)
      == evicted.map(gone => (gone.owner, gone.key))
    :refused(reason, _) =>
      was.would_evict(owner, key, weight, lifetime, idle) fails previewed and previewed == reason
  }

  // The new entry is in the map, and the one that it replaced is handed back.
  claim if result is :stored(_, replaced) {
    identical(replaced, was.entry(owner, key))
      and @entry(owner, key) is some(entry)
      and identical(entry.value, old value)
      and entry.weight == weight
      and entry.importance == importance
      and entry.is_pinned == (replaced?.is_pinned else false)
      and has_limits(entry, @now, lifetime, idle)
  }

  // Of its owner's entries that are as important, the new one will go last.
  claim if result is :stored(..) { @is_newest(owner, key) }

  // Each entry that's reported as evicted was in the map, wasn't pinned, and is reported once.
  claim if result is :stored(evicted, _) { were_evicted(evicted, was, self) }

  // Every other entry is as it was, or else is handed back.
  claim if result is :stored(evicted, _) {
    every other: Owner {
      every other_key: K {
        (other == owner and other_key == key)
          or identical(@entry(other, other_key), was.entry(other, other_key))
          or any gone in evicted { gone.owner == other and gone.key == other_key }
      }
    }
  }

  // The total, and each other owner's usage, change by just what came and went.
  claim if result is :stored(evicted, replaced) {
    @used == was.used + weight - (replaced?.weight else 0) - weight_of(as_victims(evicted))
  }

  claim if result is :stored(evicted, _) {
    every other: Owner {
      other == owner
        or @used_by(other) == was.used_by(other) - taken_from(as_victims(evicted), other)
    }
  }

  // Nobody else is pushed below their guarantee, or further below it.
  claim every other: Owner {
    if other != owner and was.usage(other) is some(before) {
      @used_by(other) >= min(before.used, before.guarantee)
    }
  }

  // If the inserter ends up over its share, no owner that was within its own has lost anything.
  claim every other: Owner {
    if other != owner
        and was.usage(other) is some(before)
        and before.used <= before.share
        and was.usage(owner) is some(mine)
        and @used_by(owner) > mine.share {
      @used_by(other) == before.used
    }
  }

  claim @has_terms_of(was)

  victims = @plan(owner, key, weight, lifetime, idle) catch reason {
    return :refused(reason, value)
  }

  evicted = @evict(victims)

  // This package's proof finds this by itself, but a user's may not (slow/importers.sh).
  prove identical(@entry(owner, key), was.entry(owner, key))
  replaced = @remove(owner, key)

  limits = Limits.new(@now, lifetime, idle)
  @add(owner, key, value, weight, importance, replaced?.is_pinned else false, limits)
  :stored(evicted, replaced)
}

// Returns the owner and key of each entry that this insertion would evict, or fails with the reason
// that it would be refused. It changes nothing.
pub fn FairMap.would_evict(
  self,
  owner: Owner,
  key: K,
  weight: Int,
  lifetime: Int? = none,
  idle: Int? = none,
) -> List<(Owner, K)> fails Refusal {
  // One of insert's claims calls this, and would say nothing where it didn't return.
  claim never panics except ["deep recursion"]
  claim terminates

  @plan(owner, key, weight, lifetime, idle).map(victim => (victim.owner, victim.candidate.key))
}

fn FairMap.plan(
  self,
  owner: Owner,
  key: K,
  weight: Int,
  lifetime: Int?,
  idle: Int?,
) -> List<Victim<Owner, K>> fails Refusal {
  spec has_good_limits = not has_bad_limit(lifetime, idle)

  claim if succeeds {
    0 < weight <= @budget
      and has_good_limits
      and @accounts.get(owner) is some(account)
      and @used - weight_of(result) - account.weight_of(key) + weight <= @budget
      and is_allowed(@accounts, Request { owner, key, weight }, result)
      and @insertion(owner, key, weight) is some(insertion)
      and insertion.makes_room(result)
  }

  // This follows from the rules, but a user's proof of `insert` may not find that.
  claim if has_good_limits
      and @admits(owner, key, weight)
      and weight <= @budget - @used + (@entry(owner, key)?.weight else 0) {
    succeeds and result.size == 0
  }

  claim if fails reason { @justifies(reason, owner, key, weight, has_good_limits) }
  claim if has_good_limits
      and @insertion(owner, key, weight) is some(insertion)
      and insertion.can_fit() {
    succeeds
  }

  account = @accounts.get(owner) else fail :unknown_owner

  // Entries that weighed nothing could fill memory without ever filling the budget.
  if weight <= 0 { fail :weight_not_positive }
  if not are_positive(lifetime, idle) { fail :lifetime_not_positive }
  if weight > @budget { fail :heavier_than_budget }

  // Entries go whole, so even a guarantee of 1 could protect all of this one.
  if account.guarantee > 0 and weight > account.share { fail :heavier_than_share }

  growth = weight - account.weight_of(key)
  is_pinned = account.entries.get(key)?.is_pinned else false
  if is_pinned and not account.may_add_to_pins(growth) { fail :pins_over_share }

  shortfall = @used + growth - @budget
  if shortfall <= 0 { return [] }
  planner.plan(@accounts, @roster.standings, Request { owner, key, weight }, shortfall)
}

fn FairMap.evict(edit self, victims: [Victim<Owner, K>]) -> List<Evicted<Owner, K, V>> {
  proved require are_evictable(@accounts, victims)
  claim @has_evicted(old self, victims, result) and as_victims(result) == victims

  var evicted = List<Evicted<Owner, K, V>>()
  for at, victim in victims {
    invariant @has_evicted(old self, victims[..at], evicted)
    invariant as_victims(evicted) == victims[..at]

    entry = @remove(victim.owner, victim.candidate.key) else never
    evicted.push(Evicted { owner: victim.owner, key: victim.candidate.key, entry })
  }

  evicted
}

fn FairMap.add(
  edit self,
  owner: Owner,
  key: K,
  take value: V,
  weight: Weight,
  importance: Int,
  is_pinned: Bool,
  limits: Limits,
) {
  proved require @accounts.has(owner) and @entry(owner, key) is none and @used + weight <= @budget
  proved require not has_passed(limits.deadline(@now), @now)
  claim @entry(owner, key) is some(entry)
    and identical(entry.value, old value)
    and entry.weight == weight
    and entry.importance == importance
    and entry.is_pinned == is_pinned
    and identical(limits_of(entry), limits)
    and entry.deadline == limits.deadline(@now)
  claim @differs_only_at(old self, owner, key) and @is_newest(owner, key)

  edit account = @accounts[owner]
  before = account.listing()
  account.add(key, value, weight, importance, is_pinned, limits, @now)
  @roster.update(owner, before, account.listing())
  @used += weight
}

// Changes an entry's weight, and nothing else about it, so this isn't a touch or a renewal. A
// heavier entry gets its room, or is refused, just as a replacement of that weight would.
pub fn FairMap.set_weight(
  edit self,
  owner: Owner,
  key: K,
  weight: Int,
) -> WeightOutcome<Owner, K, V> {
  spec was = old self
  spec is_there = was.entry(owner, key) is not none
  spec growth = weight - (was.entry(owner, key)?.weight else 0)

  claim (result is :no_such_entry) == not is_there
  claim result is :changed(_) or identical(self, was)

  // A refusal's reason is the first that's true.
  claim if result is :refused(reason) {
    was.justifies(reason, owner, key, weight, has_good_limits: true)
  }

  // A weight that's no heavier is always set. So is one that fits in idle space, if the owner's
  // terms allow it. Neither evicts anything.
  claim if is_there
      and weight >= 1
      and (growth <= 0 or (was.admits(owner, key, weight) and growth <= was.budget - was.used)) {
    result is :changed(evicted) and evicted.size == 0
  }

  // A heavier one is set whenever the rules can make room for it.
  claim if is_there
      and was.insertion(owner, key, weight) is some(insertion)
      and insertion.can_fit() {
    result is :changed(_)
  }

  // It evicts just what the rules choose, in their order, and stops as soon as the entry fits.
  claim if growth > 0 and result is :changed(evicted) {
    was.insertion(owner, key, weight) is some(insertion)
      and insertion.makes_room(as_victims(evicted))
  }

  // A replacement's preview would have named just these entries, or given the same reason.
  claim if growth > 0 and result is :changed(evicted) {
    was.would_evict(owner, key, weight) == evicted.map(gone => (gone.owner, gone.key))
  }

  claim if result is :refused(reason) {
    was.would_evict(owner, key, weight) fails previewed and previewed == reason
  }

  // The entry is still there, and only its weight has changed.
  claim if result is :changed(_) { @has_reweighed(was, owner, key, weight) }

  // Whatever happens, it lasts no longer than it would have, and it's overdue just if it was.
  claim @expiry_of(owner, key) == was.expiry_of(owner, key)
    and @is_overdue(owner, key) == was.is_overdue(owner, key)

  // Each entry that's reported as evicted was in the map, wasn't pinned, and is reported once.
  claim if result is :changed(evicted) { were_evicted(evicted, was, self) }

  // Every other entry is as it was, or else is handed back.
  claim if result is :changed(evicted) {
    every other: Owner {
      every other_key: K {
        (other == owner and other_key == key)
          or identical(@entry(other, other_key), was.entry(other, other_key))
          or any gone in evicted { gone.owner == other and gone.key == other_key }
      }
    }
  }

  claim if result is :changed(evicted) {
    @used == was.used + growth - weight_of(as_victims(evicted))
  }

  // Nobody else is pushed below their guarantee, or further below it.
  claim every other: Owner {
    if other != owner and was.usage(other) is some(before) {
      @used_by(other) >= min(before.used, before.guarantee)
    }
  }

  // If the owner ends up over its share, no other that was within its own has lost anything.
  claim every other: Owner {
    if other != owner and was.excess(other) <= 0 and @excess(owner) > 0 {
      @used_by(other) == was.used_by(other)
    }
  }

  claim @has_terms_of(was)

  entry = @entry(owner, key) else return :no_such_entry

  // Giving up space is always allowed, even if new terms have left the entry over a limit.
  if 0 < weight <= entry.weight {
    @reweigh(owner, key, weight)
    return :changed([])
  }

  victims = @plan(owner, key, weight, lifetime: none, idle: none) catch reason {
    return :refused(reason)
  }

  evicted = @evict(victims)
  @reweigh(owner, key, weight)
  :changed(evicted)
}

fn FairMap.reweigh(edit self, owner: Owner, key: K, weight: Weight) {
  proved require @entry(owner, key) is some(entry) and @used - entry.weight + weight <= @budget
  claim @has_reweighed(old self, owner, key, weight) and @differs_only_at(old self, owner, key)

  edit account = @accounts[owner]
  growth = weight - account.weight_of(key)
  before = account.listing()
  account.reweigh(key, weight)
  @roster.update(owner, before, account.listing())
  @used += growth
}

// Removes an entry and hands it back, or returns none if there's no such entry.
pub fn FairMap.remove(edit self, owner: Owner, key: K) -> Entry<V>? {
  claim identical(result, (old self).entry(owner, key)) and @entry(owner, key) is none
  claim @differs_only_at(old self, owner, key)

  edit account = try @accounts.get(owner)
  before = account.listing()
  entry = try account.remove(key)
  @roster.update(owner, before, account.listing())
  @used -= entry.weight
  entry
}

// Keeps an entry from being evicted or expiring until it's unpinned. Returns false if there's no
// such entry, and fails if this would raise the owner's pinned weight above its share.
pub fn FairMap.pin(edit self, owner: Owner, key: K) -> Bool fails PinsOverShare {
  spec was = old self

  claim fails
    == (was.entry(owner, key) is some(before)
      and not before.is_pinned
      and was.pinned_by(owner) + before.weight > (was.usage(owner)?.share else 0))
  claim if fails { identical(self, was) }
  claim if succeeds {
    result == (@entry(owner, key) is not none) and @differs_only_in_marks(was, owner, key)
  }

  claim if succeeds and @entry(owner, key) is some(after) {
    after.is_pinned and after.importance == was.entry(owner, key)?.importance
  }

  entry = @entry(owner, key) else return false
  if entry.is_pinned { return true }
  if not @accounts[owner].may_add_to_pins(entry.weight) { fail PinsOverShare {} }
  @mark(owner, key, entry.importance, is_pinned: true)
  true
}

// Lets an entry be evicted or expire again, however many times it was pinned. One that's overdue is
// removed at once, and handed back.
pub fn FairMap.unpin(edit self, owner: Owner, key: K) -> UnpinOutcome<V> {
  spec was = old self

  claim (result is :no_such_entry) == (was.entry(owner, key) is none)
  claim (result is :expired(_)) == was.is_overdue(owner, key)
  claim if result is :expired(gone) {
    identical(some(gone), was.entry(owner, key))
      and @entry(owner, key) is none
      and @differs_only_at(was, owner, key)
  } else {
    @differs_only_in_marks(was, owner, key)
  }

  claim if @entry(owner, key) is some(after) {
    not after.is_pinned and after.importance == (old self).entry(owner, key)?.importance
  }

  entry = @entry(owner, key) else return :no_such_entry
  if has_passed(entry.deadline, @now) { return :expired(@remove(owner, key) else never) }
  @mark(owner, key, entry.importance, is_pinned: false)
  :unpinned
}

// Returns false if there's no such entry.
pub fn FairMap.set_importance(edit self, owner: Owner, key: K, importance: Int) -> Bool {
  claim result == (@entry(owner, key) is not none) and @differs_only_in_marks(old self, owner, key)
  claim if @entry(owner, key) is some(after) {
    after.importance == importance and after.is_pinned == (old self).entry(owner, key)?.is_pinned
  }

  entry = @entry(owner, key) else return false
  @mark(owner, key, importance, entry.is_pinned)
  true
}

fn FairMap.mark(edit self, owner: Owner, key: K, importance: Int, is_pinned: Bool) {
  proved require @entry(owner, key) is some(entry)
    and (is_pinned or not has_passed(entry.deadline, @now))
  claim @entry(owner, key) is some(after)
    and after.importance == importance
    and after.is_pinned == is_pinned
  claim @differs_only_in_marks(old self, owner, key)

  edit account = @accounts[owner]
  before = account.listing()
  account.mark(key, importance, is_pinned)
  @roster.update(owner, before, account.listing())
}

// Records a use. That restarts the entry's idle limit, though not its lifetime, and makes it the
// last to be evicted of its owner's equally important ones. Returns false, and changes nothing, if
// there's no such entry or it's overdue.
pub fn FairMap.touch(edit self, owner: Owner, key: K) -> Bool {
  spec was = old self

  claim result == (was.entry(owner, key) is not none and not was.is_overdue(owner, key))
  claim result or identical(self, was)
  claim @differs_only_in_timing(was, owner, key)
  claim if result { @is_newest(owner, key) and not @is_overdue(owner, key) }
  claim if result and was.entry(owner, key) is some(before) {
    @entry(owner, key) is some(after)
      and identical(limits_of(after), limits_of(before))
      and after.deadline
        == earlier(limits_of(before).end_of_life(), end_of(@now, limits_of(before).idle_limit()))
  }

  entry = @entry(owner, key) else return false
  if has_passed(entry.deadline, @now) { return false }

  edit account = @accounts[owner]
  before = account.listing()
  account.touch(key, @now)
  @roster.update(owner, before, account.listing())
  true
}

// Replaces both of an entry's limits, counted from now, so giving neither clears its deadline. It
// keeps its pin, and its place in the order of eviction. Fails if a limit is below 1, and otherwise
// returns false if there's no such entry.
pub fn FairMap.renew(
  edit self,
  owner: Owner,
  key: K,
  lifetime: Int? = none,
  idle: Int? = none,
) -> Bool fails LifetimeNotPositive {
  spec was = old self

  claim fails == has_bad_limit(lifetime, idle)
  claim if fails { identical(self, was) } else { result == (was.entry(owner, key) is not none) }
  claim @differs_only_in_timing(was, owner, key)
  claim if succeeds and was.entry(owner, key) is some(before) {
    @entry(owner, key) is some(after)
      and has_limits(after, @now, lifetime, idle)
      and arrival_of(after) == arrival_of(before)
      and not @is_overdue(owner, key)
  }

  if not are_positive(lifetime, idle) { fail LifetimeNotPositive {} }
  if @entry(owner, key) is none { return false }

  edit account = @accounts[owner]
  before = account.listing()
  account.renew(key, Limits.new(@now, lifetime, idle), @now)
  @roster.update(owner, before, account.listing())
  true
}

// Moves `now` forward to this time, unless it's earlier, and hands back the entries that expire.
// The earliest deadline comes first, then the owner that was added first, and then the entry that
// was inserted, replaced or touched longest ago.
pub fn FairMap.advance(edit self, time: Int) -> List<Evicted<Owner, K, V>> {
  spec was = old self

  claim @now == max(was.now, time)

  // What's handed back was in the map, wasn't pinned, and is listed once. Nothing else changes.
  claim @has_evicted(was, as_victims(result), result)

  // Nothing expires early.
  claim every gone in result { gone.entry.deadline is some(deadline) and deadline <= time }
  claim was.are_in_order_of_expiry(result)

  var expired = List<Evicted<Owner, K, V>>()
  while has_passed(@next_deadline(), time) {
    decreases @used
    invariant @has_evicted(was, as_victims(expired), expired) and @now == was.now
    invariant every gone in expired { has_passed(gone.entry.deadline, time) }
    invariant was.are_in_order_of_expiry(expired)
    invariant every gone in expired {
      @has_nothing_before(was.turn_to_expire(gone.owner, gone.entry))
    }

    (owner, key) = @next_to_expire()
    entry = @remove(owner, key) else never
    expired.push(Evicted { owner, key, entry })
  }

  prove every owner, account in @accounts {
    every key, entry in account.entries { entry.is_pinned or not has_passed(entry.deadline, time) }
  } by {
    prove entry.is_pinned or @expiry_of(owner, key) == entry.deadline
  }

  @now = max(@now, time)
  expired
}

// Returns the earliest deadline of any entry that isn't pinned.
pub fn FairMap.next_deadline(self) -> Int? {
  claim every owner: Owner {
    every key: K {
      if @expiry_of(owner, key) is some(deadline) { result is some(first) and first <= deadline }
    }
  }

  claim result is none or any owner: Owner {
    any key: K { @expiry_of(owner, key) == result }
  }

  proof is_fully_scheduled(self)
  proof if @roster.schedule.first_due() is some(due) {
    (owner, key) = @next_to_expire()
    prove @expiry_of(owner, key) == due.deadline
  }

  @roster.schedule.first_due()?.deadline
}

fn FairMap.next_to_expire(self) -> (Owner, K) {
  proved require @roster.schedule.first_due() is not none
  claim @expiry_of(result.0, result.1) == @roster.schedule.first_due()?.deadline
  claim @expires_first(result.0, result.1)

  proof is_fully_scheduled(self)
  owner = @roster.schedule.first_key() else never
  (owner, @accounts[owner].next_to_expire() else never)
}

// Returns a value to read, or to change in place. Its weight stays as it was, so call `set_weight`
// for a change that makes it grow or shrink. Make each change in a function of its own, as
// README.md shows under "Changing a value", or your release may fail.
pub fn FairMap.get(self, owner: Owner, key: K) -> edit V? {
  (try @accounts.get(owner)).value_of(key)
}

// Returns a value along with what the map knows about it.
pub fn FairMap.entry(self, owner: Owner, key: K) -> read Entry<V>? {
  from self

  (try @accounts.get(owner)).entries.get(key)
}

pub fn FairMap.usage(self, owner: Owner) -> Usage? {
  account = try @accounts.get(owner)
  Usage {
    share: account.share,
    guarantee: account.guarantee,
    used: account.used,
    pinned: account.pinned,
  }
}

// Returns a copy of each owner, in no particular order.
pub fn FairMap.owners(self) -> List<Owner> {
  claim every owner: Owner {
    result.count_of(owner) == if @usage(owner) is none { 0 } else { 1 }
  }

  @accounts.keys()
}

// Returns a copy of each of an owner's keys, in no particular order, or none if there's no such
// owner.
pub fn FairMap.keys(self, owner: Owner) -> List<K>? {
  claim (result is none) == (@usage(owner) is none)
  claim if result is some(keys) {
    every key: K {
      keys.count_of(key) == if @entry(owner, key) is none { 0 } else { 1 }
    }
  }

  (try @accounts.get(owner)).entries.keys()
}

// The claims above are written in terms of these definitions.

spec fn FairMap.used_by(self, owner: Owner) -> Int { @usage(owner)?.used else 0 }

spec fn FairMap.pinned_by(self, owner: Owner) -> Int { @usage(owner)?.pinned else 0 }

spec fn FairMap.joined(self, owner: Owner) -> Int? { @accounts.get(owner)?.joined }

// Whether an entry counts as newer than all of its owner's others.
spec fn FairMap.is_newest(self, owner: Owner, key: K) -> Bool {
  @entry(owner, key) is some(newest) and every other_key: K {
    if other_key != key and @entry(owner, other_key) is some(other) {
      arrival_of(other) < arrival_of(newest)
    }
  }
}

// When an entry will expire, if it's there and nothing changes.
spec fn FairMap.expiry_of(self, owner: Owner, key: K) -> Int? {
  entry = try @entry(owner, key)
  if entry.is_pinned { none } else { entry.deadline }
}

spec fn FairMap.is_overdue(self, owner: Owner, key: K) -> Bool {
  @entry(owner, key) is some(entry)
    and entry.is_pinned
    and entry.deadline is some(deadline)
    and deadline <= @now
}

// Of two entries that have deadlines, the one with the lower turn is handed back first.
spec fn FairMap.turn_to_expire(self, owner: Owner, entry: Entry<V>) -> (Int, Int, Int) {
  (entry.deadline else 0, @joined(owner) else 0, arrival_of(entry))
}

// Whether an entry's turn is before that of every other that could expire.
spec fn FairMap.expires_first(self, owner: Owner, key: K) -> Bool {
  @entry(owner, key) is some(first) and every other: Owner {
    every other_key: K {
      if (other != owner or other_key != key)
          and @expiry_of(other, other_key) is not none
          and @entry(other, other_key) is some(entry) {
        @turn_to_expire(owner, first) < @turn_to_expire(other, entry)
      }
    }
  }
}

// Whether every entry that could expire has a later turn than this.
spec fn FairMap.has_nothing_before(self, turn: (Int, Int, Int)) -> Bool {
  every owner: Owner {
    every key: K {
      if @expiry_of(owner, key) is not none and @entry(owner, key) is some(entry) {
        turn < @turn_to_expire(owner, entry)
      }
    }
  }
}

spec fn FairMap.are_in_order_of_expiry(self, expired: [Evicted<Owner, K, V>]) -> Bool {
  every j in 0..expired.size {
    every i in 0..j {
      @turn_to_expire(expired[i].owner, expired[i].entry)
        < @turn_to_expire(expired[j].owner, expired[j].entry)
    }
  }
}

// Whether an entry has just these limits, both counted from `start`.
spec fn has_limits<V: Owned>(entry: Entry<V>, start: Int, lifetime: Int?, idle: Int?) -> Bool {
  limits_of(entry).end_of_life() == end_of(start, lifetime)
    and limits_of(entry).idle_limit() == idle
    and entry.deadline == earlier(end_of(start, lifetime), end_of(start, idle))
}

// Whether each owner's pinned weight is within its share, or else is no more than it was.
spec fn FairMap.raises_no_pins_over_share(self, was: FairMap<Owner, K, V>) -> Bool {
  every owner: Owner {
    @pinned_by(owner) <= max(was.pinned_by(owner), @usage(owner)?.share else 0)
  }
}

// Whether an owner's pins are within its share, and so is each entry that a guarantee could
// protect.
spec fn FairMap.is_within_limits(self, owner: Owner) -> Bool {
  usage = @usage(owner) else return true
  usage.pinned <= usage.share and every key: K {
    if usage.guarantee > 0 and @entry(owner, key) is some(entry) { entry.weight <= usage.share }
  }
}

spec fn FairMap.keeps_owners_within_limits(self, was: FairMap<Owner, K, V>) -> Bool {
  every owner: Owner {
    if was.is_within_limits(owner) { @is_within_limits(owner) }
  }
}

spec fn FairMap.is_heavier_than_share(self, owner: Owner, weight: Int) -> Bool {
  @usage(owner) is some(usage) and usage.guarantee > 0 and weight > usage.share
}

// Whether this replaces a pinned entry with a heavier one, and the pins would then exceed the
// share.
spec fn FairMap.outgrows_pins(self, owner: Owner, key: K, weight: Int) -> Bool {
  @entry(owner, key) is some(replaced)
    and replaced.is_pinned
    and weight > replaced.weight
    and @pinned_by(owner) - replaced.weight + weight > (@usage(owner)?.share else 0)
}

// Whether the owner may have this entry, if there's room for it.
spec fn FairMap.admits(self, owner: Owner, key: K, weight: Int) -> Bool {
  @usage(owner) is not none
    and 0 < weight <= @budget
    and not @is_heavier_than_share(owner, weight)
    and not @outgrows_pins(owner, key, weight)
}

// An insertion as the rules of eviction see it. It's none if it's refused before they're asked.
spec fn FairMap.insertion(self, owner: Owner, key: K, weight: Int) -> Insertion<Owner, K, V>? {
  if not @admits(owner, key, weight) { return none }
  shortfall = @used - (@entry(owner, key)?.weight else 0) + weight - @budget
  Insertion { accounts: @accounts, request: Request { owner, key, weight }, shortfall }
}

// Whether a reason is true, and none that's checked before it is.
spec fn FairMap.justifies(
  self,
  reason: Refusal,
  owner: Owner,
  key: K,
  weight: Int,
  has_good_limits: Bool,
) -> Bool {
  match reason {
    :unknown_owner => @usage(owner) is none
    :weight_not_positive => @usage(owner) is not none and weight < 1
    :lifetime_not_positive => @usage(owner) is not none and weight >= 1 and not has_good_limits
    :heavier_than_budget => @usage(owner) is not none and has_good_limits and weight > @budget
    :heavier_than_share =>
      has_good_limits and weight <= @budget and @is_heavier_than_share(owner, weight)
    :pins_over_share => has_good_limits
      and weight <= @budget
      and not @is_heavier_than_share(owner, weight)
      and @outgrows_pins(owner, key, weight)
    :over_share | :protected => has_good_limits
      and @insertion(owner, key, weight) is some(insertion)
      and insertion.gets_stuck(reason)
  }
}

spec fn as_victims<Owner: Key + Copy + Owned, K: Key + Copy + Owned, V: Owned>(
  evicted: [Evicted<Owner, K, V>],
) -> [Victim<Owner, K>] {
  evicted.map(gone => Victim { owner: gone.owner, candidate: as_candidate(gone.key, gone.entry) })
}

// Whether two maps have the same budget, and the same owners on the same terms and in the same
// order.
spec fn FairMap.has_terms_of(self, was: FairMap<Owner, K, V>) -> Bool {
  @budget == was.budget and every owner: Owner {
    @usage(owner)?.share == was.usage(owner)?.share
      and @usage(owner)?.guarantee == was.usage(owner)?.guarantee
      and @joined(owner) == was.joined(owner)
  }
}

// An entry's weight if it's there and pinned, and otherwise 0.
spec fn FairMap.pinned_at(self, owner: Owner, key: K) -> Int {
  if @entry(owner, key) is some(entry) and entry.is_pinned { entry.weight } else { 0 }
}

// Whether nothing has changed but one entry, and the totals that include its weight.
spec fn FairMap.differs_only_at(self, was: FairMap<Owner, K, V>, owner: Owner, key: K) -> Bool {
  growth = (@entry(owner, key)?.weight else 0) - (was.entry(owner, key)?.weight else 0)
  pinned_growth = @pinned_at(owner, key) - was.pinned_at(owner, key)
  @has_terms_of(was)
    and @used == was.used + growth
    and (every other: Owner {
      @used_by(other) == was.used_by(other) + (if other == owner { growth } else { 0 })
        and @pinned_by(other)
          == was.pinned_by(other) + (if other == owner { pinned_growth } else { 0 })
    })
    and every other: Owner {
      every other_key: K {
        (other == owner and other_key == key)
          or identical(@entry(other, other_key), was.entry(other, other_key))
      }
    }
}

// Whether nothing has changed but one entry's importance or pin.
spec fn FairMap.differs_only_in_marks(
  self,
  was: FairMap<Owner, K, V>,
  owner: Owner,
  key: K,
) -> Bool {
  @differs_only_at(was, owner, key)
    and if @entry(owner, key) is some(after) {
      was.entry(owner, key) is some(before)
        and identical(after.value, before.value)
        and after.weight == before.weight
        and arrival_of(after) == arrival_of(before)
        and after.deadline == before.deadline
        and identical(limits_of(after), limits_of(before))
    } else {
      was.entry(owner, key) is none
    }
}

// Whether nothing has changed but one entry's limits, deadline or age.
spec fn FairMap.differs_only_in_timing(
  self,
  was: FairMap<Owner, K, V>,
  owner: Owner,
  key: K,
) -> Bool {
  @differs_only_at(was, owner, key)
    and if @entry(owner, key) is some(after) {
      was.entry(owner, key) is some(before)
        and identical(after.value, before.value)
        and after.weight == before.weight
        and after.importance == before.importance
        and after.is_pinned == before.is_pinned
    } else {
      was.entry(owner, key) is none
    }
}

// Whether an entry has this weight, and is otherwise just as it was.
spec fn FairMap.has_reweighed(
  self,
  was: FairMap<Owner, K, V>,
  owner: Owner,
  key: K,
  weight: Int,
) -> Bool {
  was.entry(owner, key) is some(before)
    and @entry(owner, key) is some(after)
    and after.weight == weight
    and identical(after, with_weight(before, after.weight))
}

// Whether the budget, and the terms and entries of every owner but one, are as they were.
spec fn FairMap.leaves_other_owners(self, was: FairMap<Owner, K, V>, owner: Owner) -> Bool {
  @budget == was.budget and every other: Owner {
    other == owner or identical(@accounts.get(other), was.accounts.get(other))
  }
}

spec fn were_evicted<Owner: Key + Copy + Owned, K: Key + Copy + Owned, V: Owned>(
  evicted: [Evicted<Owner, K, V>],
  was: FairMap<Owner, K, V>,
  map: FairMap<Owner, K, V>,
) -> Bool {
  (every gone in evicted {
    identical(some(gone.entry), was.entry(gone.owner, gone.key))
      and not gone.entry.is_pinned
      and map.entry(gone.owner, gone.key) is none
  })
    and every j in 0..evicted.size {
      every i in 0..j {
        evicted[i].owner != evicted[j].owner or evicted[i].key != evicted[j].key
      }
    }
}

// Whether these victims, and nothing else, have moved from the map to `evicted`.
spec fn FairMap.has_evicted(
  self,
  was: FairMap<Owner, K, V>,
  victims: [Victim<Owner, K>],
  evicted: [Evicted<Owner, K, V>],
) -> Bool {
  evicted.size == victims.size
    and (every i, gone in evicted {
      gone.owner == victims[i].owner and gone.key == victims[i].candidate.key
    })
    and were_evicted(evicted, was, self)
    and @has_terms_of(was)
    and @used == was.used - weight_of(victims)
    and (every owner: Owner {
      @used_by(owner) == was.used_by(owner) - taken_from(victims, owner)
        and @pinned_by(owner) == was.pinned_by(owner)
    })
    and every owner: Owner {
      every key: K {
        identical(@entry(owner, key), was.entry(owner, key))
          or any gone in evicted { gone.owner == owner and gone.key == key }
      }
    }
}

proof fn is_fully_scheduled<Owner: Key + Copy + Owned, K: Key + Copy + Owned, V: Owned>(
  map: FairMap<Owner, K, V>,
) {
  claim every owner, account in map.accounts {
    if account.next_due() is some(due) { map.roster.schedule.has(Slot { key: owner, due }) }
  }
}
