// A map with one weight budget that many owners share. This file has its types and its calls. The
// private steps that they take are in steps.stet, and the words that their claims use are defined
// in promises.stet.

pub module

must be proved
must terminate

part steps, promises, fairness

import ./core/account as accounting {
  Account, arrival_of, as_candidate, counter_is_full, limits_of, with_weight,
}
import ./core/deadlines { Limits, are_positive, earlier, end_of, has_bad_limit, has_passed }
import ./core/memory { shrink_if_sparse }
import ./core/planner {
  Request, Victim, are_current, are_evictable, is_allowed, never_tie, taken_from, weight_of,
}
import ./core/roster { Listing, Roster }
import ./core/rules {
  Insertion, losses_add_up, none_jumped_the_queue, stuck_has_no_giver, stuck_leaves_little,
}
import ./core/schedule { Slot }
import ./core/queue
import ./core/refusal

// The weight of a stored entry, which is at least 1.
pub type Weight = queue.Weight

// A value, with its weight, its importance, whether it's pinned, and any deadline.
pub type Entry<V: Owned> = accounting.Entry<V>

// An owner's terms, the weight of its entries, and how much of that is pinned.
pub data Usage { share: Size, guarantee: Size, used: Size, pinned: Size }

pub type TermsError = guarantee_over_share | guarantees_over_budget

TermsError is Shown {
  fn text(self) -> Text {
    match self {
      :guarantee_over_share => "an owner's guarantee can't be more than its share"
      :guarantees_over_budget => "the guarantees would add up to more than the budget"
    }
  }
}

// A pin was refused, since it would have raised its owner's pinned weight above its share.
pub data PinsOverShare {}

PinsOverShare is Shown {
  fn text(self) -> Text { "{Refusal.pins_over_share}" }
}

// A renewal was refused, since its lifetime or its idle limit was below 1.
pub data LifetimeNotPositive {}

LifetimeNotPositive is Shown {
  fn text(self) -> Text { "{Refusal.lifetime_not_positive}" }
}

// Why an insertion or a change of weight was refused. README.md explains each case.
pub type Refusal = refusal.Refusal

// An entry that the map has taken out, to make room or because it expired.
pub data Evicted<Owner: Owned, K: Owned, V: Owned> { owner: Owner, key: K, entry: Entry<V> }

// What an insertion did. Either way, any value that isn't in the map afterward is handed back.
pub type Outcome<Owner: Owned, K: Owned, V: Owned> =
  | stored(evicted: List<Evicted<Owner, K, V>>, replaced: Entry<V>?)
  | refused(reason: Refusal, value: V)

// What `set_weight` did.
pub type WeightOutcome<Owner: Owned, K: Owned, V: Owned> =
  | changed(evicted: List<Evicted<Owner, K, V>>)
  | no_such_entry
  | refused(reason: Refusal)

// What `unpin` did. An entry that was overdue expires as soon as its pin comes off.
pub type UnpinOutcome<V: Owned> = unpinned | expired(Entry<V>) | no_such_entry

// Each owner has keys of its own, so two owners that use the same key have two entries.
pub type FairMap<Owner: Key + Copy + Owned, K: Key + Copy + Owned, V: Owned> {
  pub readonly budget: Size,
  pub readonly used: Size = 0,        // The weight of all the entries.
  pub readonly guaranteed: Size = 0,  // The sum of all the guarantees.
  pub readonly now: Int = 0,          // The time, in the caller's unit. Only `advance` moves it.
  accounts: Map<Owner, Account<K, V>> = Map(),
  roster: Roster<Owner> = Roster {},
  joins: Int = 0,
  peak_accounts: Size = 0,
}
  claim @now >= 0
  claim @used <= @budget
  claim @used == @accounts.entry_list().sum(pair => pair.value.used)
  claim @guaranteed <= @budget
  claim @guaranteed == @accounts.entry_list().sum(pair => pair.value.guarantee)
  // The ranking of owners is never stale.
  claim are_current(@roster.standings, @accounts)
  // No two owners tie in it.
  claim every _, account in @accounts { account.joined < @joins }
  claim never_tie(@accounts)
  // The schedule lists just the owners that have an entry that could expire, by their earliest.
  claim every slot: Slot<Owner> {
    @roster.schedule.has(slot)
      == (@accounts.get(slot.key) is some(account) and account.next_due() == slot.due)
  }
  claim @roster.schedule.count()
    <= @accounts.entry_list().count(pair => pair.value.next_due() is not none)
  // Only a pinned entry is ever in the map at its deadline, or after it.
  claim every _, account in @accounts {
    every _, entry in account.entries {
      if not entry.is_pinned and entry.deadline is some(deadline) { deadline > @now }
    }
  }
  claim every pub method except [get, advance] { @now == old @now }
  claim every pub method except [get] { @raises_no_pins_over_share(old self) }
  // Only new terms can take an owner over its limits.
  claim every pub method except [get, set_owner] { @keeps_owners_within_limits(old self) }

pub fn FairMap.new(budget: Size) -> FairMap<Owner, K, V> {
  claim result.budget == budget and every owner: Owner { result.usage(owner) is none }
  claim result.now == 0

  FairMap { budget }
}

// Adds an owner, or changes its terms. Both numbers are amounts of weight. The shares may add up to
// more than the budget, but the guarantees may not. This never evicts or unpins anything.
pub fn FairMap.set_owner(edit self, owner: Owner, share: Size, guarantee: Size = 0)
    fails TermsError {
  claim fails
    == (guarantee > share
      or old @guaranteed - ((old self).usage(owner)?.guarantee else 0) + guarantee > @budget)
  claim if fails { identical(self, old self) }
  claim if succeeds {
    @usage(owner) is some(after) and after.share == share and after.guarantee == guarantee
  }

  // In a tie, a new owner gives after all the others, and new terms don't change an owner's turn.
  claim if (old self).joined(owner) is some(turn) {
    @joined(owner) == turn
  } else if succeeds {
    @joined(owner) is some(turn) and every _, other in old @accounts { other.joined < turn }
  }

  // An owner that holds nothing starts within its limits, and the same terms again leave it there.
  claim if @used_by(owner) == 0
      or (@usage(owner) == (old self).usage(owner) and (old self).is_within_limits(owner)) {
    @is_within_limits(owner)
  }

  claim @leaves_other_owners(old self, owner)
  claim every key: K { identical(@entry(owner, key), (old self).entry(owner, key)) }

  if guarantee > share { fail :guarantee_over_share }
  old_guarantee = @accounts.get(owner)?.guarantee
  guaranteed = @guaranteed - (old_guarantee else 0) + guarantee
  if guaranteed > @budget { fail :guarantees_over_budget }

  if old_guarantee is none {
    @accounts[owner] = Account.new(@joins)
    @joins = @joins.checked_add(1) else counter_is_full()
  }

  edit account = @accounts[owner]
  before = account.listing()
  account.set_terms(share, guarantee)
  @roster.update(owner, before, account.listing())
  @guaranteed = guaranteed
}

// Removes an owner and hands back all of its entries, or returns none if there's no such owner.
pub fn FairMap.remove_owner(edit self, owner: Owner) -> Map<K, Entry<V>>? {
  claim (result is none) == ((old self).usage(owner) is none) and @usage(owner) is none
  claim if result is some(entries) {
    every key: K { identical(entries.get(key), (old self).entry(owner, key)) }
  }

  claim @leaves_other_owners(old self, owner)

  account = try @accounts.swap_remove(owner)
  _ = shrink_if_sparse(edit @accounts, edit @peak_accounts)
  @roster.update(owner, account.listing(), Listing {})
  @used -= account.used
  @guaranteed -= account.guarantee
  account.into_entries()
}

// Stores a value, in place of any that the owner has under this key, and evicts others if it needs
// their space. Of an owner's entries, those with the lowest importance go first. If the entry that
// it replaces was pinned, so is the new one. Even in idle space, an owner with a guarantee can't
// store an entry that's heavier than its share, and no owner can raise its pins above its share.
//
// The entry expires when its `lifetime` ends, or once it has gone untouched for `idle`. It takes
// neither limit from an entry that it replaces.
pub fn FairMap.insert(
  edit self,
  owner: Owner,
  key: K,
  take value: V,
  weight: Int,
  importance: Int = 0,
  lifetime: Int? = none,
  idle: Int? = none,
) -> Outcome<Owner, K, V> {
  spec was = old self
  spec has_good_limits = not has_bad_limit(lifetime, idle)

  // The new entry is in the map, as its owner's newest, and any that it replaced is handed back.
  claim if result is :stored(_, replaced) {
    has_good_limits
      and identical(replaced, was.entry(owner, key))
      and @entry(owner, key) is some(entry)
      and identical(entry.value, old value)
      and entry.weight == weight
      and entry.importance == importance
      and entry.is_pinned == (replaced?.is_pinned else false)
      and has_limits(entry, @now, lifetime, idle)
      and @is_newest(owner, key)
  }

  claim if result is :refused(_, returned) {
    identical(self, was) and identical(returned, old value)
  }

  // The rest is about making room, and `set_weight` promises the same.
  claim if has_good_limits and was.can_make_room(owner, key, weight) { result is :stored(..) }
  claim if has_good_limits and was.fits_in_idle_space(owner, key, weight) {
    result is :stored(evicted, _) and evicted.size == 0
  }

  claim if result is :stored(evicted, _) {
    was.rules_choose(as_victims(evicted), owner, key, weight)
  }

  claim if result is :refused(reason, _) {
    was.justifies(reason, owner, key, weight, has_good_limits)
  }

  claim if result is :stored(evicted, _) { @has_lost_only(evicted, was, owner, key, weight) }
  claim @respects_guarantees(was, owner) and @respects_shares(was, owner) and @has_terms_of(was)

  // A preview would have named just these entries, or given the same reason.
  claim match result {
    :stored(evicted, _) => was.would_evict(owner, key, weight, lifetime, idle)
      == evicted.map(gone => (gone.owner, gone.key))
    :refused(reason, _) =>
      was.would_evict(owner, key, weight, lifetime, idle) fails previewed and previewed == reason
  }

  victims = @plan(owner, key, weight, lifetime, idle) catch reason {
    return :refused(reason, value)
  }

  evicted = @evict(victims)

  // This package's proof finds this by itself, but a user's may not (slow/importers.sh).
  prove identical(@entry(owner, key), was.entry(owner, key))
  replaced = @remove(owner, key)

  limits = Limits.new(@now, lifetime, idle)
  @add(owner, key, value, weight, importance, replaced?.is_pinned else false, limits)
  :stored(evicted, replaced)
}

// Returns the owner and key of each entry that this insertion would evict, or fails with the reason
// that it would be refused. It changes nothing.
pub fn FairMap.would_evict(
  self,
  owner: Owner,
  key: K,
  weight: Int,
  lifetime: Int? = none,
  idle: Int? = none,
) -> List<(Owner, K)> fails Refusal {
  // One of insert's claims calls this, and would say nothing where it didn't return.
  claim never panics except ["deep recursion"]
  claim terminates

  @plan(owner, key, weight, lifetime, idle).map(victim => (victim.owner, victim.candidate.key))
}

// Changes an entry's weight, and nothing else about it, so this isn't a touch or a renewal. A
// heavier entry gets its room, or is refused, just as a replacement of that weight would.
pub fn FairMap.set_weight(
  edit self,
  owner: Owner,
  key: K,
  weight: Int,
) -> WeightOutcome<Owner, K, V> {
  spec was = old self
  spec is_there = was.entry(owner, key) is not none
  spec growth = weight - (was.entry(owner, key)?.weight else 0)

  // The entry is still there, and only its weight has changed, or else nothing has.
  claim (result is :no_such_entry) == not is_there
  claim if result is :changed(_) { @has_reweighed(was, owner, key, weight) }
  claim result is :changed(_) or identical(self, was)

  // Whatever happens, it lasts no longer than it would have, and it's overdue just if it was.
  claim @expiry_of(owner, key) == was.expiry_of(owner, key)
    and @is_overdue(owner, key) == was.is_overdue(owner, key)

  // The rest is about making room. It's what `insert` promises, except that a weight that's no
  // heavier is always set.
  claim if is_there and was.can_make_room(owner, key, weight) { result is :changed(_) }
  claim if is_there
      and (was.fits_in_idle_space(owner, key, weight) or (weight >= 1 and growth <= 0)) {
    result is :changed(evicted) and evicted.size == 0
  }

  claim if growth > 0 and result is :changed(evicted) {
    was.rules_choose(as_victims(evicted), owner, key, weight)
  }

  claim if result is :refused(reason) {
    was.justifies(reason, owner, key, weight, has_good_limits: true)
  }

  claim if result is :changed(evicted) { @has_lost_only(evicted, was, owner, key, weight) }
  claim @respects_guarantees(was, owner) and @respects_shares(was, owner) and @has_terms_of(was)

  // A replacement's preview would have named just these entries, or given the same reason.
  claim if growth > 0 and result is :changed(evicted) {
    was.would_evict(owner, key, weight) == evicted.map(gone => (gone.owner, gone.key))
  }

  claim if result is :refused(reason) {
    was.would_evict(owner, key, weight) fails previewed and previewed == reason
  }

  entry = @entry(owner, key) else return :no_such_entry

  // Giving up space is always allowed, even if new terms have left the entry over a limit.
  if 0 < weight <= entry.weight {
    @reweigh(owner, key, weight)
    return :changed([])
  }

  victims = @plan(owner, key, weight, lifetime: none, idle: none) catch reason {
    return :refused(reason)
  }

  evicted = @evict(victims)
  @reweigh(owner, key, weight)
  :changed(evicted)
}

// Removes an entry and hands it back, or returns none if there's no such entry.
pub fn FairMap.remove(edit self, owner: Owner, key: K) -> Entry<V>? {
  claim identical(result, (old self).entry(owner, key)) and @entry(owner, key) is none
  claim @differs_only_at(old self, owner, key)

  edit account = try @accounts.get(owner)
  before = account.listing()
  entry = try account.remove(key)
  @roster.update(owner, before, account.listing())
  @used -= entry.weight
  entry
}

// Keeps an entry from being evicted or expiring until it's unpinned. Returns false if there's no
// such entry, and fails if this would raise the owner's pinned weight above its share.
pub fn FairMap.pin(edit self, owner: Owner, key: K) -> Bool fails PinsOverShare {
  spec was = old self

  claim fails
    == (was.entry(owner, key) is some(before)
      and not before.is_pinned
      and was.pinned_by(owner) + before.weight > (was.usage(owner)?.share else 0))
  claim if fails { identical(self, was) }
  claim if succeeds {
    result == (@entry(owner, key) is not none) and @differs_only_in_marks(was, owner, key)
  }

  claim if succeeds and @entry(owner, key) is some(after) {
    after.is_pinned and after.importance == was.entry(owner, key)?.importance
  }

  entry = @entry(owner, key) else return false
  if entry.is_pinned { return true }
  if not @accounts[owner].may_add_to_pins(entry.weight) { fail PinsOverShare {} }
  @mark(owner, key, entry.importance, is_pinned: true)
  true
}

// Lets an entry be evicted or expire again, however many times it was pinned. One that's overdue is
// removed at once, and handed back.
pub fn FairMap.unpin(edit self, owner: Owner, key: K) -> UnpinOutcome<V> {
  spec was = old self

  claim (result is :no_such_entry) == (was.entry(owner, key) is none)
  claim (result is :expired(_)) == was.is_overdue(owner, key)
  claim if result is :expired(gone) {
    identical(some(gone), was.entry(owner, key))
      and @entry(owner, key) is none
      and @differs_only_at(was, owner, key)
  } else {
    @differs_only_in_marks(was, owner, key)
  }

  claim if @entry(owner, key) is some(after) {
    not after.is_pinned and after.importance == (old self).entry(owner, key)?.importance
  }

  entry = @entry(owner, key) else return :no_such_entry
  if has_passed(entry.deadline, @now) { return :expired(@remove(owner, key) else never) }
  @mark(owner, key, entry.importance, is_pinned: false)
  :unpinned
}

// Returns false if there's no such entry.
pub fn FairMap.set_importance(edit self, owner: Owner, key: K, importance: Int) -> Bool {
  claim result == (@entry(owner, key) is not none) and @differs_only_in_marks(old self, owner, key)
  claim if @entry(owner, key) is some(after) {
    after.importance == importance and after.is_pinned == (old self).entry(owner, key)?.is_pinned
  }

  entry = @entry(owner, key) else return false
  @mark(owner, key, importance, entry.is_pinned)
  true
}

// Records a use. That restarts the entry's idle limit, though not its lifetime, and makes it the
// last to be evicted of its owner's equally important ones. Returns false, and changes nothing, if
// there's no such entry or it's overdue.
pub fn FairMap.touch(edit self, owner: Owner, key: K) -> Bool {
  spec was = old self

  claim result == (was.entry(owner, key) is not none and not was.is_overdue(owner, key))
  claim result or identical(self, was)
  claim @differs_only_in_timing(was, owner, key)
  claim if result { @is_newest(owner, key) and not @is_overdue(owner, key) }
  claim if result and was.entry(owner, key) is some(before) {
    @entry(owner, key) is some(after)
      and identical(limits_of(after), limits_of(before))
      and after.deadline
        == earlier(limits_of(before).end_of_life(), end_of(@now, limits_of(before).idle_limit()))
  }

  edit account = @accounts.get(owner) else return false
  entry = account.entries.get(key) else return false
  if has_passed(entry.deadline, @now) { return false }

  before = account.listing()
  account.touch(key, @now)
  @roster.update(owner, before, account.listing())
  true
}

// Replaces both of an entry's limits, counted from now, so giving neither clears its deadline. It
// keeps its pin, and its place in the order of eviction. Fails if a limit is below 1, and otherwise
// returns false if there's no such entry.
pub fn FairMap.renew(
  edit self,
  owner: Owner,
  key: K,
  lifetime: Int? = none,
  idle: Int? = none,
) -> Bool fails LifetimeNotPositive {
  spec was = old self

  claim fails == has_bad_limit(lifetime, idle)
  claim if fails { identical(self, was) } else { result == (was.entry(owner, key) is not none) }
  claim @differs_only_in_timing(was, owner, key)
  claim if succeeds and was.entry(owner, key) is some(before) {
    @entry(owner, key) is some(after)
      and has_limits(after, @now, lifetime, idle)
      and arrival_of(after) == arrival_of(before)
      and not @is_overdue(owner, key)
  }

  if not are_positive(lifetime, idle) { fail LifetimeNotPositive {} }
  edit account = @accounts.get(owner) else return false
  if not account.entries.has(key) { return false }

  before = account.listing()
  account.renew(key, Limits.new(@now, lifetime, idle), @now)
  prove account.listing().standing == before.standing  // This shortens the search.
  @roster.update(owner, before, account.listing())
  true
}

// Moves `now` forward to this time, unless it's earlier, and hands back the entries that expire.
// The earliest deadline comes first, then the owner that was added first, and then the entry that
// was inserted, replaced or touched longest ago.
pub fn FairMap.advance(edit self, time: Int) -> List<Evicted<Owner, K, V>> {
  spec was = old self

  claim @now == max(was.now, time)

  // What's handed back was in the map, wasn't pinned, and is listed once. Nothing else changes.
  claim @has_evicted(was, as_victims(result), result)

  // Nothing expires early.
  claim every gone in result { gone.entry.deadline is some(deadline) and deadline <= time }
  claim was.are_in_order_of_expiry(result)

  var expired = List<Evicted<Owner, K, V>>()
  while has_passed(@next_deadline(), time) {
    decreases @used
    invariant @has_evicted(was, as_victims(expired), expired) and @now == was.now
    invariant every gone in expired { has_passed(gone.entry.deadline, time) }
    invariant was.are_in_order_of_expiry(expired)
    invariant every gone in expired {
      @has_nothing_before(was.turn_to_expire(gone.owner, gone.entry))
    }

    (owner, key) = @next_to_expire()
    entry = @remove(owner, key) else never
    expired.push(Evicted { owner, key, entry })
  }

  prove every owner, account in @accounts {
    every key, entry in account.entries { entry.is_pinned or not has_passed(entry.deadline, time) }
  } by {
    prove entry.is_pinned or @expiry_of(owner, key) == entry.deadline
  }

  @now = max(@now, time)
  expired
}

// Returns the earliest deadline of any entry that isn't pinned.
pub fn FairMap.next_deadline(self) -> Int? {
  claim every owner: Owner {
    every key: K {
      if @expiry_of(owner, key) is some(deadline) { result is some(first) and first <= deadline }
    }
  }

  claim result is none or any owner: Owner {
    any key: K { @expiry_of(owner, key) == result }
  }

  proof is_fully_scheduled(self)
  proof if @roster.schedule.first_due() is some(due) {
    (owner, key) = @next_to_expire()
    prove @expiry_of(owner, key) == due.deadline
  }

  @roster.schedule.first_due()?.deadline
}

// Returns a value to read, or to change in place. Its weight stays as it was, so call `set_weight`
// for a change that makes it grow or shrink. Make each change in a function of its own, as
// README.md shows under "Changing a value", or your release may fail.
pub fn FairMap.get(self, owner: Owner, key: K) -> edit V? {
  (try @accounts.get(owner)).value_of(key)
}

// Returns a value along with what the map knows about it.
pub fn FairMap.entry(self, owner: Owner, key: K) -> read Entry<V>? {
  from self

  (try @accounts.get(owner)).entries.get(key)
}

pub fn FairMap.usage(self, owner: Owner) -> Usage? {
  account = try @accounts.get(owner)
  Usage {
    share: account.share,
    guarantee: account.guarantee,
    used: account.used,
    pinned: account.pinned,
  }
}

// Returns a copy of each owner, in no particular order.
pub fn FairMap.owners(self) -> List<Owner> {
  claim every owner: Owner {
    result.count_of(owner) == if @usage(owner) is none { 0 } else { 1 }
  }

  @accounts.keys()
}

// Returns a copy of each of an owner's keys, in no particular order, or none if there's no such
// owner.
pub fn FairMap.keys(self, owner: Owner) -> List<K>? {
  claim (result is none) == (@usage(owner) is none)
  claim if result is some(keys) {
    every key: K {
      keys.count_of(key) == if @entry(owner, key) is none { 0 } else { 1 }
    }
  }

  (try @accounts.get(owner)).entries.keys()
}
