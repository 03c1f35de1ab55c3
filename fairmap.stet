// A map with one weight budget that many owners share.

pub module

import ./core/account as accounting { Account }

// A value, with its weight and its importance.
pub type Entry<V: Owned> = accounting.Entry<V>

// An owner's terms, and the weight of its entries.
pub data Usage { share: Size, guarantee: Size, used: Size }

pub type TermsError = guarantee_over_share | guarantees_over_budget

TermsError is Shown {
  fn text(self) -> Text {
    match self {
      :guarantee_over_share => "an owner's guarantee can't be more than its share"
      :guarantees_over_budget => "the guarantees would add up to more than the budget"
    }
  }
}

pub type Refusal = unknown_owner | weight_not_positive | heavier_than_budget | full

// What an insertion did. Either way, any value that isn't in the map afterward is handed back.
pub type Outcome<V: Owned> = stored(replaced: Entry<V>?) | refused(reason: Refusal, value: V)

// Each owner has keys of its own, so two owners that use the same key have two entries.
pub type FairMap<Owner: Key + Copy + Owned, K: Key + Copy + Owned, V: Owned> {
  pub readonly budget: Size,
  pub readonly used: Size = 0,        // The weight of all the entries.
  pub readonly guaranteed: Size = 0,  // The sum of all the guarantees.
  accounts: Map<Owner, Account<K, V>> = Map(),
}
  claim @used <= @budget
  claim @used == @accounts.entry_list().sum(pair => pair.value.used)
  claim @guaranteed <= @budget
  claim @guaranteed == @accounts.entry_list().sum(pair => pair.value.guarantee)

pub fn FairMap.new(budget: Size) -> FairMap<Owner, K, V> { FairMap { budget } }

// Adds an owner, or changes its terms. Both numbers are amounts of weight. The shares may add up to
// more than the budget, but the guarantees may not. This never evicts anything.
pub fn FairMap.set_owner(edit self, owner: Owner, share: Size, guarantee: Size = 0)
    fails TermsError {
  if guarantee > share { fail :guarantee_over_share }
  guaranteed = @guaranteed - (@accounts.get(owner)?.guarantee else 0) + guarantee
  if guaranteed > @budget { fail :guarantees_over_budget }

  edit account = @accounts.get_or_insert(owner, Account.new())
  account.share = share
  account.guarantee = guarantee
  @guaranteed = guaranteed
}

// Removes an owner and hands back all of its entries, or returns none if there's no such owner.
pub fn FairMap.remove_owner(edit self, owner: Owner) -> Map<K, Entry<V>>? {
  account = try @accounts.swap_remove(owner)
  @used -= account.used
  @guaranteed -= account.guarantee
  account.into_entries()
}

// Stores a value, in place of any that the owner has under this key.
pub fn FairMap.insert(
  edit self,
  owner: Owner,
  key: K,
  take value: V,
  weight: Int,
  importance: Int = 0,
) -> Outcome<V> {
  edit account = @accounts.get(owner) else return :refused(:unknown_owner, value)

  // Entries that weighed nothing could fill memory without ever filling the budget.
  if weight <= 0 { return :refused(:weight_not_positive, value) }
  if weight > @budget { return :refused(:heavier_than_budget, value) }
  used = @used - account.weight_of(key) + weight
  if used > @budget { return :refused(:full, value) }

  replaced = account.remove(key)
  account.add(key, Entry { value, weight, importance })
  @used = used
  :stored(replaced)
}

// Removes an entry and hands it back, or returns none if there's no such entry.
pub fn FairMap.remove(edit self, owner: Owner, key: K) -> Entry<V>? {
  edit account = try @accounts.get(owner)
  entry = try account.remove(key)
  @used -= entry.weight
  entry
}

// Returns a value to read, or to change in place. Its weight stays as it was given.
pub fn FairMap.get(self, owner: Owner, key: K) -> edit V? {
  (try @accounts.get(owner)).value_of(key)
}

// Returns a value along with what the map knows about it.
pub fn FairMap.entry(self, owner: Owner, key: K) -> read Entry<V>? {
  from self

  (try @accounts.get(owner)).entries.get(key)
}

pub fn FairMap.usage(self, owner: Owner) -> Usage? {
  account = try @accounts.get(owner)
  Usage { share: account.share, guarantee: account.guarantee, used: account.used }
}

// Returns a copy of each owner, in no particular order.
pub fn FairMap.owners(self) -> List<Owner> { @accounts.keys() }

// Returns a copy of each of an owner's keys, in no particular order, or none if there's no such
// owner.
pub fn FairMap.keys(self, owner: Owner) -> List<K>? { (try @accounts.get(owner)).entries.keys() }
