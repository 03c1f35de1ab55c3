// A generic function's claims are proved for the types that the package calls it with. This file
// has them proved for maps of Int and maps of Text. Users can't import it.

import ./fairmap { FairMap }

pub fn use_ints(budget: Size, amount: Size, item: Int) { use_every_call(budget, amount, item) }
pub fn use_texts(budget: Size, amount: Size, item: Text) { use_every_call(budget, amount, item) }

fn use_every_call<T: Key + Copy + Owned>(budget: Size, amount: Size, item: T) {
  var map = FairMap<T, T, T>.new(budget)
  map.set_owner(item, amount)
  _ = map.insert(item, item, item, amount)
  _ = map.would_evict(item, item, amount)
  _ = map.owners()
  _ = map.keys(item)
  proof get_finds_the_entry(map, item, item)
  _ = map.pin(item, item)
  _ = map.unpin(item, item)
  _ = map.set_importance(item, item, amount)
  _ = map.remove(item, item)
  _ = map.remove_owner(item)
}

// `get` lends a place, so it can't have a claim of its own.
pub proof fn get_finds_the_entry<Owner: Key + Copy + Owned, K: Key + Copy + Owned, V: Owned>(
  map: FairMap<Owner, K, V>,
  owner: Owner,
  key: K,
) {
  claim identical(map.get(owner, key), map.entry(owner, key)?.value)
}
