// One owner's part of the map.

// A value, and what the map knows about it.
pub data Entry<V: Owned> { value: V, weight: Size, importance: Int }

pub type Account<K: Key + Copy + Owned, V: Owned> {
  pub share: Size = 0,
  pub guarantee: Size = 0,
  pub readonly used: Size = 0,
  pub readonly entries: Map<K, Entry<V>> = Map(),
}
  claim @used == @entries.entry_list().sum(pair => pair.value.weight)

pub fn Account.new() -> Account<K, V> { Account {} }

// Adds an entry under a key that isn't in use.
pub fn Account.add(edit self, key: K, take entry: Entry<V>) {
  proved require not @entries.has(key)

  @used += entry.weight
  @entries[key] = entry
}

pub fn Account.remove(edit self, key: K) -> Entry<V>? {
  entry = try @entries.swap_remove(key)
  @used -= entry.weight
  entry
}

pub fn Account.value_of(self, key: K) -> edit V? { (try @entries.get(key)).value }

// Returns the weight that's stored under a key, which is 0 if the key isn't in use.
pub fn Account.weight_of(self, key: K) -> Size { @entries.get(key)?.weight else 0 }

pub fn Account.into_entries(take self) -> Map<K, Entry<V>> { take @entries }
