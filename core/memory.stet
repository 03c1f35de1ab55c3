// A Map keeps the memory of the most entries that it has ever had. Any owner may fill the whole
// budget for a while, so left alone, the owners could keep a full map's memory each.

// Frees a map's spare memory once it's down to a quarter of `peak`, which is the most that it has
// been seen to hold since that was last done. So an empty map keeps nothing. Call it after each
// removal. Freeing visits every entry, but so many removals come first that it adds a constant time
// to each. Returns whether it did.
pub fn shrink_if_sparse<K: Key + Owned, V: Owned>(edit map: Map<K, V>, edit peak: Size) -> Bool {
  claim identical(map.entry_list(), (old map).entry_list())

  peak = max(peak, map.size)
  if map.size > peak / 4 { return false }
  map.shrink_to_fit()
  peak = map.size
  true
}
