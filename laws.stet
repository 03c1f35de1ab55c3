// Claims that relate two of the map's calls, and so can't go on either. It's a part of proved.stet,
// so that a release proves them.

part of proved

// `get` lends a place, so it can't have a claim of its own.
pub proof fn get_finds_the_entry<Owner: Key + Copy + Owned, K: Key + Copy + Owned, V: Owned>(
  map: FairMap<Owner, K, V>,
  owner: Owner,
  key: K,
) {
  claim identical(map.get(owner, key), map.entry(owner, key)?.value)
}

// Checks a session as README.md says to, when the real time is `time`. The map may be in any state,
// such as partway through catching up.
pub fn accepts(edit map: FairMap<Text, Text, Text>, time: Int, site: Text, token: Text) -> Bool {
  // No session is accepted at its deadline or after it, even if it's pinned.
  claim if result {
    (old map).entry(site, token) is some(session)
      and if session.deadline is some(deadline) { time < deadline }
  }

  // One whose time hasn't run out is accepted, unless the map's clock is ahead of the real one.
  claim if old map.now <= time
      and (old map).entry(site, token) is some(session)
      and (if session.deadline is some(deadline) { time < deadline }) {
    result
  }

  _ = map.advance(time)
  map.touch(site, token)
}
