// The owners that have something to give, with the one furthest over its share first.

import sorted { SortedMap }

// `spare` is an owner's share less what it holds, so it's negative for one that's over its share.
// Of two that tie, the one that joined the map first comes first.
pub data Standing { spare: Int, joined: Int }

pub Standing is Ordered

pub data Rival<Owner: Owned> { standing: Standing, owner: Owner }

pub type Standings<Owner: Key + Copy + Owned> { owners: SortedMap<Standing, Owner> }
  claim @owners.is_valid()

pub fn Standings.new() -> Standings<Owner> {
  claim every rival: Rival<Owner> { not result.has(rival) }

  Standings { owners: SortedMap.new() }
}

// Moves an owner after its account has changed. One with no standing isn't listed.
pub fn Standings.update(edit self, owner: Owner, was: Standing?, now: Standing?) {
  proved require if was is some(standing) { @has(Rival { standing, owner }) }
  claim every rival: Rival<Owner> {
    @has(rival)
      == if rival.standing == now {
        rival.owner == owner
      } else {
        rival.standing != was and (old self).has(rival)
      }
  }

  if was == now { return }
  if was is some(standing) { _ = @owners.remove(standing) }
  if now is some(standing) { _ = @owners.put(standing, owner) }
}

// The standings as a plan would leave them, without the owner that the plan is for. It only copies
// the owners that the plan gets to, so a plan's cost doesn't grow with the number of owners.
pub type Rivals<Owner: Key + Copy + Owned> {
  pub readonly inserter: Owner,
  listed: sorted.Iter<Standing, Owner>,
  reached: Heap<Rival<Owner>>,
}
  claim every rival in @reached.items() { rival.owner != @inserter }

pub fn Standings.rivals_of(self, inserter: Owner) -> Rivals<Owner> {
  from self

  Rivals { inserter, listed: @owners.iter(), reached: Heap() }
}

// Takes out the owner that's furthest over its share.
pub fn Rivals.pop(edit self) -> Owner? {
  claim result != @inserter and @inserter == old @inserter

  // One more is read for each that's taken out, so the heap has one that's ahead of all the unread.
  while @listed.next() is some(entry) {
    if entry.value != @inserter {
      @push(entry.value, entry.key)
      break
    }
  }

  (try @reached.pop(is_ahead)).owner
}

// Puts an owner back, once the plan has taken an entry from it.
pub fn Rivals.push(edit self, owner: Owner, standing: Standing) {
  proved require owner != @inserter

  @reached.push(Rival { standing, owner }, is_ahead)
}

fn is_ahead<Owner: Owned>(a: Rival<Owner>, b: Rival<Owner>) -> Bool { a.standing < b.standing }

// The claims above are written in terms of these definitions.

pub spec fn Standings.has(self, rival: Rival<Owner>) -> Bool {
  opaque
  @owners.get(rival.standing) == rival.owner
}
