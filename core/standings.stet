// The owners that have something to give, with the one furthest over its share first.

import sorted { SortedMap }

// How far an owner is over its share, which is negative if it's under.
pub type Excess = Int where -Size.largest() <= it <= Size.largest()

// The owner with the greatest excess comes first, and in a tie the one that joined the map first. A
// record sorts by its fields, lowest first, so the excess is kept negated.
pub type Standing { negated_excess: Excess, pub readonly joined: Int }

pub Standing is Ordered

pub fn Standing.new(excess: Excess, joined: Int) -> Standing {
  Standing { negated_excess: -excess, joined }
}

pub fn Standing.excess(self) -> Excess { -@negated_excess }

pub data Rival<Owner: Owned> { standing: Standing, owner: Owner }

pub type Standings<Owner: Key + Copy + Owned> { owners: SortedMap<Standing, Owner> }
  claim @owners.is_valid()

pub fn Standings.new() -> Standings<Owner> {
  claim every rival: Rival<Owner> { not result.has(rival) }

  Standings { owners: SortedMap.new() }
}

// Moves an owner after its account has changed. One with no standing isn't listed.
pub fn Standings.update(edit self, owner: Owner, before: Standing?, after: Standing?) {
  proved require if before is some(standing) { @has(Rival { standing, owner }) }
  claim every rival: Rival<Owner> {
    @has(rival)
      == if rival.standing == after {
        rival.owner == owner
      } else {
        rival.standing != before and (old self).has(rival)
      }
  }

  if before == after { return }
  if before is some(standing) { _ = @owners.remove(standing) }
  if after is some(standing) { _ = @owners.put(standing, owner) }
}

// The standings as a plan would leave them, without the owner that the plan is for. It only copies
// the owners that the plan gets to, so a plan's cost doesn't grow with the number of owners.
pub type Rivals<Owner: Key + Copy + Owned> {
  pub readonly inserter: Owner,
  listed: sorted.Iter<Standing, Owner>,
  reached: Heap<Rival<Owner>>,
}
  claim every rival in @reached.items() { rival.owner != @inserter }
  claim @listed.is_valid() and not @listed.is_reversed()
  claim is_heap(@reached.items(), is_ahead)
  // No rival is here twice.
  claim every rival: Rival<Owner> {
    @reached.items().count_of(rival) <= if is_unread(@listed, rival) { 0 } else { 1 }
  }

pub fn Standings.rivals_of(self, inserter: Owner) -> Rivals<Owner> {
  from self
  claim result.inserter == inserter
  claim every rival: Rival<Owner> {
    result.has(rival) == (@has(rival) and rival.owner != inserter)
  }

  Rivals { inserter, listed: @owners.iter(), reached: Heap() }
}

// Takes out the owner that's furthest over its share.
pub fn Rivals.pop(edit self) -> Rival<Owner>? {
  claim result?.owner != @inserter and @inserter == old @inserter
  claim if result is some(first) { (old self).has(first) }
  claim every rival: Rival<Owner> { @has(rival) == ((old self).has(rival) and rival != result) }
  claim every rival: Rival<Owner> {
    if (old self).has(rival) { result is some(first) and first.standing <= rival.standing }
  }

  // One more is read for each that's taken out, so the heap has one that's ahead of all the unread.
  if read_rival(edit @listed, @inserter) is some(rival) { @push(rival) }

  // Without this step, the last claim takes a long search.
  prove every rival: Rival<Owner> {
    if (old self).has(rival) {
      any ahead in @reached.items() { ahead.standing <= rival.standing }
    }
  }

  @reached.pop(is_ahead)
}

// Puts an owner back, once the plan has taken an entry from it.
pub fn Rivals.push(edit self, take rival: Rival<Owner>) {
  proved require rival.owner != @inserter and not @has(rival)
  claim @inserter == old @inserter
  claim every other: Rival<Owner> { @has(other) == ((old self).has(other) or other == rival) }

  @reached.push(rival, is_ahead)
}

fn read_rival<Owner: Key + Copy + Owned>(
  edit listed: sorted.Iter<Standing, Owner>,
  inserter: Owner,
) -> Rival<Owner>? {
  proved require listed.is_valid() and not listed.is_reversed()
  claim listed.is_valid() and not listed.is_reversed()
  claim if result is some(first) { first.owner != inserter and is_unread(old listed, first) }
  claim every rival: Rival<Owner> {
    if rival.owner != inserter {
      is_unread(listed, rival) == (is_unread(old listed, rival) and rival != result)
    }
  }

  claim every rival: Rival<Owner> {
    if is_unread(listed, rival) { result is some(first) and first.standing < rival.standing }
  }

  while listed.next() is some(entry) {
    // The iterator still runs forward.
    invariant listed.is_valid() and not listed.is_reversed()

    // Only the inserter has been passed over.
    invariant every rival: Rival<Owner> {
      if rival.owner != inserter { is_unread(listed, rival) == is_unread(old listed, rival) }
    }

    if entry.value != inserter { return Rival { standing: entry.key, owner: entry.value } }
  }

  none
}

fn is_ahead<Owner: Owned>(a: Rival<Owner>, b: Rival<Owner>) -> Bool { a.standing < b.standing }

// The claims above are written in terms of these definitions.

pub spec fn Standings.has(self, rival: Rival<Owner>) -> Bool {
  opaque
  @owners.get(rival.standing) == rival.owner
}

pub spec fn Rivals.has(self, rival: Rival<Owner>) -> Bool {
  opaque
  rival.owner != @inserter and (@reached.items().count_of(rival) > 0 or is_unread(@listed, rival))
}

spec fn is_unread<Owner: Key + Copy + Owned>(
  listed: sorted.Iter<Standing, Owner>,
  rival: Rival<Owner>,
) -> Bool {
  any entry in listed.entries() { entry.key == rival.standing and entry.value == rival.owner }
}
