// The map's two orders of its owners: who gives next, and whose entry expires next.

import ./schedule { Due, Schedule }
import ./standings { Rival, Standing, Standings }

// Where an owner belongs in each order. It has no standing if it has nothing that another owner
// could evict, and isn't due if it has nothing that could expire.
pub data Listing { standing: Standing? = none, due: Due? = none }

pub data Roster<Owner: Key + Copy + Owned> {
  standings: Standings<Owner> = Standings.new(),
  schedule: Schedule<Owner> = Schedule.new(),
}

// Every change to an account is followed by this, with the owner's listing from before the change
// and after it. No change has to skip an order for speed, since one in which the owner hasn't moved
// costs only a comparison.
pub inline fn Roster.update(edit self, owner: Owner, before: Listing, after: Listing) {
  proved require if before.standing is some(standing) { @standings.has(Rival { standing, owner }) }
  proved require @schedule.can_update(owner, before.due, after.due)

  @standings.update(owner, before.standing, after.standing)
  @schedule.update(owner, before.due, after.due)
}
