// Chooses the entries that have to go for an insertion to fit. It changes nothing, so an insertion
// that turns out not to fit has nothing to undo.

part proofs/planner

import ./account { Account, Candidate, Rank, describes }
import ./queue { Weight, qualifies }
import ./refusal { Refusal }
import ./rules { Insertion, hopeless_gets_stuck, stuck_never_fits }
import ./standings { Rival, Rivals, Standing, Standings }

pub data Request<Owner: Owned, K: Key + Owned> { owner: Owner, key: K, weight: Weight }
pub data Victim<Owner: Owned, K: Key + Owned> { owner: Owner, candidate: Candidate<K> }

// Returns entries that weigh at least `shortfall` together, in the order that they were chosen.
pub fn plan<Owner: Key + Copy + Owned, K: Key + Copy + Owned, V: Owned>(
  accounts: Map<Owner, Account<K, V>>,
  standings: Standings<Owner>,
  request: Request<Owner, K>,
  shortfall: Int,
) -> List<Victim<Owner, K>> fails Refusal {
  spec insertion = Insertion { accounts, request, shortfall }

  proved require accounts.has(request.owner) and are_current(standings, accounts)
  proved require never_tie(accounts) and shortfall <= Size.largest()
  claim if succeeds {
    insertion.makes_room(result) and is_allowed(accounts, request, result)
  }

  claim if fails reason { insertion.gets_stuck(reason) and not insertion.can_fit() }

  inserter = accounts[request.owner]
  wanted = inserter.used - inserter.weight_of(request.key) + request.weight
  var rivals = standings.rivals_of(request.owner), rival = rivals.pop()
  if is_hopeless(inserter, request.key, wanted, shortfall, rival) {
    proof hopeless_is_refused(insertion, rival, rivals)
    fail reason_for_refusing(rival)
  }

  var draft = Draft<Owner, K> {}
  while draft.freed < shortfall {
    decreases max(shortfall - draft.freed, 0)
    invariant is_allowed(accounts, request, draft.victims)
    invariant insertion.follows_rules(draft.victims)
    invariant are_ranked(rival, rivals, accounts, draft.losses)

    // This is why a queue can be searched from its last victim, and not from its start.
    invariant skips_nothing(insertion, draft)

    spec before = draft
    own_loss = draft.loss_of(request.owner)
    own = next_own(inserter, own_loss, request.key)
    proof first_rival_leads(insertion, draft, rival, rivals)
    prove leads_own(insertion, draft.victims, own)
    if rival is some(first) {
      if gives_next(first.standing, inserter, wanted - own_loss.weight, own) {
        spec giver = first
        rival = draft.take_from(first, edit rivals, accounts)
        spec victim = draft.victims[before.victims.size]
        proof rival_is_next(insertion, before, giver, own, victim)
        proof after_choosing(insertion, before, draft, victim)
        continue
      }
    }

    candidate = own else {
      reason = reason_for_refusing(rival)
      proof nothing_may_go(insertion, draft, rival, reason)
      proof stuck_never_fits(insertion, draft.victims, reason)
      fail reason
    }

    draft.add(Victim { owner: request.owner, candidate })
    proof own_is_next(insertion, before, rival, candidate)
    proof after_choosing(insertion, before, draft, Victim { owner: request.owner, candidate })
  }

  take draft.victims
}

// Says whether all that the inserter can give isn't enough, and even then it couldn't take from the
// first rival. A plan would only go through its entries to get stuck at the end, so this keeps the
// refusal logarithmic. `wanted` is what it would hold, with its new entry, if it gave nothing.
fn is_hopeless<Owner: Owned, K: Key + Copy + Owned, V: Owned>(
  inserter: Account<K, V>,
  replaced: K,
  wanted: Int,
  shortfall: Int,
  rival: Rival<Owner>?,
) -> Bool {
  proved require wanted > 0

  own_weight = inserter.unpinned_apart_from(replaced)
  if own_weight >= shortfall { return false }
  first = rival else return true
  not may_take_from(first.standing, own_excess: wanted - own_weight - inserter.share)
}

// `rival` is the first that still has something to give when the plan can go no further.
fn reason_for_refusing<Owner: Owned>(rival: Rival<Owner>?) -> Refusal {
  if rival is none { :protected } else { :over_share }
}

// Takes an entry from the first of the rivals, and returns the one that's first after that.
fn Draft.take_from<Owner: Key + Copy + Owned, K: Key + Copy + Owned, V: Owned>(
  edit self,
  first: Rival<Owner>,
  edit rest: Rivals<Owner>,
  accounts: Map<Owner, Account<K, V>>,
) -> Rival<Owner>? {
  proved require are_ranked(first, rest, accounts, @losses) and @freed <= Size.largest()
  claim are_ranked(result, rest, accounts, @losses) and rest.inserter == old rest.inserter
  claim @freed > old @freed
  claim @victims.last() is some(victim)
    and @victims == old @victims + [victim]
    and victim.owner == first.owner
    and accounts.get(first.owner) is some(giver)
    and is_first_to_give(giver, (old self).loss_of(first.owner), victim.candidate)

  account = accounts[first.owner]
  candidate = next_to_give(account, @loss_of(first.owner)) else never
  @add(Victim { owner: first.owner, candidate })
  if next_to_give(account, @loss_of(first.owner)) is not none {
    standing = Standing.new(first.standing.excess() - candidate.weight, first.standing.joined)
    rest.push(Rival { standing, owner: first.owner })
  }

  rest.pop()
}

// Says whether the next entry comes from this rival, and not from the inserter. `held` is what the
// inserter would hold, with its new entry, if the plan stopped here, and `own` is what it would
// give.
fn gives_next<K: Key + Copy + Owned, V: Owned>(
  rival: Standing,
  inserter: Account<K, V>,
  held: Int,
  own: Candidate<K>?,
) -> Bool {
  // Up to its guarantee, an owner gives only as a last resort, or it might never get there.
  if held <= inserter.guarantee { return true }

  // Otherwise it takes from one that's less far over only after giving all that it can.
  own_excess = held - inserter.share
  if own is none { may_take_from(rival, own_excess) } else { rival.excess() > own_excess }
}

// An inserter that's over its share only takes from owners that are further over.
fn may_take_from(rival: Standing, own_excess: Int) -> Bool {
  own_excess <= 0 or rival.excess() > own_excess
}

// Returns the next entry that an owner can lose to another and still have its guarantee. One that's
// passed over as too heavy needn't be tried again, since what the owner can spare only shrinks.
fn next_to_give<K: Key + Copy + Owned, V: Owned>(
  account: Account<K, V>,
  loss: Loss,
) -> Candidate<K>? {
  claim (result is not none) == can_give(account, loss)
  claim if result is some(found) { is_first_to_give(account, loss, found) }

  account.queue.find(loss.last, account.used - loss.weight - account.guarantee)
}

// Returns the next entry that the inserter can give up. The one that it's replacing isn't among
// them, since its space has already been counted.
fn next_own<K: Key + Copy + Owned, V: Owned>(
  account: Account<K, V>,
  loss: Loss,
  replaced: K,
) -> Candidate<K>? {
  claim if result is some(found) {
    describes(account.entries, found)
      and qualifies(found, loss.last, account.used)
      and found.key != replaced
  }

  claim every other: Candidate<K> {
    if describes(account.entries, other)
        and qualifies(other, loss.last, other.weight)
        and other.key != replaced {
      result is some(found) and found.rank <= other.rank
    }
  }

  candidate = try account.queue.find(loss.last, account.used)
  if candidate.key != replaced { return candidate }
  account.queue.find(candidate.rank, account.used)
}

// A plan stops once it has freed enough, which is at most a budget and one more entry.
type Freed = Int where 0 <= it <= 2 * Size.largest()

// What a plan has taken from one owner so far, and how far along that owner's queue it has got.
data Loss { weight: Freed = 0, last: Rank? = none }

type Draft<Owner: Key + Copy + Owned, K: Key + Owned> {
  victims: List<Victim<Owner, K>> = [],
  losses: Map<Owner, Loss> = Map(),
  freed: Freed = 0,
}
  claim @freed == weight_of(@victims)
  claim every owner: Owner {
    loss_in(@losses, owner).weight == taken_from(@victims, owner)
  }
  claim every victim in @victims {
    loss_in(@losses, victim.owner).last is some(last) and victim.candidate.rank <= last
  }

fn Draft.loss_of(self, owner: Owner) -> Loss { loss_in(@losses, owner) }

fn loss_in<Owner: Key + Owned>(losses: Map<Owner, Loss>, owner: Owner) -> Loss {
  losses.get(owner) else Loss {}
}

fn Draft.add(edit self, take victim: Victim<Owner, K>) {
  proved require if @loss_of(victim.owner).last is some(last) { last < victim.candidate.rank }
  proved require @freed <= Size.largest()
  claim @victims == old @victims + [victim]
  claim @loss_of(victim.owner).last == victim.candidate.rank
  claim @loss_of(victim.owner).weight
    == (old self).loss_of(victim.owner).weight + victim.candidate.weight
  claim every other: Owner {
    other == victim.owner or @loss_of(other) == (old self).loss_of(other)
  }

  weight = @loss_of(victim.owner).weight + victim.candidate.weight
  @losses[victim.owner] = Loss { weight, last: victim.candidate.rank }
  @freed += victim.candidate.weight
  @victims.push(victim)
}

// The claims above are written in terms of these definitions.

// Whether the standings list just the owners that have something to give, by what they now hold.
pub spec fn are_current<Owner: Key + Copy + Owned, K: Key + Copy + Owned, V: Owned>(
  standings: Standings<Owner>,
  accounts: Map<Owner, Account<K, V>>,
) -> Bool {
  every rival: Rival<Owner> {
    standings.has(rival)
      == (accounts.get(rival.owner) is some(account) and account.stands_at(rival.standing))
  }
}

// Whether no two owners are counted as having been added at the same time.
pub spec fn never_tie<Owner: Key + Copy + Owned, K: Key + Copy + Owned, V: Owned>(
  accounts: Map<Owner, Account<K, V>>,
) -> Bool {
  every owner, account in accounts {
    every other_owner, other in accounts { owner == other_owner or account.joined != other.joined }
  }
}

pub spec fn weight_of<Owner: Key + Owned, K: Key + Owned>(victims: [Victim<Owner, K>]) -> Int {
  victims.sum(victim => victim.candidate.weight)
}

pub spec fn taken_from<Owner: Key + Owned, K: Key + Owned>(
  victims: [Victim<Owner, K>],
  owner: Owner,
) -> Int {
  victims.sum(victim => if victim.owner == owner { victim.candidate.weight } else { 0 })
}

// Whether each victim is an entry that isn't pinned, and none is listed twice.
pub spec fn are_evictable<Owner: Key + Copy + Owned, K: Key + Copy + Owned, V: Owned>(
  accounts: Map<Owner, Account<K, V>>,
  victims: [Victim<Owner, K>],
) -> Bool {
  (every victim in victims {
    accounts.get(victim.owner) is some(account) and describes(account.entries, victim.candidate)
  })
    and every j in 0..victims.size {
      every i in 0..j {
        victims[i].owner != victims[j].owner or victims[i].candidate.key != victims[j].candidate.key
      }
    }
}

// Whether an insertion may evict these entries.
pub spec fn is_allowed<Owner: Key + Copy + Owned, K: Key + Copy + Owned, V: Owned>(
  accounts: Map<Owner, Account<K, V>>,
  request: Request<Owner, K>,
  victims: [Victim<Owner, K>],
) -> Bool {
  inserter = accounts.get(request.owner) else return false
  held = inserter.used
    - inserter.weight_of(request.key)
    + request.weight
    - taken_from(victims, request.owner)
  are_evictable(accounts, victims)
    and (every victim in victims {
      victim.owner != request.owner or victim.candidate.key != request.key
    })
    and every owner, account in accounts {
      if owner != request.owner and taken_from(victims, owner) != 0 {
        account.used - taken_from(victims, owner) >= account.guarantee
          and (held <= inserter.share or account.used > account.share)
      }
    }
}
