// Chooses the entries that have to go for an insertion to fit. It changes nothing, so an insertion
// that turns out not to fit has nothing to undo.

import ./account { Account }
import ./queue { Candidate, Rank, Weight }
import ./standings { Standing, Standings }

pub type Refusal =
  | unknown_owner
  | weight_not_positive
  | heavier_than_budget
  | over_share  // Only owners that are no further over their shares have anything left to give.
  | protected   // All that's left is pinned, or is held by a guarantee.

pub Refusal is Shown {
  fn text(self) -> Text {
    match self {
      :unknown_owner => "the map has no such owner"
      :weight_not_positive => "an entry has to weigh at least 1"
      :heavier_than_budget => "the entry weighs more than the whole budget"
      :over_share => "the owner would be over its share, and nobody further over can make room"
      :protected => "pins and guarantees protect the space that the entry needs"
    }
  }
}

pub data Request<Owner: Owned, K: Key + Owned> { owner: Owner, key: K, weight: Weight }
pub data Victim<Owner: Owned, K: Key + Owned> { owner: Owner, candidate: Candidate<K> }

// Returns entries that weigh at least `shortfall` together, in the order that they were chosen.
pub fn plan<Owner: Key + Copy + Owned, K: Key + Copy + Owned, V: Owned>(
  accounts: Map<Owner, Account<K, V>>,
  standings: Standings<Owner>,
  request: Request<Owner, K>,
  shortfall: Int,
) -> List<Victim<Owner, K>> fails Refusal {
  inserter = accounts[request.owner]
  wanted = inserter.used - inserter.weight_of(request.key) + request.weight
  var draft = Draft<Owner, K> {}, rivals = standings.rivals_of(request.owner)
  var rival = rivals.pop()
  while draft.freed < shortfall {
    own_loss = draft.loss_of(request.owner)
    own = next_own(inserter, own_loss, request.key)
    if rival is some(owner) {
      account = accounts[owner]
      loss = draft.loss_of(owner)
      excess = account.used - loss.weight - account.share
      if may_take(inserter, wanted - own_loss.weight, own is not none, excess) {
        candidate = next_spare(account, loss) else panic("a rival has an entry to give")
        draft.add(Victim { owner, candidate })
        if next_spare(account, draft.loss_of(owner)) is not none {
          rivals.push(owner, Standing { spare: candidate.weight - excess, joined: account.joined })
        }

        rival = rivals.pop()
        continue
      }
    }

    candidate = own else fail if rival is none { Refusal.protected } else { Refusal.over_share }
    draft.add(Victim { owner: request.owner, candidate })
  }

  take draft.victims
}

// Says whether the next entry comes from a rival, and not from the inserter. `held` is what the
// inserter would hold, with its new entry, if the plan stopped here.
fn may_take<K: Key + Copy + Owned, V: Owned>(
  inserter: Account<K, V>,
  held: Int,
  can_give: Bool,
  rival_excess: Int,
) -> Bool {
  // Up to its guarantee, an owner gives only as a last resort, or it might never get there.
  if held <= inserter.guarantee { return true }

  // Up to its share, it may take from one that's less far over, but only after giving all it can.
  if held <= inserter.share and not can_give { return true }
  rival_excess > held - inserter.share
}

// Returns the next entry that an owner can lose to another and still have its guarantee. One that's
// passed over as too heavy needn't be tried again, since what the owner can spare only shrinks.
fn next_spare<K: Key + Copy + Owned, V: Owned>(
  account: Account<K, V>,
  loss: Loss,
) -> Candidate<K>? {
  account.queue.first(loss.last, account.used - loss.weight - account.guarantee)
}

// Returns the next entry that the inserter can give up. The one that it's replacing isn't among
// them, since its space has already been counted.
fn next_own<K: Key + Copy + Owned, V: Owned>(
  account: Account<K, V>,
  loss: Loss,
  replaced: K,
) -> Candidate<K>? {
  candidate = try account.queue.first(loss.last, account.used)
  if candidate.key != replaced { return candidate }
  account.queue.first(candidate.rank, account.used)
}

// What a plan has taken from one owner so far, and how far along that owner's queue it has got.
data Loss { weight: Int = 0, last: Rank? = none }

type Draft<Owner: Key + Copy + Owned, K: Key + Owned> {
  victims: List<Victim<Owner, K>> = [],
  losses: Map<Owner, Loss> = Map(),
  freed: Int = 0,
}

fn Draft.loss_of(self, owner: Owner) -> Loss { @losses.get(owner) else Loss {} }

fn Draft.add(edit self, take victim: Victim<Owner, K>) {
  weight = @loss_of(victim.owner).weight + victim.candidate.weight
  @losses[victim.owner] = Loss { weight, last: victim.candidate.rank }
  @freed += victim.candidate.weight
  @victims.push(victim)
}
