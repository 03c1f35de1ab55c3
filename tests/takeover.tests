// Whatever greedy owners do, the space that they've borrowed can be taken back.

import random
import ./helpers { Table }

const budget = 100
const hogs = 3
const newcomer = hogs

fn make_greedy_call(edit table: Table, edit rng: random.Rng) {
  (owner, key) = (rng.below(hogs), rng.below(8))
  match rng.below(12) {
    0..=2 => _ = table.pin(owner, key) catch _ { false }
    3 => _ = table.unpin(owner, key)
    4 => _ = table.remove(owner, key)
    5 => {
      grown = (table.entry(owner, key)?.weight else 0) + budget - table.used
      _ = table.insert(owner, key, 0, grown)
    }
    6 => {
      grown = (table.entry(owner, key)?.weight else 0) + budget - table.used
      _ = table.set_weight(owner, key, grown)
    }
    7 => _ = table.set_weight(owner, key, 1 + rng.below(15))
    else => _ = table.insert(owner, key, 0, 1 + rng.below(15), importance: rng.below(3))
  }
}

// The narrower limit that README.md gives for an owner whose entries are light.
fn most_kept(table: Table, owner: Int) -> Int {
  usage = table.usage(owner) else panic("each hog has terms")
  entries = (table.keys(owner) else []).filter_map(key => copy table.entry(owner, key))
  heaviest = entries.filter(entry => not entry.is_pinned).map(entry => entry.weight).max() else 0
  if usage.guarantee == 0 {
    usage.pinned
  } else {
    max(usage.pinned, usage.guarantee + heaviest - 1)
  }
}

test "a newcomer can have all of the map that's beyond the others' shares and guarantees" (
  seed: u32,
) {
  has_guarantees = each(false, true)
  var rng = random.new(seed), table = Table.new(budget), kept = 0
  table.set_owner(newcomer, share: budget)
  for owner in 0..hogs {
    share = rng.below(16)
    guarantee = if has_guarantees { rng.below(share + 1) } else { 0 }
    table.set_owner(owner, share, guarantee)
    kept += share + guarantee
  }

  for _ in 0..120 {
    make_greedy_call(edit table, edit rng)
    narrowed = List.filled_by(hogs, owner => most_kept(table, owner)).sum()
    for weight in [budget - kept, budget - narrowed] {
      var trial = copy table
      expect trial.insert(newcomer, 0, 0, weight) is :stored(..)
    }
  }
}
