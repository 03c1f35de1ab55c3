# fairmap
A map with one weight budget that many owners share, such as a cache that serves many customers.
Anyone may use idle space. When the map is full, it makes room by evicting from whoever is furthest
over their share, so one noisy customer can't push everyone else out.

Add it to a Stet project with `stet add PATH/TO/THIS/FOLDER local/fairmap`, and then:

```stet
import local/fairmap { FairMap }

fn main() {
  // The types are those of an owner, a key and a value.
  var cache = FairMap<Text, Text, Text>.new(budget: 100)
  cache.set_owner("shop", share: 60, guarantee: 20)
  cache.set_owner("crawler", share: 40)

  for (owner, key, weight) in [("crawler", "a", 45), ("crawler", "b", 45), ("shop", "c", 50)] {
    match cache.insert(owner, key, "contents of {key}", weight) {
      :stored(evicted, _) => for gone in evicted {
        Console.print("{gone.owner} lost {gone.key}: {gone.entry.value}")
      }
      :refused(reason, _) => Console.print("{key} wasn't stored: {reason}")
    }
  }
}
```
This prints `crawler lost a: contents of a`. demo/main.stet is a longer example.

## Calls
The budget, shares, guarantees and weights are all in one unit of your choice, such as bytes. The
first three are `Size`s, from 0 to 2^56. Each owner has keys of its own, so no owner can read or
replace another's entry by using the same key. Values needn't be copyable.

| Call | What it does |
|-|-|
| `set_owner(owner, share, guarantee = 0)` | Adds an owner or changes its terms, and evicts nothing. It fails if the guarantee is over the share, or if the guarantees would add up to more than the budget. The shares may. |
| `insert(owner, key, value, weight, importance = 0)` | Returns `:stored(evicted, replaced)` or `:refused(reason, value)`. `replaced` is the entry that had this key, if any. If that was pinned, so is the new one. |
| `would_evict(owner, key, weight)` | Returns the owners and keys that `insert` would evict, or fails with its reason. It changes nothing. |
| `get(owner, key)` | Returns the value, which you can change in place. Its weight stays as it was, so insert it again if it grows. |
| `entry(owner, key)` | Returns the `value` along with its `weight`, `importance` and `is_pinned`. |
| `pin(owner, key)`, `unpin(owner, key)` | Forbids or allows an entry's eviction. Pins aren't counted, so one `unpin` undoes any number. |
| `set_importance(owner, key, importance)` | Changes an entry's importance. Set it from a counter on each use to evict the least recently used first. |
| `remove(owner, key)`, `remove_owner(owner)` | Hands back one entry, or all of an owner's, even if they're pinned. |
| `usage(owner)` | Returns an owner's `share`, `guarantee` and `used`. |
| `owners()`, `keys(owner)` | Lists them, in no particular order. |
| `budget`, `used`, `guaranteed` | Fields with the map's totals. |

`pin`, `unpin` and `set_importance` return false if there's no such entry. The map is a plain value
with no lock, so tasks that share one have to keep it in a shared type.

## Who gets evicted
An insertion plans one eviction at a time until the new entry fits, and only then carries them out.
The inserter is counted as if it already held the new entry.

1. **The owner furthest over its share gives,** of those that can. That's measured as the weight
   held minus the share. In a tie the inserter gives, and otherwise the owner that was added first.
2. **It gives its least important entry,** and of those the one that was inserted or replaced longest
   ago. Pinned entries are passed over, and so is any whose loss would leave an owner other than the
   inserter below its guarantee.
3. **An inserter that's over its share only takes from owners that are further over.**
4. **An inserter that's within its guarantee gives last,** when nobody else can.

The plan follows that order, and doesn't search for the best fit. So it can free more than is needed,
or refuse an entry that some other choice of evictions would have fitted.

A guarantee protects what an owner already holds, and reserves nothing. An owner that's below its
guarantee can still be refused, if the space is pinned, or is in an entry too heavy for its owner to
spare.

| Refusal | Why |
|-|-|
| `:unknown_owner` | `set_owner` hasn't added this owner. |
| `:weight_not_positive` | Entries that weighed nothing could fill memory, so each weighs at least 1. |
| `:heavier_than_budget` | The entry wouldn't fit in an empty map. |
| `:over_share` | Others have entries left that could go, but rule 3 forbids taking them. |
| `:protected` | All that the plan hadn't already taken is pinned, or is held by a guarantee. |

## Speed
A lookup is two hash lookups. A change takes about logarithmic time, and that again for each eviction
that it plans, even if it's then refused. With a million entries and from 1 to 100,000 owners, an
insertion that evicts took 1 to 2.5 µs in an optimized build of test/million.stet.

## What's proved
These are proved for maps whose owners, keys and values are all Int or all Text, and for calls that
return.
- The entries never weigh more than the budget, and the guarantees never add up to more.
- A pinned entry is never evicted, and only `unpin` takes the pin off an entry that's in the map.
- An insertion never pushes another owner below its guarantee, or further below it.
- A refused insertion changes nothing, and hands the value back.
- A stored entry is in the map. Every other entry is as it was, or has gone and is handed back once.
- If the inserter ends up over its share, no other owner that was within its share has lost anything.
- An entry that fits in idle space is stored, and evicts nothing, if its owner is known and its weight
  is positive.
- The other calls that change the map lose no entry, apart from those that they hand back.

## What's only tested
- The order of evictions, that a full map accepts an entry when the four rules above can fit it, and
  which reason a refusal gives.
- `would_evict`, `get`, `owners` and `keys`.
- That no call panics or runs forever. Indexes and sums that aren't proved safe are checked at run time.

tests/model.tests makes random calls, and compares each answer with that of a plain list.
