# fairmap
A map with one weight budget that many owners share, such as a cache that serves many customers.
Anyone may use idle space. When the map is full, it makes room by evicting from whoever is furthest
over their share, so one noisy customer can't push everyone else out. Pins and guarantees protect
entries from that, up to a limit (see "What an owner can keep").

Add it to a Stet project with `stet add PATH/TO/THIS/FOLDER local/fairmap`, and then:

```stet
import local/fairmap { FairMap }

fn main() {
  // The types are those of an owner, a key and a value.
  var cache = FairMap<Text, Text, Text>.new(budget: 100)
  cache.set_owner("shop", share: 60, guarantee: 20)
  cache.set_owner("crawler", share: 40)

  for (owner, key, weight) in [("crawler", "a", 45), ("crawler", "b", 45), ("shop", "c", 50)] {
    match cache.insert(owner, key, "contents of {key}", weight) {
      :stored(evicted, _) => for gone in evicted {
        Console.print("{gone.owner} lost {gone.key}: {gone.entry.value}")
      }
      :refused(reason, _) => Console.print("{key} wasn't stored: {reason}")
    }
  }
}
```
This prints `crawler lost a: contents of a`. demo/main.stet is a longer example.

## Calls
The budget, shares, guarantees and weights are all in one unit of your choice, such as bytes. The
first three are `Size`s, from 0 to 2^56. Each owner has keys of its own, so no owner can read or
replace another's entry by using the same key. Values needn't be copyable.

| Call | What it does |
|-|-|
| `set_owner(owner, share, guarantee = 0)` | Adds an owner or changes its terms, and evicts and unpins nothing. It fails if the guarantee is over the share, or if the guarantees would add up to more than the budget. The shares may. |
| `insert(owner, key, value, weight, importance = 0)` | Returns `:stored(evicted, replaced)` or `:refused(reason, value)`. `replaced` is the entry that had this key, if any. If that was pinned, so is the new one. |
| `would_evict(owner, key, weight)` | Returns the owners and keys that `insert` would evict, or fails with its reason. It changes nothing. |
| `get(owner, key)` | Returns the value, which you can change in place. Its weight stays as it was, so insert it again if it grows. |
| `entry(owner, key)` | Returns the `value` along with its `weight`, `importance` and `is_pinned`. |
| `pin(owner, key)`, `unpin(owner, key)` | Forbids or allows an entry's eviction. Pins aren't counted, so one `unpin` undoes any number. `pin` fails with `PinsOverShare`, and changes nothing, if it would raise the owner's pinned weight above its share. |
| `set_importance(owner, key, importance)` | Changes an entry's importance. Set it from a counter on each use to evict the least recently used first. |
| `remove(owner, key)`, `remove_owner(owner)` | Hands back one entry, or all of an owner's, even if they're pinned. |
| `usage(owner)` | Returns an owner's `share`, `guarantee` and `used`, and `pinned`, which is the weight of its pinned entries. |
| `owners()`, `keys(owner)` | Lists them, in no particular order. |
| `budget`, `used`, `guaranteed` | Fields with the map's totals. |

`pin`, `unpin` and `set_importance` return false if there's no such entry. The map is a plain value
with no lock, so tasks that share one have to keep it in a shared type.

## Who gets evicted
An insertion plans one eviction at a time until the new entry fits, and only then carries them out.
The inserter is counted as if it already held the new entry.

1. **The owner furthest over its share gives,** of those that can. That's measured as the weight
   held minus the share. In a tie the inserter gives, and otherwise the owner that was added first.
2. **It gives its least important entry,** and of those the one that was inserted or replaced longest
   ago. Pinned entries are passed over, and so is any whose loss would leave an owner other than the
   inserter below its guarantee.
3. **An inserter that's over its share only takes from owners that are further over.**
4. **An inserter that's within its guarantee gives last,** when nobody else can.

The plan follows that order, doesn't search for the best fit, and puts nothing back. So it can free
more than is needed, or refuse an entry that some other choice of evictions would have fitted.

## What an owner can keep
Two limits stop an owner from keeping the space that it has borrowed. They apply even in idle space.
- **It may pin only up to its share,** whether by `pin` or by replacing a pinned entry.
- **If it has a guarantee, none of its entries may be heavier than its share.** It may still fill
  idle space with lighter ones. With no guarantee, an entry may weigh up to the budget.

So what an owner can keep from eviction, by pins and guarantee together, is **at most its share plus
its guarantee.** That can be more than its share because entries go whole: with a share and a
guarantee of 10, it can't spare either of two entries of 9. Lighter entries narrow the gap. It keeps
less than its guarantee plus its heaviest unpinned entry, or else just what it has pinned.

New terms evict and unpin nothing. An owner that they leave over a limit keeps what it has, which may
be more than that bound, and its later calls follow the new terms.

A guarantee protects what an owner already holds, and reserves nothing. An owner that's below its
guarantee can still be refused, if the space is pinned, or is in an entry too heavy for its owner to
spare.

## Refusals
An insertion, or its preview, gives the first of these reasons that applies.

| Refusal | Why |
|-|-|
| `:unknown_owner` | `set_owner` hasn't added this owner. |
| `:weight_not_positive` | Entries that weighed nothing could fill memory, so each weighs at least 1. |
| `:heavier_than_budget` | The entry wouldn't fit in an empty map. |
| `:heavier_than_share` | The owner has a guarantee, and the entry weighs more than its share. |
| `:pins_over_share` | It replaces a pinned entry with a heavier one, and the owner's pinned weight would then be above its share. |
| `:over_share` | Others have entries left that could go, but rule 3 forbids taking them. |
| `:protected` | All that the plan hadn't already taken is pinned, is held by a guarantee, or is the entry being replaced. |

## Speed
A lookup is two hash lookups. A change takes logarithmic time on average, and that again for each
eviction that it plans. With a million entries and from 1 to 100,000 owners, an insertion that
evicts took 2 to 5 µs in an optimized build of test/million.stet.

A hopeless insertion is refused in logarithmic time, without a plan. That's one where, with all of
the inserter's unpinned entries gone and the new one counted, the entry still wouldn't fit, the
inserter would be over its share, and nobody would be further over. The first five refusals in the
table need no plan either.

**An `:over_share` or `:protected` refusal can still be slow** if the inserter may take from another
owner, but can't get enough. That's when someone else has an entry to spare, and with the inserter's
unpinned entries gone, that owner would be further over its share than the inserter, or the inserter
would be within its own. Such a refusal costs as much as the evictions that it planned, on every
retry, and so does its preview. One that planned to evict a million entries took 0.3 s.

## Memory
The map's memory follows the number of entries and owners that it has now, whatever it once held. An
entry of Ints takes about 150 bytes, or up to four times that after many of its owner's have gone.
The budget only counts the weights that you give, so if those are bytes, add that overhead, and the
key, which is stored twice.

## What's proved
**Nothing is lost or overfilled** (fairmap.stet).
- The entries never weigh more than the budget, and the guarantees never add up to more.
- A pinned entry is never evicted, and only `unpin` takes the pin off an entry that's in the map.
- An insertion never pushes another owner below its guarantee, or further below it.
- A refused insertion changes nothing, and hands the value back.
- A stored entry is in the map. Every other entry is as it was, or has gone and is handed back once.
- If the inserter ends up over its share, no other owner that was within its share has lost anything.
- The other calls that change the map lose no entry, apart from those that they hand back.
- `owners` and `keys` list just what's there, once each.

**An insertion follows the four rules above** (fairmap.stet, with the rules in core/rules.stet).
- It evicts just the entries that the rules choose, in their order, and stops as soon as its entry
  fits. That includes how ties are broken.
- If none of the first five refusals applies, an entry is stored whenever the rules can make room for
  it. One that fits in idle space evicts nothing.
- A refusal's reason is the first that's true, as the table above words it. A hopeless insertion gets
  the reason that planning it would have given.
- `would_evict` names just what the same insertion would then evict, in order, or gives its reason.
- The ranking of owners that a plan starts from always matches what they hold.

**Those rules are fair in these ways** (fairness.stet).
- The last entry that an insertion evicts couldn't have stayed.
- Nobody loses an entry and keeps a less important one that they already had, if that's unpinned and
  no heavier.
- You lose nothing to someone else's insertion if a third owner stays further over its share than you
  were, and still has an unpinned entry that its guarantee doesn't need.
- An entry under a new key is stored if idle space and your own unpinned entries can cover it, unless
  one of the first five refusals applies.
- If it leaves you within your share, it's also stored if idle space and the unpinned entries of one
  owner with no guarantee can cover it.

**No owner keeps what it has borrowed** (fairmap.stet and fairness.stet).
- No call raises an owner's pinned weight above its share. `pin` fails just when it would, and then
  changes nothing.
- An owner that holds nothing when its terms are set is within both limits, and only new terms can
  take it over one.
- What the owners that are within the limits hold beyond their shares and guarantees can all be taken
  back. An entry under a new key is stored if that and idle space can cover it, it leaves you within
  your share, and none of the first five refusals applies.

**Every call ends, and none panics,** whatever its arguments (proved.stet), unless one of these runs out:
- Memory or the stack. The package only recurses down an owner's queue, which is proved to be a
  balanced tree.
- A counter. That takes 2^63 insertions by one owner, 2^63 owners added, or 2^48 owners at once.

### Where the proofs stop
- The fairness claims are each about one insertion. None says that an owner gets or keeps its share
  over time, and its own insertion can leave it below its guarantee.
- They're made for three kinds of map: all Int, all Text, and Text owners with record keys and values
  that can't be copied. Other types run the same code, and proved.stet is where to add one.
- They take the claims of Stet's standard library as given.
- They read the map through `entry` and `usage`, which have no claims of their own. `get` is proved to
  agree with `entry`.

## What's only tested
- That `entry` and `usage` agree with a plain list. tests/model.tests makes random calls, and compares
  every call's answer with the list's. Its maps have budgets from 0 to 2^56, up to 3,000 owners or
  hundreds of entries for each, and Int or mixed types.
- That a map of a million entries works. test/million.stet runs one and prints its times.
- That a change's work grows logarithmically, and that a hopeless insertion is refused in a few steps
  (tests/speed.tests). Nothing fails if every change gets slower by the same factor.
- That lighter entries narrow what an owner can keep (tests/takeover.tests).
- That memory follows what the map holds now (tests/memory.tests).
- The wording of the refusals and errors.
