# fairmap
A map with one weight budget that many owners share, such as a cache that serves many customers.
Anyone may use idle space. When the map is full, it makes room by evicting from whoever is furthest
over their share, so one noisy customer can't push everyone else out. Pins and guarantees protect
entries from that, up to a limit (see "What an owner can keep"). Entries can also expire.

Add it to a Stet project with `stet add PATH/TO/THIS/FOLDER local/fairmap`, and then:

```stet
import local/fairmap { FairMap }

fn main() {
  // The types are those of an owner, a key and a value.
  var cache = FairMap<Text, Text, Text>.new(budget: 100)
  cache.set_owner("shop", share: 60, guarantee: 20)
  cache.set_owner("crawler", share: 40)

  for (owner, key, weight) in [("crawler", "a", 45), ("crawler", "b", 45), ("shop", "c", 50)] {
    match cache.insert(owner, key, "contents of {key}", weight) {
      :stored(evicted, _) => for gone in evicted {
        Console.print("{gone.owner} lost {gone.key}: {gone.entry.value}")
      }
      :refused(reason, _) => Console.print("{key} wasn't stored: {reason}")
    }
  }
}
```
This prints `crawler lost a: contents of a`. demo/main.stet is a longer example.

## Calls
The budget, shares, guarantees and weights are all in one unit of your choice, such as bytes. The
first three are `Size`s, from 0 to 2^56. Each owner has keys of its own, so no owner can read or
replace another's entry by using the same key. Values needn't be copyable.

| Call | What it does |
|-|-|
| `set_owner(owner, share, guarantee = 0)` | Adds an owner or changes its terms, and evicts and unpins nothing. It fails if the guarantee is over the share, or if the guarantees would add up to more than the budget. The shares may. |
| `insert(owner, key, value, weight, importance = 0, lifetime = none, idle = none)` | Returns `:stored(evicted, replaced)` or `:refused(reason, value)`. `replaced` is the entry that had this key, if any. If that was pinned, so is the new one. |
| `would_evict(owner, key, weight, lifetime = none, idle = none)` | Returns the owners and keys that `insert` would evict, or fails with its reason. It changes nothing. |
| `get(owner, key)` | Returns the value, which you can change in place, **in a function of its own** (see "Changing a value"). Its weight stays as it was, so call `set_weight` if it grows or shrinks. |
| `set_weight(owner, key, weight)` | Changes an entry's weight, and nothing else about it. Returns `:changed(evicted)`, `:no_such_entry` or `:refused(reason)`. |
| `entry(owner, key)` | Returns the `value` along with its `weight`, `importance`, `is_pinned` and `deadline`. |
| `pin(owner, key)` | Keeps an entry from being evicted or expiring. It fails with `PinsOverShare`, and changes nothing, if it would raise the owner's pinned weight above its share. |
| `unpin(owner, key)` | Returns `:unpinned` or `:no_such_entry`, or removes an overdue entry and returns `:expired(entry)`. Pins aren't counted, so one `unpin` undoes any number. |
| `set_importance(owner, key, importance)` | Changes an entry's importance. |
| `touch(owner, key)` | Records a use. That restarts any idle limit, and makes the entry the last to be evicted of its owner's equally important ones. Nothing else counts as a touch, not even `get`. |
| `renew(owner, key, lifetime = none, idle = none)` | Replaces both limits, counted from now, so giving neither clears the deadline. The value, pin and place in the order of eviction stay. A limit below 1 fails with `LifetimeNotPositive` before anything else is checked, and changes nothing. |
| `advance(time)` | Moves `now` forward, unless the time is earlier. Hands back each entry that expires, with its owner and key. |
| `next_deadline()` | Returns the earliest deadline of any unpinned entry, or none. |
| `remove(owner, key)`, `remove_owner(owner)` | Hands back one entry, or all of an owner's, even if they're pinned. |
| `usage(owner)` | Returns an owner's `share`, `guarantee` and `used`, and `pinned`, which is the weight of its pinned entries. |
| `owners()`, `keys(owner)` | Lists them, in no particular order. |
| `budget`, `used`, `guaranteed`, `now` | Fields with the map's totals, and its time. |

`pin`, `set_importance`, `touch` and `renew` return false if there's no such entry. The map is a plain
value with no lock, so tasks that share one have to keep it in a shared type.

### Changing a value
**Give each edit through `get` a function of its own, with just this line in it:**
`if edit map.get(owner, key) is some(value) { change(edit value) }`. `change` is any named function or
method of the value, and not a closure that's passed in. It may loop, print, fail or return something.
An assignment to `value` will do too. `put_in_cart`, below, is an example. Reading needs no such care.

Stet has your program prove that an edit keeps the map's claims, and it can't always do that among
other calls or in a loop. If you break the rule, the program still runs correctly, but after some
minutes `stet prove --thorough` and `stet release` may reject it like this, naming your function:

    deps/local.fairmap/core/account.stet:66: not proved: `add_item` isn't proved to meet the condition on maps.stet:34.

## Expiry
The map never reads a real clock. Its time is an Int in a unit of your choice, which starts at 0 and
only moves when you call `advance`.

**Call `advance` with the real time right before each request.** Until you do, the map accepts sessions
that have expired, and counts new lifetimes from the past. If you pin sessions, check them with `touch`,
since `get`, `entry` and `set_weight` still find one that's overdue. Here is a session store:

```stet
import local/fairmap { FairMap }

// An owner is a site, a key is a session's token, and a value is its user. Times are in seconds.
type Sessions = FairMap<Text, Text, Text>

fn clean_up(user: Str) { Console.print("closed {user}'s session") }

fn catch_up(edit sessions: Sessions, time: Int) {
  for gone in sessions.advance(time) { clean_up(gone.entry.value) }
}

fn sign_in(edit sessions: Sessions, time: Int, site: Str, token: Str, user: Str) {
  catch_up(edit sessions, time)
  match sessions.insert(site, token, user, weight: 1, lifetime: 3600, idle: 600) {
    :stored(evicted, replaced) => {
      for gone in evicted { clean_up(gone.entry.value) }
      if replaced is some(entry) { clean_up(entry.value) }
    }
    :refused(_, value) => clean_up(value)
  }
}

fn serve(edit sessions: Sessions, time: Int, site: Str, token: Str) {
  catch_up(edit sessions, time)
  Console.print(if sessions.touch(site, token) { "welcome back" } else { "please sign in" })
}

fn main() {
  var sessions = Sessions.new(budget: 1000)
  sessions.set_owner("shop", share: 500)
  sign_in(edit sessions, 0, "shop", "t1", "ann")
  sign_in(edit sessions, 0, "shop", "t2", "bob")
  serve(edit sessions, 500, "shop", "t1")
  serve(edit sessions, 700, "shop", "t2")
}
```
This prints `welcome back`, `closed bob's session` and `please sign in`.

- **A `lifetime` counts from now. An `idle` limit counts from now, and again from each touch.** The
  deadline is whichever ends first. A limit that would end beyond the largest Int never ends. A
  replacement has only the limits that its own call gives.
- **`advance` removes every unpinned entry whose deadline is at or before `now`,** whatever its owner's
  guarantee, and its space is then idle. The earliest deadline is handed back first. In a tie it's the
  owner that was added first, and then the entry that was inserted, replaced or touched longest ago.
- **A pinned entry whose deadline has come is overdue.** It can still be read, and counts in every
  weight. Touching it returns false and changes nothing. Renewing or replacing it makes it fresh, and
  it stays pinned. Unpinning it removes it, so clean up what `unpin` hands back too.

## A value that grows
**Use `set_weight` for a value that you change in place.** Inserting it again would restart its
lifetime. Ask for the weight first and then change the value, so that a refusal leaves both as they were.

```stet
import local/fairmap { FairMap }

// An owner is a site, a key is a session's token, and a value is its cart.
type Carts = FairMap<Text, Text, List<Text>>

fn add_item(edit carts: Carts, time: Int, site: Str, token: Str, item: Str) {
  for gone in carts.advance(time) { Console.print("the cart of {gone.key} expired") }
  weight = (carts.entry(site, token)?.weight else 0) + item.size
  match carts.set_weight(site, token, weight) {
    :changed(evicted) => {
      for gone in evicted { Console.print("dropped the cart of {gone.key}") }
      put_in_cart(edit carts, site, token, item)
    }
    :refused(_) => Console.print("no room for {item}")
    :no_such_entry => Console.print("please sign in")
  }
}

// An edit through `get` needs a function of its own, or the release may fail.
fn put_in_cart(edit carts: Carts, site: Str, token: Str, item: Str) {
  if edit carts.get(site, token) is some(cart) { cart.push(item) }
}

fn main() {
  var carts = Carts.new(budget: 10)
  carts.set_owner("shop", share: 10)
  for token in ["t1", "t2"] {
    _ = carts.insert("shop", token, [], weight: 1, lifetime: 3600)
  }

  for item in ["tea", "coffee", "milk"] { add_item(edit carts, 60, "shop", "t1", item) }
}
```
This prints `dropped the cart of t2` and `no room for milk`.

- **The entry keeps its value, importance, pin, limits, deadline and place in the order of eviction.**
  It isn't a touch. An overdue entry can be changed too, and stays overdue.
- **`:no_such_entry` is checked first,** and covers an unknown owner.
- **A weight from 1 up to the entry's own is always set,** even if new terms have left its owner over
  a limit. The space that it gives up is idle.
- **Any other weight gets its room, or is refused, just as a replacement of that weight would,** so
  `would_evict` previews it. Idle space is used first, and the entry itself is never evicted. The
  limits under "What an owner can keep" apply even in idle space, so expect `:heavier_than_share` and
  `:pins_over_share` too.

## Who gets evicted
An insertion plans one eviction at a time until the new entry fits, and only then carries them out.
The inserter is counted as if it already held the new entry.

1. **The owner furthest over its share gives,** of those that can. That's measured as the weight
   held minus the share. In a tie the inserter gives, and otherwise the owner that was added first.
2. **It gives its least important entry,** and of those the one that was inserted, replaced or touched
   longest ago. Pinned entries are passed over, and so is any whose loss would leave an owner other
   than the inserter below its guarantee.
3. **An inserter that's over its share only takes from owners that are further over.**
4. **An inserter that's within its guarantee gives last,** when nobody else can.

The plan follows that order, doesn't search for the best fit, and puts nothing back. So it can free
more than is needed, or refuse an entry that some other choice of evictions would have fitted.

## What an owner can keep
Two limits stop an owner from keeping the space that it has borrowed. They apply even in idle space.
- **It may pin only up to its share,** whether by `pin`, or by replacing or growing a pinned entry.
- **If it has a guarantee, none of its entries may be heavier than its share.** It may still fill
  idle space with lighter ones. With no guarantee, an entry may weigh up to the budget.

So what an owner can keep from eviction, by pins and guarantee together, is **at most its share plus
its guarantee.** That can be more than its share because entries go whole: with a share and a
guarantee of 10, it can't spare either of two entries of 9. Lighter entries narrow the gap. It keeps
less than its guarantee plus its heaviest unpinned entry, or else just what it has pinned.

New terms evict and unpin nothing. An owner that they leave over a limit keeps what it has, which may
be more than that bound, and its later calls follow the new terms.

A guarantee protects what an owner already holds, and reserves nothing. An owner that's below its
guarantee can still be refused, if the space is pinned, or is in an entry too heavy for its owner to
spare.

## Refusals
An insertion, or its preview, gives the first of these reasons that applies. So does `set_weight`, as if
it replaced the entry, though it never gives `:unknown_owner` or `:lifetime_not_positive`.

| Refusal | Why |
|-|-|
| `:unknown_owner` | `set_owner` hasn't added this owner. |
| `:weight_not_positive` | Entries that weighed nothing could fill memory, so each weighs at least 1. |
| `:lifetime_not_positive` | The lifetime or the idle limit is below 1. |
| `:heavier_than_budget` | The entry wouldn't fit in an empty map. |
| `:heavier_than_share` | The owner has a guarantee, and the entry weighs more than its share. |
| `:pins_over_share` | It replaces a pinned entry with a heavier one, and the owner's pinned weight would then be above its share. |
| `:over_share` | Others have entries left that could go, but rule 3 forbids taking them. |
| `:protected` | All that the plan hadn't already taken is pinned, is held by a guarantee, or is the entry being replaced. |

## Speed
A lookup is two hash lookups. A change takes logarithmic time on average, and that again for each
eviction that it plans. With a million entries and from 1 to 100,000 owners, an insertion that
evicts took 2 to 5 µs in an optimized build of test/million.stet.

Now and then one call takes longer. When an owner is down to a quarter of its entries, the call that
takes it there packs the rest together, even if it's one step of `advance`. For a quarter of a million
that took up to 0.15 s.

`set_weight` costs no more than replacing the entry, and what's said below of refusals holds for it too.
Changing one of a million entries that have deadlines took 2 to 3 µs, where replacing it took 4 to 9.

`advance` takes logarithmic time, and that again for each entry that it hands back, however many
owners or overdue entries there are. With nothing to hand back it took under 0.1 µs, among 100,000
owners and half a million overdue entries. `touch`, `renew` and `next_deadline` are logarithmic too.
Touching one of a million entries that have deadlines took 3 to 13 µs.

**A million entries expiring at once took 4 to 9 s,** in one call, with deadlines in random order and
from 1 to 100,000 owners (slow/sessions.stet). Half a million that expired in the order they were
stored took 0.35 s.

**You can split such a pause into steps, but you can't serve a request between them.** While
`next_deadline()` is at or before the real time, advance to it. Then advance to the real time, as
before any request. Between steps you can clean up what was handed back, or do work that doesn't use
the map. Stepping doesn't shorten the next request's wait, and entries with the same deadline always go
together. To keep a backlog from building up, also call `advance` on a timer.

A hopeless insertion is refused in logarithmic time, without a plan. That's one where, with all of
the inserter's unpinned entries gone and the new one counted, the entry still wouldn't fit, the
inserter would be over its share, and nobody would be further over. The first six refusals in the
table need no plan either.

**An `:over_share` or `:protected` refusal can still be slow** if the inserter may take from another
owner, but can't get enough. That's when someone else has an entry to spare, and with the inserter's
unpinned entries gone, that owner would be further over its share than the inserter, or the inserter
would be within its own. Such a refusal costs as much as the evictions that it planned, on every
retry, and so does its preview. One that planned to evict a million entries took 0.3 s.

## Memory
The memory that the map uses follows the number of entries and owners that it has now. An
entry of Ints takes **about 175 bytes, or 240 with a deadline.** That varies with the room to grow in
its owner's table: we measured 156 to 248, and 64 more with a deadline. It can be up to four times as
much after many of its owner's entries have gone. Touching, renewing, replacing and changing a weight leave
nothing behind.

A value such as `[u8; 4096]` is stored in its owner's table, which may have room for up to eight for
each that it holds. **An owner whose entries have all gone keeps none of their memory.**

**Plan for the map at its fullest, since what it frees can't always go back to the rest of the program.**
Entries that outlast their neighbors trap the free space between them, which can then only be used
for blocks of the same size, as new entries mostly are.
- **The limit is 1,000 bytes an entry and 2,000 an owner, for the most that it has held at once,** on top
  of the most that its keys and values have taken, with their spare room. Filling and thinning it again
  and again, with the same owners, kept less than it took when it was first full.
- **It's 1,000 bytes for each entry that's left** in a map of Ints with one owner, whose other entries
  were never pinned and went in the order that they were stored. 10,000 left of a million took under 3 MB.
- Other orders, many owners, or keys and values such as Texts can trap far more than that. The same
  10,000 kept 75 to 130 MB when the others expired in a random order, or when all were Texts.

The budget only counts the weights that you give, so if those are bytes, add that overhead, and the
key, which is stored twice, or three times with a deadline.

## What's proved
Here an entry is *allowed* if none of the first six reasons under "Refusals" applies, so all that it
needs is room.

**Nothing is lost or overfilled** (fairmap.stet).
- The entries never weigh more than the budget, and the guarantees never add up to more.
- A pinned entry is never evicted, and only `unpin` takes the pin off an entry that's in the map.
- An insertion never pushes another owner below its guarantee, or further below it.
- A refused insertion changes nothing, and hands the value back.
- After an insertion that's stored, its entry is in the map. Every other entry is as it was, or has
  gone and is handed back once.
- If the inserter ends up over its share, no other owner that was within its share has lost anything.
- The other calls that change the map lose no entry, apart from those that they hand back.
- `owners` and `keys` list just what's there, once each.

**An insertion follows the four rules under "Who gets evicted"** (fairmap.stet and core/rules.stet).
- It evicts just the entries that the rules choose, in their order, and stops as soon as its entry
  fits. That includes how ties are broken.
- An allowed entry is stored whenever the rules can make room for it. One that fits in idle space
  evicts nothing.
- A refusal's reason is the first under "Refusals" that's true.
- `would_evict` names just what the same insertion would then evict, in order, or gives its reason.

**Those rules are fair in these ways** (fairness.stet).
- The last entry that an insertion evicts couldn't have stayed.
- Nobody loses an entry and keeps a less important one that they already had, if that's unpinned and
  no heavier.
- You lose nothing to someone else's insertion if a third owner stays further over its share than you
  were, and still has an unpinned entry that its guarantee doesn't need.
- An allowed entry under a new key is stored if idle space and your own unpinned entries can cover it.
- If it fits in your share on top of all that you already hold, it's also stored if idle space and the
  unpinned entries of one owner with no guarantee can cover it.

**An owner can keep at most its share plus its guarantee,** unless its terms changed while it held
entries (fairmap.stet and fairness.stet).
- No call raises an owner's pinned weight above its share. `pin` fails just when it would, and then
  changes nothing.
- Only such a change of terms can take an owner over either limit under "What an owner can keep".
- Whatever an owner within those limits holds beyond its share plus its guarantee can be taken back.
  An allowed entry under a new key is stored if all such weight and idle space can cover it, and it
  fits in your share on top of all that you already hold.

**Entries expire on time** (fairmap.stet).
- After every call, no unpinned entry has a deadline at or before `now`.
- Only `advance` changes the time, and never backward.
- Nothing expires before its deadline or while it's pinned.
- Every entry that expires is handed back, once, in the order above, and no other entry changes.
- `unpin` removes an entry just when it's overdue, and hands it back.
- Inserting, touching and renewing set the deadline as above, and no other call changes one. A touch
  never extends a lifetime, and a renewal keeps an entry's place in the order of eviction.
- `next_deadline` gives the earliest deadline of any unpinned entry, and none only if there's none.
- If you advance to the real time and then touch a session, it's refused if its deadline has come,
  whatever steps you took before. Otherwise it's accepted, unless you had advanced beyond the real time.
  This one is in laws.stet, and is only proved for a map of Text.

**Changing a weight changes nothing else about that entry** (fairmap.stet).
- The entry stays in the map with the new weight. Its value, importance, pin, limits, deadline and
  place in the order of eviction are as they were, so it expires no later.
- `:no_such_entry` is returned just when there's none. That and a refusal change nothing.
- Every other entry is as it was, or has gone and is handed back once, and none that went was pinned.
- A weight from 1 up to the entry's own is always set, and evicts nothing. Any other evicts just what
  the four rules choose for a replacement, in their order, or is refused for the reason that it would be.
- No other owner is pushed below its guarantee, or further below it. If the entry's owner ends up over
  its share, no other that was within its share has lost anything.

**Every call ends, and none panics** (proved.stet), except in these cases:
- You pass a budget, share or guarantee outside 0 to 2^56. Your own code panics as it makes the call,
  so check a number from outside with `Size.of`. Weights, importances, limits and times may be any Int.
- Memory or the stack runs out. The package only recurses down trees that are proved to be balanced.
- A counter runs out. That takes 2^63 insertions and touches by one owner, 2^63 owners added, or 2^48
  owners at once.

### Where the proofs stop
- The fairness claims are each about one insertion. None says that an owner gets or keeps its share.
  It can lose entries while it's within its share, if pins or guarantees protect the others, or the
  shares add up to more than the budget. Its own insertion can leave it below its guarantee.
- An owner whose share plus guarantee is more than the budget may keep everyone else out, even an
  owner with a guarantee of its own.
- The proofs are made for three kinds of map: all Int, all Text, and Text owners with record keys and
  values that can't be copied. Other types run the same code, and proved.stet is where to add one.
- Your own release proves the map's invariants again for your types, which takes a minute or two the
  first time. It doesn't prove again that no call panics, so it counts the package's guards as places
  that could.
- They take the claims of Stet's standard library as given.
- They read the map through `entry` and `usage`, which have no claims of their own. `get` is proved to
  agree with `entry`.

## What's only tested
- That a project which imports the package can be proved and released. slow/importers.sh, which the
  gate doesn't run, ships each example above and those in slow/callers.md.
- That `entry` and `usage` agree with a plain list. tests/model.tests makes random calls, and compares
  every call's answer with the list's. Its maps have budgets from 0 to 2^56, up to 3,000 owners or
  hundreds of entries for each, and Int or mixed types. Their clocks start at 0 or near the largest Int.
- That a map of a million entries works. test/million.stet runs one and prints its times, and so
  does slow/sessions.stet, which the gate doesn't run.
- That a change's work grows logarithmically, including advancing, touching, renewing and changing a
  weight, which takes no more steps than replacing the entry. That a hopeless insertion or change of
  weight is refused in a few steps (both in tests/speed.tests). Nothing fails if every change gets
  slower by the same factor.
- That lighter entries narrow what an owner can keep (tests/takeover.tests).
- The limits under "Memory". tests/memory.tests measures what the map uses, and test/scattered.stet
  what it traps, over repeated rounds. They depend on Stet's allocator.
- The wording of the refusals and errors.
