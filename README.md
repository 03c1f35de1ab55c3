# fairmap
fairmap is a map with one budget that many owners share, such as a cache that serves many customers.
Anyone may use idle space. When the map is full, it makes room by evicting from whoever is furthest
over their share, so one noisy customer can't push everyone else out. Entries can also expire. Whatever
the map takes out, it hands back to you.

- Each entry has a **weight**, in a unit of your choice, such as bytes. The **budget** is the most that
  all the entries may weigh together.
- An owner's **share** is the weight that it can fairly expect to hold. It's an amount, and not a
  proportion or a cap. What an owner holds beyond its share is borrowed, and is the first to go.
- An owner's **guarantee** is the part of its share that nobody else's insertion can push it below.
  Its share and its guarantee are its *terms*.
- A **pin** keeps one entry from being evicted or expiring, until you unpin it.
- An entry's **importance** orders it among its owner's others. The least important goes first.

## Getting started
Add the package to a Stet project with `stet add PATH/TO/THIS/FOLDER local/fairmap`. Then make a map,
give each owner its terms, and insert entries.

```stet
import local/fairmap { FairMap }

// The types are those of an owner, a key and a value.
type Cache = FairMap<Text, Text, Text>

fn store(edit cache: Cache, owner: Str, key: Str, weight: Int) {
  match cache.insert(owner, key, "contents of {key}", weight) {
    :stored(evicted, _) => for gone in evicted { Console.print("{gone.owner} lost {gone.key}") }
    :refused(reason, _) => Console.print("{key} wasn't stored: {reason}")
  }
}

fn main() {
  var cache = Cache.new(budget: 100)
  cache.set_owner("shop", share: 60, guarantee: 20)
  cache.set_owner("crawler", share: 40)

  for key in ["a", "b", "c"] { store(edit cache, "crawler", key, weight: 30) }
  _ = cache.pin("crawler", "a")
  store(edit cache, "shop", "d", weight: 40)
  Console.print(cache.get("shop", "d") else "missing")
}
```
This prints `crawler lost b` and `contents of d`.

The crawler borrowed idle space, and had to give some back when the shop needed it. Its oldest entry was
pinned, so the next one went. demo/main.stet is a longer example.

Before you go further, there are two things that your own code has to do. If your entries expire, advance
the clock before each request (see "Expiry"). If you edit a value in place, give that edit a function
of its own (see "Changing a value").

## Who gets evicted
An insertion plans one eviction at a time until the new entry fits, and only then carries them out.
The inserter is counted as if it already held the new entry.

1. **The owner furthest over its share gives,** of those that can. That's measured as the weight
   held minus the share. In a tie the inserter gives, and otherwise the owner that was added first.
2. **It gives its least important entry,** and of those the one that was inserted, replaced or touched
   longest ago. Pinned entries are passed over, and so is any whose loss would leave an owner other
   than the inserter below its guarantee.
3. **An inserter that's over its share only takes from owners that are further over.**
4. **An inserter that's within its guarantee gives last,** when nobody else can.

These rules have consequences that you might not expect.
- The plan doesn't search for the best fit, and puts nothing back. So it can free more than is needed,
  or refuse an entry that some other choice of evictions would have fitted.
- A new entry can evict more important ones, and an owner's own insertion can leave it below its guarantee.
- An owner can lose entries while it's within its share, if pins or guarantees protect the others, or the
  shares add up to more than the budget. One whose share is the whole budget can evict all that isn't
  pinned or guaranteed.
- A guarantee reserves nothing. An owner that's below its guarantee can still be refused, if the space
  is pinned, or is in an entry too heavy for its owner to spare.

## What an owner can keep
Two limits stop an owner from keeping the space that it has borrowed. They apply even in idle space.
- **It may pin only up to its share,** whether by `pin`, or by replacing or growing a pinned entry.
- **If it has a guarantee, none of its entries may be heavier than its share.** It may still fill
  idle space with lighter ones.

So an owner can keep **at most its share plus its guarantee** from eviction. If that's more than the
budget, it may keep everyone else out, even an owner with a guarantee. It can keep more than its share
because entries go whole: with a share and a guarantee of 10, it can't spare either of two entries of 9.
Lighter entries narrow the gap, since it keeps less than its guarantee plus its heaviest unpinned entry,
or else just what it has pinned.

New terms evict and unpin nothing. An owner that they leave over a limit keeps what it has, which may
be more than that bound, and its later calls follow the new terms.

## Refusals
A refused insertion changes nothing, and gives the first of these reasons that applies.

| Refusal | Why |
|-|-|
| `:unknown_owner` | `set_owner` hasn't added this owner. |
| `:weight_not_positive` | The weight is below 1. Entries that weighed nothing could fill memory. |
| `:lifetime_not_positive` | The lifetime or the idle limit is below 1. |
| `:heavier_than_budget` | The entry wouldn't fit in an empty map. |
| `:heavier_than_share` | The owner has a guarantee, and the entry weighs more than its share. |
| `:pins_over_share` | It replaces a pinned entry with a heavier one, and the owner's pinned weight would then be above its share. |
| `:over_share` | Others have entries left that could go, but rule 3 forbids taking them. |
| `:protected` | All that the plan hadn't already taken is pinned, is held by a guarantee, or is the entry being replaced. |

## Calls
Each owner has keys of its own, so no owner can read or replace another's entry. Values needn't be
copyable. The map has no lock, so tasks that share one have to keep it in a shared type.

A budget, a share or a guarantee is a `Size`, from 0 to 2^56. **Your code panics if it passes any other
number,** so check one from outside with `Size.of`. Weights, importances, limits and times may be any Int.
An argument that you leave out gets its default, and not the value that it had before.

| Call | What it does |
|-|-|
| `set_owner(owner, share, guarantee = 0)` | Adds an owner or changes its terms. It fails if the guarantee is over the share, or if the guarantees would add up to more than the budget. The shares may. |
| `insert(owner, key, value, weight, importance = 0, lifetime = none, idle = none)` | Returns `:stored(evicted, replaced)` or `:refused(reason, value)`. `replaced` is the entry that had this key, if any. If that was pinned, so is the new one. |
| `would_evict(owner, key, weight, lifetime = none, idle = none)` | Returns the owners and keys that `insert` would evict, or fails with its reason. It changes nothing. |
| `get(owner, key)` | Returns the value, to read or to change in place. |
| `entry(owner, key)` | Returns the `value` along with its `weight`, `importance`, `is_pinned` and `deadline`. |
| `set_weight(owner, key, weight)` | Changes an entry's weight. It returns `:changed(evicted)`, `:no_such_entry` or `:refused(reason)`. |
| `set_importance(owner, key, importance)` | Changes an entry's importance. |
| `pin(owner, key)` | Pins an entry. It fails with `PinsOverShare`, and changes nothing, if it would raise the owner's pinned weight above its share. |
| `unpin(owner, key)` | Returns `:unpinned`, `:no_such_entry` or `:expired(entry)`. Pins aren't counted, so one `unpin` undoes any number. |
| `touch(owner, key)` | Records a use. Nothing else counts as a touch, not even `get`. |
| `renew(owner, key, lifetime = none, idle = none)` | Replaces both limits, counted from now, and changes nothing else. Giving neither clears the deadline. A limit below 1 fails with `LifetimeNotPositive` before anything else is checked, and changes nothing. |
| `advance(time)` | Moves `now` forward, unless the time is earlier. It hands back each entry that expires, with its owner and key. |
| `next_deadline()` | Returns the earliest deadline of any unpinned entry, or none. |
| `remove(owner, key)`, `remove_owner(owner)` | Hands back one entry, or all of an owner's, even if they're pinned. An owner that's added again counts as a new one. |
| `usage(owner)` | Returns an owner's `share`, `guarantee`, `used` and `pinned`, which are all weights. |
| `owners()`, `keys(owner)` | Lists them, in no particular order. |
| `budget`, `used`, `guaranteed`, `now` | These fields hold the map's totals, and its time. |

`pin`, `set_importance`, `touch` and `renew` return false if there's no such entry.

## Expiry
The map never reads a real clock. Its time is an Int in a unit of your choice, which starts at 0 and
only moves when you call `advance`.

**Call `advance` with the real time right before each request.** Until you do, the map accepts sessions
that have expired, and counts new lifetimes from the past. Here is a session store:

```stet
import local/fairmap { FairMap }

// An owner is a site, a key is a session's token, and a value is its user. Times are in seconds.
type Sessions = FairMap<Text, Text, Text>

fn clean_up(user: Str) { Console.print("closed {user}'s session") }

fn catch_up(edit sessions: Sessions, time: Int) {
  for gone in sessions.advance(time) { clean_up(gone.entry.value) }
}

fn sign_in(edit sessions: Sessions, time: Int, site: Str, token: Str, user: Str) {
  catch_up(edit sessions, time)
  match sessions.insert(site, token, user, weight: 1, lifetime: 3600, idle: 600) {
    :stored(evicted, replaced) => {
      for gone in evicted { clean_up(gone.entry.value) }
      if replaced is some(entry) { clean_up(entry.value) }
    }
    :refused(_, value) => clean_up(value)
  }
}

fn serve(edit sessions: Sessions, time: Int, site: Str, token: Str) {
  catch_up(edit sessions, time)
  Console.print(if sessions.touch(site, token) { "welcome back" } else { "please sign in" })
}

fn main() {
  var sessions = Sessions.new(budget: 1000)
  sessions.set_owner("shop", share: 500)
  sign_in(edit sessions, 0, "shop", "t1", "ann")
  sign_in(edit sessions, 0, "shop", "t2", "bob")
  serve(edit sessions, 500, "shop", "t1")
  serve(edit sessions, 700, "shop", "t2")
}
```
This prints `welcome back`, `closed bob's session` and `please sign in`.

- **A `lifetime` counts from now. An `idle` limit counts from now, and again from each touch.** The
  deadline is whichever ends first. A limit that would end beyond the largest Int never ends. A
  replacement has only the limits that its own call gives.
- **`advance` removes every unpinned entry whose deadline is at or before `now`,** whatever its owner's
  guarantee. The earliest deadline is handed back first. In a tie it's the owner that was added first,
  and then the entry that was inserted, replaced or touched longest ago.
- **A pinned entry whose deadline has come is overdue.** It counts in every weight, and `get`, `entry`
  and `set_weight` still find it. So check a pinned session with `touch`, which returns false and changes
  nothing. Renewing or replacing it makes it fresh, and it stays pinned. Unpinning it removes it, so
  clean up what `unpin` hands back too.

## Changing a value
Editing a value through `get` doesn't change its weight, and inserting it again would restart its
lifetime. So if a value grows or shrinks, call `set_weight`. Do that first, so that a refusal leaves
both the weight and the value as they were.

```stet
import local/fairmap { FairMap }

// An owner is a site, a key is a session's token, and a value is its cart.
type Carts = FairMap<Text, Text, List<Text>>

fn add_item(edit carts: Carts, time: Int, site: Str, token: Str, item: Str) {
  for gone in carts.advance(time) { Console.print("the cart of {gone.key} expired") }
  weight = (carts.entry(site, token)?.weight else 0) + item.size
  match carts.set_weight(site, token, weight) {
    :changed(evicted) => {
      for gone in evicted { Console.print("dropped the cart of {gone.key}") }
      put_in_cart(edit carts, site, token, item)
    }
    :refused(_) => Console.print("no room for {item}")
    :no_such_entry => Console.print("please sign in")
  }
}

// An edit through `get` needs a function of its own, or the release may fail.
fn put_in_cart(edit carts: Carts, site: Str, token: Str, item: Str) {
  if edit carts.get(site, token) is some(cart) { cart.push(item) }
}

fn main() {
  var carts = Carts.new(budget: 10)
  carts.set_owner("shop", share: 10)
  for token in ["t1", "t2"] {
    _ = carts.insert("shop", token, [], weight: 1, lifetime: 3600)
  }

  for item in ["tea", "coffee", "milk"] { add_item(edit carts, 60, "shop", "t1", item) }
}
```
This prints `dropped the cart of t2` and `no room for milk`.

**Give each edit through `get` a function of its own, with just this line in it:**
`if edit map.get(owner, key) is some(value) { change(edit value) }`. `change` is any named function or
method of the value, and not a closure that's passed in. It may loop, print, fail or return something.
An assignment to `value` will do too. Reading needs no such care.

Stet has your program prove that an edit keeps the map's claims, and it can't always do that among
other calls or in a loop. If you break the rule, the program still runs correctly, but after some
minutes `stet prove --thorough` and `stet release` may reject it like this, naming your function:

    deps/local.fairmap/core/account.stet:…: not proved: `add_item` isn't proved to meet the condition on maps.stet:…

`set_weight` follows these rules.
- **It changes nothing else about the entry,** so it isn't a touch, and an overdue entry stays overdue.
- **`:no_such_entry` is checked first,** and covers an unknown owner.
- **A weight from 1 up to the entry's own is always set,** even if new terms have left its owner over
  a limit. It evicts nothing, and the space that it gives up is idle.
- **Any other weight gets its room, or is refused, just as a replacement of that weight would,** so
  `would_evict` previews it. The entry itself is never evicted.

## Speed
A lookup is two hash lookups. Any other call on an entry, and `advance` and `next_deadline`, take
logarithmic time on average, however many owners or overdue entries there are. They take that again for
each entry that they plan to evict, or that expires. `set_weight` costs no more than replacing the entry.

These times are from optimized builds, with a million entries and up to 100,000 owners.

| Call | Time |
|-|-|
| An insertion that evicts one entry | 2 to 5 µs |
| `set_weight`, among entries with deadlines | 2 to 3 µs, where replacing took 4 to 9 |
| `touch`, among entries with deadlines | 3 to 13 µs |
| `advance` with nothing to hand back, and half of the entries overdue | under 0.1 µs |

Three things can take much longer.

**Packing.** When an owner is down to a quarter of its entries, the call that takes it there packs the
rest together, even if it's one step of `advance`. For a quarter of a million that took up to 0.15 s.

**Many entries expiring at once.** A million took 4 to 9 s with deadlines in random order, and half a
million took 0.35 s in the order that they were stored. To keep a backlog from building up, also call
`advance` on a timer.

You can split such a pause into steps, **but you can't serve a request between them,** so stepping doesn't
shorten the next request's wait. While `next_deadline()` is at or before the real time, advance to it,
and then advance to the real time. Between steps you can clean up, or do work that doesn't use the map.
Entries with the same deadline always go together.

**An `:over_share` or `:protected` refusal.** If the inserter may take from another owner, but can't get
enough, the refusal costs as much as the evictions that it planned. It does so on every retry, and in
`would_evict` and `set_weight` too. One that planned to evict a million entries took 0.3 s. This happens
when someone else has an entry to spare, and with the inserter's unpinned entries gone, that owner would
be further over its share than the inserter, or the inserter would be within its own.

A *hopeless* insertion is refused in logarithmic time. That's one where, with all of the inserter's
unpinned entries gone and the new one counted, the entry still wouldn't fit, the inserter would be over
its share, and nobody would be further over. The first six refusals need no plan either.

## Memory
The budget only counts the weights that you give. If those are bytes, add the overhead below, and the
key, which is stored twice, or three times with a deadline.

An entry of Ints takes **about 175 bytes, or 240 with a deadline.** That varies with the room to grow in
its owner's table, from 156 to 248, and 64 more with a deadline. It can be up to four times as much after
many of its owner's entries have gone. A value such as `[u8; 4096]` is stored in that table, which may have
room for up to eight for each that it holds. An owner whose entries have all gone keeps none of their
memory, and touching, renewing, replacing and changing a weight leave nothing behind.

**Plan for the map at its fullest.** The memory that it uses follows the entries and owners that it has
now. But entries that outlast their neighbors trap the free space between them, which can then only be
used for blocks of the same size, as new entries mostly are.
- **The limit is 1,000 bytes an entry and 2,000 an owner, for the most that it has held at once,** on top
  of the most that its keys and values have taken, with their spare room. Filling and thinning it again
  and again, with the same owners, kept less than it took when it was first full.
- It's 1,000 bytes for each entry that's left in a map of Ints with one owner, whose other entries
  were never pinned and went in the order that they were stored. 10,000 left of a million took under 3 MB.
- Other orders, pins, many owners, or keys and values such as Texts can trap far more than that. The same
  10,000 kept 75 to 130 MB when the others expired in a random order, or when all were Texts.

## What's proved
Here an entry is *allowed* if none of the first six refusals applies, so all that it needs is room.

**Nothing is lost or overfilled** (fairmap.stet).
- The entries never weigh more than the budget, and the guarantees never add up to more.
- A pinned entry is never evicted, and only `unpin` takes the pin off an entry that's in the map.
- A stored entry is in the map afterward. Every other entry is as it was, or is handed back once. No
  other call loses an entry either.
- A refusal changes nothing, and a refused insertion hands the value back.
- `owners` and `keys` list just what's there, once each.

**The map follows its rules** (fairmap.stet and core/rules.stet).
- An insertion evicts just what the four rules choose, in their order, and stops as soon as its entry
  fits. An allowed entry is stored whenever they can make room for it.
- A refusal gives the first reason that's true, and `would_evict` says just what the insertion would do.
- `set_weight` follows its rules under "Changing a value".
- No call raises an owner's pinned weight above its share, and `pin` fails just when it would. Only new
  terms for an owner that holds entries can take it over either limit under "What an owner can keep".
- Deadlines are set, and entries expire, as "Expiry" says. Only inserting, touching and renewing move a
  deadline, and a renewal keeps an entry's place in the order of eviction. Only `advance` moves the time,
  and never backward. `next_deadline` gives the earliest deadline of any unpinned entry.

**Those rules are fair in these ways.** The first two also hold for `set_weight` (fairmap.stet), and the
rest are proved for insertions (fairness.stet).
- Nobody else is pushed below their guarantee, or further below it.
- If you end up over your share, no other owner that was within its share has lost anything.
- The last entry that's evicted couldn't have stayed.
- Nobody loses an entry and keeps a less important one that they already had, if that's unpinned and
  no heavier.
- You lose nothing to someone else if a third owner stays further over its share than you were, and
  still has an unpinned entry that its guarantee doesn't need.
- An allowed entry under a new key is stored if idle space and your own unpinned entries can cover it.
- If it fits in your share on top of all that you already hold, it's also stored if idle space and the
  unpinned entries of one owner with no guarantee can cover it.
- Such an entry is also stored if idle space and what others hold beyond their shares plus their guarantees
  can cover it. That leaves out any owner that new terms have left over a limit.

**No session is accepted late** (laws.stet, for a map of Text only). If you advance to the real time and
then touch a session, it's refused if its deadline has come. Otherwise it's accepted, unless you had
advanced beyond the real time.

**Every call ends, and none panics** (proved.stet) on arguments that fit their types, unless memory, the
stack or a counter runs out. The package only recurses down trees that are proved to be balanced. A
counter takes 2^63 insertions and touches by one owner, 2^63 owners added, or 2^48 owners at once.

### Where the proofs stop
- The fairness claims are each about one call. None says that an owner gets or keeps its share.
- The proofs are made for three kinds of map: all Int, all Text, and Text owners with record keys and
  values that can't be copied. Other types run the same code, and proved.stet is where to add one.
- Your own release proves the map's invariants again for your types, which takes a minute or two the
  first time. It doesn't prove again that no call panics, so it counts the package's guards as places
  that could.
- The proofs take the claims of Stet's standard library as given. They read the map through `entry` and
  `usage`, which have no claims of their own. `get` is proved to agree with `entry`.

## What's only tested
- `entry` and `usage` agree with a plain list. tests/model.tests makes random calls, with extreme budgets
  and times and up to 3,000 owners, and compares every answer with the list's.
- The work grows as "Speed" says (tests/speed.tests), though nothing fails if every call gets slower by
  the same factor. test/million.stet and slow/sessions.stet run a million entries, and print their times.
- The limits under "Memory" hold (tests/memory.tests and test/scattered.stet). They depend on Stet's
  allocator.
- Lighter entries narrow what an owner can keep (tests/takeover.tests).
- The refusals and errors have the right wording, and the examples above print what they're said to.
- A project that imports the package can be proved and released. slow/importers.sh ships each example
  above and those in slow/callers.md. The gate runs nothing in slow/.
