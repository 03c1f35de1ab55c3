# Reviews

## 2027-01-08, at 6797d9a
One minor bug, in memory use. No wrong answer or lost entry was found.

### What was tried
All of it ran in separate projects that import the package.
- About 594,000 random calls, against a model written from README.md's rules. Every answer, and the
  whole map after each call, agreed. They covered many ties, budgets from 0 to 2^56, extreme weights,
  importances, limits and times, odd text as owners and keys, new terms, and going back to a copy.
- Times, with one thing changed: values of 16 MB, keys that differ only in their high bits, and tables
  near a power of two. None made a call much slower.
- Memory, after entries or owners had gone in several orders.
- README.md's three examples print what it says, and prove. `stet prove deps` passes too.

### Bug: memory stays high when the entries that are left were stored among those that went
**Input.** In a `FairMap<Int, Int, Int>` with a budget of 1,000,000, one owner stores the keys 0 to
999,999, each weighing 1. Every hundredth has no limit, and the rest have a lifetime of 10. Advance to
10, and drop what's handed back. Measure by `runtime.read(:memory_left)`, as tests/memory.tests does.

**Right answer.** At most about 10 MB for the 10,000 that are left. README.md says that memory follows
what the map has now, "whatever it once held", and that an entry takes at most four times 248 bytes
after many have gone.

**What it did.** It kept 112 MB of the full map's 220, which is 11,200 bytes an entry. With a random 1%
left it kept 82 MB, and with the first 10,000 left, 2.2 MB.
- With no deadlines, and `remove` in place of expiry, it kept 65 MB. Under a limit of 256 MiB, a buffer
  of 220 MiB then ran out of memory, though it fitted when the first 10,000 were left.
- Owners do it too. Every 64th of 500,000, each with one entry, kept 78 MB. Added alone, they take 2.6.

It's minor because the space is used again: three more such rounds only took the 112 MB to 122. A plain
list of boxes that's thinned in the same way keeps memory too. And the process's resident memory differs
less: 73 to 84 MB, against 44 to 60 with the first 10,000 left.

### For the owner to decide
README.md names or implies each of these, so they aren't counted as bugs. Each was seen, and could hurt
a user. The budget is 100 unless it's given, and terms are (share, guarantee).

1. **An owner with no share and no entries can stall the map.** The budget is 1,000,000, and shop
   (100,000, 0) has filled it with entries of 1. Guest (0, 0) offers 450,001. It's refused as
   `:over_share` after 0.13 s, on every retry. A refused `set_weight` can be slow too (0.08 s in a like case).
2. **A guarantee can lock another owner out entirely.** Hog (51, 51) stores two entries of 50. Shop
   (49, 49) holds nothing, and is refused an entry of 1 as `:protected`. That's within the accepted
   bound of share plus guarantee, which here is the whole map.
3. **A bystander then pays for it,** even if the shares add up to just the budget. Hog (30, 30) holds
   two of 29, and ann (35, 0) one of 35. Bob (35, 0) stores 8. Ann loses all she has, and hog keeps 58.
4. **One wrong time stops expiry for good.** Advance once to 1,800,000,000,000 (milliseconds, by
   mistake), and go on in seconds. A session with a lifetime of 3,600 is still accepted a year later.
   Nothing says that the earlier times were ignored.
5. **New terms can lock borrowed space in.** Hog (10, 0) stores 100, and is then given (10, 1). Shop
   (90, 50) is refused an entry of 1. Lowering the share of an owner that has pinned it all does the same.
6. **Others can lose entries for nothing.** Hog (50, 0) holds one entry of 50, and ann (10, 0) five of
   10. Hog stores 25. That evicts two of ann's, and then its own 50, which alone would have been enough.
7. **An owner's own insertion can cost it all that its guarantee protects.** In a full map, ann (50, 50)
   holds one entry of 50 with an importance of 9. She stores one of 1 with an importance of 0, and loses it.
8. **Two users of an entry can't each pin it.** After two pins, the first `unpin` of an overdue entry
   removes it.
9. **A share outside 0 to 2^56 panics in the caller.** `set_owner("b", n)` compiles with no warning for
   any Int, and stops with "not a valid Size" if it's -1, or the largest Int for "no limit". NOTES.md's
   rule 10 says that no arguments make a call panic.
