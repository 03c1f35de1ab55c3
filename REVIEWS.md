# Reviews

## 2027-01-08, at 6797d9a
One minor bug, in memory use. No wrong answer or lost entry was found.

### What was tried
All of it ran in separate projects that import the package.
- About 594,000 random calls, against a model written from README.md's rules. Every answer, and the
  whole map after each call, agreed. They covered many ties, budgets from 0 to 2^56, extreme weights,
  importances, limits and times, odd text as owners and keys, new terms, and going back to a copy.
- Times, with one thing changed: values of 16 MB, keys that differ only in their high bits, and tables
  near a power of two. None made a call much slower.
- Memory, after entries or owners had gone in several orders.
- README.md's three examples print what it says, and prove. `stet prove deps` passes too.

### Bug: memory stays high when the entries that are left were stored among those that went
**Input.** In a `FairMap<Int, Int, Int>` with a budget of 1,000,000, one owner stores the keys 0 to
999,999, each weighing 1. Every hundredth has no limit, and the rest have a lifetime of 10. Advance to
10, and drop what's handed back. Measure by `runtime.read(:memory_left)`, as tests/memory.tests does.

**Right answer.** At most about 10 MB for the 10,000 that are left. README.md says that memory follows
what the map has now, "whatever it once held", and that an entry takes at most four times 248 bytes
after many have gone.

**What it did.** It kept 112 MB of the full map's 220, which is 11,200 bytes an entry. With a random 1%
left it kept 82 MB, and with the first 10,000 left, 2.2 MB.
- With no deadlines, and `remove` in place of expiry, it kept 65 MB. Under a limit of 256 MiB, a buffer
  of 220 MiB then ran out of memory, though it fitted when the first 10,000 were left.
- Owners do it too. Every 64th of 500,000, each with one entry, kept 78 MB. Added alone, they take 2.6.

It's minor because the space is used again: three more such rounds only took the 112 MB to 122. A plain
list of boxes that's thinned in the same way keeps memory too. And the process's resident memory differs
less: 73 to 84 MB, against 44 to 60 with the first 10,000 left.

### For the owner to decide
README.md names or implies each of these, so they aren't counted as bugs. Each was seen, and could hurt
a user. The budget is 100 unless it's given, and terms are (share, guarantee).

1. **An owner with no share and no entries can stall the map.** The budget is 1,000,000, and shop
   (100,000, 0) has filled it with entries of 1. Guest (0, 0) offers 450,001. It's refused as
   `:over_share` after 0.13 s, on every retry. A refused `set_weight` can be slow too (0.08 s in a like case).
2. **A guarantee can lock another owner out entirely.** Hog (51, 51) stores two entries of 50. Shop
   (49, 49) holds nothing, and is refused an entry of 1 as `:protected`. That's within the accepted
   bound of share plus guarantee, which here is the whole map.
3. **A bystander then pays for it,** even if the shares add up to just the budget. Hog (30, 30) holds
   two of 29, and ann (35, 0) one of 35. Bob (35, 0) stores 8. Ann loses all she has, and hog keeps 58.
4. **One wrong time stops expiry for good.** Advance once to 1,800,000,000,000 (milliseconds, by
   mistake), and go on in seconds. A session with a lifetime of 3,600 is still accepted a year later.
   Nothing says that the earlier times were ignored.
5. **New terms can lock borrowed space in.** Hog (10, 0) stores 100, and is then given (10, 1). Shop
   (90, 50) is refused an entry of 1. Lowering the share of an owner that has pinned it all does the same.
6. **Others can lose entries for nothing.** Hog (50, 0) holds one entry of 50, and ann (10, 0) five of
   10. Hog stores 25. That evicts two of ann's, and then its own 50, which alone would have been enough.
7. **An owner's own insertion can cost it all that its guarantee protects.** In a full map, ann (50, 50)
   holds one entry of 50 with an importance of 9. She stores one of 1 with an importance of 0, and loses it.
8. **Two users of an entry can't each pin it.** After two pins, the first `unpin` of an overdue entry
   removes it.
9. **A share outside 0 to 2^56 panics in the caller.** `set_owner("b", n)` compiles with no warning for
   any Int, and stops with "not a valid Size" if it's -1, or the largest Int for "no limit". NOTES.md's
   rule 10 says that no arguments make a call panic.

## 2027-01-08, a second review, at 749bb81
Two bugs: a serious one that stops users from shipping, and a minor one in memory use. No wrong answer
or lost entry was found. The code is the same as in the review above, so its bug and gaps still stand.

### What was tried
This looked where the first review didn't, from separate projects that import the package.
- Shipping a caller with `stet release` (bug 1), and proving callers that edit a value (gap 10).
- Values that are stored inline, and owners that hold few entries or none (bug 2).
- 300,000 random calls on values that have a cleanup. Each of 140,515 was cleaned up once, and none early.
- Four workers sharing a map through a locked port. All 800,000 entries were kept or handed back.
- Optionals, `()`, empty records, variants, trees, arrays and i128 as owners or keys, and none, NaN and
  another FairMap as values. All worked.
- 20 million mixed calls among 20,000 owners. Neither memory nor the time for a call crept up.

### Bug 1: a program that imports the package can't be released
**Input.** Run `stet new app tool`, and in app, empty src/ and remove test/. Run
`stet add PATH/TO/THIS/FOLDER local/fairmap`, save README.md's first example as src/main.stet, and run
`stet release`.

**Right answer.** It builds out/main. SPEC.md asks for "a package that other programs import", these are
README.md's own steps, and a release is how a Stet program ships. `stet build` isn't for shipping.

**What it did.** It exited with 1 and "FAILED: 24 errors. Nothing was built." All are in the package:

    deps/local.fairmap/core/account.stet:87:5: error: unproved: This value may not satisfy its `where`
    clause, and `must only panic explicitly` covers it. This is in package `local/fairmap`. Its author
    needs to fix it.

- README.md's other two examples get 30 and 29 such errors, and a map of Ints gets 24. No importing
  project that was tried could be released. The same project without the package can.
- It doesn't help to run `stet prove deps` first, pass `--thorough`, or give the caller that `must` line.
- Nothing else fails. The caller passes `stet check`, `run`, `prove` and `prove deps`. In this repository,
  `stet release` and `stet release demo/main.stet` pass too, so check a fix from a separate project.
- The first example did release against a scratch copy of the package without that `must` line.

### Bug 2: an owner whose entries have all gone keeps the memory of up to four values
**Input.** In a `FairMap<Int, Int, [u8; 4096]>` with a budget of 1,000,000 bytes, 20,000 owners take
turns. Each stores four pages, weighing 4,500 to allow for overhead, with a lifetime of 1. Advance by 1
after each owner, and drop what's handed back. The map never has more than four entries, and ends empty.

**Right answer.** About 5 MB, which is what those owners take if they never store anything. README.md
says that memory follows the entries and owners that the map has now, "whatever it once held".

**What it did.** The empty map kept 344 MB, by `runtime.read(:memory_left)`, and peak resident memory
agreed. With one page each it kept 90 MB, and ran out of memory under a limit of 64 MiB. With five each
it kept 5 MB, and fitted.

Unlike the first review's bug, no entry is left, and other owners don't get to use the space again. It's
minor because it takes large inline values. With one page each in a `List<u8>`, the map kept 7 MB.

### For the owner to decide
These go on from the list above, on the same terms.

10. **Editing a value through `get` can make the caller's own `stet prove` fail.** One `main` makes an
    all-Text map, adds an owner, inserts, runs `if edit map.get("shop", "a") is some(v) { v = "1" }` and
    prints the value. After 74 s, `stet prove --thorough` says that the claims at fairmap.stet:229 and 250
    aren't proved. Int and `List<u8>` values do the same. Moving the edit to a function of its own cured
    all three, but the error doesn't point there, and README.md only says, in a comment, that it's "easier".
11. **Spreading expiry out, as "Speed" advises, lets expired sessions in** if requests are served between
    the steps. Sessions fall due at 601, 602 and 603, and the real time is 5,000. After one step, `touch`
    accepts the third. One that's stored then, with a lifetime of 3,600, gets a deadline of 4,201, and
    goes as soon as the map catches up.
12. **If the shares add up to more than the budget, a small owner starves.** Small (10, 0) holds five
    entries of 1. Two owners of (80, 0) store 50 such entries each, and small loses all five. After 1,000
    more insertions it holds just one, since each evicts the one before.
13. **A guarantee can make an owner lose its most important entries first.** Ann (50, 40) holds two of 30
    with an importance of 0, and five of 1 with an importance of 9. Bob (50, 0) stores 40. She loses the
    five, and keeps the two.
14. **Leaving out an argument silently removes a protection.** A session has a lifetime of 3,600. After
    `renew(owner, key, idle: 900)`, regular touches keep it alive a day later. Likewise, raising a share
    with `set_owner(owner, share: 60)` takes a guarantee of 40 to 0.
