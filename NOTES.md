# Notes

## Rules that must always hold
1. The entries never weigh more than the budget.
2. A pinned entry is never evicted, and never expires.
3. Nobody else's insertion or change of weight pushes me below my guarantee.
4. While I'm within my share, I lose nothing to an owner that ends up over its own.
5. No entry vanishes. Whatever is evicted, is replaced or expires is handed back, once.
6. An insertion or a change of weight that's refused changes nothing, and gives the first reason
   that's true.
7. Idle space is free to use, within rule 9. When room has to be made, it comes from the owner furthest
   over its share, least important entry first, and only until the entry fits. An insertion is refused
   only if that order can't fit the entry, its owner, weight, lifetime or idle limit is invalid, or
   rule 9 forbids it.
8. A preview says just what the insertion would do.
9. Unless its terms were changed while it held entries, an owner can keep at most its share plus its
   guarantee from eviction. So even in idle space, no call raises its pinned weight above its share, and
   if it has a guarantee, it can't store an entry that's heavier than its share, or grow one to that.
10. Every call ends, and none panics, unless it's given a budget, share or guarantee outside 0 to 2^56,
    memory or the stack runs out, or a counter does (at 2^63 insertions and touches by one owner, 2^63
    owners added, or 2^48 owners at once).
11. The memory that the map uses is bounded by the entries and owners that it has now, so an owner whose
    entries have all gone keeps none of theirs. With the free space that they trap, it's at most 1,000
    bytes an entry and 2,000 an owner, for the most that it has held at once, on top of the most that
    its keys and values have taken, with their spare room.
12. After every call, no unpinned entry has a deadline at or before `now`, whatever its owner's guarantee.
    Nothing expires before its deadline, expiry changes no other entry, and time never goes back.
13. Only touching, renewing or replacing an entry moves its deadline, and a touch never extends its lifetime.
14. Changing a weight changes nothing else about that entry. A weight from 1 up to the entry's own is
    always set, and evicts nothing, even if new terms have left the owner over a limit. A heavier one
    gets its room, or is refused, just as a replacement of that weight would, and at about the same
    cost. The entry itself is never evicted.
15. On average, `advance` takes logarithmic time, and that again for each entry that it hands back,
    however many owners or overdue entries there are. So do `touch`, `renew` and `next_deadline`. It's
    an average because a rare call packs an owner's entries together.
16. A hopeless insertion, as README.md defines it under "Speed", is refused in logarithmic time.
17. A program that follows README.md can be proved and released, and never accepts a session after its
    deadline.

## Other rules
- Pinning an overdue entry again, or setting its importance, returns true and leaves it overdue. It
  also stays overdue if its replacement is refused.
- Unpinning an entry that isn't pinned returns `:unpinned`, and changes nothing.
