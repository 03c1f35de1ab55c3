# Notes

## Open questions about the spec
- **Is it enough for rule 20 to hold on average?** For now it is. The call that takes an owner down to
  a quarter of its entries packs the rest together, even if it's an `advance` that hands back just one.
  For a quarter of a million, that takes up to 0.15 s. It would take 0.015 s without the copy in
  `Account.remove`, but then scattered entries would keep their memory, even if the rest went in order.

## Rules that must always hold
1. The entries never weigh more than the budget.
2. A pinned entry is never evicted.
3. Nobody else's insertion or change of weight pushes me below my guarantee.
4. An insertion or a change of weight that's refused changes nothing.
5. No entry vanishes: whatever an insertion or a change of weight takes out is handed back, once.
6. While I'm within my share, I lose nothing to an owner that ends up over its own.
7. Idle space is free to use, within rules 12 and 13. When room has to be made, it comes from the
   owner furthest over its share, least important entry first.
8. An insertion stops evicting once its entry fits. It's refused only if that order can't fit the entry,
   its owner, weight, lifetime or idle limit is invalid, or rule 12 or 13 forbids it. It gives the first
   reason that's true.
9. A preview says just what the insertion would do.
10. Every call ends, and no arguments make one panic.
11. The memory that the map uses is bounded by the entries and owners that it has now. With the free
    space that they trap, it's at most 1,000 bytes an entry and 2,000 an owner, for the most that it has
    held at once, on top of the most that its keys and values have taken, with their spare room.
12. No pin, insertion or change of weight raises an owner's pinned weight above its share.
13. An owner with a guarantee is refused any entry that's heavier than its share, and can't grow one
    to such a weight.
14. Unless its terms were changed while it held entries, what an owner can keep from eviction, by pins
    and guarantee together, is at most its share plus its guarantee.
15. A hopeless insertion, as README.md defines it under "Speed", is refused in logarithmic time.
16. After every call, no unpinned entry has a deadline at or before `now`, whatever its owner's guarantee.
17. Nothing expires before its deadline or while it's pinned, and time never goes back.
18. Every entry that expires is handed back, once, and expiry changes no other entry.
19. Only touching, renewing or replacing an entry moves its deadline, and a touch never extends its lifetime.
20. `advance` takes logarithmic time, and that again for each entry that it hands back, however many
    owners or overdue entries there are. `touch`, `renew` and `next_deadline` are logarithmic too.
21. Changing a weight changes nothing else about that entry, so it never makes a session last longer.
22. A heavier weight gets its room, or is refused, just as a replacement of that weight would, and at
    about the same cost. The entry itself is never evicted. A weight from 1 up to the entry's own is
    always set, and evicts nothing.
23. A change of weight is held to rules 12 to 14, even in idle space.
24. An entry that new terms left heavier than its share may keep its weight or get lighter. Replacing
    it at such a weight is still refused, by rule 13.
25. A program that uses the package as README.md shows can be proved and released.
26. A caller who follows README.md never accepts a session after its deadline.
27. An owner whose entries have all gone keeps none of their memory, however large the values were.

## Other rules
- A share is an amount of weight, and not a proportion. An owner whose share is the whole budget can
  evict all that isn't pinned or guaranteed.
- Importance only orders the entries that one owner already has. A new entry isn't refused for being
  less important than those that it evicts.
- A renewal isn't a touch, so it doesn't change an entry's turn among those with the same deadline.
- Pinning an overdue entry again, or setting its importance, returns true and leaves it overdue. It
  also stays overdue if its replacement is refused.
- Unpinning an entry that isn't pinned is an ordinary unpin.
