# Notes

## Open questions about the spec
- **Is a share an amount or a proportion?** Here it's an amount of weight, as a guarantee is, and
  "furthest over" is the weight held minus the share. Shares may add up to more than the budget, so
  an owner whose share is the whole budget can evict all that isn't pinned or guaranteed.
- **What if the inserter is furthest over, but has nothing left to evict?** It's refused. Moving on to
  the next owner would let one huge entry push everyone else down to their guarantees.
- **What if an owner's least important entry is so heavy that evicting it would break the guarantee?**
  It's passed over for the next one that may go. Otherwise one heavy entry would shield all the rest.
- **Should a new entry be refused if it's less important than those it would evict?** It isn't.
  Importance only orders the entries that one owner already has.
- **Does "can't be fitted" mean by any choice of evictions?** Here it means by evicting in the spec's
  order. Finding the entries that best fit above a guarantee is the subset-sum problem. So an owner that
  holds 1, 5 and 5 with a guarantee of 6 would give the 1 first, and a caller that needs 5 is refused.
- **Should an entry stay if a later eviction makes its loss needless?** It doesn't, since it would
  outlive a more important one. To free 41, forty entries of 1 go, and then one of 60.
- **Are keys shared between owners?** No. If they were, one owner could replace another's entry, and
  so push it below its guarantee.

## Rules that must always hold
1. The entries never weigh more than the budget.
2. A pinned entry is never evicted.
3. Nobody else's insertion pushes me below my guarantee.
4. An insertion that's refused changes nothing.
5. No entry vanishes: whatever an insertion takes out is handed back, once.
6. While I'm within my share, I lose nothing to an owner that ends up over its own.
7. Idle space is free to use, within rules 12 and 13. When room has to be made, it comes from the
   owner furthest over its share, least important entry first.
8. An insertion stops evicting once its entry fits. It's refused only if that order can't fit the entry,
   its owner or weight is invalid, or rule 12 or 13 forbids it. The reason that it gives is true.
9. A preview says just what the insertion would do.
10. Every call ends, and no arguments make one panic.
11. The map's memory is bounded by the entries and owners that it has now, whatever it once held.
12. No pin or insertion raises an owner's pinned weight above its share.
13. An owner with a guarantee is refused any entry that's heavier than its share.
14. Unless its terms were changed while it held entries, what an owner can keep from eviction, by pins
    and guarantee together, is at most its share plus its guarantee.
15. A hopeless insertion, as README.md defines it under "Speed", is refused in logarithmic time.
