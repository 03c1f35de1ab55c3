// What follows from the rules alone, however a plan is found.

part of rules

// The rules leave no choice, so two plans that follow them agree for as long as both go on.
proof fn rules_leave_no_choice<Owner: Key + Copy + Owned, K: Key + Copy + Owned, V: Owned>(
  insertion: Insertion<Owner, K, V>,
  short: [Victim<Owner, K>],
  long: [Victim<Owner, K>],
) {
  require insertion.follows_rules(short), insertion.follows_rules(long), short.size <= long.size
  decreases long.size
  claim short == long[..short.size]
  claim if short.size < long.size {
    weight_of(short) < insertion.shortfall and insertion.is_next(short, long[short.size])
  }

  if short.size < long.size {
    rules_leave_no_choice(insertion, short, long[..long.size - 1])
  } else if short.size > 0 {
    at = short.size - 1
    rules_leave_no_choice(insertion, short[..at], long[..at])
    prove short[..at] == long[..at]
    unfold insertion.is_next(short[..at], short[at])
    unfold insertion.is_next(short[..at], long[at])
    prove short[at] == long[at]
  }
}

pub proof fn stuck_never_fits<Owner: Key + Copy + Owned, K: Key + Copy + Owned, V: Owned>(
  insertion: Insertion<Owner, K, V>,
  taken: [Victim<Owner, K>],
  reason: Refusal,
) {
  require insertion.is_stuck(taken, reason)
  claim not insertion.can_fit()

  prove every other: List<Victim<Owner, K>> { not insertion.makes_room(other) } by {
    if taken.size <= other.size {
      rules_leave_no_choice(insertion, taken, other)
    } else {
      rules_leave_no_choice(insertion, other, taken)
    }
  }
}
