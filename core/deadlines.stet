// An entry's lifetime and idle limit, and the deadline that they give it.

pub type Time = Int where it >= 0

// Every entry has one of these, and optionals would double its size. So a limit that isn't given is
// kept as one that's too long ever to end.
pub type Limits { lifetime_end: u64, idle: Span }

const endless: u64 = 1 << 63

type Span = u64 where 1 <= it <= endless

// Says whether each limit that's given is at least 1.
pub fn are_positive(lifetime: Int?, idle: Int?) -> Bool {
  claim result == not has_bad_limit(lifetime, idle)

  (lifetime else 1) >= 1 and (idle else 1) >= 1
}

pub fn Limits.new(now: Time, lifetime: Int?, idle: Int?) -> Limits {
  proved require not has_bad_limit(lifetime, idle)
  claim result.end_of_life() == end_of(now, lifetime) and result.idle_limit() == idle

  Limits { lifetime_end: u64(now) + as_span(lifetime), idle: as_span(idle) }
}

fn as_span(limit: Int?) -> Span {
  proved require not is_below_one(limit)

  if limit is some(span) { u64(span) } else { endless }
}

// Returns when the first limit ends, if the idle limit counts from `last_use`. Returns none if
// that's beyond the largest Int.
pub fn Limits.deadline(self, last_use: Time) -> Int? {
  claim result == earlier(@end_of_life(), end_of(last_use, @idle_limit()))

  Int.of(min(@lifetime_end, u64(last_use) + @idle))
}

// Says whether a deadline has come.
pub fn has_passed(deadline: Int?, now: Int) -> Bool { deadline is some(end) and end <= now }

// The claims above are written in terms of these definitions.

pub spec fn has_bad_limit(lifetime: Int?, idle: Int?) -> Bool {
  is_below_one(lifetime) or is_below_one(idle)
}

spec fn is_below_one(limit: Int?) -> Bool { limit is some(span) and span < 1 }

// When a limit that counts from `start` ends. Here and below, none means never.
pub spec fn end_of(start: Int, limit: Int?) -> Int? {
  span = try limit
  if start + span > Int.max_value() { none } else { start + span }
}

pub spec fn earlier(a: Int?, b: Int?) -> Int? {
  first = a else return b
  min(first, b else first)
}

pub spec fn Limits.end_of_life(self) -> Int? { Int.of(@lifetime_end) }

pub spec fn Limits.idle_limit(self) -> Int? { Int.of(@idle) }
