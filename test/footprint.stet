// What tests/memory.tests and test/scattered.stet share.

import runtime

// The runtime can be about 128 KB behind in counting what's been freed.
pub const slack = 160_000

// The ways that an entry can leave the map, each of which has to free its memory.
pub type Exit = removed | expired | unpinned_when_overdue | evicted

// Call it inside `tasks.isolated`, with a limit on memory.
pub fn memory_left() -> Int {
  runtime.read(:memory_left) else panic("the caller has set a limit")
}
