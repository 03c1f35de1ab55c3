// Measures the memory that's kept when a few scattered entries outlast the rest. This needs a built
// program, since a test only counts the blocks in use, and not the free space that's stuck between.

import fairmap { FairMap }
import runtime
import tasks

type Table = FairMap<Int, Int, Int>

fn memory_left() -> Int {
  runtime.read(:memory_left) else panic("main has set a limit")
}

fn check(name: Str, bytes: Int, limit: Int) {
  Console.print("{name}: {bytes.with_commas()} of {limit.with_commas()} bytes")
  if bytes > limit { panic("the map kept too much memory") }
}

fn every_hundredth_of_a_million() {
  at_start = memory_left()
  var table = Table.new(1_000_000)
  table.set_owner(0, share: 1_000_000)
  for key in 0..1_000_000 {
    _ = table.insert(0, key, key, 1, lifetime: if key % 100 == 0 { none } else { 10 })
  }

  if table.advance(10).size != 990_000 { panic("the wrong entries expired") }
  check("every hundredth of a million", at_start - memory_left(), limit: 10_000_000)
  if table.keys(0)?.size != 10_000 { panic("the wrong entries are left") }
}

fn main() {
  limits = tasks.Limits { memory: 1 << 30 }
  tasks.isolated(limits: limits, () => every_hundredth_of_a_million())
}
