// The map's memory has to follow what it holds now, and not what it once held.

import fairmap { FairMap }
import tasks

type Table = FairMap<Int, Int, Int>

// A full map takes about 150 KB. The test fails if it goes over the limit.
test "owners that take turns to use the idle space don't each keep its memory" {
  tasks.isolated(limits: tasks.Limits { memory: 1 << 20 }, () => {
    var table = Table.new(1000)
    for owner in 0..100 {
      table.set_owner(owner, share: 10)
      for key in 0..1000 { _ = table.insert(owner, key, key, 1) }
      expect table.used == 1000
      for key in 0..1000 { _ = table.remove(owner, key) }
    }
  })
}
