// The first example that README.md shows. The tests fail if the two differ.

import fairmap { FairMap }

fn main() {
  // The types are those of an owner, a key and a value.
  var cache = FairMap<Text, Text, Text>.new(budget: 100)
  cache.set_owner("shop", share: 60, guarantee: 20)
  cache.set_owner("crawler", share: 40)

  for (owner, key, weight) in [("crawler", "a", 45), ("crawler", "b", 45), ("shop", "c", 50)] {
    match cache.insert(owner, key, "contents of {key}", weight) {
      :stored(evicted, _) => for gone in evicted {
        Console.print("{gone.owner} lost {gone.key}: {gone.entry.value}")
      }
      :refused(reason, _) => Console.print("{key} wasn't stored: {reason}")
    }
  }
}
