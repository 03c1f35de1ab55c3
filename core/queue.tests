import random
import ./account { Candidate, Rank }

// Checks that each node is balanced and knows its real height, and returns the tree's height.
fn checked_height(tree: Tree<Int, Rank>) -> Int {
  node = tree else return 0
  (left, right) = (checked_height(node.left), checked_height(node.right))
  expect (left - right).abs() <= 1 and node.height == 1 + max(left, right)
  node.height
}

test "a queue finds what a search of a sorted list finds, and stays balanced" (seed: u32) {
  var rng = random.new(seed), queue = Queue<Int, Rank>.new(), model = List<Candidate<Int>>()
  for arrival in 0..150 {
    if model.size > 0 and rng.below(5) < 2 {
      queue.remove(model.remove(rng.below(model.size)).rank)
    } else {
      rank = Rank { importance: rng.below(9) - 4, arrival }
      candidate = Candidate<Int> { key: arrival, rank, weight: 1 + rng.below(20) }
      queue.add(candidate)
      model.push(candidate)
      model.sort_by(each => (each.rank.importance, each.rank.arrival))
    }

    _ = checked_height(queue.root)
    expect queue.first() == model.first()
    limit = rng.below(22)
    expect queue.find(none, limit) == model.first_where(each => each.weight <= limit)
    expect queue.has_any_within(limit) == model.any(each => each.weight <= limit)
    if model.size > 0 {
      at = rng.below(model.size)
      expect queue.find(model[at].rank, limit)
        == model[at + 1..].first_where(each => each.weight <= limit)
    }
  }
}

test "removing a rank that isn't there changes nothing" {
  var queue = Queue<Int, Rank>.new()
  queue.add(Candidate<Int> { key: 7, rank: Rank { importance: 0, arrival: 1 }, weight: 1 })
  queue.remove(Rank { importance: 0, arrival: each(0, 2) })
  expect queue.find(none, 1)?.key == 7
}
