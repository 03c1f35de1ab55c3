fn at(excess: Int, joined: Int) -> Standing { Standing.new(excess, joined) }

test "rivals come out furthest over first, and a plan leaves the standings alone" {
  var standings = Standings<Text>.new()
  for joined, (owner, excess) in [("ann", 0), ("bob", 5), ("cy", 9), ("di", 5)] {
    standings.update(owner, none, at(excess, joined))
  }

  var rivals = standings.rivals_of("cy")
  expect rivals.pop()?.owner == "bob"
  rivals.push(Rival { standing: at(1, 1), owner: "bob" })
  expect [rivals.pop()?.owner, rivals.pop()?.owner, rivals.pop()?.owner, rivals.pop()?.owner]
    == ["di", "bob", "ann", none]
  expect standings.owners.values() == ["cy", "bob", "di", "ann"]
}

test "an owner moves when its standing changes, and leaves when it has none" {
  var standings = Standings<Text>.new()
  standings.update("ann", none, at(-1, 0))
  standings.update("bob", none, at(-2, 1))
  standings.update("ann", at(-1, 0), at(-3, 0))
  expect standings.owners.values() == ["bob", "ann"]
  standings.update("bob", at(-2, 1), none)
  expect standings.owners.values() == ["ann"]
}
