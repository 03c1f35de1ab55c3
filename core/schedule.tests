fn at(deadline: Int, turn: Int) -> Due { Due { deadline, turn } }

test "the earliest deadline is first, and of those the lowest turn" {
  var schedule = Schedule<Text>.new()
  in_order = [("a", at(3, 2)), ("b", at(7, 0)), ("c", at(7, 1)), ("d", at(Int.max_value(), 0))]
  for (key, due) in reverse in_order { schedule.update(key, none, due) }
  for (key, due) in in_order {
    expect schedule.first_key() == key and schedule.first_due() == due
    schedule.update(key, due, none)
  }

  expect schedule.first_key() is none and schedule.first_due() is none
}

test "a key that moves leaves nothing behind" {
  var schedule = Schedule<Text>.new()
  schedule.update("a", none, at(1, 0))
  schedule.update("b", none, at(2, 1))
  schedule.update("a", at(1, 0), at(3, 0))
  expect schedule.first_key() == "b"
  schedule.update("b", at(2, 1), none)
  expect schedule.first_due() == at(3, 0)
}
