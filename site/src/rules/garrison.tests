fn eat(edit garrison: Garrison, meals: Int, leaving: Size = 0) {
  for _ in 0..meals { garrison.count_meal(leaving) }
}

test "one meal of the other kind starts a count afresh" {
  var garrison = Garrison(4)
  eat(edit garrison, 4)
  eat(edit garrison, 1, leaving: 1)
  eat(edit garrison, 4)
  expect garrison.guards == 4
  eat(edit garrison, 1)
  expect garrison.guards == 3

  eat(edit garrison, 19, leaving: 1)
  eat(edit garrison, 1)
  eat(edit garrison, 19, leaving: 1)
  expect garrison.guards == 3
  eat(edit garrison, 1, leaving: 1)
  expect garrison.guards == 4
}

test "a hive never has more guards than it began with" {
  var garrison = Garrison(2)
  eat(edit garrison, 30)
  expect garrison.guards == 1
  eat(edit garrison, 100, leaving: 900)
  expect garrison.guards == 2
}
