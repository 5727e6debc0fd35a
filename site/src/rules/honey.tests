test "a robber fills up from one hive, and takes what she stole home" {
  var ledger = Ledger.new([100; hive_count])
  expect ledger.gather(7, 3) == 3
  expect ledger.steal(7, 2) == 7
  expect ledger.stores == [100, 100, 93, 100, 100] and ledger.loads[7] == 10

  expect ledger.unload(7, 0) == 10
  expect ledger.stores == [110, 100, 93, 100, 100] and ledger.loads[7] == 0
}

test "two robbers can't both have a hive's last drops" {
  var ledger = Ledger.new([4; hive_count])
  expect ledger.steal(0, 1) == 4 and ledger.steal(1, 1) == 0
}

test "a hive can't eat more than it has" {
  var ledger = Ledger.new([4; hive_count])
  ledger.eat(3, 9)
  expect ledger.stores[3] == 0 and ledger.eaten == 4
}

test "a puddle is lapped up until it's dry" {
  var ledger = Ledger.new([0; hive_count])
  ledger.spill(1, 14)
  expect [0, 1, 2].map(bee => ledger.puddles[bee]) == [0, 14, 0]
  expect ledger.lap_up(0, 1) == 10 and ledger.lap_up(1, 1) == 4 and ledger.lap_up(2, 1) == 0
}

test "a traded comb takes a quarter of its hive's honey with it" {
  var ledger = Ledger.new([400; hive_count])
  ledger.eat(4, 320)
  ledger.trade_combs(0, 4)
  expect ledger.stores == [320, 400, 400, 400, 160]
}
