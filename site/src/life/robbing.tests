// A bee from Birch.
const robber = colony.first_bee(1) + 7

// Birch's robber raids Damson, which has `store` drops left.
fn after_raid(store: Size) -> World {
  var world = World(1)
  world.ledger.eat(3, world.ledger.stores[3] - store)
  plunder(edit world, robber, 3)
  world
}

test "a raid takes a full load or the last drops, and the books name the victim and the thief" {
  (store, haul) = each((750, 10), (10, 10), (9, 9), (1, 1), (0, 0))
  world = after_raid(store)
  expect world.ledger.stores == [1500, 1500, 1500, store - haul, 1500]
  expect world.ledger.loads[robber] == haul and world.ledger.loads.sum() == haul
  expect world.tallies.map(tally => tally.drops_lost) == [0, 0, 0, haul, 0]
  expect world.tallies.map(tally => tally.drops_looted) == [0, haul, 0, 0, 0]
}

test "the loss of a single drop alarms the victim alone, and an empty hive has nothing to miss" {
  expect after_raid(1).hives.map(hive => Int(hive.alertness)) == [0, 0, 0, 84, 0]
  expect after_raid(0).hives.all(hive => hive.alertness == 0)
}

test "a robber's loot smells of the victim, and only a raid that pays is remembered" {
  world = after_raid(1)
  expect world.bees[robber].cargo_scent == world.hives[3].smell()
  expect world.bees[robber].lead is some(:hive(3))
  expect after_raid(0).bees[robber].lead is none
}
