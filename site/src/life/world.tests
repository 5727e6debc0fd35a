import ./records { Caller }

fn count_checks(world: World, caller: Caller, is_admitted: Bool) -> Int {
  world.checks.count(check => check.caller == caller and check.is_admitted == is_admitted)
}

test "in the bloom, sisters get in, some lost neighbors don't, and every hive's store grows" {
  var world = World(1)
  world.run(70)
  expect count_checks(world, :sister, true) > 50 * count_checks(world, :sister, false)
  expect count_checks(world, :neighbor, false) > 5
  expect world.ledger.stores.all(store => store > first_store)
}

test "no bee gets stuck: each one is indoors again within 80 seconds" {
  var world = World(2), has_been_out = Set<Int>(), has_come_back = Set<Int>()
  for _ in 0..80 {
    world.run(1)
    for id, bee in world.bees {
      if bee.activity is not :indoors(_) {
        has_been_out.add(id)
      } else if has_been_out.has(id) {
        has_come_back.add(id)
      }
    }
  }

  expect has_come_back.size == bee_count
}
