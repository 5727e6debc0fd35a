import ../rules/scent
import ./records { Caller }
import ./staging { alder, birch, cedar, elder }
import ./watching { Seen, watch }

fn count_checks(world: World, caller: Caller, is_admitted: Bool) -> Int {
  world.checks.count(check => check.caller == caller and check.is_admitted == is_admitted)
}

test "a new world has 450 bees, and Damson has half of another hive's bees and honey" {
  world = World(1)
  expect world.bees.size == 450
  expect List.filled_by(hive_count, hive => world.bees.count(bee => bee.home == hive))
    == [100, 100, 100, 50, 100]
  expect world.ledger.stores == [1500, 1500, 1500, 750, 1500]
}

test "in the bloom, sisters get in, some lost neighbors don't, and every hive's store grows" {
  var world = World(1)
  world.run(70)
  expect count_checks(world, :sister, true) > 50 * count_checks(world, :sister, false)
  expect count_checks(world, :neighbor, false) > 5
  for hive, store in world.ledger.stores { expect store > colonies[hive].first_store }
}

test "no bee gets stuck: each one is indoors again within 80 seconds" {
  var world = World(2), has_been_out = Set<Int>(), has_come_back = Set<Int>()
  for _ in 0..80 {
    world.run(1)
    for id, bee in world.bees {
      if bee.activity is not :indoors(_) {
        has_been_out.add(id)
      } else if has_been_out.has(id) {
        has_come_back.add(id)
      }
    }
  }

  expect has_come_back.size == bee_count
}

fn refused_sisters(world: World) -> Int { world.tallies.sum(tally => tally.sisters_refused) }

test "a drought brings a wave of robbing, which costs sisters too, and the flowers end it" {
  var world = World(each(1, 2, 3))
  world.run(80)
  expect world.robbers() < 5 and refused_sisters(world) < 15
  expect world.doors.all(door => door.waiting() < 15)

  world.run(60)
  expect world.robbers() > 80 and world.tallies.sum(tally => tally.drops_lost) > 400
  expect world.doors.any(door => door.waiting() > 30)
  expect world.hives.any(hive => hive.alertness > 400)

  world.run(105)
  expect world.robbers() < 15 and refused_sisters(world) > 150
}

fn world_in_a_wave() -> World {
  var world = World(4)
  world.weather.begin(:drought)
  world.run(50)
  world
}

test "the rules hold at every tick of a wave of robbing, with every gap guarded but Damson's" {
  var world = world_in_a_wave(), seen = Seen {}
  for _ in 0..20 {
    watch(edit world, 1, edit seen)
    expect [alder, birch, cedar, elder].all(hive => world.garrisons[hive].guards == 4)
  }

  expect seen.drops_stolen > 200 and seen.decisions > 400
}

test "the chart's seconds add up to what happened, and a door remembers twenty of them" {
  var world = world_in_a_wave()
  expect world.history.size == 50
  expect world.history.sum(sample => sample.nectar)
    == world.ledger.supplied - World(4).ledger.supplied
  expect world.history.sum(sample => sample.sisters_refused) == refused_sisters(world) > 0
  expect world.checks.map(check => check.tick / ticks_a_second).min() == 30

  world.run(200)
  expect world.history.size == 240 and world.history.last()?.robbers == world.robbers()
}

test "left alone for six years, no hive but Damson starves, and the families stay distinct" {
  set_time_limit(5m)
  var world = World(1)
  for _ in 0..103 {
    world.run(10)
    expect [alder, birch, cedar, elder].all(hive => world.ledger.stores[hive] > 100)
    expect world.doors.all(door => door.waiting() < 100)
  }

  for id in 1..hive_count {
    expect scent.strangeness(world.hives[id - 1].family, world.hives[id].family)
      > 20 * scent.percent
  }
}
