// What the beekeeper's remedies do, and what they cost.
import ../rules/guard { full_alert }
import ./keeper { Order, Slot, obey }
import ./refusal { Refusal }
import ./staging { cedar, damson, still_world }
import ./world { World }

const to_the_end_of_the_rain = 126

fn played(seconds: Int, first: Order? = none) -> World {
  var world = World.under_way()
  if first is some(order) { obey(edit world, order) }
  world.run(seconds)
  world
}

fn damsons_loss(world: World) -> Int { world.tallies[damson].drops_lost }

test "left alone, Damson is robbed nearly bare, and full alert doesn't save it" {
  world = played(to_the_end_of_the_rain, first: :keep_alert(damson, each(0, full_alert)))
  for hive in [0, 1, 2, 4] {
    expect damsons_loss(world) >= 2 * world.tallies[hive].drops_lost
  }

  expect world.ledger.stores[damson] < 200
}

test "left alone, the guards seldom refuse a sister with cargo, though the wave of robbing comes" {
  var world = World.under_way(), refused = 0, most_robbers = 0
  for _ in 0..to_the_end_of_the_rain * 60 {
    world.step()
    refused += world.checks.count(
      check => check.tick == world.tick and check.refuses_a_sister() and check.cargo > 0
    )
    most_robbers = max(most_robbers, world.robbers())
  }

  expect refused < 20 and most_robbers > 80
}

test "an entrance of two gaps saves Damson" {
  narrowed = played(to_the_end_of_the_rain, first: :set_entrance(damson, 2))
  expect 2 * damsons_loss(narrowed) < damsons_loss(played(to_the_end_of_the_rain))
  expect narrowed.ledger.stores[damson] > 400
}

test "an entrance of one gap leaves Cedar with a crowd at its door, and less honey" {
  (narrowed, left_alone) = (played(35, first: :set_entrance(cedar, 1)), played(35))
  expect narrowed.doors[cedar].waiting() > 30 and left_alone.doors[cedar].waiting() < 15
  expect narrowed.ledger.stores[cedar] <= left_alone.ledger.stores[cedar] - 400
}

test "feeding Damson with its entrance wide open only gives the robbers more" {
  var fed = World.under_way()
  while fed.weather.season != :drought { fed.step() }
  obey(edit fed, :feed(damson))
  left_alone = played(to_the_end_of_the_rain)
  while fed.tick < left_alone.tick { fed.step() }
  expect damsons_loss(fed) > damsons_loss(left_alone)
}

test "a feeder gives ten drops before each meal, and can't be filled until it's empty" {
  var world = still_world()
  world.ledger.eat(damson, 750)
  obey(edit world, :feed(damson))
  expect world.ledger.feeders == [0, 0, 0, 500, 0] and world.ledger.stores[damson] == 0
  expect world.ledger.fed == [0, 0, 0, 500, 0]

  world.run(10)
  expect world.ledger.feeders[damson] == 400 and world.ledger.stores[damson] == 70
  before = copy world.ledger
  expect obey(edit world, :feed(damson)) fails Refusal.feeder_in_use
  expect world.ledger == before

  world.run(39)
  expect obey(edit world, :feed(damson)) fails Refusal.feeder_in_use
  world.run(1)
  expect world.ledger.feeders[damson] == 0
  obey(edit world, :feed(damson))
  expect world.ledger.feeders[damson] == 500 and world.ledger.fed[damson] == 1000
}

test "a swap leaves feeders alone" {
  var world = still_world()
  obey(edit world, :feed(damson))
  obey(edit world, :swap(Slot { hive: damson, comb: 0 }, Slot { hive: cedar, comb: 0 }))
  expect world.ledger.feeders == [0, 0, 0, 500, 0]
}

// Cedar's guards after each of so many meals.
fn guards_over(edit world: World, meals: Int) -> List<Int> {
  var counts = List<Int>()
  for _ in 0..meals {
    world.run(1)
    counts.push(world.garrisons[cedar].guards)
  }

  counts
}

test "an empty hive loses a guard at every fifth meal but keeps its last, and one feed brings them back" {
  var world = still_world()
  world.ledger.eat(cedar, 1500)
  expect guards_over(edit world, 20) == [4, 4, 4, 4, 3, 3, 3, 3, 3, 2, 2, 2, 2, 2, 1, 1, 1, 1, 1, 1]

  obey(edit world, :feed(cedar))
  counts = guards_over(edit world, 60)
  expect [19, 20, 39, 40, 59, 60].map(meal => counts[meal - 1]) == [1, 2, 2, 3, 3, 4]
  expect world.ledger.stores[cedar] == 60
}
