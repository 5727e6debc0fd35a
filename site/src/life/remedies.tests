// What the beekeeper's remedies do for the world that a visitor finds, and what they cost.
import ../rules/guard { full_alert }
import ./gaps { cedar, damson }
import ./keeper { Order, obey }
import ./world { World }

const to_the_end_of_the_rain = 126

fn played(seconds: Int, first: Order? = none) -> World {
  var world = World.under_way()
  if first is some(order) { obey(edit world, order) }
  world.run(seconds)
  world
}

fn damsons_loss(world: World) -> Int { world.tallies[damson].drops_lost }

test "left alone, Damson is robbed nearly bare, and full alert doesn't save it" {
  world = played(to_the_end_of_the_rain, first: :keep_alert(damson, each(0, full_alert)))
  for hive in [0, 1, 2, 4] {
    expect damsons_loss(world) >= 2 * world.tallies[hive].drops_lost
  }

  expect world.ledger.stores[damson] < 200
}

test "an entrance of two gaps saves Damson" {
  narrowed = played(to_the_end_of_the_rain, first: :set_entrance(damson, 2))
  expect 2 * damsons_loss(narrowed) < damsons_loss(played(to_the_end_of_the_rain))
  expect narrowed.ledger.stores[damson] > 400
}

test "an entrance of one gap leaves Cedar with a crowd at its door, and less honey" {
  (narrowed, left_alone) = (played(35, first: :set_entrance(cedar, 1)), played(35))
  expect narrowed.doors[cedar].waiting() > 30 and left_alone.doors[cedar].waiting() < 15
  expect narrowed.ledger.stores[cedar] <= left_alone.ledger.stores[cedar] - 400
}
