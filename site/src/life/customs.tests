import ../rules/colony { first_bee }
import ../rules/guard { full_alert }
import ./bee { Activity }
import ./keeper
import ./staging { birch, cedar }

const first_store = 1500

// Cedar's guards inspect a bee whose scent is their family's with `daisy_percent` of it replaced.
// The family is 9% daisy already, so she's about nine tenths of that strange.
fn inspect_caller(edit world: World, home: HiveId, role: Role, daisy_percent: Int) -> Activity {
  id = first_bee(home)
  world.bees[id].role = role
  world.bees[id].scent = world.hives[cedar].family.mix(Scent.pure(:daisy), daisy_percent * percent)
  inspect(edit world, id, cedar, 0)
  world.bees[id].activity
}

test "sisters, strays and robbers face the same line, however little honey the hive has" {
  (home, role, store) = (each(birch, cedar), each(Role.all), each(0, 1, first_store))
  var world = World(1)
  world.ledger.eat(cedar, first_store - store)
  expect inspect_caller(edit world, home, role, 41) == :walking_in(cedar)
  expect inspect_caller(edit world, home, role, 42) == :thrown_out(cedar)

  world.hives[cedar].keep_alert(full_alert)
  expect inspect_caller(edit world, home, role, 13) == :walking_in(cedar)
  expect inspect_caller(edit world, home, role, 14) == :thrown_out(cedar)

  _ = world.ledger.gather(first_bee(home), 5)
  expect inspect_caller(edit world, home, role, 35) == :walking_in(cedar)
  expect inspect_caller(edit world, home, role, 36) == :thrown_out(cedar)

  _ = world.ledger.gather(first_bee(home), 5)
  expect inspect_caller(edit world, home, role, 52) == :walking_in(cedar)
  expect inspect_caller(edit world, home, role, 53) == :thrown_out(cedar)
}

test "only a refused sister and an admitted robber are mistakes, and they count against the door" {
  var world = World(1)
  for (home, role) in [(birch, Role.robber), (birch, :lost), (cedar, :forager), (cedar, :robber)] {
    for daisy_percent in [0, 100] { _ = inspect_caller(edit world, home, role, daisy_percent) }
  }

  expect world.checks.map(check => check.caller)
    == [:robber, :robber, :neighbor, :neighbor, :sister, :sister, :sister, :sister]
  expect world.tallies.map(tally => tally.sisters_refused) == [0, 0, 2, 0, 0]
  expect world.tallies.map(tally => tally.robbers_admitted) == [0, 0, 1, 0, 0]
}

// A robber from Birch lands at Cedar's door `delay` ticks into a second, with so many of its own
// bees ahead of her and four behind. The viewer then sets Cedar's slider.
fn robber_gets_in(delay: Int, ahead: Int, least: guard.Alertness) -> Bool {
  robber = first_bee(birch)
  var world = World(1)
  for _ in 0..delay { world.step() }
  world.bees[robber].role = :robber
  for place in 0..=ahead + 4 {
    join_queue(edit world, if place == ahead { robber } else { first_bee(cedar) + place }, cedar)
  }

  keeper.obey(edit world, :keep_alert(cedar, least))
  while world.bees[robber].activity == :queuing(cedar) { world.step() }
  world.bees[robber].activity != :thrown_out(cedar)
}

test "moving the slider up a notch doesn't let in a waiting robber who would have been refused" {
  (delay, ahead) = (20, each(12, 16, 20))
  expect robber_gets_in(delay, ahead, 50) or not robber_gets_in(delay, ahead, 100)
}

type Delay = Int where 0 <= it < 60
type Place = Int where 0 <= it <= 28

// This covers all that can happen to her between landing and the guard's answer.
test "wherever a robber stands in the queue, each notch of the slider can only count against her" (
  delay: Delay,
  ahead: Place,
) {
  set_time_limit(5m)
  var notch = 0
  while notch < 20 and robber_gets_in(delay, ahead, notch * 50) { notch += 1 }
  for higher in notch + 1..=min(notch + 2, 20) {
    expect not robber_gets_in(delay, ahead, higher * 50)
  }
}
