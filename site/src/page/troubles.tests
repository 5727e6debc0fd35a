import ../life/bee { Role }
import ../life/keeper { obey }
import ../life/staging { cedar, damson, land, still_world }

test "the news says that Cedar is starving from its first empty meal, until the moment that it's fed" {
  var world = still_world()
  world.run(10)
  expect name_troubles(world) == ""
  world.ledger.eat(cedar, 1500)
  for _ in 0..20 {
    world.run(1)
    expect name_troubles(world) == "Cedar is starving."
  }

  obey(edit world, :feed(cedar))
  for _ in 0..60 {
    expect name_troubles(world) == ""
    world.run(1)
  }
}

test "the news names a hive from when a robber slips in until she has gone, but not for a stray" {
  (role, news) =
    each((Role.robber, "Damson is being robbed through an unguarded gap."), (Role.lost, ""))
  var world = still_world()
  land(edit world, 3, role: role)
  while world.bees[2].activity == :queuing(damson) {
    expect name_troubles(world) == ""
    world.step()
  }

  while world.bees[2].activity is :walking_in(_) | :indoors(_) {
    expect name_troubles(world) == news
    world.step()
  }

  world.run(5)
  expect name_troubles(world) == ""
}

test "every hive in trouble is named" {
  var world = still_world()
  for hive in [0, 2, 4] { world.ledger.eat(hive, 1500) }
  land(edit world, 3)
  world.run(1)
  expect name_troubles(world)
    == "Alder, Cedar and Elder are starving. Damson is being robbed through an unguarded gap."
}
