import shading { vec2 }
import ../life/keeper

test "the headlines tell the story of a year, in order" {
  var world = World.under_way(), told = List<Text>()
  for _ in 0..210 {
    world.run(1)
    gist = headline(world).words().list().last() else ""
    if not told.has(gist) { told.push(gist) }
  }

  expect told == ["family.", "empty.", "doors.", "who.", "rob.", "it.", "edge."]
}

test "all through a drought, even with a watered patch, the news never says that nectar is plentiful" {
  var world = World.under_way()
  keeper.obey(edit world, :begin(:drought))
  expect not headline(world).contains("plentiful")

  keeper.obey(edit world, :plant(vec2(850, 740), :poppy))
  while world.weather.season == :drought {
    expect not headline(world).contains("plentiful")
    world.step()
  }
}

test "the news doesn't say that nectar is running out as the rain brings it back" {
  var world = World.under_way()
  keeper.obey(edit world, :begin(:drought))
  world.run(5)
  expect headline(world).contains("running out")
  keeper.obey(edit world, :begin(:rain))
  world.step()
  expect not headline(world).contains("running out")
}

test "the news knows at once that the whole meadow has been mown" {
  var world = World.under_way()
  for patch in copy world.meadow.patches { keeper.obey(edit world, :mow(patch.at)) }
  expect headline(world).contains("running out")
}

test "the news says that sisters pay for it only while they do" {
  var world = World.under_way()
  world.run(126)
  expect world.ledger.stores == [1115, 1082, 1229, 0, 1438]
  world.run(39)
  expect headline(world)
    == "There's little robbing, but the guards are on edge, and sisters pay for it."
  world.run(30)
  expect headline(world) == "There's little robbing, but the guards are on edge."
}

test "a slider puts the guards on edge before any sister has paid for it" {
  var world = World.under_way()
  keeper.obey(edit world, :keep_alert(2, 300))
  expect headline(world) == "There's little robbing, but the guards are on edge."
}
