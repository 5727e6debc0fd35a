import shading { vec2 }
import test_tabs { css, wait }
import ../life/keeper
import ../life/world { World }
import ../looking { open_world, play, tap }

with test_tabs

test "the news follows a drought at once, even while the world is paused" {
  set_time_limit(10m)
  tab = open_world()
  expect tab.has_text(css(".title p"), "In bloom Nectar is plentiful")
  tab.click("Bring a drought")
  wait(100ms)
  expect tab.has_text(css(".title p"), "Drought The nectar is running out.")
  tab.click("Plant")
  tap(tab, vec2(850, 740))
  expect tab.has_text(css(".title p"), "Drought The meadow is drying up.")
}

test "once the rain has cut every patch, the news says that the flowers are coming back" {
  set_time_limit(10m)
  tab = open_world()
  tab.press("r")
  wait(100ms)
  expect tab.texts(css(".title strong")) == ["Rain"]
  for _ in 0..4 { tab.press("r") }
  wait(100ms)
  expect tab.texts(css(".headline")) == ["The flowers are coming back, and their nectar with them."]
}

test "the news tells of a spill at once, even while the world is paused" {
  set_time_limit(10m)
  tab = open_world()
  tab.click("Spill")
  tap(tab, vec2(1000, 560))
  expect tab.texts(css(".headline"))
    == ["Every bee at the spill comes away smelling of the same honey."]
}

test "the page tells of a drought and its robbers, and shows each hive's honey" {
  set_time_limit(10m)
  tab = open_world()
  var world = World.under_way()
  expect tab.texts(css(".title strong")) == ["In bloom"]
    and not tab.has_text(css(".title"), "Damson")

  tab.click("Bring a drought")
  keeper.obey(edit world, :begin(:drought))
  tab.click("Fast forward")
  play(tab, 10)
  world.run(40)
  robbers = world.bees.count(bee => bee.role == :robber)
  expect tab.texts(css(".title strong")) == ["Drought"]
  expect tab.has_text(css(".headline"), "A wave of robbing: {robbers} bees are raiding")
  expect tab.texts(css(".troubles")) == ["Damson is being robbed through an unguarded gap."]
  expect tab.texts(css(".key.robbers")) == ["Robbers: {robbers}"]
  points = tab.attribute(css("polygon.robbers"), "points")
  expect points == area(world.history.map(sample => sample.robbers), 270)
  expect world.history[40].nectar > 100 and world.history[84].nectar == 0
  expect tab.texts(css(".nameplate b")) == ["Alder", "Birch", "Cedar", "Damson", "Elder"]
  expect tab.texts(css(".nameplate span"))
    == world.ledger.stores.map(n => "{n.with_commas()} drops")
}
