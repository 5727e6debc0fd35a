import test_tabs { css, wait }
import ../life/keeper
import ../life/layout
import ../life/world { World }
import ../looking { open_world, play, tap }

with test_tabs

test "a hive's card counts its guards' mistakes, and its slider makes them stricter" {
  set_time_limit(10m)
  tab = open_world()
  tap(tab, layout.comb_center(3, 0))
  expect tab.is_visible("The door at Damson")
  tab.type("Least alertness", "900")
  wait(100ms)
  expect tab.is_visible("Keep the guards at least 90% alert")
  tab.click("Bring a drought")
  tab.click("Fast forward")
  play(tab, 10)

  var world = World.under_way()
  keeper.obey(edit world, :keep_alert(3, 900))
  keeper.obey(edit world, :begin(:drought))
  world.run(40)
  checks = world.checks.filter(check => check.hive == 3)
  (sisters, robbers) =
    (checks.count(c => c.caller == :sister), checks.count(c => c.caller == :robber))
  (refused, let_in) =
    (checks.count(c => c.refuses_a_sister()), checks.count(c => c.admits_a_robber()))
  expect refused > 0 and robbers > 0
  expect tab.texts(css(".mistakes dd"))
    == ["{refused} of {sisters}", "{let_in} of {robbers}", "{world.hives[3].alertness / 10}%"]
  expect tab.count(css(".arrivals circle")) == checks.size
  expect tab.count(css(".arrivals .is-refused")) == checks.count(check => not check.is_admitted)

  tab.click("Look at Alder")
  expect tab.is_visible("The door at Alder")
  expect tab.is_visible("Keep the guards at least 0% alert")
  tab.click("Close")
  expect tab.count(css(".closeup")) == 0
}
