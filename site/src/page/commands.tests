import test_tabs { css, wait }
import ../life/hive { names }
import ../life/keeper
import ../life/world { World }
import ../looking { open_world }

with test_tabs

test "the keys bring a drought and open the books, which balance" {
  set_time_limit(10m)
  tab = open_world()
  tab.click("Look at Birch")
  tab.click("Feed")
  for key in ["d", "f", "p"] { tab.press(key) }
  wait(12s)
  tab.press("p")
  tab.press("b")
  wait(100ms)

  var world = World.under_way()
  keeper.obey(edit world, :feed(1))
  keeper.obey(edit world, :begin(:drought))
  world.run(48)
  for hive, tally in world.tallies {
    figures = [
      Int(world.ledger.stores[hive]),
      [0, 500, 0, 0, 0][hive],
      tally.drops_lost,
      tally.drops_looted,
      tally.robbers_admitted,
      tally.robbers_slipped_in,
      tally.sisters_refused,
    ]
    expect tab.texts(css("tbody tr:nth-of-type({hive + 1}) td"))
      == [Text(names[hive])] + figures.map(figure => "{figure}")
  }

  // Otherwise two columns could be mixed up unnoticed.
  expect world.tallies.any(tally => tally.drops_lost != tally.drops_looted)
  expect world.tallies.any(tally => tally.robbers_admitted != tally.sisters_refused)
  expect world.tallies[3].robbers_slipped_in > world.tallies[3].robbers_admitted
  expect tab.texts(css("thead th")) == [
    "Hive", "Honey", "Fed to it", "Stolen from it", "Stolen by it", "Robbers let in",
    "Robbers slipped in", "Sisters refused",
  ]

  stolen = world.tallies.sum(tally => tally.drops_lost).with_commas()
  expect tab.texts(css(".balance"))
    == ["The hives have lost {stolen} drops to robbers, and stolen {stolen} from each other."]
  tab.click("Done")
  expect tab.count(css("dialog")) == 0
}

test "a number chooses a tool, and the guide lists the keys" {
  set_time_limit(10m)
  tab = open_world()
  tab.press("3")
  expect tab.texts(css(".tool[aria-pressed=true]")) == ["Spill"]
  tab.click("Field guide")
  expect tab.has_text(css("dialog"), "Pause or play")
}
