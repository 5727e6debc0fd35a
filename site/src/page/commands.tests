import shading { vec2 }
import test_tabs { css, wait }
import ../life/hive { names }
import ../life/keeper
import ../life/layout
import ../life/world { World }
import ../looking { open_world, play, tap }

with test_tabs

test "the keys bring a drought and open the books, which balance" {
  set_time_limit(10m)
  tab = open_world()
  tab.click("Look at Birch")
  tab.click("Feed")
  for key in ["d", "f", "p"] { tab.press(key) }
  wait(12s)
  tab.press("p")
  tab.press("b")
  wait(100ms)

  var world = World.under_way()
  keeper.obey(edit world, :feed(1))
  keeper.obey(edit world, :begin(:drought))
  world.run(48)
  for hive, tally in world.tallies {
    figures = [
      Int(world.ledger.stores[hive]),
      [0, 500, 0, 0, 0][hive],
      tally.drops_lost,
      tally.drops_looted,
      tally.robbers_admitted,
      tally.robbers_slipped_in,
      tally.sisters_refused,
    ]
    expect tab.texts(css("tbody tr:nth-of-type({hive + 1}) td"))
      == [Text(names[hive])] + figures.map(figure => "{figure}")
  }

  // Otherwise two columns could be mixed up unnoticed.
  expect world.tallies.any(tally => tally.drops_lost != tally.drops_looted)
  expect world.tallies.any(tally => tally.robbers_admitted != tally.sisters_refused)
  expect world.tallies[3].robbers_slipped_in > world.tallies[3].robbers_admitted
  expect tab.texts(css("thead th")) == [
    "Hive", "Honey", "Fed to it", "Stolen from it", "Stolen by it", "Robbers let in",
    "Robbers slipped in", "Sisters refused",
  ]

  stolen = world.tallies.sum(tally => tally.drops_lost).with_commas()
  expect tab.texts(css(".balance"))
    == ["The hives have lost {stolen} drops to robbers, and stolen {stolen} from each other."]
  tab.click("Done")
  expect tab.count(css("dialog")) == 0
}

test "after every tool and remedy has been used, the books read the same on each visit" {
  set_time_limit(10m)
  tab = open_world()
  for step in ["Look at Damson", "2 open gaps", "Feed", "Look at Cedar"] { tab.click(step) }
  tab.type("Least alertness", "500")
  tab.click("Spill")
  tap(tab, vec2(830, 740))
  for step in ["Plant", "Lavender"] { tab.click(step) }
  tap(tab, vec2(1000, 560))
  tab.click("Swap")
  for hive in 0..2 { tap(tab, layout.comb_center(hive, 0)) }
  tab.click("Mow")
  tap(tab, vec2(170, 660))

  // That makes 126 seconds, since fast forward is four times as fast.
  play(tab, 2)
  tab.click("Fast forward")
  play(tab, 31)
  tab.click("The books")

  // These are the honey, the drops stolen from and by each hive, its slips and its refused sisters.
  expect tab.texts(css("tbody td:nth-of-type(2)")) == ["1162", "1185", "1177", "903", "1180"]
  expect tab.texts(css("tbody td:nth-of-type(4)")) == ["480", "560", "390", "280", "180"]
  expect tab.texts(css("tbody td:nth-of-type(5)")) == ["600", "690", "250", "160", "190"]
  expect tab.texts(css("tbody td:nth-of-type(7)")) == ["0", "0", "0", "0", "0"]
  expect tab.texts(css("tbody td:nth-of-type(8)")) == ["17", "33", "51", "9", "13"]
}

test "a number chooses a tool, and the guide lists the keys" {
  set_time_limit(10m)
  tab = open_world()
  tab.press("3")
  expect tab.texts(css(".tool[aria-pressed=true]")) == ["Spill"]
  tab.click("Field guide")
  expect tab.has_text(css("dialog"), "Pause or play")
}
