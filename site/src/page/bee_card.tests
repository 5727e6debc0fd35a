import shading { vec2 }
import test_tabs { css }
import ../life/hive { names }
import ../life/world { World }
import ../looking { draw, hue_at, open_world, tap }
import ../rules/scent { strangeness }

with test_tabs

test "tapping a lost bee rings her, and compares her with the hive that she's making for" {
  set_time_limit(10m)
  world = World.under_way()
  id = world.bees.find_where(bee => bee.role == :lost and bee.activity is :flying_to(_))
    else panic("somebody is lost")
  (bee, cargo) = (world.bees[id], world.ledger.loads[id])
  :flying_to(host) = bee.activity else panic("she's flying")
  strange = (strangeness(bee.scent, world.hives[host].family) + percent / 2) / percent
  verdict = if strange <= 38 + cargo { "let in" } else { "turned away" }

  tab = open_world()
  tap(tab, bee.at)
  expect tab.is_visible("A bee from {names[bee.home]}")
  expect tab.texts(css(".doing")) == ["Lost, and making for {names[host]}, with {cargo} drops."]
  expect tab.texts(css(".prospect")) == [
    "She smells {strange}% strange there, and the guards allow {38 + cargo}%. She'd be {verdict}.",
  ]
  draw(tab)
  expect hue_at(tab, bee.at + vec2(24, 0)) == :white

  tap(tab, vec2(30, 940))
  expect tab.count(css(".closeup")) == 0
}
