import shading { vec2 }
import test_tabs { css, role, wait }
import ../life/hive { names }
import ../life/world { World }
import ../looking { draw, hue_at, open_world, play, play_until, tap }
import ../rules/guard { full_alert, tolerance }
import ../rules/honey { max_load }
import ../rules/scent { strangeness }

with test_tabs

test "tapping a lost bee rings her, and compares her with the hive that she's making for" {
  set_time_limit(10m)
  world = World.under_way()
  id = world.bees.find_where(bee => bee.role == :lost and bee.activity is :flying_to(_))
    else panic("somebody is lost")
  (bee, cargo) = (world.bees[id], world.ledger.loads[id])
  :flying_to(host) = bee.activity else panic("she's flying")
  exactly = strangeness(bee.scent, world.hives[host].family)
  rounded = (exactly + percent / 2) / percent
  (strange, verdict) = if exactly <= (38 + cargo) * percent {
    (rounded, "let in")
  } else {
    (max(rounded, 39 + cargo), "turned away")
  }

  tab = open_world()
  tap(tab, bee.at)
  expect tab.is_visible("A bee from {names[bee.home]}")
  expect tab.texts(css(".doing")) == ["Lost, and making for {names[host]}, with {cargo} drops."]
  expect tab.texts(css(".prospect")) == [
    "She smells {strange}% strange there, and the guards allow {38 + cargo}%. She'd be {verdict}.",
  ]
  draw(tab)
  expect hue_at(tab, bee.at + vec2(24, 0)) == :white

  tap(tab, vec2(30, 940))
  expect tab.count(css(".closeup")) == 0
}

test "a bee in the meadow is compared with her own hive, and Escape closes her card" {
  set_time_limit(10m)
  tab = open_world()
  tap(tab, vec2(1530, 665))
  expect tab.is_visible("A bee from Elder") and tab.is_visible("Elder's family smell")
  expect tab.texts(css(".doing")) == ["Out foraging, with 6 drops."]
  expect tab.texts(css(".prospect"))
    == ["She smells 8% strange there, and the guards allow 44%. She'd be let in."]

  tap(tab, vec2(640, 815))
  expect tab.is_visible("A bee from Cedar") and tab.is_visible("Cedar's family smell")
  expect tab.texts(css(".doing")) == ["Feeling for something sweet, with 3 drops."]
  expect tab.texts(css(".prospect"))
    == ["She smells 19% strange there, and the guards allow 41%. She'd be let in."]

  tab.press("escape")
  wait(100ms)
  expect tab.count(css(".closeup")) == 0
}

test "the verdict on a bee who's being thrown out is for her next try" {
  set_time_limit(10m)
  tab = open_world()
  tap(tab, vec2(249, 614))
  play(tab, 3)
  expect tab.has_text(css(".doing"), "Turned away by her own sisters")
  expect tab.texts(css(".prospect")) == [
    "The scuffle has changed her scent. She smells 37% strange there, and the guards allow 39%. "
      + "She'd be let in on her next try.",
  ]

  play(tab, 1)
  expect tab.has_text(css(".doing"), "Flying home")
  expect tab.texts(css(".prospect"))
    == ["She smells 37% strange there, and the guards allow 39%. She'd be let in."]
}

// A bee who's flying to a calm, strong hive, and is less than half a percent too strange for it.
fn near_miss(world: World) -> Int? {
  for id, bee in world.bees {
    :flying_to(host) = bee.activity else continue
    excess = Int(strangeness(bee.scent, world.hives[host].family))
      - (38 + world.ledger.loads[id]) * percent
    if host != 3 and world.hives[host].alertness == 0 and 0 < excess < percent / 2 { return id }
  }

  none
}

test "a bee who's only just too strange is shown as stranger than the guards allow" {
  set_time_limit(10m)
  var world = World.under_way()
  tab = open_world()
  play_until(tab, edit world, now => near_miss(now) is not none)
  id = near_miss(world) else panic("it played until there was one")
  allowed = 38 + world.ledger.loads[id]
  tap(tab, world.bees[id].at)
  expect tab.texts(css(".prospect")) == [
    "She smells {allowed + 1}% strange there, and the guards allow {allowed}%. She'd be turned away.",
  ]
}

test "the portrait of a laden bee gives the alarmed guards' figure, with no rounding" {
  set_time_limit(10m)
  world = World.under_way()
  id = List
      .filled_by(world.bees.size, id => id)
      .first_where(
        id => world.bees[id].home == 2
          and world.bees[id].activity == :flying_to(2)
          and world.ledger.loads[id] == 7
      )
    else panic("a sister is bringing Cedar seven drops")

  tab = open_world()
  for (least, figure) in [("500", "42.5"), ("750", "41.25"), ("1000", "40")] {
    tab.click("Look at Cedar")
    tab.type("Least alertness", least)
    tap(tab, world.bees[id].at)
    expect tab.texts(css(".doing")) == ["Flying home, with 7 drops."]
    expect tab.has_text(css(".prospect"), "the guards allow {figure}%.")
  }
}

test "every line that the guards can draw is printed exactly, in three decimals at most" {
  for cargo in 0..=max_load {
    for alertness in 0..=full_alert {
      line = tolerance(cargo, alertness)
      printed = in_exact_percent(line)
      (units, decimals) = printed.cut('.')
      expect "{units}{(decimals else "").pad_end(3, fill: '0')}0" == "{line}"
    }
  }
}

fn stranger_to_damson(world: World) -> Int? {
  world.bees.find_where(
    bee => bee.activity == :flying_to(3)
      and strangeness(bee.scent, world.hives[3].family) > 48 * percent
  )
}

test "a stranger who's making for Damson is only promised a refusal once it has been narrowed" {
  set_time_limit(10m)
  var world = World.under_way()
  tab = open_world()
  play_until(tab, edit world, now => stranger_to_damson(now) is not none)
  bee = world.bees[stranger_to_damson(world) else panic("it played until there was one")]
  tap(tab, bee.at)
  expect tab.texts(css(".prospect strong")) == ["But she might slip in, by a gap with no guard."]

  tab.click("Look at Damson")
  tab.click("2 open gaps")
  tap(tab, bee.at)
  expect tab.texts(css(".prospect strong")) == ["She'd be turned away."]
}

test "the keyboard can find out what each band of a bee's scent is" {
  set_time_limit(10m)
  bee = World.under_way().bees.first_where(bee => bee.is_airborne())
    else panic("somebody is flying")
  tab = open_world()
  tap(tab, bee.at)
  tab.focus("Close")
  for note in scent.Note.all {
    tab.press("tab")
    wait(500ms)
    share = (bee.scent.share(note) + percent / 2) / percent
    expect tab.texts(role(:tooltip)) == ["{note.label}: {share}%"]
  }
}
