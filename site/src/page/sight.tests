import test_tabs { BrowserTab, css, role, wait }
import ../life/apiary { Apiary }
import ../life/hive { names }
import ../life/world { ticks_a_second }
import ../looking {
  Gap, box_in_window, drag, gaps_drawn, in_window, is_in_sight, is_within, open_world_at, play, tap,
  windows,
}
import ../rules/honey { BeeId, HiveId }
import ./portrait { bee_near }

with test_tabs

fn expect_door_in_sight(tab: BrowserTab, hive: HiveId) {
  sill = layout.door(hive)
  expect is_in_sight(tab, box_in_window(tab, sill - vec2(138, 78), sill + vec2(112, 50)))
}

fn expect_name_in_sight(tab: BrowserTab, hive: HiveId) {
  expect is_in_sight(tab, tab.bounding_box("Look at {names[hive]}"))
}

test "on a laptop, Alder's card moves nothing, and each hive's leaves its door and name in sight" {
  set_time_limit(10m)
  (width, height) = each((1366, 650), (1536, 730), (1280, 800), (1024, 768))
  tab = open_world_at(width, height)
  at_first = tab.bounding_boxes(css(".nameplate"))
  for hive, name in names {
    tab.click("Look at {name}")
    wait(200ms)
    if hive == 0 { expect tab.bounding_boxes(css(".nameplate")) == at_first }
    expect_door_in_sight(tab, hive)
    expect_name_in_sight(tab, hive)
  }

  tab.click("Close")
  wait(200ms)
  expect tab.bounding_boxes(css(".nameplate")) == at_first
}

test "the viewer can drag a door out of sight while its card is open, and it stays there" {
  set_time_limit(10m)
  tab = open_world_at(390, 664, has_touch: true)
  tab.tap("Look at Cedar")
  wait(200ms)
  at_first = in_window(tab, layout.door(2))
  drag(tab, vec2(330, 300), vec2(150, 300))
  play(tab, 1)
  expect (in_window(tab, layout.door(2)) - (at_first - vec2(180, 0))).length() < 1
}

test "at each size, Cedar's gaps are seen to close, and touch and keys reach all of its card" {
  set_time_limit(20m)
  (width, height) = each((1440, 850), (390, 664), (360, 640), (740, 340))
  tab = open_world_at(width, height, has_touch: true)
  tab.tap("Look at Cedar")
  wait(200ms)
  expect gaps_drawn(tab, 2) == [Gap.guarded; 4]
  card = tab.bounding_box(css(".closeup"))
  controls = tab.bounding_boxes(css(".closeup :is(button, input)"))
  expect is_within(card, tab.bounding_box(css("canvas")))
  expect not tab.bounding_boxes(css(".title, .toolbar")).any(panel => panel.overlaps(card))
  expect controls.size == 7 and controls.all(control => is_within(control, card))

  tab.tap("1 open gap")
  expect gaps_drawn(tab, 2) == [:guarded, :closed, :closed, :closed]
  expect_door_in_sight(tab, 2)
  expect_name_in_sight(tab, 2)

  var narrowed = Apiary()
  narrowed.obey(:set_entrance(2, 1))
  for _ in 0..35 * ticks_a_second { narrowed.step() }
  play(tab, 35)
  expect tab.texts(css(".nameplate span"))[2]
    == "{narrowed.world.ledger.stores[2].with_commas()} drops"

  tab.tap("Feed")
  tab.tap("Least alertness")
  wait(100ms)
  expect tab.texts(css(".strength dd")) == ["100", "4", "1", "500 drops"]
  expect tab.is_visible("Keep the guards at least 50% alert")

  tab.focus("Look at Elder")
  for control in [
    role(:button, "Close"), "1 open gap", "2 open gaps", "3 open gaps", "4 open gaps", "Feed",
    "Least alertness",
  ] {
    tab.press("tab")
    expect tab.is_focused(control)
  }

  tab.press_in("2 open gaps", "enter")
  expect gaps_drawn(tab, 2) == [:guarded, :guarded, :closed, :closed]
  tab.tap("Close")
  expect tab.count(css(".closeup")) == 0
}

test "in any window, a hive's door and name are in sight of its card, and only move if they must" {
  set_time_limit(10m)
  tab = open_world_at(1700, 980, has_touch: each(false, true))
  for (width, height) in windows {
    tab.resize(width, height)
    wait(200ms)
    for hive, name in names {
      (sill, plates) = (layout.door(hive), tab.bounding_boxes(css(".nameplate")))
      door_was = box_in_window(tab, sill - vec2(146, 86), sill + vec2(126, 61))
      tab.press_in("Look at {name}", "enter")
      wait(200ms)
      expect_door_in_sight(tab, hive)
      expect_name_in_sight(tab, hive)
      if is_in_sight(tab, door_was) { expect tab.bounding_boxes(css(".nameplate")) == plates }
    }
  }
}

fn is_ring_in_sight(tab: BrowserTab, world: World, id: BeeId) -> Bool {
  is_in_sight(tab, box_in_window(tab, world.bees[id].at - 26, world.bees[id].at + 26))
}

fn follow(tab: BrowserTab, world: World, id: BeeId) {
  tap(tab, in_window(tab, world.bees[id].at))
  wait(100ms)
}

// The world is a twin of the page's, and keeps up with it.
fn expect_ring_to_stay_in_sight(tab: BrowserTab, edit world: World, id: BeeId, seconds: Int) {
  expect is_ring_in_sight(tab, world, id)
  tab.click("Play")
  for _ in 0..seconds * 2 {
    wait(500ms)
    for _ in 0..30 { world.step() }
    expect is_ring_in_sight(tab, world, id)
  }

  tab.click("Pause")
}

fn expect_names_to_come_back(tab: BrowserTab) {
  tab.click("Close")
  wait(200ms)
  window = tab.bounding_box(css("canvas"))
  plates = tab.bounding_boxes(css(".nameplate")).filter(plate => plate.overlaps(window))
  panels = tab.bounding_boxes(css(".panel"))
  expect not plates.is_empty()
    and not plates.any(plate => panels.any(panel => panel.overlaps(plate)))
}

test "on a phone, a bee stays clear of the panels while she's followed, paused or playing" {
  set_time_limit(10m)
  (width, height) = each((390, 664), (360, 640), (740, 340))
  var world = World.under_way()
  id = bee_near(world, vec2(752, 756), 26) else panic("a stray from Birch is there")
  tab = open_world_at(width, height, has_touch: true)
  tap(tab, if width == 390 { vec2(150, 470) } else { in_window(tab, world.bees[id].at) })
  wait(100ms)
  expect tab.is_visible("A bee from Birch")
  expect tab.texts(css(".doing")) == ["Lost, and making for Cedar, with 7 drops."]
  expect_ring_to_stay_in_sight(tab, edit world, id, 30)
  expect_names_to_come_back(tab)
}

test "on a laptop, a bee on the lavender stays clear of her card" {
  set_time_limit(10m)
  var world = World.under_way()
  id = world.bees.find_where(bee => bee.activity == :feeding and bee.at.x > 1400 and bee.at.y > 760)
    else panic("somebody is on the lavender")
  tab = open_world_at(1366, 650)
  follow(tab, world, id)
  expect_ring_to_stay_in_sight(tab, edit world, id, 30)
  expect_names_to_come_back(tab)
}

// In these 40 seconds she's at flowers, in the air, at doors and indoors.
test "in any window, with any tool and at any zoom, a bee who's followed is in sight" {
  set_time_limit(40m)
  (place, tool, zooms) = each((vec2(249, 614), "Plant", 0), (vec2(1530, 665), "Look", 3))
  var world = World.under_way()
  id = bee_near(world, place, 26) else panic("a bee is there")
  tab = open_world_at(1700, 980, has_touch: true)
  follow(tab, world, id)
  tab.click(tool)
  for (width, height) in windows.reversed() {
    // Turning the window undoes any zoom, and resizing it brings back a bee who was zoomed away.
    tab.resize(width + 1, height)
    wait(100ms)
    for _ in 0..zooms { tab.press_in(css("canvas"), "+") }
    tab.resize(width, height)
    wait(300ms)
    expect_ring_to_stay_in_sight(tab, edit world, id, 2)
  }
}

test "the viewer can drag a bee under her card, and she stays there until the world plays" {
  set_time_limit(10m)
  var world = World.under_way()
  id = bee_near(world, vec2(752, 756), 26) else panic("a stray from Birch is there")
  tab = open_world_at(390, 664, has_touch: true)
  follow(tab, world, id)
  drag(tab, vec2(330, 200), vec2(330, 300))
  wait(1s)
  expect not is_ring_in_sight(tab, world, id)

  play(tab, 1)
  world.run(1)
  expect_ring_to_stay_in_sight(tab, edit world, id, 10)
}

test "following a bee who's in the clear doesn't move a world that fits the window" {
  set_time_limit(10m)
  var world = World.under_way()
  id = bee_near(world, vec2(249, 614), 26) else panic("a bee is there")
  tab = open_world_at(1700, 980)
  at_first = tab.bounding_boxes(css(".nameplate")).map(plate => plate.y)
  follow(tab, world, id)
  expect_ring_to_stay_in_sight(tab, edit world, id, 3)
  expect tab.bounding_boxes(css(".nameplate")).map(plate => plate.y) == at_first
}
