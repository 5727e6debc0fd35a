import test_tabs { BrowserTab, css, wait }
import ../looking {
  box_in_window, drag, in_window, is_in_sight, open_world_at, play, tap, window_sizes,
}

with test_tabs

fn is_ring_in_sight(tab: BrowserTab, world: World, id: BeeId) -> Bool {
  is_in_sight(tab, box_in_window(tab, world.bees[id].at - 26, world.bees[id].at + 26))
}

fn follow(tab: BrowserTab, world: World, id: BeeId) {
  tap(tab, in_window(tab, world.bees[id].at))
  wait(100ms)
}

// The world is a twin of the page's, and keeps up with it.
fn expect_ring_to_stay_in_sight(tab: BrowserTab, edit world: World, id: BeeId, seconds: Int) {
  expect is_ring_in_sight(tab, world, id)
  tab.click("Play")
  for _ in 0..seconds * 2 {
    wait(500ms)
    for _ in 0..30 { world.step() }
    expect is_ring_in_sight(tab, world, id)
  }

  tab.click("Pause")
}

fn expect_names_to_come_back(tab: BrowserTab) {
  tab.click("Close")
  wait(200ms)
  window = tab.bounding_box(css("canvas"))
  plates = tab.bounding_boxes(css(".nameplate")).filter(plate => plate.overlaps(window))
  panels = tab.bounding_boxes(css(".panel"))
  expect not plates.is_empty()
    and not plates.any(plate => panels.any(panel => panel.overlaps(plate)))
}

test "on a phone, a bee stays clear of the panels while she's followed, paused or playing" {
  set_time_limit(10m)
  (width, height) = each((390, 664), (360, 640), (740, 340))
  var world = World.under_way()
  id = bee_near(world, vec2(752, 756), 26) else panic("a stray from Birch is there")
  tab = open_world_at(width, height, has_touch: true)
  tap(tab, if width == 390 { vec2(150, 470) } else { in_window(tab, world.bees[id].at) })
  wait(100ms)
  expect tab.is_visible("A bee from Birch")
  expect tab.texts(css(".doing")) == ["Lost, and making for Cedar, with 7 drops."]
  expect_ring_to_stay_in_sight(tab, edit world, id, 30)
  expect_names_to_come_back(tab)
}

test "on a laptop, a bee on the lavender stays clear of her card" {
  set_time_limit(10m)
  var world = World.under_way()
  id = world.bees.find_where(bee => bee.activity == :feeding and bee.at.x > 1400 and bee.at.y > 760)
    else panic("somebody is on the lavender")
  tab = open_world_at(1366, 650)
  follow(tab, world, id)
  expect_ring_to_stay_in_sight(tab, edit world, id, 30)
  expect_names_to_come_back(tab)
}

// In these 40 seconds she's at flowers, in the air, at doors and indoors.
test "in any window, with any tool and at any zoom, a bee who's followed is in sight" {
  set_time_limit(40m)
  (place, tool, zooms) = each((vec2(249, 614), "Plant", 0), (vec2(1530, 665), "Look", 3))
  var world = World.under_way()
  id = bee_near(world, place, 26) else panic("a bee is there")
  tab = open_world_at(1700, 980, has_touch: true)
  follow(tab, world, id)
  tab.click(tool)
  for (short, long) in window_sizes.reversed() {
    for (width, height) in [(long, short), (short, long)] {
      // Turning the window undoes any zoom, and resizing it brings back a bee who was zoomed away.
      tab.resize(width + 1, height)
      wait(100ms)
      for _ in 0..zooms { tab.press_in(css("canvas"), "+") }
      tab.resize(width, height)
      wait(300ms)
      expect_ring_to_stay_in_sight(tab, edit world, id, 2)
    }
  }
}

test "the viewer can drag a bee under her card, and she stays there until the world plays" {
  set_time_limit(10m)
  var world = World.under_way()
  id = bee_near(world, vec2(752, 756), 26) else panic("a stray from Birch is there")
  tab = open_world_at(390, 664, has_touch: true)
  follow(tab, world, id)
  drag(tab, vec2(330, 200), vec2(330, 300))
  wait(1s)
  expect not is_ring_in_sight(tab, world, id)

  play(tab, 1)
  world.run(1)
  expect_ring_to_stay_in_sight(tab, edit world, id, 10)
}

test "following a bee who's in the clear doesn't move a world that fits the window" {
  set_time_limit(10m)
  var world = World.under_way()
  id = bee_near(world, vec2(249, 614), 26) else panic("a bee is there")
  tab = open_world_at(1700, 980)
  at_first = tab.bounding_boxes(css(".nameplate")).map(plate => plate.y)
  follow(tab, world, id)
  expect_ring_to_stay_in_sight(tab, edit world, id, 3)
  expect tab.bounding_boxes(css(".nameplate")).map(plate => plate.y) == at_first
}
