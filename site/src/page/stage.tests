import test_tabs { BrowserTab, css, role, wait }
import ../life/door { guard_spot }
import ../life/hive { names }
import ../looking {
  box_in_window, drag, in_window, is_in_sight, is_within, open_world, open_world_at, play, totals,
  window_sizes,
}

with test_tabs

test "the world plays as soon as it opens, unless the device has asked for less motion" {
  set_time_limit(10m)
  wants_less_motion = each(false, true)
  tab = open_world_at(1700, 980, wants_less_motion: wants_less_motion)
  expect tab.is_visible(if wants_less_motion { "Play" } else { "Pause" })
  wait(10s)
  expect if wants_less_motion { totals(tab)[2] == 1899 } else { totals(tab)[2] > 2000 }
}

fn expect_door_in_sight(tab: BrowserTab, hive: HiveId) {
  sill = layout.door(hive)
  expect is_in_sight(tab, box_in_window(tab, sill - vec2(138, 78), sill + vec2(112, 50)))
}

fn expect_name_in_sight(tab: BrowserTab, hive: HiveId) {
  expect is_in_sight(tab, tab.bounding_box("Look at {names[hive]}"))
}

test "on a laptop, Alder's card moves nothing, and each hive's leaves its door and name in sight" {
  set_time_limit(10m)
  (width, height) = each((1366, 650), (1536, 730), (1280, 800), (1024, 768))
  tab = open_world_at(width, height)
  at_first = tab.bounding_boxes(css(".nameplate"))
  for hive, name in names {
    tab.click("Look at {name}")
    wait(200ms)
    if hive == 0 { expect tab.bounding_boxes(css(".nameplate")) == at_first }
    expect_door_in_sight(tab, hive)
    expect_name_in_sight(tab, hive)
  }

  tab.click("Close")
  wait(200ms)
  expect tab.bounding_boxes(css(".nameplate")) == at_first
}

test "the viewer can drag a door out of sight while its card is open, and it stays there" {
  set_time_limit(10m)
  tab = open_world_at(390, 664, has_touch: true)
  tab.tap("Look at Cedar")
  wait(200ms)
  at_first = in_window(tab, layout.door(2))
  drag(tab, vec2(330, 300), vec2(150, 300))
  play(tab, 1)
  expect (in_window(tab, layout.door(2)) - (at_first - vec2(180, 0))).length() < 1
}

// Boards are pale, and an open gap is dark.
fn closed_gaps(tab: BrowserTab, hive: HiveId) -> List<Bool> {
  looking.draw(tab)
  seen = List.filled_by(4, gap => {
    at = in_window(tab, layout.door(hive) + vec2(guard_spot(gap).x, -22))
    tab.color_at(css("canvas"), F64(at.x), F64(at.y)).g > 140
  })

  tab.set_gpu_drawing(false)
  seen
}

test "at each size, Cedar's gaps are seen to close, and touch and keys reach all of its card" {
  set_time_limit(20m)
  (width, height) = each((1440, 850), (390, 664), (360, 640), (740, 340))
  tab = open_world_at(width, height, has_touch: true)
  tab.tap("Look at Cedar")
  wait(200ms)
  expect closed_gaps(tab, 2) == [false; 4]
  card = tab.bounding_box(css(".closeup"))
  controls = tab.bounding_boxes(css(".closeup :is(button, input)"))
  expect is_within(card, tab.bounding_box(css("canvas")))
  expect not tab.bounding_boxes(css(".title, .toolbar")).any(panel => panel.overlaps(card))
  expect controls.size == 7 and controls.all(control => is_within(control, card))

  tab.tap("1 open gap")
  expect closed_gaps(tab, 2) == [false, true, true, true]
  expect_door_in_sight(tab, 2)
  expect_name_in_sight(tab, 2)

  var narrowed = Apiary()
  narrowed.obey(:set_entrance(2, 1))
  for _ in 0..35 * ticks_a_second { narrowed.step() }
  play(tab, 35)
  expect tab.texts(css(".nameplate span"))[2]
    == "{narrowed.world.ledger.stores[2].with_commas()} drops"

  tab.tap("Feed")
  tab.tap("Least alertness")
  wait(100ms)
  expect tab.texts(css(".strength dd")) == ["100", "4", "1", "500 drops"]
  expect tab.is_visible("Keep the guards at least 50% alert")

  tab.focus("Look at Elder")
  for control in [
    role(:button, "Close"), "1 open gap", "2 open gaps", "3 open gaps", "4 open gaps", "Feed",
    "Least alertness",
  ] {
    tab.press("tab")
    expect tab.is_focused(control)
  }

  tab.press_in("2 open gaps", "enter")
  expect closed_gaps(tab, 2) == [false, false, true, true]
  tab.tap("Close")
  expect tab.count(css(".closeup")) == 0
}

test "in any window, a hive's door and name are in sight of its card, and only move if they must" {
  set_time_limit(10m)
  tab = open_world_at(1700, 980, has_touch: each(false, true))
  for (short, long) in window_sizes {
    for (width, height) in [(short, long), (long, short)] {
      tab.resize(width, height)
      wait(200ms)
      for hive, name in names {
        (sill, plates) = (layout.door(hive), tab.bounding_boxes(css(".nameplate")))
        door_was = box_in_window(tab, sill - vec2(146, 86), sill + vec2(126, 61))
        tab.press_in("Look at {name}", "enter")
        wait(200ms)
        expect_door_in_sight(tab, hive)
        expect_name_in_sight(tab, hive)
        if is_in_sight(tab, door_was) { expect tab.bounding_boxes(css(".nameplate")) == plates }
      }
    }
  }
}
