import test_tabs { BoundingBox, BrowserTab, css, wait }
import ../looking { both_ways, open_world, open_world_at, play }

with test_tabs

// A line of a nameplate is 1.05 times as tall as its type.
fn expect_clear_plates(tab: BrowserTab) {
  covers = tab.bounding_boxes(css(".title, .timeline, .hint, .toolbar"))
  for plate in tab.bounding_boxes(css(".nameplate")) {
    expect not covers.any(cover => cover.overlaps(plate))
  }

  expect tab.bounding_boxes(css(".nameplate > *")).all(line => line.height >= 9.0 * 1.05)
}

// The hives whose nameplates are in the window, none of which may be cut off by its edge.
fn plates_in_sight(tab: BrowserTab) -> List<Int> {
  window = tab.bounding_box(css("canvas"))
  var seen = List<Int>()
  for hive, plate in tab.bounding_boxes(css(".nameplate")) {
    if not plate.overlaps(window) { continue }

    expect plate.x >= 0.0 and plate.x + plate.width <= window.width and plate.y >= 0.0
    seen.push(hive)
  }

  seen
}

test "on a phone, the hives' names and totals can be read, at first and in a wave of robbing" {
  set_time_limit(10m)
  (width, height) = each((390, 664), (360, 640), (740, 340))
  hives: List<Int> = if width > height { [0, 1, 2, 3, 4] } else { [1, 2, 3] }
  tab = open_world_at(width, height)
  expect_clear_plates(tab)
  expect plates_in_sight(tab) == hives

  tab.click("Fast forward")
  play(tab, 25)
  tab.click("Plant")
  expect tab.has_text(css(".headline"), "A wave of robbing")
  expect_clear_plates(tab)
  expect plates_in_sight(tab) == hives
}

test "in any window, either way up, no panel covers a nameplate, and its type can be read" {
  set_time_limit(10m)
  tab = open_world()
  tab.click("Plant")
  for short in [320, 375, 430, 500, 540, 700, 830] {
    longs = [568, 667, 850, 1024, 1400].filter(long => long > short)
    for (width, height) in both_ways(longs.map(long => (short, long))) {
      tab.resize(width, height)
      wait(200ms)
      expect_clear_plates(tab)
    }
  }
}

// This is one of the few games in which a store holds just one drop after a meal.
test "a hive that's down to its last drop has \"1 drop\" on its nameplate" {
  set_time_limit(10m)
  tab = open_world()
  for step in ["Look at Elder", "3 open gaps", "Bring a drought", "Fast forward"] {
    tab.click(step)
  }

  play(tab, 20)
  expect tab.texts(css(".nameplate span"))[3] == "1 drop"
}
