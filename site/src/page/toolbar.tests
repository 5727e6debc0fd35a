import shading { vec2 }
import test_tabs { BoundingBox, BrowserTab, css, wait }
import ../life/meadow { Patch }
import ../life/world { World }
import ../looking {
  box_in_window, drag, draw, hue_at, in_window, is_in_sight, open_world_at, tap, windows,
}

with test_tabs

fn patch_middles(tab: BrowserTab) -> List<BoundingBox> {
  World(1).meadow.patches.map(patch => box_in_window(tab, patch.at - 10, patch.at + 10))
}

// No patch can be planted lower than this one.
const lowest = Patch { at: vec2(850, 940), note: :cornflower }

fn expect_lowest_flowers_in_sight(tab: BrowserTab) {
  expect is_in_sight(tab, box_in_window(tab, lowest.at - vec2(100, 75), lowest.at + vec2(100, 75)))
}

test "a phone on its side opens with every patch in sight, and its lowest flowers can be dragged up" {
  set_time_limit(10m)
  (width, height) = each((740, 340), (667, 375))
  tab = open_world_at(width, height, has_touch: true)
  expect patch_middles(tab).all(middle => is_in_sight(tab, middle))
  expect tab.bounding_boxes(css(".nameplate")).all(plate => is_in_sight(tab, plate))
  expect tab.bounding_boxes(css(".nameplate > *")).all(line => line.height >= 9.0 * 1.05)

  tab.tap("Plant")
  tab.tap("Cornflower")
  drag(tab, vec2(40, 220), vec2(40, 80))
  tap(tab, in_window(tab, lowest.at + vec2(0, 30)))
  expect_lowest_flowers_in_sight(tab)
  draw(tab)
  expect hue_at(tab, in_window(tab, lowest.flower(0) + vec2(0, -6))) == :blue
}

test "in any window, no patch opens under the toolbar, and any flower can be dragged clear of it" {
  set_time_limit(10m)
  tab = open_world_at(1700, 980, has_touch: true)
  tab.tap("Plant")
  for (width, height) in windows {
    tab.resize(width, height)
    wait(200ms)
    toolbar = tab.bounding_box(css(".toolbar"))

    // The very shortest window has no room for both, and the nameplates come first.
    expect patch_middles(tab).any(middle => middle.overlaps(toolbar)) == (height == 320)
    expect tab.bounding_boxes(css(".toolbar button"))
      .all(button => button.width >= 44.0 and button.height >= 44.0)

    // This goes up the window's left edge, which no panel reaches.
    drag(tab, vec2(3, F32(height) - 3), vec2(3, 3))
    expect_lowest_flowers_in_sight(tab)
  }
}
