import shading { vec2 }
import test_tabs { BrowserTab, css, wait }
import ../looking { is_within, open_world_at, play, tap, windows }

with test_tabs

fn expect_card_to_cover_nothing(tab: BrowserTab) {
  card = tab.bounding_box(css(".closeup"))
  expect is_within(card, tab.bounding_box(css("canvas")))
  expect not tab.bounding_boxes(css(".title, .toolbar, .seed")).any(part => part.overlaps(card))
}

test "on a phone on its side, a hive's card leaves the news uncovered" {
  set_time_limit(10m)
  tab = open_world_at(740, 340, has_touch: true)
  tab.tap("Look at Cedar")
  expect_card_to_cover_nothing(tab)
}

test "on a phone, a bee's card leaves the tools uncovered" {
  set_time_limit(10m)
  tab = open_world_at(390, 664, has_touch: true)
  tap(tab, vec2(150, 470))
  expect_card_to_cover_nothing(tab)
}

test "on a phone, all of a bee's verdict shows without scrolling, even as she's thrown out" {
  set_time_limit(10m)
  (width, height) = each((740, 340), (360, 640))
  tab = open_world_at(1700, 980, has_touch: true)
  tap(tab, vec2(249, 614))
  play(tab, 3)
  tab.resize(width, height)
  expect tab.has_text(css(".prospect"), "on her next try")
  expect is_within(tab.bounding_box(css(".prospect")), tab.bounding_box(css(".closeup")))
}

test "in any window, with a mouse or a finger, no card covers the news, a tool or a seed" {
  set_time_limit(10m)
  (has_touch, subject) = each(
    (false, vec2(249, 614)),
    (true, vec2(249, 614)),
    (false, vec2(850, 230)),
    (true, vec2(850, 230)),
  )
  tab = open_world_at(1700, 980, has_touch: has_touch)
  tap(tab, subject)
  for (width, height) in windows {
    tab.resize(width, height)
    for tool in ["Look", "Plant"] {
      tab.press_in(tool, "enter")
      expect_card_to_cover_nothing(tab)
    }
  }
}
