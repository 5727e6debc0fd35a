import shading { vec2 }
import test_tabs { BrowserTab, css, wait }
import ../looking { is_within, open_world_at, tap }

with test_tabs

fn expect_card_to_cover_nothing(tab: BrowserTab) {
  card = tab.bounding_box(css(".closeup"))
  expect is_within(card, tab.bounding_box(css("canvas")))
  expect not tab.bounding_boxes(css(".title, .toolbar, .seed")).any(part => part.overlaps(card))
}

test "on a phone on its side, a hive's card leaves the news uncovered" {
  set_time_limit(10m)
  tab = open_world_at(740, 340, has_touch: true)
  tab.tap("Look at Cedar")
  expect_card_to_cover_nothing(tab)
}

test "on a phone, a bee's card leaves the tools uncovered" {
  set_time_limit(10m)
  tab = open_world_at(390, 664, has_touch: true)
  tap(tab, vec2(150, 470))
  expect_card_to_cover_nothing(tab)
}
