import test_tabs { css }
import ../looking { open_world, open_world_at }

test "the guide suggests saving Damson, and pictures and explains each mark at a door"
    with test_tabs {
  set_time_limit(10m)
  tab = open_world()
  tab.click("Field guide")
  expect tab.has_text(css(".guide"), "Save Damson")
  expect tab.texts(css(".signs li")).map(line => Text(line.cut(':').0)) == [
    "A white ring", "A white cross", "A large pink ring", "A large gold cross", "A pink arrowhead",
    "An amber frame, over an amber ring", "Pale boards", "A red glow", "A jar",
  ]
  expect tab.count(css(".signs svg")) == 9
}

test "the guide opens at its beginning, though it's longer than the window" with test_tabs {
  set_time_limit(10m)
  tab = open_world_at(360, 640)
  tab.click("Field guide")
  expect tab.bounding_box(css(".guide h2")).y > 0.0
}

test "the guide says that cargo counts for more with alarmed guards" with test_tabs {
  set_time_limit(10m)
  tab = open_world()
  tab.click("Field guide")
  expect tab.has_text(css(".guide"), "cargo counts for more with alarmed guards")
}
