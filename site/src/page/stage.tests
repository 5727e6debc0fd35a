import test_tabs { wait }
import ../looking { open_world_at, totals }

with test_tabs

test "the world plays as soon as it opens, unless the device has asked for less motion" {
  set_time_limit(10m)
  wants_less_motion = each(false, true)
  tab = open_world_at(1700, 980, wants_less_motion: wants_less_motion)
  expect tab.is_visible(if wants_less_motion { "Play" } else { "Pause" })
  wait(10s)
  expect if wants_less_motion { totals(tab)[2] == 1899 } else { totals(tab)[2] > 2000 }
}
