const family = Scent.pure(:poppy)

fn arrival(strange_percent: Int, cargo: Load) -> Arrival {
  Arrival { scent: family.mix(Scent.pure(:daisy), strange_percent * percent), cargo }
}

test "a calm guard draws the line at 38%, and an alert one at 12%" {
  expect admits(arrival(38, 0), family, 0) and not admits(arrival(39, 0), family, 0)
  expect admits(arrival(25, 0), family, 500) and not admits(arrival(26, 0), family, 500)
  expect admits(arrival(12, 0), family, full_alert)
  expect not admits(arrival(13, 0), family, full_alert)
}

test "a full load is worth 10 points of strangeness" {
  expect admits(arrival(22, 10), family, full_alert)
  expect not admits(arrival(23, 10), family, full_alert)
}

test "thefts bring the guards all the way to full alert" {
  expect after_theft(0) == 84
  var alertness: Alertness = 0
  for _ in 0..100 { alertness = after_theft(alertness) }
  expect alertness == full_alert
}
