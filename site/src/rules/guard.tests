const family = Scent.pure(:poppy)

// Whether a bee gets in who's exactly so strange, and one who's a millionth stranger doesn't.
fn is_the_line(tenths_of_a_percent: Int, cargo: Load, alertness: Alertness) -> Bool {
  line = tenths_of_a_percent * percent / 10
  answers = [line, line + 1].map(
    strange => admits(
      Arrival { scent: family.mix(Scent.pure(:daisy), strange), cargo },
      family,
      alertness,
    )
  )
  answers == [true, false]
}

test "a drop is worth one point to a calm guard" {
  (cargo, line) = each((0, 380), (5, 430), (10, 480))
  expect is_the_line(line, cargo, 0)
}

test "a drop is worth four points on full alert" {
  (cargo, line) = each((0, 120), (1, 160), (5, 320), (7, 400), (8, 440))
  expect is_the_line(line, cargo, full_alert)
}

test "a drop's worth rises evenly in between, and isn't rounded" {
  (cargo, line) = each((0, 250), (1, 275), (4, 350), (6, 400))
  expect is_the_line(line, cargo, 500)
  expect is_the_line(408, 5, 200)
}

test "an alarm doesn't let in a bee with nine or ten drops whom a calm guard refuses" {
  alertness = each(0, 1, 500, full_alert)
  expect is_the_line(470, 9, alertness) and is_the_line(480, 10, alertness)
}

test "thefts bring the guards all the way to full alert" {
  expect after_theft(0) == 84
  var alertness: Alertness = 0
  for _ in 0..100 { alertness = after_theft(alertness) }
  expect alertness == full_alert
}
