test "bees are inspected in the order that they landed, four at a time" {
  var door = Door(), inspected = List<BeeId>()
  for bee in reverse 0..20 { door.join(bee) }
  for _ in 0..180 { inspected += door.step(1.0 / 60.0).map(turn => turn.bee) }
  expect inspected == List.filled_by(16, k => BeeId(19 - k))
}

test "every bee at the door has a spot of her own in front of the guards" {
  var door = Door()
  for bee in 0..60 { door.join(bee) }
  _ = door.step(0.1)
  spots = door.spots()
  expect spots.map(((bee, _)) => bee) == List.filled_by(60, k => BeeId(k))
  for (bee, spot) in spots {
    expect spot.y > guard_spot(0).y + 20
    expect spots.all(((other, there)) => other == bee or (there - spot).length() > 6)
  }
}
