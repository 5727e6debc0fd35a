test "bees are called in the order that they landed, four at a time" {
  var door = Door(), called = List<BeeId>()
  for bee in reverse 0..20 { door.join(bee) }
  for _ in 0..180 { called += door.step(1.0 / 60.0).map(turn => turn.bee) }
  expect called == List.filled_by(16, k => BeeId(19 - k))
}

test "every bee at the door has a spot of her own in front of the guards" {
  var door = Door()
  for bee in 0..60 { door.join(bee) }
  _ = door.step(0.1)
  spots = door.spots()
  expect spots.map(((bee, _)) => bee) == List.filled_by(60, k => BeeId(k))
  for (bee, spot) in spots {
    expect spot.y > guard_spot(0).y + 20
    expect spots.all(((other, there)) => other == bee or (there - spot).length() > 6)
  }
}

type Event = land | set_entrance(OpenGaps) | wait(ticks: u8)

test "however the entrance changes, each bee has one turn, in the order that they landed" (
  events: [Event; 60],
) {
  var door = Door(), landed = List<BeeId>(), ended = List<Turn>()
  for event in events {
    match event {
      :land => for _ in 0..3 {
        bee = landed.size * 7 % 450
        door.join(bee)
        landed.push(bee)
      }
      :set_entrance(open_gaps) => door.set_entrance(open_gaps)
      :wait(ticks) => for _ in 0..ticks % 50 { ended += door.step(1.0 / 60.0) }
    }
  }

  while not door.spots().is_empty() { ended += door.step(1.0 / 60.0) }
  expect ended.map(turn => turn.bee) == landed
}
