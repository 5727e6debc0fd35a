import ../rules/honey { HiveId }

fn camera_in(width: F32, height: F32, panels: Panels = Panels {}) -> Camera {
  var camera = Camera()
  _ = camera.fit(vec2(width, height), panels)
  camera
}

test "a wide window shows the whole world, in its middle" {
  camera = camera_in(1000, 490)
  expect camera.to_window(Vec2.zero()) == vec2(75, 0)
  expect camera.to_world(vec2(925, 490)) == world_size
}

test "a phone begins close enough to see the bees" { expect camera_in(390, 800).scale() > 0.6 }

test "zooming keeps what's under the pointer there" {
  var camera = camera_in(850, 490)
  camera.move(vec2(200, 100), Vec2.zero(), 2)
  expect camera.scale() == 1 and camera.to_world(vec2(200, 100)) == vec2(400, 200)
}

test "the world can't be dragged or zoomed out of sight" {
  var camera = camera_in(850, 490)
  camera.move(vec2(0, 0), vec2(9000, 9000), 1000)
  expect camera.scale() == most_scale and camera.view().top_left == Vec2.zero()
  camera.move(vec2(0, 0), Vec2.zero(), 0.001)
  expect camera.view().size == world_size
}

test "the meadow can be dragged clear of the controls and no further, and zooming out brings it back" {
  var camera = camera_in(850, 490)
  at_first = camera.view()
  expect not camera.fit(camera.window, Panels { footer: 100 })
  camera.move(vec2(400, 0), vec2(0, -9000), 1)
  expect camera.to_window(vec2(0, planted_foot)) == vec2(0, 390) and camera.zoom == 1
  camera.move(vec2(400, 200), Vec2.zero(), 0)
  expect camera.view() == at_first
}

type Side = Int where 300 <= it <= 4000

test "however tall the header, the world opens with its roofs below it and its meadow in sight" (
  width: Side,
  height: Side,
  header_percent: u8,
) {
  header = F32(height * (header_percent % 50) / 100)
  camera = camera_in(F32(width), F32(height), panels: Panels { header })
  expect camera.to_window(vec2(0, roof_top)).y > header - 0.01
  expect camera.to_window(world_size).y < F32(height) + 0.01
}

test "the roofs stay below the header when a tall window gets shorter" {
  var camera = camera_in(390, 844, panels: Panels { header: 150 })
  expect camera.fit(vec2(390, 600), Panels { header: 150 })
  expect camera.to_window(vec2(0, roof_top)).y > 149.99
}

test "nameplates that a zoomed-in camera left under the header come out, unless they're far above" {
  (shift, roofs_at) = each((F32(-80), F32(60)), (F32(-400), F32(-300)))
  var camera = camera_in(850, 550, panels: Panels { header: 60 })
  camera.move(vec2(0, 100), Vec2.zero(), 2)
  camera.move(vec2(0, 0), vec2(0, 100 - camera.to_window(vec2(0, roof_top)).y + shift), 1)
  camera.uncover_roofs()
  expect (camera.to_window(vec2(0, roof_top)).y - roofs_at).abs() < 0.01
}

type Zoom = Int where 1 <= it <= 20

test "wherever the camera was, a door is brought out from under a card, and from under the header" (
  width: Side,
  height: Side,
  zoom: Zoom,
  corner: (Bool, Bool),
  hive: HiveId,
) {
  window = vec2(F32(width), F32(height))
  var camera = camera_in(window.x, window.y, panels: Panels { header: 60 })
  camera.move(
    vec2(if corner.0 { window.x } else { 0 }, if corner.1 { window.y } else { 0 }),
    Vec2.zero(),
    F32(zoom),
  )
  card = Area {
    from: window * (if height > width { vec2(0, 0.5) } else { vec2(0.4, 0) }),
    to: window - 10,
  }

  part = Area { from: layout.door(hive) - vec2(145, 85), to: layout.door(hive) + vec2(125, 60) }
  expect not camera.fit(window, Panels { header: 60, footer: 50, card })
  camera.show(part)
  expect camera.shows(part)
  (from, to) = (camera.to_window(part.from), camera.to_window(part.to))
  expect from.x > -0.5 and from.y > 59.5 and to.x < window.x + 0.5 and to.y < window.y - 49.5
  expect to.x < card.from.x + 0.5 or to.y < card.from.y + 0.5
}

test "a door that's in sight stays put, and a world that has made way for a card comes back" {
  var camera = camera_in(1000, 490)
  (at_first, card) = (camera.view(), Area { from: vec2(650, 10), to: vec2(990, 400) })
  expect not camera.fit(camera.window, Panels { card })
  camera.show(Area { from: vec2(700, 270), to: vec2(970, 420) })
  expect camera.view() == at_first
  camera.show(Area { from: vec2(1340, 270), to: vec2(1610, 420) })
  expect camera.to_window(vec2(1610, 420)) == vec2(650, 210)
  camera.keep_in_bounds()
  expect camera.view() == at_first
}
