// What stays in sight. This steers the camera, so that the door or the bee whose card is open is
// clear of the panels, unless the viewer has moved the view off it.
import shading { Vec2, vec2 }
import ../life/layout { Area }
import ../life/world { World }
import ./camera { Camera }
import ./focus { Subject, ring_radius }
import ./panels

// In pixels. A bee's card can grow by a row of text before it's next measured.
const ring_margin: F32 = 24

// What's being kept in sight, and where that was at the last frame.
data Target { subject: Subject, part: Area, has_looked_away: Bool }

pub var camera = Camera()

var target: Target? = none

pub fn move_camera(pixel: Vec2, shift: Vec2, zoom_by: F32) {
  @camera.move(pixel, shift, zoom_by)
  if edit @target is some(kept) { kept.has_looked_away = not @camera.shows(kept.part) }
}

// This is called at each frame. `seconds_played` is 0 while the world is paused.
pub fn aim_camera(window: Vec2, world: World, seconds_played: F32) {
  is_reframed = @camera.fit(window, panels.measure(window))
  if @target is some(last) and last.subject != focus.subject { let_go_of(last.subject) }
  subject = focus.subject else return

  // Once the viewer has looked away, that holds until it's back in sight or the window changes.
  has_looked_away = @target?.has_looked_away == true and not is_reframed
  if subject is :bee(id) and seconds_played > 0 {
    @camera.drift_toward(world.bees[id].at, seconds_played * 3, has_looked_away)
  }

  part = area_around(subject, world)
  is_hidden = not @camera.shows(part)
  if is_hidden and not has_looked_away { @camera.show(with_its_nameplate(subject, part)) }
  @target = Target { subject, part, has_looked_away: has_looked_away and is_hidden }
}

// Closing a card puts the world back. Following a bee may also have hidden the nameplates.
fn let_go_of(last: Subject) {
  if last is :bee(_) and focus.subject is not some(:bee(_)) {
    @camera.uncover_roofs()
  } else if focus.subject is none {
    @camera.keep_in_bounds()
  }

  @target = none
}

fn area_around(subject: Subject, world: World) -> Area {
  match subject {
    :hive(hive) => layout.around_door(hive)
    :bee(id) => {
      (at, half_size) = (world.bees[id].at, ring_radius + ring_margin / @camera.scale())
      Area { from: at - half_size, to: at + half_size }
    }
  }
}

// If the world has to move for a door, the roof comes too, since that has the hive's name and
// total.
fn with_its_nameplate(subject: Subject, part: Area) -> Area {
  if subject is :hive(_) { Area { ..part, from: vec2(part.from.x, layout.roof_top) } } else { part }
}
