// The hive or the bee that the viewer is looking at closely.
import shading { Vec2, vec2 }
import ../art/cursor { Outline }
import ../life/layout
import ../life/world { World }
import ../rules/honey { BeeId, HiveId }
import ./portrait { Portrait, bee_near }

pub const ring_radius: F32 = 24

pub type Subject = hive(HiveId) | bee(BeeId)

pub var subject: Subject? = none
pub var followed: Portrait? = none

var tapped: Vec2? = none

pub fn look_at(chosen: Subject?) { @subject = chosen }

// Only the world knows what's there, so this is settled at the next frame.
pub fn look_near(at: Vec2) { @tapped = at }

pub fn update(world: World) {
  if @tapped.take() is some(at) { @subject = subject_near(world, at) }
  @followed = if @subject is some(:bee(id)) { Portrait.of(world, id) } else { none }
}

fn subject_near(world: World, at: Vec2) -> Subject? {
  if bee_near(world, at, 26) is some(id) { :bee(id) } else { :hive(try layout.hive_at(at)) }
}

// The ring around the bee that's being followed.
pub fn ring(world: World) -> Outline? {
  some(:bee(id)) = @subject else return none
  Outline { center: world.bees[id].at, half_size: vec2(ring_radius, ring_radius) }
}
