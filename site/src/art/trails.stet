// The ribbon behind each flying bee, which joins the traffic up into streams. Its color says what
// she's really up to.
import gpu
import graphics { RenderPass }
import shading { Rgb, Vec2, smoothstep, vec2 }
import ../life/bee { trail_length }
import ../life/world { World }
import ./bees

data Ribbon { points: [Vec2; trail_length], color: Rgb, opacity: F32, half_width: F32 }

pub fn draw(edit pass: RenderPass, world: World) {
  ribbons = gpu.Buffer.of(world.bees.map(bee => Ribbon {
    points: bee.trail,
    color: bees.color_of(bee.role),
    opacity: if bee.role == :forager { 0.36 } else { 0.8 },
    half_width: if bee.role == :forager { 2 } else { 3 },
  }))

  camera = pass.camera
  pass.draw(
    :triangle_strip,
    2 * trail_length,
    world.bees.size,
    :alpha,
    (corner, index) => {
      (at, uv) = (try ribbons.items().get(index)).corner(corner)
      (camera.project(at), uv)
    },
    (_, uv, index) => {
      ribbon = try ribbons.items().get(index)
      ribbon.color.with_alpha(ribbon.opacity * (1 - uv.x) * smoothstep(1, 0.2, uv.y.abs()))
    },
  )
}

// A corner's place, and how far it is along the ribbon (0 to 1) and across it (-1 to 1).
fn Ribbon.corner(self, corner: Size) -> (Vec2, Vec2) {
  point = min(corner / 2, trail_length - 1)
  tangent = @points[max(point - 1, 0)] - @points[min(point + 1, trail_length - 1)]
  uv = vec2(F32(point) / F32(trail_length - 1), if corner % 2 == 0 { -1 } else { 1 })

  // Where she has hardly moved, the ribbon narrows to nothing.
  sideways = tangent.perpendicular() / max(tangent.length(), 12)
  (@points[point] + sideways * (uv.y * @half_width), uv)
}
