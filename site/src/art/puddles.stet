// Spilled honey, and the stain that it leaves.
import gpu
import graphics { RenderPass }
import shading { Quad, Rgba, Vec2, noise, sin, smoothstep, srgb, vec2 }
import ../life/spills { slant }
import ../life/world { World }
import ./paint { Brush, Light, amber, cream, ellipse }

const dark_amber = srgb(0x9c4a08)

data Pool { at: Vec2, radius: F32, stain_radius: F32, stain: F32 }

pub fn draw(edit pass: RenderPass, world: World, light: Light) {
  var pools = List<Pool>()
  for id, puddle in world.puddles {
    if puddle.stain == 0 { continue }

    pools.push(Pool {
      at: puddle.at,
      radius: spills.wet_radius(world, id),
      stain_radius: spills.radius(spills.drops_in_a_spill) * puddle.spread(world.tick),
      stain: puddle.stain / spills.stain_seconds,
    })
  }

  pass.draw_quads(
    gpu.Buffer.of(pools),
    :premultiplied,
    pool => Quad.rectangle(pool.at, slant * (max(pool.radius, pool.stain_radius) * 3), 0),
    (pixel, pool) => pool.color_at(pixel.position_2d(), light),
  )
}

fn Pool.color_at(self, place: Vec2, light: Light) -> Rgba {
  var brush = Brush { pixel: light.pixel * 1.4 }
  at = (place - @at) / slant
  reach = spills.radius_to_reach(@at, place)
  brush.wash(dark_amber * 0.35, smoothstep(8, -8, reach - @stain_radius - 4) * @stain * 0.6)
  if @radius < 1 { return brush.color }

  depth = smoothstep(@radius, @radius * 0.55, reach)
  swirl = sin(reach * 0.3 - light.time * 1.5 + noise(at * 0.05) * 5) * 0.04
  brush.fill(reach - @radius, dark_amber.mix(amber, depth) * (1 + swirl + at.y / @radius * 0.12))
  gleam =
    ellipse(at / @radius - vec2(-0.3, -0.45 + (at.x / @radius).powi(2) * 0.5), vec2(0.3, 0.08))
  brush.wash(cream, smoothstep(0.03, -0.03, gleam) * 0.8)
  brush.color
}
