// Spilled honey, and the stain that it leaves.
import gpu
import graphics { RenderPass }
import shading { Quad, Rgba, Vec2, exp, noise, sin, smoothstep, srgb, vec2 }
import ../life/spills
import ../life/world { World, tick_seconds }
import ./paint { Brush, Light, amber, cream, ellipse }

const dark_amber = srgb(0x9c4a08)
const slant = vec2(1, 0.62)

data Pool { at: Vec2, radius: F32, stain_radius: F32, stain: F32 }

pub fn draw(edit pass: RenderPass, world: World, light: Light) {
  var pools = List<Pool>()
  for id, puddle in world.puddles {
    if puddle.stain == 0 { continue }

    // Honey is thick, so it takes a second or two to spread.
    spread = 1 - exp(F32(puddle.poured_at - world.tick) * tick_seconds * 2) * 0.5
    pools.push(Pool {
      at: puddle.at,
      radius: spills.radius(world.ledger.puddles[id]) * spread,
      stain_radius: spills.radius(spills.drops_in_a_spill) * spread,
      stain: puddle.stain / spills.stain_seconds,
    })
  }

  pass.draw_quads(
    gpu.Buffer.of(pools),
    :premultiplied,
    pool => Quad.rectangle(pool.at, slant * (max(pool.radius, pool.stain_radius) * 3), 0),
    (pixel, pool) => pool.color_at(pixel.position_2d(), light),
  )
}

fn Pool.color_at(self, place: Vec2, light: Light) -> Rgba {
  var brush = Brush { pixel: light.pixel * 1.4 }
  at = (place - @at) / slant
  reach = at.length() * (0.84 + noise(at.normalize_or_zero() * 1.6 + @at) * 0.34)
  brush.wash(dark_amber * 0.35, smoothstep(8, -8, reach - @stain_radius - 4) * @stain * 0.6)
  if @radius < 1 { return brush.color }

  depth = smoothstep(@radius, @radius * 0.55, reach)
  swirl = sin(reach * 0.3 - light.time * 1.5 + noise(at * 0.05) * 5) * 0.04
  brush.fill(reach - @radius, dark_amber.mix(amber, depth) * (1 + swirl + at.y / @radius * 0.12))
  gleam =
    ellipse(at / @radius - vec2(-0.3, -0.45 + (at.x / @radius).powi(2) * 0.5), vec2(0.3, 0.08))
  brush.wash(cream, smoothstep(0.03, -0.03, gleam) * 0.8)
  brush.color
}
