// The sky, the hills, the hedge and the grass, which go on as far as any window reaches.
import shading { Rgb, Vec2, fract, mix, noise, saturate, sin, smoothstep, srgb, vec2 }
import ./paint { Brush, Light, cell_random, disk }

const hedge_foot: F32 = 271

const high_sky = srgb(0x6db4e3)
const low_sky = srgb(0xdff0e6)
const hot_sky = srgb(0xffd9a0)
const lush_grass = srgb(0x4c8a3c)
const deep_grass = srgb(0x2a6238)
const straw = srgb(0xbd9a4c)
const dust = srgb(0x86602f)
const far_hill = srgb(0x8fbfae)
const leaves = srgb(0x255a3c)
const dry_leaves = srgb(0x56602e)

pub fn color_at(at: Vec2, light: Light) -> Rgb {
  var brush = Brush { pixel: light.pixel }
  if at.y < hedge_foot + 20 {
    paint_sky(edit brush, at, light)
    paint_hills(edit brush, at, light)
    for row in 0..3 { paint_bushes(edit brush, at, F32(row), light) }
  }

  edge =
    hedge_foot + noise(vec2(at.x * 0.01, 0)) * 12 - fract(at.x / 7) * noise(vec2(at.x * 0.3, 4)) * 7
  if at.y > edge - light.pixel { brush.fill(edge - at.y, grass(at, light)) }
  brush.color.rgb()
}

fn paint_sky(edit brush: Brush, at: Vec2, light: Light) {
  horizon = hot_sky.mix(low_sky, light.lushness)
  brush.wash(high_sky.mix(horizon, smoothstep(-120 - (1 - light.lushness) * 300, 170, at.y)), 1)

  drifted = vec2(at.x * 0.0035 - light.time * 0.012, at.y * 0.016)
  puffs = noise(drifted) * 0.62 + noise(drifted * 2.7) * 0.26 + noise(drifted * 7) * 0.12
  cover = 0.78 - light.lushness * 0.22 - light.rainfall * 0.4
  cloud = shading.gray(mix(1, 0.25 + puffs * 0.5, light.rainfall))
  brush.wash(cloud, smoothstep(cover, cover + 0.12, puffs) * 0.85)
}

fn paint_hills(edit brush: Brush, at: Vec2, light: Light) {
  far = 112 + sin(at.x * 0.004 + 1) * 26 + sin(at.x * 0.011) * 9
  brush.fill(far - at.y, hot_sky.mix(far_hill, 0.55 + light.lushness * 0.45))
  near = 154 + sin(at.x * 0.0052 + 4) * 24
  field = straw.mix(lush_grass, light.lushness).mix(low_sky, 0.16)
  brush.fill(near - at.y, field * (1 + sin(at.x * 0.05 + (at.y - near) * 0.2) * 0.05))
}

// A row of round bushes. Each pixel looks at the two that are nearest to it.
fn paint_bushes(edit brush: Brush, at: Vec2, row: F32, light: Light) {
  spacing = 110 - row * 24
  rustle = noise(at * 0.09 + vec2(light.time * 0.25, row * 9))
  foliage = dry_leaves.mix(leaves, light.lushness).mix(low_sky, 0.05 - row * 0.025)
  for side in 0..2 {
    column = (at.x / spacing - 0.5).floor() + F32(side)
    chance = cell_random(vec2(column, row))
    radius = spacing * (0.56 + chance.x * 0.3)
    from_center = at - vec2((column + 0.5) * spacing, hedge_foot - 26 + row * 18 + chance.y * 22)
    sunlit = saturate(0.2 - (from_center.y + from_center.x * 0.4) / radius + (rustle - 0.5) * 0.6)
    brush.fill(
      disk(from_center, radius) + rustle * 8,
      foliage * (0.6 + (sunlit * 3).floor() * 0.24),
    )
  }
}

fn grass(at: Vec2, light: Light) -> Rgb {
  swathe = noise(at * vec2(0.004, 0.009)) * 0.65 + noise(at * vec2(0.017, 0.04)) * 0.35

  // The rises dry out first, and the hollows stay green the longest.
  greenness = smoothstep(0, 0.6, light.lushness * 1.3 - swathe * 0.8 + 0.28)
  ground = dust.mix(straw, swathe).mix(deep_grass.mix(lush_grass, swathe), greenness)
  tufts = tuft(at, vec2(44, 34), light) * 0.3 - tuft(at + 517, vec2(31, 27), light) * 0.24
  ground * (1 + tufts) * (0.62 + smoothstep(hedge_foot, hedge_foot + 90, at.y) * 0.38)
}

// How much of this pixel is covered by a tuft of three blades. There's one in each cell of a grid.
fn tuft(at: Vec2, cell: Vec2, light: Light) -> F32 {
  chance = cell_random(at / cell)
  root = (vec2(0.3, 0.6) + chance * 0.38) * cell
  from_root = (at / cell).map(fract) * cell - root
  height = -from_root.y / (cell.y * (0.35 + chance.x * 0.25))
  if height < 0 or height > 1 { return 0 }

  across = from_root.x - wind(at, light.time) * height * height * 3
  from_blade =
    min(across.abs() + 0.1, (across.abs() - 1.5 - height * height * 7).abs() + height * 0.4)
  saturate(0.5 + (1.3 * (1 - height) - from_blade + 0.2) / light.pixel) * smoothstep(0, 0.3, height)
}

// How far the wind is bending things here, from -1 to 1.
pub fn wind(at: Vec2, time: F32) -> F32 {
  sin(time * 1.5 - at.x * 0.011 + at.y * 0.006) * (0.6 + sin(time * 0.37 - at.x * 0.003) * 0.4)
}
