// The shadows of clouds, and the rain.
import graphics { RenderPass }
import shading { Rgb, Vec2, fract, noise, saturate, smoothstep, srgb, vec2, white }
import ./paint { Light, cell_random }

const cloud_shade = srgb(0xcfd9e6)
const raindrop = srgb(0xdcecff)

pub fn draw_rain(edit pass: RenderPass, light: Light) {
  if light.rainfall == 0 { return }

  pass.fill_with_alpha(:multiply, _ => white.mix(cloud_shade, light.rainfall).opaque())
  pass.fill_with_alpha(:alpha, pixel => {
    at = pixel.position_2d()
    raindrop.with_alpha(streaks(at, 1, light) * 0.4 + streaks(at + 300, 0.6, light) * 0.25)
  })
}

// The light on the landscape. The bees are spared it, so that their bands keep their true colors.
pub fn daylight(at: Vec2, in_window: Vec2, light: Light) -> Rgb {
  cloud = smoothstep(0.55, 0.85, noise(at * vec2(0.0017, 0.004) - vec2(light.time * 0.03, 7)))
  shade = max(cloud * smoothstep(120, 320, at.y) * light.lushness, light.rainfall)
  vignette = 1.1 - (in_window - vec2(0.5, 0.35)).length_squared() * 0.5
  white.mix(cloud_shade, shade) * vignette
}

// One sheet of rain. Each column falls from a different height, and has a drop in some of its
// cells.
fn streaks(at: Vec2, scale: F32, light: Light) -> F32 {
  column = (at.x + at.y * 0.22) / (26 * scale)
  fall = (at.y / scale - fract(light.time / 60) * 54_000) / 190 + cell_random(vec2(column, 0)).x * 9
  chance = cell_random(vec2(column, fall))
  if chance.x > light.rainfall * 0.7 { return 0 }

  off_center = (fract(column) - 0.1 - chance.y * 0.8).abs() * 26 * scale
  saturate(0.5 + (0.7 - off_center) / light.pixel) * smoothstep(0.72, 1, fract(fall))
}
