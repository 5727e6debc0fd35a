// The tools that every shader here paints with. A shape is given by the distance from a pixel to
// its outline, which is negative inside it.
import shading {
  Rgb, Rgba, Vec2, black, floor, random, saturate, smoothstep, srgb, transparent, vec2,
}
import ../rules/scent { Note, Scent }

// The conditions for one frame. `pixel` is the width of one pixel, in the world's units.
pub data Light { time: F32, lushness: F32, rainfall: F32, pixel: F32 }

pub const ink = srgb(0x24170f)
pub const amber = srgb(0xf5a01a)
pub const cream = srgb(0xfff3d0)

// One pixel's color, built up from back to front. It's premultiplied by its alpha.
pub data Brush { pixel: F32, color: Rgba = transparent }

pub fn Brush.coverage(self, distance: F32) -> F32 { saturate(0.5 - distance / @pixel) }

pub fn Brush.wash(edit self, color: Rgb, opacity: F32) {
  @color = @color.mix(color.opaque(), opacity)
}

pub fn Brush.fill(edit self, distance: F32, color: Rgb) { @wash(color, @coverage(distance)) }

pub fn Brush.outlined(edit self, distance: F32, color: Rgb, line: F32) {
  @fill(distance - line, ink)
  @fill(distance, color)
}

pub fn Brush.shadow(edit self, distance: F32, blur: F32, darkness: F32) {
  @wash(black, smoothstep(blur, -blur, distance) * darkness)
}

pub fn disk(at: Vec2, radius: F32) -> F32 { at.length() - radius }

// This is only close to the true distance near the outline, which is where it matters.
pub fn ellipse(at: Vec2, radii: Vec2) -> F32 {
  scaled = (at / radii).length()
  (scaled - 1) * max(scaled, 0.001) / max((at / (radii * radii)).length(), 0.001 / radii.x)
}

pub fn box(at: Vec2, half_size: Vec2, rounding: F32) -> F32 {
  beyond = at.abs() - half_size + rounding
  beyond.max(Vec2.zero()).length() + min(max(beyond.x, beyond.y), 0) - rounding
}

pub fn stroke(at: Vec2, from: Vec2, to: Vec2, radius: F32) -> F32 {
  along = saturate((at - from).dot(to - from) / (to - from).length_squared())
  (at - from.mix(to, along)).length() - radius
}

// Two random numbers from 0 to 1, which are the same all over one square of the unit grid.
pub fn cell_random(at: Vec2) -> Vec2 {
  seed =
    floor(at.x).to_int_clamped(-9999, 9999) * 2 + floor(at.y).to_int_clamped(-9999, 9999) * 40_000
  vec2(random(seed), random(seed + 1))
}

pub const note_colors: [Rgb; 6] = [
  srgb(Note.poppy.hex),
  srgb(Note.sunflower.hex),
  srgb(Note.cornflower.hex),
  srgb(Note.daisy.hex),
  srgb(Note.lavender.hex),
  srgb(Note.honey.hex),
]
