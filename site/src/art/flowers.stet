// The flowers, each of which has the color of the note that it smells of.
import gpu
import graphics { RenderPass }
import shading { Quad, Rgb, Rgba, Vec2, cos, mix, noise, random, saturate, smoothstep, srgb, vec2 }
import ../life/meadow { Meadow, flowers_per_patch }
import ../rules/scent { Note }
import ./backdrop { wind }
import ./paint { Brush, Light, disk, ellipse, ink, note_colors, stroke }

const stalk = srgb(0x6fb04a)
const watered_grass = srgb(0x2f7a3a)
const husk = srgb(0x6b4f2a)
const hay = srgb(0xd9d28a)
const seeds = srgb(0x4a2a12)

data Flower { at: Vec2, note: Note, color: Rgb, size: F32, bloom: F32, twist: F32 }

// `at` is where a cut flower was rooted.
data Stump { at: Vec2, size: F32, twist: F32 }

pub fn draw(edit pass: RenderPass, meadow: Meadow, light: Light) {
  // The grass stays green around a patch for as long as it's watered.
  pass.draw_quads(
    gpu.Buffer.of(meadow.patches.filter(patch => patch.water > 0)),
    :alpha,
    patch => Quad.rectangle(patch.at + vec2(0, 22), vec2(290, 200), 0),
    (pixel, patch) => {
      reach = (pixel.uv - 0.5).length() + noise(pixel.position_2d() * 0.06) * 0.1
      watered_grass.with_alpha(
        smoothstep(0.5, 0.3, reach) * saturate(patch.water / 10) * patch.growth * 0.9
      )
    },
  )
  pass.draw_quads(
    gpu.Buffer.of(stumps_in(meadow)),
    :premultiplied,
    stump => Quad.rectangle(stump.at, vec2(60, 36) * stump.size, 0),
    (pixel, stump) => stump.color_at(pixel.position_2d(), light),
  )
  pass.draw_quads(
    gpu.Buffer.of(flowers_in(meadow)),
    :premultiplied,
    flower => Quad.rectangle(flower.at + vec2(0, 12) * flower.size, vec2(52, 76) * flower.size, 0),
    (pixel, flower) => flower.color_at(pixel.position_2d(), light),
  )
}

// A patch is cut the moment that it dies, since the world may be paused. Its stubble then shrinks
// away.
fn stumps_in(meadow: Meadow) -> List<Stump> {
  meadow.patches
    .filter(patch => patch.is_dying and patch.growth > 0)
    .flat_map(patch => List.filled_by(flowers_per_patch, index => Stump {
      at: patch.flower(index) + vec2(0, 36),
      size: patch.growth,
      twist: random(index) * 40,
    }))
}

// What's left standing, and the stalk that has fallen beside it.
fn Stump.color_at(self, place: Vec2, light: Light) -> Rgba {
  at = (place - @at) / @size
  var brush = Brush { pixel: light.pixel / @size }
  brush.fill(stroke(at, vec2(0, 3), shading.direction(@twist) * vec2(26, 9), 1.1), hay * 0.6)
  brush.fill(stroke(at, Vec2.zero(), vec2(0, -8), 1.5), stalk * 0.6)
  brush.fill(disk(at - vec2(0, -8), 1.8), hay)
  brush.color
}

// A patch opens from its middle outward, and its flowers wither one by one.
fn flowers_in(meadow: Meadow) -> List<Flower> {
  var flowers = List<Flower>()
  for patch in meadow.patches {
    if patch.is_dying { continue }

    for index in 0..flowers_per_patch {
      chance = random(index + patch.at.x.to_int_clamped(-9999, 9999) * 31)
      grown = smoothstep(0, 0.5, patch.growth - F32(index) / F32(flowers_per_patch) * 0.5)
      if grown < 0.02 { continue }
      flowers.push(Flower {
        at: patch.flower(index),
        note: patch.note,
        color: note_colors[Int(patch.note)],
        size: grown * (0.85 + chance * 0.3),
        bloom: saturate(patch.bloom * 1.6 - chance * 0.6),
        twist: chance * 40,
      })
    }
  }

  flowers.sorted_by(flower => flower.at.y)
}

fn Flower.color_at(self, place: Vec2, light: Light) -> Rgba {
  at = (place - @at) / @size
  head = vec2(wind(@at, light.time) * 2 + (1 - @bloom) * cos(@twist) * 7, (1 - @bloom) * 9)
  var brush = Brush { pixel: light.pixel / @size }
  brush.shadow(ellipse(at - vec2(3, 36), vec2(15, 6)), 6, 0.3)
  @paint_stem(edit brush, at, head)
  if @note == :lavender {
    @paint_spike(edit brush, at - head)
  } else {
    @paint_head(edit brush, (at - head) * vec2(1, 1.15))
  }

  brush.color
}

fn Flower.paint_stem(self, edit brush: Brush, at: Vec2, head: Vec2) {
  green = husk.mix(stalk, @bloom) * (0.45 + cos(@twist) * 0.1)
  height = saturate((36 - at.y) / (36 - head.y))
  across = at.x - head.x * height * height
  brush.fill(max(across.abs() - 1.1, max(head.y - at.y, at.y - 36)), green)
  leaf = (vec2(across.abs(), at.y) - vec2(7, 27 + shading.sign(across) * 3)).rotate(
    shading.direction(0.7)
  )
  brush.fill(ellipse(leaf, vec2(8, 1.2 + @bloom * 2)), green * (1.2 - leaf.y * 0.12))
}

// The shape of a round flower. `notch` is how deeply the gaps between the petals are cut.
data Petals { count: F32, notch: F32, radius: F32, heart: F32, heart_color: Rgb }

table petals_of(note: Note) -> Petals {
  :poppy      => Petals { count: 5, notch: 0.2, radius: 15, heart: 3.6, heart_color: ink }
  :sunflower  => Petals { count: 14, notch: 0.34, radius: 18, heart: 7.5, heart_color: seeds }
  :cornflower => Petals { count: 8, notch: 0.55, radius: 15, heart: 3.4, heart_color: indigo }
  else        => Petals { count: 11, notch: 0.5, radius: 14.5, heart: 4.4, heart_color: yolk }
}

const indigo = srgb(0x27308f)
const yolk = srgb(0xf7b912)

fn Flower.paint_head(self, edit brush: Brush, at: Vec2) {
  petals = petals_of(@note)
  lobe = cos((at.y.atan2(at.x + 0.001) + @twist) * petals.count / 2).abs()
  reach = petals.radius * mix(0.42, 1, @bloom) * (1 - petals.notch * (1 - lobe.sqrt()))
  color = husk.mix(@color, 0.12 + @bloom * 0.8)
  brush.shadow(disk(at - vec2(1, 3), reach), 3, 0.3)
  brush.fill(disk(at, reach), color * (0.5 + lobe * 0.2 + at.length() / petals.radius * 0.35))
  heart = husk.mix(petals.heart_color, 0.4 + @bloom * 0.6)
  brush.fill(disk(at, petals.heart * mix(0.7, 1, @bloom)), heart * (1 - (at.x + at.y) * 0.05))
}

fn Flower.paint_spike(self, edit brush: Brush, at: Vec2) {
  color = husk.mix(@color, 0.12 + @bloom * 0.85)
  for tier in 0..5 {
    width = (5.2 - F32(tier) * 0.75) * mix(0.5, 1, @bloom)
    bud = vec2(at.x.abs() - width * 0.75, at.y - 12 + F32(tier) * 6.6)
    brush.shadow(disk(bud - vec2(0, 2), width), 2, 0.25)
    brush.fill(disk(bud, width), color * (0.65 + F32(tier) * 0.08 - bud.y * 0.05))
  }
}
