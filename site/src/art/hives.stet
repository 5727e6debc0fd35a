// The hives. Each has its family smell over the gaps of its door, a feeder on one side, and on the
// other a flag that climbs with its alertness.
import gpu
import graphics { RenderPass }
import shading { Quad, Rgb, Rgba, Vec2, fract, mix, noise, sin, smoothstep, srgb, vec2 }
import ../life/door { guard_spot }
import ../life/layout
import ../life/world { World }
import ../rules/garrison { gap_count }
import ../rules/guard { full_alert }
import ../rules/honey { drops_in_a_feed, hive_count }
import ../rules/scent
import ./bands { Bands }
import ./paint { Brush, Light, amber, box, cream, disk, ink, note_colors, stroke }

const whitewash = srgb(0xf0e4c6)
const timber = srgb(0xa88a68)
const dark_timber = srgb(0x6b4526)
const calm = srgb(0x6fdc8c)
const wary = srgb(0xffc53d)
const alarmed = srgb(0xff2a3c)
const new_plank = srgb(0xffe2a6)
const glass = srgb(0xdcefff)

// `alarm` is the alertness and `syrup` the feeder's level, each from 0 to 1.
data House {
  door: Vec2,
  family: Bands,
  alarm: F32,
  trim: Rgb,
  open_gaps: F32,
  guards: F32,
  syrup: F32,
}

pub fn draw(edit pass: RenderPass, world: World, light: Light) {
  houses = List.filled_by(hive_count, id => House {
    door: layout.door(id),
    family: Bands.of(world.hives[id].family),
    alarm: F32(world.hives[id].alertness) / F32(full_alert),
    trim: note_colors[Int(scent.flowers[id])].mix(dark_timber, 0.45) * 0.8,
    open_gaps: F32(world.doors[id].open_gaps),
    guards: F32(world.garrisons[id].guards),
    syrup: F32(world.ledger.feeders[id]) / F32(drops_in_a_feed),
  })

  pass.draw_quads(
    gpu.Buffer.of(houses),
    :premultiplied,
    house => Quad.rectangle(house.door + vec2(20, -62), vec2(340, 410), 0),
    (pixel, house) => house.color_at(pixel.position_2d() - house.door, light),
  )
}

fn House.color_at(self, at: Vec2, light: Light) -> Rgba {
  var brush = Brush { pixel: light.pixel }
  brush.shadow(box(at - vec2(12, 48), vec2(128, 72), 30), 16, 0.5)
  @paint_flag(edit brush, at, light.time)
  paint_board(edit brush, at)
  @paint_feeder(edit brush, at - layout.feeder_spot)
  paint_walls(edit brush, at)
  @paint_roof(edit brush, at)
  @paint_door(edit brush, at)

  banner = box(at - vec2(0, -48), vec2(98, 13), 5)
  brush.outlined(banner, @family.color_at(at.x / 196 + 0.5, light.pixel / 196, 0.008), 2)
  brush.color
}

fn paint_board(edit brush: Brush, at: Vec2) {
  brush.outlined(box(vec2(at.x.abs() - 104, at.y - 108), vec2(6, 14), 2), dark_timber * 0.7, 1.2)
  brush.outlined(box(at - vec2(0, 99), vec2(127, 6), 4), dark_timber, 1.5)

  // The board widens toward the viewer, and its planks fan out with it.
  across = at.x / (1 + at.y * 0.0016)
  grain =
    noise(vec2(across * 0.35, at.y * 0.03)) * 0.14 + noise(vec2((across / 37).floor(), 0)) * 0.2
  crack = smoothstep(0.47, 0.5, (fract(across / 37) - 0.5).abs())
  shade = 0.6 + smoothstep(0, 36, at.y) * 0.3
  brush.outlined(
    box(vec2(across, at.y - 47), vec2(111, 50), 4),
    timber * (shade + grain - crack * 0.35),
    1.5,
  )
}

fn paint_walls(edit brush: Brush, at: Vec2) {
  siding = 0.82 + fract(at.y / 22) * 0.14 + noise(at * vec2(0.03, 0.5)) * 0.06
  under_eaves = 0.55 + smoothstep(-200, -176, at.y) * 0.45
  brush.outlined(
    box(at - vec2(0, -100), vec2(112, 100), 3),
    whitewash * (siding * under_eaves),
    1.5,
  )
  brush.outlined(box(at - vec2(0, -126), vec2(101, 54), 4), dark_timber * 0.12, 2)
}

fn House.paint_roof(self, edit brush: Brush, at: Vec2) {
  below_ridge = (at.y + 252 - at.x.abs() * 0.4) * 0.93
  gable = max(-below_ridge, at.y + 194)
  brush.outlined(
    max(gable, at.x.abs() - 118),
    whitewash * (0.45 + smoothstep(4, 26, below_ridge) * 0.4),
    1.5,
  )
  eaves = stroke(vec2(at.x.abs(), at.y), vec2(0, -252), vec2(126, -201), 8)
  brush.outlined(eaves, @trim * (1 - below_ridge * 0.045), 1.5)
}

// The doorway glows when the guards are alarmed.
fn House.paint_door(self, edit brush: Brush, at: Vec2) {
  glow = alarmed * (@alarm * smoothstep(-24, 4, at.y) * 0.5)
  brush.outlined(box(at - vec2(0, -15), vec2(72, 15), 4), dark_timber, 1.5)
  for gap in 0..gap_count { @paint_gap(edit brush, at - guard_spot(gap), F32(gap), glow) }
  brush.wash(alarmed, @alarm * 0.4 * smoothstep(1, 0, (at / vec2(112, 50)).length()))
}

// A closed gap is boarded up. An open one with no guard has an amber frame, and an empty ring where
// she would stand, which is what `at` is measured from.
fn House.paint_gap(self, edit brush: Brush, at: Vec2, gap: F32, glow: Rgb) {
  in_hole = at - vec2(0, -27)
  hole = box(in_hole, vec2(14, 13), 4)
  if gap >= @open_gaps {
    brush.outlined(hole, new_plank, 1)
    brush.fill(max(hole, (in_hole.y.abs() - 4.5).abs() - 0.5), dark_timber)
  } else {
    brush.outlined(hole, ink * 0.3 + glow, 1)
    if gap >= @guards {
      brush.outlined(min((hole + 2).abs() - 2, disk(at, 8).abs() - 1.5), amber, 0.8)
    }
  }
}

fn House.paint_feeder(self, edit brush: Brush, at: Vec2) {
  brush.outlined(box(at - vec2(2, 35), vec2(16, 4), 2), dark_timber, 1.5)
  brush.outlined(box(at, vec2(12, 31), 6), glass, 1.5)
  if @syrup > 0 {
    brush.fill(max(box(at, vec2(10, 28), 4), mix(27, -28, @syrup) - at.y), amber)
  }

  brush.wash(cream, brush.coverage(stroke(at, vec2(-6, -20), vec2(-6, 8), 1.2)) * 0.7)
  brush.outlined(box(at - vec2(0, -33), vec2(10, 4), 2), @trim, 1.5)
}

fn House.paint_flag(self, edit brush: Brush, at: Vec2, time: F32) {
  from_hoist = at - vec2(137, mix(-22, -196, @alarm))
  ripple = from_hoist.x * 0.17 - time * 5 + @door.x
  off_center = (from_hoist.y - sin(ripple) * from_hoist.x * 0.08).abs()
  pennant = max(off_center - 15 + from_hoist.x * 0.33, -from_hoist.x)
  color = calm.mix(wary, smoothstep(0.05, 0.25, @alarm)).mix(alarmed, smoothstep(0.25, 0.5, @alarm))
  brush.outlined(pennant, color * (0.85 + sin(ripple + 1) * 0.15), 1.2)
  brush.outlined(stroke(at, vec2(136, 30), vec2(136, -216), 1.8), cream * 0.7, 1.2)
  brush.outlined(disk(at - vec2(136, -219), 4), wary, 1.2)
}
