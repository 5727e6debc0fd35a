// The bees, seen from above. Each wears her scent as the bands on her abdomen.
import gpu
import graphics { RenderPass }
import math { pi }
import shading {
  Quad, Rgb, Rgba, Vec2, direction, noise, saturate, sin, smoothstep, sqrt, srgb, vec2, white,
}
import ../life/bee { Bee, Role }
import ../life/door { guard_spot }
import ../life/layout
import ../life/records { Caller }
import ../life/world { World }
import ../rules/garrison { GapId, gap_count }
import ../rules/guard { full_alert }
import ../rules/honey { HiveId, Load, hive_count, max_load }
import ./bands { Bands }
import ./paint { Brush, Light, amber, cream, disk, ellipse, ink, stroke }

const fur = srgb(0x9a6a2c)
const wing_color = srgb(0xdcefff)

const sister_color = srgb(Caller.sister.hex)
const neighbor_color = srgb(Caller.neighbor.hex)
const robber_color = srgb(Caller.robber.hex)

// Each role has the color of the caller that such a bee usually is.
pub table color_of(role: Role) -> Rgb {
  :forager => sister_color
  :lost    => neighbor_color
  :robber  => robber_color
}

// `spread` is the angle of each wing from her tail, and `load` runs from 0 to 1.
data Figure {
  at: Vec2,
  facing: Vec2,
  size: F32,
  bands: Bands,
  spread: F32,
  load: F32 = 0,
  altitude: F32 = 0,
  opacity: F32 = 1,
  role: Role = :forager,
  halo: Rgb = white,
}

pub fn draw_grounded(edit pass: RenderPass, world: World, light: Light) {
  var figures = List<Figure>()
  for hive in 0..hive_count {
    for gap in 0..world.garrisons[hive].guards {
      figures.push(guard_figure(world, hive, gap, light.time))
    }
  }

  for id, bee in world.bees {
    if not bee.is_airborne() and bee.activity is not :indoors(_) {
      figures.push(figure_of(bee, world.ledger.loads[id]))
    }
  }

  draw(edit pass, figures, light)
}

pub fn draw_airborne(edit pass: RenderPass, world: World, light: Light) {
  var figures = List<Figure>()
  for id, bee in world.bees {
    if bee.is_airborne() { figures.push(figure_of(bee, world.ledger.loads[id])) }
  }

  draw(edit pass, figures, light)
}

fn draw(edit pass: RenderPass, figures: List<Figure>, light: Light) {
  // The halos go under all of the bees, so that in a crowd they hide nobody's bands.
  pass.draw_quads(
    gpu.Buffer.of(figures.filter(figure => figure.role != :forager)),
    :alpha,
    figure => Quad {
      center: figure.at,
      across: figure.facing * 21,
      down: figure.facing.perpendicular() * 14,
    },
    (pixel, figure) => figure.halo.with_alpha(
      smoothstep(0.5, 0.28, (pixel.uv - 0.5).length()) * 0.8 * figure.opacity
    ),
  )
  pass.draw_quads(
    gpu.Buffer.of(figures),
    :premultiplied,
    figure => Quad.square(figure.at + vec2(2, 4), 25 * figure.size),
    (pixel, figure) => figure.color_at(pixel.position_2d(), light),
  )
}

fn figure_of(bee: Bee, load: Load) -> Figure {
  Figure {
    at: bee.at,
    facing: direction(bee.heading),
    size: 1,
    bands: Bands.of(bee.scent),
    spread: if bee.is_airborne() { 1.25 + sin(bee.wobble * 17) * 0.3 } else { 0.72 },
    load: F32(load) / F32(max_load),
    altitude: if bee.is_airborne() { 1 } else { 0 },
    opacity: if bee.activity is :walking_in(_) {
      saturate(((bee.goal - bee.at).length() - 9) / 16)
    } else {
      1
    },
    role: bee.role,
    halo: color_of(bee.role),
  }
}

// Where each guard but the first waits, while her gap is closed and empty.
const waiting_spots = [vec2(-86, 13), vec2(80, 15), vec2(102, 21)]

// A guard leans in to sniff whoever is in her gap, and raises her wings as she grows alarmed.
fn guard_figure(world: World, hive: HiveId, gap: GapId, time: F32) -> Figure {
  alarm = F32(world.hives[hive].alertness) / F32(full_alert)
  fidget = sin(time * 9 + F32(gap + hive * gap_count) * 2)
  lean = match world.doors[hive].gaps[gap] {
    some(occupant) => smoothstep(0, 0.15, occupant.seconds_left) * (2.5 + fidget)
    none => 0
  }

  is_needed = gap < world.doors[hive].open_gaps or world.doors[hive].gaps[gap] is not none
  spot = if is_needed { guard_spot(gap) } else { waiting_spots[gap - 1] }
  Figure {
    at: layout.door(hive) + spot + vec2(0, lean - 5),
    facing: direction(pi / 2 + fidget * (0.04 + alarm * 0.16)),
    size: 1.25,
    bands: Bands.of(world.hives[hive].family),
    spread: 0.72 + alarm * (1 + fidget * 0.2),
  }
}

// Her own x axis runs from her tail to her head. She's symmetric, so y is folded.
fn Figure.color_at(self, place: Vec2, light: Light) -> Rgba {
  to_body = vec2(@facing.x, -@facing.y) / @size
  at = (place - @at).rotate(to_body)
  folded = vec2(at.x, at.y.abs())
  var brush = Brush { pixel: light.pixel / @size }

  under = (place - @at - vec2(1, 2) - vec2(4, 10) * @altitude).rotate(to_body)
  brush.shadow(
    ellipse(under + vec2(2, 0), vec2(11, 4.5)),
    2 + @altitude * 2,
    0.45 - @altitude * 0.15,
  )
  @paint_limbs(edit brush, folded)
  @paint_body(edit brush, at)
  @paint_wings(edit brush, folded)
  brush.color * @opacity
}

fn Figure.paint_limbs(self, edit brush: Brush, at: Vec2) {
  feeler =
    min(stroke(at, vec2(11, 1), vec2(14, 2), 0.4), stroke(at, vec2(14, 2), vec2(15.5, 4.5), 0.4))
  brush.fill(feeler, ink)
  if @altitude == 0 {
    fore = stroke(at, vec2(5, 2), vec2(9.5, 6.5), 0.5)
    brush.fill(min(fore, stroke(at, vec2(4, 2), vec2(4.5, 7.5), 0.5)), ink)
  }
}

fn Figure.paint_body(self, edit brush: Brush, at: Vec2) {
  // The bands bow toward her tail, as if they went round something plump.
  along = (2.6 - at.x - (sqrt(max(36 - at.y * at.y, 0)) - 4.5) * 0.4) / 16.5
  plumpness = 1.05 - (at.y / 6).powi(2) * 0.4
  stripes = @bands.color_at(along, brush.pixel / 16.5, 0.03)
  brush.outlined(ellipse(at + vec2(5.6, 0), vec2(8.8, 5.7)), stripes * plumpness, 1)

  // Her cargo is drawn as a drop that she holds in front of her.
  if @load > 0 {
    drop = at - vec2(13.5, 0)
    brush.outlined(disk(drop, 1.4 + @load * 2.2), amber * 1.15, 0.5)
    brush.fill(disk(drop - vec2(0.8, -0.9), 0.9), cream)
  }

  brush.fill(ellipse(at - vec2(9.4, 0), vec2(2.9, 3.7)), ink)
  brush.fill(ellipse(vec2(at.x - 10, at.y.abs() - 2), vec2(1.1, 0.7)), fur * 0.7)
  fuzz = noise(at * 1.7)
  brush.outlined(disk(at - vec2(4.4, 0), 3.2 + fuzz * 0.7), fur * (0.55 + fuzz * 0.5), 0.8)
}

fn Figure.paint_wings(self, edit brush: Brush, at: Vec2) {
  along_wing = (at - vec2(4.2, 2.2)).rotate(direction(@spread - pi))
  wing = ellipse(along_wing - vec2(7, 0), vec2(6.8, 2.7))
  brush.wash(wing_color, brush.coverage(wing) * (0.3 + smoothstep(-1, 0, wing) * 0.35))
}
