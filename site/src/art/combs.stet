// The combs behind each hive's window. Their cells show its honey, and their top bars the smell of
// their wax.
import gpu
import graphics { RenderPass }
import math { pi }
import shading { Quad, Rgba, Vec2, fract, sin, smoothstep, srgb, vec2 }
import ../life/keeper { Slot }
import ../life/layout { comb_size }
import ../life/world { World }
import ../rules/honey { combs_per_hive, hive_count }
import ./bands { Bands }
import ./paint { Brush, Light, amber, box, cell_random, cream, disk }

const wax = srgb(0xb8873a)
const empty_cell = srgb(0x3a230f)
const cell_width: F32 = 8.4

// The store at which every cell is full.
const brimming: F32 = 3200

// Two combs that have changed places, and are shown on their way. `progress` runs from 0 to 1.
pub data Swap { first: Slot, second: Slot, progress: F32 = 0 }

data Comb { center: Vec2, smell: Bands, fullness: F32 }

pub fn draw(edit pass: RenderPass, world: World, swap: Swap?, light: Light) {
  var combs = List<Comb>(), in_the_air = List<Comb>()
  for hive in 0..hive_count {
    for place in 0..combs_per_hive {
      comb = Comb {
        center: layout.comb_center(hive, place),
        smell: Bands.of(world.hives[hive].combs[place].smell),
        fullness: F32(world.ledger.stores[hive]) / brimming,
      }

      match swap?.carrying(Slot { hive, comb: place }) {
        some(center) => in_the_air.push(Comb { ..comb, center })
        none => combs.push(comb)
      }
    }
  }

  pass.draw_quads(
    gpu.Buffer.of(combs + in_the_air),
    :premultiplied,
    comb => Quad.rectangle(comb.center, comb_size + 6, 0),
    (pixel, comb) => comb.color_at(pixel.position_2d() - comb.center, light),
  )
}

// Where a comb has got to, if it's still on its way to this slot. Of two that are swapped, one goes
// high and the other low.
fn Swap.carrying(self, to: Slot) -> Vec2? {
  if to != @first and to != @second { return none }

  (from, lift) = if to == @first { (@second, F32(-130)) } else { (@first, F32(60)) }
  eased = smoothstep(0, 1, @progress)
  straight =
    layout.comb_center(from.hive, from.comb).mix(layout.comb_center(to.hive, to.comb), eased)
  straight + vec2(0, sin(eased * pi) * lift)
}

fn Comb.color_at(self, at: Vec2, light: Light) -> Rgba {
  var brush = Brush { pixel: light.pixel }
  brush.outlined(box(at, comb_size / 2 - 1, 2), wax, 1)

  in_cell = from_cell_center(at / cell_width) * cell_width
  center = at - in_cell
  height = (comb_size.y / 2 - center.y) / (comb_size.y - 14)
  is_full = height + cell_random(center + 0.3).x * 0.14 - 0.1 < @fullness
  hexagon = max(in_cell.x.abs(), in_cell.abs().dot(vec2(0.5, 0.866))) - cell_width * 0.41
  inside = max(hexagon, box(at, comb_size / 2 - 3, 1))
  brush.fill(inside, if is_full { amber * (1.05 + in_cell.y * 0.09) } else { empty_cell })
  if is_full {
    brush.wash(cream, brush.coverage(max(disk(in_cell + 1.2, 0.9), inside)) * 0.7)
  }

  along = at.x / (comb_size.x - 2) + 0.5
  bar = box(at - vec2(0, 7 - comb_size.y / 2), vec2(comb_size.x / 2 - 1, 6), 2)
  brush.outlined(bar, @smell.color_at(along, light.pixel / comb_size.x, 0.012), 1)
  brush.color
}

// The centers of a honeycomb's cells are those of two rectangular grids, one offset from the other.
fn from_cell_center(at: Vec2) -> Vec2 {
  period = vec2(1, 1.732)
  first = ((at / period).map(fract) - 0.5) * period
  second = ((at / period + 0.5).map(fract) - 0.5) * period
  if first.length_squared() < second.length_squared() { first } else { second }
}
