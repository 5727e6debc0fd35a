// Spilled honey. It draws bees from every hive, smears them all with the same smell, and leaves
// them looking for more when it runs out.
import shading { Vec2, vec2 }
import ../rules/honey { BeeId, PuddleId, puddle_count }
import ../rules/scent { Scent, percent }
import ./foraging
import ./world { World }

pub const drops_in_a_spill = 1000
pub const stain_seconds: F32 = 16

const reach: F32 = 70

// The ledger has the honey that's in it. Once that's gone, the smell lingers for `stain` seconds.
pub data Puddle { at: Vec2 = Vec2.zero(), stain: F32 = 0, poured_at: Int = 0 }

// Half the width of a puddle. Like a patch of flowers, it's seen at a slant.
pub fn radius(drops: Size) -> F32 { min(F32(drops).sqrt() * 1.9, 110) }

// Honey that's poured on a puddle joins it. So does any that's poured while all are in use.
pub fn pour(edit world: World, at: Vec2) {
  unused = world.ledger.puddles.find(0)
  id: PuddleId = puddle_at(world, at) else unused else nearest(world, at)
  if id == unused { world.puddles[id] = Puddle { at, poured_at: world.tick } }
  world.puddles[id].stain = stain_seconds
  world.ledger.spill(id, drops_in_a_spill)
  foraging.lure(edit world, copy world.puddles[id].at)
}

fn nearest(world: World, at: Vec2) -> PuddleId {
  distances = world.puddles.map(puddle => (puddle.at - at).length())
  distances.find_where(distance => distance == distances.min()) else 0
}

// The puddle, wet or dry, that can be smelled at a place.
pub fn puddle_at(world: World, at: Vec2) -> PuddleId? {
  world.puddles.find_where(puddle => puddle.stain > 0 and (puddle.at - at).length() < reach)
}

// Bees drink from the rim.
pub fn landing_spot(edit world: World, id: PuddleId) -> Vec2 {
  rim = radius(world.ledger.puddles[id]).clamp(25, reach - 5)
  world.puddles[id].at + world.dice.within(1).normalize_or_zero() * vec2(rim, rim * 0.62)
}

pub fn drink(edit world: World, id: BeeId, puddle: PuddleId) {
  if world.ledger.lap_up(id, puddle) == 0 { return }

  edit bee = world.bees[id]
  bee.cargo_scent = Scent.pure(:honey)
  bee.scent = bee.scent.mix(bee.cargo_scent, 28 * percent)
  bee.lead = :ground(world.puddles[puddle].at)
}

pub fn fade(edit world: World, seconds: F32) {
  for id in 0..puddle_count {
    if world.ledger.puddles[id] == 0 {
      world.puddles[id].stain = max(world.puddles[id].stain - seconds, 0)
    }
  }
}
