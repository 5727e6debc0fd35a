// Spilled honey. It draws bees from every hive, smears them all with the same smell, and leaves
// them looking for more when it runs out.
import shading { Vec2, exp, noise, vec2 }
import ../rules/honey { BeeId, PuddleId, puddle_count }
import ../rules/scent { Scent, percent }
import ./foraging
import ./layout { ground_near }
import ./refusal { Refusal }
import ./world { World, tick_seconds }

pub const drops_in_a_spill = 1000
pub const stain_seconds: F32 = 16

// Like a patch of flowers, a puddle is seen at a slant.
pub const slant = vec2(1, 0.62)

// A bee can smell a puddle, or its stain, this far from its middle.
const smelling_range: F32 = 70
const puddle_ids: List<PuddleId> = List.filled_by(puddle_count, id => PuddleId(id))

// The ledger has the honey that's in it. Once that's gone, the smell lingers for `stain` seconds.
pub data Puddle { at: Vec2 = Vec2.zero(), stain: F32 = 0, poured_at: Int = 0 }

// Half the width of a puddle that has finished spreading.
pub fn radius(drops: Size) -> F32 { min(F32(drops).sqrt() * 1.9, 110) }

// Honey is thick, so it begins at half its width, and takes a second or two to spread.
pub fn Puddle.spread(self, tick: Int) -> F32 {
  1 - exp(F32(@poured_at - tick) * tick_seconds * 2) * 0.5
}

pub fn wet_radius(world: World, id: PuddleId) -> F32 {
  radius(world.ledger.puddles[id]) * world.puddles[id].spread(world.tick)
}

// The radius at which a puddle's wavy edge would pass through a place. The picture is drawn from
// this too, so honey is just where the viewer sees it.
pub fn radius_to_reach(middle: Vec2, place: Vec2) -> F32 {
  offset = (place - middle) / slant
  offset.length() * (0.84 + noise(offset.normalize_or_zero() * 1.6 + middle) * 0.34)
}

pub fn covers(world: World, id: PuddleId, at: Vec2) -> Bool {
  not is_dry(world, id) and radius_to_reach(world.puddles[id].at, at) < wet_radius(world, id)
}

// A tap on honey joins it, even where that has spread beyond the meadow. Any other counts as a tap
// at the nearest place in the meadow, and joins honey there, or makes a puddle if one is spare.
pub fn pour(edit world: World, tap: Vec2) {
  claim lands_at(old world, world, spot_for(old world, tap))
  claim fails == has_no_room(old world, spot_for(old world, tap))
  claim if fails { identical(world, old world) }

  at = ground_near(tap)
  id = honey_at(world, tap)
    else honey_at(world, at)
    else faintest_stain(world)
    else fail Refusal.no_puddle_to_spare
  if is_dry(world, id) { world.puddles[id] = Puddle { at, poured_at: world.tick } }
  world.puddles[id].stain = stain_seconds
  world.ledger.spill(id, drops_in_a_spill)
  foraging.lure(edit world, copy world.puddles[id].at)
}

// The place that a tap counts as.
pub spec fn spot_for(world: World, tap: Vec2) -> Vec2 {
  if is_clear_of_honey(world, tap) { ground_near(tap) } else { tap }
}

// Any honey that's new has joined the nearest puddle whose honey was under the tap. Only if there
// was none has it made a puddle, exactly there.
pub spec fn lands_at(before: World, after: World, at: Vec2) -> Bool {
  every id: PuddleId {
    if after.ledger.puddles[id] == before.ledger.puddles[id] {
      identical(after.puddles[id], before.puddles[id])
    } else if before.ledger.puddles[id] == 0 {
      identical(after.puddles[id].at, at) and is_clear_of_honey(before, at)
    } else {
      is_nearest_honey(before, id, at) and identical(after.puddles[id].at, before.puddles[id].at)
    }
  }
}

pub spec fn is_clear_of_honey(world: World, at: Vec2) -> Bool {
  every id: PuddleId { not covers(world, id, at) }
}

pub spec fn is_nearest_honey(world: World, id: PuddleId, at: Vec2) -> Bool {
  covers(world, id, at) and every other: PuddleId {
    not (covers(world, other, at) and distance_to(world, other, at) < distance_to(world, id, at))
  }
}

// Every puddle is wet, and the tap is on none of them.
pub spec fn has_no_room(world: World, at: Vec2) -> Bool {
  is_clear_of_honey(world, at) and every id: PuddleId { world.ledger.puddles[id] > 0 }
}

fn is_dry(world: World, id: PuddleId) -> Bool { world.ledger.puddles[id] == 0 }

fn distance_to(world: World, id: PuddleId, at: Vec2) -> F32 { (world.puddles[id].at - at).length() }

fn faintest_stain(world: World) -> PuddleId? {
  puddle_ids.filter(id => is_dry(world, id)).min_by(id => world.puddles[id].stain)
}

// Of the puddles whose honey covers a place, the one with the nearest middle.
fn honey_at(world: World, at: Vec2) -> PuddleId? {
  claim if result is some(id) {
    is_nearest_honey(world, id, at)
  } else {
    is_clear_of_honey(world, at)
  }

  var found: PuddleId? = none
  for id in 0..puddle_count {
    invariant if found is some(nearest) { covers(world, nearest, at) }
    invariant every earlier in 0..id {
      not covers(world, earlier, at)
        or (found is some(nearest) and not is_nearer(world, earlier, nearest, at))
    }

    if not covers(world, id, at) { continue }
    if found is some(nearest) and not is_nearer(world, id, nearest, at) { continue }
    found = id
  }

  found
}

fn is_nearer(world: World, id: PuddleId, other: PuddleId, at: Vec2) -> Bool {
  distance_to(world, id, at) < distance_to(world, other, at)
}

// The puddle or stain that a bee at a place would try to drink from. Honey comes before a flower,
// and a flower before what she can only smell. By smell she picks the nearest wet puddle, or else
// the nearest stain.
pub fn puddle_to_try(world: World, at: Vec2) -> PuddleId? {
  if honey_at(world, at) is some(id) { return id }

  smelled = try puddle_ids
    .filter(id => world.puddles[id].stain > 0 and distance_to(world, id, at) < smelling_range)
    .min_by(id => (is_dry(world, id), distance_to(world, id, at)))
  if world.meadow.has_flower_at(at) { none } else { smelled }
}

// Bees drink from the rim. Among flowers they wade in, or the honey would shrink away from them,
// and its last drops would never be drunk.
pub fn drinking_spot(edit world: World, id: PuddleId) -> Vec2 {
  (middle, way) = (world.puddles[id].at, world.dice.within(1).normalize_or_zero())
  rim = middle + way * (slant * radius(world.ledger.puddles[id]).clamp(25, smelling_range - 5))
  must_wade = not is_dry(world, id) and world.meadow.has_flower_at(rim)
  if must_wade { middle + way * slant * wet_radius(world, id) / 2 } else { rim }
}

pub fn drink(edit world: World, id: BeeId, puddle: PuddleId) {
  if world.ledger.lap_up(id, puddle) == 0 { return }

  edit bee = world.bees[id]
  bee.cargo_scent = Scent.pure(:honey)
  bee.scent = bee.scent.mix(bee.cargo_scent, 28 * percent)
  bee.lead = :ground(world.puddles[puddle].at)
}

pub fn fade(edit world: World, seconds: F32) {
  for id in 0..puddle_count {
    if is_dry(world, id) {
      world.puddles[id].stain = max(world.puddles[id].stain - seconds, 0)
    }
  }
}
