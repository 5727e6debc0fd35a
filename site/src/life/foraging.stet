// What a bee does between leaving one door and reaching the next.
import shading { Vec2, vec2 }
import ../rules/honey { BeeId, HiveId, PuddleId, bee_count, changes_only, hive_count, max_load }
import ../rules/scent { Scent, percent, whole }
import ./hive { Lead }
import ./laws { is_an_outing, is_in_the_open }
import ./layout
import ./meadow { Patch, flowers_per_patch }
import ./robbing
import ./spills
import ./world { World }

const worthwhile_load = 7
const chance_of_getting_lost: F32 = 0.07

pub fn set_out(edit world: World, id: BeeId) {
  claim is_an_outing(old world, world, id)

  lead = choose_lead(edit world, id)
  world.bees[id].lead = none
  match lead {
    some(:ground(at)) => fly_out(edit world, id, at)
    some(:hive(victim)) if robbing.is_worth_it(edit world) => robbing.raid(edit world, id, victim)
    else => scout(edit world, id)
  }
}

// She goes back to what fed her last time, or follows a dance, or has no lead and has to scout. A
// robber's dance only draws those who have nothing better.
fn choose_lead(edit world: World, id: BeeId) -> Lead? {
  own = world.bees[id].lead
  if own is not none and world.dice.chance(loyalty(world, own)) { return own }
  if world.dice.chance(0.4) { return none }

  danced = world.hives[world.bees[id].home].watch_dances(edit world.dice)
  if danced is some(:hive(_)) and own is some(:ground(_)) { own } else { danced }
}

// Few bees give up a patch that has been watered.
fn loyalty(world: World, lead: Lead?) -> F32 {
  if lead is some(:ground(at)) and world.meadow.patch_at(at) is some(index) {
    if world.meadow.patches[index].water > 0 { return 0.93 }
  }

  0.6
}

// Something new and sweet turns the heads of some of the bees who are foraging nearby.
pub fn lure(edit world: World, at: Vec2) {
  claim identical(world, World { ..old world, dice: world.dice, bees: world.bees })
  claim every id: BeeId {
    (was, now) = (old world.bees[id], world.bees[id])
    identical(now, was)
      or (was.activity is :flying_out | :feeding and is_in_the_open(now) and now.scent == was.scent)
  }

  for id in 0..bee_count {
    is_foraging = world.bees[id].activity is :flying_out | :feeding
    is_near = (world.bees[id].at - at).length() < 340
    if is_foraging and is_near and world.dice.chance(0.45) { fly_out(edit world, id, at) }
  }
}

fn scout(edit world: World, id: BeeId) {
  claim is_an_outing(old world, world, id)

  (from, smell) = (world.bees[id].at, world.bees[id].scent)
  var choices = world.meadow.patches.map(patch => (patch.at, appeal(patch, from, smell)))
  for puddle in world.puddles {
    choices.push((puddle.at, puddle.stain / spills.stain_seconds * 2.5))
  }

  at = match world.dice.weighted(choices.map(choice => choice.1)) {
    some(index) => choices[index].0
    none => vec2(from.x, 720) + world.dice.within(170)
  }

  fly_out(edit world, id, at)
}

// A bee likes flowers that are near, that smell like her, and that have been watered.
fn appeal(patch: Patch, from: Vec2, smell: Scent) -> F32 {
  nearness = 1 / (1 + ((patch.at - from).length() / 420).powi(2))
  liking = 0.06 + F32(smell.share(patch.note)) / F32(whole)
  if patch.water > 0 { (liking + 1) * nearness.sqrt() * 2 } else { liking * nearness }
}

fn fly_out(edit world: World, id: BeeId, at: Vec2) {
  claim is_an_outing(old world, world, id)
  claim world.bees[id].role == old world.bees[id].role

  world.bees[id].goal = landing_spot(edit world, at)
  world.bees[id].begin(:flying_out)
}

fn landing_spot(edit world: World, at: Vec2) -> Vec2 {
  if spills.puddle_to_try(world, at) is some(puddle) {
    return spills.drinking_spot(edit world, puddle)
  }

  index = world.meadow.patch_at(at) else return at + world.dice.within(40)
  world.meadow.patches[index].flower(world.dice.below(flowers_per_patch))
}

pub fn land(edit world: World, id: BeeId) {
  slowness: F32 = if spills.puddle_to_try(world, world.bees[id].goal) is none { 1 } else { 3.5 }
  world.bees[id].begin(:feeding, world.dice.between(0.6, 1.5) * slowness)
}

pub fn finish_feeding(edit world: World, id: BeeId) {
  claim is_in_the_open(world.bees[id]) and laws.touches_one_bee(old world, world, id)
  claim identical(world.doors, old world.doors) and identical(world.hives, old world.hives)
  claim world.tallies == old world.tallies
  claim if old world.bees[id].activity == :feeding { laws.is_accounted_for(old world, world, id) }

  spec spot = old world.bees[id].goal
  spec had = old world.ledger.loads[id]

  // Where there's honey she drinks it, from the nearest puddle that covers the place.
  claim spills.is_clear_of_honey(old world, spot) or any puddle: PuddleId {
    drops = min(max_load - had, old world.ledger.puddles[puddle])
    spills.is_nearest_honey(old world, puddle, spot)
      and world.ledger.loads[id] == had + drops
      and changes_only(old world.ledger.puddles, world.ledger.puddles, puddle, -drops)
  }

  // On a flower that no honey covers, no spill makes any difference to what she gets, and if she
  // gets anything, she doesn't turn robber.
  claim if spills.is_clear_of_honey(old world, spot) and (old world).meadow.has_flower_at(spot) {
    world.ledger.puddles == old world.ledger.puddles
      and world.ledger.loads[id] == load_after_a_sip(old world, id)
      and (world.ledger.loads[id] == had
        or world.bees[id].role != :robber
        or old world.bees[id].role == :robber)
  }

  at = world.bees[id].goal
  if spills.puddle_to_try(world, at) is some(puddle) {
    finish_drinking(edit world, id, puddle)
  } else if not sip_nectar(edit world, id, at) {
    give_up_on_spot(edit world, id)
  } else if world.ledger.loads[id] < worthwhile_load {
    fly_out(edit world, id, at)
  } else {
    head_home(edit world, id)
  }
}

// What she would be carrying if she went by the flowers alone, and took no notice of any spill.
spec fn load_after_a_sip(world: World, id: BeeId) -> Size {
  var after = copy world
  _ = sip_nectar(edit after, id, world.bees[id].goal)
  after.ledger.loads[id]
}

// A bee who was promised honey and finds only its smell will look for it in the nearest hive.
fn finish_drinking(edit world: World, id: BeeId, puddle: PuddleId) {
  spills.drink(edit world, id, puddle)
  if world.ledger.loads[id] == 0 and world.dice.chance(0.3 + world.bees[id].boldness * 0.6) {
    robbing.try_nearest_hive(edit world, id)
  } else {
    head_home(edit world, id)
  }
}

// Returns whether there was any. A flower leaves its perfume on the bees that it feeds.
fn sip_nectar(edit world: World, id: BeeId, at: Vec2) -> Bool {
  index = world.meadow.patch_at(at) else return false
  flowerful = 2 + world.dice.below(4)
  nectar = world.meadow.sip(index, min(flowerful, max_load - world.ledger.loads[id]))
  if world.ledger.gather(id, nectar) == 0 { return false }

  world.this_second.nectar += nectar
  perfume = Scent.pure(world.meadow.patches[index].note)
  edit bee = world.bees[id]
  bee.scent = bee.scent.mix(perfume, 8 * percent)
  (bee.cargo_scent, bee.lead) = (perfume, :ground(world.meadow.patches[index].at))
  true
}

fn give_up_on_spot(edit world: World, id: BeeId) {
  world.bees[id].setbacks += 1
  world.bees[id].lead = none
  is_empty = world.ledger.loads[id] == 0
  if is_empty and world.bees[id].setbacks < 2 {
    scout(edit world, id)
  } else if is_empty and robbing.is_tempted(edit world, id) {
    robbing.try_nearest_hive(edit world, id)
  } else {
    head_home(edit world, id)
  }
}

// The hives look alike, so now and then she makes for the one next door.
pub fn head_home(edit world: World, id: BeeId) {
  claim is_an_outing(old world, world, id)
  claim world.bees[id].role != :robber or old world.bees[id].role == :robber

  home = world.bees[id].home
  world.bees[id].setbacks = 0
  if world.bees[id].role == :forager and world.dice.chance(chance_of_getting_lost) {
    world.bees[id].role = :lost
    fly_to(edit world, id, pick_neighbor(edit world, home))
  } else {
    fly_to(edit world, id, home)
  }
}

pub fn pick_neighbor(edit world: World, hive: HiveId) -> HiveId {
  goes_left = hive == hive_count - 1 or (hive > 0 and world.dice.chance(0.5))
  if goes_left { hive - 1 } else { hive + 1 }
}

pub fn fly_to(edit world: World, id: BeeId, hive: HiveId) {
  world.bees[id].goal = layout.door(hive) + vec2(0, 105) + world.dice.within(50) * vec2(1, 0.3)
  world.bees[id].begin(:flying_to(hive))
}
