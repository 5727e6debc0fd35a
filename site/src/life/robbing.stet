// How an honest forager turns robber, and what she does with her chance.
import shading { saturate }
import ../rules/colony
import ../rules/guard { Arrival, full_alert }
import ../rules/honey { BeeId, HiveId, changes_only, max_load }
import ./foraging
import ./layout
import ./records { Tally }
import ./world { World }

// A bee who has found nothing may try a neighbor's door instead. That's likelier if she's bold, and
// if her own hive is running short, by a measure that's the same for every hive.
pub fn is_tempted(edit world: World, id: BeeId) -> Bool {
  store = world.ledger.stores[world.bees[id].home]
  hunger = saturate(1.2 - F32(store) / F32(colony.strong.first_store))
  world.dice.chance(world.bees[id].boldness.powi(2) * (0.5 + hunger * 0.3))
}

// Flowers are safer than guards, so the more that are out, the fewer bees follow a robber's lead.
pub fn is_worth_it(edit world: World) -> Bool {
  world.dice.chance(1 - world.weather.lushness * 0.75)
}

pub fn try_nearest_hive(edit world: World, id: BeeId) {
  home = world.bees[id].home
  nearest = layout.nearest_hive(world.bees[id].at + world.dice.within(200))
  victim = if nearest == home { foraging.pick_neighbor(edit world, home) } else { nearest }
  raid(edit world, id, victim)
}

pub fn raid(edit world: World, id: BeeId, victim: HiveId) {
  (world.bees[id].role, world.bees[id].setbacks) = (:robber, 0)
  foraging.fly_to(edit world, id, victim)
}

// She takes the wax's smell home with its honey, and there it helps her sisters to pass as well.
pub fn plunder(edit world: World, id: BeeId, victim: HiveId) {
  spec haul = min(max_load - (old world).ledger.loads[id], (old world).ledger.stores[victim])

  // The haul goes from that hive to that bee, and no other honey moves.
  claim changes_only(old world.ledger.stores, world.ledger.stores, victim, -haul)
  claim changes_only(old world.ledger.loads, world.ledger.loads, id, haul)
  claim world.ledger.puddles == old world.ledger.puddles
  claim world.ledger.eaten == old world.ledger.eaten

  // The books charge the loss to the victim, and name the robber's own hive as the thief.
  claim every hive, was in old world.tallies {
    world.tallies[hive] == Tally {
      ..was,
      drops_lost: was.drops_lost + (if hive == victim { haul } else { 0 }),
      drops_looted: was.drops_looted + (if hive == old world.bees[id].home { haul } else { 0 }),
    }
  }

  // The victim is alarmed, and nobody else. A raid on an empty hive changes nothing at all.
  claim if haul > 0 and (old world).hives[victim].alertness < full_alert {
    world.hives[victim].alertness > (old world).hives[victim].alertness
  }

  claim every hive, was in old world.hives { hive == victim or identical(world.hives[hive], was) }
  claim every arrival: Arrival {
    (old world).hives[victim].admits(arrival) or not world.hives[victim].admits(arrival)
  }

  claim if haul == 0 { identical(world, old world) }

  drops = world.ledger.steal(id, victim)
  if drops == 0 { return }

  world.hives[victim].notice_theft()
  world.tallies[victim].drops_lost += drops
  world.tallies[world.bees[id].home].drops_looted += drops
  world.bees[id].cargo_scent = world.hives[victim].smell()
  world.bees[id].lead = :hive(victim)
}

// A bold robber tries the same door several times before she goes home with nothing.
pub fn persists(world: World, id: BeeId) -> Bool {
  F32(world.bees[id].setbacks) < 1 + world.bees[id].boldness * 3.5
}
