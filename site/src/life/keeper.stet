// What the viewer, as beekeeper, can do to the world.
import shading { Vec2 }
import ../rules/guard { Alertness }
import ../rules/honey { BeeId, HiveId, have_traded }
import ../rules/scent { Note }
import ./door { OpenGaps }
import ./fairness { is_calling }
import ./foraging
import ./hive { CombId }
import ./laws { is_welcome, queues_are_in_order }
import ./layout { bed_near }
import ./meadow { spares_the_watered }
import ./refusal { Refusal }
import ./spills
import ./weather { Season }
import ./world { World }

pub data Slot { hive: HiveId, comb: CombId }

pub type Order =
  | plant(at: Vec2, note: Note)
  | mow(at: Vec2)
  | spill(at: Vec2)
  | swap(first: Slot, second: Slot)
  | keep_alert(hive: HiveId, least: Alertness)
  | set_entrance(hive: HiveId, open_gaps: OpenGaps)
  | feed(HiveId)
  | begin(Season)

// Fails with a Refusal if there's no room for what's ordered.
pub fn obey(edit world: World, order: Order) {
  claim if fails { identical(world, old world) }
  claim fails == match order {
    :plant(_, _) => (old world).meadow.has_no_room()
    :spill(at) => spills.has_no_room(old world, spills.spot_for(old world, at))
    :feed(hive) => (old world).ledger.feeders[hive] > 0
    else => false
  }

  claim if queues_are_in_order(old world) { queues_are_in_order(world) }
  claim every id: BeeId { laws.passes_no_guard(old world.bees[id], world.bees[id]) }

  // An entrance is set at once, on its own hive alone.
  claim order is :set_entrance(_, _) or identical(world.doors, old world.doors)
  claim every hive, was in old world.doors {
    world.doors[hive].open_gaps
      == if order is :set_entrance(chosen, open) and chosen == hive { open } else { was.open_gaps }
  }

  // No order touches a queue, a guard, or a bee who's at a door or on her way to one.
  claim every hive, was in old world.doors {
    world.doors[hive].queue() == was.queue() and identical(world.doors[hive].gaps, was.gaps)
  }

  claim identical(world.garrisons, old world.garrisons)
  claim every id, was in old world.bees { identical(world.bees[id], was) or not is_calling(was) }

  // Only a swap moves a hive's honey, only a spill or a feed adds any, and none counts as a theft.
  claim match order {
    :swap(first, second) => have_traded(old world.ledger, world.ledger, first.hive, second.hive)
    else => world.ledger.stores == old world.ledger.stores
  }

  claim world.ledger.puddles.sum()
    == old world.ledger.puddles.sum()
      + (if succeeds and order is :spill(_) { spills.drops_in_a_spill } else { 0 })
  claim world.ledger.loads == old world.ledger.loads
    and world.ledger.eaten == old world.ledger.eaten
  claim world.tallies == old world.tallies
  claim if order is :spill(at) {
    spills.lands_at(old world, world, spills.spot_for(old world, at))
  }

  claim if order is :spill(at) and not spills.is_clear_of_honey(old world, at) {
    succeeds and spills.lands_at(old world, world, at)
  }

  claim order is :mow(_) or spares_the_watered(old world.meadow.patches, world.meadow.patches)

  // A feed goes into that hive's feeder and its books, and no other order touches either.
  claim every hive: HiveId {
    syrup = if succeeds and order is :feed(chosen) and chosen == hive { 500 } else { 0 }
    world.ledger.feeders[hive] == (old world).ledger.feeders[hive] + syrup
      and world.ledger.fed[hive] == (old world).ledger.fed[hive] + syrup
  }

  // Syrup has no smell, and lures nobody.
  claim if order is :feed(_) {
    identical(world, World { ..old world, ledger: world.ledger })
  }

  // A slider acts at once, and on its own hive alone.
  claim every hive, was in old world.hives {
    now = world.hives[hive]
    if order is :keep_alert(chosen, least) and chosen == hive {
      now.least_alertness == least and now.alertness == max(was.alertness, least)
    } else {
      now.least_alertness == was.least_alertness and now.alertness == was.alertness
    }
  }

  // No order opens a door, there and then, to a bee who would have been refused.
  claim every hive: HiveId {
    every id: BeeId {
      is_welcome(old world, id, hive) or not is_welcome(world, id, hive)
    }
  }

  match order {
    :plant(at, note) => plant(edit world, bed_near(at), note)
    :mow(at) => world.meadow.mow(at)
    :spill(at) => spills.pour(edit world, at)
    :swap(first, second) => swap_combs(edit world, first, second)
    :keep_alert(hive, least) => world.hives[hive].keep_alert(least)
    :set_entrance(hive, open_gaps) => world.doors[hive].set_entrance(open_gaps)
    :feed(hive) => feed(edit world, hive)
    :begin(season) => world.begin(season)
  }
}

fn plant(edit world: World, at: Vec2, note: Note) {
  world.meadow.plant(at, note)
  foraging.lure(edit world, at)
}

fn feed(edit world: World, hive: HiveId) {
  if world.ledger.feeders[hive] > 0 { fail Refusal.feeder_in_use }
  world.ledger.feed(hive)
}

fn swap_combs(edit world: World, first: Slot, second: Slot) {
  first_comb = world.hives[first.hive].combs[first.comb]
  second_comb = world.hives[second.hive].combs[second.comb]
  world.hives[first.hive].replace_comb(first.comb, second_comb)
  world.hives[second.hive].replace_comb(second.comb, first_comb)
  world.ledger.trade_combs(first.hive, second.hive)
}
