// The figures and sentences that the page shows, worked out from the world a few times a second.
import ../life/door { OpenGaps }
import ../life/hive { Hive, names }
import ../life/records { Check, Sample, Tally }
import ../life/weather { Season }
import ../life/world { World, seconds_of_checks, ticks_a_second }
import ../rules/garrison { GuardCount }
import ../rules/guard { Alertness }
import ../rules/honey { HiveId, hive_count }
import ./troubles { name_troubles }

const plenty = "Nectar is plentiful, so the guards let in anyone who smells roughly like family."
const shortage = "The nectar is running out. Foragers will soon be coming home empty."
const on_edge = "There's little robbing, but the guards are on edge."
const sisters_pay = "There's little robbing, but the guards are on edge, and sisters pay for it."

// `checks` and `slips` cover the same few seconds.
pub data HiveReport {
  key id: HiveId,
  name: Text,
  honey: Size,
  bees: Size,
  guards: GuardCount,
  open_gaps: OpenGaps,
  feeder: Size,
  fed: Size,
  alertness: Alertness,
  least_alertness: Alertness,
  tally: Tally,
  checks: List<Check>,
  slips: Size,
}

pub data Report {
  season: Season,
  headline: Text,
  troubles: Text,
  hives: List<HiveReport>,
  history: List<Sample>,
}

pub fn Report.of(world: World) -> Report {
  // Each hive's figures appear under its own name.
  claim result.hives.size == hive_count
  claim every id, hive in result.hives {
    hive.id == id
      and hive.name == names[id]
      and hive.honey == world.ledger.stores[id]
      and hive.bees == world.bees.count(bee => bee.home == id)
      and hive.guards == world.garrisons[id].guards
      and hive.open_gaps == world.doors[id].open_gaps
      and hive.feeder == world.ledger.feeders[id]
      and hive.fed == world.ledger.fed[id]
      and hive.tally == world.tallies[id]
      and hive.alertness == world.hives[id].alertness
      and hive.least_alertness == world.hives[id].least_alertness
  }

  // The news agrees with the season that's shown beside it, and with the meadow.
  spec is_bare = every patch in world.meadow.patches { patch.is_dying }

  claim result.season == world.weather.season
  claim if result.season == :drought or is_bare {
    result.headline != plenty
  } else {
    result.headline != shortage
  }

  // Sisters pay for the guards' nerves if a hive that's over 25% alert has refused one in 20
  // seconds.
  spec do_sisters_pay = any check in world.checks {
    check.caller == :sister
      and not check.is_admitted
      and world.hives[check.hive].alertness > 250
      and world.tick - check.tick < 20 * 60
  }

  claim result.headline != (if do_sisters_pay { on_edge } else { sisters_pay })

  hives = List.filled_by(hive_count, id => HiveReport {
    id,
    name: names[id],
    honey: world.ledger.stores[id],
    bees: world.bees.count(bee => bee.home == id),
    guards: world.garrisons[id].guards,
    open_gaps: world.doors[id].open_gaps,
    feeder: world.ledger.feeders[id],
    fed: world.ledger.fed[id],
    alertness: world.hives[id].alertness,
    least_alertness: world.hives[id].least_alertness,
    tally: world.tallies[id],
    checks: world.checks.filter(check => check.hive == id),
    slips: world.slips.count(slip => slip.hive == id),
  })

  Report {
    season: world.weather.season,
    headline: headline(world),
    troubles: name_troubles(world),
    hives,
    history: world.history,
  }
}

fn headline(world: World) -> Text {
  robbers = world.history.last()?.robbers else 0
  is_drought = world.weather.season == :drought
  living = world.meadow.patches.filter(patch => not patch.is_dying)
  has_flowers = living.any(patch => patch.growth > 0 and patch.bloom > 0.8)
  if robbers >= 70 {
    "A wave of robbing: {robbers} bees are raiding, and the guards can't tell who's who."
  } else if robbers >= 15 and has_flowers {
    "There are flowers to be had, but {robbers} bees would rather rob."
  } else if robbers >= 15 {
    "{robbers} bees have given up on flowers, and are trying the neighbors' doors."
  } else if world.ledger.puddles.any(drops => drops > 0) {
    "Every bee at the spill comes away smelling of the same honey."
  } else if living.is_empty() or (is_drought and not has_flowers) {
    shortage
  } else if not has_flowers {
    "The flowers are coming back, and their nectar with them."
  } else if world.hives.any(is_on_edge) {
    if world.checks.any(check => is_a_recent_cost(world, check)) { sisters_pay } else { on_edge }
  } else if is_drought and living.any(patch => patch.water > 0) {
    "The meadow is drying up. Only watered flowers will keep their nectar."
  } else if is_drought {
    shortage
  } else {
    plenty
  }
}

fn is_on_edge(hive: Hive) -> Bool { hive.alertness > 250 }

// Old checks are only cleared once a second, so some have outstayed their time.
fn is_a_recent_cost(world: World, check: Check) -> Bool {
  check.refuses_a_sister()
    and is_on_edge(world.hives[check.hive])
    and world.tick - check.tick < seconds_of_checks * ticks_a_second
}
