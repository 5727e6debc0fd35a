// What happens to a bee at a hive: the queue, the guard's decision, and what follows from it.
import shading { direction, vec2 }
import ../rules/garrison { GapId }
import ../rules/guard { Arrival }
import ../rules/honey { BeeId, HiveId, combs_per_hive }
import ../rules/scent { Scent, percent, rub_together, strangeness }
import ./bee { Bee, Role }
import ./door { guard_spot }
import ./fairness { nameless }
import ./foraging
import ./laws { is_welcome, queues_are_in_order }
import ./layout
import ./records { Caller, Check, Slip, Tally }
import ./robbing
import ./world { World, tick_seconds }

const hopeless_crowd = 42

// Only a sister will wait behind any number of others.
pub fn join_queue(edit world: World, id: BeeId, hive: HiveId) {
  spec she = old world.bees[id]

  // Landing does nothing to her or to the hive, but put her in the queue.
  claim identical(world, World {
    ..old world,
    bees: world.bees,
    doors: world.doors,
    dice: world.dice,
  })

  claim if fairness.may_turn_back(she, hive, old world.doors[hive]) {
    laws.is_an_outing(old world, world, id) and world.bees[id].scent == she.scent
  } else {
    identical(world.bees[id], Bee { ..she, activity: :queuing(hive), timer: 0 })
  }

  if world.bees[id].home != hive and world.doors[hive].waiting() >= hopeless_crowd {
    return turn_for_home(edit world, id)
  }

  world.doors[hive].join(id)
  world.bees[id].begin(:queuing(hive))
}

pub fn work_door(edit world: World, hive: HiveId) {
  proved require queues_are_in_order(world)
  claim queues_are_in_order(world)
  claim every id: BeeId {
    laws.is_untouched(old world, world, id) or laws.has_had_her_turn(old world, world, id, hive)
  }

  claim identical(world.doors[hive], laws.left_to_itself(old world.doors[hive]))
  claim every other, was in old world.doors { other == hive or identical(world.doors[other], was) }
  claim identical(world.ledger, old world.ledger) and identical(world.hives, old world.hives)
  claim laws.books_no_theft(old world, world)

  turns = world.doors[hive].step(tick_seconds)
  for done, turn in turns {
    invariant every bee: BeeId {
      if turns[..done].count(earlier => earlier.bee == bee) > 0 {
        laws.has_had_her_turn(old world, world, bee, hive)
      } else {
        laws.is_untouched(old world, world, bee)
      }
    }

    // She had only one place, so this is the gap that she was in.
    prove (old world).doors[hive].gaps[turn.gap]?.bee == turn.bee
    prove laws.is_unwatched(old world, turn.bee, hive) == not world.garrisons[hive].covers(turn.gap)
    end_turn(edit world, turn.bee, hive, turn.gap)
  }

  for (id, spot) in world.doors[hive].spots() { world.bees[id].goal = layout.door(hive) + spot }
}

// Bees who stand in a queue rub off on each other. So the longer the wait, the more a robber smells
// like a sister, and the more a sister smells like a robber.
pub fn jostle(edit world: World, hive: HiveId) {
  proved require queues_are_in_order(world)
  claim identical(world, World { ..old world, bees: world.bees })
  claim fairness.has_rubbed_together(old world, world, world.doors[hive].queue())
  claim every id: BeeId {
    world.doors[hive].queue().has(id) or world.bees[id].scent == old world.bees[id].scent
  }

  claim every id: BeeId {
    identical(world.bees[id], Bee { ..old world.bees[id], scent: world.bees[id].scent })
  }

  queue = world.doors[hive].queue()
  rubbed = rub_together(queue.map(id => world.bees[id].scent))
  for place, id in queue { world.bees[id].scent = rubbed[place] }
}

// Only the proof below calls this. It can't be a spec function, which would have to prove that
// `end_turn` returns.
fn after_her_turn(world: World, id: BeeId, hive: HiveId, gap: GapId) -> Bee {
  var after = copy world
  end_turn(edit after, id, hive, gap)
  after.bees[id]
}

// Where a bee was born makes no difference to anything that's done to her in a gap, such as how far
// she's thrown. The twins' two worlds may differ in every other way.
pub proof fn twins_are_treated_alike(
  here: World,
  one: BeeId,
  there: World,
  another: BeeId,
  hive: HiveId,
  gap: GapId,
) {
  require identical(nameless(here.bees[one]), nameless(there.bees[another]))
  require here.ledger.loads[one] == there.ledger.loads[another]
  require identical(here.hives[hive], there.hives[hive]) and identical(here.dice, there.dice)
  require here.garrisons[hive].guards == there.garrisons[hive].guards

  claim identical(
    nameless(after_her_turn(here, one, hive, gap)),
    nameless(after_her_turn(there, another, hive, gap)),
  )
}

fn end_turn(edit world: World, id: BeeId, hive: HiveId, gap: GapId) {
  spec is_guarded = gap < old world.garrisons[hive].guards

  // A decision is recorded just where there's a guard to make it.
  claim world.checks.size == old world.checks.size + (if is_guarded { 1 } else { 0 })

  if world.garrisons[hive].covers(gap) {
    inspect(edit world, id, hive, gap)
  } else {
    slip_in(edit world, id, hive, gap)
  }
}

fn slip_in(edit world: World, id: BeeId, hive: HiveId, gap: GapId) {
  spec she = old world.bees[id]

  claim world.bees[id].activity == :walking_in(hive)
  claim fairness.is_handled_like_anyone(old world, world, id, hive, true)
  claim every other, was in old world.bees { other == id or identical(world.bees[other], was) }

  // No guard has decided anything, so the books count a robber apart from those who were let in.
  claim identical(world.checks, old world.checks)
  claim every other, was in old world.tallies {
    is_robbed = other == hive and she.home != hive and she.role == :robber
    world.tallies[other] == Tally {
      ..was,
      robbers_slipped_in: was.robbers_slipped_in + (if is_robbed { 1 } else { 0 }),
    }
  }

  if caller(world.bees[id].home == hive, world.bees[id].role) == :robber {
    world.tallies[hive].robbers_slipped_in += 1
    world.slips.push(Slip { hive, at: world.bees[id].at, tick: world.tick })
  }

  walk_in(edit world.bees[id], hive, gap)
}

fn walk_in(edit bee: Bee, hive: HiveId, gap: GapId) {
  bee.goal = layout.door(hive) + vec2(guard_spot(gap).x, -16)
  bee.begin(:walking_in(hive))
}

fn inspect(edit world: World, id: BeeId, hive: HiveId, gap: GapId) {
  spec she = old world.bees[id]
  spec passes = is_welcome(old world, id, hive)

  claim world.bees[id].activity == if passes { :walking_in(hive) } else { :thrown_out(hive) }
  claim fairness.is_handled_like_anyone(old world, world, id, hive, passes)
  claim every other, was in old world.bees { other == id or identical(world.bees[other], was) }

  // The hive's card and the marks at its door show the decision that was really made.
  claim identical(
    world.checks,
    old world.checks + [
      Check {
        hive,
        caller: if she.home == hive {
          :sister
        } else if she.role == :robber {
          :robber
        } else {
          :neighbor
        },
        strangeness: strangeness(she.scent, old world.hives[hive].family),
        cargo: old world.ledger.loads[id],
        is_admitted: passes,
        at: she.at,
        tick: old world.tick,
      },
    ],
  )

  // The books count each mistake once, against the hive whose guard made it.
  claim every other, was in old world.tallies {
    refused_a_sister = other == hive and she.home == hive and not passes
    let_in_a_robber = other == hive and she.home != hive and she.role == :robber and passes
    world.tallies[other] == Tally {
      ..was,
      sisters_refused: was.sisters_refused + (if refused_a_sister { 1 } else { 0 }),
      robbers_admitted: was.robbers_admitted + (if let_in_a_robber { 1 } else { 0 }),
    }
  }

  arrival = Arrival { scent: world.bees[id].scent, cargo: world.ledger.loads[id] }
  is_admitted = world.hives[hive].admits(arrival)
  record(edit world, id, hive, is_admitted)
  if is_admitted {
    walk_in(edit world.bees[id], hive, gap)
  } else {
    throw_out(edit world, id, hive)
  }
}

fn record(edit world: World, id: BeeId, hive: HiveId, is_admitted: Bool) {
  bee = world.bees[id]
  check = Check {
    hive,
    caller: caller(bee.home == hive, bee.role),
    strangeness: strangeness(bee.scent, world.hives[hive].family),
    cargo: world.ledger.loads[id],
    is_admitted,
    at: bee.at,
    tick: world.tick,
  }

  world.tallies[hive].count(check)
  if check.refuses_a_sister() { world.this_second.sisters_refused += 1 }
  world.checks.push(check)
}

table caller(is_home: Bool, role: Role) -> Caller {
  true  | _       => :sister
  false | :robber => :robber
  false | _       => :neighbor
}

// The scuffle rubs a little of the guards' smell on her, so it pays anyone to try again.
fn throw_out(edit world: World, id: BeeId, hive: HiveId) {
  slant = world.dice.between(0.35, 1.1)
  edit bee = world.bees[id]
  bee.scent = bee.scent.mix(world.hives[hive].family, 15 * percent)
  bee.velocity =
    direction(slant) * vec2(if bee.at.x < layout.door(hive).x { -290 } else { 290 }, 290)
  bee.setbacks += 1
  bee.begin(:thrown_out(hive), 1.1)
}

// A lost bee sees her mistake at once. A sister keeps trying, and may end up begging next door.
pub fn try_again(edit world: World, id: BeeId, refused_at: HiveId) {
  claim laws.is_an_outing(old world, world, id)
  claim world.bees[id].scent == old world.bees[id].scent

  home = world.bees[id].home
  if refused_at != home and world.bees[id].role == :robber and robbing.persists(world, id) {
    foraging.fly_to(edit world, id, refused_at)
  } else if refused_at == home and world.bees[id].setbacks % 3 == 0 {
    world.bees[id].role = :lost
    foraging.fly_to(edit world, id, foraging.pick_neighbor(edit world, home))
  } else {
    turn_for_home(edit world, id)
  }
}

fn turn_for_home(edit world: World, id: BeeId) {
  world.bees[id].role = :forager
  foraging.fly_to(edit world, id, world.bees[id].home)
}

pub fn go_in(edit world: World, id: BeeId, hive: HiveId) {
  claim world.bees[id].activity == :indoors(hive)
  claim world.bees[id].scent == old world.bees[id].scent
  claim laws.thefts_raise_the_alarm(old world, world)
  claim if old world.bees[id].activity == :walking_in(hive) {
    laws.is_accounted_for(old world, world, id)
  }

  claim laws.touches_one_bee(old world, world, id) and identical(world.doors, old world.doors)

  drops = world.ledger.unload(id, hive)
  world.hives[hive].soak(world.dice.below(combs_per_hive), world.bees[id].cargo_scent, drops)
  if world.bees[id].home == hive and world.bees[id].lead is some(lead) {
    world.hives[hive].dance(lead)
  }

  // A robber is in a hurry, and a forager who found nothing is in none.
  rest: F32 = if world.bees[id].role == :robber { 2.5 } else if drops == 0 { 11 } else { 6 }
  world.bees[id].begin(:indoors(hive), rest * world.dice.between(0.5, 1.5))
}

// She has picked up the smell of the combs, whoever they belong to.
pub fn come_out(edit world: World, id: BeeId, hive: HiveId) {
  claim laws.is_in_the_open(world.bees[id])
  claim laws.gain(old world, world, id) == laws.haul(old world, id, hive)
  claim laws.thefts_raise_the_alarm(old world, world)
  claim if old world.bees[id].activity == :indoors(hive) {
    laws.is_accounted_for(old world, world, id)
  }

  claim laws.touches_one_bee(old world, world, id) and identical(world.doors, old world.doors)

  side: F32 = if world.dice.chance(0.5) { -1 } else { 1 }
  edit bee = world.bees[id]
  bee.scent = bee.scent
    .mix(world.hives[hive].smell(), if bee.home == hive { 75 * percent } else { 35 * percent })
    .mix(Scent.pure(bee.quirk), bee.quirk_amount)
  bee.take_off(layout.door(hive) + vec2(side * 70, -8), vec2(side * 170, 40))
  bee.setbacks = 0
  if bee.role == :robber and bee.home != hive {
    robbing.plunder(edit world, id, hive)
    foraging.head_home(edit world, id)
  } else {
    bee.role = :forager
    foraging.set_out(edit world, id)
  }
}
