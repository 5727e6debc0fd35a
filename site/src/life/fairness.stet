// The rules that keep birth away from the door, from a bee's landing until she's indoors or has
// been thrown out. Each says just what happens to her, in terms that leave out where she was born.
// As in laws.stet, World.step and the functions under it claim these, and nothing here is ever run.
import ../rules/honey { BeeId, HiveId, hive_count }
import ../rules/scent { Scent, percent, rub_together }
import ./bee { Bee, trail_length }
import ./door { Door }
import ./hive { Hive }
import ./laws { gets_in }
import ./world { World, tick_seconds, ticks_a_second }

// She's at a door, or on her way to one.
pub spec fn is_calling(bee: Bee) -> Bool {
  bee.activity is :flying_to(_) | :queuing(_) | :walking_in(_) | :thrown_out(_)
}

// How she smells once she has got into this hive, or been thrown out of it.
spec fn scent_after_the_gap(world: World, id: BeeId, hive: HiveId, passes: Bool) -> Scent {
  worn = world.bees[id].scent
  if passes { worn } else { worn.mix(world.hives[hive].family, 15 * percent) }
}

// Apart from sending her on her way, nothing else is done to a bee whose time in a gap ends.
pub spec fn is_handled_like_anyone(
  before: World,
  after: World,
  id: BeeId,
  hive: HiveId,
  passes: Bool,
) -> Bool {
  (was, now) = (before.bees[id], after.bees[id])
  identical(now, Bee {
    ..was,
    scent: scent_after_the_gap(before, id, hive, passes),
    timer: if passes { 0 } else { 1.1 },
    activity: now.activity,
    setbacks: now.setbacks,
    goal: now.goal,
    velocity: now.velocity,
  }) and now.setbacks == was.setbacks + (if passes { 0 } else { 1 })
}

pub spec fn scents_of(world: World, queue: [BeeId]) -> [Scent] {
  queue.map(id => world.bees[id].scent)
}

pub spec fn is_in_a_queue(world: World, id: BeeId) -> Bool {
  world.bees[id].activity is :queuing(hive) and world.doors[hive].queue().has(id)
}

// Only two things change a caller's scent: the scuffle if she's thrown out, and once a second, her
// neighbors in the queue.
pub spec fn scents_rub_off_alike(before: World, after: World) -> Bool {
  is_jostled = after.tick % ticks_a_second == 0
  every id: BeeId {
    (was, now) = (before.bees[id], after.bees[id])
    if was.activity is :queuing(hive) and now.activity != :queuing(hive) {
      now.scent == scent_after_the_gap(before, id, hive, gets_in(before, id, hive))
    } else if is_calling(was) and not (is_jostled and is_in_a_queue(after, id)) {
      now.scent == was.scent
    }
  }
    and every hive: HiveId {
      if is_jostled {
        has_rubbed_together(before, after, after.doors[hive].queue())
      }
    }
}

pub spec fn has_rubbed_together(before: World, after: World, queue: [BeeId]) -> Bool {
  every place, id in queue {
    after.bees[id].scent == rub_together(scents_of(before, queue))[place]
  }
}

// A bee with nothing left on her that tells where she was born, or where she has been.
pub spec fn nameless(bee: Bee) -> Bee {
  Bee { ..bee, home: 0, role: :forager, lead: none, trail: [bee.at; trail_length] }
}

// Where a tick would take anyone in her place.
pub spec fn moved(bee: Bee) -> Bee {
  opaque

  var anyone = nameless(bee)
  anyone.move(tick_seconds)
  nameless(anyone)
}

pub spec fn is_landing(bee: Bee, hive: HiveId) -> Bool {
  bee.activity == :flying_to(hive) and moved(bee).has_arrived()
}

// This is the one thing at a door that her birth may decide, and it's her own choice.
pub spec fn may_turn_back(bee: Bee, hive: HiveId, door: Door) -> Bool {
  bee.home != hive and door.waiting() >= 42
}

// A bee joins a queue when she lands at it, and at no other time. If she doesn't, she turned back.
pub spec fn lands_in_queue(was: Bee, now: Bee, doors: [Door]) -> Bool {
  require doors.size == hive_count

  every hive: HiveId {
    has_joined = now.activity == :queuing(hive) and was.activity != :queuing(hive)
    has_joined == is_landing(was, hive)
      or (is_landing(was, hive) and may_turn_back(was, hive, doors[hive]))
  }
}

// Nobody who was at the door has gained or lost a place or a moment. Those who have joined are
// behind them, in the order that they moved.
pub spec fn only_grows_at_the_back(before: Door, after: Door) -> Bool {
  (was, now) = (before.queue(), after.queue())
  identical(after.gaps, before.gaps)
    and after.open_gaps == before.open_gaps
    and now.size >= was.size
    and (every place, id in was { now[place] == id })
    and every place in was.size + 1..now.size { now[place - 1] < now[place] }
}

// Her own move leaves a caller smelling the same.
pub spec fn keeps_her_scent(was: Bee, now: Bee) -> Bool {
  now.scent == was.scent or not is_calling(was)
}

// Until she's indoors or free to fly, she shuffles, walks or tumbles as anyone would, and for as
// long.
pub spec fn goes_at_anyones_pace(was: Bee, now: Bee) -> Bool {
  anyone = moved(was)
  match was.activity {
    :walking_in(hive) if anyone.has_arrived() => now.activity == :indoors(hive)
    :thrown_out(_) if anyone.timer <= 0 => laws.is_in_the_open(now)
    :queuing(_) | :walking_in(_) | :thrown_out(_) => identical(nameless(now), anyone)
    else => true
  }
}

// What a second makes of a hive that's cut off from the rest of the world.
pub spec fn a_second_on(hive: Hive) -> Hive {
  var alone = copy hive
  alone.pass_second()
  alone
}
