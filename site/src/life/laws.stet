// The rules of the running world, as comparisons of it before and after. World.step and the
// functions under it claim these, and nothing here is ever run.
import ../rules/garrison { GapId, follows_the_meal }
import ../rules/guard { Arrival, full_alert }
import ../rules/honey { BeeId, HiveId, bee_count, changes_only, max_load }
import ./bee { Bee }
import ./door { Door }
import ./fairness
import ./world { World, tick_seconds, ticks_a_second }

const damson = 3

// A bee who's queuing has one place, at that hive's door, and no other bee has any.
pub spec fn queues_are_in_order(world: World) -> Bool {
  every hive: HiveId {
    every id: BeeId {
      world.doors[hive].places_of(id)
        == if world.bees[id].activity == :queuing(hive) { 1 } else { 0 }
    }
  }
}

// What a tick makes of a door that's cut off from the rest of the world.
pub spec fn left_to_itself(door: Door) -> Door {
  var alone = copy door
  _ = alone.step(tick_seconds)
  alone
}

// When a bee's wait ends depends on the queue alone. Waiting changes her scent, so anything else
// that set the pace, such as alertness or where she was born, would have a say in who gets in.
pub spec fn queues_keep_their_own_pace(before: World, after: World) -> Bool {
  every hive: HiveId {
    every id: BeeId {
      if before.bees[id].activity == :queuing(hive) {
        is_waiting = after.bees[id].activity == :queuing(hive)
        is_waiting == (left_to_itself(before.doors[hive]).places_of(id) > 0)
      }
    }
  }
}

// What the guard's rule says of a bee at a door. It reads her scent, her cargo, and the hive's
// family smell and alertness, so a decision that equals this can't depend on anything else.
pub spec fn is_welcome(world: World, id: BeeId, hive: HiveId) -> Bool {
  arrival = Arrival { scent: world.bees[id].scent, cargo: world.ledger.loads[id] }
  guard.admits(arrival, world.hives[hive].family, world.hives[hive].alertness)
}

// She's in a gap that has no guard. A hive's guards stand in its first so many gaps.
pub spec fn is_unwatched(world: World, id: BeeId, hive: HiveId) -> Bool {
  any gap: GapId {
    world.doors[hive].gaps[gap]?.bee == id and gap >= world.garrisons[hive].guards
  }
}

// Whether she'd get in, if her time in a gap were to end now.
pub spec fn gets_in(world: World, id: BeeId, hive: HiveId) -> Bool {
  is_unwatched(world, id, hive) or is_welcome(world, id, hive)
}

spec fn is_past_the_guards(bee: Bee, hive: HiveId) -> Bool {
  bee.activity == :walking_in(hive) or bee.activity == :indoors(hive)
}

// A bee gets into a hive exactly when her wait at its door ends, and either the rule welcomes her
// or her gap has no guard.
pub spec fn guards_keep_the_rule(before: World, after: World) -> Bool {
  every hive: HiveId {
    every id: BeeId {
      (was, now) = (before.bees[id], after.bees[id])
      has_entered = is_past_the_guards(now, hive) and not is_past_the_guards(was, hive)
      has_left_the_queue = was.activity == :queuing(hive) and now.activity != :queuing(hive)
      has_entered == (has_left_the_queue and gets_in(before, id, hive))
    }
  }
}

// Every gap that has no guard is closed and empty.
spec fn is_sealed(world: World, hive: HiveId) -> Bool {
  entrance = world.doors[hive]
  every gap: GapId {
    gap < world.garrisons[hive].guards or (gap >= entrance.open_gaps and entrance.gaps[gap] is none)
  }
}

// A keeper who has narrowed a door to its guards can rely on it for as long as the hive has honey.
pub spec fn narrow_doors_hold(before: World, after: World) -> Bool {
  every hive: HiveId {
    if is_sealed(before, hive) {
      (is_sealed(after, hive) or after.ledger.stores[hive] == 0) and every id: BeeId {
        is_welcome(before, id, hive)
          or is_past_the_guards(before.bees[id], hive)
          or not is_past_the_guards(after.bees[id], hive)
      }
    }
  }
}

// The rules on honey go by the bees' loads, and don't rely on what the world says was stolen.
pub spec fn gain(before: World, after: World, id: BeeId) -> Int {
  after.ledger.loads[id] - before.ledger.loads[id]
}

// What a bee has added to her load inside this hive.
spec fn taken(before: World, after: World, id: BeeId, hive: HiveId) -> Int {
  if before.bees[id].activity == :indoors(hive) { gain(before, after, id) } else { 0 }
}

// What she has added to it inside any hive, if she was born in this one.
spec fn looted(before: World, after: World, id: BeeId, hive: HiveId) -> Int {
  was = before.bees[id]
  if was.home == hive and was.activity is :indoors(_) { gain(before, after, id) } else { 0 }
}

// What she was carrying, if she has just gone indoors here.
spec fn brought(before: World, after: World, id: BeeId, hive: HiveId) -> Int {
  has_gone_in =
    after.bees[id].activity == :indoors(hive) and before.bees[id].activity != :indoors(hive)
  if has_gone_in { before.ledger.loads[id] } else { 0 }
}

// These add up the first so many bees, since a tick moves them one at a time.
spec fn all_taken(before: World, after: World, hive: HiveId, bees: Int) -> Int {
  require 0 <= bees <= bee_count

  range_list(0, bees).sum(id => taken(before, after, id, hive))
}

spec fn all_looted(before: World, after: World, hive: HiveId, bees: Int) -> Int {
  require 0 <= bees <= bee_count

  range_list(0, bees).sum(id => looted(before, after, id, hive))
}

spec fn all_brought(before: World, after: World, hive: HiveId, bees: Int) -> Int {
  require 0 <= bees <= bee_count

  range_list(0, bees).sum(id => brought(before, after, id, hive))
}

// A load only grows by feeding, or by robbing a hive that isn't hers, and it's only put down
// indoors.
pub spec fn carries_honestly(before: World, after: World, id: BeeId) -> Bool {
  (was, now, gained) = (before.bees[id], after.bees[id], gain(before, after, id))
  match was.activity {
    :feeding => gained >= 0
    :indoors(hive) => gained == 0 or (gained > 0 and was.role == :robber and was.home != hive)
    _ if now.activity is :indoors(_) => after.ledger.loads[id] == 0
    else => gained == 0
  }
}

// What a hive had, less what the first so many bees took from it, plus what they brought.
pub spec fn store_left(before: World, after: World, hive: HiveId, bees: Int) -> Int {
  require 0 <= bees <= bee_count

  before.ledger.stores[hive]
    - all_taken(before, after, hive, bees)
    + all_brought(before, after, hive, bees)
}

// Damson's meal is four drops smaller than another hive's.
pub spec fn after_a_meal(hive: HiveId, store: Int) -> Int {
  max(store - (7 + store / 110 - (if hive == damson { 4 } else { 0 })), 0)
}

// What a feeder gives up, just before a meal.
pub spec fn syrup(world: World, hive: HiveId) -> Int { min(world.ledger.feeders[hive], 10) }

// That's all that ever leaves a feeder, so no robber takes from one.
pub spec fn feeders_add_up(before: World, after: World) -> Bool {
  after.ledger.fed == before.ledger.fed and every hive: HiveId {
    drawn = if after.tick % ticks_a_second == 0 { syrup(before, hive) } else { 0 }
    after.ledger.feeders[hive] == before.ledger.feeders[hive] - drawn
  }
}

// Nothing changes a hive's store but the bees who rob it or unload there, and each second, its
// syrup and then its meal.
pub spec fn stores_add_up(before: World, after: World) -> Bool {
  every hive: HiveId {
    left = store_left(before, after, hive, bee_count)
    after.ledger.stores[hive]
      == if after.tick % ticks_a_second == 0 {
        after_a_meal(hive, left + syrup(before, hive))
      } else {
        left
      }
  }
}

// Nothing but its own meals changes how many guards a hive has.
pub spec fn guards_follow_the_meals(before: World, after: World) -> Bool {
  every hive: HiveId {
    (was, now) = (before.garrisons[hive], after.garrisons[hive])
    if after.tick % ticks_a_second == 0 {
      follows_the_meal(was, now, after.ledger.stores[hive])
    } else {
      identical(now, was)
    }
  }
}

// The books charge each stolen drop to the hive that it left, and to the thief's own hive.
pub spec fn books_are_true(before: World, after: World, bees: Int) -> Bool {
  require 0 <= bees <= bee_count

  every hive: HiveId {
    (was, now) = (before.tallies[hive], after.tallies[hive])
    now.drops_lost == was.drops_lost + all_taken(before, after, hive, bees)
      and now.drops_looted == was.drops_looted + all_looted(before, after, hive, bees)
  }
}

// A hive that has been robbed is more alert, if it can be, and any other is as alert as it was.
pub spec fn thefts_raise_the_alarm(before: World, after: World) -> Bool {
  every hive: HiveId {
    (was, now) = (before.hives[hive].alertness, after.hives[hive].alertness)
    lost = after.tallies[hive].drops_lost - before.tallies[hive].drops_lost
    (lost == 0 and now == was) or (lost > 0 and (now > was or now == full_alert))
  }
}

// The rest say what the parts of a tick may do, from which the rules above follow.

// She's just as she was, though if she's in a queue she may have been shown where to stand.
pub spec fn is_untouched(before: World, after: World, id: BeeId) -> Bool {
  (was, now) = (before.bees[id], after.bees[id])
  identical(now, if was.activity is :queuing(_) { Bee { ..was, goal: now.goal } } else { was })
}

// She was queuing at this hive, and has been given the rule's answer, or has slipped in.
pub spec fn has_had_her_turn(before: World, after: World, id: BeeId, hive: HiveId) -> Bool {
  (was, now) = (before.bees[id], after.bees[id])
  was.activity == :queuing(hive)
    and now.activity
      == if gets_in(before, id, hive) { :walking_in(hive) } else { :thrown_out(hive) }
    and fairness.is_handled_like_anyone(before, after, id, hive, gets_in(before, id, hive))
}

// She has neither got past any guards nor left their queue. If they'd just let her in, she's still
// in, and if they'd just thrown her out, she isn't back in the queue.
pub spec fn passes_no_guard(was: Bee, now: Bee) -> Bool {
  every hive: HiveId {
    (is_past_the_guards(was, hive) or not is_past_the_guards(now, hive))
      and (was.activity != :queuing(hive) or now.activity == :queuing(hive))
      and (was.activity != :walking_in(hive) or is_past_the_guards(now, hive))
      and (was.activity != :thrown_out(hive) or now.activity != :queuing(hive))
  }
}

// Every other bee is as she was, and this one still has the same home.
pub spec fn touches_one_bee(before: World, after: World, id: BeeId) -> Bool {
  after.bees[id].home == before.bees[id].home
    and every other, was in before.bees { other == id or identical(after.bees[other], was) }
}

pub spec fn is_in_the_open(bee: Bee) -> Bool {
  bee.activity is :flying_out | :feeding | :flying_to(_)
}

// One bee is now out in the open, and nothing has happened at any hive.
pub spec fn is_an_outing(before: World, after: World, id: BeeId) -> Bool {
  touches_one_bee(before, after, id)
    and is_in_the_open(after.bees[id])
    and identical(after.doors, before.doors)
    and identical(after.hives, before.hives)
    and identical(after.ledger, before.ledger)
    and after.tallies == before.tallies
}

pub spec fn books_no_theft(before: World, after: World) -> Bool {
  every hive: HiveId {
    (was, now) = (before.tallies[hive], after.tallies[hive])
    now.drops_lost == was.drops_lost and now.drops_looted == was.drops_looted
  }
}

// A robber in a hive that isn't hers leaves with all that she can carry, or all that's left.
pub spec fn haul(world: World, id: BeeId, hive: HiveId) -> Int {
  is_robbing = world.bees[id].role == :robber and world.bees[id].home != hive
  if is_robbing {
    min(max_load - world.ledger.loads[id], world.ledger.stores[hive])
  } else {
    0
  }
}

// Only this bee's load has changed, and the stores and the books have followed it exactly.
pub spec fn is_accounted_for(before: World, after: World, id: BeeId) -> Bool {
  changes_only(before.ledger.loads, after.ledger.loads, id, gain(before, after, id))
    and carries_honestly(before, after, id)
    and every hive: HiveId {
      (was, now) = (before.tallies[hive], after.tallies[hive])
      after.ledger.stores[hive]
          == before.ledger.stores[hive]
            - taken(before, after, id, hive)
            + brought(before, after, id, hive)
        and now.drops_lost == was.drops_lost + taken(before, after, id, hive)
        and now.drops_looted == was.drops_looted + looted(before, after, id, hive)
    }
}

// One bee's move doesn't alter what the bees before her took or brought.
pub proof fn earlier_totals_stand(start: World, last: World, now: World, id: BeeId) {
  require every earlier in 0..id {
    now.ledger.loads[earlier] == last.ledger.loads[earlier]
      and now.bees[earlier].activity == last.bees[earlier].activity
  }

  claim every hive: HiveId {
    all_taken(start, now, hive, id) == all_taken(start, last, hive, id)
  }

  claim every hive: HiveId {
    all_looted(start, now, hive, id) == all_looted(start, last, hive, id)
  }

  claim every hive: HiveId {
    all_brought(start, now, hive, id) == all_brought(start, last, hive, id)
  }
}

// The totals for a whole tick are those of the part in which the bees move.
pub proof fn only_the_bees_move_loads(start: World, called: World, moved: World, end: World) {
  require called.ledger.loads == start.ledger.loads and end.ledger.loads == moved.ledger.loads
  require every id: BeeId {
    (was, now) = (start.bees[id], called.bees[id])
    now.home == was.home
      and (now.activity == was.activity
        or (was.activity is not :indoors(_) and now.activity is not :indoors(_)))
      and end.bees[id].activity == moved.bees[id].activity
  }

  claim every hive: HiveId {
    all_taken(start, end, hive, bee_count) == all_taken(called, moved, hive, bee_count)
  }

  claim every hive: HiveId {
    all_looted(start, end, hive, bee_count) == all_looted(called, moved, hive, bee_count)
  }

  claim every hive: HiveId {
    all_brought(start, end, hive, bee_count) == all_brought(called, moved, hive, bee_count)
  }
}
