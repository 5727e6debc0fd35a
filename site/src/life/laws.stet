// The rules of the running world, as comparisons of it before and after. World.step and the
// functions under it claim these, and nothing here is ever run.
import ../rules/guard { Arrival }
import ../rules/honey { BeeId, HiveId }
import ./bee { Bee }
import ./world { World }

// A bee who's queuing has one place, at that hive's door, and no other bee has any.
pub spec fn lines_are_in_order(world: World) -> Bool {
  every hive: HiveId {
    every id: BeeId {
      world.doors[hive].places_of(id)
        == if world.bees[id].activity == :queuing(hive) { 1 } else { 0 }
    }
  }
}

// What the guard's rule says of a bee at a door. It reads her scent, her cargo, and the hive's
// family smell and alertness, so a decision that equals this can't depend on anything else.
pub spec fn is_welcome(world: World, id: BeeId, hive: HiveId) -> Bool {
  arrival = Arrival { scent: world.bees[id].scent, cargo: world.ledger.loads[id] }
  guard.admits(arrival, world.hives[hive].family, world.hives[hive].alertness)
}

pub spec fn is_past_the_guards(bee: Bee, hive: HiveId) -> Bool {
  bee.activity == :walking_in(hive) or bee.activity == :indoors(hive)
}

// A bee gets into a hive exactly when her wait at its door ends and the rule welcomes her.
pub spec fn guards_keep_the_rule(before: World, after: World) -> Bool {
  every hive: HiveId {
    every id: BeeId {
      (was, now) = (before.bees[id], after.bees[id])
      has_entered = is_past_the_guards(now, hive) and not is_past_the_guards(was, hive)
      has_left_the_line = was.activity == :queuing(hive) and now.activity != :queuing(hive)
      has_entered == (has_left_the_line and is_welcome(before, id, hive))
    }
  }
}

// The rest say what the parts of a tick may do, from which the rules above follow.

// A guard would see her just as before.
pub spec fn is_unjudged(before: World, after: World, id: BeeId) -> Bool {
  (was, now) = (before.bees[id], after.bees[id])
  now.activity == was.activity and now.scent == was.scent
}

// She was queuing at this hive, and has been given the rule's answer.
pub spec fn is_judged(before: World, after: World, id: BeeId, hive: HiveId) -> Bool {
  (was, now) = (before.bees[id], after.bees[id])
  was.activity == :queuing(hive)
    and now.activity
      == if is_welcome(before, id, hive) { :walking_in(hive) } else { :thrown_out(hive) }
}

// She has neither got past any guards nor left their line, and if they'd just let her in, she's
// still in.
pub spec fn passes_no_guard(was: Bee, now: Bee) -> Bool {
  every hive: HiveId {
    (is_past_the_guards(was, hive) or not is_past_the_guards(now, hive))
      and (was.activity != :queuing(hive) or now.activity == :queuing(hive))
      and (was.activity != :walking_in(hive) or is_past_the_guards(now, hive))
  }
}

// Every other bee is as she was, and this one still has the same home.
pub spec fn touches_one_bee(before: World, after: World, id: BeeId) -> Bool {
  after.bees[id].home == before.bees[id].home
    and every other, was in before.bees { other == id or identical(after.bees[other], was) }
}

pub spec fn is_in_the_open(bee: Bee) -> Bool {
  bee.activity is :flying_out | :feeding | :flying_to(_)
}

// One bee is now out in the open, and nothing has happened at any hive.
pub spec fn is_an_outing(before: World, after: World, id: BeeId) -> Bool {
  touches_one_bee(before, after, id)
    and is_in_the_open(after.bees[id])
    and identical(after.doors, before.doors)
    and identical(after.hives, before.hives)
    and after.tallies == before.tallies
}
