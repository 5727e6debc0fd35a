// The rules that keep birth away from the door, from a bee's landing until she's indoors or has
// been thrown out. Each says just what happens to her, in terms that leave out where she was born.
// As in laws.stet, World.step and the functions under it claim these, and nothing here is ever run.
import ../rules/honey { BeeId, HiveId }
import ../rules/scent { Scent, percent, rub_together }
import ./bee { Bee }
import ./laws { is_welcome }
import ./world { World, ticks_a_second }

// She's at a door, or on her way to one.
pub spec fn is_calling(bee: Bee) -> Bool {
  bee.activity is :flying_to(_) | :queuing(_) | :walking_in(_) | :thrown_out(_)
}

// How she smells once this hive's guard has dealt with her.
pub spec fn scent_after_the_guard(world: World, id: BeeId, hive: HiveId) -> Scent {
  worn = world.bees[id].scent
  if is_welcome(world, id, hive) { worn } else { worn.mix(world.hives[hive].family, 15 * percent) }
}

pub spec fn scents_of(world: World, line: [BeeId]) -> [Scent] {
  line.map(id => world.bees[id].scent)
}

pub spec fn is_in_a_line(world: World, id: BeeId) -> Bool {
  world.bees[id].activity is :queuing(hive) and world.doors[hive].line().has(id)
}

// Only two things change a caller's scent: the scuffle if she's thrown out, and once a second, her
// neighbors in the line.
pub spec fn scents_rub_off_alike(before: World, after: World) -> Bool {
  is_jostled = after.tick % ticks_a_second == 0
  every id: BeeId {
    (was, now) = (before.bees[id], after.bees[id])
    if was.activity is :queuing(hive) and now.activity != :queuing(hive) {
      now.scent == scent_after_the_guard(before, id, hive)
    } else if is_calling(was) and not (is_jostled and is_in_a_line(after, id)) {
      now.scent == was.scent
    }
  }
    and every hive: HiveId {
      if is_jostled { has_rubbed_together(before, after, after.doors[hive].line()) }
    }
}

pub spec fn has_rubbed_together(before: World, after: World, line: [BeeId]) -> Bool {
  every place, id in line {
    after.bees[id].scent == rub_together(scents_of(before, line))[place]
  }
}

// Her own move in a tick leaves a caller smelling the same, and she only joins a line by flying to
// it.
pub spec fn is_left_alone(was: Bee, now: Bee) -> Bool {
  (now.scent == was.scent or not is_calling(was))
    and (now.activity is not :queuing(_)
      or now.activity == was.activity
      or was.activity is :flying_to(_))
}
