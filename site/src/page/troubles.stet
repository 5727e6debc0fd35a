// The part of the news that names the hives in trouble.
import ../life/hive { names }
import ../life/world { World, ticks_a_second }
import ../rules/honey { HiveId, hive_count }

// By this time, a robber who slipped in has left with her load.
const ticks_of_a_robbery = 5 * ticks_a_second

// Each hive is named once, since one that's starving has nothing to be robbed of.
pub fn name_troubles(world: World) -> Text {
  var starving = List<Text>(), robbed = List<Text>()
  for hive in 0..hive_count {
    if is_starving(world, hive) {
      starving.push(names[hive])
    } else if world.slips.any(
      slip => slip.hive == hive and world.tick - slip.tick < ticks_of_a_robbery
    ) {
      robbed.push(names[hive])
    }
  }

  [sentence(starving, "starving"), sentence(robbed, "being robbed through an unguarded gap")]
    .filter_map(said => said)
    .join(" ")
}

// One of its last five meals left it empty, and it has next to nothing still. Going by the last
// meal alone, the news would flicker with each load that came home.
fn is_starving(world: World, hive: HiveId) -> Bool {
  world.garrisons[hive].good_meals < 5
    and world.ledger.stores[hive] + world.ledger.feeders[hive] < 30
}

fn sentence(hives: [Text], plight: Str) -> Text? {
  last = try hives.last()
  if hives.size == 1 { return "{last} is {plight}." }
  "{hives[..hives.size - 1].join(", ")} and {last} are {plight}."
}
