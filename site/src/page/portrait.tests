import shading { vec2 }
import ../life/bee { Activity, Role }
import ../life/keeper { obey }
import ../life/records { Tally }
import ../life/staging { alder, bring_to_door, cedar, damson, land, still_world }
import ../rules/colony { first_bee }
import ../rules/guard { full_alert }
import ./report { Report }

test "a robber's story is told from one hive to the other" {
  var bee = World(1).bees[0]
  bee.role = :robber
  var story = List<Text>()
  for activity in [Activity.flying_to(1), :queuing(1), :thrown_out(1), :indoors(1), :flying_to(0)] {
    bee.activity = activity
    story.push(doing(bee, door_ahead(bee), if activity == :flying_to(0) { 10 } else { 0 }))
  }

  expect story == [
    "On her way to rob Birch",
    "Waiting at Birch's door",
    "Thrown out of Birch",
    "Inside Birch, robbing it",
    "Making off with the loot",
  ]
}

test "a bee who's indoors can't be picked" {
  world = World(1)
  expect bee_near(world, world.bees[0].at + vec2(1, 0), 30) is none
}

// Whether each of the first five bees is told that she might slip in.
fn hopes(world: World) -> List<Bool> {
  List.filled_by(5, id => Portrait.of(world, id).might_slip_in)
}

test "a bee might slip in while an unguarded gap is open to her, or if she's already in one" {
  var world = still_world()
  land(edit world, 5)
  expect hopes(world) == [true; 5]
  world.step()
  expect hopes(world) == [false, false, true, true, true]
  obey(edit world, :set_entrance(damson, 2))
  expect hopes(world) == [false, false, true, true, false]
}

test "no refusal is promised by a guard who may be lost to hunger first" {
  var world = still_world()
  world.ledger.eat(cedar, each(0, 1500))
  world.run(4)
  land(edit world, 5, at: cedar)
  world.step()
  is_hungry = world.ledger.stores[cedar] == 0
  expect hopes(world) == [false, false, false, is_hungry, is_hungry]
}

// A sister, a lost neighbor and a robber.
const callers: List<(HiveId, Role)> = [(cedar, :forager), (damson, :lost), (alder, :robber)]

test "on full alert, five drops get anyone in who's 30% strange, as each one's portrait foretells" {
  (cargo, allowed, gets_in, books) =
    each((5, 32, true, Tally { robbers_admitted: 1 }), (0, 12, false, Tally { sisters_refused: 1 }))
  var world = still_world()
  obey(edit world, :keep_alert(cedar, full_alert))
  family = world.hives[cedar].family
  smell = family.mix(Scent.pure(:daisy), 329_670)
  expect strangeness(smell, family) == 30 * percent

  for (home, role) in callers {
    _ = world.ledger.gather(first_bee(home), cargo)
    bring_to_door(edit world, first_bee(home), cedar, role, smell)
  }

  world.step()
  ids = callers.map(((home, _)) => first_bee(home))
  for id in ids {
    seen = Portrait.of(world, id)
    expect world.bees[id].activity == :queuing(cedar) and seen.door == "Cedar"
    expect seen.percent_strange == 30 and seen.allowed == allowed * percent
    expect seen.would_pass == gets_in and not seen.might_slip_in
  }

  while ids.any(id => world.bees[id].activity is :queuing(_)) { world.step() }
  for id in ids {
    expect world.bees[id].activity == if gets_in { :walking_in(cedar) } else { :thrown_out(cedar) }
  }

  expect Report.of(world).hives[cedar].tally == books
}
