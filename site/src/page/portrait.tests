import shading { vec2 }
import ../life/bee { Activity }
import ../life/gaps { cedar, damson, land, still_world }
import ../life/keeper { obey }

test "a robber's story is told from one hive to the other" {
  var bee = World(1).bees[0]
  bee.role = :robber
  var story = List<Text>()
  for activity in [Activity.flying_to(1), :queuing(1), :thrown_out(1), :indoors(1), :flying_to(0)] {
    bee.activity = activity
    story.push(doing(bee, next_door(bee), if activity == :flying_to(0) { 10 } else { 0 }))
  }

  expect story == [
    "On her way to rob Birch",
    "Waiting at Birch's door",
    "Thrown out of Birch",
    "Inside Birch, robbing it",
    "Making off with the loot",
  ]
}

test "a bee who's indoors can't be picked" {
  world = World(1)
  expect bee_near(world, world.bees[0].at + vec2(1, 0), 30) is none
}

// Whether each of the first five bees is told that she might slip in.
fn hopes(world: World) -> List<Bool> {
  List.filled_by(5, id => Portrait.of(world, id).might_slip_in)
}

test "a bee might slip in while an unguarded gap is open to her, or if she's already in one" {
  var world = still_world()
  land(edit world, 5)
  expect hopes(world) == [true; 5]
  world.step()
  expect hopes(world) == [false, false, true, true, true]
  obey(edit world, :set_entrance(damson, 2))
  expect hopes(world) == [false, false, true, true, false]
}

test "no refusal is promised by a guard who may be lost to hunger first" {
  var world = still_world()
  world.ledger.eat(cedar, each(0, 1500))
  world.run(4)
  land(edit world, 5, at: cedar)
  world.step()
  is_hungry = world.ledger.stores[cedar] == 0
  expect hopes(world) == [false, false, false, is_hungry, is_hungry]
}
