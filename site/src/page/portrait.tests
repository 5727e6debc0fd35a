import shading { vec2 }
import ../life/bee { Activity }

test "a robber's story is told from one hive to the other" {
  var bee = World(1).bees[0]
  bee.role = :robber
  var story = List<Text>()
  for activity in [Activity.flying_to(1), :queuing(1), :thrown_out(1), :indoors(1), :flying_to(0)] {
    bee.activity = activity
    story.push(doing(bee, next_door(bee), if activity == :flying_to(0) { 10 } else { 0 }))
  }

  expect story == [
    "On her way to rob Birch",
    "Waiting at Birch's door",
    "Thrown out of Birch",
    "Inside Birch, robbing it",
    "Making off with the loot",
  ]
}

test "a bee who's indoors can't be picked" {
  world = World(1)
  expect bee_near(world, world.bees[0].at + vec2(1, 0), 30) is none
}
