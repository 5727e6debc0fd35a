// Helpers for the tests that set a scene in the world.
import shading { vec2 }
import ../rules/colony { first_bee }
import ../rules/honey { BeeId, HiveId }
import ../rules/scent { Scent }
import ./bee { Role }
import ./layout
import ./world { World }

pub const alder = 0
pub const birch = 1
pub const cedar = 2
pub const damson = 3
pub const elder = 4

// A new world, in which no bee comes or goes.
pub fn still_world() -> World {
  var world = World(1)
  for edit bee in world.bees { bee.timer = 1000 }
  world
}

// A world whose bees have had time to find the flowers.
pub fn world_at_work() -> World {
  var world = World(1)
  world.run(15)
  world
}

// She'll land at that door in the next tick.
pub fn bring_to_door(edit world: World, id: BeeId, hive: HiveId, role: Role, smell: Scent) {
  spot = layout.door(hive) + vec2(0, 105)
  edit bee = world.bees[id]
  (bee.role, bee.scent, bee.at, bee.goal) = (role, smell, spot, spot)
  bee.begin(:flying_to(hive))
}

// The first so many bees of a hive, smelling of pure poppy, land at a door in one tick.
pub fn land(
  edit world: World,
  count: Int,
  home: HiveId = alder,
  role: Role = :robber,
  at: HiveId = damson,
) {
  for id in first_bee(home)..first_bee(home) + count {
    bring_to_door(edit world, id, at, role, Scent.pure(:poppy))
  }

  world.step()
}

pub fn looks_the_same(a: World, b: World) -> Bool {
  a.bees == b.bees and a.ledger == b.ledger and a.puddles == b.puddles and a.meadow == b.meadow
}
