// One bee carries all of a puddle home, which leaves its stain.
fn drain(edit world: World, puddle: PuddleId) {
  while world.ledger.lap_up(0, puddle) > 0 { _ = world.ledger.unload(0, 0) }
}

fn marks(world: World) -> List<Vec2> {
  world.puddles.filter(puddle => puddle.stain > 0).map(puddle => puddle.at)
}

test "a spill leaves the stain of an earlier one where it is" {
  var world = World(1)
  pour(edit world, vec2(400, 600))
  drain(edit world, 0)
  pour(edit world, vec2(1400, 600))
  expect marks(world) == [vec2(400, 600), vec2(1400, 600)]
}

test "a bee at the rim of a puddle drinks from it, though there's an older stain beside it" {
  var world = World(1)
  for x in [F32(400), 480] { pour(edit world, vec2(x, 600)) }
  drain(edit world, 0)
  world.bees[1].goal = vec2(420, 600)
  world.bees[1].begin(:feeding)
  foraging.finish_feeding(edit world, 1)
  expect world.ledger.loads[1] == 10
}

// The places are 40 apart, so that spills join, overlap and stand alone.
test "whatever was spilled before, no mark is lost, and a bee who's at honey finds it" (
  steps: [(u8, u8); 20],
) {
  var world = World(1)
  for (kind, place) in steps {
    match kind % 4 {
      0 => drain(edit world, place % 6)
      1 => fade(edit world, 9)
      else => {
        (before, at) = (marks(world), vec2(300 + F32(place % 20) * 40, 600))
        pour(edit world, at) catch _ { expect world.ledger.puddles.all(drops => drops > 0) }
        if before.size < puddle_count {
          expect before.all(mark => marks(world).has(mark)) and finds_honey(world, at)
        }
      }
    }

    for id in 0..puddle_count {
      if world.ledger.puddles[id] == 0 { continue }
      for _ in 0..8 {
        spot = landing_spot(edit world, id)
        expect finds_honey(world, spot)
      }
    }
  }
}

fn finds_honey(world: World, at: Vec2) -> Bool {
  puddle_at(world, at) is some(id) and world.ledger.puddles[id] > 0
}

// The taps are close together, so that puddles of every age and size overlap.
test "a spill joins the nearest puddle whose honey it's on, or else makes one there if it can" (
  steps: [(u8, u8, u8); 24],
) {
  var world = World(1)
  for (kind, x, y) in steps {
    world.tick += kind % 40
    if kind % 7 == 0 { drain(edit world, x % 6) }
    (before, at) = (copy world, vec2(600 + F32(x % 64) * 4, 600 + F32(y % 32) * 4))
    beneath = puddle_ids
      .filter(id => covers(before, id, at))
      .sorted_by(id => (before.puddles[id].at - at).length())
    pour(edit world, at) catch _ {
      expect beneath.is_empty() and not before.ledger.puddles.has(0)
      continue
    }

    [filled] = puddle_ids.filter(id => world.ledger.puddles[id] != before.ledger.puddles[id])
      else panic("a spill goes to one puddle")
    if beneath.first() is some(nearest) {
      expect filled == nearest and world.puddles[filled].at == before.puddles[filled].at
    } else {
      expect before.ledger.puddles[filled] == 0 and world.puddles[filled].at == at
    }
  }
}
