import ../rules/scent { Note }
import ./keeper { obey }

// What became of a bee who has just finished feeding at a place.
data Meal { at: Vec2, drops: Int, tastes_of: Scent, turns_robber: Bool }

fn step_and_list_meals(edit world: World) -> List<Meal> {
  before = copy world
  world.step()
  var meals = List<Meal>()
  for id, was in before.bees {
    now = world.bees[id]
    if was.activity != :feeding or now.activity == :feeding { continue }

    meals.push(Meal {
      at: was.goal,
      drops: world.ledger.loads[id] - before.ledger.loads[id],
      tastes_of: now.cargo_scent,
      turns_robber: now.role == :robber,
    })
  }

  meals
}

fn Meal.is_of(self, note: Note) -> Bool {
  @drops > 0 and @tastes_of == Scent.pure(note) and not @turns_robber
}

fn patch_around(world: World, middle: Vec2) -> Patch {
  world.meadow.patches.last_where(patch => patch.at == middle) else panic("there's a patch there")
}

fn world_with_a_stain(at: Vec2) -> World {
  var world = World.under_way()
  obey(edit world, :spill(at))
  while world.ledger.puddles.sum() > 0 { world.step() }
  world
}

test "poppies that are planted on a stain feed the bees" {
  middle = vec2(1000, 560)
  var world = world_with_a_stain(middle), fed = 0
  expect world.tick / 60 - 45 == 28
  obey(edit world, :plant(middle, :poppy))
  for _ in 0..15 * 60 {
    for meal in step_and_list_meals(edit world) {
      poppies = patch_around(world, middle)
      is_at_a_poppy =
        List.filled_by(17, k => poppies.flower(k)).any(at => (at - meal.at).length() < 15)
      if not is_at_a_poppy or (meal.drops == 0 and poppies.nectar < 1) { continue }

      expect meal.is_of(:poppy)
      fed += 1
    }
  }

  expect fed > 100
}

test "a stain on bare grass feeds nobody, and makes robbers" {
  middle = vec2(1000, 560)
  var world = world_with_a_stain(middle), meals = List<Meal>()
  for _ in 0..15 * 60 {
    meals.append(step_and_list_meals(edit world).filter(meal => (meal.at - middle).length() < 70))
  }

  expect meals.all(meal => meal.drops == 0) and meals.count(meal => meal.turns_robber) > 20
}

test "a cornflower beside a spill gives its own nectar, while that's wet and once it has dried" {
  var world = World.under_way(), fed_while_wet = 0, fed_since = 0
  obey(edit world, :spill(vec2(830, 740)))
  for _ in 0..45 * 60 {
    for meal in step_and_list_meals(edit world) {
      is_bare = meal.drops == 0 and patch_around(world, vec2(830, 660)).nectar < 1
      if (meal.at - vec2(821, 684)).length() > 10 or is_bare { continue }

      expect meal.is_of(:cornflower)
      if world.ledger.puddles.sum() > 0 { fed_while_wet += 1 } else { fed_since += 1 }
    }
  }

  expect fed_while_wet > 0 and fed_since > 0
}

test "honey that's spilled among flowers is drunk to the last drop" {
  var world = World.under_way()
  obey(edit world, :spill(each(vec2(830, 660), vec2(505, 650), vec2(1150, 800))))
  world.run(35)
  expect world.ledger.puddles.sum() == 0
}

// Patches and puddles, wet and dry, lie on and around the wild cornflowers.
fn cluttered_world(steps: [(u8, u8, u8)]) -> World {
  var world = World(1)
  for (kind, x, y) in steps {
    at = vec2(730 + F32(x % 50) * 4, 600 + F32(y % 40) * 4)
    if kind % 4 == 0 { world.meadow.plant(at, :poppy) } else { spills.pour(edit world, at) }
    if kind % 4 == 1 {
      while world.ledger.lap_up(0, x % 3) > 0 { _ = world.ledger.unload(0, 0) }
    }

    world.tick += kind % 60
  }

  world.meadow.step(2, 1)
  world
}

fn feed_at(edit world: World, at: Vec2) {
  world.bees[1].goal = at
  land(edit world, 1)
  seconds = world.bees[1].timer
  finish_feeding(edit world, 1)
  world.bees[1].timer = seconds
}

test "however spills lie among flowers, one that no honey covers is just as if there were none" (
  steps: [(u8, u8, u8); 6],
) {
  set_time_limit(2m)
  world = cluttered_world(steps)
  unspilled = World { ..world, puddles: World(1).puddles, ledger: World(1).ledger }
  for patch in world.meadow.patches.filter(patch => (patch.at - vec2(830, 680)).length() < 140) {
    for k in 0..flowers_per_patch {
      var spilled = copy world, clean = copy unspilled
      feed_at(edit spilled, patch.flower(k))
      if [0, 1, 2, 3, 4, 5].any(id => spills.covers(world, id, patch.flower(k))) {
        expect spilled.bees[1].cargo_scent == Scent.pure(:honey) and spilled.meadow == world.meadow
        continue
      }

      // She stays as long, gets as much, and goes on to the same flower.
      feed_at(edit clean, patch.flower(k))
      expect spilled.bees[1] == clean.bees[1] and spilled.meadow == clean.meadow
      expect spilled.ledger.loads[1] == clean.ledger.loads[1] > 0
      expect spilled.ledger.puddles == world.ledger.puddles
    }
  }
}
