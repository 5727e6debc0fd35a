import ../rules/scent { Note }
import ./keeper { obey }

// What became of a bee who has just finished feeding at a place.
data Meal { at: Vec2, drops: Int, tastes_of: Scent, turns_robber: Bool }

fn step_and_list_meals(edit world: World) -> List<Meal> {
  before = copy world
  world.step()
  var meals = List<Meal>()
  for id, was in before.bees {
    now = world.bees[id]
    if was.activity != :feeding or now.activity == :feeding { continue }

    meals.push(Meal {
      at: was.goal,
      drops: world.ledger.loads[id] - before.ledger.loads[id],
      tastes_of: now.cargo_scent,
      turns_robber: now.role == :robber,
    })
  }

  meals
}

fn Meal.is_of(self, note: Note) -> Bool {
  @drops > 0 and @tastes_of == Scent.pure(note) and not @turns_robber
}

fn patch_around(world: World, middle: Vec2) -> Patch {
  world.meadow.patches.last_where(patch => patch.at == middle) else panic("there's a patch there")
}

fn world_with_a_stain(at: Vec2) -> World {
  var world = World.under_way()
  obey(edit world, :spill(at))
  while world.ledger.puddles.sum() > 0 { world.step() }
  world
}

test "poppies that are planted on a stain feed the bees" {
  middle = vec2(1000, 560)
  var world = world_with_a_stain(middle), fed = 0
  expect world.tick / 60 - 45 == 28
  obey(edit world, :plant(middle, :poppy))
  for _ in 0..15 * 60 {
    for meal in step_and_list_meals(edit world) {
      poppies = patch_around(world, middle)
      is_at_a_poppy =
        List.filled_by(17, k => poppies.flower(k)).any(at => (at - meal.at).length() < 15)
      if not is_at_a_poppy or (meal.drops == 0 and poppies.nectar < 1) { continue }

      expect meal.is_of(:poppy)
      fed += 1
    }
  }

  expect fed > 100
}

test "a stain on bare grass feeds nobody, and makes robbers" {
  middle = vec2(1000, 560)
  var world = world_with_a_stain(middle), meals = List<Meal>()
  for _ in 0..15 * 60 {
    meals.append(step_and_list_meals(edit world).filter(meal => (meal.at - middle).length() < 70))
  }

  expect meals.all(meal => meal.drops == 0) and meals.count(meal => meal.turns_robber) > 20
}

test "a cornflower beside a spill gives its own nectar, while that's wet and once it has dried" {
  var world = World.under_way(), fed_while_wet = 0, fed_since = 0
  obey(edit world, :spill(vec2(830, 740)))
  for _ in 0..45 * 60 {
    for meal in step_and_list_meals(edit world) {
      is_bare = meal.drops == 0 and patch_around(world, vec2(830, 660)).nectar < 1
      if (meal.at - vec2(821, 684)).length() > 10 or is_bare { continue }

      expect meal.is_of(:cornflower)
      if world.ledger.puddles.sum() > 0 { fed_while_wet += 1 } else { fed_since += 1 }
    }
  }

  expect fed_while_wet > 0 and fed_since > 0
}
