import ../rules/scent { Note }
import ./keeper { obey }
import ./meadow { Patch, flowers_per_patch }
import ./staging { looks_the_same, world_at_work }

// One bee carries all of a puddle home, which leaves its stain.
fn drain(edit world: World, puddle: PuddleId) {
  while world.ledger.lap_up(0, puddle) > 0 { _ = world.ledger.unload(0, 0) }
}

// These are about where spilled honey goes.

// There are six puddles down the left of the meadow.
fn world_with_no_puddle_to_spare() -> World {
  var world = World.under_way()
  for k in 0..6 {
    obey(edit world, :spill(vec2(100 + F32(k % 3) * 200, 600 + F32(k / 3) * 200)))
  }

  world
}

test "honey that's spilled with no puddle to spare doesn't land across the meadow" {
  var world = world_with_no_puddle_to_spare()
  before = copy world
  expect obey(edit world, :spill(vec2(1600, 700))) fails Refusal.no_puddle_to_spare
  expect world.ledger.puddles == [1000; 6] and looks_the_same(world, before)

  obey(edit world, :spill(vec2(110, 600)))
  expect world.ledger.puddles == [2000, 1000, 1000, 1000, 1000, 1000]

  while not world.ledger.puddles.has(0) { world.step() }
  dry = world.ledger.puddles.find(0) else panic("the loop found one")
  obey(edit world, :spill(vec2(1600, 700)))
  expect world.ledger.puddles[dry] == 1000 and world.puddles[dry].at == vec2(1600, 700)
}

test "with no puddle to spare, honey joins a large one as far as it has spread, and not beyond" {
  var world = world_with_no_puddle_to_spare()
  for _ in 0..3 { obey(edit world, :spill(vec2(500, 600))) }
  expect obey(edit world, :spill(vec2(590, 600))) fails Refusal.no_puddle_to_spare

  // Time passes, but no bee drinks.
  world.tick += 180
  obey(edit world, :spill(vec2(590, 600)))
  expect world.ledger.puddles == [1000, 1000, 5000, 1000, 1000, 1000]
  expect obey(edit world, :spill(vec2(640, 600))) fails Refusal.no_puddle_to_spare
  expect obey(edit world, :spill(vec2(500, 510))) fails Refusal.no_puddle_to_spare
}

fn wet_puddles(world: World) -> List<(Vec2, Size)> {
  List
    .filled_by(6, id => (world.puddles[id].at, world.ledger.puddles[id]))
    .filter(((_, drops)) => drops > 0)
}

test "honey that's spilled on the grass beside a puddle makes another" {
  var world = World.under_way()
  for y in [F32(520), 585] { obey(edit world, :spill(vec2(1000, y))) }
  expect wet_puddles(world) == [(vec2(1000, 520), 1000), (vec2(1000, 585), 1000)]
}

test "with no puddle to spare, honey that's spilled on the grass beside one is refused" {
  var world = World.under_way()
  for k in 1..=6 { obey(edit world, :spill(vec2(F32(k) * 200, 520))) }
  expect obey(edit world, :spill(vec2(1000, 588))) fails Refusal.no_puddle_to_spare
  expect world.ledger.puddles == [1000; 6]
}

test "honey that's spilled far from the middle of a large puddle joins it" {
  var world = World.under_way()
  for _ in 0..4 { obey(edit world, :spill(vec2(1000, 545))) }
  world.run(2)
  before = world.ledger.puddles.sum()
  obey(edit world, :spill(vec2(1075, 545)))
  expect wet_puddles(world) == [(vec2(1000, 545), before + 1000)]
}

test "a spill outside the meadow goes to its nearest edge, and joins any honey that's there" {
  var world = World(1)
  for _ in 0..2 { obey(edit world, :spill(vec2(210, 200))) }
  obey(edit world, :spill(vec2(1900, 1200)))
  expect wet_puddles(world) == [(vec2(210, 500), 2000), (vec2(1660, 940), 1000)]
}

test "a tap on honey that has spread beyond the meadow's edge joins it" {
  var world = World(1)
  middle = vec2(each(F32(210), 530, 850), 500)
  for _ in 0..4 { obey(edit world, :spill(middle)) }
  world.tick += 180
  for x in -35..35 {
    for y in -20..0 {
      at = middle + vec2(F32(x), F32(y)) * 4
      if covers(world, 0, at) { obey(edit world, :spill(at)) }
    }
  }

  expect wet_puddles(world).size == 1 and world.ledger.puddles[0] > 500_000
}

fn marks(world: World) -> List<Vec2> {
  world.puddles.filter(puddle => puddle.stain > 0).map(puddle => puddle.at)
}

test "a spill leaves the stain of an earlier one where it is" {
  var world = World(1)
  pour(edit world, vec2(400, 600))
  drain(edit world, 0)
  pour(edit world, vec2(1400, 600))
  expect marks(world) == [vec2(400, 600), vec2(1400, 600)]
}

// The places are 40 apart, so that spills join, overlap and stand alone.
test "whatever was spilled before, no mark is lost, and a bee who's at honey finds it" (
  steps: [(u8, u8); 20],
) {
  var world = World(1)
  for (kind, place) in steps {
    match kind % 4 {
      0 => drain(edit world, place % 6)
      1 => fade(edit world, 9)
      else => {
        (before, at) = (marks(world), vec2(300 + F32(place % 20) * 40, 600))
        pour(edit world, at) catch _ { expect world.ledger.puddles.all(drops => drops > 0) }
        if before.size < puddle_count {
          expect before.all(mark => marks(world).has(mark)) and finds_honey(world, at)
        }
      }
    }

    for id in 0..puddle_count {
      if world.ledger.puddles[id] == 0 { continue }
      for _ in 0..8 {
        spot = drinking_spot(edit world, id)
        expect finds_honey(world, spot)
      }
    }
  }
}

fn finds_honey(world: World, at: Vec2) -> Bool {
  puddle_to_try(world, at) is some(id) and world.ledger.puddles[id] > 0
}

// The taps are close together, so that puddles of every age and size overlap.
test "a spill joins the nearest puddle whose honey it's on, or else makes one there if it can" (
  steps: [(u8, u8, u8); 24],
) {
  var world = World(1)
  for (kind, x, y) in steps {
    world.tick += kind % 40
    if kind % 7 == 0 { drain(edit world, x % 6) }
    (before, at) = (copy world, vec2(600 + F32(x % 64) * 4, 600 + F32(y % 32) * 4))
    beneath = puddle_ids
      .filter(id => covers(before, id, at))
      .sorted_by(id => (before.puddles[id].at - at).length())
    pour(edit world, at) catch _ {
      expect beneath.is_empty() and not before.ledger.puddles.has(0)
      continue
    }

    [filled] = puddle_ids.filter(id => world.ledger.puddles[id] != before.ledger.puddles[id])
      else panic("a spill goes to one puddle")
    if beneath.first() is some(nearest) {
      expect filled == nearest and world.puddles[filled].at == before.puddles[filled].at
    } else {
      expect before.ledger.puddles[filled] == 0 and world.puddles[filled].at == at
    }
  }
}

// The rest are about what the bees make of it.

test "a spill is lapped up, and the bees who come too late try the hives" {
  var world = world_at_work(), most_robbers = 0
  obey(edit world, :spill(vec2(690, 520)))
  expect world.ledger.puddles.sum() == drops_in_a_spill
  for _ in 0..45 {
    world.run(1)
    most_robbers = max(most_robbers, world.robbers())
  }

  expect world.ledger.puddles.sum() == 0 and most_robbers > 25
  expect world.puddles.all(puddle => puddle.stain == 0)
}

test "a bee at the rim of a puddle drinks from it, though there's an older stain beside it" {
  var world = World(1)
  for x in [F32(400), 480] { pour(edit world, vec2(x, 600)) }
  drain(edit world, 0)
  world.bees[1].goal = vec2(420, 600)
  world.bees[1].begin(:feeding)
  foraging.finish_feeding(edit world, 1)
  expect world.ledger.loads[1] == 10
}

// What became of a bee who has just finished feeding at a place.
data Meal { at: Vec2, drops: Int, tastes_of: Scent, turns_robber: Bool }

fn step_and_list_meals(edit world: World) -> List<Meal> {
  before = copy world
  world.step()
  var meals = List<Meal>()
  for id, was in before.bees {
    now = world.bees[id]
    if was.activity != :feeding or now.activity == :feeding { continue }

    meals.push(Meal {
      at: was.goal,
      drops: world.ledger.loads[id] - before.ledger.loads[id],
      tastes_of: now.cargo_scent,
      turns_robber: now.role == :robber,
    })
  }

  meals
}

fn Meal.is_of(self, note: Note) -> Bool {
  @drops > 0 and @tastes_of == Scent.pure(note) and not @turns_robber
}

fn patch_around(world: World, middle: Vec2) -> Patch {
  world.meadow.patches.last_where(patch => patch.at == middle) else panic("there's a patch there")
}

fn world_with_a_stain(at: Vec2) -> World {
  var world = World.under_way()
  obey(edit world, :spill(at))
  while world.ledger.puddles.sum() > 0 { world.step() }
  world
}

test "poppies that are planted on a stain feed the bees" {
  middle = vec2(1000, 560)
  var world = world_with_a_stain(middle), fed = 0
  expect world.tick / 60 - 45 == 28
  obey(edit world, :plant(middle, :poppy))
  for _ in 0..15 * 60 {
    for meal in step_and_list_meals(edit world) {
      poppies = patch_around(world, middle)
      is_at_a_poppy =
        List.filled_by(17, k => poppies.flower(k)).any(at => (at - meal.at).length() < 15)
      if not is_at_a_poppy or (meal.drops == 0 and poppies.nectar < 1) { continue }

      expect meal.is_of(:poppy)
      fed += 1
    }
  }

  expect fed > 100
}

test "a stain on bare grass feeds nobody, and makes robbers" {
  middle = vec2(1000, 560)
  var world = world_with_a_stain(middle), meals = List<Meal>()
  for _ in 0..15 * 60 {
    meals.append(step_and_list_meals(edit world).filter(meal => (meal.at - middle).length() < 70))
  }

  expect meals.all(meal => meal.drops == 0) and meals.count(meal => meal.turns_robber) > 20
}

test "a cornflower beside a spill gives its own nectar, while that's wet and once it has dried" {
  var world = World.under_way(), fed_while_wet = 0, fed_since = 0
  obey(edit world, :spill(vec2(830, 740)))
  for _ in 0..45 * 60 {
    for meal in step_and_list_meals(edit world) {
      is_bare = meal.drops == 0 and patch_around(world, vec2(830, 660)).nectar < 1
      if (meal.at - vec2(821, 684)).length() > 10 or is_bare { continue }

      expect meal.is_of(:cornflower)
      if world.ledger.puddles.sum() > 0 { fed_while_wet += 1 } else { fed_since += 1 }
    }
  }

  expect fed_while_wet > 0 and fed_since > 0
}

test "honey that's spilled among flowers is drunk to the last drop" {
  var world = World.under_way()
  obey(edit world, :spill(each(vec2(830, 660), vec2(505, 650), vec2(1150, 800))))
  world.run(35)
  expect world.ledger.puddles.sum() == 0
}

// Patches and puddles, wet and dry, lie on and around the wild cornflowers.
fn cluttered_world(steps: [(u8, u8, u8)]) -> World {
  var world = World(1)
  for (kind, x, y) in steps {
    at = vec2(730 + F32(x % 50) * 4, 600 + F32(y % 40) * 4)
    if kind % 4 == 0 { world.meadow.plant(at, :poppy) } else { pour(edit world, at) }
    if kind % 4 == 1 { drain(edit world, x % 3) }
    world.tick += kind % 60
  }

  world.meadow.step(2, 1)
  world
}

fn feed_at(edit world: World, at: Vec2) {
  world.bees[1].goal = at
  foraging.land(edit world, 1)
  seconds = world.bees[1].timer
  foraging.finish_feeding(edit world, 1)
  world.bees[1].timer = seconds
}

test "however spills lie among flowers, one that no honey covers is just as if there were none" (
  steps: [(u8, u8, u8); 6],
) {
  set_time_limit(2m)
  world = cluttered_world(steps)
  unspilled = World { ..world, puddles: World(1).puddles, ledger: World(1).ledger }
  for patch in world.meadow.patches.filter(patch => (patch.at - vec2(830, 680)).length() < 140) {
    for k in 0..flowers_per_patch {
      var spilled = copy world, clean = copy unspilled
      feed_at(edit spilled, patch.flower(k))
      if [0, 1, 2, 3, 4, 5].any(id => covers(world, id, patch.flower(k))) {
        expect spilled.bees[1].cargo_scent == Scent.pure(:honey) and spilled.meadow == world.meadow
        continue
      }

      // She stays as long, gets as much, and goes on to the same flower.
      feed_at(edit clean, patch.flower(k))
      expect spilled.bees[1] == clean.bees[1] and spilled.meadow == clean.meadow
      expect spilled.ledger.loads[1] == clean.ledger.loads[1] > 0
      expect spilled.ledger.puddles == world.ledger.puddles
    }
  }
}
