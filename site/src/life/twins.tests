// Lands the same bee at the same door in two worlds, which differ only in where she was born, and
// compares all that happens to her and to those around her.
import ../rules/colony { first_bee }
import ../rules/guard { Alertness, full_alert }
import ../rules/honey { BeeId, HiveId, Load }
import ../rules/scent { Note, Scent, percent, strangeness }
import ./bee { Activity, Bee, Role }
import ./customs
import ./door { OpenGaps }
import ./staging { birch, bring_to_door, cedar, still_world }
import ./world { World }

type Percent = Int where 0 <= it <= 100
type ShortQueue = Int where 0 <= it < 42
type Few = Int where 0 <= it < 8

// She smells like the hive's family, with `percent_other` of that replaced by `other`. She lands
// `delay` ticks into a second, and `ahead` bees are in the queue.
data Landing {
  hive: HiveId = cedar,
  store: u16 = 1500,
  least_alertness: Alertness = 0,
  open_gaps: OpenGaps = 4,
  other: Note = :daisy,
  percent_other: Percent,
  cargo: Load = 0,
  setbacks: u8 = 0,
  delay: u8 = 0,
  ahead: ShortQueue = 0,
  behind: Few = 0,
}

// `her` is as she was at each tick, from landing until she's indoors or free to fly, less her
// birth.
data Visit { her: List<Bee>, crowd: List<Bee>, family: Scent, alertness: Alertness }

// The crowd is drawn from every hive, and has none of the twins in it.
fn bystander(place: Int) -> BeeId { first_bee(place % 5) + 1 + place / 5 }

fn queue_up(edit world: World, hive: HiveId, first: Int, count: Int) {
  for place in first..first + count {
    world.doors[hive].join(bystander(place))
    world.bees[bystander(place)].begin(:queuing(hive))
  }
}

// Every other bee stays indoors, and the queue only begins to move once she has landed.
fn just_landed(landing: Landing, home: HiveId, role: Role) -> World {
  (hive, id) = (landing.hive, first_bee(home))
  var world = still_world()
  world.tick = landing.delay
  world.ledger.eat(hive, max(world.ledger.stores[hive] - Int(landing.store), 0))
  world.hives[hive].keep_alert(landing.least_alertness)
  world.doors[hive].set_entrance(landing.open_gaps)
  _ = world.ledger.gather(id, landing.cargo)

  // The open gaps take the first few at once.
  if landing.ahead > 0 {
    queue_up(edit world, hive, 0, landing.ahead + landing.open_gaps)
  }

  smell = world.hives[hive].family.mix(Scent.pure(landing.other), landing.percent_other * percent)
  world.bees[id] = Bee { ..world.bees[99], home, setbacks: landing.setbacks }
  bring_to_door(edit world, id, hive, role, smell)
  world.step()
  world
}

fn visit(landing: Landing, home: HiveId, role: Role = :forager) -> Visit {
  (hive, id) = (landing.hive, first_bee(home))
  var world = just_landed(landing, home, role), her = List<Bee>(), crowd = List<Bee>()
  queue_up(edit world, hive, 50, landing.behind)
  while world.bees[id].activity is :queuing(_) | :walking_in(_) | :thrown_out(_) {
    her.push(Bee { ..world.bees[id], home: 0, role: :forager })
    if world.bees[id].activity is :queuing(_) {
      crowd = List.filled_by(58, place => world.bees[bystander(place)])
    }

    world.step()
  }

  Visit { her, crowd, family: world.hives[hive].family, alertness: world.hives[hive].alertness }
}

fn Visit.activities(self) -> List<Activity> {
  var seen = List<Activity>()
  for bee in @her {
    if seen.last() != bee.activity { seen.push(bee.activity) }
  }

  seen
}

// In hundredths of a percent.
fn strangeness_at_cedar(bee: Bee) -> Int {
  (strangeness(bee.scent, World(1).hives[cedar].family) + 50) / 100
}

test "a hive with no honey does nothing for a sister who has had setbacks" {
  seen = visit(Landing { store: 0, percent_other: 100, setbacks: 2 }, each(cedar, birch))
  expect strangeness_at_cedar(seen.her[0]) == 9100
  expect seen.activities() == [:queuing(cedar), :thrown_out(cedar)]
}

test "a hive on full alert inspects a stranger too, and lets her in if she smells like family" {
  seen = visit(Landing { least_alertness: full_alert, percent_other: 0 }, each(cedar, birch))
  expect seen.activities() == [:queuing(cedar), :walking_in(cedar)]
}

test "being thrown out rubs as much of the family smell on a stranger as on a sister" {
  seen = visit(Landing { percent_other: 100 }, each(cedar, birch))
  expect seen.activities() == [:queuing(cedar), :thrown_out(cedar)]
  expect strangeness_at_cedar(seen.her[0]) == 9100
  expect strangeness_at_cedar(seen.her[seen.her.size - 1]) == 7735
}

test "a stranger joins a queue of 41 and turns back from one of 42, where a sister waits" {
  (home, ahead, joins) = each((birch, 41, true), (birch, 42, false), (cedar, 42, true))
  id = first_bee(home)
  var world = World(1)
  queue_up(edit world, cedar, 0, ahead)
  customs.join_queue(edit world, id, cedar)
  expect world.bees[id].activity == if joins { :queuing(cedar) } else { :flying_to(birch) }
}

test "twins fare alike at any door, tick for tick, wherever each was born and whatever she's up to" (
  landing: Landing,
  role: Role,
) {
  set_time_limit(5m)
  sister = visit(landing, landing.hive)
  expect sister.activities().size == 2
  for stranger in [(landing.hive + 1) % 5, (landing.hive + 3) % 5] {
    expect visit(landing, stranger, role: role) == sister
  }
}
