import shading { vec2 }
import ../rules/honey { hive_count }
import ../rules/scent { percent, strangeness }
import ./layout { world_size }
import ./refusal { Refusal }
import ./staging { looks_the_same, world_at_work }
import ./watching { Seen, watch }

// How different the two hives at the left end smell to their guards, in percent.
fn difference_in_smell(world: World) -> Int {
  strangeness(world.hives[0].family, world.hives[1].family) / percent
}

test "a flower that's planted for all to share makes neighbors smell more alike" {
  var planted = world_at_work(), left_alone = world_at_work()
  for x in [F32(280), 450] { obey(edit planted, :plant(vec2(x, 560), :lavender)) }
  planted.run(60)
  left_alone.run(60)
  expect difference_in_smell(planted) < difference_in_smell(left_alone) - 12
  expect planted.hives[0].family.share(:lavender) > 20 * percent
}

test "watered flowers hold off the robbing in a drought" {
  var planted = world_at_work(), left_alone = world_at_work()
  obey(edit planted, :begin(:drought))
  obey(edit left_alone, :begin(:drought))
  for hive in 0..hive_count {
    obey(edit planted, :plant(layout.door(hive), scent.flowers[hive]))
  }

  planted.run(50)
  left_alone.run(50)
  expect planted.robbers() < 20 and left_alone.robbers() > 80
}

test "flowers that are planted where others have dried up feed the bees" {
  var world = World(1)
  obey(edit world, :plant(vec2(850, 740), :poppy))
  world.run(70)
  obey(edit world, :begin(:drought))
  world.run(15)

  supplied = world.ledger.supplied
  obey(edit world, :plant(vec2(850, 740), :lavender))
  world.run(20)
  expect world.ledger.supplied > supplied + 500
}

test "rain doesn't kill the flowers that the viewer has just planted" {
  var world = World(1)
  for patch in copy world.meadow.patches { obey(edit world, :mow(patch.at)) }
  for x in [F32(500), 900] { obey(edit world, :plant(vec2(x, 700), :lavender)) }
  obey(edit world, :begin(:rain))
  world.run(2)
  expect world.meadow.patches.filter(patch => patch.water > 0).map(patch => patch.at.x)
    == [500, 900]
  expect world.meadow.patches.size == 10
}

test "mowing the meadow starts robbing in the best of weather" {
  var world = world_at_work()
  for patch in copy world.meadow.patches { obey(edit world, :mow(patch.at)) }
  world.run(35)
  expect world.weather.season == :bloom and world.robbers() > 40
}

fn living_places(world: World) -> List<Vec2> {
  world.meadow.patches.filter(patch => not patch.is_dying).map(patch => patch.at)
}

test "new patches replace the wild ones, oldest first, and then are refused until one is mown" {
  var world = World.under_way()
  wild = living_places(world)
  mine = List.filled_by(22, k => vec2(100 + F32(k % 11) * 150, 570 + F32(k / 11) * 360))
  for k, at in mine {
    obey(edit world, :plant(at, :poppy))
    expect living_places(world) == wild[max(k - 11, 0)..] + mine[..=k]
  }

  before = copy world
  expect obey(edit world, :plant(vec2(850, 740), :daisy)) fails Refusal.no_patch_to_spare
  expect looks_the_same(world, before)

  obey(edit world, :mow(mine[21]))
  obey(edit world, :plant(vec2(850, 740), :daisy))
  expect living_places(world) == mine[..21] + [vec2(850, 740)]
}

test "a patch is planted at the nearest place in the meadow that has room for it" {
  var world = World.under_way()
  for at in [vec2(210, 200), vec2(1000, 520), vec2(10, 700), vec2(1690, 970)] {
    obey(edit world, :plant(at, :lavender))
  }

  expect living_places(world)[10..]
    == [vec2(210, 560), vec2(1000, 560), vec2(40, 700), vec2(1660, 940)]
}

test "each rain cuts the two oldest patches, drought or no drought, so five leave none standing" {
  var world = World.under_way()
  wild = living_places(world)
  obey(edit world, :begin(:rain))
  cut = wild.filter(at => not living_places(world).has(at))
  expect cut.sorted_by(at => at.x) == [vec2(320, 805), vec2(830, 660)]

  for _ in 0..4 { obey(edit world, :begin(:rain)) }
  expect not wild.any(at => living_places(world).has(at))
}

test "swapped combs take their smell with them" {
  var world = world_at_work()
  before = copy world
  obey(edit world, :swap(Slot { hive: 0, comb: 1 }, Slot { hive: 1, comb: 3 }))
  expect world.hives[0].combs[1] == before.hives[1].combs[3]
  expect world.hives[1].combs[3] == before.hives[0].combs[1]
  expect world.hives[0].combs[0] == before.hives[0].combs[0]
}

// Families also drift apart by themselves, by up to eight points in a world where they're unlucky.
test "swapped combs blur the difference between two hives" {
  var falls = List<Int>()
  for seed in 1..=4 {
    var left_alone = World(seed)
    left_alone.run(15)
    var swapped = copy left_alone
    at_first = difference_in_smell(swapped)
    obey(edit swapped, :swap(Slot { hive: 0, comb: 1 }, Slot { hive: 1, comb: 3 }))
    swapped.run(40)
    left_alone.run(40)
    expect difference_in_smell(swapped) < difference_in_smell(left_alone) - 10
    falls.push(at_first - difference_in_smell(swapped))
  }

  expect falls.sum() > 10 * falls.size
}

test "swapping a full comb for an empty one moves honey between the hives" {
  var world = World(1)
  world.ledger.eat(3, 1500)
  obey(edit world, :swap(Slot { hive: 3, comb: 0 }, Slot { hive: 1, comb: 2 }))
  expect world.ledger.stores == [1500, 1125, 1500, 375, 1500]
}

test "guards who are kept on full alert turn away their own sisters, once a drought lightens the loads" {
  var world = world_at_work()
  obey(edit world, :keep_alert(2, 1000))
  world.run(100)
  expect world.tallies[2].sisters_refused > 20 and world.tallies[4].sisters_refused < 5
}

// An order for any place in or around the world.
fn order_from(kind: u8, a: u8, b: u8) -> Order {
  at = vec2(F32(a) * 12 - 700, F32(b) * 8 - 500)
  match kind % 8 {
    0 => :plant(at, scent.flowers[a % 5])
    1 => :mow(at)
    2 => :spill(at)
    3 => :swap(Slot { hive: a % 5, comb: a % 4 }, Slot { hive: b % 5, comb: b % 4 })
    4 => :keep_alert(a % 5, Int(b) * 1000 / 255)
    5 => :set_entrance(a % 5, b % 4 + 1)
    6 => :feed(a % 5)
    else => :begin(Season.all[a % 3])
  }
}

fn give(edit world: World, order: Order) {
  before = copy world
  obey(edit world, order) catch _ { expect looks_the_same(world, before) }
}

test "whatever the viewer does, the bees stay in the world" (orders: [(u8, u8, u8); 12]) {
  set_time_limit(2m)
  var world = World(1)
  for (kind, a, b) in orders {
    give(edit world, order_from(kind, a, b))
    world.run(2)
    expect world.bees.all(bee => (bee.at - world_size / 2).length() < 1100)
  }
}

// Robbing is well under way, and the hives are down to these stores or less.
fn world_in_a_famine(seed: Int, stores: [Size]) -> World {
  var world = World(seed)
  obey(edit world, :begin(:drought))
  world.run(35)
  for hive, store in stores {
    world.ledger.eat(hive, max(world.ledger.stores[hive] - store, 0))
  }

  world
}

test "the rules hold at every tick while hives run empty, and the guards are kept on edge" {
  set_time_limit(2m)
  var world = world_in_a_famine(each(1, 2), [0, 25, 900, 60, 3]), seen = Seen {}
  obey(edit world, :keep_alert(0, 700))
  obey(edit world, :keep_alert(2, 1000))
  watch(edit world, 40, edit seen)
  expect seen.sisters_refused_at_empty_hives > 10 and seen.decisions_under_a_slider > 100
  expect seen.thefts_of_the_last_drops > 0 and seen.raids_on_empty_hives > 10
  expect seen.thefts_on_full_alert > 0 and seen.slips > 20 and seen.guards_lost > 3

  obey(edit world, :feed(0))
  watch(edit world, 20, edit seen)
  expect seen.guards_regained > 0
}

test "the rules hold at every tick after swaps, spills and feeds, and as the flowers come back" {
  set_time_limit(2m)
  var world = world_in_a_famine(3, [400, 0, 1200, 7, 400]), seen = Seen {}
  for hive in 1..hive_count {
    obey(edit world, :swap(Slot { hive: hive - 1, comb: 0 }, Slot { hive, comb: 3 }))
    obey(edit world, :spill(layout.door(hive)))
    obey(edit world, :feed(hive))
    watch(edit world, 5, edit seen)
  }

  obey(edit world, :begin(:rain))
  watch(edit world, 30, edit seen)
  expect seen.decisions > 1000 and seen.thefts > 20 and seen.drops_lapped_up > 1000
}

test "whatever the viewer does in a famine, the rules hold at every tick" (
  stores: [u8; hive_count],
  orders: [(u8, u8, u8); 8],
) {
  set_time_limit(5m)
  var world = world_in_a_famine(4, stores.map(store => Size(store))), seen = Seen {}
  for (kind, a, b) in orders {
    give(edit world, order_from(kind, a, b))
    watch(edit world, 1, edit seen)
  }

  expect seen.decisions > 50
}
