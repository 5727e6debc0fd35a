// Lands a few strange bees together at an idle door, and follows each to the end of her wait.
import ../rules/colony { first_bee }
import ../rules/guard { full_alert }
import ../rules/honey { HiveId }
import ../rules/scent { Scent, percent, strangeness }
import ./keeper { obey }
import ./records { Tally }
import ./staging { alder, cedar, damson, land, still_world }
import ./world { World }

// Each has how long she waited, counted in turns in a gap, which take 40 ticks.
type Fate = thrown_out(F64) | got_in(F64)

// What becomes of the bees who landed together, in the order of their queue.
fn fates(edit world: World, count: Int, home: HiveId = alder, landed_at: Int = 1) -> List<Fate> {
  var seen = List<Fate?>.filled(count, none)
  while seen.has(none) {
    world.step()
    waited = F64(world.tick - landed_at - 1) / 40.0
    for place in 0..count {
      if seen[place] is not none { continue }

      seen[place] = match world.bees[first_bee(home) + place].activity {
        :queuing(_) => none
        :thrown_out(_) => Fate.thrown_out(waited)
        :walking_in(_) => Fate.got_in(waited)
        else => panic("she has dropped out of the queue")
      }
    }
  }

  seen.filter_map(fate => fate)
}

test "of four robbers at Damson, two are thrown out and two slip in and steal, however alert it is" {
  least = each(0, full_alert)
  var world = still_world()
  obey(edit world, :keep_alert(damson, least))
  land(edit world, 4)
  expect (strangeness(world.bees[0].scent, world.hives[damson].family) + percent / 2) / percent
    == 91
  expect fates(edit world, 4) == [:thrown_out(1), :thrown_out(1), :got_in(1), :got_in(1)]
  expect world.bees[2..4].all(bee => bee.scent == Scent.pure(:poppy))
  expect world.checks.map(check => check.is_admitted) == [false, false]
  expect world.slips.map(slip => Int(slip.hive)) == [damson, damson]

  while world.bees[2..4].any(bee => bee.activity is :walking_in(_) | :indoors(_)) { world.step() }
  expect world.ledger.loads[..4] == [0, 0, 10, 10]
  expect world.tallies[damson] == Tally { robbers_slipped_in: 2, drops_lost: 20 }
  expect world.hives[damson].alertness > 100
}

test "Damson's own foragers fare the same with that smell, and steal nothing" {
  var world = still_world()
  land(edit world, 4, home: damson, role: :forager)
  expect fates(edit world, 4, home: damson)
    == [:thrown_out(1), :thrown_out(1), :got_in(1), :got_in(1)]
  expect world.tallies[damson] == Tally { sisters_refused: 2 } and world.slips.is_empty()

  world.run(20)
  expect world.tallies[damson].drops_lost == 0
}

test "a bee takes a guarded gap if there's a choice" {
  var world = still_world()
  land(edit world, 6)
  expect fates(edit world, 6)[4..] == [:thrown_out(2), :thrown_out(2)]
}

test "nobody slips into a hive that has four guards" {
  var world = still_world()
  land(edit world, 4, at: cedar)
  expect fates(edit world, 4) == [Fate.thrown_out(1); 4]
}

test "narrowing Damson's entrance closes its unguarded gaps first" {
  (open_gaps, expected) = each(
    (3, [Fate.thrown_out(1), :thrown_out(1), :got_in(1), :thrown_out(2)]),
    (2, [Fate.thrown_out(1), :thrown_out(1), :thrown_out(2), :thrown_out(2)]),
    (1, [Fate.thrown_out(1), :thrown_out(2), :thrown_out(3), :thrown_out(4)]),
  )
  var world = still_world()
  obey(edit world, :set_entrance(damson, open_gaps))
  land(edit world, 4)
  expect fates(edit world, 4) == expected
}

test "a bee in a gap that closes finishes as she would have, and the queue keeps its order" {
  (hive, in_the_closed_gaps) = each((damson, Fate.got_in(1)), (cedar, Fate.thrown_out(1)))
  var world = still_world()
  land(edit world, 6, at: hive)
  world.step()
  expect world.doors[hive].queue() == [4, 5]
  obey(edit world, :set_entrance(hive, 1))
  expect fates(edit world, 6) == [
    :thrown_out(1),
    :thrown_out(1),
    in_the_closed_gaps,
    in_the_closed_gaps,
    :thrown_out(2),
    :thrown_out(3),
  ]
}

// Six robbers land at Cedar a third of a second before the last of so many meals.
fn fates_across_a_meal(edit world: World, meals: Int) -> List<Fate> {
  for _ in 0..meals * 60 - 20 { world.step() }
  land(edit world, 6, at: cedar)
  fates(edit world, 6, landed_at: world.tick)
}

test "a bee whose guard is lost while she's in the gap slips in, and nobody loses her place" {
  var world = still_world()
  world.ledger.eat(cedar, 1500)
  expect fates_across_a_meal(edit world, 5)
    == [:thrown_out(1), :thrown_out(1), :thrown_out(1), :got_in(1), :thrown_out(2), :thrown_out(2)]
}

test "a bee whose gap regains its guard is judged, and nobody loses her place" {
  var world = still_world()
  world.ledger.eat(cedar, 1500)
  world.run(15)
  obey(edit world, :feed(cedar))
  expect fates_across_a_meal(edit world, 20)
    == [:thrown_out(1), :thrown_out(1), :got_in(1), :got_in(1), :thrown_out(2), :thrown_out(2)]
}
