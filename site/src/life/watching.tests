// Watches the world from outside, tick by tick, and works out what should have happened at each
// hive. It has its own copy of the rules and calls none of theirs, so a slip there shows up here.
import ../rules/honey { BeeId, HiveId, hive_count }
import ../rules/scent { Note }
import ./door { Door }
import ./records { Tally }
import ./world { World }

// How often a watch met each hard case, so that a test can show that it did.
pub data Seen {
  decisions: Int = 0,
  sisters_refused_at_empty_hives: Int = 0,
  decisions_under_a_slider: Int = 0,
  slips: Int = 0,
  guards_lost: Int = 0,
  guards_regained: Int = 0,
  thefts: Int = 0,
  drops_stolen: Int = 0,
  thefts_of_the_last_drops: Int = 0,
  thefts_on_full_alert: Int = 0,
  raids_on_empty_hives: Int = 0,
  drops_lapped_up: Int = 0,
}

pub fn watch(edit world: World, seconds: Int, edit seen: Seen) {
  for _ in 0..seconds * 60 {
    before = copy world
    world.step()
    var books = copy before.tallies
    for hive in 0..hive_count { watch_queue(before.doors[hive], world.doors[hive]) }
    watch_doors(before, world, edit books, edit seen)
    watch_honey(before, world, edit books, edit seen)
    watch_guards(before, world, edit seen)
    expect world.tallies == books
  }
}

// A calm guard allows 38% and one more for each drop of cargo. One on full alert allows 12% and
// four more for each drop, but never admits a bee whom a calm one would refuse.
fn should_pass(world: World, id: BeeId, hive: HiveId) -> Bool {
  (scent, family) = (world.bees[id].scent, world.hives[hive].family)
  surplus = Note.all.sum(note => max(Int(scent.share(note)) - family.share(note), 0))
  (alertness, drops) = (world.hives[hive].alertness, world.ledger.loads[id])
  surplus <= 380_000 - 260 * alertness + (10_000 + 30 * alertness) * drops
    and surplus <= 380_000 + 10_000 * drops
}

// The gaps that are free and open are filled from the left, by the bees at the front of the queue.
fn watch_queue(before: Door, after: Door) {
  var queue = before.queue()
  for gap, was in before.gaps {
    now = after.gaps[gap]?.bee
    if was is some(busy) and busy.seconds_left > 1.0 / 60.0 {
      expect now == busy.bee
    } else if gap < before.open_gaps and not queue.is_empty() {
      expect now == queue.remove(0)
    } else {
      expect now is none
    }
  }

  expect after.queue()[..queue.size] == queue and after.open_gaps == before.open_gaps
}

fn watch_doors(before: World, after: World, edit books: List<Tally>, edit seen: Seen) {
  var decisions = 0
  for id, bee in before.bees {
    now = after.bees[id].activity
    if now == bee.activity { continue }
    if now is :indoors(hive) { expect bee.activity == :walking_in(hive) }
    if now is :walking_in(hive) | :thrown_out(hive) { expect bee.activity == :queuing(hive) }
    :queuing(hive) = bee.activity else continue

    gap = before.doors[hive].gaps.find_where(held => held?.bee == id)
      else panic("she has left the queue without going through a gap")
    if gap >= before.garrisons[hive].guards {
      expect now == :walking_in(hive) and after.bees[id].scent == bee.scent
      if bee.home != hive and bee.role == :robber { books[hive].robbers_slipped_in += 1 }
      seen.slips += 1
      continue
    }

    passes = should_pass(before, id, hive)
    expect now == if passes { :walking_in(hive) } else { :thrown_out(hive) }
    if bee.home == hive and not passes {
      books[hive].sisters_refused += 1
      if before.ledger.stores[hive] == 0 { seen.sisters_refused_at_empty_hives += 1 }
    }

    if bee.home != hive and bee.role == :robber and passes { books[hive].robbers_admitted += 1 }
    if before.hives[hive].least_alertness > 0 { seen.decisions_under_a_slider += 1 }
    decisions += 1
  }

  expect after.checks.count(check => check.tick == after.tick) == decisions
  seen.decisions += decisions
}

// The bees move in the order of their ids, which settles who gets a hive's last drops.
fn watch_honey(before: World, after: World, edit books: List<Tally>, edit seen: Seen) {
  var stores = before.ledger.stores.map(store => Int(store)), fed = 0, eaten = 0
  var alertness = before.hives.map(hive => Int(hive.alertness))
  for id, bee in before.bees {
    (load, now) = (before.ledger.loads[id], after.bees[id].activity)
    gained = after.ledger.loads[id] - load
    match bee.activity {
      :indoors(hive) if now != bee.activity and bee.role == :robber and bee.home != hive => {
        expect gained == min(10 - load, stores[hive])
        count_raid(edit seen, gained, alertness[hive])
        stores[hive] -= gained
        books[hive].drops_lost += gained
        books[bee.home].drops_looted += gained
        if gained > 0 { alertness[hive] += (1000 - alertness[hive] + 11) / 12 }
      }
      :walking_in(hive) if now != bee.activity => {
        expect gained == -load
        stores[hive] += load
      }
      :feeding => {
        expect gained >= 0
        fed += gained
      }
      else => expect gained == 0
    }
  }

  var feeders = copy before.ledger.feeders
  if after.tick % 60 == 0 {
    for hive in 0..hive_count {
      if feeders[hive] > 0 {
        feeders[hive] -= 10
        stores[hive] += 10
      }

      meal = min([7, 7, 7, 3, 7][hive] + stores[hive] / 110, stores[hive])
      stores[hive] -= meal
      eaten += meal
      alertness[hive] = max(alertness[hive] - 12, before.hives[hive].least_alertness)
    }
  }

  expect after.ledger.stores.map(store => Int(store)) == stores
  expect after.ledger.feeders == feeders and after.ledger.fed == before.ledger.fed
  expect after.hives.map(hive => Int(hive.alertness)) == alertness
  expect after.ledger.eaten == before.ledger.eaten + eaten

  lapped_up = before.ledger.puddles.sum() - after.ledger.puddles.sum()
  expect lapped_up >= 0 and fed == lapped_up + after.ledger.supplied - before.ledger.supplied
  seen.drops_lapped_up += lapped_up
}

fn count_raid(edit seen: Seen, haul: Int, alertness: Int) {
  if haul == 0 {
    seen.raids_on_empty_hives += 1
  } else {
    seen.thefts += 1
    seen.drops_stolen += haul
    if haul < 10 { seen.thefts_of_the_last_drops += 1 }
    if alertness == 1000 { seen.thefts_on_full_alert += 1 }
  }
}

fn watch_guards(before: World, after: World, edit seen: Seen) {
  for hive, was in before.garrisons {
    var guards = Int(was.guards), empty = was.empty_meals % 5, good = was.good_meals % 20
    if after.tick % 60 == 0 {
      (empty, good) = if after.ledger.stores[hive] == 0 { (empty + 1, 0) } else { (0, good + 1) }
      if empty == 5 { (guards, empty) = (max(guards - 1, 1), 0) }
      if good == 20 { (guards, good) = (min(guards + 1, [4, 4, 4, 2, 4][hive]), 0) }
    }

    now = after.garrisons[hive]
    expect now.guards == guards and now.empty_meals % 5 == empty and now.good_meals % 20 == good
    if guards < was.guards { seen.guards_lost += 1 }
    if guards > was.guards { seen.guards_regained += 1 }
  }
}
