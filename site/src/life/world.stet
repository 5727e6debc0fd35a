// The whole apiary, and the clock that moves it. foraging.stet has what a bee does in the meadow,
// and customs.stet what happens to her at a hive.
import ../rules/colony { appetite, colonies, home_of }
import ../rules/garrison { Garrison, follows_the_meal }
import ../rules/honey { BeeId, HiveId, Ledger, bee_count, hive_count, puddle_count }
import ./bee { Bee }
import ./customs
import ./dice { Dice }
import ./door { Door }
import ./fairness
import ./foraging
import ./hive { Hive }
import ./laws { queues_are_in_order }
import ./meadow { Meadow }
import ./records { Check, Sample, Slip, Tally, history_seconds }
import ./spills { Puddle }
import ./weather { Season, Weather }

pub const ticks_a_second = 60
pub const tick_seconds: F32 = 1.0 / 60.0
pub const seconds_of_checks = 20

// `checks` has the guards' latest decisions, `slips` the robbers who got by without one, and
// `history` the latest seconds, with the oldest first.
pub data World {
  dice: Dice,
  tick: Int = 0,
  weather: Weather,
  meadow: Meadow,
  puddles: List<Puddle> = List.filled(puddle_count, Puddle {}),
  ledger: Ledger,
  hives: List<Hive>,
  doors: List<Door>,
  garrisons: List<Garrison>,
  bees: List<Bee>,
  checks: List<Check> = [],
  slips: List<Slip> = [],
  tallies: List<Tally>,
  history: List<Sample> = [],
  this_second: Sample = Sample {},
}
  where hives.size == doors.size == garrisons.size == tallies.size == hive_count
    and bees.size == bee_count
    and puddles.size == puddle_count

pub fn World.new(seed: Int) -> World {
  claim queues_are_in_order(result)

  var dice = Dice(seed), bees = List<Bee>()
  hives = List.filled_by(hive_count, id => Hive(id))
  for id in 0..bee_count {
    invariant every bee in bees { bee.activity is :indoors(_) }

    home = home_of(id)
    bees.push(Bee(home, hives[home].smell(), edit dice))
  }

  meadow = Meadow(edit dice)
  World {
    dice,
    weather: Weather(),
    meadow,
    ledger: Ledger(colonies.map(founded => founded.first_store)),
    hives,
    doors: List.filled(hive_count, Door()),
    garrisons: colonies.map(founded => Garrison(founded.guards)),
    bees,
    tallies: List.filled(hive_count, Tally {}),
  }
}

// The world as a visitor finds it, with the bees already at work and the drought not far off.
pub fn World.under_way() -> World {
  claim queues_are_in_order(result)

  var world = World(1)
  world.run(45)
  world
}

pub fn World.robbers(self) -> Int { @bees.count(bee => bee.role == :robber) }

pub fn World.run(edit self, seconds: Int) {
  proved require queues_are_in_order(self)
  claim queues_are_in_order(self)

  for _ in 0..seconds * ticks_a_second { @step() }
}

pub fn World.step(edit self) {
  proved require queues_are_in_order(self)
  claim queues_are_in_order(self)
  claim @tick == old @tick + 1
  claim every id: BeeId { @bees[id].home == old @bees[id].home }
  claim laws.guards_keep_the_rule(old self, self)
  claim laws.narrow_doors_hold(old self, self)
  claim laws.queues_keep_their_own_pace(old self, self)
  claim fairness.scents_rub_off_alike(old self, self)
  claim every id: BeeId { fairness.lands_in_queue(old @bees[id], @bees[id], @doors) }
  claim every hive, was in old @doors {
    fairness.only_grows_at_the_back(laws.left_to_itself(was), @doors[hive])
  }

  claim every id: BeeId { laws.carries_honestly(old self, self, id) }
  claim laws.stores_add_up(old self, self)
  claim laws.feeders_add_up(old self, self)
  claim laws.guards_follow_the_meals(old self, self)
  claim laws.books_are_true(old self, self, bee_count)

  // Once a second the guards also calm down a little, after any thefts.
  claim if @tick % ticks_a_second != 0 { laws.thefts_raise_the_alarm(old self, self) }
  claim every hive, was in old @hives {
    @hives[hive].alertness <= was.alertness
      or @tallies[hive].drops_lost > old @tallies[hive].drops_lost
  }

  @tick += 1
  if @weather.step(tick_seconds) is some(season) { @begin(season) }
  spills.fade(edit self, tick_seconds)
  @meadow.step(tick_seconds, @weather.lushness)
  @work_doors()
  spec called = self
  @step_bees()
  spec moved = self

  // Everyone in a queue still smells as she did when the tick began.
  prove every id: BeeId {
    if @bees[id].activity is :queuing(_) { @bees[id].scent == old @bees[id].scent }
  }

  prove every hive: HiveId {
    every id in @doors[hive].queue() { @bees[id].activity == :queuing(hive) }
  }

  prove every hive: HiveId {
    fairness.scents_of(self, @doors[hive].queue())
      == fairness.scents_of(old self, @doors[hive].queue())
  }

  if @tick % ticks_a_second == 0 {
    @jostle_queues()
    @pass_second()
  }

  proof laws.only_the_bees_move_loads(old self, called, moved, self)
}

pub fn World.begin(edit self, season: Season) {
  @weather.begin(season)
  if season == :rain { @meadow.reseed(edit @dice) }
}

fn World.work_doors(edit self) {
  proved require queues_are_in_order(self)
  claim queues_are_in_order(self)
  claim every id: BeeId {
    laws.is_untouched(old self, self, id)
      or (old @bees[id].activity is :queuing(hive)
        and laws.has_had_her_turn(old self, self, id, hive))
  }

  claim every hive: HiveId {
    identical(@doors[hive], laws.left_to_itself(old @doors[hive]))
  }

  claim identical(@ledger, old @ledger) and identical(@hives, old @hives)
  claim laws.books_no_theft(old self, self)
  claim every id, was in old @bees { @bees[id].home == was.home and @bees[id].role == was.role }
  claim @tick == old @tick

  for hive in 0..hive_count {
    invariant every later in hive..hive_count { identical(@doors[later], old @doors[later]) }

    customs.work_door(edit self, hive)
  }
}

fn World.step_bees(edit self) {
  proved require queues_are_in_order(self)
  claim queues_are_in_order(self)
  claim every id: BeeId { laws.passes_no_guard(old @bees[id], @bees[id]) }
  claim every id: BeeId { fairness.keeps_her_scent(old @bees[id], @bees[id]) }
  claim every id: BeeId { fairness.goes_at_anyones_pace(old @bees[id], @bees[id]) }
  claim every id: BeeId { fairness.lands_in_queue(old @bees[id], @bees[id], @doors) }
  claim every hive, was in old @doors { fairness.only_grows_at_the_back(was, @doors[hive]) }
  claim every id: BeeId { @bees[id].home == old @bees[id].home }
  claim laws.thefts_raise_the_alarm(old self, self)
  claim every id: BeeId { laws.carries_honestly(old self, self, id) }
  claim laws.books_are_true(old self, self, bee_count)
  claim every hive: HiveId {
    @ledger.stores[hive] == laws.store_left(old self, self, hive, bee_count)
  }

  for id in 0..bee_count {
    invariant queues_are_in_order(self)
    invariant laws.thefts_raise_the_alarm(old self, self)
    invariant every done in 0..id {
      laws.passes_no_guard(old @bees[done], @bees[done])
        and fairness.keeps_her_scent(old @bees[done], @bees[done])
        and fairness.goes_at_anyones_pace(old @bees[done], @bees[done])
        and laws.carries_honestly(old self, self, done)
        and @bees[done].home == old @bees[done].home
    }

    invariant every done in 0..id {
      fairness.lands_in_queue(old @bees[done], @bees[done], @doors)
    }

    invariant every hive, was in old @doors {
      fairness.only_grows_at_the_back(was, @doors[hive])
        and every place in was.queue().size..@doors[hive].queue().size {
          @doors[hive].queue()[place] < id
        }
    }

    invariant every later in id..bee_count {
      identical(@bees[later], old @bees[later]) and @ledger.loads[later] == old @ledger.loads[later]
    }

    invariant laws.books_are_true(old self, self, id)
    invariant every hive: HiveId {
      @ledger.stores[hive] == laws.store_left(old self, self, hive, id)
    }

    spec last = self
    @step_bee(id)
    proof laws.earlier_totals_stand(old self, last, self, id)
  }
}

fn World.step_bee(edit self, id: BeeId) {
  proved require queues_are_in_order(self)
  claim queues_are_in_order(self)
  claim laws.passes_no_guard(old @bees[id], @bees[id])
  claim fairness.keeps_her_scent(old @bees[id], @bees[id])
  claim fairness.goes_at_anyones_pace(old @bees[id], @bees[id])

  // No bee changes a hive from outside it, so she can't teach its guards her smell.
  claim identical(@hives, old @hives)
    or old @bees[id].activity is :indoors(_)
    or @bees[id].activity is :indoors(_)
  claim fairness.lands_in_queue(old @bees[id], @bees[id], old @doors)
  claim every hive, was in old @doors {
    identical(@doors[hive].gaps, was.gaps)
      and @doors[hive].open_gaps == was.open_gaps
      and (@doors[hive].queue() == was.queue() or @doors[hive].queue() == was.queue() + [id])
  }

  claim laws.touches_one_bee(old self, self, id)
  claim laws.is_accounted_for(old self, self, id)
  claim laws.thefts_raise_the_alarm(old self, self)
  claim if old @bees[id].activity is :indoors(hive) and @bees[id].activity != :indoors(hive) {
    laws.gain(old self, self, id) == laws.haul(old self, id, hive)
  }

  move(edit @bees[id], @tick)
  (is_due, has_arrived) = (@bees[id].timer <= 0, @bees[id].has_arrived())
  match @bees[id].activity {
    :indoors(hive) if is_due => customs.come_out(edit self, id, hive)
    :flying_out if has_arrived => foraging.land(edit self, id)
    :feeding if is_due => foraging.finish_feeding(edit self, id)
    :flying_to(hive) if has_arrived => customs.join_queue(edit self, id, hive)
    :walking_in(hive) if has_arrived => customs.go_in(edit self, id, hive)
    :thrown_out(hive) if is_due => customs.try_again(edit self, id, hive)
    else => {}
  }
}

fn move(edit bee: Bee, tick: Int) {
  claim identical(fairness.nameless(bee), fairness.moved(old bee))
  claim bee.home == old bee.home and bee.role == old bee.role
  claim bee.activity == old bee.activity and bee.scent == old bee.scent

  if tick % 8 == 0 { bee.extend_trail() }
  bee.move(tick_seconds)
}

fn World.jostle_queues(edit self) {
  proved require queues_are_in_order(self)
  claim every hive: HiveId {
    fairness.has_rubbed_together(old self, self, @doors[hive].queue())
  }

  claim every id: BeeId {
    fairness.is_in_a_queue(self, id) or @bees[id].scent == old @bees[id].scent
  }

  claim identical(self, World { ..old self, bees: @bees })
  claim every id, was in old @bees { identical(@bees[id], Bee { ..was, scent: @bees[id].scent }) }

  for hive in 0..hive_count {
    invariant every done in 0..hive {
      fairness.has_rubbed_together(old self, self, @doors[done].queue())
    }

    invariant every id, was in old @bees {
      @bees[id].scent == was.scent
        or (was.activity is :queuing(at) and at < hive and @doors[at].queue().has(id))
    }

    // No bee is in two queues, so this one hasn't been jostled yet.
    prove every other: HiveId {
      every id in @doors[other].queue() { @bees[id].activity == :queuing(other) }
    }

    prove fairness.scents_of(self, @doors[hive].queue())
      == fairness.scents_of(old self, @doors[hive].queue())
    customs.jostle(edit self, hive)
  }
}

fn World.pass_second(edit self) {
  claim every hive, was in old @hives { @hives[hive].alertness <= was.alertness }
  claim every hive, was in old @hives { identical(@hives[hive], fairness.a_second_on(was)) }
  claim identical(@doors, old @doors) and identical(@bees, old @bees)
  claim @ledger.loads == old @ledger.loads and @tallies == old @tallies and @tick == old @tick
  claim every hive, had in old @ledger.stores {
    @ledger.stores[hive] == laws.after_a_meal(hive, had + laws.syrup(old self, hive))
      and @ledger.feeders[hive] == old @ledger.feeders[hive] - laws.syrup(old self, hive)
  }

  claim every hive, was in old @garrisons {
    follows_the_meal(was, @garrisons[hive], @ledger.stores[hive])
  }

  for id in 0..hive_count {
    @hives[id].pass_second()
    @ledger.draw_syrup(id)
    @ledger.eat(id, appetite(id, @ledger.stores[id]))
    @garrisons[id].count_meal(@ledger.stores[id])
  }

  oldest = @tick - seconds_of_checks * ticks_a_second
  @checks.retain(check => check.tick > oldest)
  @slips.retain(slip => slip.tick > oldest)
  if @history.size == history_seconds { _ = @history.remove(0) }
  @history.push(Sample { ..@this_second, robbers: @robbers() })
  @this_second = Sample {}
}
