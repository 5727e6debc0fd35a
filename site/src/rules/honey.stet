// Where every drop of honey is. Other modules can only move honey by these methods, so the rules
// here hold whatever the bees and the viewer do.

pub const hive_count = 5
pub const bee_count = 450
pub const combs_per_hive = 4
pub const puddle_count = 6
pub const max_load = 10
pub const drops_in_a_feed = 500

const syrup_at_a_meal = 10

pub type HiveId = Int where 0 <= it < hive_count
pub type BeeId = Int where 0 <= it < bee_count
pub type PuddleId = Int where 0 <= it < puddle_count

// What one bee can carry.
pub type Load = Int where 0 <= it <= max_load

// `supplied` counts all that has come into the world: the first stores, the flowers' nectar and
// what the viewer has spilled or fed. `fed` has all that has been put in each hive's feeder.
pub type Ledger {
  pub readonly stores: List<Size>,
  pub readonly loads: List<Load>,
  pub readonly puddles: List<Size>,
  pub readonly feeders: List<Size>,
  pub readonly fed: List<Size>,
  pub readonly supplied: Size,
  pub readonly eaten: Size = 0,
}
  where stores.size == feeders.size == fed.size == hive_count
    and loads.size == bee_count
    and puddles.size == puddle_count
  // Every drop is in a hive or its feeder, on a bee or on the ground, or else it has been eaten.
  claim @stores.sum() + @feeders.sum() + @loads.sum() + @puddles.sum() + @eaten == @supplied

// The amount at one place has changed by `drops`, and every other is as it was.
pub spec fn changes_only(before: [Int], after: [Int], place: Int, drops: Int) -> Bool {
  after.size == before.size and every at in 0..before.size {
    after[at] == before[at] + (if at == place { drops } else { 0 })
  }
}

pub fn Ledger.new(first_stores: [Size]) -> Ledger {
  require first_stores.size == hive_count

  claim result.stores == first_stores
  claim every hive: HiveId { result.feeders[hive] == 0 and result.fed[hive] == 0 }
  claim result.supplied == first_stores.sum() and result.eaten == 0

  Ledger {
    stores: first_stores,
    loads: List.filled(bee_count, 0),
    puddles: List.filled(puddle_count, 0),
    feeders: List.filled(hive_count, 0),
    fed: List.filled(hive_count, 0),
    supplied: first_stores.sum(),
  }
}

fn Ledger.room(self, bee: BeeId) -> Load { max_load - @loads[bee] }

// A robber takes all that she can carry, or all that's left. Returns the number of drops.
pub fn Ledger.steal(edit self, robber: BeeId, victim: HiveId) -> Load {
  claim result == min(max_load - old @loads[robber], old @stores[victim])
  claim every hive: HiveId {
    @stores[hive] == (old @stores)[hive] - (if hive == victim { result } else { 0 })
  }

  claim every bee: BeeId {
    @loads[bee] == (old @loads)[bee] + (if bee == robber { result } else { 0 })
  }

  claim identical(self, Ledger { ..old self, stores: @stores, loads: @loads })

  drops = min(@room(robber), @stores[victim])
  @stores[victim] -= drops
  @loads[robber] += drops
  drops
}

// A bee takes as much of the nectar that's `offered` as she has room for.
pub fn Ledger.gather(edit self, bee: BeeId, offered: Size) -> Load {
  claim result == min(max_load - old @loads[bee], offered)
  claim changes_only(old @loads, @loads, bee, result)
  claim @supplied == old @supplied + result
  claim identical(self, Ledger { ..old self, loads: @loads, supplied: @supplied })

  drops = min(@room(bee), offered)
  @loads[bee] += drops
  @supplied += drops
  drops
}

pub fn Ledger.unload(edit self, bee: BeeId, hive: HiveId) -> Load {
  claim result == old @loads[bee]
  claim changes_only(old @loads, @loads, bee, -result)
  claim changes_only(old @stores, @stores, hive, result)
  claim identical(self, Ledger { ..old self, stores: @stores, loads: @loads })

  drops = @loads[bee]
  @loads[bee] = 0
  @stores[hive] += drops
  drops
}

pub fn Ledger.eat(edit self, hive: HiveId, appetite: Size) {
  spec meal = min(appetite, old @stores[hive])

  claim changes_only(old @stores, @stores, hive, -meal)
  claim @eaten == old @eaten + meal
  claim identical(self, Ledger { ..old self, stores: @stores, eaten: @eaten })

  drops = min(appetite, @stores[hive])
  @stores[hive] -= drops
  @eaten += drops
}

pub fn Ledger.feed(edit self, hive: HiveId) {
  claim changes_only(old @feeders, @feeders, hive, drops_in_a_feed)
  claim changes_only(old @fed, @fed, hive, drops_in_a_feed)
  claim @supplied == old @supplied + drops_in_a_feed
  claim identical(self, Ledger { ..old self, feeders: @feeders, fed: @fed, supplied: @supplied })

  @feeders[hive] += drops_in_a_feed
  @fed[hive] += drops_in_a_feed
  @supplied += drops_in_a_feed
}

pub fn Ledger.draw_syrup(edit self, hive: HiveId) {
  spec syrup = min(syrup_at_a_meal, old @feeders[hive])

  claim changes_only(old @feeders, @feeders, hive, -syrup)
  claim changes_only(old @stores, @stores, hive, syrup)
  claim identical(self, Ledger { ..old self, stores: @stores, feeders: @feeders })

  drops = min(syrup_at_a_meal, @feeders[hive])
  @feeders[hive] -= drops
  @stores[hive] += drops
}

pub fn Ledger.spill(edit self, puddle: PuddleId, drops: Size) {
  claim changes_only(old @puddles, @puddles, puddle, drops)
  claim @supplied == old @supplied + drops
  claim identical(self, Ledger { ..old self, puddles: @puddles, supplied: @supplied })

  @puddles[puddle] += drops
  @supplied += drops
}

pub fn Ledger.lap_up(edit self, bee: BeeId, puddle: PuddleId) -> Load {
  claim result == min(max_load - old @loads[bee], old @puddles[puddle])
  claim changes_only(old @loads, @loads, bee, result)
  claim changes_only(old @puddles, @puddles, puddle, -result)
  claim identical(self, Ledger { ..old self, loads: @loads, puddles: @puddles })

  drops = min(@room(bee), @puddles[puddle])
  @puddles[puddle] -= drops
  @loads[bee] += drops
  drops
}

// Each of the two hives has given the other a quarter of its honey, rounded down, and the rest have
// what they had.
pub spec fn have_traded(before: Ledger, after: Ledger, a: HiveId, b: HiveId) -> Bool {
  every hive: HiveId {
    after.stores[hive]
      == before.stores[hive]
        + (if hive == a { before.stores[b] / 4 - before.stores[a] / 4 } else { 0 })
        + (if hive == b { before.stores[a] / 4 - before.stores[b] / 4 } else { 0 })
  }
}

// A hive's honey is spread evenly over its combs, so a comb takes its part along with it.
pub fn Ledger.trade_combs(edit self, a: HiveId, b: HiveId) {
  claim have_traded(old self, self, a, b)
  claim @stores.sum() == old @stores.sum()
  claim identical(self, Ledger { ..old self, stores: @stores })

  // A swap never leaves a hive worse off than the poorer of the two was.
  claim min(@stores[a], @stores[b]) >= min(old @stores[a], old @stores[b])

  difference = @stores[b] / combs_per_hive - @stores[a] / combs_per_hive
  @stores[a] += difference
  @stores[b] -= difference
}
