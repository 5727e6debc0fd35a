// How many guards a hive has, and which of its door's gaps they stand in.

pub const gap_count = 4

// Gaps are numbered from the left.
pub type GapId = Int where 0 <= it < gap_count
pub type GuardCount = Int where 1 <= it <= gap_count

const meals_to_lose_a_guard = 5
const meals_to_regain_a_guard = 20

// `empty_meals` counts the latest meals in a row that left the store empty, and `good_meals` those
// that left some honey.
pub type Garrison {
  pub readonly first_guards: GuardCount,
  pub readonly guards: GuardCount,
  pub readonly empty_meals: Size = 0,
  pub readonly good_meals: Size = 0,
}
  claim 1 <= @guards <= @first_guards

pub fn Garrison.new(guards: GuardCount) -> Garrison { Garrison { first_guards: guards, guards } }

// The guards fill the gaps from the left.
pub fn Garrison.covers(self, gap: GapId) -> Bool { gap < @guards }

// A hive that's going hungry may lose its next guard while a bee is in that gap.
pub fn Garrison.is_sure_to_cover(self, gap: GapId) -> Bool {
  @covers(gap) and (@empty_meals == 0 or gap == 0 or gap < @guards - 1)
}

// Every fifth meal in a row that leaves nothing costs a guard, and every twentieth that leaves some
// honey brings one back.
pub spec fn follows_the_meal(before: Garrison, after: Garrison, drops_left: Int) -> Bool {
  after.first_guards == before.first_guards
    and if drops_left == 0 {
      is_lost = after.empty_meals % 5 == 0 and before.guards > 1
      after.empty_meals == before.empty_meals + 1
        and after.good_meals == 0
        and after.guards == before.guards - (if is_lost { 1 } else { 0 })
    } else {
      is_back = after.good_meals % 20 == 0 and before.guards < before.first_guards
      after.good_meals == before.good_meals + 1
        and after.empty_meals == 0
        and after.guards == before.guards + (if is_back { 1 } else { 0 })
    }
}

pub fn Garrison.count_meal(edit self, drops_left: Size) {
  claim follows_the_meal(old self, self, drops_left)

  // A hive that has honey never loses a guard, and nor does one that has only just run out.
  claim if drops_left > 0 or old @empty_meals == 0 { @guards >= old @guards }

  if drops_left == 0 {
    (@empty_meals, @good_meals) = (@empty_meals + 1, 0)
    if @empty_meals % meals_to_lose_a_guard == 0 { @guards = max(@guards - 1, 1) }
  } else {
    (@empty_meals, @good_meals) = (0, @good_meals + 1)
    if @good_meals % meals_to_regain_a_guard == 0 { @guards = min(@guards + 1, @first_guards) }
  }
}
