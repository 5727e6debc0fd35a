// How strong each colony is. Damson is the weak one.
import ./garrison { GuardCount }
import ./honey { BeeId, HiveId, hive_count }

// `least_meal` is what it eats in a second when its store is low.
pub data Colony { bees: Size, guards: GuardCount, first_store: Size, least_meal: Size }

pub const strong = Colony { bees: 100, guards: 4, first_store: 1500, least_meal: 7 }

const weak = Colony { bees: 50, guards: 2, first_store: 750, least_meal: 3 }

pub const colonies: [Colony; hive_count] = [strong, strong, strong, weak, strong]

// Bees are numbered hive by hive.
pub fn first_bee(hive: HiveId) -> BeeId { colonies[..hive].sum(colony => colony.bees) }

pub fn home_of(bee: BeeId) -> HiveId {
  var home: HiveId = hive_count - 1
  while bee < first_bee(home) { home -= 1 }
  home
}

// A colony with plenty raises more brood, and so eats more.
pub fn appetite(hive: HiveId, store: Size) -> Size { colonies[hive].least_meal + store / 110 }
