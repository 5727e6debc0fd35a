// One colony: the smell of its combs, the mood of its guards and the news on its dance floor.
import shading { Vec2 }
import ../rules/guard { Alertness, Arrival }
import ../rules/honey { HiveId, Load, combs_per_hive, hive_count }
import ../rules/scent { Note, Scent, percent }
import ./dice { Dice }

pub const names: [Str; hive_count] = ["Alder", "Birch", "Cedar", "Damson", "Elder"]

pub type CombId = Int where 0 <= it < combs_per_hive

// Nectar changes a comb's `smell` within a minute, and that fades as quickly. The `wax` underneath
// takes ten times as long to change, so a swapped comb stays foreign.
pub data Comb { wax: Scent, smell: Scent }

// Somewhere that a bee has found food, and may tell her sisters of.
pub type Lead = ground(Vec2) | hive(HiveId)

data Dance { lead: Lead, seconds_left: Int = 8 }

const dance_floor_size = 14
const calming_a_second = 12

// `family` is the smell that the guards remember, which trails behind that of the combs.
// `least_alertness` is set by the viewer.
pub type Hive {
  queen: Scent,
  pub readonly combs: [Comb; combs_per_hive],
  pub readonly family: Scent,
  pub readonly alertness: Alertness = 0,
  pub readonly least_alertness: Alertness = 0,
  dances: List<Dance> = [],
}
  claim @alertness >= @least_alertness

  // Only a theft, the viewer's slider or the passing of time changes how the guards judge.
  claim every method except [notice_theft, keep_alert, pass_second] {
    @family == old @family
      and @alertness == old @alertness
      and @least_alertness == old @least_alertness
  }

// Each queen smells a little of everything and strongly of one flower, so the families start out
// distinct.
pub fn Hive.new(id: HiveId) -> Hive {
  everything = scent.average(Note.all.map(note => Scent.pure(note)))
  queen = everything.mix(Scent.pure(scent.flowers[id]), 46 * percent)
  Hive { queen, combs: [Comb { wax: queen, smell: queen }; combs_per_hive], family: queen }
}

// The average of the combs, which is what a bee picks up indoors.
pub fn Hive.smell(self) -> Scent { scent.average(@combs.map(comb => comb.smell)) }

pub fn Hive.admits(self, arrival: Arrival) -> Bool { guard.admits(arrival, @family, @alertness) }

// Of two hives with one family smell, the warier admits nobody that the other refuses, however it
// came to be so and whatever else is different about it.
pub proof fn a_warier_hive_admits_nobody_new(calmer: Hive, warier: Hive, arrival: Arrival) {
  claim if warier.family == calmer.family and warier.alertness >= calmer.alertness {
    calmer.admits(arrival) or not warier.admits(arrival)
  }
}

pub fn Hive.notice_theft(edit self) {
  claim @alertness > old @alertness or @alertness == guard.full_alert
  claim every arrival: Arrival { (old self).admits(arrival) or not @admits(arrival) }
  claim identical(self, Hive { ..old self, alertness: @alertness })

  @alertness = guard.after_theft(@alertness)
}

pub fn Hive.keep_alert(edit self, least: Alertness) {
  claim every arrival: Arrival { (old self).admits(arrival) or not @admits(arrival) }
  claim identical(self, Hive {
    ..old self,
    least_alertness: least,
    alertness: max(old @alertness, least),
  })

  @least_alertness = least
  @alertness = max(@alertness, least)
}

// A comb takes on the smell of whatever is stored in it, whether that was gathered or stolen.
pub fn Hive.soak(edit self, comb: CombId, cargo: Scent, drops: Load) {
  @combs[comb].smell = @combs[comb].smell.mix(cargo, drops * percent / 5)
}

pub fn Hive.replace_comb(edit self, place: CombId, comb: Comb) { @combs[place] = comb }

pub fn Hive.pass_second(edit self) {
  // The guards calm down by themselves, as far as the viewer allows.
  claim @alertness < old @alertness or @alertness == old @alertness == @least_alertness
  claim @least_alertness == old @least_alertness

  for edit comb in @combs {
    comb.smell = comb.smell.mix(comb.wax, 3 * percent / 2)
    comb.wax = comb.wax.mix(@queen, percent / 7)
  }

  @family = @family.mix(@smell(), 10 * percent)
  @alertness = max(@alertness - calming_a_second, @least_alertness)

  for edit dance in @dances { dance.seconds_left -= 1 }
  @dances.retain(dance => dance.seconds_left > 0)
}

pub fn Hive.dance(edit self, lead: Lead) {
  if @dances.size == dance_floor_size { _ = @dances.remove(0) }
  @dances.push(Dance { lead })
}

// Only success is danced. So when the flowers fail, the robbers have the floor to themselves.
pub fn Hive.watch_dances(self, edit dice: Dice) -> Lead? { dice.choice(@dances)?.lead }
