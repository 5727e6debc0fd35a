// The guard's rule. It's given a smell, a cargo and the hive's alertness, and nothing else.
import ./honey { Load }
import ./scent { Scent, Share, percent, strangeness }

pub const full_alert = 1000

pub type Alertness = Int where 0 <= it <= full_alert

// All that a guard can tell about a bee.
pub data Arrival { scent: Scent, cargo: Load }

const calm_tolerance = 38 * percent
const alert_tolerance = 12 * percent
const calm_drop_worth = percent
const alert_drop_worth = 4 * percent

// The strangest smell that gets in. Each drop of cargo buys a little patience, and buys more from
// an alarmed guard, since robbers come empty-handed.
pub fn tolerance(cargo: Load, alertness: Alertness) -> Share {
  claim if alertness == 0 or cargo >= 9 { result == (38 + cargo) * percent }
  claim if cargo < 9 {
    result * full_alert
      == ((38 + cargo) * (full_alert - alertness) + (12 + 4 * cargo) * alertness) * percent
  }

  strictness = (calm_tolerance - alert_tolerance) / full_alert * alertness
  drop_worth = calm_drop_worth + (alert_drop_worth - calm_drop_worth) / full_alert * alertness

  // Nine or ten drops would gain more from an alarm than it costs them, and raising alertness must
  // never let anyone in. So no bee is allowed more than a calm guard would allow her.
  when_calm = calm_tolerance + calm_drop_worth * cargo
  min(calm_tolerance - strictness + drop_worth * cargo, when_calm)
}

pub fn admits(arrival: Arrival, family: Scent, alertness: Alertness) -> Bool {
  // However frightened she is, a guard lets in a bee who smells much like the family.
  claim if strangeness(arrival.scent, family) <= 12 * percent { result }

  // However calm she is, no cargo gets a bee past her who smells much like someone else.
  claim if strangeness(arrival.scent, family) > 48 * percent { not result }

  strangeness(arrival.scent, family) <= tolerance(arrival.cargo, alertness)
}

pub proof fn alertness_never_opens_the_door(
  arrival: Arrival,
  family: Scent,
  lower: Alertness,
  higher: Alertness,
) {
  claim if lower <= higher and not admits(arrival, family, lower) {
    not admits(arrival, family, higher)
  }
}

pub proof fn a_better_case_is_never_refused(
  admitted: Arrival,
  other: Arrival,
  family: Scent,
  alertness: Alertness,
) {
  spec is_as_familiar = strangeness(other.scent, family) <= strangeness(admitted.scent, family)

  claim if admits(admitted, family, alertness)
      and is_as_familiar
      and other.cargo >= admitted.cargo {
    admits(other, family, alertness)
  }
}

// A theft takes the guards a twelfth of the way to full alert.
pub fn after_theft(alertness: Alertness) -> Alertness {
  claim result > alertness or result == full_alert

  alertness + (full_alert - alertness).ceil_div(12)
}
