// What happened at the doors, as seen by someone who knows who everyone is. No bee reads these.
import shading { Vec2 }
import ../rules/honey { HiveId, Load }
import ../rules/scent { Share }

pub table Caller | label: Str       | hex: u32 | color: Literal {
  sister         | "Sisters"        | 0xffe9a8 | "#ffe9a8"
  neighbor       | "Lost neighbors" | 0x3ff0e0 | "#3ff0e0"
  robber         | "Robbers"        | 0xff2e7e | "#ff2e7e"
}

// One decision by a guard.
pub data Check {
  hive: HiveId,
  caller: Caller,
  strangeness: Share,
  cargo: Load,
  is_admitted: Bool,
  at: Vec2,
  tick: Int,
}

// These are the two mistakes that a guard has to balance.
pub fn Check.refuses_a_sister(self) -> Bool { @caller == :sister and not @is_admitted }
pub fn Check.admits_a_robber(self) -> Bool { @caller == :robber and @is_admitted }

// A robber who has got in through a gap with no guard.
pub data Slip { hive: HiveId, at: Vec2, tick: Int }

// One hive's totals since the world began.
pub data Tally {
  sisters_refused: Int = 0,
  robbers_admitted: Int = 0,
  robbers_slipped_in: Int = 0,
  drops_lost: Int = 0,
  drops_looted: Int = 0,
}

pub fn Tally.count(edit self, check: Check) {
  if check.refuses_a_sister() { @sisters_refused += 1 }
  if check.admits_a_robber() { @robbers_admitted += 1 }
}

pub const history_seconds = 240

// What happened across the whole apiary in one second.
pub data Sample { nectar: Int = 0, sisters_refused: Int = 0, robbers: Int = 0 }
