// What happened at the doors, as seen by someone who knows who everyone is. No bee reads these.
import shading { Vec2 }
import ../rules/honey { HiveId, Load }
import ../rules/scent { Share }

pub table Caller | label: Str       | hex: u32 | color: Literal {
  sister         | "Sisters"        | 0xffe9a8 | "#ffe9a8"
  neighbor       | "Lost neighbors" | 0x3ff0e0 | "#3ff0e0"
  robber         | "Robbers"        | 0xff2e7e | "#ff2e7e"
}

// One decision by a guard.
pub data Check {
  hive: HiveId,
  caller: Caller,
  strangeness: Share,
  cargo: Load,
  is_admitted: Bool,
  at: Vec2,
  tick: Int,
}

// One hive's totals since the world began.
pub data Tally {
  sisters_refused: Int = 0,
  robbers_admitted: Int = 0,
  drops_lost: Int = 0,
  drops_looted: Int = 0,
}

pub fn Tally.count(edit self, check: Check) {
  if check.caller == :sister and not check.is_admitted { @sisters_refused += 1 }
  if check.caller == :robber and check.is_admitted { @robbers_admitted += 1 }
}
