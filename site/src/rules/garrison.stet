// How many guards a hive has, and which of its door's gaps they stand in.

pub const gap_count = 4

// Gaps are numbered from the left.
pub type GapId = Int where 0 <= it < gap_count
pub type GuardCount = Int where 1 <= it <= gap_count

pub type Garrison { pub readonly guards: GuardCount }

pub fn Garrison.new(guards: GuardCount) -> Garrison { Garrison { guards } }

// The guards fill the gaps from the left.
pub fn Garrison.covers(self, gap: GapId) -> Bool { gap < @guards }
