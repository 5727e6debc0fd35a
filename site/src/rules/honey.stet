// Honey is counted in whole drops.

pub const max_load = 10

// What one bee can carry.
pub type Load = Int where 0 <= it <= max_load
