// Where things stand. The world is measured in units of about a pixel, with y running down.
import shading { Vec2, vec2 }
import ../rules/honey { HiveId, combs_per_hive, hive_count }

// A rectangle, by its top left and bottom right corners.
pub data Area { from: Vec2, to: Vec2 }

pub fn Area.size(self) -> Vec2 { @to - @from }

pub fn Area.nearest_to(self, at: Vec2) -> Vec2 { at.min(@to).max(@from) }

pub const world_size = vec2(1700, 980)

// There's only sky above the first of these heights, and the nameplates are between the two.
pub const roof_top: F32 = 100
pub const eaves: F32 = 188

// Flowers grow, and honey can be spilled, anywhere below this height.
pub const meadow_top: F32 = 500

// The middle of every wild patch is well above the first of these heights. The flowers of one
// that's planted at the meadow's very foot reach down to the second.
pub const wild_foot: F32 = 855
pub const planted_foot: F32 = 1035

pub const comb_size = vec2(46, 100)

// A hive is measured from the middle of its doorsill.
pub fn door(hive: HiveId) -> Vec2 { vec2(210 + 320 * F32(hive), 358) }

// This takes in the feeder, the gaps and the bees who are in them.
pub fn around_door(hive: HiveId) -> Area {
  Area { from: door(hive) - vec2(145, 85), to: door(hive) + vec2(125, 60) }
}

pub fn comb_center(hive: HiveId, comb: Int) -> Vec2 {
  door(hive) + vec2((F32(comb) - 1.5) * (comb_size.x + 3), -126)
}

// A feeder hangs on the left of its hive. This is its middle, measured from the doorsill.
pub const feeder_spot = vec2(-125, -42)

// The column of combs that's nearest to a place.
pub fn nearest_comb(hive: HiveId, at: Vec2) -> Int {
  ((at.x - door(hive).x) / (comb_size.x + 3) + 2).floor().to_int_clamped(0, combs_per_hive - 1)
}

pub fn nearest_hive(at: Vec2) -> HiveId {
  ((at.x - door(0).x) / (door(1).x - door(0).x)).round().to_int_clamped(0, hive_count - 1)
}

// The hive whose roof, box or landing board covers a place.
pub fn hive_at(at: Vec2) -> HiveId? {
  hive = nearest_hive(at)
  offset = at - door(hive)
  if offset.x.abs() < 120 and -255 < offset.y < 105 { hive } else { none }
}

// The nearest place in the meadow, since nothing can be put in the sky or on a hive.
pub fn ground_near(at: Vec2) -> Vec2 { at.max(vec2(40, meadow_top)).min(world_size - 40) }

// The same for a patch of flowers, which needs more room.
pub fn bed_near(at: Vec2) -> Vec2 { ground_near(at.max(vec2(0, meadow_top + 60))) }

// Spreads points evenly over a disk, as the seeds in a sunflower are. The first `n` of them fill a
// radius of the square root of `n`.
pub fn spiral(index: Int) -> Vec2 {
  shading.direction(F32(index) * 2.39996) * (F32(index) + 0.5).sqrt()
}
