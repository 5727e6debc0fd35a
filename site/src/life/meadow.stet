// The patches of flowers that the hives share.
import shading { Vec2, saturate, vec2 }
import ../rules/scent { Note }
import ./dice { Dice }
import ./layout
import ./refusal { Refusal }

pub const flowers_per_patch = 17
pub const patch_radius: F32 = 85
pub const most_patches = 22

// This is as far as the largest petals go.
const flower_reach: F32 = 20
const wild_patches = 10
const drops_a_second: F32 = 22
const most_nectar: F32 = 90
const watered_seconds: F32 = 70

// `growth` and `bloom` run from 0 to 1. `water` is how many more seconds a patch that the viewer
// planted will last in a drought.
pub data Patch {
  at: Vec2,
  note: Note,
  growth: F32 = 0,
  bloom: F32 = 1,
  nectar: F32 = 0,
  water: F32 = 0,
  is_dying: Bool = false,
}

// Where one flower's head is. The meadow is seen at a slant, so a patch is wider than it's tall.
pub fn Patch.flower(self, index: Int) -> Vec2 {
  turned = layout.spiral(index).rotate(shading.direction(@at.x + @at.y))
  @at + turned * vec2(20, 13)
}

fn Patch.step(edit self, seconds: F32, lushness: F32) {
  @growth = saturate(@growth + (if @is_dying { -2 * seconds } else { seconds / 2.5 }))
  @water = max(@water - seconds, 0)
  @bloom = max(lushness, saturate(@water / 10))
  flow = if @water > 0 { 3 * drops_a_second } else { drops_a_second }
  @nectar = min(@nectar + flow * @bloom * seconds, most_nectar * @bloom)
}

// The patches are in order of age, with the oldest first.
pub type Meadow { pub readonly patches: List<Patch> }
  // Until its water runs out, only mowing can kill a patch.
  claim every method except [step, mow] { spares_the_watered(old @patches, @patches) }

pub spec fn spares_the_watered(before: [Patch], after: [Patch]) -> Bool {
  after.size >= before.size and every index, was in before {
    if was.water > 0 {
      after[index].is_dying == was.is_dying and identical(after[index].at, was.at)
    }
  }
}

// Each hive begins with its own flower at its feet, and more of it in front of a neighbor.
const first_patches: [(Note, Vec2); wild_patches] = [
  (:poppy, vec2(170, 660)),
  (:poppy, vec2(640, 815)),
  (:sunflower, vec2(500, 645)),
  (:sunflower, vec2(320, 805)),
  (:cornflower, vec2(830, 660)),
  (:cornflower, vec2(1150, 830)),
  (:daisy, vec2(1190, 650)),
  (:daisy, vec2(895, 820)),
  (:lavender, vec2(1530, 665)),
  (:lavender, vec2(1385, 795)),
]

pub fn Meadow.new(edit dice: Dice) -> Meadow {
  var patches =
    first_patches.map(((note, at)) => Patch { at, note, growth: 1, nectar: most_nectar })
  dice.shuffle(edit patches)
  Meadow { patches }
}

pub fn Meadow.step(edit self, seconds: F32, lushness: F32) {
  // Time only clears away the patches that were dying already.
  claim @living() == (old self).living()

  for edit patch in @patches { patch.step(seconds, lushness) }
  @patches.retain(patch => not patch.is_dying or patch.growth > 0)
}

fn Meadow.living(self) -> Int { @patches.count(patch => not patch.is_dying) }

// Kills the oldest patch that isn't watered, and returns whether there was one.
fn Meadow.retire_oldest(edit self) -> Bool {
  oldest = @patches.find_where(patch => not patch.is_dying and patch.water == 0) else return false
  @patches[oldest].is_dying = true
  true
}

pub spec fn Meadow.has_no_room(self) -> Bool {
  @living() >= most_patches and every patch in @patches { patch.is_dying or patch.water != 0 }
}

// The viewer's flowers are watered, so for a while they outdo the wild ones in any weather.
pub fn Meadow.plant(edit self, at: Vec2, note: Note) {
  claim fails == (old self).has_no_room()
  claim if fails { identical(self, old self) }
  claim if succeeds {
    @living() == (old self).living() + (if (old self).living() < most_patches { 1 } else { 0 })
  }

  if @living() >= most_patches and not @retire_oldest() { fail Refusal.no_patch_to_spare }
  @patches.push(Patch { at, note, growth: 0.25, water: watered_seconds })
}

pub fn Meadow.mow(edit self, at: Vec2) {
  for edit patch in @patches {
    if (patch.at - at).length() < patch_radius { patch.is_dying = true }
  }
}

// After a drought, the two oldest patches that aren't watered die, and the scarcest flowers seed
// themselves in the clearings.
pub fn Meadow.reseed(edit self, edit dice: Dice) {
  for _ in 0..2 { _ = @retire_oldest() }
  while @living() < wild_patches {
    note = scent.flowers.min_by(flower => @patches.count(p => p.note == flower and not p.is_dying))
    @patches.push(Patch {
      at: @find_clearing(edit dice),
      note: note else panic("there are flowers"),
    })
  }
}

fn Meadow.find_clearing(self, edit dice: Dice) -> Vec2 {
  var best = Vec2.zero(), best_room: F32 = -1
  for _ in 0..24 {
    at = vec2(dice.between(130, layout.world_size.x - 130), dice.between(620, 830))
    room = @patches.map(patch => (patch.at - at).length()).min() else 0
    if room > best_room { (best, best_room) = (at, room) }
  }

  best
}

// The position of the patch that covers a place. Where several do, it's the one with the nearest
// flower or middle, and the newest of those, which is drawn on top.
pub fn Meadow.patch_at(self, at: Vec2) -> Int? {
  var found: Int? = none, nearest = patch_radius + 5
  for index, patch in @patches {
    var distance = (patch.at - at).length()
    if distance >= patch_radius + 5 { continue }

    for k in 0..flowers_per_patch { distance = min(distance, (patch.flower(k) - at).length()) }
    if distance <= nearest { (found, nearest) = (index, distance) }
  }

  found
}

// Whether a place is on the head of a living flower.
pub fn Meadow.has_flower_at(self, at: Vec2) -> Bool {
  for patch in @patches {
    if patch.is_dying { continue }

    for k in 0..flowers_per_patch {
      if (patch.flower(k) - at).length() < flower_reach { return true }
    }
  }

  false
}

// Takes up to `most` whole drops from a patch.
pub fn Meadow.sip(edit self, index: Int, most: Size) -> Size {
  drops = @patches[index].nectar.floor().to_int_clamped(0, most)
  @patches[index].nectar -= F32(drops)
  drops
}
