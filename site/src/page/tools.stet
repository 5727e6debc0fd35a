// The tool in the viewer's hand, and what a tap does with it.
import shading { Vec2, srgb, vec2 }
import ../art/cursor { Outline }
import ../art/paint { amber }
import ../life/keeper { Slot }
import ../life/layout { bed_near, ground_near }
import ../life/meadow { patch_radius }
import ../life/spills
import ../rules/scent { Note }
import ./focus
import ./stage

pub table Tool | label: Str | keys: Str | hint: Str {
  look         | "Look"     | "1"       | "Tap a hive or a bee. Scroll or pinch to zoom, and drag."
  plant        | "Plant"    | "2"       | "Tap the meadow. Hives that share a flower come to smell alike."
  spill        | "Spill"    | "3"       | "Tap the meadow to spill honey, and watch what happens when it runs out."
  swap         | "Swap"     | "4"       | "Tap a comb, and then a comb in another hive."
  mow          | "Mow"      | "5"       | "Tap flowers to cut them down, and make a shortage of your own."
}

pub var tool = Tool.look
pub var seed = Note.lavender

// The first of the two combs that are being swapped.
pub var held: Slot? = none

pub fn choose(chosen: Tool) { (@tool, @held) = (chosen, none) }

pub fn choose_seed(note: Note) { @seed = note }

pub fn use_at(at: Vec2) {
  match @tool {
    :look => focus.look_near(at)
    :plant => stage.order(:plant(at, @seed))
    :spill => stage.order(:spill(at))
    :swap => pick_comb(slot_at(at))
    :mow => stage.order(:mow(at))
  }
}

fn slot_at(at: Vec2) -> Slot? {
  hive = try layout.hive_at(at)
  Slot { hive, comb: layout.nearest_comb(hive, at) }
}

// Tapping the held comb again, or tapping no hive at all, puts it back.
fn pick_comb(picked: Slot?) {
  if @held is some(first) and picked is some(second) and first.hive != second.hive {
    stage.order(:swap(first, second))
    @held = none
  } else {
    @held = if picked == @held { none } else { picked }
  }
}

// The comb that's held, and where the tool would act if the viewer tapped at `pointer`.
pub fn outlines(pointer: Vec2?) -> List<Outline> {
  var outlines = List<Outline>()
  if @held is some(slot) { outlines.push(Outline { ..around(slot), color: amber }) }
  if pointer is some(at) and aim(at) is some(outline) { outlines.push(outline) }
  outlines
}

fn aim(at: Vec2) -> Outline? {
  patch = vec2(1, 0.68) * patch_radius
  puddle = spills.slant * spills.radius(spills.drops_in_a_spill)
  match @tool {
    :look => none
    :plant => Outline { center: bed_near(at), half_size: patch, color: srgb(@seed.hex) }
    :spill => Outline { center: ground_near(at), half_size: puddle, color: amber }
    :swap => around(try slot_at(at))
    :mow => Outline { center: at, half_size: vec2(patch_radius, patch_radius) }
  }
}

fn around(slot: Slot) -> Outline {
  center = layout.comb_center(slot.hive, slot.comb)
  Outline { center, half_size: layout.comb_size / 2 + 2, is_box: true }
}
