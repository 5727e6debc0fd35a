// Helpers for the tests that look at the page. The world is the same on every visit, so a test can
// run a twin of it to learn where things should be drawn.
import shading { Vec2, vec2 }
import test_tabs { BoundingBox, BrowserTab, TestColor, css, open_blank_tab, wait }
import ./life/door { guard_spot }
import ./life/layout
import ./life/world { World }

// Phones, tablets and laptops, from the smallest to the largest.
pub const windows = both_ways([
  (320, 568),
  (340, 740),
  (360, 640),
  (375, 667),
  (390, 664),
  (390, 844),
  (540, 720),
  (768, 1024),
  (650, 1366),
  (980, 1700),
])

// Each window's width and height, upright and then on its side. Turning a window frames the world
// afresh, as opening the page does.
pub fn both_ways(upright: [(Int, Int)]) -> List<(Int, Int)> {
  upright.flat_map(((short, long)) => [(short, long), (long, short)])
}

// The page opens paused, at a size where a pixel of the window is a unit of the world.
pub fn open_world() -> BrowserTab { open_world_at(1700, 980) }

pub fn open_world_at(
  width: Int,
  height: Int,
  has_touch: Bool = false,
  wants_less_motion: Bool = true,
) -> BrowserTab {
  tab = open_blank_tab()
  if has_touch { tab.add_touch_screen() }
  tab.add_gpu()
  tab.set_reduced_motion(wants_less_motion)
  tab.resize(width, height)
  tab.set_frame_rate(10)
  tab.set_gpu_drawing(false)
  tab.visit("/")
  wait(300ms)
  tab
}

pub fn play(tab: BrowserTab, seconds: Int) {
  tab.set_gpu_drawing(false)
  tab.click("Play")
  wait(1s * seconds)
  tab.click("Pause")
  wait(100ms)
}

// Plays the page and its twin for whole seconds, until the twin is ready.
pub fn play_until(
  tab: BrowserTab,
  edit twin: World,
  is_ready: fn(World) -> Bool,
  least_seconds: Int = 0,
) {
  var seconds = 0
  while seconds < least_seconds or not is_ready(twin) {
    twin.run(1)
    seconds += 1
  }

  play(tab, seconds)
}

pub fn tap(tab: BrowserTab, at: Vec2) {
  tab.set_gpu_drawing(false)
  tab.point_at(css("canvas"), F64(at.x), F64(at.y))
  tab.pointer_down()
  tab.pointer_up()
  wait(100ms)
}

// With a finger, so the tab needs a touch screen.
pub fn drag(tab: BrowserTab, from: Vec2, to: Vec2) {
  tab.finger_down(css("canvas"), F64(from.x), F64(from.y))
  tab.finger_move(css("canvas"), F64(to.x), F64(to.y))
  tab.finger_up()
  wait(100ms)
}

// Where a part of the world is in the window, going by the nameplates.
pub fn box_in_window(tab: BrowserTab, from: Vec2, to: Vec2) -> BoundingBox {
  middles = tab.bounding_boxes(css(".nameplate")).map(middle_of)
  scale = (middles[4].x - middles[0].x) / (4 * 320)
  corner = middles[0] + (from - layout.door(0) + vec2(0, 214)) * scale
  size = (to - from) * scale
  BoundingBox { x: F64(corner.x), y: F64(corner.y), width: F64(size.x), height: F64(size.y) }
}

pub fn in_window(tab: BrowserTab, at: Vec2) -> Vec2 { middle_of(box_in_window(tab, at, at)) }

fn middle_of(box: BoundingBox) -> Vec2 {
  vec2(F32(box.x + box.width / 2.0), F32(box.y + box.height / 2.0))
}

pub fn is_within(inner: BoundingBox, outer: BoundingBox) -> Bool {
  inner.x >= outer.x
    and inner.x + inner.width <= outer.x + outer.width
    and inner.y >= outer.y
    and inner.y + inner.height <= outer.y + outer.height
}

// Whether all of it is in the window, and under no panel.
pub fn is_in_sight(tab: BrowserTab, box: BoundingBox) -> Bool {
  is_within(box, tab.bounding_box(css("canvas")))
    and not tab.bounding_boxes(css(".panel")).any(panel => panel.overlaps(box))
}

// Drawing is slow without a real GPU, so it's only turned on for this.
pub fn draw(tab: BrowserTab) {
  tab.set_gpu_drawing(true)
  wait(100ms)
}

// The drops of honey that each nameplate gives.
pub fn totals(tab: BrowserTab) -> List<Int> {
  tab.texts(css(".nameplate span"))
    .map(text => text.cut(' ').0.replace(",", "").to_int() else panic("a total is a number"))
}

// What's on show in the part of the page that a screen reader announces, less its Dismiss button.
pub fn notices(tab: BrowserTab) -> List<Text> {
  tab.texts(css("[aria-live] .toast")).map(text => text.replace(" ×", ""))
}

pub fn color_at(tab: BrowserTab, at: Vec2) -> TestColor {
  tab.color_at(css("canvas"), F64(at.x), F64(at.y))
}

pub type Hue =
  | red
  | yellow
  | blue
  | white
  | violet
  | amber
  | gold
  | pink
  | teal
  | mint
  | green
  | other

// The hue of each note, in the notes' order.
pub const note_hues: [Hue; 6] = [:red, :yellow, :blue, :white, :violet, :amber]

pub fn hue_at(tab: BrowserTab, at: Vec2) -> Hue { hue_of(color_at(tab, at)) }

fn hue_of(color: TestColor) -> Hue {
  (r, g, b) = (Int(color.r), Int(color.g), Int(color.b))
  if min(r, min(g, b)) > 190 { return :white }
  if r > 240 and g > 215 and b > 150 { return :gold }
  if r > 170 and g < 100 and b < 90 { return :red }
  if r > 190 and g < 110 and b < 160 { return :pink }
  if r > 190 and g > 175 and b < 90 { return :yellow }
  if r > 200 and g > 120 and b < 70 { return :amber }
  if r < 140 and g > 190 and b > 170 { return :teal }
  if r < 100 and g > 110 and b > 190 { return :blue }
  if b > 170 and r > g + 20 { return :violet }
  if g > 180 and g > r + 50 and g > b + 30 { return :mint }
  if g > r + 20 and g > b + 20 { :green } else { :other }
}

pub type Gap = guarded | unguarded | closed

// This looks at the top of each gap, which is above the guards and the traffic. Boards are pale, an
// unguarded gap's frame is amber, and a guarded gap is dark.
pub fn gaps_drawn(tab: BrowserTab, hive: Int) -> List<Gap> {
  draw(tab)
  seen = List.filled_by(4, gap => {
    color = color_at(tab, in_window(tab, layout.door(hive) + vec2(guard_spot(gap).x, -24)))
    match hue_of(color) {
      :amber => Gap.unguarded
      :gold => Gap.closed
      _ if color.g <= 140 => Gap.guarded
      else => panic("no gap has the color {color.r}, {color.g}, {color.b}")
    }
  })

  tab.set_gpu_drawing(false)
  seen
}
