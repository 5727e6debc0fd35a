// The page's state, and the loop that moves the world and draws it.
import browser
import gpu
import graphics
import shading { Vec2, vec2 }
import widgets/toasts
import ../art/combs { Swap }
import ../art/cursor { Outline }
import ../art/scene
import ../life/apiary { Apiary }
import ../life/keeper { Order }
import ../life/layout { Area }
import ../life/world { World, ticks_a_second }
import ../rules/honey { HiveId }
import ./camera { Camera, Panels }
import ./canvas
import ./focus { Subject }
import ./report { Report }
import ./tools

// Figures that changed at every frame couldn't be read.
const report_gap_ms = 250.0

// In pixels. A bee's card can grow by a line before it's next measured.
const ring_margin: F32 = 24

pub var has_gpu: Bool? = none
pub var camera = Camera()
pub var report: Report? = none

// Someone who has asked for less motion finds the world standing still.
pub var is_paused = Window.matches_media("(prefers-reduced-motion: reduce)")
pub var is_fast = false

var screen: HTMLCanvasElement? = none
var header: HTMLElement? = none
var footer: HTMLElement? = none
var toolbar: HTMLElement? = none
var open_card: HTMLElement? = none
var orders: List<Order> = []
var swap: Swap? = none

// What the camera keeps in sight, where that is, and whether the viewer has moved the view off it.
var subject_shown: Subject? = none
var part_shown: Area? = none
var has_looked_away = false

pub fn show_on(element: HTMLCanvasElement) { @screen = element }

pub fn set_header(element: HTMLElement) { @header = element }

pub fn set_footer(element: HTMLElement) { @footer = element }

pub fn set_toolbar(element: HTMLElement) { @toolbar = element }

pub fn set_card(element: HTMLElement) { @open_card = element }

pub fn toggle_pause() { @is_paused = not @is_paused }

pub fn toggle_speed() { @is_fast = not @is_fast }

pub fn move_camera(pixel: Vec2, shift: Vec2, zoom_by: F32) {
  @camera.move(pixel, shift, zoom_by)
  @has_looked_away = @part_shown is some(part) and not @camera.shows(part)
}

// The world belongs to the loop below, which carries out the order at the next frame.
pub fn order(next: Order) { @orders.push(next) }

// A browser may take its GPU away, as after a long sleep, and then have none for a while.
task find_gpu {
  loop {
    @has_gpu = await gpu.start()
    if @has_gpu == true {
      await gpu.lost()
      @has_gpu = none
    }

    await sleep(2s)
  }
}

// The world keeps nothing on the GPU, so it outlasts the loss of one.
task play {
  run while @screen is some(screen)

  // The report brings the header, which has to be there to be measured at the first frame.
  var apiary = Apiary()
  @report = Report.of(apiary.world)
  var last_frame = await Window.next_frame(), ticks_due = 0.25, reported_at = -1000.0
  loop {
    now = await Window.next_frame()

    // A hidden tab gets no frames, so the gap is limited.
    seconds = min(now - last_frame, 100.0) / 1000.0
    last_frame = now
    is_stale = @is_paused or not @orders.is_empty() or now - reported_at > report_gap_ms
    carry_out_orders(edit apiary, F32(seconds))
    if not @is_paused {
      ticks_due += seconds * F64(ticks_a_second * (if @is_fast { 4 } else { 1 }))
    }

    while ticks_due >= 1.0 {
      apiary.step()
      ticks_due -= 1.0
    }

    world = apiary.world
    if is_stale { (@report, reported_at) = (Report.of(world), now) }

    // A tap's card can't be measured until the next frame, so the camera goes first.
    aim_camera(screen, world, F32(seconds))
    focus.update(world)
    if @has_gpu == true { draw(screen, world) }
  }
}

// A swap is shown by the page's clock, so that it finishes even while the world is paused.
fn carry_out_orders(edit apiary: Apiary, seconds: F32) {
  if @swap is some(shown) {
    @swap = if shown.progress < 1 {
      Swap { ..shown, progress: shown.progress + seconds }
    } else {
      none
    }
  }

  for next in replace(edit @orders, []) {
    apiary.obey(next) catch refusal {
      toasts.show(refusal.reason)
      continue
    }

    if next is :swap(first, second) { @swap = Swap { first, second } }
  }
}

fn aim_camera(element: HTMLCanvasElement, world: World, seconds: F32) {
  measure_panels(element)
  if focus.subject != @subject_shown {
    if @subject_shown is some(:bee(_)) and focus.subject is not some(:bee(_)) {
      @camera.uncover_roofs()
    } else if focus.subject is none {
      @camera.keep_in_bounds()
    }

    (@subject_shown, @part_shown, @has_looked_away) = (focus.subject, none, false)
  }

  if focus.subject is some(:hive(hive)) { show_door(hive) }
  if focus.ring(world) is some(ring) { follow(ring, seconds) }
}

fn measure_panels(element: HTMLCanvasElement) {
  window = vec2(F32(element.client_width), F32(element.client_height))
  panels = Panels {
    header: area_of(@header)?.to.y else 0,
    toolbar: window.y - (area_of(@toolbar)?.from.y else window.y),
    footer: window.y - (area_of(@footer)?.from.y else window.y),
    card: area_of(@open_card),
  }

  if @camera.fit(window, panels) { @has_looked_away = false }
}

fn area_of(element: HTMLElement?) -> Area? {
  panel = try element
  if not panel.is_connected { return none }

  box = panel.get_bounding_client_rect()
  Area { from: vec2(F32(box.left), F32(box.top)), to: vec2(F32(box.right), F32(box.bottom)) }
}

// If the world has to move for a door, the roof comes too, since that has the hive's name and total.
fn show_door(hive: HiveId) {
  door = layout.around_door(hive)
  keep_in_sight(door, Area { ..door, from: vec2(door.from.x, layout.roof_top) })
}

fn follow(ring: Outline, seconds: F32) {
  if not @is_paused {
    @camera.drift_toward(ring.center, seconds * 3, @has_looked_away)
  }

  half_size = ring.half_size + ring_margin / @camera.scale()
  around = Area { from: ring.center - half_size, to: ring.center + half_size }
  keep_in_sight(around, around)
}

// Once the viewer has looked away from a part, it's left alone until it comes back into sight.
fn keep_in_sight(part: Area, with_its_surroundings: Area) {
  @part_shown = part
  if @camera.shows(part) {
    @has_looked_away = false
  } else if not @has_looked_away {
    @camera.show(with_its_surroundings)
  }
}

fn draw(element: HTMLCanvasElement, world: World) {
  graphics.resize_to_display(element)
  pointer = canvas.pointer.map(pixel => @camera.to_world(pixel))
  var outlines = tools.outlines(pointer)

  // The keyboard has no arrow on the screen, as a mouse does.
  if canvas.is_aiming_by_keys and pointer is some(center) {
    outlines.push(Outline { center, half_size: vec2(12, 12), is_box: true })
  }

  if focus.ring(world) is some(ring) { outlines.push(ring) }
  scene.draw(element, world, @camera.view(), @swap, outlines)
}
