// The page's state, and the loop that moves the world and draws it.
import browser
import gpu
import graphics
import shading { Vec2, vec2 }
import widgets/toasts
import ../art/combs { Swap }
import ../art/cursor { Outline }
import ../art/scene
import ../life/apiary { Apiary }
import ../life/keeper { Order }
import ../life/layout
import ../life/world { World, ticks_a_second }
import ../rules/honey { HiveId }
import ./camera { Area, Camera }
import ./canvas
import ./focus
import ./report { Report }
import ./tools

// Figures that changed at every frame couldn't be read.
const report_gap_ms = 250.0

pub var has_gpu: Bool? = none
pub var camera = Camera()
pub var report: Report? = none

// Someone who has asked for less motion finds the world standing still.
pub var is_paused = Window.matches_media("(prefers-reduced-motion: reduce)")
pub var is_fast = false

var screen: HTMLCanvasElement? = none
var header: HTMLElement? = none
var footer: HTMLElement? = none
var toolbar: HTMLElement? = none
var hive_card: (HiveId, HTMLElement)? = none
var orders: List<Order> = []
var swap: Swap? = none

// The hive whose door the camera last brought into sight, and where its card was then.
var door_shown: (HiveId, Area)? = none

pub fn show_on(element: HTMLCanvasElement) { @screen = element }

pub fn set_header(element: HTMLElement) { @header = element }

pub fn set_footer(element: HTMLElement) { @footer = element }

pub fn set_toolbar(element: HTMLElement) { @toolbar = element }

pub fn keep_door_in_sight(hive: HiveId, card: HTMLElement) { @hive_card = (hive, card) }

pub fn toggle_pause() { @is_paused = not @is_paused }

pub fn toggle_speed() { @is_fast = not @is_fast }

pub fn move_camera(pixel: Vec2, shift: Vec2, zoom_by: F32) { @camera.move(pixel, shift, zoom_by) }

// The world belongs to the loop below, which carries out the order at the next frame.
pub fn order(next: Order) { @orders.push(next) }

// A browser may take its GPU away, as after a long sleep, and then have none for a while.
task find_gpu {
  loop {
    @has_gpu = await gpu.start()
    if @has_gpu == true {
      await gpu.lost()
      @has_gpu = none
    }

    await sleep(2s)
  }
}

// The world keeps nothing on the GPU, so it outlasts the loss of one.
task play {
  run while @screen is some(screen)

  // The report brings the header, which has to be there to be measured at the first frame.
  var apiary = Apiary()
  @report = Report.of(apiary.world)
  var last_frame = await Window.next_frame(), ticks_due = 0.25, reported_at = -1000.0
  loop {
    now = await Window.next_frame()

    // A hidden tab gets no frames, so the gap is limited.
    seconds = min(now - last_frame, 100.0) / 1000.0
    last_frame = now
    is_stale = @is_paused or not @orders.is_empty() or now - reported_at > report_gap_ms
    carry_out_orders(edit apiary, F32(seconds))
    if not @is_paused {
      ticks_due += seconds * F64(ticks_a_second * (if @is_fast { 4 } else { 1 }))
    }

    while ticks_due >= 1.0 {
      apiary.step()
      ticks_due -= 1.0
    }

    world = apiary.world
    if is_stale { (@report, reported_at) = (Report.of(world), now) }
    focus.update(world)
    aim_camera(screen, world, F32(seconds))
    if @has_gpu == true { draw(screen, world) }
  }
}

// A swap is shown by the page's clock, so that it finishes even while the world is paused.
fn carry_out_orders(edit apiary: Apiary, seconds: F32) {
  if @swap is some(shown) {
    @swap = if shown.progress < 1 {
      Swap { ..shown, progress: shown.progress + seconds }
    } else {
      none
    }
  }

  for next in replace(edit @orders, []) {
    apiary.obey(next) catch refusal {
      toasts.show(refusal.reason)
      continue
    }

    if next is :swap(first, second) { @swap = Swap { first, second } }
  }
}

fn aim_camera(element: HTMLCanvasElement, world: World, seconds: F32) {
  window = vec2(F32(element.client_width), F32(element.client_height))
  headroom = area_of(@header)?.to.y else 0
  footroom = window.y - (area_of(@toolbar)?.from.y else window.y)
  is_resized = (window, headroom, footroom) != (@camera.window, @camera.headroom, @camera.footroom)
  if is_resized {
    @camera.resize(window, headroom: headroom, footroom: footroom)
  }

  @camera.allow_for(window.y - (area_of(@footer)?.from.y else window.y))

  // Between these moments, the viewer is free to move away from the door.
  card = open_hive_card()
  if is_resized or card != @door_shown { show_door(card) }

  if not @is_paused and focus.ring(world) is some(ring) {
    @camera.drift_toward(ring.center, seconds * 3)
  }
}

fn area_of(element: HTMLElement?) -> Area? {
  panel = try element
  if not panel.is_connected { return none }

  box = panel.get_bounding_client_rect()
  Area { from: vec2(F32(box.left), F32(box.top)), to: vec2(F32(box.right), F32(box.bottom)) }
}

fn open_hive_card() -> (HiveId, Area)? {
  (hive, card) = try @hive_card
  (hive, try area_of(card))
}

// That takes in the feeder, the gaps and the bees who are in them.
fn show_door(card: (HiveId, Area)?) {
  @door_shown = card
  (hive, covered) = card else return @camera.forget_card()
  sill = layout.door(hive)
  @camera.show_beside(covered, Area { from: sill - vec2(145, 85), to: sill + vec2(125, 60) })
}

fn draw(element: HTMLCanvasElement, world: World) {
  graphics.resize_to_display(element)
  pointer = canvas.pointer.map(pixel => @camera.to_world(pixel))
  var outlines = tools.outlines(pointer)

  // The keyboard has no arrow on the screen, as a mouse does.
  if canvas.is_aiming_by_keys and pointer is some(center) {
    outlines.push(Outline { center, half_size: vec2(12, 12), is_box: true })
  }

  if focus.ring(world) is some(ring) { outlines.push(ring) }
  scene.draw(element, world, @camera.view(), @swap, outlines)
}
