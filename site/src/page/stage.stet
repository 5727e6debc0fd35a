// The loop that carries out the viewer's orders, moves the world and draws it.
import browser
import gpu
import graphics
import shading { vec2 }
import widgets/toasts
import ../art/combs { Swap }
import ../art/cursor { Outline }
import ../art/scene
import ../life/apiary { Apiary }
import ../life/keeper { Order }
import ../life/world { World, ticks_a_second }
import ./canvas
import ./focus
import ./report { Report }
import ./sight
import ./tools

// Figures that changed at every frame couldn't be read.
const ms_between_reports = 250.0

pub var has_gpu: Bool? = none
pub var report: Report? = none

// Someone who has asked for less motion finds the world standing still.
pub var is_paused = Window.matches_media("(prefers-reduced-motion: reduce)")
pub var is_fast = false

var screen: HTMLCanvasElement? = none
var orders: List<Order> = []
var swap: Swap? = none

pub fn show_on(element: HTMLCanvasElement) { @screen = element }

pub fn toggle_pause() { @is_paused = not @is_paused }

pub fn toggle_speed() { @is_fast = not @is_fast }

// The world belongs to the loop below, which carries out the order at the next frame.
pub fn order(next: Order) { @orders.push(next) }

// A browser may take its GPU away, as after a long sleep, and then have none for a while.
task find_gpu {
  loop {
    @has_gpu = await gpu.start()
    if @has_gpu == true {
      await gpu.lost()
      @has_gpu = none
    }

    await sleep(2s)
  }
}

// The world keeps nothing on the GPU, so it outlasts the loss of one.
task play {
  run while @screen is some(screen)

  // The report brings the header, which has to be there to be measured at the first frame.
  var apiary = Apiary()
  @report = Report.of(apiary.world)
  var last_frame = await Window.next_frame(), ticks_due = 0.25, reported_at = -1000.0
  loop {
    now = await Window.next_frame()

    // A hidden tab gets no frames, so the time between two is limited.
    seconds = min(now - last_frame, 100.0) / 1000.0
    last_frame = now
    is_stale = @is_paused or not @orders.is_empty() or now - reported_at > ms_between_reports
    carry_out_orders(edit apiary, F32(seconds))
    if not @is_paused {
      ticks_due += seconds * F64(ticks_a_second * (if @is_fast { 4 } else { 1 }))
    }

    while ticks_due >= 1.0 {
      apiary.step()
      ticks_due -= 1.0
    }

    world = apiary.world
    if is_stale { (@report, reported_at) = (Report.of(world), now) }

    // A tap's card can't be measured until the next frame, so the camera goes first.
    window = vec2(F32(screen.client_width), F32(screen.client_height))
    sight.aim_camera(window, world, if @is_paused { 0 } else { F32(seconds) })
    focus.update(world)
    if @has_gpu == true { draw(screen, world) }
  }
}

// A swap is shown by the page's clock, so that it finishes even while the world is paused.
fn carry_out_orders(edit apiary: Apiary, seconds: F32) {
  if @swap is some(shown) {
    @swap = if shown.progress < 1 {
      Swap { ..shown, progress: shown.progress + seconds }
    } else {
      none
    }
  }

  for next in replace(edit @orders, []) {
    apiary.obey(next) catch refusal {
      toasts.show(refusal.reason)
      continue
    }

    if next is :swap(first, second) { @swap = Swap { first, second } }
  }
}

fn draw(element: HTMLCanvasElement, world: World) {
  graphics.resize_to_display(element)
  pointer = canvas.pointer.map(pixel => sight.camera.to_world(pixel))
  var outlines = tools.outlines(pointer)

  // The keyboard has no arrow on the screen, as a mouse does.
  if canvas.is_aiming_by_keys and pointer is some(center) {
    outlines.push(Outline { center, half_size: vec2(12, 12), is_box: true })
  }

  if focus.ring(world) is some(ring) { outlines.push(ring) }
  scene.draw(element, world, sight.camera.view(), @swap, outlines)
}
