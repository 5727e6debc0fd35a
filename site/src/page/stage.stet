// The page's state, and the loop that moves the world and draws it.
import browser
import gpu
import graphics
import shading { vec2 }
import ../art/scene
import ../life/world { World, ticks_a_second }
import ./camera { Camera }

pub var has_gpu: Bool? = none
pub var camera = Camera()

// Someone who has asked for less motion finds the world standing still.
pub var is_paused = Window.matches_media("(prefers-reduced-motion: reduce)")

var screen: HTMLCanvasElement? = none

pub fn show_on(canvas: HTMLCanvasElement) { @screen = canvas }

pub fn toggle_pause() { @is_paused = not @is_paused }

// A browser may take its GPU away, as after a long sleep, and then have none for a while.
task find_gpu {
  loop {
    @has_gpu = await gpu.start()
    if @has_gpu == true {
      await gpu.lost()
      @has_gpu = none
    }

    await sleep(2s)
  }
}

// The world keeps nothing on the GPU, so it outlasts the loss of one.
task play {
  run while @screen is some(canvas)

  var world = World.under_way()
  var last_frame = await Window.next_frame(), ticks_due = 0.25
  loop {
    now = await Window.next_frame()

    // A hidden tab gets no frames, so the gap is limited.
    seconds = if @is_paused { 0.0 } else { min(now - last_frame, 100.0) / 1000.0 }
    ticks_due += seconds * F64(ticks_a_second)
    last_frame = now
    while ticks_due >= 1.0 {
      world.step()
      ticks_due -= 1.0
    }

    fit_camera(canvas)
    if @has_gpu == true {
      graphics.resize_to_display(canvas)
      scene.draw(canvas, world, @camera.view())
    }
  }
}

fn fit_camera(canvas: HTMLCanvasElement) {
  window = vec2(F32(canvas.client_width), F32(canvas.client_height))
  if window != @camera.window { @camera.resize(window) }
}
