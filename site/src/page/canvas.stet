// The canvas, which turns gestures into moves of the camera and taps into uses of a tool.
import browser
import shading { Vec2, vec2 }
import extra/gestures { Motion }
import ./sight
import ./stage
import ./tools

// Where in the window the mouse is, or where the arrow keys have moved the aim to.
pub var pointer: Vec2? = none
pub var is_aiming_by_keys = false

var pointers = gestures.Pointers.new()

fn place_of(event: PointerEvent) -> Vec2 { vec2(F32(event.x), F32(event.y)) }

fn follow(motion: Motion) {
  shift = vec2(F32(motion.dx), F32(motion.dy))
  sight.move_camera(vec2(F32(motion.x), F32(motion.y)), shift, F32(motion.scale))
}

fn move(event: PointerEvent) {
  @pointer = if event.touch { none } else { place_of(event) }
  @is_aiming_by_keys = false
  if @pointers.move(event) is some(motion) { follow(motion) }
}

fn lift(event: PointerEvent) {
  if @pointers.lift(event) { tools.use_at(sight.camera.to_world(place_of(event))) }
}

table step_for(key: Str) -> Vec2? {
  "ArrowLeft"  => vec2(-40, 0)
  "ArrowRight" => vec2(40, 0)
  "ArrowUp"    => vec2(0, -40)
  "ArrowDown"  => vec2(0, 40)
  else         => none
}

// The arrows move the pointer, and push the camera along when it reaches the window's edge.
fn press_key(event: KeyEvent) {
  window = sight.camera.window
  from = @pointer else window / 2
  if step_for(event.key) is some(step) {
    to = (from + step).max(Vec2.zero()).min(window)
    sight.move_camera(to, to - from - step, 1)
    (@pointer, @is_aiming_by_keys) = (to, true)
  } else if event.key == "Enter" {
    tools.use_at(sight.camera.to_world(from))
  } else if gestures.key(event, F64(window.x), F64(window.y)) is some(motion) {
    follow(motion)
  }
}

pub view Canvas() {
  <canvas
    role="img"
    aria-label="Five beehives and their meadow. The arrow keys aim the tool, and Enter uses it."
    tabindex="0"
    on.mount={stage.show_on(element)}
    on.pointerdown={if event.button == 0 { @pointers.press(event) }}
    on.pointermove={move(event)}
    on.pointerup={lift(event)}
    on.pointercancel={@pointers.cancel(event)}
    on.pointerleave={@pointer = none}
    on.wheel.prevent={follow(gestures.wheel(event, always_zooms: true))}
    on.keydown={press_key(event)}
  ></canvas>
}
