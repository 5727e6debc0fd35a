// The part of the world that the window shows.
import shading { Camera2d, Vec2, vec2 }
import ../life/layout { planted_foot, roof_top, wild_foot, world_size }

const most_scale: F32 = 5

// Below this, a nameplate sticks out over its roof, so the toolbar can't make the world any smaller.
const least_roomy_scale: F32 = 0.25

// A rectangle, by its top left and bottom right corners.
pub data Area { from: Vec2, to: Vec2 }

// `window` is in CSS pixels, and `zoom` is 1 when the whole world just fits in it. The header
// covers `headroom` pixels at its top, and at that zoom it may only hide sky. The toolbar covers
// `footroom` at its bottom, and may hide no wild patch's middle. With the hint above it, the
// controls cover `controls`. The world can be moved `slack` pixels further left and up than its
// edges allow, to get out from under a card.
pub type Camera {
  pub readonly window: Vec2 = world_size,
  pub readonly headroom: F32 = 0,
  pub readonly footroom: F32 = 0,
  controls: F32 = 0,
  center: Vec2 = world_size / 2,
  pub readonly zoom: F32 = 1,
  slack: Vec2 = Vec2.zero(),
}

pub fn Camera.new() -> Camera { Camera {} }

fn Camera.fitting_scale(self) -> F32 {
  under_the_header = (@window.y - @headroom) / (world_size.y - roof_top)
  over_the_toolbar = (@window.y - @headroom - @footroom) / (wild_foot - roof_top)
  between_panels = min(under_the_header, max(over_the_toolbar, least_roomy_scale))
  min(min(@window.x / world_size.x, @window.y / world_size.y), between_panels)
}

// The number of CSS pixels for each of the world's units.
pub fn Camera.scale(self) -> F32 { @fitting_scale() * @zoom }

pub fn Camera.view(self) -> Camera2d {
  size = @window / @scale()
  Camera2d { top_left: @center - size / 2, size }
}

pub fn Camera.to_world(self, pixel: Vec2) -> Vec2 { @view().top_left + pixel / @scale() }

pub fn Camera.to_window(self, at: Vec2) -> Vec2 { (at - @view().top_left) * @scale() }

// A tall window would make specks of the bees, so it begins zoomed in on the middle hives.
pub fn Camera.resize(edit self, window: Vec2, headroom: F32 = 0, footroom: F32 = 0) {
  was_tall = @window.y > @window.x

  // Roofs that were in sight stay so.
  if @to_window(vec2(0, roof_top)).y > @headroom - 1 { @center.y = 0 }
  @window = window.max(vec2(1, 1))
  @headroom = min(headroom, @window.y / 2)
  @footroom = footroom
  if was_tall != (@window.y > @window.x) {
    close_up = (@window.y - @headroom) / (world_size.y * 1.1)
    @zoom = if was_tall { 1 } else { close_up / @fitting_scale() }
  }

  @keep_in_bounds()
}

pub fn Camera.allow_for(edit self, controls: F32) { @controls = controls }

// Drags the world by `shift` pixels, and zooms so that what's under `pixel` stays there. It can be
// dragged out of its bounds until every flower is clear of the controls, and zooming out brings it
// back.
pub fn Camera.move(edit self, pixel: Vec2, shift: Vec2, zoom_by: F32) {
  held = @to_world(pixel - shift)
  was_out_by = (@center - @in_bounds(@center)) * @scale()
  @set_zoom(@zoom * zoom_by)
  wanted = @center + held - @to_world(pixel)
  var farthest = @in_bounds(wanted) + was_out_by * min(zoom_by, 1) / @scale()
  if zoom_by >= 1 {
    corner = @window - vec2(0, @controls)
    farthest = farthest.max(vec2(world_size.x, planted_foot) - (corner - @window / 2) / @scale())
  }

  @center = wanted.min(farthest).max(@in_bounds(wanted))
}

// Moves a part of the way toward having a place in the middle of the window.
pub fn Camera.drift_toward(edit self, at: Vec2, part: F32) {
  @center = @center.mix(at, part)
  @keep_in_bounds()
}

// Brings a part of the world into sight above a card or to its left, moving no more than it must.
// It only zooms out if the part wouldn't fit.
pub fn Camera.show_beside(edit self, card: Area, part: Area) {
  above = Area { from: vec2(0, @headroom), to: vec2(@window.x, card.from.y) }
  left = Area { from: vec2(0, @headroom), to: vec2(card.from.x, card.to.y) }
  clear = if @scale_within(above, part) >= @scale_within(left, part) { above } else { left }
  @slack = @window - clear.to
  @zoom *= @scale_within(clear, part) / @scale()
  @keep_in_bounds()
  @center += (@to_window(part.to) - clear.to).max(Vec2.zero()) / @scale()
  @center += (@to_window(part.from) - clear.from).min(Vec2.zero()) / @scale()
  @keep_in_bounds()
}

pub fn Camera.forget_card(edit self) {
  @slack = Vec2.zero()
  @keep_in_bounds()
}

fn Camera.scale_within(self, pixels: Area, part: Area) -> F32 {
  fitting = (pixels.to - pixels.from) / (part.to - part.from)
  min(@scale(), min(fitting.x, fitting.y))
}

fn Camera.set_zoom(edit self, zoom: F32) {
  @zoom = max(min(zoom, most_scale / @fitting_scale()), 1)
}

fn Camera.keep_in_bounds(edit self) {
  @set_zoom(@zoom)
  @center = @in_bounds(@center)
}

// There's as much more sky as it takes to bring the roofs out from under the header.
fn Camera.in_bounds(self, center: Vec2) -> Vec2 {
  more_sky = vec2(0, max(@headroom / @scale() - roof_top, 0))
  half_view = @view().size / 2
  least = (half_view - more_sky).min(world_size / 2)
  center.min(world_size - half_view + @slack / @scale()).max(least)
}
