// The part of the world that the window shows.
import shading { Camera2d, Vec2, vec2 }
import ../life/layout { eaves, planted_foot, roof_top, wild_foot, world_size }

const most_scale: F32 = 5

// Below this, a nameplate sticks out over its roof, so the toolbar can't make the world any
// smaller.
const least_roomy_scale: F32 = 0.26

// A rectangle, by its top left and bottom right corners.
pub data Area { from: Vec2, to: Vec2 }

fn Area.size(self) -> Vec2 { @to - @from }

// `window` is in CSS pixels, and `zoom` is 1 when the whole world just fits in it. The header
// covers `headroom` pixels at its top, and at that zoom it may only hide sky. The toolbar covers
// `footroom` at its bottom, and may hide no wild patch's middle. `controls` adds the hint above it,
// which comes and goes as a card does, and so has no say in the world's size.
pub type Camera {
  pub readonly window: Vec2 = world_size,
  pub readonly headroom: F32 = 0,
  pub readonly footroom: F32 = 0,
  controls: F32 = 0,
  card: Area? = none,
  center: Vec2 = world_size / 2,
  pub readonly zoom: F32 = 1,
}

pub fn Camera.new() -> Camera { Camera {} }

fn Camera.fitting_scale(self) -> F32 {
  under_the_header = (@window.y - @headroom) / (world_size.y - roof_top)
  over_the_toolbar = (@window.y - @headroom - @footroom) / (wild_foot - roof_top)
  between_panels = min(under_the_header, max(over_the_toolbar, least_roomy_scale))
  min(min(@window.x / world_size.x, @window.y / world_size.y), between_panels)
}

// The number of CSS pixels for each of the world's units.
pub fn Camera.scale(self) -> F32 { @fitting_scale() * @zoom }

pub fn Camera.view(self) -> Camera2d {
  size = @window / @scale()
  Camera2d { top_left: @center - size / 2, size }
}

pub fn Camera.to_world(self, pixel: Vec2) -> Vec2 { @view().top_left + pixel / @scale() }

pub fn Camera.to_window(self, at: Vec2) -> Vec2 { (at - @view().top_left) * @scale() }

// A tall window would make specks of the bees, so it begins zoomed in on the middle hives.
pub fn Camera.resize(edit self, window: Vec2, headroom: F32 = 0, footroom: F32 = 0) {
  was_tall = @window.y > @window.x

  // Roofs that were in sight stay so.
  if @to_window(vec2(0, roof_top)).y > @headroom - 1 { @center.y = 0 }
  @window = window.max(vec2(1, 1))
  @headroom = min(headroom, @window.y / 2)
  @footroom = footroom
  if was_tall != (@window.y > @window.x) {
    close_up = (@window.y - @headroom) / (world_size.y * 1.1)
    @zoom = if was_tall { 1 } else { close_up / @fitting_scale() }
  }

  @keep_in_bounds()
}

pub fn Camera.allow_for(edit self, controls: F32, card: Area?) {
  (@controls, @card) = (controls, card)
}

// The parts of the window that no panel covers, which are above the card and to its left.
fn Camera.rooms(self) -> List<Area> {
  (from, to) = (vec2(0, @headroom), @window - vec2(0, @controls))
  card = @card else return [Area { from, to }]
  [
    Area { from, to: vec2(to.x, min(card.from.y, to.y)) },
    Area { from, to: vec2(card.from.x, to.y) },
  ]
}

fn Camera.largest_room(self) -> Area {
  @rooms().max_by(room => room.size().x * room.size().y) else panic("there's always one")
}

// Drags the world by `shift` pixels, and zooms so that what's under `pixel` stays there. It can be
// dragged out of bounds until every flower is clear of the panels. Zooming out brings it back.
pub fn Camera.move(edit self, pixel: Vec2, shift: Vec2, zoom_by: F32) {
  held = @to_world(pixel - shift)
  pixels_out = (@center - @in_bounds(@center)) * @scale() * min(zoom_by, 1)
  @set_zoom(@zoom * zoom_by)
  wanted = @center + held - @to_world(pixel)
  bounded = @in_bounds(wanted)
  var most = bounded + pixels_out.max(Vec2.zero()) / @scale()
  if zoom_by >= 1 {
    last_flower = vec2(world_size.x, planted_foot)
    most = most.max(last_flower - (@largest_room().to - @window / 2) / @scale())
  }

  @center = wanted.min(most).max(bounded + pixels_out.min(Vec2.zero()) / @scale())
}

// Moves a part of the way toward having a place in the middle of the largest room. It makes for the
// nearest spot that's in bounds, unless the place is hidden.
pub fn Camera.drift_toward(edit self, at: Vec2, part: F32, is_hidden: Bool) {
  room = @largest_room()
  wanted = @center + at - @to_world((room.from + room.to) / 2)
  @center = @center.mix(if is_hidden { wanted } else { @in_bounds(wanted) }, part)
}

// Whether all of a part of the world is in the window, and clear of the panels.
pub fn Camera.shows(self, part: Area) -> Bool {
  @rooms().any(
    room => @shift_into(room, part).length() < 0.1 and @scale_within(room, part) > @scale() * 0.999
  )
}

// Brings a part of the world into sight, moving no more than it must, though that's out of bounds.
// It only zooms out if the part wouldn't fit.
pub fn Camera.show(edit self, part: Area) {
  best = @rooms().min_by(room => (-@scale_within(room, part), @shift_into(room, part).length()))
    else panic("there's always one")
  @set_zoom(@zoom * (@scale_within(best, part) / @scale()))
  @center -= @shift_into(best, part) / @scale()
}

// In pixels. If the part is too large for the room, its lower right corner comes first.
fn Camera.shift_into(self, room: Area, part: Area) -> Vec2 {
  (room.from - @to_window(part.from)).max(Vec2.zero()).min(room.to - @to_window(part.to))
}

fn Camera.scale_within(self, room: Area, part: Area) -> F32 {
  fitting = room.size() / part.size()
  min(@scale(), min(fitting.x, fitting.y))
}

// Nameplates that are still in the window come out from under the header.
pub fn Camera.uncover_roofs(edit self) {
  @keep_in_bounds()
  if @to_window(vec2(0, eaves)).y < 0 { return }

  @center.y -= max(@headroom - @to_window(vec2(0, roof_top)).y, 0) / @scale()
}

fn Camera.set_zoom(edit self, zoom: F32) {
  @zoom = max(min(zoom, most_scale / @fitting_scale()), 1)
}

pub fn Camera.keep_in_bounds(edit self) {
  @set_zoom(@zoom)
  @center = @in_bounds(@center)
}

// There's as much more sky as it takes to bring the roofs out from under the header.
fn Camera.in_bounds(self, center: Vec2) -> Vec2 {
  more_sky = vec2(0, max(@headroom / @scale() - roof_top, 0))
  half_view = @view().size / 2
  least = (half_view - more_sky).min(world_size / 2)
  center.min(world_size - half_view).max(least)
}
