// The part of the world that the window shows.
import shading { Camera2d, Vec2, vec2 }
import ../life/layout { Area, eaves, planted_foot, roof_top, wild_foot, world_size }

const most_scale: F32 = 5

// Below this, a nameplate sticks out over its roof, so the toolbar can't make the world any
// smaller.
const least_roomy_scale: F32 = 0.26

// What covers the window, in CSS pixels. The header's height is measured from the window's top, and
// the other two from its bottom. The footer is the toolbar together with the hint above it.
pub data Panels { header: F32 = 0, toolbar: F32 = 0, footer: F32 = 0, card: Area? = none }

// `window` is in CSS pixels, and `zoom` is 1 when the whole world just fits in it. At that zoom the
// header may only hide sky, and the toolbar may hide no wild patch's middle.
pub type Camera {
  pub readonly window: Vec2 = world_size,
  panels: Panels = Panels {},
  center: Vec2 = world_size / 2,
  pub readonly zoom: F32 = 1,
}

pub fn Camera.new() -> Camera { Camera {} }

fn Camera.fitting_scale(self) -> F32 {
  under_the_header = (@window.y - @panels.header) / (world_size.y - roof_top)
  over_the_toolbar = (@window.y - @panels.header - @panels.toolbar) / (wild_foot - roof_top)
  between_panels = min(under_the_header, max(over_the_toolbar, least_roomy_scale))
  min(min(@window.x / world_size.x, @window.y / world_size.y), between_panels)
}

// The number of CSS pixels for each of the world's units.
pub fn Camera.scale(self) -> F32 { @fitting_scale() * @zoom }

pub fn Camera.view(self) -> Camera2d {
  size = @window / @scale()
  Camera2d { top_left: @center - size / 2, size }
}

pub fn Camera.to_world(self, pixel: Vec2) -> Vec2 { @view().top_left + pixel / @scale() }

pub fn Camera.to_window(self, at: Vec2) -> Vec2 { (at - @view().top_left) * @scale() }

// Returns whether the world has been framed afresh. The hint and a card come and go, so they have
// no say in that.
pub fn Camera.fit(edit self, window: Vec2, panels: Panels) -> Bool {
  is_new_frame =
    (window, panels.header, panels.toolbar) != (@window, @panels.header, @panels.toolbar)
  if is_new_frame { @reframe(window, panels) } else { @panels = panels }
  is_new_frame
}

// A tall window would make specks of the bees, so it begins zoomed in on the middle hives. Roofs
// that were in sight stay so.
fn Camera.reframe(edit self, window: Vec2, panels: Panels) {
  was_tall = @is_tall()
  showed_roofs = @to_window(vec2(0, roof_top)).y > @panels.header - 1
  @window = window.max(vec2(1, 1))
  @panels = Panels { ..panels, header: min(panels.header, @window.y / 2) }
  if was_tall != @is_tall() {
    close_up = (@window.y - @panels.header) / (world_size.y * 1.1)
    @zoom = if was_tall { 1 } else { close_up / @fitting_scale() }
  }

  @keep_in_bounds()
  if showed_roofs { @center.y = @bounds().from.y }
}

fn Camera.is_tall(self) -> Bool { @window.y > @window.x }

// The parts of the window that no panel covers, which are above the card and to its left.
fn Camera.rooms(self) -> List<Area> {
  (from, to) = (vec2(0, @panels.header), @window - vec2(0, @panels.footer))
  card = @panels.card else return [Area { from, to }]
  [
    Area { from, to: vec2(to.x, min(card.from.y, to.y)) },
    Area { from, to: vec2(card.from.x, to.y) },
  ]
}

fn Camera.largest_room(self) -> Area {
  @rooms().max_by(room => room.size().x * room.size().y) else panic("there's always one")
}

// Drags the world by `shift` pixels, and zooms so that what's under `pixel` stays there.
pub fn Camera.move(edit self, pixel: Vec2, shift: Vec2, zoom_by: F32) {
  held = @to_world(pixel - shift)

  // A view that's out of bounds may stay as many pixels out, though zooming out draws it back.
  slack = (@center - @bounds().nearest_to(@center)) * @scale() * min(zoom_by, 1)
  @set_zoom(@zoom * zoom_by)
  wanted = @center + held - @to_world(pixel)
  in_bounds = @bounds().nearest_to(wanted)
  with_slack = in_bounds + slack / @scale()
  var allowed = Area { from: in_bounds.min(with_slack), to: in_bounds.max(with_slack) }

  // Unless it's zooming out, it may also go on until every flower is clear of the panels.
  if zoom_by >= 1 { allowed.to = allowed.to.max(@center_for_the_last_flower()) }
  @center = allowed.nearest_to(wanted)
}

// This puts the meadow's lower right corner in that of the largest room.
fn Camera.center_for_the_last_flower(self) -> Vec2 {
  vec2(world_size.x, planted_foot) - (@largest_room().to - @window / 2) / @scale()
}

// Moves a part of the way toward having a place in the middle of the largest room. It makes for the
// nearest spot that's in bounds, unless the place is hidden.
pub fn Camera.drift_toward(edit self, at: Vec2, part: F32, is_hidden: Bool) {
  room = @largest_room()
  wanted = @center + at - @to_world((room.from + room.to) / 2)
  @center = @center.mix(if is_hidden { wanted } else { @bounds().nearest_to(wanted) }, part)
}

// Whether all of a part of the world is in the window, and clear of the panels.
pub fn Camera.shows(self, part: Area) -> Bool {
  @rooms().any(
    room => @shift_into(room, part).length() < 0.1 and @scale_within(room, part) > @scale() * 0.999
  )
}

// Brings a part of the world into sight, moving no more than it must, though that's out of bounds.
// It only zooms out if the part wouldn't fit.
pub fn Camera.show(edit self, part: Area) {
  best = @rooms().min_by(room => (-@scale_within(room, part), @shift_into(room, part).length()))
    else panic("there's always one")
  @set_zoom(@zoom * (@scale_within(best, part) / @scale()))
  @center -= @shift_into(best, part) / @scale()
}

// In pixels. If the part is too large for the room, its lower right corner comes first.
fn Camera.shift_into(self, room: Area, part: Area) -> Vec2 {
  (room.from - @to_window(part.from)).max(Vec2.zero()).min(room.to - @to_window(part.to))
}

fn Camera.scale_within(self, room: Area, part: Area) -> F32 {
  fitting = room.size() / part.size()
  min(@scale(), min(fitting.x, fitting.y))
}

// Nameplates that are still in the window come out from under the header.
pub fn Camera.uncover_roofs(edit self) {
  @keep_in_bounds()
  if @to_window(vec2(0, eaves)).y < 0 { return }

  @center.y -= max(@panels.header - @to_window(vec2(0, roof_top)).y, 0) / @scale()
}

fn Camera.set_zoom(edit self, zoom: F32) {
  @zoom = max(min(zoom, most_scale / @fitting_scale()), 1)
}

pub fn Camera.keep_in_bounds(edit self) {
  @set_zoom(@zoom)
  @center = @bounds().nearest_to(@center)
}

// The places that the center can be while the view keeps to the world. There's as much more sky as
// it takes to bring the roofs out from under the header.
fn Camera.bounds(self) -> Area {
  more_sky = vec2(0, max(@panels.header / @scale() - roof_top, 0))
  half_view = @view().size / 2
  from = (half_view - more_sky).min(world_size / 2)
  Area { from, to: (world_size - half_view).max(from) }
}
