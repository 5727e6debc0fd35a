import shading { Vec2, direction, vec2 }
import test_tabs { BrowserTab, TestColor, css, open_tab, wait }
import ./life/bee { Bee }
import ./life/door
import ./life/layout
import ./life/meadow { Patch }
import ./life/records { Caller, Check }
import ./life/world { World }
import ./looking { Hue, color_at, draw, hue_at, note_hues, open_world, play, play_until, tap }
import ./rules/scent { Note, Scent, whole }

with test_tabs

test "each patch is drawn in its flower's color, on green grass" {
  set_time_limit(10m)
  var world = World.under_way()
  tab = open_world()
  play_until(
    tab,
    edit world,
    now => now.meadow.patches.all(patch => open_petals(now, patch).size >= 2),
  )
  draw(tab)
  for patch in world.meadow.patches {
    expect open_petals(world, patch).any(at => hue_at(tab, at) == note_hues[Int(patch.note)])
  }

  expect hue_at(tab, vec2(30, 940)) == :green
}

// A place on each flower that no bee is near.
fn open_petals(world: World, patch: Patch) -> List<Vec2> {
  petal = if patch.note == :lavender { vec2(3, 6) } else { vec2(0, 9) }
  List.filled_by(17, k => patch.flower(k) - petal).filter(at => crowd_at(world, at) == 0)
}

// The patch is thick with bees, so this looks at three petals of each flower, wherever they're
// clear.
fn red_petals(tab: BrowserTab, world: World, patch: Patch) -> Int {
  List
    .filled_by(51, k => patch.flower(k / 3) + direction(F32(k) * 2.1) * 8)
    .filter(at => world.bees.all(bee => (bee.at - at).length() > 16))
    .count(at => hue_at(tab, at) == :red)
}

fn colors_of(tab: BrowserTab, patch: Patch) -> List<TestColor> {
  [0, 8, 16].map(k => color_at(tab, patch.flower(k)))
}

test "poppies that are mown while the world is paused are cut at once, and nothing else is" {
  set_time_limit(10m)
  world = World.under_way()
  poppies = Patch { at: vec2(170, 660), note: :poppy }
  others = world.meadow.patches.filter(patch => patch.at != poppies.at)
  tab = open_world()
  draw(tab)
  expect red_petals(tab, world, poppies) > 3 and others.size == 9
  before = others.map(patch => colors_of(tab, patch))

  tab.click("Mow")
  tap(tab, poppies.at)
  draw(tab)
  expect red_petals(tab, world, poppies) == 0
  expect others.map(patch => colors_of(tab, patch)) == before
}

// How far along the bands a note's middle is, from 0 to 1.
fn middle_of(smell: Scent, note: Note) -> F32 {
  F32(smell.edges[Int(note)] + smell.edges[Int(note) + 1]) / F32(2 * whole)
}

// How many of ten places across a hive's combs, at one height, show honey.
fn honey_across(tab: BrowserTab, hive: Int, height: F32) -> Int {
  List
    .filled_by(10, k => layout.comb_center(hive, k / 5) + vec2(F32(k % 5) * 7 - 14, -height))
    .count(at => hue_at(tab, at) is :amber | :yellow)
}

test "a hive shows its family's bands, its honey, its guards and a calm flag" {
  set_time_limit(10m)
  tab = open_world()
  draw(tab)
  world = World.under_way()
  for id, hive in world.hives {
    for note in [scent.flowers[id], :honey] {
      on_banner = vec2(middle_of(hive.family, note) * 196 - 98, -54)
      expect hue_at(tab, layout.door(id) + on_banner) == note_hues[Int(note)]
    }
  }

  expect honey_across(tab, 1, -30) > 2 and honey_across(tab, 1, 30) == 0
  guards = List.filled_by(4, gap => layout.door(2) + door.guard_spot(gap))
  expect guards.count(at => hue_at(tab, at - vec2(0, 10)) == :blue) >= 3
  expect hue_at(tab, layout.door(4) + vec2(148, -22)) == :mint
}

fn crowd_at(world: World, at: Vec2) -> Int {
  world.bees.count(bee => bee.activity is not :indoors(_) and (bee.at - at).length() < 24)
}

// The flying bees that no other bee overlaps.
fn loners(world: World) -> List<Bee> {
  world.bees.filter(bee => bee.is_airborne() and crowd_at(world, bee.at) == 1)
}

fn is_by_a_teal_trail(world: World, at: Vec2) -> Bool {
  world.bees.any(bee => bee.role == :lost and bee.trail.any(point => (point - at).length() < 30))
}

fn wears_her_scent(tab: BrowserTab, bee: Bee) -> Bool {
  strongest = Note.all.max_by(note => bee.scent.share(note)) else panic("there are notes")
  on_band = bee.at + direction(bee.heading) * (2 - middle_of(bee.scent, strongest) * 16.5)
  hue_at(tab, on_band) == note_hues[Int(strongest)]
}

// Her shadow may darken one side of it.
fn has_halo(tab: BrowserTab, bee: Bee, hue: Hue) -> Bool {
  [F32(2.5), -2.5].any(turn => hue_at(tab, bee.at + direction(bee.heading + turn) * 12) == hue)
}

test "a bee is drawn where she is, facing her way, and wearing her own scent" {
  set_time_limit(10m)
  tab = open_world()
  draw(tab)
  world = World.under_way()
  bees = loners(world)
  expect bees.size > 12
  expect bees[..12].all(bee => wears_her_scent(tab, bee))
  forager = bees.first_where(bee => bee.role == :forager and not is_by_a_teal_trail(world, bee.at))
  expect not has_halo(tab, forager else panic("none is in the clear"), :teal)
  expect has_halo(tab, bees.first_where(bee => bee.role == :lost) else panic("none is lost"), :teal)
}

test "in a drought the grass dries, the flags rise, and robbers are marked in pink" {
  set_time_limit(10m)
  tab = open_world()
  var world = World.under_way()
  play(tab, 80)
  world.run(80)
  draw(tab)
  expect hue_at(tab, vec2(30, 940)) != :green

  wariest = world.hives.map(hive => hive.alertness).max() else 0
  hive = world.hives.find_where(hive => hive.alertness == wariest) else 0
  expect hue_at(tab, layout.door(hive) + vec2(148, -22 - F32(wariest) * 0.174)) == :red

  robbers = loners(world).filter(bee => bee.role == :robber)
  expect robbers.size > 3
  expect robbers[..4].all(bee => has_halo(tab, bee, :pink))
  open_trails = robbers.map(bee => bee.trail[2]).filter(at => crowd_at(world, at) == 0)
  expect open_trails.any(at => hue_at(tab, at) == :pink)
}

test "in a wave of robbing, the crowd is drawn at the door, and the guards' mistakes are marked" {
  set_time_limit(10m)
  var world = World.under_way()
  tab = open_world()
  play_until(tab, edit world, shows_both_mistakes, least_seconds: 80)
  draw(tab)
  cross = fresh_check(world, :sister, false) else panic("it played until there was one")
  expect hue_at(tab, cross.at - vec2(0, 14)) == :gold
  ring = fresh_check(world, :robber, true) else panic("it played until there was one")
  radius = 16 * (0.7 + F32(world.tick - ring.tick) / 48 * 1.1)
  expect [-radius, radius].all(x => hue_at(tab, ring.at + vec2(x, -14)) == :pink)

  queuing = world.bees.filter(bee => bee.activity is :queuing(_) and crowd_at(world, bee.at) <= 3)
  expect queuing[..6].count(bee => wears_her_scent(tab, bee)) >= 4
}

fn shows_both_mistakes(world: World) -> Bool {
  fresh_check(world, :sister, false) is not none and fresh_check(world, :robber, true) is not none
}

// A decision whose mark hasn't begun to fade, and has no later one drawn over it.
fn fresh_check(world: World, caller: Caller, is_admitted: Bool) -> Check? {
  world.checks.last_where(check => {
    check.caller == caller
      and check.is_admitted == is_admitted
      and 4 < world.tick - check.tick < 20
      and world.checks.count(
        other => other.tick >= check.tick and (other.at - check.at).length() < 45
      ) == 1
  })
}

test "a robber who slips in is marked by a pink arrowhead with a white edge" {
  set_time_limit(10m)
  var world = World.under_way()
  tab = open_world()
  play_until(
    tab,
    edit world,
    now => now.slips.last() is some(slip) and 10 < now.tick - slip.tick < 24,
  )
  draw(tab)
  latest = world.slips[world.slips.size - 1]
  middle = latest.at - vec2(0, 24 + F32(world.tick - latest.tick) / 48 * 30)
  expect hue_at(tab, middle) == :pink and hue_at(tab, middle + vec2(0, 10)) == :white
}

test "rain dims the hives" {
  set_time_limit(10m)
  tab = open_world()
  wall = layout.door(0) + vec2(-105, -30)
  draw(tab)
  dry = color_at(tab, wall)
  tab.set_gpu_drawing(false)
  tab.click("Bring rain")
  play(tab, 4)
  draw(tab)
  expect color_at(tab, wall).r < dry.r - 25
}

test "the world goes on from where it was after the GPU is lost" {
  set_time_limit(10m)
  tab = open_world()
  tab.click("Spill")
  tap(tab, vec2(120, 880))
  tab.lose_gpu(missing_for: 1s)
  wait(5s)
  draw(tab)
  expect hue_at(tab, vec2(120, 880)) == :amber
}

test "on a phone, the controls and a hive's card fit in the window" {
  set_time_limit(10m)
  tab = open_world()
  tab.resize(360, 740)
  wait(100ms)
  tab.click("Look at Cedar")
  for part in [css(".toolbar"), css(".closeup"), css(".masthead")] {
    box = tab.bounding_box(part)
    expect box.x >= 0.0 and box.x + box.width <= 360.0 and box.y + box.height <= 740.0
  }
}

test "whatever has a tooltip can take the keyboard's focus" {
  set_time_limit(10m)
  bee = loners(World.under_way())[0]
  tab = open_world()
  for at in [layout.comb_center(0, 0), bee.at] {
    tab.click("Look")
    tap(tab, at)
    tab.click("Plant")
    expect tab.count(css(".closeup [data-tip]")) > 0
    expect tab.count(css("[data-tip]:not(button):not([tabindex='0'])")) == 0
  }
}

test "a browser with no GPU is told so" {
  set_time_limit(10m)
  tab = open_tab("/")
  wait(100ms)
  expect tab.is_visible("This page needs WebGPU to draw the bees.")
}
