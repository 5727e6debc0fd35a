import shading { Vec2, direction, vec2 }
import test_tabs { BrowserTab, open_tab, wait }
import ./life/bee { Bee }
import ./life/door
import ./life/layout
import ./life/world { World }
import ./looking { Hue, draw, hue_at, note_hues, open_world, play }
import ./rules/scent { Note, Scent, whole }

with test_tabs

test "each patch is drawn in its flower's color, on green grass" {
  set_time_limit(10m)
  tab = open_world()
  draw(tab)
  world = World.under_way()
  for patch in world.meadow.patches {
    petal = if patch.note == :lavender { vec2(3, 6) } else { vec2(0, 9) }
    petals = List.filled_by(17, k => patch.flower(k) - petal).filter(at => crowd_at(world, at) == 0)
    expect petals.any(at => hue_at(tab, at) == note_hues[Int(patch.note)])
  }

  expect hue_at(tab, vec2(30, 940)) == :green
}

// How far along the bands a note's middle is, from 0 to 1.
fn middle_of(smell: Scent, note: Note) -> F32 {
  F32(smell.edges[Int(note)] + smell.edges[Int(note) + 1]) / F32(2 * whole)
}

// How many of ten places across a hive's combs, at one height, show honey.
fn honey_across(tab: BrowserTab, hive: Int, height: F32) -> Int {
  List
    .filled_by(10, k => layout.comb_center(hive, k / 5) + vec2(F32(k % 5) * 7 - 14, -height))
    .count(at => hue_at(tab, at) is :amber | :yellow)
}

test "a hive shows its family's bands, its honey, its guards and a calm flag" {
  set_time_limit(10m)
  tab = open_world()
  draw(tab)
  world = World.under_way()
  for id, hive in world.hives {
    for note in [scent.flowers[id], :honey] {
      on_banner = vec2(middle_of(hive.family, note) * 196 - 98, -54)
      expect hue_at(tab, layout.door(id) + on_banner) == note_hues[Int(note)]
    }
  }

  expect honey_across(tab, 1, -30) > 2 and honey_across(tab, 1, 30) == 0
  guards = List.filled_by(door.guard_count, post => layout.door(2) + door.guard_spot(post))
  expect guards.count(at => hue_at(tab, at - vec2(0, 10)) == :blue) >= 3
  expect hue_at(tab, layout.door(4) + vec2(148, -22)) == :mint
}

fn crowd_at(world: World, at: Vec2) -> Int {
  world.bees.count(bee => bee.activity is not :indoors(_) and (bee.at - at).length() < 24)
}

// The flying bees that no other bee overlaps.
fn loners(world: World) -> List<Bee> {
  world.bees.filter(bee => bee.is_airborne() and crowd_at(world, bee.at) == 1)
}

// Her shadow may darken one side of it.
fn has_halo(tab: BrowserTab, bee: Bee, hue: Hue) -> Bool {
  [F32(2.5), -2.5].any(turn => hue_at(tab, bee.at + direction(bee.heading + turn) * 12) == hue)
}

test "a bee is drawn where she is, facing her way, and wearing her own scent" {
  set_time_limit(10m)
  tab = open_world()
  draw(tab)
  bees = loners(World.under_way())
  expect bees.size > 12
  for bee in bees[..12] {
    strongest = Note.all.max_by(note => bee.scent.share(note)) else panic("there are notes")
    on_band = bee.at + direction(bee.heading) * (2 - middle_of(bee.scent, strongest) * 16.5)
    expect hue_at(tab, on_band) == note_hues[Int(strongest)]
  }

  expect not has_halo(tab, bees.first_where(bee => bee.role == :forager) else panic("none"), :teal)
  expect has_halo(tab, bees.first_where(bee => bee.role == :lost) else panic("none is lost"), :teal)
}

test "in a drought the grass dries, the flags rise, and robbers are marked in pink" {
  set_time_limit(10m)
  tab = open_world()
  var world = World.under_way()
  play(tab, 80)
  world.run(80)
  draw(tab)
  expect hue_at(tab, vec2(30, 940)) != :green

  wariest = world.hives.map(hive => hive.alertness).max() else 0
  hive = world.hives.find_where(hive => hive.alertness == wariest) else 0
  expect hue_at(tab, layout.door(hive) + vec2(148, -22 - F32(wariest) * 0.174)) == :red

  robbers = loners(world).filter(bee => bee.role == :robber)
  expect robbers.size > 3
  expect robbers[..4].all(bee => has_halo(tab, bee, :pink))
  expect robbers.any(bee => hue_at(tab, bee.trail[2]) == :pink)
}

test "a browser with no GPU is told so" {
  tab = open_tab("/")
  wait(100ms)
  expect tab.is_visible("This page needs WebGPU to draw the bees.")
}
