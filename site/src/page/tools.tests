import test_tabs { css, wait }
import ../life/keeper
import ../life/meadow
import ../life/world { World }
import ../looking { color_at, draw, hue_at, notices, open_world, play, tap, totals }

with test_tabs

const bare_grass = vec2(120, 880)

test "a planted flower grows where it's put, and mowing removes it" {
  set_time_limit(10m)
  tab = open_world()
  tab.click("Plant")
  tab.click("Cornflower")
  tap(tab, bare_grass)
  petal = meadow.Patch { at: bare_grass, note: :cornflower }.flower(0) + vec2(0, -5)
  draw(tab)
  expect hue_at(tab, petal) == :blue

  tab.click("Mow")
  tap(tab, bare_grass)
  play(tab, 1)
  draw(tab)
  expect hue_at(tab, petal) == :green
}

test "spilled honey makes a puddle, and the tool's outline shows where" {
  set_time_limit(10m)
  tab = open_world()
  tab.click("Spill")
  tap(tab, bare_grass)
  draw(tab)
  expect hue_at(tab, bare_grass) == :amber and hue_at(tab, bare_grass + vec2(60, 0)) == :amber
  expect hue_at(tab, bare_grass + vec2(48, 0)) != :amber
}

// Each place is a few pixels inside or outside the edge, where no bee or trail is over it.
test "honey counts as being just where it's drawn, while it spreads and once it has" {
  set_time_limit(10m)
  middle = vec2(1570, 900)
  var world = World.under_way()
  tab = open_world()
  tab.click("Spill")
  for _ in 0..2 {
    tap(tab, middle)
    keeper.obey(edit world, :spill(middle))
  }

  tab.click("Look")
  for _ in 0..2 {
    draw(tab)
    places = List
      .filled_by(24, k => {
        way = shading.direction(F32(k / 2) * 0.52) * spills.slant
        edge = spills.wet_radius(world, 0) / spills.radius_to_reach(middle, middle + way)
        middle + way * (edge + (if k % 2 == 0 { -4 } else { 4 }))
      })
      .filter(at => world.bees.all(bee => bee.trail.all(point => (point - at).length() > 20)))
    expect places.size > 12
    for at in places {
      color = color_at(tab, at)
      expect (color.r > 120 and color.r > color.g) == spills.covers(world, 0, at)
    }

    play(tab, 1)
    world.run(1)
  }
}

test "a seventh puddle is refused, and the page says why, to a screen reader too" {
  set_time_limit(10m)
  tab = open_world()
  tab.click("Spill")
  for k in 0..6 {
    tap(tab, vec2(100 + F32(k % 3) * 200, 600 + F32(k / 3) * 200))
  }

  tap(tab, vec2(110, 600))
  expect notices(tab).is_empty()

  tap(tab, vec2(1600, 560))
  expect notices(tab)
    == ["Can't spill there: six puddles are still wet. Add to one, or wait for one to dry."]
  draw(tab)
  expect hue_at(tab, vec2(1600, 560)) == :green
}

test "a 23rd patch is refused, and the page says why, until one has been mown" {
  set_time_limit(10m)
  tab = open_world()
  tab.click("Plant")
  tab.click("Cornflower")
  for k in 0..22 {
    tap(tab, vec2(500 + F32(k % 11) * 100, 570 + F32(k / 11) * 200))
  }

  expect notices(tab).is_empty()

  for _ in 0..2 { tap(tab, bare_grass) }
  expect notices(tab)
    == ["Can't plant: all 22 patches are still watered. Mow one, or wait for one to dry."]
  petal = meadow.Patch { at: bare_grass, note: :cornflower }.flower(0) + vec2(0, -5)
  draw(tab)
  expect hue_at(tab, petal) == :green

  tab.click("Mow")
  tap(tab, vec2(1500, 570))
  tab.click("Plant")
  tap(tab, bare_grass)
  draw(tab)
  expect hue_at(tab, petal) == :blue
}

// A place on a comb's top bar that's in the widest band of both Alder and Elder.
fn on_bar(hive: Int, comb: Int) -> Vec2 { layout.comb_center(hive, comb) + vec2(0, -43) }

test "two combs change places, even while the world is paused" {
  set_time_limit(10m)
  tab = open_world()
  tab.click("Swap")
  tap(tab, layout.comb_center(0, 1))
  expect tab.is_visible("Now tap a comb in another hive.")
  tap(tab, layout.comb_center(4, 3))
  wait(2s)
  draw(tab)
  expect [on_bar(0, 0), on_bar(0, 1), on_bar(4, 2), on_bar(4, 3)].map(at => hue_at(tab, at))
    == [:red, :violet, :violet, :red]
}

test "a held comb is put back by a tap on it or the grass, or by a change of tool" {
  set_time_limit(10m)
  (first_comb, last_comb) = (vec2(776, 232), vec2(923, 232))
  tab = open_world()
  at_first = totals(tab)
  tab.click("Swap")
  for put_back_at in [some(first_comb), some(vec2(30, 940)), none] {
    tap(tab, first_comb)
    expect tab.texts(css(".hint p")) == ["Now tap a comb in another hive."]
    match put_back_at {
      some(at) => tap(tab, at)
      none => for tool in ["Look", "Swap"] { tab.click(tool) }
    }

    expect tab.texts(css(".hint p")) == ["Tap a comb, and then a comb in another hive."]
  }

  for comb in [first_comb, last_comb] { tap(tab, comb) }
  expect tab.texts(css(".hint p")) == ["Now tap a comb in another hive."]
  expect totals(tab) == at_first
}

test "each swap trades a quarter of both stores, so swapping back doesn't return the honey" {
  set_time_limit(10m)
  tab = open_world()
  tab.click("Swap")
  expect totals(tab)[2..4] == [1899, 1146]
  for cedar_and_damson in [[1711, 1334], [1617, 1428]] {
    for comb in [vec2(923, 232), vec2(1096, 232)] { tap(tab, comb) }
    expect totals(tab)[2..4] == cedar_and_damson
  }
}

test "after zooming in, a tap lands on what's under it" {
  set_time_limit(10m)
  tab = open_world()
  tab.focus(css("canvas"))
  for _ in 0..2 { tab.press("+") }
  tab.click("Spill")
  tap(tab, vec2(1150, 860))
  draw(tab)
  expect hue_at(tab, vec2(1150, 860)) == :amber
  tab.focus(css("canvas"))
  tab.press("0")
  draw(tab)
  expect hue_at(tab, vec2(1150, 860)) != :amber
}

test "the keyboard can aim a tool and use it" {
  set_time_limit(10m)
  tab = open_world()
  tab.click("Spill")
  tab.focus(css("canvas"))
  for _ in 0..18 { tab.press("left") }
  for _ in 0..10 { tab.press("down") }
  tab.press("enter")
  draw(tab)
  expect hue_at(tab, vec2(850 - 720, 490 + 400)) == :amber
}

// The place is beside the hives and above the meadow, where no tool could act.
test "the keyboard's aim can be seen, whichever tool is in hand" {
  set_time_limit(10m)
  tab = open_world()
  tab.focus(css("canvas"))
  for _ in 0..20 { tab.press("left") }
  for _ in 0..3 { tab.press("up") }
  for tool in Tool.all {
    tab.set_gpu_drawing(false)
    tab.press(tool.keys)
    draw(tab)
    expect hue_at(tab, vec2(50 + 12, 370)) == :white and hue_at(tab, vec2(50, 370)) == :green
  }
}

test "in a drought, the grass stays green around a planted patch" {
  set_time_limit(10m)
  tab = open_world()
  tab.click("Plant")
  tap(tab, bare_grass)
  tab.click("Bring a drought")
  play(tab, 15)
  draw(tab)
  expect hue_at(tab, bare_grass + vec2(0, 80)) == :green and hue_at(tab, vec2(450, 960)) != :green
}
