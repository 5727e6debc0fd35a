import shading { Vec2, vec2 }
import test_tabs { BrowserTab, css, open_blank_tab, open_tab, wait }
import ./life/layout
import ./life/world { World }

with test_tabs

// At this size, one pixel of the window is half a unit of the world.
fn open_world() -> BrowserTab {
  tab = open_blank_tab()
  tab.add_gpu()
  tab.resize(850, 490)
  tab.set_frame_rate(10)
  tab.visit("/")
  wait(300ms)
  tab
}

type Hue = red | yellow | blue | white | violet | amber | mint | green | other

fn hue_at(tab: BrowserTab, at: Vec2) -> Hue {
  color = tab.color_at(css("canvas"), F64(at.x / 2), F64(at.y / 2))
  (r, g, b) = (Int(color.r), Int(color.g), Int(color.b))
  if min(r, min(g, b)) > 190 { return :white }
  if r > 170 and g < 100 and b < 90 { return :red }
  if r > 190 and g > 165 and b < 90 { return :yellow }
  if r > 200 and 120 < g <= 165 and b < 70 { return :amber }
  if b > 190 and r < 100 and g > 110 { return :blue }
  if b > 170 and r > g + 20 { return :violet }
  if g > 180 and g > r + 50 and g > b + 30 { return :mint }
  if g > r + 20 and g > b + 20 { :green } else { :other }
}

test "each patch is drawn in its flower's color, on green grass" {
  set_time_limit(2m)
  tab = open_world()
  hues: [Hue] = [:red, :yellow, :blue, :white, :violet]
  for patch in World.under_way().meadow.patches {
    petal = if patch.note == :lavender { vec2(3, 6) } else { vec2(0, 9) }
    seen = List.filled_by(8, k => hue_at(tab, patch.flower(k) - petal))
    expect seen.count(hue => hue == hues[Int(patch.note)]) >= 3
  }

  expect hue_at(tab, vec2(30, 940)) == :green
}

test "each hive wears its own family's bands over the door, and flies a calm flag low" {
  set_time_limit(2m)
  tab = open_world()
  hues: [Hue] = [:red, :yellow, :blue, :white, :violet]
  for id in 0..5 {
    banner = List.filled_by(20, k => hue_at(tab, layout.door(id) + vec2(F32(k) * 10 - 95, -48)))
    expect 9 <= banner.count(hue => hue == hues[id]) <= 14
    expect hue_at(tab, layout.door(id) + vec2(148, -22)) == :mint
  }
}

// How many of twenty places across a hive's combs, at one height, show honey.
fn honey_across(tab: BrowserTab, hive: Int, height: F32) -> Int {
  List
    .filled_by(20, k => layout.comb_center(hive, k / 5) + vec2(F32(k % 5) * 7 - 14, -height))
    .count(at => hue_at(tab, at) is :amber | :yellow)
}

test "the combs are full of honey at the bottom, and empty at the top" {
  set_time_limit(2m)
  tab = open_world()
  expect honey_across(tab, 1, -30) > 5 and honey_across(tab, 1, 30) == 0
}

test "a browser with no GPU is told so" {
  tab = open_tab("/")
  wait(100ms)
  expect tab.is_visible("This page needs WebGPU to draw the bees.")
}
