import shading { Vec2, vec2 }
import test_tabs { BrowserTab, css, wait }
import ../life/door { guard_spot }
import ../life/keeper
import ../life/layout
import ../life/world { World }
import ../looking { Hue, draw, gaps_drawn, hue_at, notices, open_world, play, play_until, tap }
import ../rules/guard { Arrival, admits }
import ../rules/scent { Scent }

with test_tabs

test "a hive's card counts its guards' mistakes, and its slider makes them stricter" {
  set_time_limit(10m)
  tab = open_world()
  tap(tab, layout.comb_center(3, 0))
  expect tab.is_visible("The door at Damson")
  tab.type("Least alertness", "900")
  wait(100ms)
  expect tab.is_visible("Keep the guards at least 90% alert")
  tab.click("Bring a drought")
  tab.click("Fast forward")
  play(tab, 10)

  var world = World.under_way()
  keeper.obey(edit world, :keep_alert(3, 900))
  keeper.obey(edit world, :begin(:drought))
  world.run(40)
  checks = world.checks.filter(check => check.hive == 3)
  (sisters, robbers) =
    (checks.count(c => c.caller == :sister), checks.count(c => c.caller == :robber))
  (refused, let_in) =
    (checks.count(c => c.refuses_a_sister()), checks.count(c => c.admits_a_robber()))
  expect refused > 0 and robbers > 0
  expect tab.texts(css(".mistakes dd"))
    == ["{refused} of {sisters}", "{let_in} of {robbers}", "{world.hives[3].alertness / 10}%"]
  expect tab.count(css(".arrivals circle")) == checks.size
  expect tab.count(css(".arrivals .is-refused")) == checks.count(check => not check.is_admitted)
  slips = world.slips.count(slip => slip.hive == 3)
  expect slips > let_in and tab.texts(css(".slips b")) == ["{slips}"]

  tab.click("Look at Alder")
  expect tab.texts(css(".slips b")) == ["0"]
  expect tab.is_visible("The door at Alder")
  expect tab.is_visible("Keep the guards at least 0% alert")
  tab.click("Close")
  expect tab.count(css(".closeup")) == 0
}

// Where the edge of the welcome area is at one height of the plot, given the area's corners.
fn edge_at(points: Str, y: F64) -> F64 {
  corners =
    points.words().list().map(corner => corner.split(',').list().filter_map(n => n.to_float()))
  for index in 1..corners.size {
    (from, to) = (corners[index - 1], corners[index])
    if to[1] < y <= from[1] {
      return from[0] + (to[0] - from[0]) * (from[1] - y) / (from[1] - to[1])
    }
  }

  panic("that height is off the plot")
}

// The percent of strangeness at which the line stands, for each cargo.
fn line_drawn(tab: BrowserTab) -> List<F64> {
  points = tab.attribute(css(".admitting"), "points") else panic("the area has corners")
  List.filled_by(11, cargo => (edge_at(points, 84.0 - 6.5 * F64(cargo)) - 16.0) / 4.0)
}

test "the plot's line follows the slider at once while paused, for every cargo" {
  set_time_limit(10m)
  tab = open_world()
  tab.click("Look at Cedar")
  expect line_drawn(tab) == [38, 39, 40, 41, 42, 43, 44, 45, 46, 47, 48]
  tab.type("Least alertness", "500")
  wait(100ms)
  expect line_drawn(tab) == [25, 27.5, 30, 32.5, 35, 37.5, 40, 42.5, 45, 47, 48]
  tab.type("Least alertness", "1000")
  wait(100ms)
  expect line_drawn(tab) == [12, 16, 20, 24, 28, 32, 36, 40, 44, 47, 48]
}

test "however a dot is spread, it's inside the line just if the guards would let her in" (
  alertness: Alertness,
  cargo: Load,
) {
  (family, points) = (Scent.pure(:poppy), welcome_area(alertness))
  for strangeness in [tolerance(cargo, alertness), tolerance(cargo, alertness) + 1] {
    smell = family.mix(Scent.pure(:daisy), strangeness)
    is_admitted = admits(Arrival { scent: smell, cargo }, family, alertness)
    for tick in 0..13 {
      check = Check {
        hive: 0,
        caller: :sister,
        strangeness,
        cargo,
        is_admitted,
        at: vec2(0, 0),
        tick,
      }

      expect (x_of(strangeness) <= edge_at(points, dot_y(check))) == is_admitted
    }
  }
}

fn is_flown_over(world: World, at: Vec2) -> Bool {
  world.bees.any(bee => bee.is_airborne() and bee.trail.any(point => (point - at).length() < 14))
}

// The widest band of a guard, if one is standing at each of these places.
fn guard_hues(tab: BrowserTab, hive: Int, spots: [Vec2]) -> List<Hue> {
  spots.map(spot => hue_at(tab, layout.door(hive) + spot - vec2(0, 13)))
}

test "Damson's card and its door show how weak it is, and narrowing it shows at once while paused" {
  set_time_limit(10m)
  tab = open_world()
  tab.click("Look at Damson")
  expect tab.texts(css(".strength dt")) == ["Bees", "Guards", "Open gaps", "In the feeder"]
  expect tab.texts(css(".strength dd")) == ["50", "2", "4", "0 drops"]
  expect gaps_drawn(tab, 3) == [:guarded, :guarded, :unguarded, :unguarded]

  tab.click("3 open gaps")
  expect gaps_drawn(tab, 3) == [:guarded, :guarded, :unguarded, :closed]
  expect tab.texts(css(".strength dd")) == ["50", "2", "3", "0 drops"]
  expect tab.texts(css(".remedies [aria-pressed=true]")) == ["3"]

  tab.click("Look at Cedar")
  expect tab.texts(css(".strength dd")) == ["100", "4", "4", "0 drops"]
}

test "each guard is drawn, at her gap or beside the door if that's closed" {
  set_time_limit(10m)
  tab = open_world()
  tab.click("Look at Cedar")
  tab.click("1 open gap")
  draw(tab)
  at_the_gaps = List.filled_by(4, gap => guard_spot(gap))
  expect guard_hues(tab, 3, at_the_gaps).map(hue => hue == :white) == [true, true, false, false]

  // Cedar's guards first finish with the bees who were in the gaps.
  expect guard_hues(tab, 2, at_the_gaps) == [Hue.blue; 4]

  // Bees take off over the guards who wait, so this finds a moment when none does.
  aside = [vec2(-86, 13), vec2(80, 15), vec2(102, 21)]
  var world = World.under_way()
  keeper.obey(edit world, :set_entrance(2, 1))
  play_until(
    tab,
    edit world,
    now => not aside.any(spot => is_flown_over(now, layout.door(2) + spot - vec2(0, 13))),
    least_seconds: 1,
  )
  draw(tab)
  expect guard_hues(tab, 2, aside) == [Hue.blue; 3]
  expect guard_hues(tab, 2, at_the_gaps).map(hue => hue == :blue) == [true, false, false, false]
}

// Whether there's syrup near the bottom of a hive's feeder, and near its top.
fn syrup_drawn(tab: BrowserTab, hive: Int) -> List<Bool> {
  [F32(22), -22].map(
    y => hue_at(tab, layout.door(hive) + layout.feeder_spot + vec2(2, y)) == :amber
  )
}

test "a feed shows at once, and the page says why a second is refused, to a screen reader too" {
  set_time_limit(10m)
  tab = open_world()
  tab.click("Look at Damson")
  tab.click("Feed")
  draw(tab)
  expect tab.texts(css(".strength dd"))[3] == "500 drops" and notices(tab).is_empty()
  expect syrup_drawn(tab, 3) == [true, true] and syrup_drawn(tab, 2) == [false, false]

  play(tab, 10)
  tab.click("Feed")
  draw(tab)
  expect notices(tab)
    == ["Can't feed: this hive's feeder still has syrup in it. Wait for it to empty."]
  expect tab.texts(css(".strength dd"))[3] == "400 drops"
  expect syrup_drawn(tab, 3) == [true, false]
}
