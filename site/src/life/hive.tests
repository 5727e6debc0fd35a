import ../rules/scent { strangeness }

fn pass(edit hive: Hive, seconds: Int) {
  for _ in 0..seconds { hive.pass_second() }
}

test "at first, a calm hive admits its own smell and no neighbor's" {
  for home in 0..hive_count {
    for visited in 0..hive_count {
      expect Hive(visited).admits(Arrival { scent: Hive(home).smell(), cargo: 0 })
        == (home == visited)
    }
  }
}

test "a strange comb is a quarter of the smell, which the guards learn and the queen undoes" {
  var hive = Hive(0)
  hive.replace_comb(2, Comb { wax: Scent.pure(:lavender), smell: Scent.pure(:lavender) })
  expect hive.smell().share(:lavender) / percent == 31  // A quarter, and 9% of the rest.
  expect hive.family == hive.queen

  pass(edit hive, 20)
  expect hive.family.share(:lavender) > 24 * percent
  pass(edit hive, 3000)
  expect strangeness(hive.family, hive.queen) < percent
}

test "guards calm down after a theft, but no further than the viewer allows" {
  var hive = Hive(0)
  hive.notice_theft()
  pass(edit hive, 1)
  expect hive.alertness == 72

  hive.keep_alert(30)
  pass(edit hive, 60)
  expect hive.alertness == 30
}

test "the slider raises the guards at once, and lowering it lets them calm down by themselves" {
  var hive = Hive(0)
  hive.keep_alert(600)
  expect hive.alertness == 600

  hive.keep_alert(100)
  expect hive.alertness == 600
  pass(edit hive, 10)
  expect hive.alertness == 480
}

test "a dance is forgotten after eight seconds" {
  var hive = Hive(0), dice = Dice(1)
  hive.dance(:hive(3))
  pass(edit hive, 7)
  expect hive.watch_dances(edit dice) == Lead.hive(3)
  pass(edit hive, 1)
  expect hive.watch_dances(edit dice) is none
}
