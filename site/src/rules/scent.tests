const poppy = Scent.pure(:poppy)
const daisy = Scent.pure(:daisy)

test "mixing replaces the given part of a scent" {
  blend = poppy.mix(daisy, 30 * percent).mix(Scent.pure(:honey), 50 * percent)
  expect Note.all.map(note => blend.share(note) / percent) == [35, 0, 0, 15, 0, 50]
}

test "strangeness is the part that two scents don't share" {
  blend = poppy.mix(daisy, 30 * percent)
  expect strangeness(blend, poppy) == 30 * percent
  expect strangeness(daisy, blend) == 70 * percent
  expect strangeness(blend, Scent.pure(:lavender)) == whole
}

test "any blend adds up to the whole" (dabs: List<(Note, Share)>) {
  var blend = poppy
  for (note, amount) in dabs { blend = blend.mix(Scent.pure(note), amount) }
  expect Note.all.sum(note => Int(blend.share(note))) == whole
}

test "neighbors in a row trade 7% of their scents, from the front to the back" {
  rubbed = rub_together([poppy, daisy, daisy])
  expect rubbed.map(worn => Int(worn.share(:poppy))) == [930_000, 65_100, 4900]
  expect rub_together([poppy]) == [poppy] and rub_together([]).is_empty()
}
