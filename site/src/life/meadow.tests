fn new_meadow() -> Meadow {
  var dice = Dice(1)
  Meadow(edit dice)
}

fn pass(edit meadow: Meadow, seconds: Int, lushness: F32) {
  for _ in 0..seconds * 10 { meadow.step(0.1, lushness) }
}

test "a patch gives only the nectar that it has" {
  var meadow = new_meadow()
  expect meadow.sip(0, 4) == 4 and meadow.sip(0, 500) == 86 and meadow.sip(0, 4) == 0
}

test "in a drought, only a planted patch has nectar, until its water runs out" {
  var meadow = new_meadow()
  meadow.plant(vec2(50, 900), :daisy)
  pass(edit meadow, 30, 0)
  expect meadow.patches.filter(patch => patch.nectar > 0).map(patch => patch.at) == [vec2(50, 900)]

  pass(edit meadow, 45, 0)
  expect meadow.patches.all(patch => patch.nectar == 0)
}

test "a mown meadow grows back with two patches of each flower" {
  var meadow = new_meadow(), dice = Dice(2)
  for patch in copy meadow.patches { meadow.mow(patch.at) }
  pass(edit meadow, 1, 1)
  expect meadow.patches.is_empty()

  meadow.reseed(edit dice)
  expect scent.flowers.all(note => meadow.patches.count(patch => patch.note == note) == 2)
}

test "a 23rd patch in a row doesn't kill the first" {
  var meadow = new_meadow()
  for k in 0..22 { meadow.plant(vec2(F32(k), 900), :poppy) }
  expect meadow.plant(vec2(22, 900), :poppy) fails Refusal.no_patch_to_spare
  pass(edit meadow, 1, 1)
  expect meadow.patches.map(patch => patch.at.x) == List.filled_by(22, k => F32(k))
}

test "once their water runs out, planting without end replaces the oldest patches" {
  var meadow = new_meadow()
  for k in 0..40 {
    meadow.plant(vec2(F32(k), 900), :poppy)
    pass(edit meadow, 4, 1)
  }

  expect meadow.patches.size == most_patches and meadow.patches[0].at.x == 18
}

test "every flower is inside its patch" {
  meadow = new_meadow()
  for patch in meadow.patches {
    for k in 0..flowers_per_patch { expect (patch.flower(k) - patch.at).length() < patch_radius }
  }
}

// The places are on a small grid beside a wild patch, so most overlap and some are the same.
test "however patches overlap, a bee finds the one whose flower or middle she's at" (
  places: [(u8, u8); 6],
) {
  var meadow = new_meadow()
  for (x, y) in places {
    meadow.plant(vec2(790 + F32(x % 4) * 40, 660 + F32(y % 3) * 10), :poppy)
  }

  for index, patch in meadow.patches {
    // Of two in the very same place, the newer is drawn over the older, flower for flower.
    if meadow.patches[index + 1..].any(newer => newer.at == patch.at) { continue }

    expect meadow.patch_at(patch.at) == index
    for k in 0..flowers_per_patch { expect meadow.patch_at(patch.flower(k)) == index }
  }
}
