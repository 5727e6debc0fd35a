import ../life/dice { Dice }

// No time need pass between the steps, since none does while the world is paused.
test "however a patch dies, it has no flowers from that moment, and a grown one has them all" (
  steps: [(u8, u8); 40],
) {
  var dice = Dice(1), meadow = Meadow(edit dice)
  for count, (kind, choice) in steps {
    match kind % 8 {
      0 => if meadow.patches.get(choice % 10) is some(patch) { meadow.mow(copy patch.at) }
      1 => meadow.reseed(edit dice)
      2 => meadow.step(F32(choice % 4) * 0.2, 1)
      else => meadow.plant(vec2(50 + F32(count) * 40, 930), :poppy) catch _ { continue }
    }

    drawn = flowers_in(meadow).map(flower => flower.at)
    for patch in meadow.patches {
      standing = List.filled_by(flowers_per_patch, k => patch.flower(k)).count(at => drawn.has(at))
      if patch.is_dying {
        expect standing == 0
      } else if patch.growth == 1 {
        expect standing == flowers_per_patch
      }
    }
  }
}
