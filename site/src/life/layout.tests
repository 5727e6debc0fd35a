test "a hive is found by its roof, its combs or its board, and not by the gap beside it" {
  places = [vec2(0, -240), vec2(-90, -120), vec2(90, 90), vec2(160, -120), vec2(0, 130)]
  expect places.map(offset => hive_at(door(3) + offset)) == [some(3), some(3), some(3), none, none]
}

test "each comb is the nearest to its own center" {
  for comb in 0..combs_per_hive { expect nearest_comb(1, comb_center(1, comb)) == comb }
}
