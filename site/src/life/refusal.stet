// Why the world may refuse one of the viewer's orders, in the words that the page shows.

pub table Refusal    | reason: Str {
  no_puddle_to_spare | "Can't spill there: six puddles are still wet. Add to one, or wait for one to dry."
  no_patch_to_spare  | "Can't plant: all 22 patches are still watered. Mow one, or wait for one to dry."
  feeder_in_use      | "Can't feed: this hive's feeder still has syrup in it. Wait for it to empty."
}
