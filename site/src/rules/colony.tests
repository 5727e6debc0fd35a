test "with 750 drops in store, Damson's meal is 9 drops and any other hive's is 13" {
  expect List.filled_by(hive_count, hive => appetite(hive, 750)) == [13, 13, 13, 9, 13]
}
