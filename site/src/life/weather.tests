test "the meadow dries out in the drought, and the rain brings it back" {
  var weather = Weather(), begun = List<(Int, Season, F32)>()
  for second in 1..=171 {
    if weather.step(1) is some(season) {
      weather.begin(season)
      begun.push((second, season, weather.lushness))
    }
  }

  expect begun == [(80, :drought, 1), (155, :rain, 0), (171, :bloom, 1)]
}
