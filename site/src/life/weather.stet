// The year, which turns from bloom to drought to rain in about three minutes.
import shading { saturate }

pub table Season | label: Str | seconds: F32 {
  bloom          | "In bloom" | 80
  drought        | "Drought"  | 75
  rain           | "Rain"     | 16
}

table Season.next(self) -> Season {
  :bloom   => :drought
  :drought => :rain
  :rain    => :bloom
}

// `lushness` and `rainfall` run from 0 to 1, and follow the season gradually.
pub type Weather {
  pub readonly season: Season = :bloom,
  pub readonly elapsed: F32 = 0,
  pub readonly lushness: F32 = 1,
  pub readonly rainfall: F32 = 0,
}

pub fn Weather.new() -> Weather { Weather {} }

pub fn Weather.begin(edit self, season: Season) { (@season, @elapsed) = (season, 0) }

// Returns the next season, if this one has run its course.
pub fn Weather.step(edit self, seconds: F32) -> Season? {
  @lushness = saturate(@lushness + (if @season == :drought { -seconds } else { seconds }) / 14)
  @rainfall = saturate(@rainfall + (if @season == :rain { seconds } else { -seconds }) / 3)
  @elapsed += seconds
  if @elapsed < @season.seconds { none } else { @season.next() }
}
