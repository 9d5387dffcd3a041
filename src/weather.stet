// The storm. It's the same each time, so that one attempt can be compared with another.
import ./clock { Tick, storm_days, ticks_per_day }

// The wind is in meters a second. It has two parts, and a negative `from_north` blows from the
// south.
pub data Weather { celsius: F64, from_north: F64, from_east: F64 }

const ticks_per_half_day = ticks_per_day / 2

// The weather at seven each morning and evening. It changes steadily in between.
const course = [
  Weather { celsius: -7.0, from_north: 2.0, from_east: 0.0 },  // Monday
  Weather { celsius: -8.0, from_north: 5.0, from_east: 0.0 },
  Weather { celsius: -14.0, from_north: 11.0, from_east: 0.0 },  // Tuesday
  Weather { celsius: -14.0, from_north: 18.0, from_east: 2.0 },
  Weather { celsius: -21.0, from_north: 22.0, from_east: 5.0 },  // Wednesday
  Weather { celsius: -20.0, from_north: 12.0, from_east: 18.0 },
  Weather { celsius: -23.0, from_north: 0.0, from_east: 23.0 },  // Thursday
  Weather { celsius: -18.0, from_north: -16.0, from_east: 10.0 },
  Weather { celsius: -17.0, from_north: -19.0, from_east: 2.0 },  // Friday
  Weather { celsius: -9.0, from_north: -8.0, from_east: 0.0 },
  Weather { celsius: -6.0, from_north: -2.0, from_east: 0.0 },  // Saturday
]

const forecasts = [
  "Light snow, and a north wind that rises overnight.",
  "A blizzard from the north, and -21° by morning.",
  "The worst of it. The gale swings east, onto the end rooms.",
  "Still bitter, as the gale goes round to the south.",
  "The wind drops and the cold eases.",
]

pub fn at(now: Tick) -> Weather {
  before = course[now / ticks_per_half_day]
  after = course[now.ceil_div(ticks_per_half_day)]
  part = F64(now % ticks_per_half_day) / F64(ticks_per_half_day)
  Weather {
    celsius: blend(before.celsius, after.celsius, part),
    from_north: blend(before.from_north, after.from_north, part),
    from_east: blend(before.from_east, after.from_east, part),
  }
}

fn blend(from: F64, to: F64, part: F64) -> F64 { from + (to - from) * part }

// The forecast for the day that's under way, or none once the storm is over.
pub fn forecast(now: Tick) -> Str? { forecasts.get(now / ticks_per_day) }

pub fn Weather.wind_speed(self) -> F64 { @from_north.hypot(@from_east) }

// The nearest compass point to where the wind comes from.
pub fn Weather.wind_direction(self) -> Str {
  if @from_east > 2.4 * @from_north.abs() { return "east" }
  is_slanted = 2.4 * @from_east > @from_north.abs()
  if @from_north > 0.0 {
    if is_slanted { "northeast" } else { "north" }
  } else {
    if is_slanted { "southeast" } else { "south" }
  }
}

expect at(0).celsius == -7.0 and at(60).celsius == -7.5 and at(1200).celsius == -6.0
expect forecasts.size == storm_days and forecast(1200) is none

test "the wind goes round from the north to the south, by the east" {
  var directions = List.filled_by(1201, now => at(now).wind_direction())
  directions.dedup()
  expect directions == ["north", "northeast", "east", "southeast", "south"]
}
