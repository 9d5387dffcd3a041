// Temperatures as people and the thermostat read them. The screen shows the same readings, so a
// room that says 18.0° is never counted as colder than that.

// Tenths of a degree Celsius.
pub type Reading = Int

pub fn reading(celsius: F64) -> Reading {
  (celsius * 10.0).round().to_int() else panic("a temperature is a finite number")
}

pub fn number_text(reading: Reading) -> Text { (F64(reading) / 10.0).to_fixed(1) }

pub fn degrees_text(reading: Reading) -> Text { "{number_text(reading)}°" }

expect reading(17.96) == 180 and reading(-0.26) == -3
expect reading(17.949) == 179 and reading(24.049) == 240 and reading(24.051) == 241
expect degrees_text(180) == "18.0°" and degrees_text(-3) == "-0.3°"
