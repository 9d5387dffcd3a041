// The oil burner, and the fuel that the boiler room uses.
import ./clock { seconds_per_tick }
import ./degrees { Reading }
import ./pipes { PumpSpeed }

// How hard the burner is firing, in percent.
pub type Fire = Int where 0 <= it <= 100

// The thermostat asks for 21°. The burner is flat out a degree below that, and off a degree above.
const off_from = 220
const fire_per_tenth = 5

pub fn fire_for(thermostat: Reading) -> Fire {
  claim if thermostat <= 200 { result == 100 }
  claim if thermostat >= 220 { result == 0 }
  claim if 200 <= thermostat <= 220 { result == 100 - 5 * (thermostat - 200) }

  ((off_from - thermostat) * fire_per_tenth).clamp(0, 100)
}

// Milliliters of oil in one tick.
const oil_at_full_fire = 260

pub fn burner_oil(fire: Fire) -> Int {
  // A fire is never free, and an unlit burner costs nothing.
  claim if fire == 0 { result == 0 } else { result > 0 }

  oil_at_full_fire * fire / 100
}

// The power is out, so the pump runs from a generator on the same tank. Its thirst grows as the
// cube of its speed.
pub table pump_oil(speed: PumpSpeed) -> Int {
  1 => 1
  2 => 4
  3 => 13
  4 => 32
  5 => 62
}

pub proof fn a_faster_pump_burns_more(slow: PumpSpeed, fast: PumpSpeed) {
  require slow < fast

  claim 0 < pump_oil(slow) < pump_oil(fast)
}

// That's 10 kWh to the liter.
const joules_per_milliliter = 36_000.0

// The oil that holds this much heat, to the nearest milliliter.
pub fn oil_holding(joules: F64) -> Int {
  (joules / joules_per_milliliter).round().to_int() else panic("heat is a finite number")
}

// The heat that reaches the water. The hotter that is, the more goes up the chimney.
pub fn watts_into_water(fire: Fire, water_celsius: F64) -> F64 {
  // A milliliter of oil a tick is 100 watts. The water gets most of that, and never more.
  spec oil_watts = 100.0 * F64(burner_oil(fire))
  claim if 0.0 <= water_celsius <= 100.0 { 0.75 * oil_watts <= result <= oil_watts }

  efficiency = 0.98 - 0.002 * water_celsius
  F64(burner_oil(fire)) * joules_per_milliliter / F64(seconds_per_tick) * efficiency
}

expect fire_for(-50) == 100 and fire_for(200) == 100 and fire_for(210) == 50
expect fire_for(219) == 5 and fire_for(220) == 0 and fire_for(300) == 0
expect watts_into_water(0, 60.0) == 0.0 and watts_into_water(100, 90.0).round() == 20_800.0
expect burner_oil(5) == 13 and burner_oil(50) == 130 and burner_oil(100) == 260
expect watts_into_water(50, 40.0) > watts_into_water(50, 41.0)
expect oil_holding(0.0) == 0 and oil_holding(10.0 * 3_600_000.0) == 1000
expect oil_holding(17_999.0) == 0 and oil_holding(18_000.0) == 1 and oil_holding(53_999.0) == 1
