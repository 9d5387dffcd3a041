// The game's time. It passes in ticks of a tenth of an hour, so hours add up with no rounding.

pub const ticks_per_hour = 10
pub const ticks_per_day = 24 * ticks_per_hour
pub const seconds_per_tick = 3600 / ticks_per_hour

pub const storm_days = 5
pub const storm_ticks = storm_days * ticks_per_day

// How many ticks have passed since the storm began, on Monday morning.
pub type Tick = Int where 0 <= it <= storm_ticks

// A day runs from one morning's report to the next.
const morning_hour = 7

const weekdays = ["Monday", "Tuesday", "Wednesday", "Thursday", "Friday", "Saturday"]

fn since_first_midnight(now: Tick) -> Int { now + morning_hour * ticks_per_hour }

pub fn weekday(now: Tick) -> Str { weekdays[since_first_midnight(now) / ticks_per_day] }

pub fn time_of_day(now: Tick) -> Text {
  minutes = since_first_midnight(now) % ticks_per_day * 60 / ticks_per_hour
  "{(minutes / 60).zero_pad(2)}:{(minutes % 60).zero_pad(2)}"
}

pub fn day_and_time(now: Tick) -> Text { "{weekday(now)} {time_of_day(now)}" }

pub fn hours_text(ticks: Int) -> Text { "{ticks / ticks_per_hour}.{ticks % ticks_per_hour}" }

expect weekday(0) == "Monday" and time_of_day(0) == "07:00"
expect weekday(169) == "Monday" and time_of_day(169) == "23:54"
expect weekday(170) == "Tuesday" and time_of_day(170) == "00:00"
expect weekday(storm_ticks) == "Saturday" and time_of_day(storm_ticks) == "07:00"
expect hours_text(0) == "0.0" and hours_text(125) == "12.5"
