// The game's time. A tick is a quarter of an hour of daylight, and the nights are skipped.

pub const ticks_per_hour = 4
pub const ticks_per_day = 64
pub const season_days = 28
pub const season_ticks = season_days * ticks_per_day

const dawn_hour = 5

pub type Tick = Int where 0 <= it <= season_ticks

// The first day is day 1. The last tick is the dawn after the season, when the young fly.
pub fn day_of(tick: Tick) -> Int { tick / ticks_per_day + 1 }

pub fn time_of(tick: Tick) -> Text {
  since_dawn = tick % ticks_per_day
  hour = dawn_hour + since_dawn / ticks_per_hour
  minute = since_dawn % ticks_per_hour * 60 / ticks_per_hour
  "{hour.zero_pad(2)}:{minute.zero_pad(2)}"
}

expect day_of(0) == 1 and time_of(0) == "05:00"
expect day_of(63) == 1 and time_of(63) == "20:45"
expect day_of(64) == 2 and time_of(64) == "05:00"
