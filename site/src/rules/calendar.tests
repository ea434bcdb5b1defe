// The tick at which the page shows this day and time. It spells out the calendar's numbers, so that
// the tests that use it check them.
pub fn day_at(day: Int, time: Str) -> Tick {
  [hour, minute] = time.split(':').list().filter_map(part => part.to_int())
    else panic("a time is written as 06:30")
  (day - 1) * 64 + (hour - 5) * 4 + minute / 15
}

test "each tick of the season has its own day and time" {
  for tick in 0..=season_ticks { expect day_at(day_of(tick), time_of(tick)) == tick }
}

test "the season runs from dawn on day 1 to dawn on day 29" {
  expect day_at(1, "05:00") == 0 and day_at(29, "05:00") == season_ticks
}
