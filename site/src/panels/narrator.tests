import test_tabs
import ../playing { narration, open_saved, routine }
import ../rules/calendar { day_at }

with test_tabs

test "a player who never ropes down is reminded to" {
  tab = open_saved(routine(until: day_at(4, "10:00"), has_visits: false))
  expect narration(tab)
    == "Nobody has been weighed for 3 days, and feathers hide a lot. Is it time to rope down?"
}

test "a player who keeps up is told of a change in the weather" {
  (day, opening) = each<(Int, Text)>(
    (2, "It turns hot tomorrow."),
    (4, "It turns mild tomorrow,"),
    (8, "Rain is coming tomorrow."),
  )

  expect narration(open_saved(routine(until: day_at(day, "10:00")))).starts_with(opening)
}

test "the last day's advice is about the flights" {
  expect narration(open_saved(routine(until: day_at(28, "10:00"))))
    == "The youngsters are eyeing the ledge. They fly tomorrow."
}
