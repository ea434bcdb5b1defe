import ./calendar { day_at }
import ./diary { Diary, Entry, visit_at }
import ./placing { Placing }
import ./season { Move, expect_same }

test "a press goes back four hours, or to the start, and not from the start or the last morning" {
  (now, expected) = each<(Int, Tick?)>(
    (0, none),
    (day_at(1, "05:15"), 0),
    (day_at(1, "09:00"), 0),
    (day_at(1, "09:15"), day_at(1, "05:15")),
    (day_at(3, "06:00"), day_at(2, "18:00")),
    (day_at(28, "20:45"), day_at(28, "16:45")),
    (season_ticks, none),
  )

  expect target(Diary { seed: 2, now }.replay()) == expected
}

test "a press goes back past a descent, but stops at a weighing" {
  // The rope goes out at 14:00, reaches the nest at 15:30, and is in again at 17:00.
  (now, expected) = each<(Int, Tick?)>(
    (day_at(2, "14:00"), day_at(2, "10:00")),
    (day_at(2, "15:15"), day_at(2, "11:15")),
    (day_at(2, "15:30"), none),
    (day_at(2, "15:45"), day_at(2, "15:30")),
    (day_at(2, "17:00"), day_at(2, "15:30")),
    (day_at(2, "19:30"), day_at(2, "15:30")),
    (day_at(2, "19:45"), day_at(2, "15:45")),
  )

  entries = visit_at(day_at(2, "14:00"), Placing {}).filter(entry => entry.at <= now)
  expect target(Diary { seed: 2, now, entries }.replay()) == expected
}

type Wait = Int where 1 <= it <= 40
type Step = play(Move) | wait(Wait) | wind_back

// The model keeps a copy of the season for each tick, and goes back through them one at a time.
fn wind_back_slowly(edit moments: List<Season>) {
  if moments[moments.size - 1].is_over() { return }
  dots = moments[moments.size - 1].notebook.visits.size
  for _ in 0..16 {
    if moments.size == 1 or moments[moments.size - 2].notebook.visits.size < dots { return }
    _ = moments.pop()
  }
}

test "however play and winding back are mixed, the season is just as it was then" (
  seed: Int,
  steps: List<Step>,
) {
  var season = Season(seed), diary = Diary { seed }
  var moments: List<Season> = [Season(seed)]
  for step in steps + [Step.wind_back, Step.wind_back] {
    match step {
      :play(move) => {
        diary.entries.push(Entry { at: season.now, move })
        season.play(move)
        moments[season.now] = season
      }
      :wait(ticks) => for _ in 0..ticks {
        season.tick()
        if season.now == moments.size { moments.push(season) }
      }
      :wind_back => {
        visits = season.notebook.visits
        wind_back_slowly(edit moments)
        if target(season) is some(earlier) {
          diary = diary.wound_back(earlier)
          season = diary.replay()
        }

        expect_same(season, moments[moments.size - 1])
        expect season.notebook.visits == visits
      }
    }
  }

  // The luck that's still to come is the same too.
  var original = moments.pop() else panic("the first moment is always kept")
  for _ in 0..200 {
    season.tick()
    original.tick()
  }

  expect_same(season, original)
}
