import ./calendar { day_at, season_ticks }
import ./flight
import ./placing { Placing }
import ./rope { climb_ticks }
import ./season { expect_same }

// The two moves of a visit, for which the player ropes down at this time.
pub fn visit_at(at: Tick, placing: Placing) -> List<Entry> {
  [Entry { at, move: :rope_down }, Entry { at: at + climb_ticks, move: :put_back(placing) }]
}

test "a diary replays to the very season that was played" (seed: Int, steps: List<(Move, u8)>) {
  var season = Season(seed), diary = Diary { seed }
  for (move, ticks) in steps {
    diary.entries.push(Entry { at: season.now, move })
    season.play(move)
    for _ in 0..ticks { season.tick() }
  }

  diary.now = season.now
  expect_same(json.decode<Diary>(json.encode(diary)).replay(), season)
}

test "a diary that never leaves the nest stops there" {
  season = Diary {
    seed: 1,
    now: day_at(8, "18:00"),
    entries: [Entry { at: day_at(1, "07:30"), move: :rope_down }],
  }.replay()

  expect season.now == day_at(1, "09:00") and season.rope == :at_nest
}

test "any diary can be played to the end, even with its entries out of order" (
  seed: Int,
  entries: List<Entry>,
  placing: Placing,
) {
  var season = Diary { seed, entries }.replay()
  while not season.is_over() {
    season.play(:put_back(placing))
    season.tick()
  }

  flights = flight.of_season(season) else panic("the season is over")
  expect flights.sum(flight => flight.grubs) == season.grubs_dug
  expect season.notebook.visits.size <= entries.count(entry => entry.move == :rope_down)
}

test "a save that gives one chick both places can't be read" {
  saved = `{"seed":2,"entries":[{"at":6,"move":{"put_back":{"front":"pip","stone":"jago"}}}]}`
  expect json.try_decode<Diary>(saved) is not none
  expect json.try_decode<Diary>(saved.replace("jago", "pip")) is none
}

test "a reload at any time after using the stone changes nothing" {
  var diary = Diary {
    seed: 2,
    now: day_at(11, "06:30"),
    entries: [Entry { at: day_at(11, "05:00"), move: :rope_down }],
  }

  var season = diary.replay()
  move = Move.put_back(Placing { front: :tegen, stone: :jago })
  season.play(move)
  diary.entries.push(Entry { at: day_at(11, "06:30"), move })

  // Jago comes out at 11:30 on day 12. After that, a reload is tried every ten hours.
  while not season.is_over() {
    for _ in 0..if season.now < day_at(12, "14:00") { 1 } else { 40 } { season.tick() }
    diary.now = season.now
    var reloaded = json.decode<Diary>(json.encode(diary)).replay()
    expect_same(reloaded, season)
    run_until(edit reloaded, season_ticks)
    expect Name.all.map(name => reloaded.brood.chick(name).grubs) == [76, 144, 78, 47]
  }
}
