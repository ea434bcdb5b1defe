import ./flight

test "a diary replays to the very season that was played" (seed: Int, steps: List<(Move, u8)>) {
  var season = Season(seed), diary = Diary { seed }
  for (move, ticks) in steps {
    diary.entries.push(Entry { at: season.now, move })
    season.play(move)
    for _ in 0..ticks { season.tick() }
  }

  diary.now = season.now
  replayed = json.decode<Diary>(json.encode(diary)).replay()
  expect replayed.now == season.now and replayed.rope == season.rope
  expect replayed.brood == season.brood and replayed.parents == season.parents
  expect replayed.notebook == season.notebook and replayed.clifftop == season.clifftop
}

test "a diary that never leaves the nest stops there" {
  season = Diary { seed: 1, now: 500, entries: [Entry { at: 10, move: :rope_down }] }.replay()
  expect season.now == 16 and season.rope == :at_nest
}

test "any diary can be played to the end, even with its entries out of order" (
  seed: Int,
  entries: List<Entry>,
  lifted: Name?,
) {
  var season = Diary { seed, entries }.replay()
  while not season.is_over() {
    season.play(:leave_nest(lifted))
    season.tick()
  }

  flights = flight.of_season(season) else panic("the season is over")
  expect flights.sum(flown => flown.grubs) == season.grubs_dug
  expect season.notebook.visits.size <= entries.count(entry => entry.move == :rope_down)
}
