import ./calendar { day_at, season_ticks }
import ./clifftop { Patch }
import ./flight
import ./placing { Placing }
import ./season { expect_same }

test "a diary replays to the very season that was played" (seed: Int, steps: List<(Move, u8)>) {
  var season = Season(seed), diary = Diary { seed }
  for (move, ticks) in steps {
    diary.entries.push(Entry { at: season.now, move })
    season.play(move)
    for _ in 0..ticks { season.tick() }
  }

  diary.now = season.now
  expect_same(json.decode<Diary>(json.encode(diary)).replay(), season)
}

test "a diary that never leaves the nest stops there" {
  season = Diary {
    seed: 1,
    now: day_at(8, "18:00"),
    entries: [Entry { at: day_at(1, "07:30"), move: :rope_down }],
  }.replay()

  expect season.now == day_at(1, "09:00") and season.rope == :at_nest
}

test "any diary can be played to the end, even with its entries out of order" (
  seed: Int,
  entries: List<Entry>,
  placing: Placing,
) {
  var season = Diary { seed, entries }.replay()
  while not season.is_over() {
    season.play(:put_back(placing))
    season.tick()
  }

  flights = flight.of_season(season) else panic("the season is over")
  expect flights.sum(flown => flown.grubs) == season.grubs_dug
  expect season.notebook.visits.size <= entries.count(entry => entry.move == :rope_down)
}

// A whole season's save in the words that the page used before there was a stone. It visits at all
// hours, and lifts each chick or none.
fn save_without_stone(seed: Int) -> Text {
  lifts = ["null", `"morwen"`, `"jago"`, `"tegen"`, `"pip"`]
  var entries = List<Text>()
  for visit in 0..16 {
    at = visit * (61 + seed)
    patch = Patch.all[(visit + seed) % 5]
    entries.push("\{\"at\":{at},\"move\":\{\"toggle\":\"{patch.name}\"}}")
    entries.push("\{\"at\":{at},\"move\":\"rope_down\"}")
    entries.push("\{\"at\":{at + 6},\"move\":\{\"leave_nest\":{lifts[visit * seed % 5]}}}")
  }

  "\{\"seed\":{seed},\"now\":{season_ticks},\"entries\":[{entries.join(",")}]}"
}

test "forty seasons that never use the stone end just as they did before there was one" {
  seasons = List.filled_by(40, seed => json.decode<Diary>(save_without_stone(seed)).replay())
  expect seasons.all(season => season.is_over() and season.notebook.visits.size == 16)

  // These totals were taken from the program as it was then. The weights are in milligrams.
  expect Name.all.map(name => seasons.sum(season => season.brood.chick(name).grubs))
    == [4260, 3638, 3834, 3191]
  expect Name.all.map(name => seasons.sum(season => season.brood.chick(name).true_weight()))
    == [10_194_756, 9_690_516, 9_733_987, 8_902_511]
}

test "a save that gives one chick both places can't be read" {
  saved = `{"seed":2,"entries":[{"at":6,"move":{"put_back":{"front":"pip","stone":"jago"}}}]}`
  expect json.try_decode<Diary>(saved) is not none
  expect json.try_decode<Diary>(saved.replace("jago", "pip")) is none
}

test "a reload at any time after using the stone changes nothing" {
  var diary = Diary {
    seed: 2,
    now: day_at(11, "06:30"),
    entries: [Entry { at: day_at(11, "05:00"), move: :rope_down }],
  }

  var season = diary.replay()
  move = Move.put_back(Placing { front: :tegen, stone: :jago })
  season.play(move)
  diary.entries.push(Entry { at: day_at(11, "06:30"), move })

  // Jago comes out at 11:30 on day 12. After that, a reload is tried every ten hours.
  while not season.is_over() {
    for _ in 0..if season.now < day_at(12, "14:00") { 1 } else { 40 } { season.tick() }
    diary.now = season.now
    var reloaded = json.decode<Diary>(json.encode(diary)).replay()
    expect_same(reloaded, season)
    run_until(edit reloaded, season_ticks)
    expect Name.all.map(name => reloaded.brood.chick(name).grubs) == [76, 144, 78, 47]
  }
}
