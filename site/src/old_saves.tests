// Saves from before there was a stone, which leave the nest by the move `leave_nest`. The page no
// longer makes that move, but has to go on reading it.
import json
import test_tabs { css }
import ./playing { climb_down, open_game, put_back, saved_diary, weights_tags }
import ./rules/calendar { season_ticks }
import ./rules/clifftop { Patch }
import ./rules/diary { Diary }
import ./rules/flight
import ./rules/names { Name }
import ./rules/placing { Placing }
import ./rules/season { Move, Season, expect_same, true_brood }

test "at any time, the old move does just what today's does with nobody for the stone" (
  seed: Int,
  steps: List<(Move, u8)>,
  front: Name?,
) {
  var season = Season(seed)
  for (move, ticks) in steps + [(Move.rope_down, u8(20))] {
    season.play(move)
    for _ in 0..ticks { season.tick() }

    var by_old_move = copy season, by_new_move = copy season
    by_old_move.play(:leave_nest(front))
    by_new_move.play(:put_back(Placing { front }))
    expect_same(by_old_move, by_new_move)
  }
}

// A whole season's save in the words that the page used before there was a stone. It visits at all
// hours, and puts each chick in front, or none.
fn save_without_stone(seed: Int) -> Text {
  fronts = ["null", `"morwen"`, `"jago"`, `"tegen"`, `"pip"`]
  var entries = List<Text>()
  for visit in 0..16 {
    at = visit * (61 + seed)
    patch = Patch.all[(visit + seed) % 5]
    entries.push("\{\"at\":{at},\"move\":\{\"toggle\":\"{patch.name}\"}}")
    entries.push("\{\"at\":{at},\"move\":\"rope_down\"}")
    entries.push("\{\"at\":{at + 6},\"move\":\{\"leave_nest\":{fronts[visit * seed % 5]}}}")
  }

  "\{\"seed\":{seed},\"now\":{season_ticks},\"entries\":[{entries.join(",")}]}"
}

test "forty seasons that never use the stone end just as they did before there was one" {
  seasons = List.filled_by(40, seed => json.decode<Diary>(save_without_stone(seed)).replay())
  expect seasons.all(season => season.is_over() and season.notebook.visits.size == 16)

  // These totals were taken from the program as it was then. The weights are in milligrams.
  expect Name.all.map(name => seasons.sum(season => true_brood(season).chick(name).grubs))
    == [4260, 3638, 3834, 3191]
  expect Name.all.map(name => seasons.sum(season => true_brood(season).chick(name).true_weight()))
    == [10_194_756, 9_690_516, 9_733_987, 8_902_511]
}

test "a save from before there was a stone ends the same, and says who was put in front"
    with test_tabs {
  tab = open_game()
  moves = `[{"at":640,"move":"rope_down"},{"at":646,"move":{"leave_nest":"tegen"}}]`
  tab.store(
    :local,
    "season",
    `{"seed":2,"now":` + "{season_ticks}" + `,"entries":` + moves + `,"suspect":"jago","flown":4}`,
  )
  expect tab.texts(css(".truth")).map(truth => Text(truth.cut('.').0))
    == ["Ate 104 grubs", "Ate 167 grubs", "Ate 41 grubs", "Ate 33 grubs"]
  expect not tab.has_text(css(".cards"), "stone")
  tab.click("Weights")
  expect weights_tags(tab) == ["", "", "Tegen in front", ""]
}

test "an old save can be played on with the stone" with test_tabs {
  tab = open_game()
  tab.store(
    :local,
    "season",
    `{"seed":2,"now":704,"entries":[{"at":640,"move":"rope_down"},{"at":646,"move":{"leave_nest":"tegen"}}]}`,
  )
  expect tab.is_visible("Day 12 of 28") and tab.is_visible("05:00")
  climb_down(tab)
  expect tab.texts(css(".grams")) == ["229 g", "245 g", "172 g", "159 g"]

  put_back(tab, ["Pip in front", "Jago behind the stone"])
  tab.reload()
  tab.click("Weights")
  expect tab.texts(css(".records td:first-child")) == ["12", "11"]
  expect tab.texts(css(".records mark"))
    == ["Jago behind the stone", "Pip in front", "Tegen in front"]

  flights = flight.of_season(Diary { ..saved_diary(tab), now: season_ticks }.replay())
    else panic("the season is over")
  expect flights.map(flight => flight.grubs) == [98, 133, 39, 71]
  expect flights.sum(flight => flight.meters) == 1008
}
