import test_tabs { BrowserTab, css, wait }
import ../playing { climb_down, open_game, open_saved, put_back }
import ../rules/calendar { day_at, season_ticks }
import ../rules/diary { Diary }

with test_tabs

// Each chick's tags, in the order of the columns.
fn tags(tab: BrowserTab) -> List<Text> {
  Name.all.map(name => tab.texts(css(".records td:nth-child({Int(name) + 2}) mark")).join(", "))
}

test "both choices are listed on leaving the nest, and a visit that's escaped adds none" {
  tab = open_saved(Diary { seed: 2, now: day_at(11, "05:00") })
  tab.click("Weights")
  climb_down(tab)
  put_back(tab, ["Tegen in front", "Jago behind the stone"])
  expect tab.texts(css(".records td:first-child")) == ["11"]
  expect tags(tab) == ["", "Jago behind the stone", "Tegen in front", ""]

  wait(2s)
  climb_down(tab)
  tab.click("Pip behind the stone")
  tab.press("escape")
  tab.reload()
  tab.click("Weights")
  expect tab.texts(css(".records td:first-child")) == ["11", "11"]
  expect tags(tab) == ["", "Jago behind the stone", "Tegen in front", ""]
  expect tab.texts(css(".records td:nth-child(3)"))[1]
    == "237 g 103% noise 54 Jago behind the stone"
}

test "a save from before there was a stone ends the same, and says who was put in front" {
  tab = open_game()
  moves = `[{"at":640,"move":"rope_down"},{"at":646,"move":{"leave_nest":"tegen"}}]`
  tab.store(
    :local,
    "season",
    `{"seed":2,"now":` + "{season_ticks}" + `,"entries":` + moves + `,"suspect":"jago","flown":4}`,
  )
  expect tab.texts(css(".truth")).map(truth => Text(truth.cut('.').0))
    == ["Ate 104 grubs", "Ate 167 grubs", "Ate 41 grubs", "Ate 33 grubs"]
  expect not tab.has_text(css(".cards"), "stone")
  tab.click("Weights")
  expect tags(tab) == ["", "", "Tegen in front", ""]
}
