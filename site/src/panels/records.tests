import test_tabs { BrowserTab, css, wait }
import ../playing { climb_down, open_saved, put_back, weights_tags }
import ../rules/calendar { day_at }
import ../rules/diary { Diary }

with test_tabs

test "both choices are listed on leaving the nest, and a visit that's escaped adds none" {
  tab = open_saved(Diary { seed: 2, now: day_at(11, "05:00") })
  tab.click("Weights")
  climb_down(tab)
  put_back(tab, ["Tegen in front", "Jago behind the stone"])
  expect tab.texts(css(".records td:first-child")) == ["11"]
  expect weights_tags(tab) == ["", "Jago behind the stone", "Tegen in front", ""]

  wait(2s)
  climb_down(tab)
  tab.click("Pip behind the stone")
  tab.press("escape")
  tab.reload()
  tab.click("Weights")
  expect tab.texts(css(".records td:first-child")) == ["11", "11"]
  expect weights_tags(tab) == ["", "Jago behind the stone", "Tegen in front", ""]
  expect tab.texts(css(".records td:nth-child(3)"))[1]
    == "237 g 103% noise 54 Jago behind the stone"
}
