import test_tabs { becomes_true, css, wait }
import ../playing { climb_down, open_game, open_saved, put_back, routine, weights_tags }
import ../rules/calendar { day_at }
import ../rules/diary { Diary }

with test_tabs

test "both choices are listed on leaving the nest, and a visit that's escaped adds none" {
  tab = open_saved(Diary { seed: 2, now: day_at(11, "05:00") })
  tab.click("Weights")
  climb_down(tab)
  put_back(tab, ["Tegen in front", "Jago behind the stone"])
  expect tab.texts(css(".records td:first-child")) == ["11"]
  expect weights_tags(tab) == ["", "Jago behind the stone", "Tegen in front", ""]

  wait(2s)
  climb_down(tab)
  tab.click("Pip behind the stone")
  tab.press("escape")
  tab.reload()
  tab.click("Weights")
  expect tab.texts(css(".records td:first-child")) == ["11", "11"]
  expect weights_tags(tab) == ["", "Jago behind the stone", "Tegen in front", ""]
  expect tab.texts(css(".records td:nth-child(3)"))[1]
    == "237 g 103% noise 54 Jago behind the stone"
}

test "the table lists the latest visit first" {
  tab = open_game()
  tab.click("Weights")
  expect tab.is_visible("No weights until you rope down.")
  for _ in 0..2 {
    climb_down(tab)
    tab.press("escape")
    expect becomes_true(3s, () => not tab.is_disabled("Rope down and weigh"))
  }

  // With no feeding between the visits, Morwen has gone on losing about a gram an hour.
  expect tab.texts(css(".records td:nth-child(2)")) == ["108 g 93% noise 38", "111 g 97% noise 38"]
  expect not tab.overflows_horizontally(css(".records"))
}

test "an old visit's noise and condition can be read with only the keyboard" {
  tab = open_game()
  climb_down(tab)
  tab.press("escape")
  tab.press_in("Charts", "right")
  expect tab.texts(css(".records td:nth-child(2)")) == ["111 g 97% noise 38"]
}

fn figures_in(text: Str) -> List<Int> {
  text.replace(":", "").replace("%", "").split(' ').list().filter_map(word => word.to_int())
}

test "the table has every figure that pointing at a dot gives" {
  // There have been three visits by day 10.
  tab = open_saved(routine(until: day_at(10, "05:00")))
  chart = each("growth", "honesty")
  var tips = List<List<Int>>()
  for name in Name.all {
    for visit in reverse 1..=3 {
      dot = css(".{chart} .{name.name} circle:nth-of-type({visit})")
      tips.push(figures_in(tab.attribute(dot, "data-tip") else panic("it has no tip")))
    }
  }

  tab.press_in("Charts", "right")
  days = tab.texts(css(".records td:first-child"))
  var cells = List<List<Int>>()
  for column in 2..=5 {
    for row, cell in tab.texts(css(".records td:nth-child({column})")) {
      cells.push(figures_in("{days[row]} {cell}"))
    }
  }

  expect cells == tips
}
