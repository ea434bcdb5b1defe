import json
import test_tabs { becomes_true, css, wait }
import ./playing { climb_down, open_game, open_saved, routine }

with test_tabs

test "a reload brings back the same season, paused" {
  tab = open_game()
  tab.click("Old wall")
  climb_down(tab)
  tab.click("Pip in front")
  wait(7s)
  tab.click("Pause")
  before = tab.screen()
  tab.reload()
  wait(2s)
  expect tab.screen() == before
}

test "a reload at the nest neither escapes the visit nor weighs again" {
  tab = open_game()
  climb_down(tab)
  tab.reload()
  tab.click("Jago in front")
  expect tab.count(css(".growth circle")) == 4
  expect tab.is_disabled("Rope down and weigh") and tab.is_visible("06:30")
}

test "two tabs share one season, and only the last to be used runs its clock" {
  first = open_game()
  second = open_game()
  first.click("Begin")
  wait(3.3s)
  second.click("Dunes")
  wait(2s)
  expect first.is_visible("08:00") and second.is_visible("08:00")

  second.click("Resume")
  expect becomes_true(2.3s, () => second.is_visible("10:00"))
  second.click("Pause")
  wait(1s)
  expect first.is_visible("10:00") and first.attribute("Dunes", "aria-pressed") == "true"
  expect first.screen() == second.screen()
}

test "a tab that slept while another played on doesn't put the season back" {
  tab = open_saved(routine(until: 64))
  tab.store(:local, "season", json.encode(routine(until: 20 * 64)), is_heard: false)
  tab.click("Resume")
  tab.reload()
  expect tab.texts(css(".date strong")) == ["Day 21 of 28"]
}

test "a damaged save gives a new season" {
  tab = open_game()
  tab.store(:local, "season", `{"seed":1,"now":99999}`)
  tab.reload()
  expect tab.is_visible("Day 1 of 28") and tab.is_visible("Begin")
}

test "the season doesn't run on while its tab is hidden" {
  tab = open_game()
  tab.click("Begin")
  wait(1s)
  tab.hide()
  wait(10m)
  tab.show()
  wait(1s)
  expect tab.is_visible("Day 1 of 28")
}
