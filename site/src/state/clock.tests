import test_tabs { css, open_tab, wait }
import ../playing { open_game }

with test_tabs

test "an hour passes in a second, or faster, and not at all in a pause" {
  tab = open_tab("/")
  tab.click("Begin")
  wait(2.1s)
  expect tab.is_visible("07:00") and tab.is_visible("The chicks are waiting.")
  expect tab.count(css(".nestling.begging")) == 0

  tab.click("4×")
  wait(1s)
  tab.click("Pause")
  wait(5s)
  expect tab.is_visible("11:00") and tab.is_visible("Resume")
}

test "the season doesn't run on while its tab is hidden" {
  tab = open_game()
  tab.click("Begin")
  wait(1s)
  tab.hide()
  wait(10m)
  tab.show()
  wait(1s)
  expect tab.is_visible("Day 1 of 28")
}
