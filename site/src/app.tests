import test_tabs { css, open_tab, wait }

with test_tabs

test "the season waits to be begun, with four chicks begging" {
  tab = open_tab("/")
  wait(5s)
  expect tab.is_visible("Day 1 of 28") and tab.is_visible("05:00")
  expect tab.count(css(".nestling.begging")) == 4
  expect tab.is_visible("A parent has 3 leatherjackets to give.")
  expect tab.count(css(".carried")) == 3
}

test "an hour passes in a second, or faster, and not at all in a pause" {
  tab = open_tab("/")
  tab.click("Begin")
  wait(2.1s)
  expect tab.is_visible("07:00") and tab.is_visible("The chicks are waiting.")
  expect tab.count(css(".nestling.begging")) == 0

  tab.click("4×")
  wait(1s)
  tab.click("Pause")
  wait(5s)
  expect tab.is_visible("11:00") and tab.is_visible("Resume")
}
