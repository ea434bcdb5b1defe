import test_tabs { becomes_true, css, wait }
import ../playing { climb_down, open_game, open_saved }
import ../rules/diary { Diary }

with test_tabs

test "weights appear on reaching the nest, and stay as they were until the next visit" {
  tab = open_game()
  tab.click("Rope down and weigh")
  wait(1s)
  expect tab.texts(css(".latest")) == List.filled(4, "Not weighed yet")

  // An hour and a half unfed has cost each about 1.3% of its 112, 82, 56 or 36 grams.
  wait(1.1s)
  expect tab.texts(css(".grams")) == ["111 g", "81 g", "55 g", "36 g"]
  expect tab.texts(css(".condition"))
    == ["97% of usual", "97% of usual", "97% of usual", "96% of usual"]

  tab.click("Put them back as they were")
  wait(20s)
  expect tab.is_visible("Day 2 of 28")
  expect tab.texts(css(".latest")) == ["111 g, day 1", "81 g, day 1", "55 g, day 1", "36 g, day 1"]
  expect tab.texts(css(".age")) == ["11 days old", "9 days old", "7 days old", "5 days old"]
}

test "a visit holds up the first grub from 05:45 until 08:45" {
  tab = open_game()
  climb_down(tab)
  wait(1m)
  expect tab.is_visible("06:30")
  tab.press("escape")
  expect tab.is_disabled("Rope down and weigh")
  expect tab.is_visible("The parents won't come while you're on the rope.")

  expect becomes_true(5s, () => tab.texts(css(".eaten")).has("1 grub"))
  expect tab.is_visible("08:45")
  expect tab.texts(css(".eaten")).sorted() == ["0 grubs", "0 grubs", "0 grubs", "1 grub"]
}

test "what the notebook says a visit costs is true on the last evening too" {
  // The next grub is due at 19:30, and this visit puts it off only until the last meal at 21:00.
  tab = open_saved(Diary { seed: 0, now: 1776 })
  expect tab.is_visible("17:00")
  expect tab.texts(css("aside > p"))
    == ["0 visits so far. Each keeps the parents from feeding for 3 hours."]

  eaten = tab.texts(css(".eaten"))
  climb_down(tab)
  tab.press("escape")
  expect becomes_true(5s, () => tab.is_visible("The chicks are waiting."))
  expect tab.is_visible("20:00") and tab.texts(css(".eaten")) == eaten
}

test "the chick that's put in front is drawn there" {
  tab = open_game()
  climb_down(tab)
  tab.click("Pip in front")
  expect tab.attribute(css(".place.pip"), "style") == "transform: translate(280px, 262px);"
  expect tab.texts(css(".wedged")) == ["Pip"]
}
