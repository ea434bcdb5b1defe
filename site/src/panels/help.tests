import test_tabs { css, wait }
import ../playing { at_nest, open_game, open_saved }
import ../rules/calendar { day_at }
import ../rules/diary { Diary }

with test_tabs

test "the season waits while the help is read" {
  tab = open_game()
  tab.click("Begin")
  tab.click("How to play")
  wait(10s)
  tab.click("Back to the cliff")
  expect tab.is_visible("05:00")
}

test "the help and the nest both explain the stone, and give the mark for crossing" {
  tab = open_saved(at_nest)
  expect tab.has_text(css(".weighing"), "behind the stone for 8")
  expect tab.has_text(css(".weighing"), "needs 85% of usual")
  tab.press("escape")
  tab.click("How to play")
  expect tab.has_text(css(".help"), "behind the stone stays last for 8 feedings")
  expect tab.has_text(css(".help"), "takes 85% of the usual weight")
}

test "the help explains winding back, and lists its key, which does nothing meanwhile" {
  tab = open_saved(Diary { seed: 2, now: day_at(1, "13:00") })
  tab.click("How to play")
  expect tab.has_text(css(".help"), "Wind back takes the season back 4 hours")
  expect tab.has_text(css(".help"), "as far as your latest weighing")
  expect tab.has_text(css(".help .keys"), "Wind back")
  tab.press("b")
  tab.click("Back to the cliff")
  expect tab.is_visible("13:00")
}
