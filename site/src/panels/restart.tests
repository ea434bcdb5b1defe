import test_tabs { becomes_true, css, wait }
import ../playing {
  last_morning, middle_of, open_game, open_saved, press_at, routine, saved_diary, shown_and_saved,
  time_in,
}
import ../rules/calendar { day_at, season_ticks }
import ../rules/diary { Diary }
import ../scene/point { Point }

with test_tabs

const result = Diary { seed: 2, now: season_ticks, suspect: :jago, flown: 4 }

test "the question says what will be lost, and Cancel or Escape leaves everything as it was" {
  tab = open_saved(result)
  before = shown_and_saved(tab)
  tab.click(each("Try again", "New brood"))
  expect tab.has_text(css("dialog"), "This season and its notebook will be lost.")
  if each(true, false) { tab.click("Cancel") } else { tab.press("escape") }
  expect shown_and_saved(tab) == before
}

test "pressing Enter on and on never says yes" {
  tab = open_saved(result)
  tab.focus(each("Try again", "New brood"))
  for _ in 0..5 {
    tab.press("enter")
    wait(600ms)
  }

  expect tab.is_focused("Cancel") and tab.count(css(".outcome")) == 1
}

test "on a short screen, what will be lost is in view, and a yes can be given" {
  tab = open_saved(result)
  tab.resize(568, 240)
  tab.click("New brood")
  wait(1s)
  question = tab.bounding_box(css("dialog"))
  detail = tab.bounding_box(css("dialog p"))
  expect 0.0 <= question.y <= detail.y
  expect detail.y + detail.height <= question.y + question.height <= 240.0

  tab.click("Leave this brood")
  expect tab.is_visible("Day 1 of 28")
}

test "on any screen, clicking on and on in one spot never says yes to losing the season" {
  set_time_limit(120s)

  // On the short screens, the middle of the window is level with the buttons.
  (width, height) = each((1280, 800), (390, 800), (844, 170), (568, 240), (320, 256))
  tab = open_saved(result)
  tab.resize(width, height)
  saved = tab.stored(:local, "season")
  for button in ["Try again", "New brood", "Start over"] {
    reach = 0.4 * tab.bounding_box(button).width
    for across in [-reach, reach] {
      spot = middle_of(tab, button) + Point(across, 10)
      for _ in 0..3 {
        press_at(tab, spot, :mouse)
        wait(600ms)
      }

      expect tab.stored(:local, "season") == saved
      tab.click("Cancel")
      wait(600ms)
    }
  }
}

test "starting over asks first" {
  tab = open_saved(routine(until: day_at(6, "05:00")))
  tab.click("Start over")
  tab.click("Cancel")
  expect tab.is_visible("Day 6 of 28")
  tab.click("Start over")
  tab.click("Leave this brood")
  tab.reload()
  expect tab.is_visible("Day 1 of 28") and tab.count(css(".growth circle")) == 0
}

test "trying again keeps the brood, and a new brood doesn't" {
  (button, yes) = each(("Try again", "Back to day 1"), ("New brood", "Leave this brood"))
  tab = open_saved(Diary { ..last_morning, suspect: :pip, flown: 4 })
  tab.click(button)
  tab.click(yes)
  expect tab.is_visible("Begin") and tab.count(css(".growth circle")) == 0
  expect tab.is_visible("Day 1 of 28") and tab.is_visible("05:00")
  expect (saved_diary(tab).seed == 2) == (button == "Try again")
}

test "a late yes replaces the season that another window has played on" {
  first = open_saved(Diary { seed: 2, now: day_at(1, "12:00") })
  second = open_game()
  first.click("Start over")
  second.click("Resume")
  expect becomes_true(4s, () => time_in(second) == "15:15")

  first.click("Leave this brood")
  wait(1s)
  expect saved_diary(first).seed != 2
  for tab in [first, second] {
    expect tab.is_visible("Day 1 of 28") and time_in(tab) == "05:00" and tab.is_visible("Begin")
  }
}
