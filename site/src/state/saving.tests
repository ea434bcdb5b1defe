import json
import random
import test_tabs { BrowserTab, becomes_true, css, wait }
import ../playing { climb_down, last_morning, open_game, open_saved, put_back, routine, time_in }
import ../rules/calendar { day_at }

with test_tabs

test "a reload brings back the same season, paused" {
  tab = open_game()
  tab.click("Old wall")
  climb_down(tab)
  put_back(tab, ["Pip in front"])
  wait(7s)
  tab.click("Pause")
  before = tab.screen()
  tab.reload()
  wait(2s)
  expect tab.screen() == before
}

test "a reload at the nest neither escapes the visit nor weighs again" {
  tab = open_game()
  climb_down(tab)
  tab.reload()
  put_back(tab, ["Jago in front"])
  expect tab.count(css(".growth circle")) == 4
  expect tab.is_disabled("Rope down and weigh") and tab.is_visible("06:30")
}

test "two tabs share one season, and only the last to be used runs its clock" {
  first = open_game()
  second = open_game()
  first.click("Begin")
  wait(3.3s)
  second.click("Dunes")
  wait(2s)
  expect first.is_visible("08:00") and second.is_visible("08:00")

  second.click("Resume")
  expect becomes_true(2.3s, () => second.is_visible("10:00"))
  second.click("Pause")
  wait(1s)
  expect first.is_visible("10:00") and first.attribute("Dunes", "aria-pressed") == "true"
  expect first.screen() == second.screen()
}

// Two windows show 12:00 on day 1. Resume is pressed in the first, and 1.3 s later in the second.
fn resume_in_both() -> (BrowserTab, BrowserTab) {
  first = open_saved(Diary { seed: 2, now: day_at(1, "12:00") })
  second = open_game()
  first.click("Resume")
  wait(1.3s)
  expect time_in(second) == "13:00"
  second.click("Resume")
  (first, second)
}

test "Resume in a second window pauses the first, and plays on" {
  (first, second) = resume_in_both()
  wait(5.1s)
  expect second.is_visible("Pause") and time_in(second) == "18:00" and first.is_visible("Resume")
  second.click("Pause")
  expect time_in(first) == time_in(second)
}

test "Resume and at once Pause in a second window stops the season" {
  (first, second) = resume_in_both()
  second.click("Pause")
  for delay in [0s, 5s] {
    wait(delay)
    for tab in [first, second] { expect tab.is_visible("Resume") and time_in(tab) == "13:00" }
  }
}

test "Begin in a second window pauses the first" {
  first = if each(true, false) { open_saved(Diary { seed: 2 }) } else { open_game() }
  second = open_game()
  first.click("Begin")
  wait(500ms)
  second.click("Begin")
  wait(3.1s)
  expect second.is_visible("Pause") and time_in(second) == "08:00" and first.is_visible("Resume")
}

test "the speed, the sound and the notebook leave another window running, but Start over doesn't" {
  set_time_limit(120s)
  first = open_saved(Diary { seed: 2, now: day_at(1, "12:00") })
  second = open_game()
  first.click("2×")
  first.click("Resume")
  wait(1s)
  for button in ["4×", "Sound", "Weights"] { second.click(button) }

  wait(2.3s)
  expect first.is_visible("Pause") and time_in(second) == "18:00"

  second.click("Start over")
  second.click("Cancel")
  for delay in [0s, 3s] {
    wait(delay)
    for tab in [first, second] { expect tab.is_visible("Resume") and time_in(tab) == "18:00" }
  }
}

type Use = play_or_pause | open_patch | wind_back | read_help

// Most of the turns should find a clock running.
const draws: List<Use> = Use.all + [Use.play_or_pause, Use.play_or_pause, Use.play_or_pause]

test "of several windows, only the last to be used keeps time, and from the time that it shows" {
  set_time_limit(120s)
  var luck = random.new(each(0..4))
  tabs = [open_saved(Diary { seed: 2, now: day_at(1, "12:00") }), open_game(), open_game()]
  var keeper: Int? = none
  for _ in 0..40 {
    seat = luck.below(tabs.size)
    tab = tabs[seat]
    match draws[luck.below(draws.size)] {
      :play_or_pause => {
        shown = time_in(tab)
        tab.press("p")
        keeper = if keeper == seat { none } else { seat }
        expect tabs.all(any_tab => time_in(any_tab) == shown)
      }
      :open_patch => {
        tab.click(tab.texts(css(".gates [aria-pressed=false] strong"))[0])
        if keeper != seat { keeper = none }
      }
      :wind_back => {
        if tab.is_enabled("Wind back") { keeper = none }
        tab.press("b")
      }
      :read_help => {
        tab.click("How to play")
        tab.press("escape")
        keeper = none
      }
    }

    wait(250ms * luck.below(7))
    for index, any_tab in tabs { expect any_tab.is_visible("Pause") == (keeper == index) }
  }
}

test "Resume plays on even if it crosses with the other window's hourly save" {
  tab = open_saved(Diary { seed: 2, now: day_at(1, "13:00") })
  last_save = json.encode(Diary { seed: 2, now: day_at(1, "14:00") })
  is_save_first = each(true, false)
  if is_save_first { tab.store(:local, "season", last_save, is_heard: false) }
  tab.click("Resume")
  if not is_save_first {
    tab.store(:local, "season", last_save, is_heard: each(true, false))
  }

  wait(3.3s)
  expect tab.is_visible("Pause") and time_in(tab) >= "16:00"
}

test "a running window that didn't hear another take over stops before its next save" {
  tab = open_saved(Diary { seed: 2, now: day_at(1, "13:00") })
  tab.click("Resume")
  tab.store(:local, "turn", "2", is_heard: false)
  wait(3s)
  expect tab.is_visible("Resume") and time_in(tab) == "13:00"
}

test "a tab that slept while another played on doesn't put the season back" {
  tab = open_saved(routine(until: day_at(2, "05:00")))
  tab.store(:local, "season", json.encode(routine(until: day_at(21, "05:00"))), is_heard: false)
  tab.click("Resume")
  tab.reload()
  expect tab.texts(css(".date strong")) == ["Day 21 of 28"]
}

const second_day = routine(until: day_at(2, "05:00"))
const on_rope = routine(until: day_at(3, "05:00"))

test "whatever is done in a tab that missed a save, it keeps that save and shows it" {
  set_time_limit(120s)

  // Each row has the season, the clicks before the missed save, and the clicks after it.
  (start, before, after) = each<(Diary, List<Text>, List<Text>)>(
    (second_day, [], ["Resume"]),
    (second_day, ["Resume"], []),
    (second_day, ["Resume"], ["Pause"]),
    (second_day, [], ["Ant bank"]),
    (second_day, [], ["Wind back"]),
    (second_day, [], ["Rope down and weigh"]),
    (second_day, [], ["Start over", "Leave this brood"]),
    (Diary { ..on_rope, now: day_at(3, "06:15") }, ["4×", "Resume"], []),
    (Diary { ..on_rope, now: day_at(3, "06:30") }, [], ["Pip in front", "Put them back as chosen"]),
    (last_morning, [], ["Jago"]),
    (last_morning, ["Jago"], ["Let Morwen fly"]),
    (Diary { ..last_morning, suspect: :pip, flown: 4 }, [], ["Try again", "Back to day 1"]),
    (Diary { ..last_morning, suspect: :pip, flown: 4 }, [], ["New brood", "Leave this brood"]),
  )

  tab = open_saved(start)
  for button in before { tab.click(button) }

  newer = json.encode(Diary { ..routine(until: day_at(5, "16:00")), seed: 5 })
  tab.store(:local, "season", newer, is_heard: false)
  for button in after { tab.click(button) }

  wait(6s)
  expect tab.stored(:local, "season") == newer
  expect tab.is_visible("Day 5 of 28") and tab.is_visible("16:00") and tab.is_visible("Resume")
}

test "a season goes on while storage is full, and is all saved once there's room" {
  tab = open_saved(second_day)
  tab.set_storage_full(true)
  climb_down(tab)
  put_back(tab, ["Pip in front"])
  wait(3s)
  tab.set_storage_full(false)
  tab.click("Pause")
  tab.reload()
  expect tab.count(css(".growth circle")) == 4 and tab.texts(css(".held")) == ["Pip"]
}

test "a season can be finished, and another begun, while storage is full" {
  tab = open_saved(last_morning)
  tab.set_storage_full(true)
  tab.click("Jago")
  tab.click("Let Morwen fly")
  wait(6s)
  expect tab.is_visible("Let Jago fly")

  tab.click("Start over")
  tab.click("Leave this brood")
  expect tab.is_visible("Begin")
}

test "a damaged save gives a new season" {
  tab = open_game()
  tab.store(:local, "season", `{"seed":1,"now":99999}`)
  tab.reload()
  expect tab.is_visible("Day 1 of 28") and tab.is_visible("Begin")

  tab.click("Dunes")
  tab.reload()
  expect tab.attribute("Dunes", "aria-pressed") == "true"
}
