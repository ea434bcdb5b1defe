import json
import test_tabs { BrowserTab, becomes_true, css, wait }
import ../playing {
  at_nest, climb_down, middle_of, open_game, open_on_phone, open_saved, press_at, put_back,
  saved_diary, with_stone,
}
import ../rules/calendar { day_at }
import ../rules/diary { Diary, Entry, visit_at }

with test_tabs

test "weights appear on reaching the nest, and stay as they were until the next visit" {
  tab = open_game()
  tab.click("Rope down and weigh")
  wait(1s)
  expect tab.texts(css(".latest")) == List.filled(4, "Not weighed yet")

  // An hour and a half unfed has cost each about 1.3% of its 112, 82, 56 or 36 grams.
  wait(1.1s)
  expect tab.texts(css(".grams")) == ["111 g", "81 g", "55 g", "36 g"]
  expect tab.texts(css(".condition"))
    == ["97% of usual", "97% of usual", "97% of usual", "96% of usual"]

  tab.click("Put them back as they were")
  wait(20s)
  expect tab.is_visible("Day 2 of 28")
  expect tab.texts(css(".latest")) == ["111 g, day 1", "81 g, day 1", "55 g, day 1", "36 g, day 1"]
  expect tab.texts(css(".age")) == ["11 days old", "9 days old", "7 days old", "5 days old"]
}

test "a visit holds up the first grub from 05:45 until 08:45" {
  tab = open_game()
  climb_down(tab)
  wait(1m)
  expect tab.is_visible("06:30")
  tab.press("escape")
  expect tab.is_disabled("Rope down and weigh")
  expect tab.is_visible("The parents won't come while you're on the rope.")

  expect becomes_true(5s, () => tab.texts(css(".eaten")).has("1 grub"))
  expect tab.is_visible("08:45")
  expect tab.texts(css(".eaten")).sorted() == ["0 grubs", "0 grubs", "0 grubs", "1 grub"]
}

test "what the notebook says a visit costs is true on the last evening too" {
  // The next grub is due at 19:30, and this visit puts it off only until the last meal at 21:00.
  tab = open_saved(Diary { seed: 0, now: day_at(28, "17:00") })
  expect tab.is_visible("17:00")
  expect tab.texts(css("aside > p"))
    == ["0 visits so far. Each keeps the parents from feeding for 3 hours."]

  eaten = tab.texts(css(".eaten"))
  climb_down(tab)
  tab.press("escape")
  expect becomes_true(5s, () => tab.is_visible("The chicks are waiting."))
  expect tab.is_visible("20:00") and tab.texts(css(".eaten")) == eaten
}

test "the chick that's put in front is drawn there" {
  tab = open_game()
  climb_down(tab)
  put_back(tab, ["Pip in front"])
  expect tab.attribute(css(".place.pip"), "style") == "transform: translate(280px, 262px);"
  expect tab.texts(css(".held")) == ["Pip"]
}

fn pressed(tab: BrowserTab) -> List<Text> { tab.texts(css(".weighing [aria-pressed=true]")) }

// The order from front to back, and the stone's count, in the season that the tab has saved.
fn saved_nest(tab: BrowserTab) -> (List<Name>, Int) {
  chicks = sighting.chicks(saved_diary(tab).replay()).sorted_by(chick => chick.place)
  (chicks.map(chick => chick.name), chicks[3].stone_for)
}

test "both choices can be changed, and nothing moves until the player leaves" {
  tab = open_saved(at_nest)
  for choice in ["Pip in front", "Morwen behind the stone", "Tegen in front"] { tab.click(choice) }
  expect pressed(tab) == ["Morwen behind the stone", "Tegen in front"]
  expect saved_nest(tab) == ([:jago, :pip, :morwen, :tegen], 0) and tab.count(css(".held")) == 0

  put_back(tab, ["Jago behind the stone"])
  expect saved_nest(tab) == ([:tegen, :pip, :morwen, :jago], 8)
  expect tab.texts(css(".held")) == ["Tegen"]
}

test "a chick that's chosen for both places gets the later one" {
  tab = open_saved(at_nest)
  tab.click("Pip behind the stone")
  tab.click("Pip in front")
  expect pressed(tab) == ["Pip in front"]

  put_back(tab, ["Pip behind the stone"])
  expect saved_nest(tab) == ([:jago, :morwen, :tegen, :pip], 8) and tab.count(css(".held")) == 0
}

test "a choice can be made and taken back with only the keyboard" {
  tab = open_saved(at_nest)
  for key in ["tab", "enter", "enter", "tab", "space"] { tab.press(key) }
  expect pressed(tab) == ["Morwen behind the stone"]

  for _ in 0..7 { tab.press("tab") }
  tab.press("enter")
  expect saved_nest(tab) == ([:jago, :pip, :tegen, :morwen], 8)
}

const before_second_visit = with_stone(until: day_at(12, "05:15"))

// Back at the nest, when Jago has three feedings left behind the stone.
const second_visit = Diary {
  ..before_second_visit,
  now: day_at(12, "06:45"),
  entries: before_second_visit.entries + [Entry { at: before_second_visit.now, move: :rope_down }],
}

test "Escape, or choosing nobody, leaves the stone's chick and its count alone" {
  tab = open_saved(second_visit)
  expect tab.is_visible("Jago has 3 feedings left behind the stone.")
  before = saved_nest(tab)
  tab.click("Pip behind the stone")
  if each(true, false) {
    tab.press("escape")
  } else {
    tab.click("Pip behind the stone")
    tab.click("Put them back as they were")
  }

  expect tab.count(css(".weighing")) == 0 and saved_nest(tab) == before and before.1 == 3
}

test "a choice isn't carried over to a visit that's taken up from another tab" {
  tab = open_saved(at_nest)
  tab.click("Pip behind the stone")
  tab.store(:local, "season", json.encode(second_visit))
  expect tab.is_visible("At the nest, day 12") and pressed(tab).is_empty()
}

test "both choices can be made on a phone, where the way out is always in view" {
  tab = open_saved(at_nest)
  tab.resize(360, 640)
  way_out = tab.bounding_box("Put them back as they were")
  expect way_out.y + way_out.height <= 640.0 and not tab.overflows_horizontally(css(".weighing"))
  for button in ["Tegen in front", "Pip behind the stone", "Put them back as chosen"] {
    tab.tap(button)
  }

  expect saved_nest(tab) == ([:tegen, :jago, :morwen, :pip], 8)
}

test "a late tap on a patch doesn't end the visit, or choose a chick" {
  set_time_limit(120s)
  tab = open_on_phone(Diary { seed: 2, now: day_at(11, "05:00") }, width: 390)
  tab.set_frame_rate(20)
  tab.tap("Rope down")
  dunes = middle_of(tab, "Dunes")
  expect becomes_true(2s, () => tab.count(css(".weighing")) == 1)

  pip = middle_of(tab, "Pip in front")
  for (pause, spot) in [(50ms, dunes), (150ms, dunes), (100ms, pip), (100ms, dunes)] {
    wait(pause)
    press_at(tab, spot, :finger)
  }

  wait(1s)
  expect tab.is_visible("At the nest, day 11") and pressed(tab).is_empty()
  expect tab.texts(css(".grams"))[2] == "143 g"

  tab.tap("Tegen in front")
  tab.tap("Put them back as chosen")
  tab.tap("Weights")
  expect tab.texts(css(".records td:first-child")) == ["11"]
  expect tab.texts(css(".records mark")) == ["Tegen in front"]
}

// Back at the nest late in a neglected season, with the longest name behind the stone.
const late_visit = Diary {
  seed: 2,
  now: day_at(21, "14:30"),
  entries: visit_at(day_at(21, "10:00"), Placing { stone: :morwen })
    + [Entry { at: day_at(21, "13:00"), move: :rope_down }],
}

test "a phone of 390 by 800 shows all four chicks' figures and buttons without scrolling" {
  (diary, verdict) = each<(Diary, Text)>((second_visit, "Hungry"), (late_visit, "Too tired to ask"))
  tab = open_on_phone(diary, width: 390)
  expect tab.has_text(css(".weighing"), "left behind the stone")
  expect tab.has_text(css(".weighing"), verdict)
    and not tab.overflows_horizontally(css(".weighing"))

  way_out = tab.bounding_box(css(".leave"))
  expect way_out.y + way_out.height <= 800.0
  for chick in 1..=4 {
    cell = tab.bounding_box(css(".weighing li:nth-child({chick})"))
    for part in [".grams", ".condition", ".verdict", ".front", ".stone"] {
      box = tab.bounding_box(css(".weighing li:nth-child({chick}) {part}"))
      expect 0.0 < box.y and box.y + box.height <= way_out.y
      expect cell.x <= box.x and (box.x + box.width).round() <= (cell.x + cell.width).round()
    }
  }
}
