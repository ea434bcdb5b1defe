import json
import test_tabs { BrowserTab, becomes_true, css, wait }
import ../playing { one_visit, open_game, open_saved, put_back, routine, with_stone }
import ../rules/calendar { day_at }
import ../rules/names { Name }
import ../rules/placing { Placing }

with test_tabs

fn style_of(tab: BrowserTab, selector: Str) -> Text {
  tab.attribute(css(selector), "style") else panic("it has no style")
}

test "each chick gapes as loudly as it begs, and the grub flies to the one that's chosen" {
  tab = open_game()
  expect tab.texts(css(".noise")) == ["Noise 38", "Noise 38", "Noise 54", "Noise 54"]
  expect style_of(tab, ".jago .nestling").contains("--noise: 0.38;")
  expect style_of(tab, ".tegen .nestling").contains("--noise: 0.54;")
  expect style_of(tab, ".place.tegen").contains("translate(504px")

  // Tegen's 54 in third place counts for 594, which beats 570 for a 38 at the front.
  tab.click("Begin")
  expect becomes_true(2s, () => tab.count(css(".morsel")) == 1)
  expect style_of(tab, ".morsel").contains("--x: 504px;")
  expect tab.texts(css(".eaten")) == ["0 grubs", "0 grubs", "1 grub", "0 grubs"]
  expect tab.count(css(".carried")) == 2
}

test "a reload on the rope shows no grub, and the next one flies to its chick" {
  tab = open_game()
  tab.click("Begin")
  expect becomes_true(2s, () => tab.count(css(".morsel")) == 1)
  tab.click("Rope down and weigh")
  wait(0.8s)
  tab.reload()
  expect tab.is_visible("The parents won't come while you're on the rope.")
  expect tab.count(css(".morsel")) == 0
  expect tab.texts(css(".eaten")) == ["0 grubs", "0 grubs", "1 grub", "0 grubs"]

  tab.click("Resume")
  wait(2s)
  put_back(tab, ["Pip in front"])
  expect becomes_true(5s, () => tab.count(css(".morsel")) == 1)
  expect tab.texts(css(".eaten")) == ["0 grubs", "0 grubs", "1 grub", "1 grub"]
  expect style_of(tab, ".morsel").contains("--x: 280px;")
}

type Loading = reloaded | heard | found_on_saving

test "however a saved season is taken up, and wherever it stopped, no grub flies" {
  set_time_limit(120s)

  // These are as a grub is given, between two feedings, on the rope and at the nest.
  saved = routine(
    until: each(day_at(1, "06:15"), day_at(1, "07:30"), day_at(3, "05:45"), day_at(3, "06:30"))
  )
  loading = each<Loading>(:reloaded, :heard, :found_on_saving)
  tab = open_game()
  tab.click("Begin")
  expect becomes_true(2s, () => tab.count(css(".morsel")) == 1)
  tab.click("Pause")

  tab.store(:local, "season", json.encode(saved), is_heard: loading == :heard)
  match loading {
    :reloaded => tab.reload()
    :heard => {}
    :found_on_saving => tab.click("Resume")
  }

  expect tab.is_visible(calendar.time_of(saved.now))
  expect tab.count(css(".morsel")) == 0
}

test "once a saved season is resumed, no grub flies until the next is handed over" {
  tab = open_saved(routine(until: each(day_at(1, "06:15"), day_at(1, "06:45"), day_at(3, "07:15"))))
  eaten = tab.texts(css(".eaten"))
  tab.click("Resume")
  expect becomes_true(5s, () => tab.count(css(".morsel")) > 0 or tab.texts(css(".eaten")) != eaten)
  expect tab.count(css(".morsel")) == 1 and tab.texts(css(".eaten")) != eaten
}

test "the stone's count drops as each feeding ends, from 8 to 1" {
  (day, time, count) = each<(Int, Text, List<Text>)>(
    (1, "06:30", ["8 feedings left"]),
    (1, "09:45", ["8 feedings left"]),
    (1, "13:00", ["8 feedings left"]),
    (1, "13:15", ["7 feedings left"]),
    (2, "11:45", ["2 feedings left"]),
    (2, "12:00", ["1 feeding left"]),
    (2, "13:15", ["1 feeding left"]),
    (2, "13:30", []),
  )

  tab = open_saved(one_visit(Placing { stone: :tegen }, at: 0, until: day_at(day, time)))
  expect tab.is_visible(time) and tab.texts(css(".stone-count")) == count
  expect tab.count(css(".nest .stone")) == 1
}

test "a screen reader is told who is behind the stone" {
  tab = open_saved(with_stone(until: day_at(11, "07:30")))
  expect tab.attribute(css(".nest svg"), "aria-label")
    == "The nest, through a telescope. Jago has 8 feedings left behind the stone."
}

test "a grub that's won from behind the stone flies there" {
  tab = open_saved(one_visit(Placing { stone: :tegen }, at: 0, until: day_at(1, "06:30")))
  tab.click("Resume")
  expect becomes_true(25s, () => tab.texts(css(".eaten"))[2] == "1 grub")
  expect tab.count(css(".stone-count")) == 1
  expect style_of(tab, ".place.tegen") == "transform: translate(616px, 223px);"
  expect style_of(tab, ".morsel").starts_with("--x: 616px; --y: 151.4")
}

test "the smallest chick and the biggest both show a gape above the stone, and a name below it" {
  (name, at, until) = each<(Name, Int, Int)>(
    (:pip, 0, day_at(1, "08:15")),
    (:jago, day_at(26, "05:00"), day_at(26, "10:00")),
  )
  tab = open_saved(one_visit(Placing { stone: name }, at, until))
  tab.set_reduced_motion(true)
  stone = tab.bounding_box(css(".nest .stone"))
  gape = tab.bounding_box(css(".{name.name} .begging .gape"))
  expect tab.bounding_box(css(".nest svg")).y < gape.y and gape.y + gape.height < stone.y
  expect stone.x < gape.x and gape.x + gape.width < stone.x + stone.width
  expect tab.bounding_box(css(".tag text", text: name.label)).y > stone.y + stone.height
}
