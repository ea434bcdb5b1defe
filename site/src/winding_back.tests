// Winding back on the page, by its button and its key. rules/winding.tests has the rule itself.
import test_tabs { BrowserTab, becomes_true, css, wait }
import ./playing {
  at_nest, let_all_fly, open_game, open_on_phone, open_saved, put_back, saved_diary,
  shown_and_saved, time_in, with_stone,
}
import ./rules/calendar { day_at, season_ticks }
import ./rules/diary { Diary, Entry }
import ./rules/sighting

with test_tabs

// The day, the time and each chick's grubs, as the page shows them.
fn moment(tab: BrowserTab) -> Text {
  day = tab.texts(css(".date strong"))[0].replace(" of 28", "")
  grubs = tab.texts(css(".eaten")).map(eaten => eaten.cut(' ').0)
  "{day}, {time_in(tab)}: {grubs.join(" ")}"
}

fn open_patches(tab: BrowserTab) -> List<Text> {
  tab.texts(css(".gates [aria-pressed=true] strong"))
}

fn play_until(tab: BrowserTab, time: Str) { expect becomes_true(16s, () => tab.is_visible(time)) }

// Each chick's grubs on the last morning, if the season that the tab has saved is left alone.
fn final_grubs(tab: BrowserTab) -> List<Int> {
  sighting.chicks(Diary { ..saved_diary(tab), now: season_ticks }.replay())
    .map(chick => chick.grubs)
}

// The same, from playing on in the tab and reading the cards after the flights.
fn play_to_the_end(tab: BrowserTab) -> List<Int> {
  tab.click("4×")
  tab.click("Resume")
  wait(115s)
  tab.click("Jago")
  let_all_fly(tab)
  tab.texts(css(".truth")).filter_map(truth => truth.split(' ').list()[1].to_int())
}

test "winding back at 4× pauses four hours earlier, and the same hours come again" {
  tab = open_saved(Diary { seed: 2 })
  tab.click("4×")
  tab.click("Begin")
  play_until(tab, "13:00")
  expect moment(tab) == "Day 1, 13:00: 2 3 2 2" and tab.count(css(".morsel")) == 1

  tab.click("Wind back")
  wait(3s)
  expect moment(tab) == "Day 1, 09:00: 1 1 1 0" and tab.count(css(".morsel")) == 0
  expect tab.attribute("4×", "aria-pressed") == "true"

  tab.click("Resume")
  play_until(tab, "13:00")
  expect moment(tab) == "Day 1, 13:00: 2 3 2 2" and final_grubs(tab) == [96, 152, 33, 64]
}

test "B skips the night, goes further each time, and is saved for a reload and another tab" {
  tab = open_saved(Diary { seed: 2, now: day_at(3, "06:00") })
  other = open_game()
  expect moment(other) == "Day 3, 06:00: 8 12 5 5" and tab.is_visible("Hot today")
  tab.press("b")
  expect moment(tab) == "Day 2, 18:00: 7 12 4 4" and tab.is_visible("Mild today")
  tab.press("b")
  expect moment(tab) == "Day 2, 14:00: 6 10 4 4"

  shown = tab.screen()
  tab.reload()
  wait(1s)
  expect tab.screen() == shown and other.screen() == shown
}

test "winding back in one tab stops the clock that another is running" {
  running = open_saved(Diary { seed: 2, now: day_at(1, "12:00") })
  other = open_game()
  running.click("Resume")
  play_until(running, "13:00")
  other.press("b")
  wait(3s)
  expect moment(running) == "Day 1, 09:00: 1 1 1 0" and other.screen() == running.screen()
}

// The ant bank is opened at 06:00 on day 9, and the clock is wound back at 09:00.
fn regret_the_ant_bank() -> BrowserTab {
  tab = open_saved(Diary {
    seed: 2,
    now: day_at(9, "06:00"),
    entries: [Entry { at: 0, move: :toggle(:cow_pasture) }],
  })

  tab.click("Ant bank")
  expect tab.is_visible("06:00") and open_patches(tab) == ["Ant bank", "Cow pasture"]
  tab.click("Resume")
  play_until(tab, "09:00")
  tab.click("Wind back")
  tab
}

test "a patch that was opened after the earlier time is put back, and doesn't open again" {
  set_time_limit(120s)
  tab = regret_the_ant_bank()
  if each(false, true) {
    tab.reload()
    tab.set_frame_rate(4)
  }

  expect moment(tab) == "Day 9, 05:00: 24 44 11 23"
  expect open_patches(tab) == ["Sheep walk", "Cow pasture"]
  expect play_to_the_end(tab) == [56, 162, 12, 104]
}

test "a patch that was opened at exactly the earlier time stays open" {
  tab = regret_the_ant_bank()
  tab.click("Dunes")
  tab.click("Resume")
  play_until(tab, "09:00")
  tab.click("Wind back")
  expect moment(tab) == "Day 9, 05:00: 24 44 11 23"
  expect open_patches(tab) == ["Cow pasture", "Dunes"] and final_grubs(tab) == [49, 158, 17, 85]
}

test "the clock goes back no further than the season's start" {
  tab = open_saved(Diary { seed: 2 })
  before = tab.screen()
  tab.press("b")
  expect tab.is_disabled("Wind back") and tab.screen() == before

  // Until the first tick, B doesn't even pause.
  tab.click("Cow pasture")
  tab.click("Begin")
  tab.press("b")
  play_until(tab, "07:00")
  tab.click("Wind back")
  expect moment(tab) == "Day 1, 05:00: 0 0 0 0" and tab.is_disabled("Wind back")
  expect open_patches(tab) == ["Sheep walk", "Cow pasture"]
}

// Where each dot is on both charts and what it says, and then the cells of the Weights tab.
fn notebook_pages(tab: BrowserTab) -> List<Text> {
  var shown = List<Text>()
  for chart in ["growth", "honesty"] {
    for name in ["morwen", "jago", "tegen", "pip"] {
      for attribute in ["cx", "cy", "data-tip"] {
        shown.push(
          tab.attribute(css(".{chart} .{name} circle"), attribute) else panic("it's missing")
        )
      }
    }
  }

  tab.click("Weights")
  shown += tab.texts(css(".records td"))
  tab.click("Charts")
  shown
}

test "a chick that has come out goes back behind the stone, and the notebook is unchanged" {
  tab = open_saved(with_stone(until: day_at(12, "12:00")))
  expect moment(tab) == "Day 12, 12:00: 40 51 23 29" and tab.count(css(".stone-count")) == 0
  pages = notebook_pages(tab)

  tab.click("Wind back")
  expect moment(tab) == "Day 12, 08:00: 39 51 21 28" and tab.texts(css(".held")) == ["Tegen"]
  expect tab.attribute(css(".nest svg"), "aria-label")
    == "The nest, through a telescope. Jago has 2 feedings left behind the stone."
  expect notebook_pages(tab) == pages and final_grubs(tab) == [76, 144, 78, 47]
}

test "the clock stops at the latest weighing, which keeps its dots, its choices and its cost" {
  tab = open_saved(at_nest)
  tab.press("b")
  put_back(tab, ["Tegen in front", "Jago behind the stone"])
  expect tab.is_disabled("Wind back")
  pages = notebook_pages(tab)
  on_leaving = tab.screen()

  tab.click("Resume")
  play_until(tab, each("07:00", "09:00"))
  tab.click("Wind back")
  expect tab.is_visible("06:30") and tab.screen() == on_leaving
  expect notebook_pages(tab) == pages and final_grubs(tab) == [76, 144, 78, 47]
}

test "a descent that hasn't reached the nest is undone, and costs nothing" {
  tab = open_saved(Diary { seed: 2, now: day_at(1, "12:00") })
  tab.click("Rope down and weigh")
  play_until(tab, "13:00")
  tab.click("Wind back")
  expect moment(tab) == "Day 1, 09:00: 1 1 1 0" and not tab.is_disabled("Rope down and weigh")
  expect tab.count(css(".growth circle")) == 0 and final_grubs(tab) == [96, 152, 33, 64]
}

test "the last evening can be wound back, and the last morning can't" {
  tab = open_saved(Diary { seed: 2, now: day_at(28, "20:45") })
  expect tab.is_visible("20:45")
  tab.click("Wind back")
  expect moment(tab) == "Day 28, 16:45: 95 150 33 63"

  for button in [
    "Resume", "Jago", "Let Morwen fly", "Let Jago fly", "Let Tegen fly", "Let Pip fly",
  ] {
    tab.click(button)
    wait(6s)
    before = shown_and_saved(tab)
    tab.press("b")
    expect shown_and_saved(tab) == before and not tab.is_visible("Wind back")
  }
}

test "the button is beside Resume at any width, and the keys still work once it's disabled" {
  set_time_limit(120s)
  tab = open_saved(Diary { seed: 2, now: day_at(1, "07:00") })
  tab.resize(each(320, 360, 390, 740, 1088), 800)
  button = tab.bounding_box("Wind back")
  expect button.y == tab.bounding_box("Resume").y and not tab.overflows_horizontally(css("html"))

  // It doesn't push the tools off the title's line.
  title = tab.bounding_box(css("h1"))
  expect tab.bounding_box(css(".tools")).y < title.y + title.height

  tab.click("Wind back")
  expect tab.is_visible("05:00") and tab.is_disabled("Wind back")
  tab.press("p")
  expect tab.is_visible("Pause")
}

test "a phone has the clock's controls on one line, and a tap winds back" {
  tab = open_on_phone(Diary { seed: 2, now: day_at(1, "13:00") }, width: each(360, 390))
  button = tab.bounding_box("Wind back")
  expect tab.bounding_box("4×").y < button.y + button.height
  tab.tap("Wind back")
  expect moment(tab) == "Day 1, 09:00: 1 1 1 0"
}
