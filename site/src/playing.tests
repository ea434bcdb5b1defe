// Steps that the page tests share.
import json
import test_tabs { BrowserTab, css, open_blank_tab, open_tab, wait }
import ./rules/calendar { day_at, season_ticks }
import ./rules/clifftop { Patch }
import ./rules/diary { Diary, Entry, visit_at }
import ./rules/names { Name }
import ./rules/placing { Placing }
import ./scene/point { Point }

// At four frames a second, each frame is one tick at the slowest speed.
pub fn open_game() -> BrowserTab {
  tab = open_tab("/")
  tab.set_frame_rate(4)
  tab
}

pub fn climb_down(tab: BrowserTab) {
  tab.click("Rope down and weigh")
  wait(2.1s)
}

// At the nest, presses these buttons and leaves.
pub fn put_back(tab: BrowserTab, choices: [Str]) {
  for choice in choices { tab.click(choice) }
  tab.click("Put them back as chosen")
}

pub fn let_all_fly(tab: BrowserTab) {
  for name in Name.all {
    tab.click("Let {name.label} fly")
    wait(6s)
  }
}

// Seed 2, left alone until the player reaches the nest on day 11.
pub const at_nest = Diary {
  seed: 2,
  now: day_at(11, "06:30"),
  entries: [Entry { at: day_at(11, "05:00"), move: :rope_down }],
}

// Seed 2, with one visit.
pub fn one_visit(placing: Placing, at: Int, until: Int) -> Diary {
  Diary { seed: 2, now: until, entries: visit_at(at, placing) }
}

// The visit of `at_nest`, at which Tegen was then put in front and Jago behind the stone.
pub fn with_stone(until: Int) -> Diary {
  one_visit(Placing { front: :tegen, stone: :jago }, at: day_at(11, "05:00"), until: until)
}

// A season in which the player opens the next patch each day. If they visit, it's every third day,
// to put Pip in front.
pub fn routine(until: Int, has_visits: Bool = true) -> Diary {
  patches: [Patch; 5] = [:cow_pasture, :dunes, :old_wall, :ant_bank, :sheep_walk]
  var entries = List<Entry>()
  for day in 1..=28 {
    dawn = day_at(day, "05:00")
    entries.push(Entry { at: dawn, move: :toggle(patches[(day - 1) % 5]) })
    if has_visits and day % 3 == 0 { entries += visit_at(dawn, Placing { front: :pip }) }
  }

  Diary { seed: 2, now: until, entries: entries.filter(entry => entry.at <= until) }
}

pub const last_morning = routine(until: season_ticks)

pub fn open_saved(diary: Diary) -> BrowserTab {
  tab = open_game()
  tab.store(:local, "season", json.encode(diary))
  tab
}

// A touch screen gets larger text and buttons.
pub fn open_on_phone(diary: Diary, width: Int) -> BrowserTab {
  tab = open_blank_tab()
  tab.add_touch_screen()
  tab.resize(width, 800)
  tab.visit("/")
  tab.store(:local, "season", json.encode(diary))
  tab
}

pub fn saved_diary(tab: BrowserTab) -> Diary {
  json.decode<Diary>(tab.stored(:local, "season") else panic("nothing was saved"))
}

// All that the tab shows and has saved, for a test that something changes nothing.
pub fn shown_and_saved(tab: BrowserTab) -> (Text, Text?) {
  (tab.screen(), tab.stored(:local, "season"))
}

pub fn narration(tab: BrowserTab) -> Text { tab.texts(css(".narrator p"))[0] }

pub fn time_in(tab: BrowserTab) -> Text { tab.texts(css(".time"))[0] }

// Each chick's tags on the Weights tab, in the order of the columns.
pub fn weights_tags(tab: BrowserTab) -> List<Text> {
  Name.all.map(name => tab.texts(css(".records td:nth-child({Int(name) + 2}) mark")).join(", "))
}

// Where a control is now, for a click that may come after it has gone.
pub fn middle_of(tab: BrowserTab, target: Str) -> Point {
  box = tab.bounding_box(target)
  Point(box.x + box.width / 2.0, box.y + box.height / 2.0)
}

pub type Pointer = mouse | finger

// Presses whatever is at this spot of the window, and holds on for a while.
pub fn press_at(tab: BrowserTab, spot: Point, pointer: Pointer, held_for: Duration = 0s) {
  // An open dialog takes every press, even one outside its box.
  surface = css(if tab.count(css("dialog")) > 0 { "dialog" } else { "html" })
  box = tab.bounding_box(surface)
  (x, y) = (spot.x - box.x, spot.y - box.y)
  match pointer {
    :mouse => {
      tab.point_at(surface, x, y)
      tab.pointer_down()
      wait(held_for)
      tab.pointer_up()
    }
    :finger => {
      tab.finger_down(surface, x, y)
      wait(held_for)
      tab.finger_up()
    }
  }
}
