// How the game fits its window. Sizes are in CSS pixels, and the game's include its padding.
import test_tabs { BoundingBox, BrowserTab, css }
import ./playing { let_all_fly, open_saved }
import ./rules/calendar { season_ticks }
import ./rules/diary { Diary }

with test_tabs

const start = Diary { seed: 2 }

fn open_in_window(diary: Diary, width: Int, height: Int) -> BrowserTab {
  tab = open_saved(diary)
  tab.resize(width, height)
  tab
}

fn is_near(measured: F64, pixels: Int) -> Bool { (measured - F64(pixels)).abs() <= 1.0 }

fn bottom_of(box: BoundingBox) -> F64 { box.y + box.height }

// `margin` is what's left of the window on the game's left.
fn expect_game(tab: BrowserTab, width: Int, height: Int, margin: Int) {
  game = tab.bounding_box(css("main"))
  expect is_near(game.width, width) and is_near(game.height, height) and is_near(game.x, margin)
}

// How many of these can be seen from top to bottom without scrolling.
fn count_whole(tab: BrowserTab, selector: Str, window_height: Int) -> Int {
  tab.bounding_boxes(css(selector))
    .count(box => box.y >= 0.0 and bottom_of(box) <= F64(window_height))
}

test "at 1920 by 950 the game is centered, with its cards and charts whole" {
  tab = open_in_window(start, 1920, 950)
  expect_game(tab, 1588, 925, margin: 166)
  expect count_whole(tab, "html", 950) == 1
  expect count_whole(tab, ".cards li", 950) == 4 and count_whole(tab, ".growth, .honesty", 950) == 2
}

test "on a very wide screen, a change of width changes only the margins" {
  tab = open_in_window(start, 3440, 1300)
  expect_game(tab, 2151, 1176, margin: 644)
  expect count_whole(tab, "html", 1300) == 1

  tab.resize(2560, 1300)
  expect_game(tab, 2151, 1176, margin: 204)
}

test "at 1366 by 650 the telescope is whole" {
  tab = open_in_window(start, 1366, 650)
  expect_game(tab, 1105, 703, margin: 131)
  expect is_near(bottom_of(tab.bounding_box(css(".telescope"))), 531)
  expect count_whole(tab, ".telescope", 650) == 1
}

test "at 1536 by 730 the cards begin in sight" {
  tab = open_in_window(start, 1536, 730)
  expect_game(tab, 1234, 762, margin: 151)
  expect is_near(tab.bounding_box(css(".cards")).y, 629)
}

test "at 1920 by 950 the last morning's cards are whole, with their distances" {
  set_time_limit(120s)
  tab = open_saved(Diary { seed: 3, now: season_ticks })
  tab.click("Jago")
  let_all_fly(tab)
  tab.resize(1920, 950)
  expect_game(tab, 1588, 920, margin: 166)
  expect count_whole(tab, "html", 950) == 1
  expect count_whole(tab, ".cards li", 950) == 4 and count_whole(tab, ".distance", 950) == 4
}

test "at 1280 by 800 the game fills the window's width" {
  expect_game(open_in_window(start, 1280, 800), 1280, 770, margin: 0)
}
