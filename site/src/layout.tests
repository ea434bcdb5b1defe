// How the game fits its window. Sizes are in CSS pixels, and the game's include its padding.
import random
import test_tabs { BoundingBox, BrowserTab, css, wait }
import ./playing { last_morning, let_all_fly, open_saved, routine }
import ./rules/calendar { day_at, season_ticks }
import ./rules/diary { Diary }

with test_tabs

const start = Diary { seed: 2 }

fn open_in_window(diary: Diary, width: Int, height: Int) -> BrowserTab {
  tab = open_saved(diary)
  tab.resize(width, height)
  tab
}

fn is_near(measured: F64, pixels: Int) -> Bool { (measured - F64(pixels)).abs() <= 1.0 }

fn bottom_of(box: BoundingBox) -> F64 { box.y + box.height }

// `margin` is what's left of the window on the game's left.
fn expect_game(tab: BrowserTab, width: Int, height: Int, margin: Int) {
  game = tab.bounding_box(css("main"))
  expect is_near(game.width, width) and is_near(game.height, height) and is_near(game.x, margin)
}

// How many of these can be seen from top to bottom without scrolling.
fn count_whole(tab: BrowserTab, selector: Str, window_height: Int) -> Int {
  tab.bounding_boxes(css(selector))
    .count(box => box.y >= 0.0 and bottom_of(box) <= F64(window_height))
}

test "at 1920 by 950 the game is centered, with its cards and charts whole" {
  tab = open_in_window(start, 1920, 950)
  expect_game(tab, 1588, 925, margin: 166)
  expect count_whole(tab, "html", 950) == 1
  expect count_whole(tab, ".cards li", 950) == 4 and count_whole(tab, ".growth, .honesty", 950) == 2
}

test "on a very wide screen, a change of width changes only the margins" {
  tab = open_in_window(start, 3440, 1300)
  expect_game(tab, 2151, 1176, margin: 644)
  expect count_whole(tab, "html", 1300) == 1

  tab.resize(2560, 1300)
  expect_game(tab, 2151, 1176, margin: 204)
}

test "at 1366 by 650 the telescope is whole" {
  tab = open_in_window(start, 1366, 650)
  expect_game(tab, 1105, 703, margin: 131)
  expect is_near(bottom_of(tab.bounding_box(css(".telescope"))), 531)
  expect count_whole(tab, ".telescope", 650) == 1
}

test "at 1536 by 730 the cards begin in sight" {
  tab = open_in_window(start, 1536, 730)
  expect_game(tab, 1234, 762, margin: 151)
  expect is_near(tab.bounding_box(css(".cards")).y, 629)
}

test "at 1920 by 950 the last morning's cards are whole, with their distances" {
  set_time_limit(120s)
  tab = open_saved(Diary { seed: 3, now: season_ticks })
  tab.click("Jago")
  let_all_fly(tab)
  tab.resize(1920, 950)
  expect_game(tab, 1588, 920, margin: 166)
  expect count_whole(tab, "html", 950) == 1
  expect count_whole(tab, ".cards li", 950) == 4 and count_whole(tab, ".distance", 950) == 4
}

test "at 1280 by 800 the game fills the window's width" {
  expect_game(open_in_window(start, 1280, 800), 1280, 770, margin: 0)
}

// From this width, the notebook is beside the picture.
const wide = 1088

type Phase = unbegun | running | guessing | flown

fn open_at(phase: Phase) -> BrowserTab {
  tab = open_saved(match phase {
    :unbegun => start
    :running => routine(until: day_at(16, "15:00"))
    :guessing => last_morning
    :flown => Diary { ..last_morning, suspect: :jago, flown: 4 }
  })

  if phase == :running { tab.click("Resume") }
  tab
}

// The game is about 700 high at its smallest, and a short window may have to scroll a little.
fn most_scrolling(window_height: Int) -> Int {
  if window_height > 860 { 0 } else { max(700 - window_height, 0) + 40 }
}

test "as a wide window is resized, the game stays centered and fits its height" {
  set_time_limit(120s)
  phase = each<Phase>(:unbegun, :running, :guessing, :flown)
  tab = open_at(phase)

  // The sizes are drawn here, since a parameter would open a new tab for each of them.
  var sizes = random.new(Int(phase))
  for _ in 0..40 {
    (width, height) = (wide + sizes.below(3000), 240 + sizes.below(1400))
    tab.resize(width, height)
    wait(250ms)
    game = tab.bounding_box(css("main"))
    expect is_near(game.x + game.width / 2.0, width / 2)
    expect not tab.overflows_horizontally(css("html"))
    expect tab.bounding_box(css("html")).height <= F64(height + most_scrolling(height))

    // It isn't made to fit by being small.
    expect is_near(game.width, width) or game.height >= 0.8 * F64(height)
  }
}

// These were measured on the page as it should be. The pairs are on either side of a width at which
// the layout changes, so a style that stops applying at some sizes shows here.
test "in each of its layouts, the game's parts are where they belong" {
  set_time_limit(120s)

  // After the window come the telescope, the cards and the notebook, as x, y, width and height.
  ((width, height), places) = each(
    ((360, 740), [(11, 369, 338, 158), (11, 709, 338, 254), (11, 975, 338, 577)]),
    ((736, 900), [(20, 506, 696, 321), (20, 1010, 696, 191), (20, 1214, 696, 352)]),
    ((737, 900), [(222, 394, 484, 225), (20, 637, 697, 134), (20, 782, 697, 352)]),
    ((880, 600), [(264, 435, 584, 270), (20, 726, 840, 113), (20, 850, 840, 395)]),
    ((881, 600), [(264, 400, 584, 270), (20, 691, 841, 113), (20, 816, 841, 395)]),
    ((1087, 700), [(324, 459, 728, 336), (20, 819, 1047, 92), (20, 922, 1047, 456)]),
    ((1088, 700), [(211, 308, 459, 213), (20, 539, 660, 134), (692, 56, 376, 622)]),
    ((1200, 1900), [(244, 340, 537, 249), (20, 608, 772, 113), (804, 56, 376, 665)]),
    ((1920, 300), [(627, 308, 459, 213), (436, 539, 660, 134), (1108, 56, 376, 622)]),
    ((3840, 2100), [(927, 818, 1693, 777), (220, 1640, 2436, 92), (2668, 56, 952, 1675)]),
  )

  tab = open_in_window(start, width, height)
  for index, part in [".telescope", ".cards", "aside"] {
    box = tab.bounding_box(css(part))
    (x, y, across, down) = places[index]
    expect is_near(box.x, x) and is_near(box.y, y)
    expect is_near(box.width, across) and is_near(box.height, down)
  }
}
