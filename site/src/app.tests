import test_tabs { BrowserTab, becomes_true, css, open_tab, wait }
import ./playing { climb_down, open_game, open_saved, put_back, routine, time_in }
import ./rules/calendar { day_at, season_ticks }
import ./rules/diary { Diary }
import ./rules/names { Name }
import ./rules/season { true_brood }
import ./rules/weather { Weather }

with test_tabs

test "the season waits to be begun, with four chicks begging" {
  tab = open_tab("/")
  wait(5s)
  expect tab.is_visible("Day 1 of 28") and tab.is_visible("05:00")
  expect tab.count(css(".nestling.begging")) == 4
  expect tab.is_visible("A parent has 3 leatherjackets to give.")
  expect tab.count(css(".carried")) == 3
}

test "the first visit goes as README.md shows" {
  tab = open_saved(Diary { seed: each(2, 3, 25) })
  climb_down(tab)
  expect time_in(tab) == "06:30" and tab.texts(css(".grams")) == ["111 g", "81 g", "55 g", "36 g"]

  put_back(tab, ["Pip in front"])
  expect tab.texts(css(".held")) == ["Pip"] and tab.count(css(".growth circle")) == 4
  expect becomes_true(5s, () => tab.texts(css(".eaten")).has("1 grub"))
  expect time_in(tab) == "08:45"
}

test "in the middle of a season, each card has its own chick's figures" {
  diary = routine(until: day_at(16, "15:00"))
  season = diary.replay()
  tab = open_saved(diary)
  expect tab.texts(css(".eaten"))
    == Name.all.map(name => "{true_brood(season).chick(name).grubs} grubs")
  expect tab.texts(css(".noise"))
    == Name.all.map(name => "Noise {season.notebook.recent_noise(name)}")

  // On day 15 the usual weights were 275, 264, 249 and 229 g, so only Pip was under 90%.
  expect tab.texts(css(".latest"))
    == ["252 g, day 15", "271 g, day 15", "233 g, day 15", "205 g, day 15"]
  expect tab.texts(css(".verdict")) == ["Doing well", "Bluffing", "Doing well", "Hungry"]
}

// What the cards say, and how each chick is drawn.
fn look_of_brood(tab: BrowserTab) -> (List<Text>, List<Text>) {
  var drawn = List<Text>()
  for name in Name.all {
    for attribute in ["class", "style", "transform"] {
      for selector in [".place.{name.name}", ".{name.name} .nestling"] {
        // A style's parts come in the order in which they were last set.
        value = tab.attribute(css(selector), attribute) else continue
        drawn.push(value.split(';').list().map(part => part.trim()).sorted().join(";"))
      }
    }
  }

  (tab.texts(css(".cards li")), drawn)
}

fn true_grams(diary: Diary) -> List<Int> {
  brood = true_brood(diary.replay())
  Name.all.map(name => brood.chick(name).true_weight() / 1000)
}

test "the cards and the nest stay the same while only the hidden weights change" {
  // Each pair of ticks is the start and the end of a wait between two feedings.
  (start, end) = each(
    (day_at(1, "06:45"), day_at(1, "08:15")),
    (day_at(11, "05:15"), day_at(11, "06:45")),
    (day_at(26, "09:30"), day_at(26, "12:00")),
  )

  expect true_grams(routine(until: start)) != true_grams(routine(until: end))
  before = look_of_brood(open_saved(routine(until: start)))
  tab = open_saved(routine(until: end))
  expect tab.is_visible(calendar.time_of(end))
  expect look_of_brood(tab) == before
}

test "the forecast comes true, and the patches feel it" {
  eve = (List
      .filled_by(27, index => index + 1)
      .first_where(day => weather.on_day(2, day + 1) == :wet))
    else panic("it never rains")
  tab = open_saved(Diary { seed: 2, now: day_at(eve, "20:45") })
  expect tab.is_visible("Wet tomorrow") and not tab.is_visible("Wet today")
  tab.click("Resume")
  wait(1s)
  expect tab.is_visible("Wet today") and tab.count(css(".rain")) == 1
  expect tab.texts(css(".beakful"))[0] == "3 ant grubs"
}

test "each picture has the weather that was forecast for it" {
  (eve, forecast) = (each(2, 28), each<Weather>(:mild, :hot, :wet))
  seeds = List.filled_by(50, seed => seed)
  seed = seeds.first_where(seed => weather.on_day(seed, eve + 1) == forecast)
    else panic("no season has that weather")
  tab = open_saved(Diary { seed, now: day_at(eve, "20:45") })
  expect tab.is_visible("{forecast.label} tomorrow")
  tab.click("Resume")
  wait(1s)
  expect tab.count(css(".weather-{forecast.name} .sky")) == 1
  expect tab.count(css(".rain")) == if forecast == :wet { 1 } else { 0 }
}

test "the game can be played from the keyboard" {
  tab = open_game()
  tab.press("4")
  expect tab.attribute("Old wall", "aria-pressed") == "true"
  tab.press("p")
  expect tab.is_visible("Pause")
  tab.press("r")
  tab.press("r")
  wait(2.1s)
  tab.press("escape")
  wait(5s)
  expect tab.count(css(".growth circle")) == 4
}

test "sound starts off, and a feeding plays through with it on" {
  tab = open_game()
  expect tab.attribute("Sound", "aria-pressed") == "false"
  tab.click("Sound")
  tab.click("Begin")
  wait(2.3s)
  expect tab.attribute("Sound", "aria-pressed") == "true"
    and tab.is_visible("The chicks are waiting.")
}

test "the page fits a phone" {
  tab = open_saved(routine(until: each(day_at(10, "05:00"), season_ticks)))
  tab.resize(360, 740)
  expect not tab.overflows_horizontally(css("html"))
}

test "clicking about at random breaks nothing" {
  set_time_limit(120s)
  tab = open_saved(routine(until: each(0, day_at(28, "17:00"))))
  tab.run_random_steps(40)
  expect tab.count(css("h1")) == 1
}
