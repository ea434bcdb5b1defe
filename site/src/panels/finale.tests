import test_tabs { BrowserTab, becomes_true, css, wait }
import ../playing {
  Pointer, last_morning, let_all_fly, middle_of, narration, open_on_phone, open_saved, press_at,
  routine, saved_diary, with_stone,
}
import ../rules/calendar { day_at, season_ticks }
import ../rules/diary { Diary, visit_at }
import ../rules/placing { Placing }
import ../rules/rope { visit_ticks }
import ../rules/season { true_brood }

with test_tabs

fn outcome(tab: BrowserTab) -> List<Text> { tab.texts(css(".outcome > *")) }

test "the season ends with a flight for each youngster, and the truth about it" {
  tab = open_saved(routine(until: day_at(28, "20:00")))
  expect tab.is_disabled("Rope down and weigh")
  tab.click("Resume")
  wait(2s)
  tab.click("Jago")
  for flown, name in Name.all {
    tab.click("Let {name.label} fly")
    expect narration(tab) == "{name.label} jumps…" and tab.count(css(".distance")) == flown
    wait(6s)
  }

  // A flight is 5 m, and the cube of the chick's condition over 3,000.
  expect Name.all.map(name => true_brood(last_morning.replay()).chick(name).condition())
    == [78, 104, 99, 97]
  expect tab.texts(css(".distance"))
    == ["Sandbar, 163 m", "Headland, 379 m", "Headland, 328 m", "Headland, 309 m"]
  expect tab.texts(css(".truth"))[1] == "Ate 147 grubs. Its average bluff was 42 above its hunger."
  expect tab.attribute(css(".youngster.morwen"), "transform") == "translate(460.0 506.0)"
  expect tab.is_visible("Three crossed the water, and one was left behind.")
  expect tab.is_visible("They flew 1,179 m in all, on 446 grubs.")
  expect narration(tab).ends_with("You were right: Jago was the biggest bluffer.")

  // Nine visits were made, and the end of the season adds no weights of its own.
  expect tab.count(css(".growth circle")) == 9 * 4
}

test "it rains on the last morning if rain was forecast" {
  tab = open_saved(Diary { seed: 3, now: day_at(28, "20:45") })
  expect tab.is_visible("Wet tomorrow")
  tab.click("Resume")
  wait(1s)
  expect tab.count(css(".bay .rain")) == 1
}

test "a wrong guess is corrected, and a reload doesn't give another" {
  tab = open_saved(Diary { ..last_morning, suspect: :pip, flown: 4 })
  tab.reload()
  expect narration(tab).ends_with("The biggest bluffer was Jago, and not Pip.")
}

test "in a tie for the biggest bluffer, either name is right" {
  (suspect, verdict) = each<(Text, Text)>(
    ("Pip", "You were right: Pip was the biggest bluffer."),
    ("Jago", "You were right: Jago was the biggest bluffer."),
    ("Morwen", "The biggest bluffer was Jago, and not Morwen."),
  )

  tab = open_saved(Diary { seed: 25, now: season_ticks })
  tab.click(suspect)
  let_all_fly(tab)
  for name in [Name.jago, Name.pip] {
    expect tab.texts(css(".truth"))[Int(name)].contains("average bluff was 8 above")
  }

  expect narration(tab).ends_with(verdict)
}

fn open_after_flights(diary: Diary) -> BrowserTab {
  open_saved(Diary { ..diary, now: season_ticks, suspect: :jago, flown: 4 })
}

test "with no moves, only one of seed 3's brood crosses" {
  expect outcome(open_after_flights(Diary { seed: 3 }))
    == ["Only one crossed the water.", "They flew 714 m in all, on 323 grubs."]
}

test "with the patches opened in turn and no visits, all four cross" {
  expect outcome(open_after_flights(routine(until: season_ticks, has_visits: false)))
    == ["All four crossed the water!", "They flew 1,252 m in all, on 475 grubs."]
}

test "after the most visits that a season can hold, every dot is drawn, and nobody crosses" {
  var diary = Diary { seed: 2 }
  for visit in 0..149 { diary.entries += visit_at(visit * visit_ticks, Placing {}) }

  tab = open_after_flights(diary)
  expect tab.count(css(".growth circle")) == 596 and tab.count(css(".honesty circle")) == 596
  expect outcome(tab)
    == ["None crossed the water. It was a hard season.", "They flew 21 m in all, on 3 grubs."]
}

test "a late tap on Pause doesn't name a suspect" {
  set_time_limit(120s)
  tab = open_on_phone(Diary { seed: 2, now: day_at(28, "17:00") }, width: 390)
  tab.set_frame_rate(20)
  tab.tap("4×")
  tab.tap("Resume")
  pause = middle_of(tab, "Pause")
  expect becomes_true(2s, () => tab.count(css(".bay")) == 1)
  for delay in [50ms, 150ms, 200ms] {
    wait(delay)
    press_at(tab, pause, :finger)
  }

  if each(false, true) { tab.reload() } else { wait(200ms) }
  expect narration(tab).ends_with("Who was the biggest bluffer?")
  tab.tap("Jago")
  expect saved_diary(tab).suspect == :jago
}

test "clicking on and on through the last flight doesn't erase the result" {
  set_time_limit(120s)
  diary = Diary { seed: 2, now: season_ticks, suspect: :jago, flown: 3 }
  pointer = each<Pointer>(:mouse, :finger)
  tab = if pointer == :finger { open_on_phone(diary, width: 390) } else { open_saved(diary) }
  tab.set_frame_rate(4)
  spot = middle_of(tab, "Let Pip fly")
  for _ in 0..25 {
    press_at(tab, spot, pointer)
    wait(400ms)
  }

  if tab.is_visible("Cancel") { tab.click("Cancel") }
  expected: List<Text> = [
    "Two of the four crossed the water.",
    "They flew 955 m in all, on 345 grubs.",
  ]
  expect outcome(tab) == expected
  tab.reload()
  expect outcome(tab) == expected
}

test "a flight that's in the air when another tab starts over doesn't count in the new season" {
  tab = open_saved(Diary { ..last_morning, suspect: :pip })
  tab.click("Let Morwen fly")
  tab.store(:local, "season", `{"seed":5}`)
  wait(6s)
  expect tab.stored(:local, "season") == `{"seed":5}`
}

fn cards_with_stone(tab: BrowserTab) -> List<Bool> {
  tab.texts(css(".flight")).map(card => card.contains("stone"))
}

test "only Jago's card speaks of the stone, and not until it has landed" {
  diary = Diary { ..with_stone(until: season_ticks), suspect: :jago, flown: 1 }
  expect cards_with_stone(open_saved(diary)) == [false, false, false, false]

  tab = open_saved(Diary { ..diary, flown: 4 })
  expect cards_with_stone(tab) == [false, true, false, false]
  expect tab.is_visible("You put it behind the stone at 1 visit.")
  for index, grubs in [76, 144, 78, 47] {
    expect tab.texts(css(".truth"))[index].starts_with("Ate {grubs} grubs.")
  }
}

test "a card counts every visit that put its chick behind the stone" {
  var diary = Diary { seed: 2, now: season_ticks, suspect: :jago, flown: 4 }
  for day in 3..=27 by 3 {
    stone: Name = if day <= 6 { :morwen } else { :tegen }
    diary.entries += visit_at(day_at(day, "05:00"), Placing { front: :pip, stone })
  }

  expect open_saved(diary).texts(css(".stone-visits"))
    == ["You put it behind the stone at 2 visits.", "You put it behind the stone at 7 visits."]
}
