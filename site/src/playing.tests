// Steps that the page tests share.
import json
import test_tabs { BrowserTab, open_tab, wait }
import ./rules/clifftop { Patch }
import ./rules/diary { Diary, Entry }

// At four frames a second, each frame is one tick at the slowest speed.
pub fn open_game() -> BrowserTab {
  tab = open_tab("/")
  tab.set_frame_rate(4)
  tab
}

pub fn climb_down(tab: BrowserTab) {
  tab.click("Rope down and weigh")
  wait(2.1s)
}

// A season in which the player opens the next patch each day, and lifts Pip every third day.
pub fn routine(until: Int) -> Diary {
  patches: [Patch; 5] = [:cow_pasture, :dunes, :old_wall, :ant_bank, :sheep_walk]
  var entries = List<Entry>()
  for day in 0..28 {
    entries.push(Entry { at: day * 64, move: :toggle(patches[day % 5]) })
    if day % 3 == 2 {
      entries.push(Entry { at: day * 64, move: :rope_down })
      entries.push(Entry { at: day * 64 + 6, move: :leave_nest(:pip) })
    }
  }

  Diary { seed: 2, now: until, entries: entries.filter(entry => entry.at <= until) }
}

pub fn open_saved(diary: Diary) -> BrowserTab {
  tab = open_game()
  tab.store(:local, "season", json.encode(diary))
  tab
}
