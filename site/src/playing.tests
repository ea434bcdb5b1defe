// Steps that the page tests share.
import test_tabs { BrowserTab, open_tab, wait }

// At four frames a second, each frame is one tick at the slowest speed.
pub fn open_game() -> BrowserTab {
  tab = open_tab("/")
  tab.set_frame_rate(4)
  tab
}

pub fn climb_down(tab: BrowserTab) {
  tab.click("Rope down and weigh")
  wait(2.1s)
}
