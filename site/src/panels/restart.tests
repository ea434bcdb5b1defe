import test_tabs { wait }
import ../playing { middle_of, open_saved, press_at }
import ../rules/diary { Diary }
import ../scene/point { Point }

with test_tabs

const result = Diary { seed: 2, now: 28 * 64, suspect: :jago, flown: 4 }

test "on any screen, clicking on and on in one spot never says yes to losing the season" {
  set_time_limit(120s)

  // On the short screens, the middle of the window is level with the buttons.
  (width, height) = each((1280, 800), (390, 800), (844, 170), (568, 240), (320, 256))
  tab = open_saved(result)
  tab.resize(width, height)
  saved = tab.stored(:local, "season")
  for button in ["Try again", "New brood", "Start over"] {
    reach = 0.4 * tab.bounding_box(button).width
    for across in [-reach, reach] {
      spot = middle_of(tab, button) + Point(across, 10)
      for _ in 0..3 {
        press_at(tab, spot, :mouse)
        wait(600ms)
      }

      expect tab.stored(:local, "season") == saved
      tab.click("Cancel")
      wait(600ms)
    }
  }
}
