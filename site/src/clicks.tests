import test_tabs { BrowserTab, becomes_true, css, wait }
import ./playing { Pointer, at_nest, middle_of, open_game, open_saved, press_at, shown_and_saved }
import ./rules/calendar { day_at }
import ./rules/diary { Diary }

with test_tabs

// What the running clock can put under the pointer.
type Surprise = nest | question

table just_before(surprise: Surprise) -> Diary {
  :nest     => Diary { ..at_nest, now: day_at(11, "06:15") }
  :question => Diary { seed: 2, now: day_at(28, "20:45") }
}

table buttons(surprise: Surprise) -> Str {
  :nest     => ".weighing button"
  :question => ".narrator button"
}

// Runs the clock in `running`, and returns within a twentieth of a second of `tab` showing it.
fn bring(surprise: Surprise, running: BrowserTab, tab: BrowserTab) {
  running.set_frame_rate(20)
  running.click("Resume")
  expect becomes_true(1s, () => tab.count(css(buttons(surprise))) > 0)
}

test "no button that the clock brings takes a click for half a second, and then they do" {
  set_time_limit(120s)
  surprise = each<Surprise>(:nest, :question)
  tab = open_saved(just_before(surprise))
  bring(surprise, if each(true, false) { tab } else { open_game() }, tab)
  before = shown_and_saved(tab)
  labels = tab.texts(css(buttons(surprise)))
  for delay in [0ms, 400ms] {
    wait(delay)
    for label in labels {
      tab.click(label)
      expect shown_and_saved(tab) == before and not tab.is_focused(label)
    }
  }

  wait(110ms)
  expect shown_and_saved(tab) == before
  tab.click(labels[0])
  expect shown_and_saved(tab) != before
}

test "a press that begins too soon does nothing, however late it's let go" {
  set_time_limit(120s)
  surprise = each<Surprise>(:nest, :question)
  tab = open_saved(just_before(surprise))
  bring(surprise, tab, tab)
  before = shown_and_saved(tab)
  spot = middle_of(tab, tab.texts(css(buttons(surprise)))[0])
  pointer = each<Pointer>(:mouse, :finger)
  wait(400ms)
  press_at(tab, spot, pointer, held_for: 200ms)
  expect shown_and_saved(tab) == before

  press_at(tab, spot, pointer)
  expect shown_and_saved(tab) != before
}

test "keys work at once, and so does a click after a reload" {
  surprise = each<Surprise>(:nest, :question)
  tab = open_saved(just_before(surprise))
  bring(surprise, tab, tab)
  label = if surprise == :nest { "Pip in front" } else { "Pip" }
  if each("enter", "space", none) is some(key) {
    tab.press_in(label, key)
  } else {
    tab.reload()
    tab.click(label)
  }

  expect match surprise {
    :nest => tab.attribute(label, "aria-pressed") == "true"
    :question => tab.is_visible("Let Morwen fly")
  }
}

test "Escape leaves the nest at once, with nobody moved" {
  tab = open_saved(just_before(:nest))
  bring(:nest, tab, tab)
  wait(100ms)
  tab.press("escape")
  expect tab.count(css(".weighing")) == 0 and tab.count(css(".held, .stone-count")) == 0
}
