// The clock can put the nest's dialog or the last morning's question under a finger that's on its
// way to another button. So at first, those take no clicks.
import ./game

const wait_milliseconds = 500.0

// When the pointer went down, if its click is still to come.
var pressed_at: F64? = none

pub fn note_press(press: PointerEvent) { @pressed_at = press.time_stamp }

// A click is judged by when its press began. One that a key made has no count, and never waits.
pub fn is_meant(click: PointerEvent) -> Bool {
  began = @pressed_at.take() else click.time_stamp
  click.click_count == 0 or not is_too_soon(began)
}

// A stray press mustn't give its button the focus either, where the next key would press it.
pub fn keep_focus(press: PointerEvent) {
  if is_too_soon(@pressed_at else press.time_stamp) { press.prevent_default() }
}

fn is_too_soon(time: F64) -> Bool {
  game.interrupted_at is some(start) and time < start + wait_milliseconds
}
