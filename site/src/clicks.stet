// The half second's wait. The clock can put the nest's dialog or the last morning's question under
// a finger that's on its way to another button. So those are built from the views here, which at
// first take no clicks.
import browser
import widgets/dialog

const wait_milliseconds = 500.0

// These times are in the milliseconds that events are stamped with.
var wait_began_at: F64? = none

// When the pointer went down, if its click is still to come.
var pressed_at: F64? = none

// A running clock has just brought the nest or the last morning. A season that opens there has no
// wait.
pub fn begin_wait() { @wait_began_at = window.performance.now() }

// The page's <main>. A press can begin anywhere in it, before the button that it ends on is there.
pub view Main(children: view(), ...main) {
  <main on.pointerdown={@pressed_at = event.time_stamp} ...>children()</main>
}

pub view Dialog(on.close, children: view(), ...dialog) {
  <dialog.AlertDialog on.close={on.close()} on.mousedown={keep_focus(event)} ...>
    children()
  </dialog.AlertDialog>
}

pub view Button(on.click, children: view(), ...button) {
  <button on.mousedown={keep_focus(event)} on.click={if is_meant(event) { on.click() }} ...>
    children()
  </button>
}

// A click is judged by when its press began. One that a key made has no count, and never waits.
fn is_meant(click: PointerEvent) -> Bool {
  began = @pressed_at.take() else click.time_stamp
  click.click_count == 0 or not is_too_soon(began)
}

// A stray press mustn't move the focus either, or the next key would press the button that it hit.
fn keep_focus(press: PointerEvent) {
  if is_too_soon(@pressed_at else press.time_stamp) { press.prevent_default() }
}

fn is_too_soon(time: F64) -> Bool {
  @wait_began_at is some(start) and time < start + wait_milliseconds
}
