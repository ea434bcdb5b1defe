// Giving up the season for a fresh one, which always asks first.
import widgets/dialog
import ../state/clock
import ../state/game

// A finger that taps on and on in one spot wanders by up to this many pixels.
const drift = 16.0

var has_buttons_on_top = false

// This one can be pressed while a clock is running.
pub fn ask_to_start_over(click: PointerEvent) {
  clock.pause()
  ask_for_new_brood(click)
}

pub action ask_for_new_brood(click: PointerEvent) {
  skip if running

  if await confirm(click, "Start with a new brood?", accept: "Leave this brood") {
    game.start_new_brood()
  }
}

pub action ask_to_try_again(click: PointerEvent) {
  skip if running

  if await confirm(click, "Try this brood again?", accept: "Back to day 1") { game.try_again() }
}

// The yes must never appear under the click that asked. It's ordinarily below the middle of the
// window, so if the click was too, the buttons go to the top.
fn confirm(click: PointerEvent, question: Str, accept: Str) -> Bool {
  (_, height) = Window.size()
  @has_buttons_on_top = click.client_y + drift > F64(height) / 2.0
  await dialog.confirm(
    question,
    detail: "This season and its notebook will be lost.",
    accept: accept,
    is_destructive: true,
  )
}

pub view Question() {
  <div class.raised={@has_buttons_on_top}>
    <dialog.ConfirmDialog/>
  </div>
}
