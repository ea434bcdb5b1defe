// The keyboard shortcuts.
import widgets/shortcuts { Command }
import ./panels/gates
import ./rules/clifftop { Patch }
import ./state/clock
import ./state/game

pub type Shortcut = pause | wind_back | rope_down | gate(Patch)

pub const commands: List<Command<Shortcut>> = [
  Command { id: Shortcut.pause, label: "Pause or resume", keys: "p" },
  Command { id: Shortcut.wind_back, label: "Wind back", keys: "b" },
  Command { id: Shortcut.rope_down, label: "Rope down", keys: "r" },
]
  + Patch.all.map(patch => Command {
    id: Shortcut.gate(patch),
    label: patch.label,
    keys: "{Int(patch) + 1}",
  })

var listener = shortcuts.Listener()

pub fn press(event: KeyEvent) {
  if game.season.is_over() or event.repeat { return }
  shortcut = @listener.press(event, commands) else return
  match shortcut {
    :pause => clock.toggle_pause()
    :wind_back => game.wind_back()
    :rope_down => game.rope_down()
    :gate(patch) => gates.toggle(patch)
  }
}
