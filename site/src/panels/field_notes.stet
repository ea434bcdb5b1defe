// The notebook beside the picture, and the button that adds a visit to it.
import icons { Icon }
import widgets/tabs
import ../charts/charts
import ../rules/calendar { ticks_per_hour }
import ../rules/rope { visit_ticks }
import ../state/clock
import ../state/game
import ./records { Records }

table Leaf | label: Str {
  drawn    | "Charts"
  listed   | "Weights"
}

pub view FieldNotes() {
  var leaf = Leaf.drawn

  <aside aria-label="Notebook">
    <header>
      <h2>"Notebook"</h2>
      <button
        class.primary={clock.is_playing}
        disabled={not game.season.can_rope_down()}
        on.click={game.rope_down()}
      >
        <Icon name={icons.weight}/>"Rope down and weigh"
      </button>
    </header>
    <p class="muted">
      "{game.visits.size.with_noun("visit", "visits")} so far. "
      "Each keeps the parents from feeding for {visit_ticks / ticks_per_hour} hours."
    </p>
    <tabs.Tabs
      id="leaves"
      aria-label="Notebook pages"
      items={Leaf.all}
      selected={@leaf}
      on.select={@leaf = value}
    >
      view label(tab) { {tab.label} }
    </tabs.Tabs>
    <tabs.Panel id="leaves" class="leaf">
      match @leaf {
        :drawn => {
          <charts.Growth visits={game.visits}/>
          <charts.Honesty visits={game.visits}/>
        }
        :listed => <Records visits={game.visits}/>
      }
    </tabs.Panel>
  </aside>
}
