// A button for each patch, which opens or closes it and says what a trip there would bring home.
import widgets/toasts
import ../rules/clifftop { Patch }
import ../state/game

// The meters are full at the best beakful there is, which is five leatherjackets.
const most_food = 5 * Patch.sheep_walk.food

table character(patch: Patch) -> Str {
  :ant_bank    => "tiny, hide in rain"
  :sheep_walk  => "fat, best in rain"
  :cow_pasture => "any weather"
  :old_wall    => "huge, but few"
  :dunes       => "far, hide in heat"
}

pub fn toggle(patch: Patch) {
  if game.season.clifftop.is_last_open(patch) {
    toasts.show("The parents need somewhere to dig. Open another patch first.")
  } else {
    game.play(:toggle(patch))
  }
}

pub view Gates() {
  <div class="gates" role="group" aria-label="Feeding patches">
    for patch in Patch.all { <Gate patch={patch}/> }
  </div>
}

view Gate(patch: Patch) {
  live is_open = game.season.clifftop.open.has(patch)
  live is_worn = @is_open and game.season.clifftop.is_worn_out(patch)
  live grubs = game.season.clifftop.beakful(patch, game.season.weather())

  <button
    class="plain"
    class.worn={@is_worn}
    aria-label={patch.label}
    aria-describedby="about-{patch.name}"
    aria-pressed={@is_open}
    on.click={toggle(patch)}
  >
    <span class="state">
      if @is_worn { "Worn out" } else if @is_open { "Open" } else { "Resting" }
    </span>
    <strong>{patch.label}</strong>
    <span class="about" id="about-{patch.name}">
      <span class="beakful">{patch.count_grubs(@grubs)}</span>
      <span class="character">{character(patch)}</span>
    </span>
    <span class="meter"><span style.width="{100 * @grubs * patch.food / most_food}%"></span></span>
  </button>
}
