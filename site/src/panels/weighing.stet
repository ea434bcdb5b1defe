// At the nest: the weights, and the choice of whom to put back at the front and behind the stone.
import ../clicks
import ../rules/brood { stone_feedings, held_feedings }
import ../rules/calendar
import ../rules/flight { crossing_mark }
import ../rules/names { Name }
import ../rules/notebook { Visit }
import ../rules/placing { Placing, Spot }
import ../rules/reading { Reading }
import ../rules/sighting
import ../scene/nestling
import ../state/game
import ./labels { Ringed, VerdictBadge }

pub view Weighing(visit: Visit) {
  // Nothing moves until the player leaves.
  var chosen = Placing {}

  <clicks.Dialog
    class="weighing"
    aria-label="At the nest"
    on.close={game.play(:put_back(Placing {}))}
  >
    <h2 tabindex="-1" autofocus>"At the nest, day {calendar.day_of(visit.at)}"</h2>
    <p>
      "You can put one chick "
      <strong>"in front"</strong>
      " for {held_feedings} feedings, where it will be noticed and can rest from the jostling."
    </p>
    <p>
      "You can put another " <strong>"behind the stone"</strong> " for {stone_feedings}, where its "
      "call counts for little. A bluffer can learn there that noise doesn't pay, but the wrong chick "
      "goes hungry."
    </p>
    <p>
      "To cross the water, a youngster needs "
      <strong>"{crossing_mark}% of usual"</strong>
      " on the last morning."
    </p>
    <ul>
      for name in Name.all {
        <OnTheScales name={name} found={reading.of_visit(visit, name)} chosen={edit @chosen}/>
      }
    </ul>
    if sighting.chicks(game.season).first_where(chick => chick.stone_for > 0) is some(chick) {
      <p>{chick.stone_report()}</p>
    }
    <div class="leave">
      <clicks.Button class.primary={@chosen != Placing {}} on.click={game.play(:put_back(@chosen))}>
        if @chosen == (Placing {}) {
          "Put them back as they were"
        } else {
          "Put them back as chosen"
        }
      </clicks.Button>
    </div>
  </clicks.Dialog>
}

view OnTheScales(name: Name, found: Reading, edit chosen: Placing) {
  <li>
    <Ringed name={name}/>
    <SpringBalance name={name} found={found}/>
    <strong class="grams">"{found.grams} g"</strong>
    <span class="condition muted">"{found.condition}% of usual"</span>
    <VerdictBadge verdict={found.verdict()}/>
    for spot in Spot.all {
      <clicks.Button
        class="small {spot.name}"
        aria-pressed={@chosen.chick_for(spot) == name}
        on.click={@chosen.toggle(name, spot)}
      >
        "{name.label} {spot.label}"
      </clicks.Button>
    }
  </li>
}

// A chick in a cloth bag. The spring stretches with its weight, and the bag bulges with its
// condition.
view SpringBalance(name: Name, found: Reading) {
  <svg viewBox="-50 0 100 150" aria-hidden="true">
    <g class="load" style.transform="translateY({found.grams / 10}px)">
      <path class="wire" d="M 0 10 V 50 L -22 86 M 0 50 L 22 86"/>
      <g transform="translate(0 128) scale(0.7)">
        <nestling.Portrait
          days_old={found.age / calendar.ticks_per_day}
          is_spent={found.verdict() == :spent}
        />
      </g>
      <path
        style.fill={name.color}
        d="M -22 86 Q 0 96 22 86 C {found.condition - 58} 128 {58 - found.condition} 128 -22 86"
      />
    </g>
    <rect class="barrel" x="-6" y="1" width="12" height="42" rx="4"/>
    <path class="wire" d="M -2 10 h 4 m -4 8 h 4 m -4 8 h 4 m -4 8 h 4"/>
  </svg>
}
