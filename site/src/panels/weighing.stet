// At the nest: the weights, and the choice of whom to put back at the front.
import widgets/dialog
import ../game
import ../rules/brood { wedged_feedings }
import ../rules/calendar
import ../rules/names { Name }
import ../rules/notebook { Visit }
import ../rules/reading { Reading }
import ../scene/nestling
import ./labels { Ringed, VerdictBadge }

pub view Weighing(visit: Visit) {
  <dialog.AlertDialog
    class="weighing"
    aria-label="At the nest"
    on.close={game.play(:leave_nest(none))}
  >
    <h2 tabindex="-1" autofocus>"At the nest, day {calendar.day_of(visit.at)}"</h2>
    <p>
      "You can put one chick back at the front, where it will be noticed and can rest from the "
      "jostling. It will stay there for {wedged_feedings} feedings."
    </p>
    <ul>
      for name in Name.all {
        <OnTheScales name={name} found={reading.of_visit(visit, name)}/>
      }
    </ul>
    <button class="ghost" on.click={game.play(:leave_nest(none))}>
      "Put them back as they were"
    </button>
  </dialog.AlertDialog>
}

view OnTheScales(name: Name, found: Reading) {
  <li>
    <Ringed name={name}/>
    <SpringBalance name={name} found={found}/>
    <strong class="grams">"{found.grams} g"</strong>
    <span class="condition muted">"{found.condition}% of usual"</span>
    <VerdictBadge verdict={found.verdict()}/>
    <button class="small" on.click={game.play(:leave_nest(name))}>"{name.label} in front"</button>
  </li>
}

// A chick in a cloth bag. The spring stretches with its weight, and the bag bulges with its
// condition.
view SpringBalance(name: Name, found: Reading) {
  <svg viewBox="-50 0 100 150" aria-hidden="true">
    <g class="load" style.transform="translateY({found.grams / 10}px)">
      <path class="wire" d="M 0 10 V 50 L -22 86 M 0 50 L 22 86"/>
      <g transform="translate(0 128) scale(0.7)">
        <nestling.Portrait
          days_old={found.age / calendar.ticks_per_day}
          is_spent={found.verdict() == :spent}
        />
      </g>
      <path
        style.fill={name.color}
        d="M -22 86 Q 0 96 22 86 C {found.condition - 58} 128 {58 - found.condition} 128 -22 86"
      />
    </g>
    <rect class="barrel" x="-6" y="1" width="12" height="42" rx="4"/>
    <path class="wire" d="M -2 10 h 4 m -4 8 h 4 m -4 8 h 4 m -4 8 h 4"/>
  </svg>
}
