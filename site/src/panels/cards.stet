// A card for each chick, with what can be seen from the clifftop and what the last visit found.
import ../rules/calendar
import ../rules/flight { Flight }
import ../rules/reading
import ../rules/sighting { Sighting }
import ../state/game
import ./labels { Ringed, VerdictBadge }

pub view Cards() {
  <ul class="cards" aria-label="The chicks">
    for chick in sighting.chicks(game.season) { <Card chick={chick}/> }
  </ul>
}

view Card(chick: Sighting) {
  live noise = game.season.notebook.recent_noise(chick.name)
  live history = reading.history(game.visits, chick.name)

  <li>
    <div><Ringed name={chick.name}/><span class="age muted">"{chick.days_old} days old"</span></div>
    <div>
      <span class="noise">"Noise {@noise}"</span>
      <span class="meter">
        <span style.width="{@noise}%" style.background={chick.name.color}></span>
      </span>
      <span class="eaten">{chick.grubs.with_noun("grub", "grubs")}</span>
    </div>
    <div class="weighed">
      if @history.last() is some(latest) {
        <span class="latest">
          <strong>"{latest.grams} g"</strong>", day {calendar.day_of(latest.at)}"
        </span>
        <VerdictBadge verdict={latest.verdict()}/>
      } else {
        <span class="latest muted">"Not weighed yet"</span>
      }
    </div>
  </li>
}

// On the last morning, each card tells the truth about its chick once it has landed.
pub view FlightCards(flights: [Flight], flown: Int) {
  <ul class="cards" aria-label="The flights">
    for index, flight in flights {
      <li class="flight">
        <div>
          <Ringed name={flight.name}/>
          if index < flown {
            <strong class="distance">"{flight.landing.place}, {flight.meters} m"</strong>
          }
        </div>
        if index < flown {
          <span class="truth">
            "Ate {flight.grubs.with_noun("grub", "grubs")}. Its average bluff was {flight.bluff} above its hunger."
          </span>
          visits = game.visits.count(visit => visit.placing.stone == flight.name)
          if visits > 0 {
            <span class="stone-visits">
              "You put it behind the stone at {visits.with_noun("visit", "visits")}."
            </span>
          }
        } else {
          <span class="muted">"Yet to land"</span>
        }
      </li>
    }
  </ul>
}
