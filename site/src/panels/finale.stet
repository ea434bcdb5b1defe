// The last morning. The player names the bluffer, and then sends the youngsters off one by one.
import ../clicks
import ../rules/flight { Flight }
import ../rules/names { Name }
import ../scene/bay { Bay }
import ../state/game
import ./cards { FlightCards }
import ./narrator { Narrator }
import ./restart

table headline(strong_flights: Int) -> Str {
  0    => "None crossed the water. It was a hard season."
  1    => "Only one crossed the water."
  2    => "Two of the four crossed the water."
  3    => "Three crossed the water, and one was left behind."
  else => "All four crossed the water!"
}

fn unmasking(flights: [Flight], suspect: Name) -> Text {
  bluffers = flight.biggest_bluffers(flights)
  if bluffers.has(suspect) {
    "You were right: {suspect.label} was the biggest bluffer."
  } else {
    "The biggest bluffer was {bluffers[0].label}, and not {suspect.label}."
  }
}

fn commentary(landed: [Flight]) -> Text {
  latest = landed.last() else return "The parents call from the clifftop. The eldest goes first."
  "{latest.name.label} {latest.landing.story}."
}

pub view Finale(flights: [Flight]) {
  live story = commentary(flights[..game.flown])

  // How far the youngster that's in the air has got, from 0 to 1.
  var share = 0.0

  action fly(next: Flight) {
    skip if running

    milliseconds = 2000.0 + 8.0 * F64(next.meters)
    start = await Window.next_frame()
    while @share < 1.0 {
      @share = min((await Window.next_frame() - start) / milliseconds, 1.0)
    }

    @share = 0.0
    game.note_landing(next.name)
  }

  if game.suspect is some(suspect) {
    if flights.get(game.flown) is some(next) {
      <Narrator says={if fly.running { "{next.name.label} jumps…" } else { @story }}>
        if not fly.running {
          <button class="primary" autofocus on.click={fly(next)}>
            "Let {next.name.label} fly"
          </button>
        }
      </Narrator>
    } else {
      <Narrator says="{@story} {unmasking(flights, suspect)}">
        <button on.click={restart.ask_to_try_again(event)}>"Try again"</button>
        <button class="primary" on.click={restart.ask_for_new_brood(event)}>"New brood"</button>
      </Narrator>
    }
  } else {
    <Narrator says="It's time to fly. But first, look at your charts. Who was the biggest bluffer?">
      for name in Name.all {
        <clicks.Button on.click={game.accuse(name)}>{name.label}</clicks.Button>
      }
    </Narrator>
  }
  <div class="bay">
    <Bay flights={flights} progress={F64(game.flown) + @share} weather={game.season.weather()}/>
    if game.flown == flights.size { <Outcome flights={flights}/> }
  </div>
  <FlightCards flights={flights} flown={game.flown}/>
}

view Outcome(flights: [Flight]) {
  <div class="outcome" role="status">
    <h2>{headline(flights.count(flight => flight.is_strong()))}</h2>
    <p>
      "They flew {flights.sum(flight => flight.meters).with_commas()} m in all, on {flights.sum(flight => flight.grubs)} grubs."
    </p>
  </div>
}
