// The end of the season: how far each youngster gets on its first flight, and the truth about it.
import ./brood { Brood }
import ./calendar { season_ticks }
import ./names { Name }
import ./season { Season }

pub table Landing | place: Str | story: Str {
  rocks           | "Rocks"    | "tumbles down to the rocks, and will be fed there for weeks yet"
  sandbar         | "Sandbar"  | "flaps hard, sinks, and just makes the sandbar"
  stack           | "Stack"    | "wobbles, finds the wind, and crosses the water to the stack"
  headland        | "Headland" | "rides the updraft all the way to the headland"
}

// A youngster needs this condition to cross the water.
pub const crossing_mark = 85

table landing_for(condition: Int) -> Landing {
  ..70   => :rocks
  70..85 => :sandbar
  85..95 => :stack
  else   => :headland
}

// `bluff` is how far above its hunger the chick called, averaged over the season's feedings.
pub data Flight { key name: Name, landing: Landing, meters: Int, grubs: Int, bluff: Int }

pub fn Flight.is_strong(self) -> Bool { @landing is :stack | :headland }

pub fn of_season(season: Season) -> List<Flight>? {
  // The flights tell the truth about the chicks, so there are none until the last morning.
  claim (result is none) == (season.now < season_ticks)
  claim if result is some(flights) { flights.map(flight => flight.name) == Name.all }

  // The mark that the player is given is just what it takes to cross.
  claim if result is some(flights) {
    every flight in flights {
      flight.is_strong() == (season.brood.chick(flight.name).condition() >= crossing_mark)
    }
  }

  if season.is_over() { of_brood(season.brood) } else { none }
}

// The eldest goes first.
fn of_brood(brood: Brood) -> List<Flight> {
  Name.all.map(name => {
    chick = brood.chick(name)
    Flight {
      name,
      landing: landing_for(chick.condition()),
      meters: 5 + chick.condition().pow(3) / 3000,
      grubs: chick.grubs,
      bluff: chick.average_bluff(),
    }
  })
}

// There's more than one only in a tie.
pub fn biggest_bluffers(flights: [Flight]) -> List<Name> {
  most = flights.map(flight => flight.bluff).max()
  flights.filter(flight => most == flight.bluff).map(flight => flight.name)
}
