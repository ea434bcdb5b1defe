// A season as it's saved: its seed, and what the player did when. It's played again on loading, so
// no saved text can put in a weight or a grub that the rules didn't produce.
import json { Json }
import ./calendar { Tick }
import ./names { Name }
import ./season { Move, Season }

pub data Entry { at: Tick, move: Move }
pub type Flown = Int where 0 <= it <= 4

// On the last morning, the player names a `suspect` as the bluffer, and `flown` counts the flights.
pub data Diary {
  seed: Int,
  now: Tick = 0,
  entries: List<Entry> = [],
  suspect: Name? = none,
  flown: Flown = 0,
}

pub Diary is Json

pub fn Diary.replay(self) -> Season {
  claim terminates

  // The page draws a flight for `last_fed`, and a replay's grubs were all handed over earlier.
  claim result.last_fed is none

  var season = Season(@seed)
  for entry in @entries {
    run_until(edit season, entry.at)
    season.play(entry.move)
  }

  run_until(edit season, @now)
  season.forget_last_fed()
  season
}

// The diary as it stood at an earlier time, with any moves that were made at exactly that time.
pub fn Diary.wound_back(self, to: Tick) -> Diary {
  claim result.seed == @seed and result.now == to
  claim every entry in result.entries { entry.at <= to }

  kept = @entries.find_where(entry => entry.at > to) else @entries.size
  Diary { ..self, now: to, entries: @entries[..kept] }
}

fn run_until(edit season: Season, tick: Tick) {
  while season.now < tick and season.is_running() { season.tick() }
}
