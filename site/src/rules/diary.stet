// A season as it's saved: its seed, and what the player did when. It's played again on loading, so
// no saved text can put in a weight or a grub that the rules didn't produce.
import json { Json }
import ./calendar { Tick }
import ./names { Name }
import ./season { Move, Season }
import ./winding

part proofs/diary

pub data Entry { at: Tick, move: Move }
pub type Flown = Int where 0 <= it <= 4

// On the last morning, the player names a `suspect` as the bluffer, and `flown` counts the flights.
pub data Diary {
  seed: Int,
  now: Tick = 0,
  entries: List<Entry> = [],
  suspect: Name? = none,
  flown: Flown = 0,
}

pub Diary is Json

pub fn Diary.replay(self) -> Season {
  claim terminates

  // The page draws a flight for `last_fed`, and a replay's grubs were all handed over earlier.
  claim result.last_fed is none

  // The season depends on nothing but the seed, the moves and their times.
  claim as_played(@seed, @entries, @now) is some(played) and identical(result, as_opened(played))

  var season = Season(@seed)
  for index, entry in @entries {
    invariant after_moves(@seed, @entries[..index]) is some(played) and identical(played, season)

    run_until(edit season, entry.at)
    season.play(entry.move)
  }

  run_until(edit season, @now)
  season.forget_last_fed()
  season
}

// The diary as it stood at an earlier time, with any moves that were made at exactly that time.
pub fn Diary.wound_back(self, to: Tick) -> Diary {
  claim result.seed == @seed and result.now == to
  claim result.entries == @entries[..result.entries.size]
  claim every entry in result.entries { entry.at <= to }

  kept = @entries.find_where(entry => entry.at > to) else @entries.size
  Diary { ..self, now: to, entries: @entries[..kept] }
}

pub proof fn winding_back_loses_only_later_moves(diary: Diary, to: Tick) {
  require is_true_to_time(diary.seed, diary.entries, diary.now)
  require winding.target(diary.replay()) == to

  // The season opens at the earlier time, with every visit's weights and choices.
  claim if diary.wound_back(to).replay() returns then {
    then.now == to and then.notebook.visits == diary.replay().notebook.visits
  }

  // The moves that are kept are just those up to that time.
  claim every index, entry in diary.entries {
    (index < diary.wound_back(to).entries.size) == (entry.at <= to)
  }

  // So all this holds for the next press too.
  claim is_true_to_time(diary.seed, diary.wound_back(to).entries, to)

  cutting_short(diary.seed, diary.entries, diary.now, diary.wound_back(to).entries.size, to)
}

fn run_until(edit season: Season, tick: Tick) {
  claim identical(left_until(old season, tick), some(season))

  while season.now < tick and season.is_running() {
    invariant identical(left_until(season, tick), left_until(old season, tick))

    season.tick()
  }
}
