// Saving the diary, which all of a browser's windows share. Each use of a window takes the next
// turn, and that stops the others' clocks, even if it leaves the diary unchanged.
import storage
import ../clicks
import ../rules/calendar { ticks_per_hour }
import ../rules/diary { Diary }
import ./clock
import ./game

const turn_key = "turn"

var first_seed = game.new_seed()
var own_turn = 0

live saved = storage.slot("season", Diary { seed: @first_seed }, on.outside_change: catch_up())
live other_windows = storage.watch(turn_key, on.outside_change: give_way())

internal live diary = @saved.value

// For what the player has just done in this window.
internal fn take_turn_and_save(diary: Diary) {
  take_turn()
  save_without_turn(diary)
}

// For what happens by itself. A tab that was asleep may not have heard another's saves. It then
// catches up, and drops its own change.
internal fn save_without_turn(diary: Diary) {
  known = @saved.value
  @saved.change(newest => if newest == known { newest = copy diary })
}

internal fn take_turn() {
  _ = Storage.set(:local, turn_key, "{latest_turn() + 1}")

  // If storage is full, the turn stays as it was, and this window still plays on.
  @own_turn = latest_turn()
}

fn latest_turn() -> Int { Storage.get(:local, turn_key)?.to_int() else 0 }

// Pauses at the saved season, if another window has taken a turn while this one's clock was
// running.
internal fn give_way() {
  if clock.is_playing and latest_turn() != @own_turn {
    clock.stop()
    game.load()
  }
}

// Takes up the season that another window has saved.
fn catch_up() {
  is_same_brood = @diary.seed == game.season.seed
  ticks_ahead = @diary.now - game.season.now

  // That window's last hourly save can cross with this one's turn, and mustn't pause it.
  if not is_same_brood or ticks_ahead.abs() > ticks_per_hour { clock.stop() }
  game.load()

  // That window's clock has brought the nest or the last morning here too.
  if is_same_brood and ticks_ahead > 0 and not game.season.is_running() { clicks.begin_wait() }
}
