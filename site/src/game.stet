// The season that's being played, the clock that drives it, and the diary in which it's saved.
import storage
import ./clicks
import ./rules/calendar { ticks_per_hour }
import ./rules/diary { Diary, Entry }
import ./rules/names { Name }
import ./rules/season { Move }
import ./rules/winding

const milliseconds_per_tick = 250.0

pub table Pace | times: Int {
  steady       | 1
  brisk        | 2
  hurried      | 4
}

var first_seed = new_seed()

live saved = storage.slot("season", Diary { seed: @first_seed }, on.outside_change: catch_up())

// Each use of a window takes the next turn, which stops the others' clocks even if it leaves the
// diary unchanged.
const turn_key = "turn"
var own_turn = 0
live other_windows = storage.watch(turn_key, on.outside_change: give_way())

pub var season = @saved.value.replay()
pub var is_playing = false
pub var pace = Pace.steady

// How far the clock is toward the next tick, from 0 to 1. Only the animation uses it.
pub var between_ticks = 0.0

pub live visits = @season.notebook.visits
pub live can_wind_back = winding.target(@season) is not none
pub live suspect = @saved.value.suspect
pub live flown = @saved.value.flown

fn new_seed() -> Int { Random.below(1_000_000) }

pub fn set_pace(chosen: Pace) { @pace = chosen }

pub fn toggle_pause() {
  @is_playing = not @is_playing
  save_choice(Diary { ..@saved.value, now: @season.now })
}

// Stops the clock, whichever window is running it.
pub fn pause() {
  if @is_playing { toggle_pause() } else { take_over() }
}

pub fn play(move: Move) {
  @season.play(move)
  entries = @saved.value.entries + [Entry { at: @season.now, move }]
  save_choice(Diary { ..@saved.value, now: @season.now, entries })
}

// The climb takes time, so this also starts the clock.
pub fn rope_down() {
  if not @season.can_rope_down() { return }
  @is_playing = true
  play(:rope_down)
}

pub fn wind_back() {
  earlier = winding.target(@season) else return
  save_choice(@saved.value.wound_back(earlier))
  load()
}

pub fn accuse(name: Name) { save_choice(Diary { ..@saved.value, suspect: name }) }

pub fn note_landing(name: Name) {
  // Another tab may have gone further, or started over, while this one was in the air.
  if @suspect is none or @flown != Int(name) { return }
  save(Diary { ..@saved.value, flown: @flown + 1 })
}

pub fn start_new_brood() { start(new_seed()) }
pub fn try_again() { start(@season.seed) }

fn start(seed: Int) {
  save_choice(Diary { seed })
  load()
}

fn latest_turn() -> Int { Storage.get(:local, turn_key)?.to_int() else 0 }

fn take_over() {
  _ = Storage.set(:local, turn_key, "{latest_turn() + 1}")

  // If storage is full, the turn stays as it was, and this window still plays on.
  @own_turn = latest_turn()
}

fn give_way() {
  if @is_playing and latest_turn() != @own_turn { load() }
}

// Saves what the player has just done in this window.
fn save_choice(diary: Diary) {
  take_over()
  save(diary)
}

// This window may not have heard yet that another has taken over.
fn save_time() {
  give_way()
  if @is_playing { save(Diary { ..@saved.value, now: @season.now }) }
}

// A tab that was asleep may not have heard another's saves. It then takes up the newer season, and
// drops its own change.
fn save(diary: Diary) {
  known = @saved.value
  @saved.change(newest => if newest == known { newest = copy diary })
}

// Takes up the season that another window has saved.
fn catch_up() {
  is_same_brood = @saved.value.seed == @season.seed
  ticks_ahead = @saved.value.now - @season.now

  // That window's last hourly save can cross with this one's taking over, and mustn't undo it.
  plays_on = @is_playing and is_same_brood and ticks_ahead.abs() <= ticks_per_hour
  load()
  @is_playing = plays_on
  if is_same_brood and ticks_ahead > 0 { note_interruption() }
}

fn note_interruption() {
  if not @season.is_running() { clicks.begin_wait() }
}

fn load() {
  @between_ticks = 0.0
  @is_playing = false
  @season = @saved.value.replay()
}

task keep_time {
  run while @is_playing and @season.is_running()

  var last_frame = await Window.next_frame()
  loop {
    now = await Window.next_frame()

    // A hidden tab gets no frames, and the season shouldn't rush on when it comes back.
    elapsed = min(now - last_frame, milliseconds_per_tick)
    last_frame = now
    advance(elapsed * F64(@pace.times) / milliseconds_per_tick)
  }
}

fn advance(ticks: F64) {
  @between_ticks += ticks
  while @between_ticks >= 1.0 {
    @between_ticks -= 1.0
    @season.tick()
    note_interruption()
    if @season.now % ticks_per_hour == 0 or not @season.is_running() { save_time() }
  }
}
