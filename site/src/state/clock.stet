// The clock that drives the season, and its pause and speed.
import ../clicks
import ../rules/calendar { ticks_per_hour }
import ../rules/diary { Diary }
import ./game
import ./saving

const milliseconds_per_tick = 250.0

pub table Pace | times: Int {
  steady       | 1
  brisk        | 2
  hurried      | 4
}

pub var is_playing = false
pub var pace = Pace.steady

// How far the clock is toward the next tick, from 0 to 1. Only the animation uses it.
pub var between_ticks = 0.0

pub fn set_pace(chosen: Pace) { @pace = chosen }

pub fn toggle_pause() {
  @is_playing = not @is_playing
  saving.take_turn_and_save(Diary { ..saving.diary, now: game.season.now })
}

// Stops the clock, whichever window is running it.
pub fn pause() {
  if @is_playing { toggle_pause() } else { saving.take_turn() }
}

// These touch only this window's clock, and save nothing.
internal fn start() { @is_playing = true }
internal fn stop() { @is_playing = false }
internal fn drop_part_tick() { @between_ticks = 0.0 }

task keep_time {
  run while @is_playing and game.season.is_running()

  var last_frame = await Window.next_frame()
  loop {
    now = await Window.next_frame()

    // A hidden tab gets no frames, and the season shouldn't rush on when it comes back.
    elapsed = min(now - last_frame, milliseconds_per_tick)
    last_frame = now
    advance(elapsed * F64(@pace.times) / milliseconds_per_tick)
  }
}

fn advance(ticks: F64) {
  @between_ticks += ticks
  while @between_ticks >= 1.0 {
    @between_ticks -= 1.0
    game.tick()
    has_stopped = not game.season.is_running()
    if has_stopped { clicks.begin_wait() }
    if has_stopped or game.season.now % ticks_per_hour == 0 { save_time_without_turn() }
  }
}

fn save_time_without_turn() {
  // This window may not have heard yet that another has taken a turn.
  saving.give_way()
  if @is_playing {
    saving.save_without_turn(Diary { ..saving.diary, now: game.season.now })
  }
}
