// The season that's being played, and the clock that drives it.
import ./rules/season { Move, Season }

const milliseconds_per_tick = 250.0

pub table Pace | times: Int {
  steady       | 1
  brisk        | 2
  hurried      | 4
}

pub var season = Season(Random.below(1_000_000))
pub var is_playing = false
pub var pace = Pace.steady

// How far the clock is toward the next tick, from 0 to 1. Only the animation uses it.
pub var between_ticks = 0.0

pub live visits = @season.notebook.visits

pub fn toggle_pause() { @is_playing = not @is_playing }
pub fn set_pace(chosen: Pace) { @pace = chosen }

pub fn play(move: Move) { @season.play(move) }

// The climb takes time, so this also starts the clock.
pub fn rope_down() {
  if not @season.can_rope_down() { return }
  play(:rope_down)
  @is_playing = true
}

task keep_time {
  run while @is_playing and @season.is_running()

  var last_frame = await Window.next_frame()
  loop {
    now = await Window.next_frame()

    // A hidden tab gets no frames, and the season shouldn't rush on when it comes back.
    elapsed = min(now - last_frame, milliseconds_per_tick)
    last_frame = now
    advance(elapsed * F64(@pace.times) / milliseconds_per_tick)
  }
}

fn advance(ticks: F64) {
  @between_ticks += ticks
  while @between_ticks >= 1.0 {
    @between_ticks -= 1.0
    @season.tick()
  }
}
