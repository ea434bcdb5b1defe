// The title, the date, the weather and the clock's controls.
import icons { Icon }
import ../rules/calendar { season_days, season_ticks }
import ../rules/weather { Weather }
import ../sound
import ../state/clock { Pace }
import ../state/game
import ./help { Help }
import ./restart

pub view Masthead() {
  <header>
    <h1>"Four " <em>"Red"</em> " Gapes"</h1>
    if not game.season.is_over() {
      <Almanac/>
      <Controls/>
    }
    <Tools/>
  </header>
}

view Almanac() {
  <div class="date">
    <strong>"Day {game.season.day()} of {season_days}"</strong>
    <span class="time muted">{calendar.time_of(game.season.now)}</span>
    <progress aria-label="The season so far" max={season_ticks} value={game.season.now}></progress>
  </div>
  <p class="weather">
    <WeatherIcon weather={game.season.weather()}/>
    <strong>"{game.season.weather().label} today"</strong>
    <span class="muted">"{game.season.forecast().label} tomorrow"</span>
  </p>
}

view WeatherIcon(weather: Weather) {
  match weather {
    :mild => <Icon name={icons.cloud_sun}/>
    :hot => <Icon name={icons.sun}/>
    :wet => <Icon name={icons.cloud_rain}/>
  }
}

view Controls() {
  <div class="row controls">
    <button disabled={not game.can_wind_back} on.click={game.wind_back()}>"Wind back"</button>
    <button class="play" class.primary={not clock.is_playing} on.click={clock.toggle_pause()}>
      if clock.is_playing {
        <Icon name={icons.pause}/>
        "Pause"
      } else {
        <Icon name={icons.play}/>
        if game.season.now == 0 { "Begin" } else { "Resume" }
      }
    </button>
    <button class="rope" disabled={not game.season.can_rope_down()} on.click={game.rope_down()}>
      "Rope down"
    </button>
    <div class="segmented" role="group" aria-label="Speed">
      for pace in Pace.all {
        <button aria-pressed={clock.pace == pace} on.click={clock.set_pace(pace)}>
          "{pace.times}×"
        </button>
      }
    </div>
  </div>
}

view Tools() {
  var shows_help = false

  fn show_help() {
    clock.pause()
    @shows_help = true
  }

  <div class="tools">
    <button
      class="ghost icon"
      aria-label="Sound"
      data-tip="Sound"
      aria-pressed={sound.is_on}
      on.click={sound.toggle()}
    >
      <Icon name={if sound.is_on { icons.volume_2 } else { icons.volume_x }}/>
    </button>
    <button
      class="ghost icon"
      aria-label="Start over"
      data-tip="Start over"
      on.click={restart.ask_to_start_over(event)}
    >
      <Icon name={icons.rotate_ccw}/>
    </button>
    <button
      class="ghost icon"
      aria-label="How to play"
      data-tip="How to play"
      on.click={show_help()}
    >
      <Icon name={icons.circle_question_mark}/>
    </button>
  </div>
  if @shows_help { <Help on.close={@shows_help = false}/> }
}
