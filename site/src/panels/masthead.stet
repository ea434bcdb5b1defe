// The title, the date, the weather and the clock's controls.
import icons { Icon }
import ../game { Pace }
import ../rules/calendar { season_days, season_ticks }
import ../rules/weather { Weather }

pub view Masthead() {
  <header>
    <h1>"Four " <em>"Red"</em> " Gapes"</h1>
    if not game.season.is_over() {
      <Almanac/>
      <Controls/>
    }
  </header>
}

view Almanac() {
  <div class="date">
    <strong>"Day {game.season.day()} of {season_days}"</strong>
    <span class="time muted">{calendar.time_of(game.season.now)}</span>
    <progress aria-label="The season so far" max={season_ticks} value={game.season.now}></progress>
  </div>
  <p class="weather">
    <WeatherIcon weather={game.season.weather()}/>
    <strong>"{game.season.weather().label} today"</strong>
    <span class="muted">"{game.season.forecast().label} tomorrow"</span>
  </p>
}

view WeatherIcon(weather: Weather) {
  match weather {
    :mild => <Icon name={icons.cloud_sun}/>
    :hot => <Icon name={icons.sun}/>
    :wet => <Icon name={icons.cloud_rain}/>
  }
}

view Controls() {
  <div class="row controls">
    <button class="play" class.primary={not game.is_playing} on.click={game.toggle_pause()}>
      if game.is_playing {
        <Icon name={icons.pause}/>
        "Pause"
      } else {
        <Icon name={icons.play}/>
        if game.season.now == 0 { "Begin" } else { "Resume" }
      }
    </button>
    <div class="segmented" role="group" aria-label="Speed">
      for pace in Pace.all {
        <button aria-pressed={game.pace == pace} on.click={game.set_pace(pace)}>
          "{pace.times}×"
        </button>
      }
    </div>
  </div>
}
