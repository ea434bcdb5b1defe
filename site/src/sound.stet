// The chicks' begging, for those who turn it on. Each is as loud as it is to its parents.
import browser
import ./rules/sighting { Sighting }
import ./state/clock
import ./state/game

pub var is_on = false

// A browser allows sound only after a click, so this is made when sound is first turned on.
var audio: AudioContext? = none

live now = game.season.now

pub fn toggle() {
  @is_on = not @is_on
  if @audio is none and window.supports("AudioContext") { @audio = AudioContext() }
}

task cheep_each_tick {
  run while @is_on and clock.is_playing and game.season.is_running()
  restart on @now

  context = @audio else return
  for chick in sighting.chicks(game.season) {
    if chick.noise > 0 { cheep(context, chick) }
  }
}

// A quick rise and fall in pitch. Voices deepen with age, and take turns so as not to blur.
fn cheep(context: AudioContext, chick: Sighting) {
  start = context.current_time + 0.055 * F64(chick.place)
  pitch = 3000.0 - 50.0 * F64(chick.days_old)
  loudness = F64(chick.noise) / 100.0

  tone = OscillatorNode(context, type: :triangle)
  tone.frequency.set_value_at_time(0.8 * pitch, start)
  tone.frequency.linear_ramp_to_value_at_time(pitch, start + 0.03)
  tone.frequency.linear_ramp_to_value_at_time(0.65 * pitch, start + 0.13)

  volume = GainNode(context, gain: 0)
  volume.gain.set_value_at_time(0, start)
  volume.gain.linear_ramp_to_value_at_time(0.08 * loudness * loudness, start + 0.02)
  volume.gain.linear_ramp_to_value_at_time(0, start + 0.13)

  tone.connect(volume)
  volume.connect(context.destination)
  tone.start(start)
  tone.stop(start + 0.13)
}
