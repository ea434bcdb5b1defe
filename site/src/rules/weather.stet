// The weather, which comes in spells and changes where the grubs can be found.
import random

pub table Weather | label: Str {
  mild            | "Mild"
  hot             | "Hot"
  wet             | "Wet"
}

const days_per_spell = 2

// A season always opens with a mild spell. After that, its seed decides.
pub fn on_day(seed: Int, day: Int) -> Weather {
  spell = (day - 1) / days_per_spell
  if spell == 0 { return :mild }
  var rng = random.stream(seed, spell)
  Weather.all[rng.below(Weather.all.size)]
}

test "a season opens mild, and has every kind of weather in two-day spells" {
  days = List.filled_by(28, index => on_day(1, index + 1))
  expect days[0] == :mild
  expect Weather.all.all(kind => days.has(kind))
  for spell in 0..14 { expect days[2 * spell] == days[2 * spell + 1] }
}
