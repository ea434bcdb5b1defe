// Winding the clock back. The diary is cut short and played again, so no new luck is drawn.
import ./calendar { Tick, season_ticks, ticks_per_hour }
import ./season { Season }

pub const hours_per_press = 4

// The time that one press goes back to, or none if it can't go back at all. It stops at the latest
// weighing, since going past that would lose its dots, or else keep them without the visit's cost.
pub fn target(season: Season) -> Tick? {
  claim (result is none) == (season.now == season_ticks or is_stop(season, season.now))

  // It goes back four hours, or less only if something stops it.
  claim if result is some(earlier) {
    0 < season.now - earlier <= 4 * ticks_per_hour
      and (season.now - earlier == 4 * ticks_per_hour or is_stop(season, earlier))
  }

  // No weighing is undone, and it's no way out of the nest.
  claim if result is some(earlier) {
    every visit in season.notebook.visits { visit.at <= earlier }
  }

  claim if season.rope == :at_nest { result is none }

  weighed_at = season.notebook.weighed_at()
  if season.is_over() or season.now == weighed_at { return none }
  max(season.now - hours_per_press * ticks_per_hour, weighed_at)
}

spec fn is_stop(season: Season, at: Tick) -> Bool {
  at == 0 or any visit in season.notebook.visits { visit.at == at }
}
