// Winding the clock back. The diary is cut short and played again, so no new luck is drawn.
import ./calendar { Tick, season_ticks, ticks_per_hour }
import ./season { Season }

pub const hours_per_press = 4

// The time that one press goes back to, or none if it can't go back at all. It stops at the latest
// weighing, since going past that would lose its dots, or else keep them without the visit's cost.
pub fn target(season: Season) -> Tick? {
  weighed_at = season.notebook.visits.last()?.at else 0
  if season.is_over() or season.now == weighed_at { return none }
  max(season.now - hours_per_press * ticks_per_hour, weighed_at)
}
