// When the next grub will come, unless the player ropes down first. Only claims use this, and
// `Season.tick` claims that it comes true.
import ./calendar { season_ticks }
import ./parent { Parent }
import ./season { Season }

// A grub that would be too late is served at the last meal, if it has been dug up by then.
pub spec fn next_grub(season: Season) -> Int? {
  (mother, father) = (season.parents[0], season.parents[1])
  back_at_work = season.now + season.rope.ticks_until_clear()
  if back_at_work + ticks_until_laden(mother, father) > season_ticks { return none }
  min(back_at_work + ticks_until_giving(mother, father), season_ticks)
}

spec fn ticks_until_laden(mother: Parent, father: Parent) -> Int {
  min(mother.ticks_until_laden(), father.ticks_until_laden())
}

spec fn ticks_until_giving(mother: Parent, father: Parent) -> Int {
  min(mother.ticks_until_giving(), father.ticks_until_giving())
}
