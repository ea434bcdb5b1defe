// The season that's being played, and all that the player can do to it.
import ../rules/diary { Diary, Entry }
import ../rules/names { Name }
import ../rules/season { Move }
import ../rules/winding
import ./clock
import ./saving

pub var season = saving.diary.replay()

pub live visits = @season.notebook.visits
pub live can_wind_back = winding.target(@season) is not none
pub live suspect = saving.diary.suspect
pub live flown = saving.diary.flown

pub fn play(move: Move) {
  @season.play(move)
  entries = saving.diary.entries + [Entry { at: @season.now, move }]
  saving.take_turn_and_save(Diary { ..saving.diary, now: @season.now, entries })
}

// The climb takes time, so this also starts the clock.
pub fn rope_down() {
  if not @season.can_rope_down() { return }
  clock.start()
  play(:rope_down)
}

pub fn wind_back() {
  earlier = winding.target(@season) else return
  pause_at(saving.diary.wound_back(earlier))
}

pub fn accuse(name: Name) {
  saving.take_turn_and_save(Diary { ..saving.diary, suspect: name })
}

pub fn note_landing(name: Name) {
  // Another tab may have gone further, or started over, while this one was in the air.
  if @suspect is none or @flown != Int(name) { return }
  saving.save_without_turn(Diary { ..saving.diary, flown: @flown + 1 })
}

pub fn start_new_brood() { start(new_seed()) }
pub fn try_again() { start(@season.seed) }

internal fn new_seed() -> Int { Random.below(1_000_000) }

fn start(seed: Int) { pause_at(Diary { seed }) }

fn pause_at(diary: Diary) {
  saving.take_turn_and_save(diary)
  clock.stop()
  load()
}

internal fn tick() { @season.tick() }

// Shows the season just as it was saved. This neither stops nor starts the clock.
internal fn load() {
  clock.drop_part_tick()
  @season = saving.diary.replay()
}
