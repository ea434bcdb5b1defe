// Ways to play a whole season, for tests of the game's balance.
import ./calendar { ticks_per_day }
import ./clifftop { Patch }
import ./names { Name }
import ./placing { Placing }
import ./reading
import ./season { Season }

// Whom a warden puts behind the stone.
pub type StonePlan = nobody | loudest_bluffer | quietest

// `days_between_visits` is none for a warden who never ropes down.
pub data Warden {
  rotates_patches: Bool,
  days_between_visits: Int?,
  holds_thinnest: Bool,
  stone: StonePlan = :nobody,
}

pub fn Warden.play(self, seed: Int) -> Season {
  var season = Season(seed)
  season.play(:toggle(:cow_pasture))
  while not season.is_over() {
    if season.now % ticks_per_day == 0 { @plan_day(edit season) }
    if season.rope == :at_nest { season.play(:put_back(@placing(season))) }

    season.tick()
  }

  season
}

fn Warden.plan_day(self, edit season: Season) {
  if @rotates_patches { open_best_patch(edit season) }
  if @days_between_visits is some(gap) and season.day() % gap == 0 { season.play(:rope_down) }
}

fn Warden.placing(self, season: Season) -> Placing {
  front: Name? = if @holds_thinnest { thinnest_chick(season) } else { none }
  visit = season.notebook.visits.last() else panic("the warden is at the nest")
  others = Name.all.filter(name => front != name)
  bluffers = others.filter(name => reading.of_visit(visit, name).verdict() == :bluffing)
  stone: Name? = match @stone {
    :nobody => none
    :loudest_bluffer => bluffers.max_by(name => visit.weighing(name).noise)
    :quietest => others.min_by(name => visit.weighing(name).noise)
  }

  Placing { front, stone }
}

fn thinnest_chick(season: Season) -> Name {
  Name.all.min_by(name => season.brood.chick(name).condition()) else panic("there are four chicks")
}

fn open_best_patch(edit season: Season) {
  closed = Patch.all.filter(patch => not season.clifftop.open.has(patch))
  best = closed.max_by(patch => season.clifftop.beakful(patch, season.weather()) * patch.food)
  season.play(:toggle(best else panic("three patches are always closed")))
}

const absent = Warden { rotates_patches: false, days_between_visits: none, holds_thinnest: false }
const farmer = Warden { ..absent, rotates_patches: true }
pub const attentive = Warden { ..farmer, days_between_visits: 2, holds_thinnest: true }
pub const poor_farmer = Warden { ..attentive, rotates_patches: false }

// The condition of the thinnest chick at the end of the season, averaged over eight broods.
fn Warden.thinnest(self) -> Int {
  seasons = List.filled_by(8, seed => @play(seed))
  seasons.sum(season => season.brood.chick(thinnest_chick(season)).condition()) / seasons.size
}

test "resting the patches matters, but leaves one chick behind" {
  expect absent.thinnest() < 55
  expect 60 <= farmer.thinnest() < 75
}

test "it takes visits to even the brood out, and holding a chick in front is what does it" {
  expect attentive.thinnest() >= 84
  expect Warden { ..attentive, holds_thinnest: false }.thinnest() < 75
}
