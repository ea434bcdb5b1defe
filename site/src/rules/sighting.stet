// What can be seen and heard from the clifftop. The nest is drawn from this, so that it gives away
// no chick's weight or hunger.
import ./calendar { ticks_per_day }
import ./choice { Noise, Place }
import ./names { Name }
import ./parent { Parent }
import ./season { Season }

// `stone_for` is how many feedings it has left behind the stone, or 0 if it isn't there.
pub data Sighting {
  key name: Name,
  days_old: Int,
  place: Place,
  noise: Noise,
  grubs: Int,
  is_held: Bool,
  stone_for: Size,
}

pub fn Sighting.stone_report(self) -> Text {
  "{@name.label} has {@stone_for.with_noun("feeding", "feedings")} left behind the stone."
}

// The parent that's at the nest. Both keep away while the rope is out.
pub fn feeder(season: Season) -> Parent? {
  if season.rope != :stowed { return none }
  season.parents.first_where(parent => parent.stage == :feeding)
}

pub fn chicks(season: Season) -> List<Sighting> {
  is_mealtime = feeder(season) is not none
  Name.all.map(name => Sighting {
    name,
    days_old: name.age_at(season.now) / ticks_per_day,
    place: season.brood.place_of(name),
    noise: if is_mealtime { season.brood.chick(name).noise } else { 0 },
    grubs: season.brood.chick(name).grubs,
    is_held: season.brood.held_in_front() == name,
    stone_for: if season.brood.behind_stone() == name { season.brood.stone_for } else { 0 },
  })
}

pub proof fn give_no_weight_away(one: Season, other: Season) {
  require one.looks_like(other)
  claim chicks(one) == chicks(other) and feeder(one) == feeder(other)
}
