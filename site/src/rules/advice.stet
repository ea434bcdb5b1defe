// A word of advice for the player. It goes only by what they could see or hear for themselves.
import ./calendar { season_days, ticks_per_day }
import ./names { Name }
import ./season { Season }
import ./weather { Weather }

const quiet = 30

const lore: List<Text> = [
  "The parents can't tell who is hungry. They feed whoever is loudest and nearest the front.",
  "A full mouth can't beg, so a beakful of many small grubs reaches the quiet chicks too.",
  "Begging is hard work, and a thin chick is slow to get its breath back.",
  "A chick that's fed for shouting learns to shout, whether it's hungry or not.",
  "The green bar under each patch shows how much food one trip there brings home.",
]

pub fn for_now(season: Season) -> Text {
  if season.now == 0 { return welcome(season) }
  if about_patches(season) is some(advice) { return advice }
  if about_visits(season) is some(advice) { return advice }
  if season.day() == season_days {
    return "The youngsters are eyeing the ledge. They fly tomorrow."
  }

  if season.forecast() != season.weather() { return about_forecast(season.forecast()) }
  lore[(season.day() - 1) % lore.size]
}

pub proof fn gives_no_weight_away(one: Season, other: Season) {
  require one.looks_like(other)
  claim for_now(one) == for_now(other)
}

fn welcome(season: Season) -> Text {
  first_step = if season.clifftop.open.size == 1 {
    "Open a second feeding patch, and"
  } else {
    "Now"
  }

  "You have {season_days} days to get all four chough chicks strong enough to fly across the bay. {first_step} press Begin."
}

fn about_patches(season: Season) -> Text? {
  clifftop = season.clifftop
  if clifftop.open.first_where(patch => clifftop.is_worn_out(patch)) is some(worn) {
    return "The parents have worn out the {worn.label.lower_ascii()}. Open a patch that has rested."
  }

  if clifftop.open.size == 1 {
    return "Both parents are digging in one patch. Open a second."
  }

  none
}

fn about_visits(season: Season) -> Text? {
  days_since = (season.now - (season.notebook.visits.last()?.at else 0)) / ticks_per_day
  if days_since < 2 or not season.can_rope_down() { return none }
  if Name.all.first_where(name => season.notebook.recent_noise(name) < quiet) is some(name) {
    return "{name.label} has gone quiet. Full, or too tired to ask? Only the scales can tell."
  }

  if days_since < 3 { return none }
  "Nobody has been weighed for {days_since} days, and feathers hide a lot. Is it time to rope down?"
}

table about_forecast(tomorrow: Weather) -> Str {
  :mild => "It turns mild tomorrow, when any rested patch is worth a trip."
  :hot  => "It turns hot tomorrow. The ants will be busy, but the sheep walk and the dunes will bake."
  :wet  => "Rain is coming tomorrow. It brings leatherjackets up in the sheep walk, and sends ants down."
}
