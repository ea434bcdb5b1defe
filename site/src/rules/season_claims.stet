// What the claims in season.stet mean. Nothing here runs. It says the rules again in words and
// numbers of its own, so don't merge it with the code. `earlier` is the season before the call.
part of season

// ---- A move ----

// No move feeds a chick, hurries a parent or cuts a visit short.
spec fn Season.has_hurried_nothing(self, earlier: Season) -> Bool {
  has_set_out = earlier.rope == :stowed and @rope != :stowed
  every name: Name { @brood.chick(name) == earlier.brood.chick(name) }
    and @parents == earlier.parents
    and @rope.ticks_until_clear() >= earlier.rope.ticks_until_clear()
    and if has_set_out { @rope.ticks_until_clear() == visit_ticks }
}

// Each chosen chick has its place for eight feedings, and no other move touches the nest.
spec fn Season.has_placed_as_chosen(self, earlier: Season, move: Move) -> Bool {
  chosen = earlier.chosen_by(move)

  // The stone's eight come after any beakful that the visit interrupted. A chick that's left there
  // comes out just when it would have.
  is_stone_timed = if chosen.stone is not none {
    @beakfuls_until_freed() == if @is_feeding() { 9 } else { 8 }
  } else {
    @brood.stone_for == 0 or @beakfuls_until_freed() == earlier.beakfuls_until_freed()
  }

  @brood.is_as_placed(earlier.brood, chosen)
    and is_stone_timed
    and if chosen == (Placing {}) { identical(@brood, earlier.brood) }
}

// The choices are noted beside this visit. No move writes down a weight, or changes another visit.
spec fn Season.has_noted_only_choices(self, earlier: Season, move: Move) -> Bool {
  chosen = earlier.chosen_by(move)
  @notebook.visits.size == earlier.notebook.visits.size
    and every index, visit in earlier.notebook.visits {
      is_under_way = earlier.rope == :at_nest and index == @notebook.visits.size - 1
      @notebook.visits[index]
        == if is_under_way { Visit { ..visit, placing: chosen } } else { visit }
    }
}

// The player can rope down until the last three hours, and can always leave the nest.
spec fn Season.has_used_rope_as_asked(self, earlier: Season, move: Move) -> Bool {
  if earlier.starts_visit(move) {
    @rope is :descending(_)
  } else if move.placing() is not none and earlier.rope == :at_nest {
    @rope is :climbing(_)
  } else {
    @rope == earlier.rope
  }
}

// A visit puts the next grub back by exactly three hours, if the season has that long left.
// Otherwise that grub comes with the last meal, or never. No other move changes when it comes.
spec fn Season.has_delayed_grub_just_by_visit(self, earlier: Season, move: Move) -> Bool {
  if not earlier.starts_visit(move) { return next_grub(self) == next_grub(earlier) }
  due = next_grub(earlier) else return false
  is_delayed = if due + 3 * ticks_per_hour <= season_ticks {
    next_grub(self) == due + 3 * ticks_per_hour
  } else {
    next_grub(self) is none or next_grub(self) == season_ticks
  }

  // Even on the last evening, no visit is free.
  is_delayed and if next_grub(self) is some(late) { due < late }
}

spec fn Season.starts_visit(self, move: Move) -> Bool {
  move == :rope_down and @rope == :stowed and @now + 3 * ticks_per_hour < season_ticks
}

// Away from the nest, no move chooses anyone.
spec fn Season.chosen_by(self, move: Move) -> Placing {
  if @rope == :at_nest { move.placing() else Placing {} } else { Placing {} }
}

// What a move chooses, if it's one that leaves the nest.
spec fn Move.placing(self) -> Placing? {
  match self {
    :leave_nest(front) => Placing { front }
    :put_back(placing) => placing
    :toggle(_) | :rope_down => none
  }
}

// ---- A tick ----

// The clock stops at the nest and on the last morning, and nowhere else.
spec fn Season.has_kept_time(self, earlier: Season) -> Bool {
  if earlier.rope == :at_nest or earlier.now == season_ticks {
    identical(self, earlier)
  } else {
    @now == earlier.now + 1
  }
}

// A tick carries on any visit that's under way, but only the player puts the rope out.
spec fn Season.has_gone_on_with_visit(self, earlier: Season) -> Bool {
  if earlier.rope == :stowed { return @rope == :stowed }

  // While the rope is out, no chick is fed and the parents get no nearer to feeding one.
  has_waited = @parents == earlier.parents
    and @grubs_dug == earlier.grubs_dug
    and every name: Name { @brood.chick(name).grubs == earlier.brood.chick(name).grubs }
  if earlier.rope == :at_nest { return has_waited }

  // It comes in by one tick at a time. Going down can only end at the nest, so every visit weighs
  // the chicks, and just once.
  has_waited
    and @rope.ticks_until_clear() == max(earlier.rope.ticks_until_clear() - 1, 0)
    and (earlier.rope is :descending(_)) == (@rope is :descending(_) | :at_nest)
}

// Weights are written down only on reaching the nest, and they're the chicks' true weights.
spec fn Season.has_weighed_only_at_nest(self, earlier: Season) -> Bool {
  if earlier.rope != :at_nest and @rope == :at_nest {
    @has_just_weighed(earlier.notebook)
  } else {
    @notebook.visits == earlier.notebook.visits
  }
}

// Whether the notebook is the earlier one, and then one visit that has the weights as they are now.
spec fn Season.has_just_weighed(self, earlier: Notebook) -> Bool {
  visit = @notebook.visits.last() else return false
  @notebook.visits == earlier.visits + [visit]
    and visit.at == @now
    and every name: Name { @brood.chick(name).weighs(visit.weighing(name).milligrams) }
}

// The next grub comes just when the timetable says, and until then the timetable doesn't change.
spec fn Season.has_fed_on_time(self, earlier: Season) -> Bool {
  (eaten, eaten_before) = (@brood.grubs_eaten(), earlier.brood.grubs_eaten())
  (not earlier.is_running() or (eaten > eaten_before) == (next_grub(earlier) == @now))
    and (eaten != eaten_before or next_grub(self) == next_grub(earlier))
}

// A grub that's due goes to the chick that was the favorite as the tick began. The last tick may
// have several, and `run_errand` claims that each goes to the favorite of the moment.
spec fn Season.has_given_grubs_due(self, earlier: Season) -> Bool {
  // No grub is left in a beak when the season ends.
  if @is_over() {
    return earlier.is_over() or @brood.grubs_eaten() == @grubs_dug
  }

  every name: Name {
    @brood.grubs_since(earlier.brood, name) == earlier.grubs_due_to(name)
  }
}

spec fn Season.grubs_due_to(self, name: Name) -> Int {
  if @giver() is not none and name == @brood.favorite() { 1 } else { 0 }
}

// The parent that will hand over a grub in the next tick.
spec fn Season.giver(self) -> Parent? {
  if @rope != :stowed { return none }
  if @parents[0].is_about_to_give() { return @parents[0] }
  if @parents[1].is_about_to_give() { @parents[1] } else { none }
}

// ---- A parent's errand ----

// If a grub is due, the favorite gets it, with the food in this parent's kind of grub. No other
// chick gets one.
spec fn Season.has_fed_only_favorite(self, earlier: Season, who: ParentIndex) -> Bool {
  is_giving = earlier.parents[who].is_about_to_give()
  favorite = earlier.brood.favorite()
  food = earlier.parents[who].patch.food
  (not is_giving or @brood.chick(favorite).has_swallowed(earlier.brood.chick(favorite), food))
    and every name: Name {
      @brood.grubs_since(earlier.brood, name) == if is_giving and name == favorite { 1 } else { 0 }
    }
}

// Each chick learns once from a feeding, when the last grub of the beakful has been given.
spec fn Season.has_taught_once_a_feeding(self, earlier: Season, who: ParentIndex) -> Bool {
  every name: Name {
    (chick, as_it_was) = (@brood.chick(name), earlier.brood.chick(name))
    if earlier.parents[who].grubs > 0 and @parents[who].grubs == 0 {
      chick.has_learned(as_it_was)
    } else if earlier.parents[who].stage != :feeding and @parents[who].stage == :feeding {
      chick.has_begun_feeding(as_it_was)
    } else {
      chick.has_kept_habit_and_memory(as_it_was)
    }
  }
}

// A beakful ends with its last grub, which is the only time that the stone's count can drop.
// `endings` is how many times the brood was told that one had ended.
spec fn Season.has_counted_beakful(self, earlier: Season, who: ParentIndex, endings: Int) -> Bool {
  if earlier.parents[who].is_about_to_give() and earlier.parents[who].grubs == 1 {
    endings == 1 and @brood.stone_for == @beakfuls_until_freed()
  } else {
    endings == 0 and @brood.stone_for == earlier.brood.stone_for
  }
}

// The parent goes on by one step. Its mate stays as it was, and so does a brood that its mate is
// feeding.
spec fn Season.has_moved_only_this_parent(self, earlier: Season, who: ParentIndex) -> Bool {
  (parent, as_it_was, mate) = (@parents[who], earlier.parents[who], @parents[1 - who])
  is_giving = as_it_was.is_about_to_give()

  // A laden parent's beak changes only by the grub that it gives.
  has_kept_grubs = as_it_was.grubs == 0
    or parent.grubs == as_it_was.grubs - if is_giving { 1 } else { 0 }

  // A parent that isn't giving gets one tick further, unless it has to wait for its mate.
  has_gone_on = parent.ticks_until_laden() == max(as_it_was.ticks_until_laden() - 1, 0)
    and (mate.stage == :feeding
      or parent.ticks_until_giving() == as_it_was.ticks_until_giving() - 1)

  has_kept_grubs
    and (is_giving or has_gone_on)
    and mate == earlier.parents[1 - who]
    and if mate.stage == :feeding { identical(@brood, earlier.brood) }
}

// ---- A season at any one time ----

spec fn Season.is_feeding(self) -> Bool {
  @parents[0].stage == :feeding or @parents[1].stage == :feeding
}

// How many more beakfuls will end with a chick behind the stone, including one that isn't counted.
spec fn Season.beakfuls_until_freed(self) -> Int {
  has_extra = @brood.stone_for > 0 and @is_feeding() and not @brood.stone_counts_feeding
  @brood.stone_for + if has_extra { 1 } else { 0 }
}

// Whether two seasons agree in all that the player has seen, heard and written down. The chicks'
// weights, stomachs, energy and habits may differ.
pub spec fn Season.looks_like(self, other: Season) -> Bool {
  @now == other.now
    and @weather() == other.weather()
    and @forecast() == other.forecast()
    and @parents == other.parents
    and @rope == other.rope
    and identical(@clifftop, other.clifftop)
    and identical(@notebook, other.notebook)
    and @brood.looks_like(other.brood)
}
