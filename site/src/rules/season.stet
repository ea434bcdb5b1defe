// A whole season, one tick at a time. The same seed and the same moves give the same season.
import random { Rng }
import ./brood { Brood }
import ./calendar { Tick, season_ticks, ticks_per_hour }
import ./clifftop { Clifftop, Patch }
import ./names { Name }
import ./notebook { Notebook, Visit }
import ./parent { Parent }
import ./placing { Placing }
import ./rope { Rope, climb_ticks, visit_ticks }
import ./timetable { next_grub }
import ./weather { Weather }

// The mother is 0, and the father is 1.
type ParentIndex = Int where 0 <= it <= 1

// All that the player can do. They leave the nest by `put_back`. The page never makes `leave_nest`,
// which names only the chick for the front, and is in saves from before there was a stone.
pub type Move = toggle(Patch) | rope_down | leave_nest(Name?) | put_back(Placing)

// What a move chooses, if it's one that leaves the nest.
spec fn Move.placing(self) -> Placing? {
  match self {
    :leave_nest(front) => Placing { front }
    :put_back(placing) => placing
    :toggle(_) | :rope_down => none
  }
}

// The page can't read `brood`. It has to go by the sightings, the notebook and the first flights.
// `last_fed` got the latest grub, if there has been one since the season was opened.
pub type Season {
  pub readonly seed: Int,
  pub readonly now: Tick = 0,
  internal readonly brood: Brood,
  pub readonly parents: [Parent; 2],
  pub readonly clifftop: Clifftop,
  pub readonly grubs_dug: Int,
  pub readonly last_fed: Name? = none,
  pub readonly rope: Rope = :stowed,
  pub readonly notebook: Notebook = Notebook(),
  rng: Rng,
}
  // Every grub that has been dug up is still in a parent's beak, or has gone to exactly one chick.
  claim @grubs_dug == @parents[0].grubs + @parents[1].grubs + @brood.grubs_eaten()
  // The charts work out a chick's age from the date, and that is its true age.
  claim every name: Name { @brood.chick(name).age == name.age_at(@now) }
  // The parents take turns at the nest.
  claim @parents[0].stage != :feeding or @parents[1].stage != :feeding
  // A visit is over in time for the last meal.
  claim @rope == :stowed or @now + @rope.ticks_until_clear() < season_ticks
  // A chick that gets no grub gets no food.
  claim every method { @brood.has_had_no_food_but_grubs(old @brood) }
  // Chicks beg and learn only when `tick` says.
  claim every pub method except [tick] {
    every name: Name {
      @brood.chick(name).has_kept_habit_and_memory((old self).brood.chick(name))
    }
  }
  // A chick becomes `last_fed` only by getting a grub.
  claim every method {
    if @last_fed != old @last_fed and @last_fed is some(name) {
      @brood.grubs_since(old @brood, name) > 0
    }
  }
  // Weights are written down only when `tick` says, and choices only when `play` says.
  claim every method except [tick, play, put_back] { @notebook.visits == old @notebook.visits }
  // No visit is in the future, and the latest is the last in the notebook.
  claim every visit in @notebook.visits { visit.at <= @notebook.weighed_at() }
  claim if @rope == :at_nest {
    @notebook.weighed_at() == @now
  } else {
    @notebook.weighed_at() <= @now
  }
  // At the nest, the latest visit has no choices yet.
  claim if @rope == :at_nest {
    @notebook.visits.last() is some(visit) and visit.placing == Placing {}
  }
  // Unless a visit displaces it, a held chick keeps the front until its feedings are used up.
  // Each counts as a parent steps up, so the rest of a beakful that a visit interrupted is extra.
  claim every method except [play, put_back] {
    @brood.has_kept_hold(old @brood, Parent.step_up_to_nest.calls.size)
  }
  // Only the player puts a chick behind the stone, and it stays last for as long as it's there.
  claim every method except [play, put_back] {
    if @brood.stone_for > 0 {
      old @brood.stone_for > 0 and @brood.order[3] == old @brood.order[3]
    }
  }
  // Its stay gets shorter by one as each beakful ends, and at no other time.
  claim every method except [play, put_back] {
    @beakfuls_until_freed() == max(old @beakfuls_until_freed() - Brood.settle.calls.size, 0)
  }
  // The feeding that it's counting is one that is under way.
  claim if @brood.stone_counts_feeding { @is_feeding() }

// The season opens as the mother lands with the first beakful, and the father sets out.
pub fn Season.new(seed: Int) -> Season {
  claim result.notebook.visits.is_empty() and result.rope == :stowed
  claim result.brood.stone_for == 0
  claim every Clifftop.dig(_, dug) returned _ { dug == result.parents[0].patch }

  var rng = random.new(seed), clifftop = Clifftop()
  brood = Brood(edit rng)
  patch = clifftop.open[0]
  grubs_dug = clifftop.dig(patch, weather.on_day(seed, 1))
  parents = [Parent.home_from(patch, grubs_dug), Parent.leaving_for(patch)]
  var season = Season { seed, brood, parents, clifftop, grubs_dug, rng }
  season.begin_feeding(0)
  season
}

pub fn Season.day(self) -> Int { calendar.day_of(@now) }
pub fn Season.weather(self) -> Weather { weather.on_day(@seed, @day()) }
pub fn Season.forecast(self) -> Weather { weather.on_day(@seed, @day() + 1) }
pub fn Season.is_over(self) -> Bool { @now == season_ticks }

// The clock stands still while the player is at the nest.
pub fn Season.is_running(self) -> Bool { not @is_over() and @rope != :at_nest }

// A visit has to be over before the young fly.
pub fn Season.can_rope_down(self) -> Bool { @rope == :stowed and @now + visit_ticks < season_ticks }

pub fn Season.forget_last_fed(edit self) { @last_fed = none }

spec fn Season.is_feeding(self) -> Bool {
  @parents[0].stage == :feeding or @parents[1].stage == :feeding
}

// How many more beakfuls will end with a chick behind the stone, including one that isn't counted.
spec fn Season.beakfuls_until_freed(self) -> Int {
  has_extra = @brood.stone_for > 0 and @is_feeding() and not @brood.stone_counts_feeding
  @brood.stone_for + if has_extra { 1 } else { 0 }
}

// Whether two seasons agree in all that the player has seen, heard and written down. The chicks'
// weights, stomachs, energy and habits may differ.
pub spec fn Season.looks_like(self, other: Season) -> Bool {
  @now == other.now
    and @weather() == other.weather()
    and @forecast() == other.forecast()
    and @parents == other.parents
    and @rope == other.rope
    and identical(@clifftop, other.clifftop)
    and identical(@notebook, other.notebook)
    and @brood.looks_like(other.brood)
}

// A move that isn't possible just now does nothing.
pub fn Season.play(edit self, move: Move) {
  // No move feeds a chick, hurries a parent or cuts a visit short.
  claim every name: Name { @brood.chick(name) == (old self).brood.chick(name) }
  claim @parents == old @parents
  claim @rope.ticks_until_clear() >= old @rope.ticks_until_clear()
  claim if old @rope == :stowed and @rope != :stowed { @rope.ticks_until_clear() == visit_ticks }

  // Each chosen chick has its place for eight feedings, and no other move touches the nest.
  spec chosen = if old @rope == :at_nest { move.placing() else Placing {} } else { Placing {} }
  claim if chosen == Placing {} { identical(@brood, old @brood) }
  claim @brood.is_as_placed(old @brood, chosen)

  // The stone's eight come after any beakful that the visit interrupted. A chick that's left there
  // comes out just when it would have.
  claim if chosen.stone is not none {
    @beakfuls_until_freed() == if @is_feeding() { 9 } else { 8 }
  } else {
    @brood.stone_for == 0 or @beakfuls_until_freed() == old @beakfuls_until_freed()
  }

  // The choices are noted beside this visit. No move writes down a weight, or changes another
  // visit.
  claim @notebook.visits.size == old @notebook.visits.size
  claim every index, visit in old @notebook.visits {
    is_under_way = old @rope == :at_nest and index == @notebook.visits.size - 1
    @notebook.visits[index] == if is_under_way { Visit { ..visit, placing: chosen } } else { visit }
  }

  // The player can rope down until the last three hours, and can always leave the nest.
  spec starts_visit =
    move == :rope_down and old @rope == :stowed and old @now + 3 * ticks_per_hour < season_ticks
  claim if starts_visit {
    @rope is :descending(_)
  } else if move.placing() is not none and old @rope == :at_nest {
    @rope is :climbing(_)
  } else {
    @rope == old @rope
  }

  claim if not starts_visit { next_grub(self) == next_grub(old self) }

  // A visit puts the next grub back by exactly three hours, if the season has that long left.
  // Otherwise that grub comes with the last meal, or never.
  claim if starts_visit {
    next_grub(old self) is some(due)
      and if due + 3 * ticks_per_hour <= season_ticks {
        next_grub(self) == due + 3 * ticks_per_hour
      } else {
        next_grub(self) is none or next_grub(self) == season_ticks
      }
  }

  // Even on the last evening, no visit is free.
  claim if starts_visit and next_grub(self) is some(late) {
    next_grub(old self) is some(due) and due < late
  }

  match move {
    :toggle(patch) => @clifftop.toggle(patch)
    :rope_down => if @can_rope_down() { @rope = :descending(climb_ticks) }
    :leave_nest(front) => @put_back(Placing { front })
    :put_back(placing) => @put_back(placing)
  }
}

fn Season.put_back(edit self, placing: Placing) {
  if @rope != :at_nest { return }
  @brood.put_back(placing)
  @notebook.note_placing(placing)
  @rope = :climbing(climb_ticks)
}

pub fn Season.tick(edit self) {
  // The clock stops at the nest and on the last morning, and nowhere else.
  claim if old @rope == :at_nest or old @now == season_ticks {
    identical(self, old self)
  } else {
    @now == old @now + 1
  }

  claim terminates

  // Weights are written down only on reaching the nest, and they're the chicks' true weights.
  claim if old @rope != :at_nest and @rope == :at_nest {
    @has_just_weighed(old @notebook)
  } else {
    @notebook.visits == old @notebook.visits
  }

  // Only the player puts the rope out.
  claim if old @rope == :stowed { @rope == :stowed }

  // Going down can only end at the nest, so every visit weighs the chicks, and just once.
  claim if old @rope != :at_nest {
    (old @rope is :descending(_)) == (@rope is :descending(_) | :at_nest)
  }

  // While the rope is out, no chick is fed and the parents get no nearer to feeding one. It comes
  // in by one tick at a time.
  claim if old @rope != :stowed { @parents == old @parents and @grubs_dug == old @grubs_dug }
  claim if old @rope != :stowed {
    every name: Name {
      @brood.chick(name).grubs == (old self).brood.chick(name).grubs
    }
  }

  claim if old @rope != :at_nest {
    @rope.ticks_until_clear() == max(old @rope.ticks_until_clear() - 1, 0)
  }

  // The next grub comes just when the timetable says, and until then the timetable doesn't change.
  claim if old @is_running() {
    (@brood.grubs_eaten() > old @brood.grubs_eaten()) == (next_grub(old self) == @now)
  }

  claim if @brood.grubs_eaten() == old @brood.grubs_eaten() {
    next_grub(self) == next_grub(old self)
  }

  // A grub that's due goes to the chick that was the favorite as the tick began. The last tick may
  // have several, and `run_errand` claims that each goes to the favorite of the moment.
  claim if not @is_over() {
    every name: Name {
      @brood.grubs_since(old @brood, name) == (old self).grubs_due_to(name)
    }
  }

  // Every grub comes by a parent's errand.
  claim never uses Brood.feed except [Season.run_errand]

  // Chicks beg and learn only in an errand, so a visit can't split a feeding in two.
  claim never uses Brood.clamor except [Season.run_errand]
  claim never uses Brood.settle except [Season.run_errand]

  // Only the player moves a chick to the front or behind the stone.
  claim never uses Brood.put_back

  // No grub is left in a beak when the season ends.
  claim if @is_over() and not (old self).is_over() { @brood.grubs_eaten() == @grubs_dug }

  if not @is_running() { return }
  @now += 1
  @brood.grow()
  @clifftop.rest()
  if @rope == :stowed {
    @run_errand(0)
    @run_errand(1)
    if @is_over() { @serve_last_meal() }
  } else {
    @rope = @rope.after_tick()
    if @rope == :at_nest { @notebook.weigh(@brood, @now) }
  }
}

// Whether the notebook is the earlier one, and then one visit that has the weights as they are now.
spec fn Season.has_just_weighed(self, earlier: Notebook) -> Bool {
  visit = @notebook.visits.last() else return false
  @notebook.visits == earlier.visits + [visit]
    and visit.at == @now
    and every name: Name { @brood.chick(name).weighs(visit.weighing(name).milligrams) }
}

// The parent that will hand over a grub in the next tick.
spec fn Season.giver(self) -> Parent? {
  if @rope != :stowed { return none }
  if @parents[0].is_about_to_give() { return @parents[0] }
  if @parents[1].is_about_to_give() { @parents[1] } else { none }
}

spec fn Season.grubs_due_to(self, name: Name) -> Int {
  if @giver() is not none and name == @brood.favorite() { 1 } else { 0 }
}

fn Season.run_errand(edit self, who: ParentIndex) {
  spec is_giving = old @parents[who].is_about_to_give()
  spec favorite = old @brood.favorite()
  spec food = old @parents[who].patch.food
  claim every name: Name {
    @brood.grubs_since(old @brood, name) == if is_giving and name == favorite { 1 } else { 0 }
  }

  // The chosen chick gets the food in this parent's kind of grub.
  claim if is_giving {
    @brood.chick(favorite).has_swallowed((old self).brood.chick(favorite), food)
  }

  // Each chick learns once from a feeding, when the last grub of the beakful has been given.
  claim every name: Name {
    (chick, earlier) = (@brood.chick(name), (old self).brood.chick(name))
    if old @parents[who].grubs > 0 and @parents[who].grubs == 0 {
      chick.has_learned(earlier)
    } else if old @parents[who].stage != :feeding and @parents[who].stage == :feeding {
      chick.has_begun_feeding(earlier)
    } else {
      chick.has_kept_habit_and_memory(earlier)
    }
  }

  // A beakful ends with its last grub, which is the only time that the stone's count can drop.
  spec is_last_grub = is_giving and old @parents[who].grubs == 1
  claim Brood.settle.calls.size == if is_last_grub { 1 } else { 0 }
  claim @brood.stone_for
    == if is_last_grub { @beakfuls_until_freed() } else { old @brood.stone_for }

  // A laden parent's beak changes only by the grub that it gives.
  claim if old @parents[who].grubs > 0 {
    @parents[who].grubs == old @parents[who].grubs - if is_giving { 1 } else { 0 }
  }

  // A parent that isn't giving gets one tick further, unless it has to wait for its mate.
  claim if not is_giving {
    @parents[who].ticks_until_laden() == max(old @parents[who].ticks_until_laden() - 1, 0)
  }

  claim if not is_giving and @parents[1 - who].stage != :feeding {
    @parents[who].ticks_until_giving() == old @parents[who].ticks_until_giving() - 1
  }

  claim @parents[1 - who] == old @parents[1 - who]
  claim if @parents[1 - who].stage == :feeding { identical(@brood, old @brood) }

  today = @weather()
  @grubs_dug += @parents[who].travel(edit @clifftop, today)
  if @parents[who].is_offering() {
    @hand_over_grub(who)
  } else if @parents[who].stage == :waiting and @parents[1 - who].stage != :feeding {
    @begin_feeding(who)
  }
}

// On the last evening the parents hand over whatever they have, starting with any that's at the
// nest.
fn Season.serve_last_meal(edit self) {
  claim @parents[0].grubs == 0 and @parents[1].grubs == 0
  claim @grubs_dug == old @grubs_dug

  first: ParentIndex = if @parents[1].stage == :feeding { 1 } else { 0 }
  @empty_beak(first)
  @empty_beak(1 - first)
}

fn Season.empty_beak(edit self, who: ParentIndex) {
  proved require @parents[1 - who].stage != :feeding
  claim @parents[who].grubs == 0 and @parents[1 - who] == old @parents[1 - who]
  claim @grubs_dug == old @grubs_dug

  while @parents[who].grubs > 0 {
    decreases (@parents[who].grubs, @parents[who].ticks_until_giving())

    @run_errand(who)
  }
}

fn Season.begin_feeding(edit self, who: ParentIndex) {
  proved require @parents[1 - who].stage != :feeding

  @parents[who].step_up_to_nest()
  @brood.clamor(edit @rng)
  @notebook.listen(@brood)
}

fn Season.hand_over_grub(edit self, who: ParentIndex) {
  next_patch = @patch_for(who)
  @last_fed = @brood.feed(@parents[who].patch.food)
  @parents[who].give_grub(next_patch)
  if @parents[who].grubs == 0 { @brood.settle() }
}

// When two patches are open, the parents take one each.
fn Season.patch_for(self, who: ParentIndex) -> Patch {
  claim @clifftop.open.has(result)

  taken = @parents[1 - who].patch
  @clifftop.open.last_where(patch => patch != taken) else taken
}
