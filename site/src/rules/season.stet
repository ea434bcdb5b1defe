// A whole season, one tick at a time. The same seed and the same moves give the same season.
// `play` makes the player's moves, and `tick` sends each parent on its errand. The words that their
// claims use are defined in season_claims.stet.
import random { Rng }
import ./brood { Brood }
import ./calendar { Tick, season_ticks, ticks_per_hour }
import ./clifftop { Clifftop, Patch }
import ./names { Name }
import ./notebook { Notebook, Visit }
import ./parent { Parent }
import ./placing { Placing }
import ./rope { Rope, climb_ticks, visit_ticks }
import ./timetable { next_grub }
import ./weather { Weather }

part season_claims

// The mother is 0, and the father is 1.
type ParentIndex = Int where 0 <= it <= 1

// All that the player can do. They leave the nest by `put_back`. The page never makes `leave_nest`,
// which names only the chick for the front, and is in saves from before there was a stone.
pub type Move = toggle(Patch) | rope_down | leave_nest(Name?) | put_back(Placing)

// The page can't read `brood`. It has to go by the sightings, the notebook and the first flights.
// `last_fed` got the latest grub, if there has been one since the season was opened.
pub type Season {
  pub readonly seed: Int,
  pub readonly now: Tick = 0,
  internal readonly brood: Brood,
  pub readonly parents: [Parent; 2],
  pub readonly clifftop: Clifftop,
  pub readonly grubs_dug: Int,
  pub readonly last_fed: Name? = none,
  pub readonly rope: Rope = :stowed,
  pub readonly notebook: Notebook = Notebook(),
  rng: Rng,
}
  // Every grub that has been dug up is still in a parent's beak, or has gone to exactly one chick.
  claim @grubs_dug == @parents[0].grubs + @parents[1].grubs + @brood.grubs_eaten()
  // The charts work out a chick's age from the date, and that is its true age.
  claim every name: Name { @brood.chick(name).age == name.age_at(@now) }
  // The parents take turns at the nest.
  claim @parents[0].stage != :feeding or @parents[1].stage != :feeding
  // A visit is over in time for the last meal.
  claim @rope == :stowed or @now + @rope.ticks_until_clear() < season_ticks
  // A chick that gets no grub gets no food.
  claim every method { @brood.has_had_no_food_but_grubs(old @brood) }
  // Chicks beg and learn only when `tick` says.
  claim every pub method except [tick] {
    every name: Name {
      @brood.chick(name).has_kept_habit_and_memory((old self).brood.chick(name))
    }
  }
  // A chick becomes `last_fed` only by getting a grub.
  claim every method {
    if @last_fed != old @last_fed and @last_fed is some(name) {
      @brood.grubs_since(old @brood, name) > 0
    }
  }
  // Weights are written down only when `tick` says, and choices only when `play` says.
  claim every method except [tick, play, put_back] { @notebook.visits == old @notebook.visits }
  // No visit is in the future, and the latest is the last in the notebook.
  claim every visit in @notebook.visits { visit.at <= @notebook.weighed_at() }
  claim if @rope == :at_nest {
    @notebook.weighed_at() == @now
  } else {
    @notebook.weighed_at() <= @now
  }
  // At the nest, the latest visit has no choices yet.
  claim if @rope == :at_nest {
    @notebook.visits.last() is some(visit) and visit.placing == Placing {}
  }
  // Unless a visit displaces it, a held chick keeps the front until its feedings are used up.
  // Each counts as a parent steps up, so the rest of a beakful that a visit interrupted is extra.
  claim every method except [play, put_back] {
    @brood.has_kept_hold(old @brood, Parent.step_up_to_nest.calls.size)
  }
  // Only the player puts a chick behind the stone, and it stays last for as long as it's there.
  claim every method except [play, put_back] {
    if @brood.stone_for > 0 {
      old @brood.stone_for > 0 and @brood.order[3] == old @brood.order[3]
    }
  }
  // Its stay gets shorter by one as each beakful ends, and at no other time.
  claim every method except [play, put_back] {
    @beakfuls_until_freed() == max(old @beakfuls_until_freed() - Brood.settle.calls.size, 0)
  }
  // The feeding that it's counting is one that is under way.
  claim if @brood.stone_counts_feeding { @is_feeding() }

// The season opens as the mother lands with the first beakful, and the father sets out.
pub fn Season.new(seed: Int) -> Season {
  claim result.notebook.visits.is_empty() and result.rope == :stowed
  claim result.brood.stone_for == 0
  claim every Clifftop.dig(_, dug) returned _ { dug == result.parents[0].patch }

  var rng = random.new(seed), clifftop = Clifftop()
  brood = Brood(edit rng)
  patch = clifftop.open[0]
  grubs_dug = clifftop.dig(patch, weather.on_day(seed, 1))
  parents = [Parent.home_from(patch, grubs_dug), Parent.leaving_for(patch)]
  var season = Season { seed, brood, parents, clifftop, grubs_dug, rng }
  season.begin_feeding(0)
  season
}

pub fn Season.day(self) -> Int { calendar.day_of(@now) }
pub fn Season.weather(self) -> Weather { weather.on_day(@seed, @day()) }
pub fn Season.forecast(self) -> Weather { weather.on_day(@seed, @day() + 1) }
pub fn Season.is_over(self) -> Bool { @now == season_ticks }

// The clock stands still while the player is at the nest.
pub fn Season.is_running(self) -> Bool { not @is_over() and @rope != :at_nest }

// A visit has to be over before the young fly.
pub fn Season.can_rope_down(self) -> Bool { @rope == :stowed and @now + visit_ticks < season_ticks }

pub fn Season.forget_last_fed(edit self) { @last_fed = none }

// A move that isn't possible just now does nothing.
pub fn Season.play(edit self, move: Move) {
  claim @has_hurried_nothing(old self)
  claim @has_placed_as_chosen(old self, move)
  claim @has_noted_only_choices(old self, move)
  claim @has_used_rope_as_asked(old self, move)
  claim @has_delayed_grub_just_by_visit(old self, move)

  match move {
    :toggle(patch) => @clifftop.toggle(patch)
    :rope_down => if @can_rope_down() { @rope = :descending(climb_ticks) }
    :leave_nest(front) => @put_back(Placing { front })
    :put_back(placing) => @put_back(placing)
  }
}

fn Season.put_back(edit self, placing: Placing) {
  if @rope != :at_nest { return }
  @brood.put_back(placing)
  @notebook.note_placing(placing)
  @rope = :climbing(climb_ticks)
}

// A quarter of an hour passes. The parents work unless the rope is out.
pub fn Season.tick(edit self) {
  claim terminates
  claim @has_kept_time(old self)
  claim @has_gone_on_with_visit(old self)
  claim @has_weighed_only_at_nest(old self)
  claim @has_fed_on_time(old self)
  claim @has_given_grubs_due(old self)

  // Chicks eat, beg and learn only in a parent's errand, so a visit can't split a feeding in two.
  claim never uses Brood.feed except [Season.run_errand]
  claim never uses Brood.clamor except [Season.run_errand]
  claim never uses Brood.settle except [Season.run_errand]

  // Only the player moves a chick to the front or behind the stone.
  claim never uses Brood.put_back

  if not @is_running() { return }
  @now += 1
  @brood.grow()
  @clifftop.rest()
  if @rope == :stowed {
    @run_errand(0)
    @run_errand(1)
    if @is_over() { @serve_last_meal() }
  } else {
    @rope = @rope.after_tick()
    if @rope == :at_nest { @notebook.weigh(@brood, @now) }
  }
}

// One tick of a parent's round trip: out to a patch, home with a beakful, and a grub at a time.
fn Season.run_errand(edit self, who: ParentIndex) {
  claim @has_fed_only_favorite(old self, who)
  claim @has_taught_once_a_feeding(old self, who)
  claim @has_counted_beakful(old self, who, Brood.settle.calls.size)
  claim @has_moved_only_this_parent(old self, who)

  today = @weather()
  @grubs_dug += @parents[who].travel(edit @clifftop, today)
  if @parents[who].is_offering() {
    @hand_over_grub(who)
  } else if @parents[who].stage == :waiting and @parents[1 - who].stage != :feeding {
    @begin_feeding(who)
  }
}

fn Season.begin_feeding(edit self, who: ParentIndex) {
  proved require @parents[1 - who].stage != :feeding

  @parents[who].step_up_to_nest()
  @brood.clamor(edit @rng)
  @notebook.listen(@brood)
}

fn Season.hand_over_grub(edit self, who: ParentIndex) {
  next_patch = @patch_for(who)
  @last_fed = @brood.feed(@parents[who].patch.food)
  @parents[who].give_grub(next_patch)
  if @parents[who].grubs == 0 { @brood.settle() }
}

// When two patches are open, the parents take one each.
fn Season.patch_for(self, who: ParentIndex) -> Patch {
  claim @clifftop.open.has(result)

  taken = @parents[1 - who].patch
  @clifftop.open.last_where(patch => patch != taken) else taken
}

// On the last evening the parents hand over whatever they have, starting with any that's at the
// nest.
fn Season.serve_last_meal(edit self) {
  claim @parents[0].grubs == 0 and @parents[1].grubs == 0
  claim @grubs_dug == old @grubs_dug

  first: ParentIndex = if @parents[1].stage == :feeding { 1 } else { 0 }
  @empty_beak(first)
  @empty_beak(1 - first)
}

fn Season.empty_beak(edit self, who: ParentIndex) {
  proved require @parents[1 - who].stage != :feeding
  claim @parents[who].grubs == 0 and @parents[1 - who] == old @parents[1 - who]
  claim @grubs_dug == old @grubs_dug

  while @parents[who].grubs > 0 {
    decreases (@parents[who].grubs, @parents[who].ticks_until_giving())

    @run_errand(who)
  }
}
