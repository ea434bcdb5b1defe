// A whole season, one tick at a time. The same seed and the same moves give the same season.
import random { Rng }
import ./brood { Brood }
import ./calendar { Tick, season_ticks }
import ./clifftop { Clifftop, Patch }
import ./parent { Parent }
import ./weather { Weather }

// The mother is 0, and the father is 1.
type ParentIndex = Int where 0 <= it <= 1

pub type Season {
  pub readonly seed: Int,
  pub readonly now: Tick = 0,
  pub readonly brood: Brood,
  pub readonly parents: [Parent; 2],
  pub readonly clifftop: Clifftop,
  pub readonly grubs_dug: Int,
  rng: Rng,
}
  // Every grub that has been dug up is still in a parent's beak, or has gone to exactly one chick.
  claim @grubs_dug == @parents[0].grubs + @parents[1].grubs + @brood.grubs_eaten()

// The season opens as the mother lands with the first beakful, and the father sets out.
pub fn Season.new(seed: Int) -> Season {
  var rng = random.new(seed), clifftop = Clifftop()
  brood = Brood(edit rng)
  patch = clifftop.open[0]
  grubs_dug = clifftop.dig(patch, weather.on_day(seed, 1))
  parents = [Parent.home_from(patch, grubs_dug), Parent.leaving_for(patch)]
  var season = Season { seed, brood, parents, clifftop, grubs_dug, rng }
  season.begin_feeding(0)
  season
}

pub fn Season.day(self) -> Int { calendar.day_of(@now) }
pub fn Season.weather(self) -> Weather { weather.on_day(@seed, @day()) }
pub fn Season.forecast(self) -> Weather { weather.on_day(@seed, @day() + 1) }
pub fn Season.is_over(self) -> Bool { @now == season_ticks }

pub fn Season.toggle_patch(edit self, patch: Patch) { @clifftop.toggle(patch) }

pub fn Season.tick(edit self) {
  if @is_over() { return }
  @now += 1
  @brood.grow()
  @clifftop.rest()
  @run_errand(0)
  @run_errand(1)
}

fn Season.run_errand(edit self, who: ParentIndex) {
  today = @weather()
  @grubs_dug += @parents[who].travel(edit @clifftop, today)
  if @parents[who].is_offering() {
    @hand_over_grub(who)
  } else if @parents[who].stage == :waiting and @parents[1 - who].stage != :feeding {
    @begin_feeding(who)
  }
}

fn Season.begin_feeding(edit self, who: ParentIndex) {
  @parents[who].step_up_to_nest()
  @brood.clamor(edit @rng)
}

fn Season.hand_over_grub(edit self, who: ParentIndex) {
  next_patch = @patch_for(who)
  _ = @brood.feed(@parents[who].patch.food)
  @parents[who].give_grub(next_patch)
  if @parents[who].grubs == 0 { @brood.settle() }
}

// When two patches are open, the parents take one each.
fn Season.patch_for(self, who: ParentIndex) -> Patch {
  taken = @parents[1 - who].patch
  @clifftop.open.last_where(patch => patch != taken) else taken
}
