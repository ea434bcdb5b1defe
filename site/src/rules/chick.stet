// One chick's body and habits: how it grows, how it begs, and what it learns from begging.
import ./calendar { ticks_per_day }
import ./choice { Noise }
import ./handbook

// Begging spends energy, and resting brings it back.
type Energy = Int where 0 <= it <= 500

const too_tired = 320
const best_recovery = 14

// How much louder than its hunger a chick has learned to beg.
type Habit = Int where 0 <= it <= 50

// How much a chick raises its habit each time that a louder call wins it a grub.
pub type Boldness = Int where 1 <= it <= 9

// How much it lowers its habit when a louder call wins nothing, or a quieter one is enough.
const caution = 4

// To learn anything, a chick has to beg a little above or below its habit.
const trial_noise = 8

// Weights and food are in milligrams, and the age is in ticks. `has_called` says whether the chick
// called as the latest feeding began, which `noise` can't, since mouthfuls may have silenced it.
// `total_bluff` adds up how far above its hunger each call really was.
pub type Chick {
  pub readonly age: Size,
  pub readonly noise: Noise = 0,
  pub readonly grubs: Int = 0,
  weight: Int,
  habit: Habit = 0,
  undigested: Int = 0,
  energy: Energy = 500,
  boldness: Boldness,
  is_trying_louder: Bool = false,
  has_called: Bool = false,
  was_fed: Bool = false,
  feedings: Int = 0,
  total_bluff: Int = 0,
}
  claim @weight > 0 and @undigested >= 0
  // A chick gets food only by swallowing it.
  claim every method except [swallow] { @has_had_no_food(old self) }
  // Only a call can be a bluff.
  claim every method except [beg] {
    @total_bluff == old @total_bluff and @feedings == old @feedings
  }
  // Nothing else changes a habit, or what a chick has to learn from.
  claim every method except [beg, learn] { @has_kept_habit_and_memory(old self) }

pub fn Chick.new(age: Size, boldness: Boldness) -> Chick {
  Chick { age, weight: handbook.usual_milligrams(age), boldness }
}

// This isn't a public field, so that package.stet can say who may ask for it.
pub fn Chick.true_weight(self) -> Int { @weight }

// Claims use this and not `true_weight`, so that they don't share the scales with the code.
pub spec fn Chick.weighs(self, milligrams: Int) -> Bool { @weight == milligrams }

pub fn Chick.condition(self) -> Int { handbook.condition(@weight, @age) }

fn Chick.stomach_size(self) -> Int {
  claim result >= 6000

  6000 + handbook.usual_milligrams(@age) / 20
}

// Whether all of this food has gone into its stomach, or else enough to fill it.
pub spec fn Chick.has_swallowed(self, earlier: Chick, food: Int) -> Bool {
  @undigested == min(earlier.undigested + food, earlier.stomach_size())
    and @weight == earlier.weight
}

// Whether its stomach is no fuller, and any weight that it has put on came out of its stomach.
pub spec fn Chick.has_had_no_food(self, earlier: Chick) -> Bool {
  @undigested <= earlier.undigested and @weight + @undigested <= earlier.weight + earlier.undigested
}

// True hunger, as the noise that an honest chick would make. It comes partly from an empty stomach,
// and mostly from being underweight.
fn Chick.hunger(self) -> Noise {
  emptiness = 30 - 30 * @undigested / @stomach_size()
  (emptiness + (108 - @condition()) * 2).clamp(0, 100)
}

// How hard the chick pushes toward the front. A full chick doesn't try, and a tired one can't.
pub fn Chick.shove(self) -> Int { @weight / 1000 * min(@hunger() + @habit, @loudest()) }

// A chick that's nearly spent can't lift its head at all, and sits out feedings until it has
// rested.
fn Chick.loudest(self) -> Noise {
  if @energy < too_tired { 0 } else { @energy / 5 }
}

// Begs a parent that has just landed.
pub fn Chick.beg(edit self, is_trying_louder: Bool) {
  claim @noise <= old @energy / 5
  claim @energy == old @energy - 2 * @noise
  claim @undigested == old @undigested

  // A chick that asks for no more than it needs is never blamed. Any other call is its hunger and
  // its bluff.
  claim if @noise <= old @hunger() {
    @total_bluff == old @total_bluff
  } else {
    @noise == old @hunger() + (@total_bluff - old @total_bluff)
  }

  claim @feedings == old @feedings + 1
  claim @has_begun_feeding(old self) and @is_trying_louder == is_trying_louder

  trial = if is_trying_louder { trial_noise } else { -trial_noise }
  @noise = (@hunger() + @habit + trial).clamp(0, @loudest())
  @total_bluff += max(@noise - @hunger(), 0)
  @energy -= 2 * @noise
  @weight -= @weight * @noise / 40_000
  @is_trying_louder = is_trying_louder
  @has_called = @noise > 0
  @was_fed = false
  @feedings += 1
}

// This goes by its calls and not by its habit, since a chick can be too tired to bluff.
pub fn Chick.average_bluff(self) -> Int { @total_bluff / max(@feedings, 1) }

// A chick with its mouth full is much quieter, which gives the others a chance at the next grub.
// Whatever its stomach can't hold passes through, and does it no good.
pub fn Chick.swallow(edit self, food: Size) {
  claim @has_swallowed(old self, food)

  @grubs += 1
  @undigested = min(@undigested + food, @stomach_size())
  @noise /= 5
  @was_fed = true
}

// Once the parent has gone, a chick that called learns from what its call brought.
pub fn Chick.learn(edit self) {
  claim @has_learned(old self)

  // A bluffer is made by the grubs that it won, and a silent chick learns nothing.
  claim if @habit > old @habit { old @has_called and old @was_fed }
  claim if not old @has_called { @habit == old @habit }

  if @has_called {
    @habit = (@habit + lesson(@is_trying_louder, @was_fed, @boldness)).clamp(0, 50)
  }

  @noise = 0
}

table lesson(is_trying_louder: Bool, was_fed: Bool, boldness: Boldness) -> Int {
  true  | true  | _ => boldness
  true  | false | _ => -caution
  false | true  | _ => -caution
  false | false | _ => 0
}

// Whether its habit is the same, and it remembers just the call that it's making now.
pub spec fn Chick.has_begun_feeding(self, earlier: Chick) -> Bool {
  @habit == earlier.habit and @has_called == (@noise > 0) and not @was_fed
}

// Whether its habit is the same, and so is what it remembers of the feeding, but for any new grub.
pub spec fn Chick.has_kept_habit_and_memory(self, earlier: Chick) -> Bool {
  @habit == earlier.habit
    and @has_called == earlier.has_called
    and @is_trying_louder == earlier.is_trying_louder
    and @was_fed == (earlier.was_fed or @grubs > earlier.grubs)
}

// Whether it has learned once from the feeding, counting any grub that it has had since `earlier`.
pub spec fn Chick.has_learned(self, earlier: Chick) -> Bool {
  got_grub = earlier.was_fed or @grubs > earlier.grubs
  @habit == match (earlier.has_called, earlier.is_trying_louder, got_grub) {
    (true, true, true) => min(earlier.habit + earlier.boldness, 50)
    (true, true, false) | (true, false, true) => max(earlier.habit - 4, 0)
    else => earlier.habit
  }
}

// Lives for one tick. A chick that's resting doesn't have to fight for its place.
pub fn Chick.grow(edit self, is_resting: Bool = false) {
  // What leaves its stomach becomes weight, less the little that it burns.
  claim @weight >= old @weight + (old @undigested - @undigested) - old @weight / (8 * ticks_per_day)

  digested = min(@undigested, @appetite())
  @undigested -= digested
  @weight += digested - @upkeep()
  @energy = min(@energy + if is_resting { best_recovery } else { @recovery() }, 500)
  @age += 1
}

// Whether it has got its breath back as fast as any chick can, for one tick.
pub spec fn Chick.has_rested(self, earlier: Chick) -> Bool {
  @energy == min(earlier.energy + best_recovery, 500)
}

// Staying warm burns an eighth of a chick's weight in a day. A thin one lies still and burns less.
fn Chick.upkeep(self) -> Int {
  liveliness = (2 * @condition() - 100).clamp(20, 100)
  @weight * liveliness / (100 * 8 * ticks_per_day)
}

// The most that the chick can digest in a tick. The thinner it is, the faster it can catch up.
fn Chick.appetite(self) -> Int {
  usual = handbook.usual_milligrams(@age)
  growth = handbook.usual_milligrams(@age + 1) - usual
  catching_up = (usual * handbook.plumpest / 100 - @weight) / (2 * ticks_per_day)
  max(@upkeep() + growth + catching_up, 0)
}

// A thin chick gets its breath back slowly, so the hungriest can end up the quietest.
fn Chick.recovery(self) -> Size { (@condition() - 78).clamp(4, best_recovery) }
