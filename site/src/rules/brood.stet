// The four chicks in their nest: who is where, and who gets each grub.
import random { Rng }
import ./chick { Boldness, Chick }
import ./choice { Noise, Place }
import ./names { Name }
import ./placing { Placing }

// A chick that's put in front is held there for this many feedings.
pub const held_feedings = 8

// A chick that's put behind the stone stays there for this many.
pub const stone_feedings = 8

// `order` goes from the front of the nest to the back. The first chick is held there for `held_for`
// more feedings, and the last is behind the stone for `stone_for`. One that's under way counts for
// the stone only if the chick was there as it began.
pub type Brood {
  chicks: [Chick; 4],
  pub readonly order: [Name; 4] = [:morwen, :jago, :tegen, :pip],
  pub readonly held_for: Size = 0,
  pub readonly stone_for: Size = 0,
  pub readonly stone_counts_feeding: Bool = false,
}
  // However they jostle, every chick keeps a place in the nest.
  claim every name: Name { @order.has(name) }
  // Stays behind the stone never pile up, and only one that's under way can be counted down.
  claim @stone_for <= 8
  claim if @stone_counts_feeding { @stone_for > 0 }
  // Chicks change places only by jostling or being moved, and never at a parent's whim.
  claim every pub method except [clamor, put_back] { @order == old @order }
  // There's just one way to get a grub, or any food.
  claim every method except [feed] {
    every name: Name {
      @grubs_since(old self, name) == 0 and @chick(name).has_had_no_food((old self).chick(name))
    }
  }
  // Only the start and the end of a feeding touch a habit, or a chick's memory of its call.
  claim every method except [clamor, settle] {
    every name: Name {
      @chick(name).has_kept_habit_and_memory((old self).chick(name))
    }
  }

// One chick is born bold enough to become a real bluffer, and it can be any of them.
pub fn Brood.new(edit rng: Rng) -> Brood {
  var boldness: [Boldness; 4] = [2, 2, 3, 7]
  rng.shuffle(edit boldness)
  Brood {
    chicks: [
      Chick(Name.morwen.age_at(0), boldness[0]),
      Chick(Name.jago.age_at(0), boldness[1]),
      Chick(Name.tegen.age_at(0), boldness[2]),
      Chick(Name.pip.age_at(0), boldness[3]),
    ],
  }
}

pub fn Brood.chick(self, name: Name) -> Chick { @chicks[Int(name)] }

pub fn Brood.place_of(self, name: Name) -> Place {
  @order.find(name) else panic("every chick has a place")
}

pub fn Brood.held_in_front(self) -> Name? {
  if @held_for > 0 { @order[0] } else { none }
}

pub fn Brood.behind_stone(self) -> Name? {
  if @stone_for > 0 { @order[3] } else { none }
}

// Whether the hold has run down by just this many feedings, and kept its chick in front if it
// lasted.
pub spec fn Brood.has_kept_hold(self, earlier: Brood, feedings: Int) -> Bool {
  @held_for == max(earlier.held_for - feedings, 0)
    and (feedings > earlier.held_for or @order[0] == earlier.order[0])
}

pub fn Brood.grubs_eaten(self) -> Int {
  @chicks[0].grubs + @chicks[1].grubs + @chicks[2].grubs + @chicks[3].grubs
}

pub spec fn Brood.grubs_since(self, earlier: Brood, name: Name) -> Int {
  @chick(name).grubs - earlier.chick(name).grubs
}

pub spec fn Brood.has_had_no_food_but_grubs(self, earlier: Brood) -> Bool {
  every name: Name {
    grubs = @grubs_since(earlier, name)
    grubs > 0 or (grubs == 0 and @chick(name).has_had_no_food(earlier.chick(name)))
  }
}

fn Brood.call_at(self, place: Place) -> Noise { @chick(@order[place]).noise }

// All that a parent can tell about the nest.
pub fn Brood.calls(self) -> [Noise; 4] {
  claim every place: Place { result[place] == @chicks[Int(@order[place])].noise }

  [@call_at(0), @call_at(1), @call_at(2), @call_at(3)]
}

pub spec fn Brood.looks_like(self, other: Brood) -> Bool {
  @order == other.order
    and @held_for == other.held_for
    and @stone_for == other.stone_for
    and every name: Name {
      @chick(name).noise == other.chick(name).noise
        and @chick(name).grubs == other.chick(name).grubs
    }
}

// The chick that a parent would choose now, going by the places and the calls.
pub spec fn Brood.favorite(self) -> Name {
  @order[choice.choose(@calls(), is_stone_used: @stone_for > 0)]
}

// Gives one grub to the chick that the parent chooses, and returns who that was.
pub fn Brood.feed(edit self, food: Size) -> Name {
  claim result == old @favorite()
  claim @chick(result).grubs == (old self).chick(result).grubs + 1
  claim @chick(result).has_swallowed((old self).chick(result), food)
  claim every other: Name { other == result or @chick(other) == (old self).chick(other) }
  claim @grubs_eaten() == old @grubs_eaten() + 1

  chosen = @order[choice.choose(@calls(), is_stone_used: @stone_for > 0)]
  @chicks[Int(chosen)].swallow(food)
  chosen
}

// Two nests that look and sound the same get the same choice, however their hunger differs.
pub proof fn hunger_is_hidden(one: Brood, other: Brood, food: Size) {
  require one.order == other.order and one.behind_stone() == other.behind_stone()
  require every name: Name { one.chick(name).noise == other.chick(name).noise }
  claim who_is_fed(one, food) == who_is_fed(other, food)
}

spec fn who_is_fed(brood: Brood, food: Size) -> Name {
  var fed = brood
  fed.feed(food)
}

// A parent has landed, so the chicks push for the front and beg.
pub fn Brood.clamor(edit self, edit rng: Rng) {
  @stone_counts_feeding = @stone_for > 0
  @jostle(edit rng)
  for edit chick in @chicks { chick.beg(is_trying_louder: rng.below(2) == 0) }
}

// Starting from the back, each chick tries to get past the one ahead of it.
fn Brood.jostle(edit self, edit rng: Rng) {
  claim @chicks == old @chicks
  claim if old @held_for > 0 { @order[0] == old @order[0] }

  if @stone_for == 0 { @contest(3, edit rng) }
  @contest(2, edit rng)
  if @held_for > 0 { @held_for -= 1 } else { @contest(1, edit rng) }
}

fn Brood.contest(edit self, place: Place, edit rng: Rng) {
  require place > 0

  challenge = @chick(@order[place]).shove() * rng.between(2, 4)
  defense = @chick(@order[place - 1]).shove() * rng.between(2, 4)
  if challenge > defense { @order.swap(place, place - 1) }
}

// The player puts the chicks back after weighing them.
pub fn Brood.put_back(edit self, placing: Placing) {
  claim @is_as_placed(old self, placing)

  if placing.front is some(name) { @put_in_front(name) }
  if placing.stone is some(name) { @put_behind_stone(name) }
}

// Whether the nest is just as these choices should leave it.
pub spec fn Brood.is_as_placed(self, earlier: Brood, placing: Placing) -> Bool {
  (@held_in_front(), Int(@held_for))
      == stay_after(placing.front, placing.stone, earlier.held_in_front(), earlier.held_for)
    and (@behind_stone(), Int(@stone_for))
      == stay_after(placing.stone, placing.front, earlier.behind_stone(), earlier.stone_for)
    and every one: Name {
      every other: Name {
        placing.has(one)
          or placing.has(other)
          or @is_ahead(one, other) == earlier.is_ahead(one, other)
      }
    }
}

// Who has one end of the nest after a visit, and for how many feedings.
spec fn stay_after(chosen: Name?, for_other_end: Name?, holder: Name?, left: Int) -> (Name?, Int) {
  if chosen is not none { return (chosen, 8) }
  if holder == for_other_end { (none, 0) } else { (holder, left) }
}

spec fn Brood.is_ahead(self, one: Name, other: Name) -> Bool { @place_of(one) < @place_of(other) }

// Moves a chick to the front. The others stay in their order.
fn Brood.put_in_front(edit self, name: Name) {
  claim @order[0] == name and @chicks == old @chicks

  if @behind_stone() == name { (@stone_for, @stone_counts_feeding) = (0, false) }
  place = @place_of(name)
  if place >= 3 { @order.swap(3, 2) }
  if place >= 2 { @order.swap(2, 1) }
  if place >= 1 { @order.swap(1, 0) }
  @held_for = held_feedings
}

// Moves a chick to the back, which frees any that was there. The others stay in their order.
fn Brood.put_behind_stone(edit self, name: Name) {
  claim @order[3] == name and @chicks == old @chicks

  if @held_in_front() == name { @held_for = 0 }
  place = @place_of(name)
  if place <= 0 { @order.swap(0, 1) }
  if place <= 1 { @order.swap(1, 2) }
  if place <= 2 { @order.swap(2, 3) }
  (@stone_for, @stone_counts_feeding) = (stone_feedings, false)
}

// The parent has given its last grub and gone.
pub fn Brood.settle(edit self) {
  for edit chick in @chicks { chick.learn() }

  if @stone_counts_feeding { @stone_for -= 1 }
  @stone_counts_feeding = false
}

pub fn Brood.grow(edit self) {
  claim @calls() == old @calls()
  claim every name: Name { @chick(name).age == (old self).chick(name).age + 1 }
  claim if @held_for > 0 { @chick(@order[0]).has_rested((old self).chick(@order[0])) }
  claim if @behind_stone() is some(name) {
    @chick(name) == grown_without_rest((old self).chick(name))
  }

  held = @held_in_front().map(name => Int(name))
  for index, edit chick in @chicks { chick.grow(is_resting: held == index) }
}

spec fn grown_without_rest(chick: Chick) -> Chick {
  var grown = chick
  grown.grow(is_resting: false)
  grown
}
