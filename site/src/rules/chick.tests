const ten_days = 10 * ticks_per_day

// The season's tests watch this.
pub fn habit_of(chick: Chick) -> Int { chick.habit }

// A ten-day-old chick after four more days, with a meal of this size every two hours.
fn raised_on(meal: Int) -> Chick {
  var chick = Chick(ten_days, 3)
  for tick in 0..4 * ticks_per_day {
    if tick % 8 == 0 {
      chick.beg(false)
      chick.swallow(meal)
      chick.learn()
    }

    chick.grow()
  }

  chick
}

test "a well-fed chick keeps up with the handbook, and gorging adds little" {
  expect 100 <= raised_on(6000).condition() <= 106
  expect 100 <= raised_on(90_000).condition() <= 106
}

test "a starved chick is the hungriest, but too tired to ask or to push" {
  var starved = raised_on(1500), peckish = raised_on(3700)
  expect starved.hunger() > peckish.hunger() + 30
  expect starved.shove() < peckish.shove() / 2

  starved.beg(true)
  peckish.beg(true)
  expect starved.noise == 0 and peckish.noise > 0
}

test "begging costs energy and weight" {
  var chick = Chick(ten_days, 3)
  chick.beg(true)

  // It has 30 for an empty stomach, 16 for being no more than the usual weight, and 8 on trial.
  expect chick.noise == 54
  expect chick.energy == 392
  expect chick.weight == 112_000 - 151
}

test "a mouthful quiets a chick" {
  var chick = Chick { ..Chick(ten_days, 3), noise: 50 }
  chick.swallow(1000)
  expect chick.noise == 10 and chick.grubs == 1
}

// It was fed last time, which mustn't count this time.
const rested = Chick { ..Chick(ten_days, 7), habit: 20, was_fed: true }

fn habit_after(take chick: Chick, is_louder: Bool, grubs: Int) -> Int {
  chick.beg(is_louder)
  for _ in 0..grubs { chick.swallow(1000) }

  chick.learn()
  chick.habit
}

test "a chick learns to be louder only when noise has paid" {
  expect habit_after(rested, is_louder: true, grubs: 1) == 27
  expect habit_after(rested, is_louder: true, grubs: 3) == 27
  expect habit_after(rested, is_louder: true, grubs: 0) == 16
  expect habit_after(rested, is_louder: false, grubs: 1) == 16
  expect habit_after(rested, is_louder: false, grubs: 0) == 20
}

test "a chick that's too tired or too full to call learns nothing, even if it's fed" {
  tired = Chick { ..rested, energy: 100 }
  full = Chick { ..rested, habit: 5, weight: 150_000 }
  (is_louder, grubs) = (each(true, false), each(0, 1))
  expect habit_after(tired, is_louder, grubs) == 20
  expect habit_after(full, is_louder: false, grubs: grubs) == 5
}

test "a chick that's silenced by its mouthfuls has still called" {
  var chick = copy rested
  chick.beg(true)
  for _ in 0..3 { chick.swallow(1000) }

  expect chick.noise == 0
  chick.learn()
  expect chick.habit == 27
}

test "a bold chick that's never fed never learns to bluff" {
  var chick = Chick(ten_days, 7)
  louder_in_three = each(0..=3)
  for feeding in 0..100 {
    chick.beg(is_trying_louder: feeding % 3 < louder_in_three)
    chick.learn()
    expect chick.habit == 0
    for _ in 0..12 { chick.grow() }
  }
}

test "a habit stays between 0 and 50" {
  expect habit_after(Chick { ..rested, habit: 48 }, is_louder: true, grubs: 1) == 50
  expect habit_after(Chick { ..rested, habit: 3 }, is_louder: true, grubs: 0) == 0
}

test "a bluffer begs above its hunger" {
  var chick = Chick { ..Chick(ten_days, 7), habit: 40 }
  chick.beg(false)
  expect chick.noise == 46 + 40 - 8
}

test "a thin chick gets its breath back slowly, unless it can rest" {
  var fighting = Chick { ..Chick(ten_days, 3), weight: 70_000, energy: 100 }
  var resting = copy fighting
  fighting.grow()
  resting.grow(is_resting: true)
  expect fighting.energy == 104 and resting.energy == 114
}
