const ten_days = 10 * ticks_per_day

// A ten-day-old chick after four more days, with a meal of this size every two hours.
fn raised_on(meal: Int) -> Chick {
  var chick = Chick(ten_days, 3)
  for tick in 0..4 * ticks_per_day {
    if tick % 8 == 0 {
      chick.beg(false)
      chick.swallow(meal)
      chick.learn()
    }

    chick.grow()
  }

  chick
}

test "a well-fed chick keeps up with the handbook, and gorging adds little" {
  expect 100 <= raised_on(6000).condition() <= 106
  expect 100 <= raised_on(90_000).condition() <= 106
}

test "a starved chick is the hungriest, but too tired to ask or to push" {
  var starved = raised_on(1500), peckish = raised_on(3700)
  expect starved.hunger() > peckish.hunger() + 30
  expect starved.shove() < peckish.shove() / 2

  starved.beg(true)
  peckish.beg(true)
  expect starved.noise == 0 and peckish.noise > 0
}

test "begging costs energy and weight" {
  var chick = Chick(ten_days, 3)
  chick.beg(true)

  // It has 30 for an empty stomach, 16 for being no more than the usual weight, and 8 on trial.
  expect chick.noise == 54
  expect chick.energy == 392
  expect chick.weight == 112_000 - 151
}

test "a mouthful quiets a chick" {
  var chick = Chick { ..Chick(ten_days, 3), noise: 50 }
  chick.swallow(1000)
  expect chick.noise == 10 and chick.grubs == 1
}

fn bluff_after(is_louder: Bool, is_fed: Bool) -> Int {
  var chick = Chick { ..Chick(ten_days, 7), bluff: 20, was_fed: true }
  chick.beg(is_louder)
  if is_fed { chick.swallow(1000) }
  chick.learn()
  chick.bluff
}

test "a chick learns to be louder only when noise seems to have paid" {
  expect bluff_after(is_louder: true, is_fed: true) == 27
  expect bluff_after(is_louder: false, is_fed: false) == 27
  expect bluff_after(is_louder: true, is_fed: false) == 16
  expect bluff_after(is_louder: false, is_fed: true) == 16
}

test "a bluffer begs above its hunger" {
  var chick = Chick { ..Chick(ten_days, 7), bluff: 40 }
  chick.beg(false)
  expect chick.noise == 46 + 40 - 8
}

test "a thin chick gets its breath back slowly, unless it can rest" {
  var fighting = Chick { ..Chick(ten_days, 3), weight: 70_000, energy: 100 }
  var resting = copy fighting
  fighting.grow()
  resting.grow(is_resting: true)
  expect fighting.energy == 104 and resting.energy == 114
}
