fn new_brood(seed: Int) -> Brood {
  var rng = random.new(seed)
  Brood(edit rng)
}

test "the chicks hatched on different days, and weigh accordingly" {
  brood = new_brood(1)
  expect Name.all.map(name => brood.chick(name).true_weight()) == [112_000, 82_000, 56_000, 36_000]
}

test "a beakful of many grubs is shared, since a full mouth can't beg" {
  var rng = random.new(1), brood = new_brood(1)
  brood.clamor(edit rng)
  for _ in 0..4 { _ = brood.feed(1000) }

  expect Name.all.map(name => brood.chick(name).grubs) == [1, 1, 1, 1]
}

test "putting a chick in front leaves the others in their order" {
  var brood = new_brood(1)
  brood.put_in_front(:tegen)
  expect brood.order == [:tegen, :morwen, :jago, :pip]
}

test "a held chick keeps the front for eight feedings, and is then pushed off it" {
  var rng = random.new(1), brood = new_brood(1)
  brood.put_in_front(:pip)
  for _ in 0..8 {
    brood.jostle(edit rng)
    expect brood.order[0] == :pip
  }

  brood.jostle(edit rng)
  expect brood.order[0] != :pip
}

test "a chick stays last for eight feedings behind the stone, and then jostles again" {
  var rng = random.new(1), brood = new_brood(1)
  brood.put_behind_stone(:morwen)
  expect brood.order == [:jago, :tegen, :pip, :morwen]
  for left in reverse 1..=8 {
    brood.clamor(edit rng)
    expect brood.behind_stone() == :morwen and brood.stone_for == left
    brood.settle()
    for _ in 0..12 { brood.grow() }
  }

  expect brood.behind_stone() is none and brood.order[3] == :morwen

  // Fed and rested, the eldest is far stronger than the chick ahead of her.
  brood.chicks = new_brood(1).chicks
  brood.jostle(edit rng)
  expect brood.order[3] != :morwen
}

test "no luck is drawn for the contest that the stone prevents" {
  var rng = random.new(1), two_contests = random.new(1), brood = new_brood(1)
  brood.put_behind_stone(:jago)
  brood.jostle(edit rng)
  for _ in 0..4 { _ = two_contests.between(2, 4) }

  expect rng.below(1_000_000) == two_contests.below(1_000_000)
}

test "behind the stone, a chick begs, tires and learns as it would anywhere else" {
  var rng = random.new(1), same_rng = random.new(1), brood = new_brood(1), other = new_brood(1)
  brood.put_behind_stone(:jago)
  other.put_behind_stone(:pip)
  for _ in 0..8 {
    brood.clamor(edit rng)
    other.clamor(edit same_rng)
    brood.settle()
    other.settle()
    brood.grow()
    other.grow()
    expect brood.chicks == other.chicks
  }
}
