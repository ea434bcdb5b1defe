fn new_brood(seed: Int) -> Brood {
  var rng = random.new(seed)
  Brood(edit rng)
}

test "the chicks hatched on different days, and weigh accordingly" {
  brood = new_brood(1)
  expect Name.all.map(name => brood.chick(name).true_weight()) == [112_000, 82_000, 56_000, 36_000]
}

test "a beakful of many grubs is shared, since a full mouth can't beg" {
  var rng = random.new(1), brood = new_brood(1)
  brood.clamor(edit rng)
  for _ in 0..4 { _ = brood.feed(1000) }

  expect Name.all.map(name => brood.chick(name).grubs) == [1, 1, 1, 1]
}

test "lifting a chick leaves the others in their order" {
  var brood = new_brood(1)
  brood.lift_to_front(:tegen)
  expect brood.order == [:tegen, :morwen, :jago, :pip]
}

test "a lifted chick keeps the front for eight feedings, and is then pushed off it" {
  var rng = random.new(1), brood = new_brood(1)
  brood.lift_to_front(:pip)
  for _ in 0..8 {
    brood.jostle(edit rng)
    expect brood.order[0] == :pip
  }

  brood.jostle(edit rng)
  expect brood.order[0] != :pip
}
