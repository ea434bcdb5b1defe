test "opening a third patch closes the one that has been open longest" {
  var clifftop = Clifftop()
  clifftop.toggle(:dunes)
  expect clifftop.open == [:sheep_walk, :dunes]
  clifftop.toggle(:ant_bank)
  expect clifftop.open == [:dunes, :ant_bank]
}

test "a worn patch is closed first, even if it was opened later" {
  var clifftop = Clifftop()
  clifftop.toggle(:dunes)
  for _ in 0..7 { _ = clifftop.dig(:dunes, :mild) }

  clifftop.toggle(:ant_bank)
  expect clifftop.open == [:sheep_walk, :ant_bank]
}

test "a patch can be closed, unless it's the last" {
  var clifftop = Clifftop()
  clifftop.toggle(:dunes)
  clifftop.toggle(:sheep_walk)
  expect clifftop.open == [:dunes]
  clifftop.toggle(:dunes)
  expect clifftop.open == [:dunes]
}

test "digging wears a patch down, though never to nothing" {
  var clifftop = Clifftop()
  found = List.filled_by(12, _ => clifftop.dig(:cow_pasture, :mild))
  expect found == [4, 4, 4, 3, 3, 2, 2, 2, 2, 2, 2, 2]
}

test "a patch recovers only while it's closed" {
  var clifftop = Clifftop()
  _ = clifftop.dig(:sheep_walk, :mild)
  _ = clifftop.dig(:dunes, :mild)
  for _ in 0..10 { clifftop.rest() }

  expect clifftop.richness(:sheep_walk) == 900
  expect clifftop.richness(:dunes) == 930
  expect clifftop.richness(:ant_bank) == 1000
}

test "rain brings up leatherjackets, and sends the ants below" {
  expect Clifftop().beakful(:sheep_walk, :wet) == 5
  expect Clifftop().beakful(:ant_bank, :wet) == 3
}
