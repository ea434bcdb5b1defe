fn Season.pass(edit self, ticks: Int) {
  for _ in 0..ticks { @tick() }
}

test "the first beakful is handed out one grub at a time" {
  var season = Season(1)
  eaten = List.filled_by(8, _ => {
    season.tick()
    season.brood.grubs_eaten()
  })

  expect eaten == [0, 0, 1, 1, 2, 2, 3, 3]
  expect season.brood.calls() == [0, 0, 0, 0]
}

test "the parents take a patch each, and leave the closed ones alone" {
  var season = Season(1)
  season.toggle_patch(:dunes)
  season.pass(64)
  worn = Patch.all.filter(patch => season.clifftop.richness(patch) < 1000)
  expect worn == [:sheep_walk, :dunes]
}

test "the parents never feed at the same time" (seed: Int, patch: Patch) {
  var season = Season(seed)
  season.toggle_patch(patch)
  for _ in 0..200 {
    season.tick()
    expect season.parents.count(parent => parent.stage == :feeding) <= 1
  }
}

test "the season stops after 28 days" {
  var season = Season(1)
  season.pass(28 * 64 - 1)
  expect not season.is_over()
  season.pass(5)
  expect season.is_over() and season.day() == 29
}
