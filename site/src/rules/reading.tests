import ./calendar { day_at, ticks_per_day }

test "a reading compares a chick with the handbook at its own age" {
  weighing = Weighing { milligrams: 55_600, noise: 31 }
  visit = Visit { at: day_at(3, "05:00"), weighings: [weighing; 4] }

  // Two days in, Pip is six days old and should weigh 56 g, and Jago is ten and should weigh 112 g.
  expect history([visit], :pip)
    == [Reading { at: visit.at, age: 6 * ticks_per_day, grams: 56, condition: 99, noise: 31 }]
  expect of_visit(visit, :jago).condition == 50
}

fn verdict_on(condition: Int, noise: Noise) -> Verdict {
  Reading { at: 0, age: 0, grams: 0, condition, noise }.verdict()
}

test "the same noise is a bluff from a plump chick, and honest from a thin one" {
  expect verdict_on(condition: 100, noise: 60) == :bluffing
  expect verdict_on(condition: 100, noise: 59) == :thriving
  expect verdict_on(condition: 90, noise: 60) == :thriving
  expect verdict_on(condition: 89, noise: 60) == :hungry
}

test "quiet is only a worry in a thin chick" {
  expect verdict_on(condition: 104, noise: 0) == :thriving
  expect verdict_on(condition: 85, noise: 50) == :spent
  expect verdict_on(condition: 85, noise: 51) == :hungry
}
