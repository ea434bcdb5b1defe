test "a diary replays to the very season that was played" (seed: Int, steps: List<(Move, u8)>) {
  var season = Season(seed), diary = Diary { seed }
  for (move, ticks) in steps {
    diary.entries.push(Entry { at: season.now, move })
    season.play(move)
    for _ in 0..ticks { season.tick() }
  }

  diary.now = season.now
  replayed = json.decode<Diary>(json.encode(diary)).replay()
  expect replayed.now == season.now and replayed.rope == season.rope
  expect replayed.brood == season.brood and replayed.parents == season.parents
  expect replayed.notebook == season.notebook and replayed.clifftop == season.clifftop
}

test "a diary that never leaves the nest stops there" {
  season = Diary { seed: 1, now: 500, entries: [Entry { at: 10, move: :rope_down }] }.replay()
  expect season.now == 16 and season.rope == :at_nest
}
