// What the ringer's handbook says that a well-fed chick weighs. Ages are in ticks.
import ./calendar { ticks_per_day }

// The handbook has a row for every second day since hatching.
const ticks_per_row = 2 * ticks_per_day

const grams_by_row: List<Int> = [
  12, 21, 36, 56, 82, 112, 144, 176, 204, 228, 248, 263, 275, 284, 290, 294, 297, 299, 300,
]

// However much it eats, a chick grows toward no more than this percentage of the usual weight. So
// the healthy range ends here.
pub const plumpest = 106

pub fn usual_milligrams(age: Size) -> Int {
  claim result > 0

  last_row = grams_by_row.size - 1
  before = grams_by_row[min(age / ticks_per_row, last_row)]
  after = grams_by_row[min(age / ticks_per_row + 1, last_row)]
  before * 1000 + (after - before) * 1000 * (age % ticks_per_row) / ticks_per_row
}

// A chick's condition is its weight as a percentage of the usual weight for its age.
pub fn condition(milligrams: Int, age: Size) -> Int {
  usual = usual_milligrams(age)
  (milligrams * 100 + usual / 2) / usual
}

expect usual_milligrams(0) == 12_000
expect usual_milligrams(9 * ticks_per_day) == 97_000
expect usual_milligrams(99 * ticks_per_day) == 300_000
expect condition(84_000, 10 * ticks_per_day) == 75
expect condition(35_900, 4 * ticks_per_day) == 100
