import ../rules/names { Name }

test "a youngster's letter stays in the picture for the whole of any flight" {
  (name, landing) = (Name.all[each(0..4)], Landing.all[each(0..4)])
  flight = Flight { name, landing, meters: 0, grubs: 0, bluff: 0 }

  // The top of the letter's ring is 69 above a youngster's feet, and is higher than its wings.
  for step in 0..=200 { expect position(flight, F64(step) / 200.0).y > 69.0 }
}
