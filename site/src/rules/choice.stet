// How a parent chooses whom to feed. This file imports nothing, so it can't know how hungry a chick
// is. All that it's given is how loudly each place is calling, and if the last is behind the stone.

// A begging call, from silence to a scream.
pub type Noise = Int where 0 <= it <= 100

// A place in the nest. The front, where the parents land, is 0.
pub type Place = Int where 0 <= it <= 3

// A call from the front counts for half as much again as one from the back, and for three times
// as much as one from behind the stone.
table appeal(place: Place, is_stone_used: Bool, noise: Noise) -> Int {
  0 | _     | _ => noise * 15
  1 | _     | _ => noise * 13
  2 | _     | _ => noise * 11
  3 | false | _ => noise * 10
  3 | true  | _ => noise * 5
}

// Returns the place that gets the next grub. The calls are listed from front to back.
pub fn choose(calls: [Noise; 4], is_stone_used: Bool = false) -> Place {
  claim every place: Place {
    appeal(place, is_stone_used, calls[place]) <= appeal(result, is_stone_used, calls[result])
  }

  // A parent only reaches past a chick for one that's louder.
  claim every nearer in 0..result { calls[nearer] < calls[result] }

  // No place is good enough to beat a call that's more than half as loud again, or more than three
  // times as loud if it comes from behind the stone.
  claim every place: Place {
    if is_stone_used and place == 3 {
      calls[place] <= 3 * calls[result]
    } else {
      2 * calls[place] <= 3 * calls[result]
    }
  }

  // A call from behind the stone is worth 5, and wins just when that's more than every other.
  claim if is_stone_used {
    (result == 3) == (5 * calls[3] > max(15 * calls[0], max(13 * calls[1], 11 * calls[2])))
  }

  // Position counts for something: the front beats any call that's up to a tenth louder.
  claim result == 0 or 10 * calls[result] > 11 * calls[0]

  // A silent chick is never fed while another is asking.
  claim if calls[result] == 0 {
    every place: Place { calls[place] == 0 }
  }

  var best: Place = 0
  for place in 1..4 {
    if appeal(place, is_stone_used, calls[place]) > appeal(best, is_stone_used, calls[best]) {
      best = place
    }
  }

  best
}
