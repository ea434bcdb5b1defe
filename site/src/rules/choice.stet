// How a parent chooses whom to feed. This file imports nothing, so it can't know how hungry a chick
// is. All that it's given is how loudly each place in the nest is calling.

// A begging call, from silence to a scream.
pub type Noise = Int where 0 <= it <= 100

// A place in the nest. The front, where the parents land, is 0.
pub type Place = Int where 0 <= it <= 3

// A call from the front counts for half as much again as one from the back.
table appeal(place: Place, noise: Noise) -> Int {
  0 | _ => noise * 15
  1 | _ => noise * 13
  2 | _ => noise * 11
  3 | _ => noise * 10
}

// Returns the place that gets the next grub. The calls are listed from front to back.
pub fn choose(calls: [Noise; 4]) -> Place {
  claim every place: Place { appeal(place, calls[place]) <= appeal(result, calls[result]) }

  // A parent only reaches past a chick for one that's louder.
  claim every nearer in 0..result { calls[nearer] < calls[result] }

  // No place is good enough to beat a call that's more than half as loud again.
  claim every place: Place { 2 * calls[place] <= 3 * calls[result] }

  // Position counts for something: the front beats any call that's up to a tenth louder.
  claim result == 0 or 10 * calls[result] > 11 * calls[0]

  // A silent chick is never fed while another is asking.
  claim if calls[result] == 0 {
    every place: Place { calls[place] == 0 }
  }

  var best: Place = 0
  for place in 1..4 {
    if appeal(place, calls[place]) > appeal(best, calls[best]) { best = place }
  }

  best
}
