// A visit to the nest: down the rope, a stop to weigh the chicks, and up again.

// It takes as long to go down as to come up.
pub const climb_ticks = 6
pub const visit_ticks = 2 * climb_ticks

pub type TicksLeft = Int where 1 <= it <= climb_ticks
pub type Rope = stowed | descending(TicksLeft) | at_nest | climbing(TicksLeft)

// How many more ticks will pass before the visitor is gone.
pub fn Rope.ticks_until_clear(self) -> Size {
  claim (result == 0) == (self == :stowed)

  match self {
    :stowed => 0
    :descending(left) => left + climb_ticks
    :at_nest => climb_ticks
    :climbing(left) => left
  }
}

pub fn Rope.after_tick(self) -> Rope {
  match self {
    :descending(left) => if left == 1 { :at_nest } else { :descending(left - 1) }
    :climbing(left) => if left == 1 { :stowed } else { :climbing(left - 1) }
    :stowed | :at_nest => self
  }
}
