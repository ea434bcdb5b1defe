// Whom the player chooses at a visit for the front of the nest, and whom for behind the stone.
import ./names { Name }

// One chick can't have both.
pub data Placing { front: Name? = none, stone: Name? = none } where front is none or front != stone

pub spec fn Placing.has(self, name: Name) -> Bool { @front == name or @stone == name }

pub table Spot | label: Str {
  front        | "in front"
  stone        | "behind the stone"
}

pub fn Placing.chick_for(self, spot: Spot) -> Name? {
  match spot {
    :front => @front
    :stone => @stone
  }
}

// Chooses a chick for a spot, which replaces any earlier choice of that chick. Making the same
// choice again takes it back.
pub fn Placing.toggle(edit self, name: Name, spot: Spot) {
  claim every other: Spot {
    earlier = (old self).chick_for(other)
    @chick_for(other)
      == if earlier == name { none } else if other == spot { some(name) } else { earlier }
  }

  front: Name? = if @front == name { none } else { @front }
  stone: Name? = if @stone == name { none } else { @stone }
  self = match spot {
    _ if @chick_for(spot) == name => Placing { front, stone }
    :front => Placing { front: name, stone }
    :stone => Placing { front, stone: name }
  }
}
