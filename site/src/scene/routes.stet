// Where the parents and the player are in the landscape, at any moment.
import ../rules/clifftop { Patch }
import ../rules/parent { Parent }
import ../rules/rope { Rope, climb_ticks }
import ./point { Point }

pub const turf_y = 140.0
pub const cave = Point { x: 212.0, y: 322.0 }

const takeoff = Point { x: 150.0, y: 316.0 }
const ledge = Point { x: 176.0, y: 345.0 }

pub data Pose { at: Point, faces_left: Bool = false, is_flying: Bool = false }

pub fn patch_x(patch: Patch) -> F64 { 274.0 + 159.0 * F64(Int(patch)) }

// `between_ticks` is how far the clock has gone toward the next tick.
pub fn pose_of(parent: Parent, between_ticks: F64) -> Pose {
  still_to_fly = (F64(parent.ticks_left) - between_ticks) / F64(parent.patch.distance)
  match parent.stage {
    :flying_out => in_flight(parent.patch, 1.0 - still_to_fly, is_homeward: false)
    :digging => Pose { at: along_route(parent.patch, 1.0) }
    :flying_home => in_flight(parent.patch, still_to_fly, is_homeward: true)
    :waiting => Pose { at: ledge }
    :feeding => Pose { at: Point(cave.x, ledge.y) }
  }
}

// How far down the player is, from 0 on the clifftop to 1 at the nest.
pub fn depth_of(rope: Rope, between_ticks: F64) -> F64 {
  match rope {
    :stowed => 0.0
    :descending(left) => 1.0 - (F64(left) - between_ticks) / F64(climb_ticks)
    :at_nest => 1.0
    :climbing(left) => (F64(left) - between_ticks) / F64(climb_ticks)
  }
}

// As the player goes down, a parent leaves whatever it was doing to wheel overhead.
pub fn Pose.alarmed(self, depth: F64, angle: F64) -> Pose {
  if depth == 0.0 { return self }
  wheeling = Point(120.0 + 75.0 * angle.cos(), 80.0 + 30.0 * angle.sin())
  at = @at.toward(wheeling, min(depth * 1.5, 1.0))
  Pose { at, faces_left: angle.sin() > 0.0, is_flying: true }
}

fn in_flight(patch: Patch, share: F64, is_homeward: Bool) -> Pose {
  at = along_route(patch, share)
  ahead = along_route(patch, if is_homeward { share - 0.01 } else { share + 0.01 })
  Pose { at, faces_left: ahead.x < at.x, is_flying: true }
}

// A route swings out over the sea, climbs past the cliff's edge, and drops onto the patch.
fn along_route(patch: Patch, share: F64) -> Point {
  over_sea = Point(-90, 260)
  over_edge = Point(40, -130)
  landing = Point(patch_x(patch), turf_y + 2.0)
  takeoff.curving(over_sea, over_edge, share)
    .toward(over_sea.curving(over_edge, landing, share), share)
}

test "a trip starts at the ledge and ends on its own patch" {
  parent = Parent.leaving_for(:old_wall)
  expect pose_of(parent, 0.0) == Pose { at: takeoff, faces_left: true, is_flying: true }
  expect pose_of(parent, 7.0) == Pose { at: Point(751, 142), is_flying: true }
}
