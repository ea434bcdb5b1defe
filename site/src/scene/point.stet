// A point in a drawing, with y pointing down.
pub data Point { x: F64, y: F64 }
pub Point is vector

pub fn Point.new(x: F64, y: F64) -> Point { Point { x, y } }

// The point that's this share of the way to `end`.
pub fn Point.toward(self, end: Point, share: F64) -> Point { self + (end - self) * share }

// The same, along a curve that's pulled toward `bend`.
pub fn Point.curving(self, bend: Point, end: Point, share: F64) -> Point {
  @toward(bend, share).toward(bend.toward(end, share), share)
}

pub fn Point.coordinates(self) -> Text { "{@x.to_fixed(1)} {@y.to_fixed(1)}" }

expect Point(0, 0).curving(Point(0, 8), Point(4, 0), 0.5).coordinates() == "1.0 4.0"
