// What the two charts share: a scale from values to the drawing, and its axes.
import ../scene/point { Point }

// The edges of the area that the values are drawn in.
pub const left = 34.0
pub const right = 330.0
pub const top = 8.0
pub const bottom = 168.0

// The drawing has room round that area, for the axes' labels.
pub const view_box = "0 0 {right + 10.0} {bottom + 34.0}"

// An axis has a label at each multiple of `step`.
pub data Axis { low: Int, high: Int, step: Int } where low < high and step > 0
pub data Plot { x: Axis, y: Axis }

fn Axis.share(self, value: F64) -> F64 { (value - F64(@low)) / F64(@high - @low) }

fn Axis.marks(self) -> List<Int> {
  first = @low.ceil_div(@step)
  List.filled_by(@high / @step - first + 1, index => (first + index) * @step)
}

pub fn Plot.at(self, x: F64, y: F64) -> Point {
  Point(left + (right - left) * @x.share(x), bottom - (bottom - top) * @y.share(y))
}

// The `points` of a polyline or a polygon.
pub fn outline(points: [Point]) -> Text { points.map(point => point.coordinates()).join(" ") }

pub view Axes(plot: Plot, x_title: Str) {
  for mark in plot.y.marks() {
    y = plot.at(0.0, F64(mark)).y
    <path d="M {left} {y} H {right}"/>
    <text x={left - 6.0} y={y + 3.5} text-anchor="end">"{mark}"</text>
  }
  for mark in plot.x.marks() {
    <text x={plot.at(F64(mark), 0.0).x} y={bottom + 14.0} text-anchor="middle">"{mark}"</text>
  }
  <text x={(left + right) / 2.0} y={bottom + 29.0} text-anchor="middle">{x_title}</text>
}

expect Axis { low: 50, high: 110, step: 20 }.marks() == [60, 80, 100]
