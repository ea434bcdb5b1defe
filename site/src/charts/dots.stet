// A chart's dots, one for each weighing of each chick, which give their figures when pointed at.
import ../rules/calendar
import ../rules/names { Name }
import ../rules/notebook { Visit }
import ../rules/reading { Reading }
import ../scene/point { Point }
import ./plot { outline }

// A chick's dots are joined by a line, or else they're faint, but for a big one that's the latest.
pub type Pattern = joined | scattered

const dot_radius = 3.2

// `border` is the width of a pale line along a dot's edge, half of which lies outside it.
table Look | radius: F64 | border: F64? {
  solid    | dot_radius  | none
  faint    | dot_radius  | none
  big      | 7.0         | 1.5
}

// Round each dot is a clear rim, which gives its tip if the pointer misses by up to this much.
const near_miss = 3.0

// A rim is an ordinary dot's shape, and reaches out by half the width of its stroke. A tip is
// placed beside the shape without its stroke, and so stays close to the dot.
fn Look.rim_stroke(self) -> F64 {
  reach = @radius + (@border else 0.0) / 2.0 + near_miss
  (2.0 * (reach - dot_radius)).round()
}

data Dot { key at: calendar.Tick, center: Point, look: Look, tip: Text }

fn look_of(pattern: Pattern, is_latest: Bool) -> Look {
  if pattern == :joined { :solid } else if is_latest { :big } else { :faint }
}

fn tip(name: Name, found: Reading) -> Text {
  "{name.label}, day {calendar.day_of(found.at)}: {found.grams} g, {found.condition}% of usual, noise {found.noise}"
}

pub view Dots(visits: [Visit], point_of: fn(Reading) -> Point, pattern: Pattern) {
  live dots_by_chick = Name.all.map(name => reading.history(visits, name).map(found => Dot {
    at: found.at,
    center: point_of(found),
    look: look_of(pattern, is_latest: visits.last()?.at == found.at),
    tip: tip(name, found),
  }))

  // All the rims go beneath all the dots, so that none can answer for a neighbor's dot. A rim is an
  // ellipse only so that each circle in a chart is a weighing, which is how the tests count them.
  for name in Name.all {
    for dot in @dots_by_chick[Int(name)] {
      <ellipse
        cx={dot.center.x.round_to(1)}
        cy={dot.center.y.round_to(1)}
        rx={dot_radius}
        ry={dot_radius}
        stroke-width={dot.look.rim_stroke()}
        data-tip={dot.tip}
      />
    }
  }
  for name in Name.all {
    dots = @dots_by_chick[Int(name)]
    <g class={name.name} style.color={name.color}>
      if pattern == :joined { <polyline points={outline(dots.map(dot => dot.center))}/> }
      for dot in dots {
        <circle
          class={dot.look.name}
          cx={dot.center.x.round_to(1)}
          cy={dot.center.y.round_to(1)}
          r={dot.look.radius}
          stroke-width={dot.look.border}
          data-tip={dot.tip}
        />
      }
    </g>
  }
}
