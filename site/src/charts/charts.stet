// The notebook's charts. They're given the visits and nothing else, so every dot is a weighing.
import ../rules/calendar { ticks_per_day }
import ../rules/flight { crossing_mark }
import ../rules/handbook
import ../rules/names { Name }
import ../rules/notebook { Visit }
import ../rules/reading { Reading, Verdict, honest_noise, leeway, thin }
import ../scene/point { Point }
import ./plot { Axes, Axis, Plot, outline }

const crossing_label = "{crossing_mark}% to cross"

// The chart widens as the chicks get older, so that the first visits aren't squeezed into a corner.
fn growth_plot(visits: [Visit]) -> Plot {
  eldest = Name.morwen.age_at(visits.last()?.at else 0).ceil_div(ticks_per_day)
  Plot {
    x: Axis { low: 4, high: max(eldest.ceil_div(4) * 4, 20), step: 4 },
    y: Axis { low: 0, high: 320, step: 100 },
  }
}

fn growth_point(scale: Plot, found: Reading) -> Point {
  scale.at(F64(found.age) / F64(ticks_per_day), F64(found.grams))
}

// The edge of the handbook's range, at this percentage of the usual weight.
fn handbook_curve(scale: Plot, percent: Int) -> List<Point> {
  List.filled_by(scale.x.high - scale.x.low + 1, index => {
    days = scale.x.low + index
    scale.at(F64(days), F64(handbook.usual_milligrams(days * ticks_per_day) * percent) / 100_000.0)
  })
}

pub view Growth(visits: [Visit]) {
  live scale = growth_plot(visits)
  live crossing = handbook_curve(@scale, crossing_mark)

  // The curve only rises, so a label that starts below it stays clear of it.
  live label_at = @crossing[@crossing.size * 3 / 4] + Point(0, 13)

  <figure class="growth">
    <figcaption><h3>"Weight in grams"</h3><span class="key">"healthy range"</span></figcaption>
    <svg
      viewBox="0 0 340 202"
      role="img"
      aria-label="Each chick's weight at each visit, by its age"
    >
      <polygon
        class="healthy"
        points={outline(handbook_curve(@scale, 106) + handbook_curve(@scale, thin).reversed())}
      />
      <Axes plot={@scale} x_title="Days since hatching"/>
      <polyline class="crossing" points={outline(@crossing)}/>
      <text class="crossing" x={@label_at.x} y={@label_at.y}>{crossing_label}</text>
      for name in Name.all {
        for found in reading.history(visits, name) {
          <Rim name={name} found={found} at={growth_point(@scale, found)}/>
        }
      }
      for name in Name.all {
        history = reading.history(visits, name)
        <g class={name.name} style.color={name.color}>
          <polyline points={outline(history.map(found => growth_point(@scale, found)))}/>
          for found in history {
            <Dot name={name} found={found} at={growth_point(@scale, found)}/>
          }
        </g>
      }
      if visits.is_empty() {
        <text class="note" x="326" y="156" text-anchor="end">"No weights until you rope down"</text>
      }
    </svg>
  </figure>
}

fn honesty_plot(visits: [Visit]) -> Plot {
  readings = Name.all.flat_map(name => reading.history(visits, name))
  thinnest = readings.map(found => found.condition).min() else 100
  Plot {
    x: Axis { low: min(thinnest / 10 * 10, 60), high: 110, step: 10 },
    y: Axis { low: 0, high: 100, step: 50 },
  }
}

fn honesty_point(scale: Plot, found: Reading) -> Point {
  scale.at(F64(found.condition), F64(found.noise))
}

// The area between the noise `edge` and the line that's `excess` above honest begging.
fn zone(scale: Plot, from: Int, to: Int, excess: Int, edge: F64) -> Text {
  line = List.filled_by(
    to - from + 1,
    step => scale.at(F64(from + step), F64(honest_noise(from + step) + excess)),
  )
  outline(line + [scale.at(F64(to), edge), scale.at(F64(from), edge)])
}

pub view Honesty(visits: [Visit]) {
  live scale = honesty_plot(visits)
  live crossing = [@scale.at(F64(crossing_mark), 0.0), @scale.at(F64(crossing_mark), 100.0)]

  <figure class="honesty">
    <figcaption><h3>"Noise against need"</h3><span>"big dots are the latest"</span></figcaption>
    <svg
      viewBox="0 0 340 202"
      role="img"
      aria-label="Each chick's noise at each visit, by how plump it was"
    >
      <polygon class="bluffing" points={zone(@scale, thin, @scale.x.high, leeway, 100.0)}/>
      <polygon class="spent" points={zone(@scale, @scale.x.low, thin, -leeway, 0.0)}/>
      <Axes plot={@scale} x_title="Weight, as a percentage of the usual for its age"/>
      <polyline
        class="divide"
        points={outline([@scale.at(F64(thin), 0.0), @scale.at(F64(thin), 100.0)])}
      />
      <polyline class="crossing" points={outline(@crossing)}/>
      <text class="crossing" x={@crossing[0].x - 5.0} y="24" text-anchor="end">
        {crossing_label}
      </text>
      <text class="note" x="40" y="24">{Verdict.hungry.label}</text>
      <text class="note bluffing" x="324" y="24" text-anchor="end">{Verdict.bluffing.label}</text>
      <text class="note spent" x="40" y="160">{Verdict.spent.label}</text>
      <ThrivingNote room={324.0 - @scale.at(F64(thin), 0.0).x}/>
      for name in Name.all {
        <g>
          for found in reading.history(visits, name) {
            <Rim name={name} found={found} at={honesty_point(@scale, found)}/>
          }
        </g>
      }
      for name in Name.all {
        <g class={name.name} style.color={name.color}>
          for found in reading.history(visits, name) {
            <Dot name={name} found={found} at={honesty_point(@scale, found)}/>
          }
        </g>
      }
    </svg>
  </figure>
}

// Very thin chicks stretch the scale, which leaves room for only one word to a line.
view ThrivingNote(room: F64) {
  <text class="note" x="324" y="160" text-anchor="end">
    if room >= 70.0 {
      {Verdict.thriving.label}
    } else {
      for line, word in Verdict.thriving.label.split(' ').list() key line {
        if line > 0 { " " }
        <tspan x="324" y={146 + 14 * line}>{word}</tspan>
      }
    }
  </text>
}

fn tip(name: Name, found: Reading) -> Text {
  "{name.label}, day {calendar.day_of(found.at)}: {found.grams} g, {found.condition}% of usual, noise {found.noise}"
}

view Dot(name: Name, found: Reading, at: Point) {
  <circle cx={at.x.round_to(1)} cy={at.y.round_to(1)} r="3.2" data-tip={tip(name, found)}/>
}

// The clear space round a dot, which catches a near miss. A chart draws them all before any dot, so
// that none can answer for a neighbor.
view Rim(name: Name, found: Reading, at: Point) {
  <ellipse
    cx={at.x.round_to(1)}
    cy={at.y.round_to(1)}
    rx="3.2"
    ry="3.2"
    data-tip={tip(name, found)}
  />
}
