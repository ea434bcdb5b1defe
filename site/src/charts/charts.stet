// The notebook's charts. They're given the visits and nothing else, so every dot is a weighing.
import ../rules/calendar { ticks_per_day }
import ../rules/flight { crossing_mark }
import ../rules/handbook
import ../rules/names { Name }
import ../rules/notebook { Visit }
import ../rules/reading { Reading, Verdict, honest_noise, leeway, thin }
import ../scene/point { Point }
import ./dots { Dots }
import ./plot { Axes, Axis, Plot, outline }

const crossing_label = "{crossing_mark}% to cross"

// The notes sit just inside the plot's corners.
const note_left = plot.left + 6.0
const note_right = plot.right - 6.0
const note_top = plot.top + 16.0
const note_bottom = plot.bottom - 8.0
const note_line_height = 14.0

// The chart widens as the chicks get older, so that the first visits aren't squeezed into a corner.
fn growth_plot(visits: [Visit]) -> Plot {
  eldest = Name.morwen.age_at(visits.last()?.at else 0).ceil_div(ticks_per_day)
  Plot {
    x: Axis { low: 4, high: max(eldest.ceil_div(4) * 4, 20), step: 4 },
    y: Axis { low: 0, high: 320, step: 100 },
  }
}

fn growth_point(scale: Plot, found: Reading) -> Point {
  scale.at(F64(found.age) / F64(ticks_per_day), F64(found.grams))
}

// The edge of the handbook's range, at this percentage of the usual weight.
fn handbook_curve(scale: Plot, percent: Int) -> List<Point> {
  List.filled_by(scale.x.high - scale.x.low + 1, index => {
    days = scale.x.low + index
    scale.at(F64(days), F64(handbook.usual_milligrams(days * ticks_per_day) * percent) / 100_000.0)
  })
}

pub view Growth(visits: [Visit]) {
  live scale = growth_plot(visits)
  live crossing = handbook_curve(@scale, crossing_mark)

  // The curve only rises, so a label that starts below it stays clear of it.
  live label_at = @crossing[@crossing.size * 3 / 4] + Point(0, 13)

  <figure class="growth">
    <figcaption><h3>"Weight in grams"</h3><span class="key">"healthy range"</span></figcaption>
    <svg
      viewBox={plot.view_box}
      role="img"
      aria-label="Each chick's weight at each visit, by its age"
    >
      <polygon
        class="healthy"
        points={outline(
          handbook_curve(@scale, handbook.plumpest) + handbook_curve(@scale, thin).reversed()
        )}
      />
      <Axes plot={@scale} x_title="Days since hatching"/>
      <polyline class="crossing" points={outline(@crossing)}/>
      <text class="crossing" x={@label_at.x} y={@label_at.y}>{crossing_label}</text>
      <Dots visits={visits} point_of={found => growth_point(@scale, found)} pattern={:joined}/>
      if visits.is_empty() {
        <text class="note" x={plot.right - 4.0} y={plot.bottom - 12.0} text-anchor="end">
          "No weights until you rope down"
        </text>
      }
    </svg>
  </figure>
}

fn honesty_plot(visits: [Visit]) -> Plot {
  readings = Name.all.flat_map(name => reading.history(visits, name))
  thinnest = readings.map(found => found.condition).min() else 100
  Plot {
    x: Axis { low: min(thinnest / 10 * 10, 60), high: 110, step: 10 },
    y: Axis { low: 0, high: 100, step: 50 },
  }
}

fn honesty_point(scale: Plot, found: Reading) -> Point {
  scale.at(F64(found.condition), F64(found.noise))
}

// The area between the noise `edge` and the line that's `excess` above honest begging.
fn zone(scale: Plot, from: Int, to: Int, excess: Int, edge: F64) -> Text {
  line = List.filled_by(
    to - from + 1,
    step => scale.at(F64(from + step), F64(honest_noise(from + step) + excess)),
  )
  outline(line + [scale.at(F64(to), edge), scale.at(F64(from), edge)])
}

pub view Honesty(visits: [Visit]) {
  live scale = honesty_plot(visits)
  live crossing = [@scale.at(F64(crossing_mark), 0.0), @scale.at(F64(crossing_mark), 100.0)]

  <figure class="honesty">
    <figcaption><h3>"Noise against need"</h3><span>"big dots are the latest"</span></figcaption>
    <svg
      viewBox={plot.view_box}
      role="img"
      aria-label="Each chick's noise at each visit, by how plump it was"
    >
      <polygon class="bluffing" points={zone(@scale, thin, @scale.x.high, leeway, 100.0)}/>
      <polygon class="spent" points={zone(@scale, @scale.x.low, thin, -leeway, 0.0)}/>
      <Axes plot={@scale} x_title="Weight, as a percentage of the usual for its age"/>
      <polyline
        class="divide"
        points={outline([@scale.at(F64(thin), 0.0), @scale.at(F64(thin), 100.0)])}
      />
      <polyline class="crossing" points={outline(@crossing)}/>
      <text class="crossing" x={@crossing[0].x - 5.0} y={note_top} text-anchor="end">
        {crossing_label}
      </text>
      <text class="note" x={note_left} y={note_top}>{Verdict.hungry.label}</text>
      <text class="note bluffing" x={note_right} y={note_top} text-anchor="end">
        {Verdict.bluffing.label}
      </text>
      <text class="note spent" x={note_left} y={note_bottom}>{Verdict.spent.label}</text>
      <ThrivingNote room={note_right - @scale.at(F64(thin), 0.0).x}/>
      <Dots visits={visits} point_of={found => honesty_point(@scale, found)} pattern={:scattered}/>
    </svg>
  </figure>
}

// Very thin chicks stretch the scale, which leaves room for only one word to a line.
view ThrivingNote(room: F64) {
  <text class="note" x={note_right} y={note_bottom} text-anchor="end">
    if room >= 70.0 {
      {Verdict.thriving.label}
    } else {
      for line, word in Verdict.thriving.label.split(' ').list() key line {
        if line > 0 { " " }
        <tspan x={note_right} y={note_bottom + note_line_height * F64(line - 1)}>{word}</tspan>
      }
    }
  </text>
}
