import test_tabs { BrowserTab, css, role, wait }
import ../playing { climb_down, open_game, open_saved, routine }
import ../rules/calendar { day_at }
import ../rules/diary { Diary, visit_at }
import ../rules/placing { Placing }
import ../rules/rope { visit_ticks }

test "the charts have no dots without a visit, and four more for each one" with test_tabs {
  tab = open_game()
  tab.click("Begin")
  wait(20s)
  expect tab.count(css("figure circle[data-tip]")) == 0

  for visit in 1..=2 {
    climb_down(tab)
    tab.press("escape")
    wait(20s)
    expect tab.count(css(".growth circle")) == 4 * visit
    expect tab.count(css(".honesty circle")) == 4 * visit
  }

  expect tab.is_visible("2 visits so far. Each keeps the parents from feeding for 3 hours.")
}

test "a weighing is drawn at its age and weight, and at its condition and noise" with test_tabs {
  tab = open_game()
  noise = tab.texts(css(".noise"))[0]
  climb_down(tab)
  tab.press("escape")

  // The plot is 296 by 160, from (34, 168). Morwen is 6.09 of its 16 days along, and 111 of its 320
  // grams up.
  expect tab.attribute(css(".growth .morwen circle"), "cx") == "146.7"
  expect tab.attribute(css(".growth .morwen circle"), "cy") == "112.5"
  expect tab.attribute(css(".growth .pip polyline"), "points") == "35.7 150.0"

  // Her 97% is 37 of the 50 points from 60 to 110. She begged at 8 below her hunger of 46.
  expect noise == "Noise 38"
  expect tab.attribute(css(".honesty .morwen circle"), "cx") == "253"
  expect tab.attribute(css(".honesty .morwen circle"), "cy") == "107.2"
  expect tab.attribute(css(".honesty .morwen circle"), "data-tip")
    == "Morwen, day 1: 111 g, 97% of usual, noise 38"

  tab.click("Weights")
  expect tab.texts(css(".records td")).filter(cell => not cell.is_empty())
    == ["1", "111 g 97% noise 38", "81 g 97% noise 38", "55 g 97% noise 54", "36 g 96% noise 54"]
}

// There have been nine visits by then.
const crowded = routine(until: day_at(27, "14:00"))

fn center_of(tab: BrowserTab, dot: Str) -> Point {
  [x, y] = ["cx", "cy"].filter_map(name => tab.attribute(dot, name)?.to_float())
    else panic("it has no center")
  Point(x, y)
}

// Points at a spot in a chart's own units, straight from the last one, whose tip may be in the way.
fn tip_at(tab: BrowserTab, chart: Str, spot: Point) -> Text? {
  tab.point_at(css(".{chart} svg"), spot.x, spot.y)
  wait(500ms)
  tab.texts(role(:tooltip)).first()
}

test "pointing at the middle of a dot in a crowd gives its own figures" with test_tabs {
  tab = open_saved(crowded)
  for (visit, tip) in [
    (2, "Morwen, day 6: 189 g, 99% of usual, noise 48"),
    (5, "Morwen, day 15: 252 g, 92% of usual, noise 53"),
  ] {
    center = center_of(tab, css(".honesty .morwen circle:nth-of-type({visit})"))
    expect tip_at(tab, "honesty", center) == tip
  }
}

type Disc { center: Point, radius: F64, tip: Text? }

// How far outside the dot a spot is, which is negative inside it.
fn Disc.gap(self, spot: Point) -> F64 {
  offset = spot - @center
  (offset.x * offset.x + offset.y * offset.y).sqrt() - @radius
}

// A chart's dots as they're drawn, from the bottom to the top.
fn discs_of(tab: BrowserTab, chart: Str) -> List<Disc> {
  var discs = List<Disc>()
  for name in Name.all {
    for visit in 1..=9 {
      dot = css(".{chart} .{name.name} circle:nth-of-type({visit})")
      radius = if chart == "honesty" and visit == 9 { 7.75 } else { 3.2 }
      discs.push(Disc { center: center_of(tab, dot), radius, tip: tab.attribute(dot, "data-tip") })
    }
  }

  discs
}

test "any spot on a dot gives the top dot's tip, and a near miss a nearby one's" with test_tabs {
  set_time_limit(120s)
  chart = each("growth", "honesty")
  tab = open_saved(crowded)
  discs = discs_of(tab, chart)

  // Each dot is tried at its middle, just inside its edge or just outside, in a new direction.
  aim = each(0..3)
  for index, disc in discs {
    reach = [0.0, disc.radius - 1.0, disc.radius + 1.5][aim]
    spot = disc.center + Point(F64(index).cos(), F64(index).sin()) * reach

    // A pixel that's on an edge can count as either side.
    if discs.any(other => other.gap(spot).abs() < 0.5) { continue }
    tip = tip_at(tab, chart, spot)
    if discs.last_where(other => other.gap(spot) < 0.0) is some(top) {
      expect tip == top.tip
    } else {
      expect discs.any(other => other.gap(spot) < 3.5 and other.tip == tip)
    }
  }
}

test "the bluffing zone begins twenty above honest begging" {
  // Honest begging is 40 at the usual weight, and 38 at 101%.
  expect zone(honesty_plot([]), 100, 101, leeway, 100.0)
    == "270.8 72.0 276.7 75.2 276.7 8.0 270.8 8.0"
}

test "the healthy range runs from 90% to 106% of the usual weight" with test_tabs {
  // At 20 days the usual weight is 248 g, and a gram is half a unit up from 168.
  points = open_game().attribute(css(".healthy"), "points") else panic("it isn't drawn")
  expect points.contains("330.0 36.6 330.0 56.4")
}

test "both charts draw and label the mark for crossing" with test_tabs {
  tab = open_game()
  expect tab.texts(css("text.crossing")) == ["85% to cross", "85% to cross"]

  // At 20 days, 85% of 248 g is 210.8 g. On the other chart, 85 is halfway from 60 to 110.
  curve = tab.attribute(css(".growth polyline.crossing"), "points") else panic("it isn't drawn")
  expect curve.ends_with(" 330.0 62.6")
  expect tab.attribute(css(".honesty polyline.crossing"), "points") == "182.0 168.0 182.0 8.0"
}

// A player who never leaves the rope starves the brood, which stretches the scale of conditions.
fn starved_until_scale_starts_at(low: Int) -> Diary {
  var diary = Diary { seed: 2 }
  while honesty_plot(diary.replay().notebook.visits).x.low != low {
    diary.entries += visit_at(diary.now, Placing {})
    diary.now += visit_ticks
  }

  diary
}

test "the labels for plump chicks stay on their side of the dividing line" with test_tabs {
  set_time_limit(120s)
  tab = open_saved(starved_until_scale_starts_at(each(0, 10, 20, 30, 40)))
  line = tab.bounding_box(css(".divide"))
  for label in ["Doing well", "Bluffing"] {
    expect tab.bounding_box(css(".honesty .note", text: label)).x > line.x + line.width
  }
}
