// One chick, facing the viewer, with its feet at the origin. Its size and its feathers go by its
// age alone. Its neck, wings and gape follow --noise in nestling.css.
import ../rules/sighting { Sighting }

// From 0 for a pink hatchling to 1 for a chick in full feather.
fn maturity(days_old: Int) -> F64 { min(F64(days_old) / 26.0, 1.0) }

pub fn size_of(chick: Sighting) -> F64 { 0.68 + 0.5 * maturity(chick.days_old) }

table plumage(days_old: Int) -> Literal {
  0..=5   => "#b98a86"
  6..=7   => "#977477"
  8..=9   => "#715e66"
  10..=13 => "#4f4753"
  14..=19 => "#35333f"
  else    => "#1e1f29"
}

pub view Nestling(chick: Sighting, is_mealtime: Bool) {
  <g
    class="nestling"
    class.begging={chick.noise > 0}
    class.slumped={is_mealtime and chick.noise == 0}
    style.--noise={F64(chick.noise) / 100.0}
    style.--maturity={maturity(chick.days_old)}
    style.color={plumage(chick.days_old)}
    transform="scale({size_of(chick)})"
  >
    <Wing/>
    <g transform="scale(-1 1)"><Wing/></g>
    <path class="neck" d="M -22 -30 Q -12 -55 -13 -80 H 13 Q 12 -55 22 -30 Z"/>
    <path d="M -42 10 Q -50 -30 -26 -50 l -3 -7 l 10 2 Q 0 -62 19 -55 l 10 -2 l -3 7 Q 50 -30 42 10 Z"/>
    <path
      class="breast"
      d="M -20 -34 q 5 7 10 0 M -4 -26 q 5 7 10 0 M 12 -35 q 5 7 10 0 M -22 -18 q 5 7 10 0 M 13 -17 q 5 7 10 0"
    />
    <Head/>
  </g>
}

// Only the head, for a chick that's in the weighing bag.
pub view Portrait(days_old: Int, is_spent: Bool) {
  <g
    class="nestling"
    class.spent={is_spent}
    style.--maturity={maturity(days_old)}
    style.color={plumage(days_old)}
  >
    <Head/>
  </g>
}

view Wing() {
  <g class="wing">
    <path d="M -26 -48 Q -56 -42 -54 2 l 8 -9 l 2 12 l 8 -11 l 4 8 Z"/>
    <path class="breast" d="M -38 -36 Q -48 -24 -48 -12"/>
  </g>
}

view Head() {
  <g class="head">
    <path
      class="down"
      d="M -14 -20 q -6 -8 -12 -8 M -5 -24 q -2 -10 -7 -13 M 4 -24 q 0 -10 5 -14 M 14 -20 q 5 -8 12 -9"
    />
    <ellipse rx="29" ry="26"/>
    <Eye x={-19}/>
    <Eye x={19}/>
    <g class="bill">
      <path d="M -17 6 Q 0 -10 17 6 Q 6 12 0 21 Q -6 12 -17 6 Z"/>
      <path class="seam" d="M -17 6 Q -5 6 0 13 Q 5 6 17 6"/>
    </g>
    <g class="gape">
      <path d="M 0 -44 Q 12 -22 25 -4 Q 18 16 0 27 Q -18 16 -25 -4 Q -12 -22 0 -44 Z"/>
      <ellipse class="throat" cy="-3" rx="10" ry="13"/>
      <path class="tongue" d="M -7 15 Q 0 -6 7 15 Q 0 21 -7 15 Z"/>
    </g>
    <path class="cry" d="M -24 -38 l -9 -12 M -36 -24 l -13 -7 M 24 -38 l 9 -12 M 36 -24 l 13 -7"/>
  </g>
}

view Eye(x: Int) {
  <g transform="translate({x} -9)">
    <g class="eye">
      <circle class="iris" r="5.5"/>
      <circle class="glint" cx="-1.5" cy="-1.8" r="1.7"/>
    </g>
  </g>
}
