// The four chicks, from the eldest to the youngest.
import ./calendar { Tick, ticks_per_day }

// `days_old` is a chick's age as the season opens, and `color` is that of the ring on its leg.
pub table Name | label: Str | days_old: Size | color: Literal {
  morwen       | "Morwen"   | 10             | "#e0a010"
  jago         | "Jago"     | 8              | "#3d8fe0"
  tegen        | "Tegen"    | 6              | "#2fa874"
  pip          | "Pip"      | 4              | "#c969d6"
}

// The chick's age in ticks.
pub fn Name.age_at(self, tick: Tick) -> Size { @days_old * ticks_per_day + tick }
