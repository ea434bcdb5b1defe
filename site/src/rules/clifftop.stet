// The feeding patches: which are open, and how much is left in each.
import ./weather { Weather }

// `food` is the milligrams of chick that one grub makes, and `distance` is in ticks of flying.
pub table Patch | label: Str    | grub: Str       | food: Int | distance: Size {
  ant_bank      | "Ant bank"    | "ant grub"      | 4500      | 4
  sheep_walk    | "Sheep walk"  | "leatherjacket" | 11_000    | 5
  cow_pasture   | "Cow pasture" | "dung grub"     | 8500      | 6
  old_wall      | "Old wall"    | "chafer grub"   | 19_000    | 7
  dunes         | "Dunes"       | "wireworm"      | 8500      | 8
}

pub fn Patch.count_grubs(self, count: Int) -> Text { count.with_noun(@grub, "{@grub}s") }

// How many grubs a parent finds in one trip to a patch that's fully rested.
pub table best_beakful(patch: Patch, weather: Weather) -> Size {
  :ant_bank    | :hot          => 7
  :ant_bank    | :mild         => 6
  :ant_bank    | :wet          => 3
  :sheep_walk  | :hot          => 2
  :sheep_walk  | :mild         => 3
  :sheep_walk  | :wet          => 5
  :cow_pasture | _             => 4
  :old_wall    | _             => 2
  :dunes       | :hot          => 2
  :dunes       | :mild or :wet => 5
}

pub const fully_rested = 1000

// How much is left in a patch, in thousandths.
pub type Richness = Int where 0 <= it <= fully_rested

const worn_out = 350
const wear_per_trip = 100
const regrowth_per_tick = 3

// `open` begins with the patch that has been open longest.
pub type Clifftop {
  pub readonly open: List<Patch> = [:sheep_walk],
  richness_by_patch: [Richness; 5] = [fully_rested; 5],
}
  // The parents always have somewhere to dig, and never more than a patch each.
  claim 1 <= @open.size <= 2

pub fn Clifftop.new() -> Clifftop { Clifftop {} }

pub fn Clifftop.richness(self, patch: Patch) -> Richness { @richness_by_patch[Int(patch)] }

pub fn Clifftop.is_worn_out(self, patch: Patch) -> Bool { @richness(patch) <= worn_out }

pub fn Clifftop.is_last_open(self, patch: Patch) -> Bool { @open.size == 1 and @open[0] == patch }

// Opens or closes a patch. Opening a third closes one that's worn out, or else the one that has
// been open longest. The last one can't be closed.
pub fn Clifftop.toggle(edit self, patch: Patch) {
  if @is_last_open(patch) { return }
  if @open.find(patch) is some(index) {
    _ = @open.remove(index)
  } else {
    kept = @open.last_where(other => not @is_worn_out(other)) else @open[@open.size - 1]
    @open = [kept, patch]
  }
}

// How many grubs a trip would find now. A patch that's worn out still gives a third.
pub fn Clifftop.beakful(self, patch: Patch, weather: Weather) -> Size {
  claim result >= 1

  (best_beakful(patch, weather) * max(@richness(patch), worn_out)).ceil_div(fully_rested)
}

// Returns how many grubs were dug up.
pub fn Clifftop.dig(edit self, patch: Patch, weather: Weather) -> Size {
  grubs = @beakful(patch, weather)
  @richness_by_patch[Int(patch)] = max(@richness(patch) - wear_per_trip, 0)
  grubs
}

// Only the patches that are closed recover.
pub fn Clifftop.rest(edit self) {
  for patch in Patch.all {
    if @open.has(patch) { continue }
    @richness_by_patch[Int(patch)] = min(@richness(patch) + regrowth_per_tick, fully_rested)
  }
}
