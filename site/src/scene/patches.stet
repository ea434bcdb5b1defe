// The five patches on the clifftop. Each has a landmark, a gate, and its grubs in the soil below.
import ../rules/clifftop { Clifftop, Patch }
import ./chough { Grub }
import ./routes { patch_x, turf_y }

pub view Patches(clifftop: Clifftop) {
  for patch in Patch.all {
    <g
      class="ground {patch.name}"
      class.open={clifftop.open.has(patch)}
      transform="translate({patch_x(patch)} {turf_y})"
    >
      <rect class="turf" x="-76" y="-4" width="152" height="15" rx="6"/>
      <Landmark patch={patch}/>
      <path class="gate" d="M -70 -22 h 30 v 16 h -30 Z m 0 8 h 30 m -30 8 l 30 -16"/>
      <path class="posts" d="M -72 0 v -27 M -38 0 v -27"/>
      for index in 0..clifftop.richness(patch) / 100 {
        <g
          class="buried"
          transform="translate({index * 3 % 10 * 13 - 58} {21 + index % 2 * 15}) rotate({index * 47}) scale({0.75 * chough.grub_size(patch)})"
        >
          <Grub/>
        </g>
      }
    </g>
  }
}

view Landmark(patch: Patch) {
  match patch {
    :ant_bank => <Anthill/>
    :sheep_walk => <Sheep/>
    :cow_pasture => <Cow/>
    :old_wall => <Wall/>
    :dunes => <Dune/>
  }
}

// The pink flowers are thrift.
view Anthill() {
  <path fill="#a9774a" d="M 20 0 Q 40 -42 62 0 Z"/>
  <path class="ants" d="M 28 -3 Q 42 -8 41 -19"/>
  for x in [-28, -21, 64, 71] {
    height = 14 + x.abs() % 2 * 6
    <path class="stem" d="M {x} 0 v {-height}"/>
    <circle fill="#f08fb4" cx={x} cy={-height} r="4"/>
  }
}

view Sheep() {
  <path class="shanks" d="M 40 0 v -12 M 46 0 v -12 M 58 0 v -12 M 64 0 v -12"/>
  <path
    fill="#fdfaf0"
    d="M 38 -10 a 7 7 0 0 1 -2 -13 a 7 7 0 0 1 11 -5 a 8 8 0 0 1 12 0 a 7 7 0 0 1 9 7 a 6 6 0 0 1 -3 11 Z"
  />
  <path fill="#352e2c" d="M 38 -26 q -10 -5 -14 8 q 3 5 12 -1 l 6 -4 Z"/>
}

view Cow() {
  <path class="shanks" d="M 36 0 v -16 M 42 0 v -16 M 63 0 v -16 M 69 0 v -16 M 72 -34 q 5 6 3 16"/>
  <rect fill="#93462a" x="30" y="-39" width="43" height="26" rx="8"/>
  <rect fill="#fdfaf0" x="45" y="-39" width="13" height="26"/>
  <path fill="#7d3a22" d="M 35 -38 l -6 -7 l -3 4 q -7 1 -10 14 q 4 6 10 2 l 9 -4 Z"/>
}

view Wall() {
  for course in 0..4 {
    for stone in 0..4 - course / 2 - course % 2 {
      <rect
        class="stone"
        x={18 + stone * 14 + course * 7}
        y={-8 - course * 8}
        width="14"
        height="8"
        rx="3"
      />
    }
  }
}

view Dune() {
  <path fill="#ecd9a0" d="M -34 0 Q -10 -14 14 -6 Q 44 -38 76 0 Z"/>
  <path
    class="stem"
    d="M 44 -18 q -2 -12 -10 -18 M 45 -18 v -22 M 46 -18 q 2 -12 11 -17 M -14 -6 l -5 -13 M -13 -6 l 3 -14"
  />
}
