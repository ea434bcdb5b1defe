// The player, who stands at the cliff's edge or hangs from the rope.
import ./routes { turf_y }

const drop = 205.0

// `depth` is 0 on the clifftop, and 1 at the nest.
pub view Warden(depth: F64) {
  live x = 168.0 - 20.0 * min(depth * 8.0, 1.0) + 12.0 * depth.powi(8)
  live y = turf_y + drop * depth

  <path d="M 186 {turf_y} l 3 -15" stroke="#352e2c" stroke-width="4"/>
  <path
    d="M 188 130 L {min(@x + 6.0, 170.0)} {min(@y - 22.0, 138.0)} V {@y - 22.0}"
    fill="none"
    stroke="#ffd75e"
    stroke-width="2.2"
  />
  <g class="warden" transform="translate({@x} {@y})" stroke-linecap="round" stroke-linejoin="round">
    <path
      d="M -3 -20 l -2 18 M 3 -20 l 5 8 l -1 10"
      fill="none"
      stroke="#2c3a52"
      stroke-width="5.5"
    />
    <rect x="-14" y="-38" width="9" height="15" rx="3" fill="#47624a"/>
    <rect x="-7" y="-40" width="14" height="23" rx="6" fill="#f2a922"/>
    <path d="M 1 -35 l 8 7 l 1 -7" fill="none" stroke="#d98a10" stroke-width="4.5"/>
    <circle cx="1" cy="-46" r="6" fill="#e9b896"/>
    <path d="M -6 -46 a 7 7.5 0 0 1 14 -2 h 2 Z" fill="#fdfaf0"/>
  </g>
}
