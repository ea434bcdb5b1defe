// The cliff from the side, with the parents flying between the cave and the clifftop.
import math { pi }
import ../rules/calendar { ticks_per_day }
import ../rules/parent { Parent }
import ../state/clock
import ../state/game
import ./backdrop
import ./chough
import ./patches { Patches }
import ./routes { cave }
import ./warden { Warden }

live daylight = (F64(game.season.now % ticks_per_day) + clock.between_ticks) / F64(ticks_per_day)
live depth = routes.depth_of(game.season.rope, clock.between_ticks)
live wheeling_angle = 0.6 * (F64(game.season.now) + clock.between_ticks)

pub view Landscape() {
  <svg
    class="landscape"
    viewBox="0 0 1000 620"
    preserveAspectRatio="xMinYMin slice"
    role="img"
    aria-label="The cliff, with the feeding patches on top and the nest in a cave below"
  >
    <backdrop.Sky weather={game.season.weather()} daylight={@daylight}/>
    <backdrop.Sea/>
    <Cliff/>
    <Patches clifftop={game.season.clifftop}/>
    <Warden depth={@depth}/>
    for index, parent in game.season.parents key index {
      <Forager parent={parent} angle={@wheeling_angle + pi * F64(index)}/>
    }
    if game.season.weather() == :wet { <backdrop.Rain/> }
  </svg>
}

view Cliff() {
  <path fill="#8da9ad" d="M 0 271 V 240 L 34 242 L 62 256 L 74 271 Z"/>
  <path fill="#77767a" d="M 34 452 L 42 400 L 52 372 L 68 368 L 78 404 L 90 452 Z"/>
  <path class="surf" d="M 26 453 q 18 5 36 0 t 36 0"/>
  <path fill="#a9c68f" d="M 330 142 Q 520 92 700 116 T 1000 96 V 142 Z"/>
  <path
    fill="#8b7d72"
    d="M 160 144 L 172 200 L 164 246 L 176 300 L 170 346 L 150 348 L 166 400 L 148 470 L 156 520 L 122 584 L 108 620 H 1000 V 144 Z"
  />
  <path
    fill="#a59686"
    d="M 160 144 L 172 200 L 164 246 L 176 300 L 204 262 L 196 214 L 216 144 Z M 150 348 L 166 400 L 148 470 L 156 520 L 122 584 L 186 540 L 182 468 L 214 404 L 200 350 Z"
  />
  <path fill="#72665f" d="M 108 620 L 122 584 L 186 540 L 250 552 L 1000 470 V 620 Z"/>
  <path
    class="strata"
    d="M 204 262 L 420 276 L 700 262 L 1000 280 M 214 404 L 300 396 M 182 468 L 240 474 L 300 462 M 240 474 l 10 78"
  />
  <path fill="#665852" d="M 178 346 Q 180 302 210 294 Q 244 300 250 346 Z"/>
  <path fill="#c2b4a2" d="M 148 345 H 256 l -6 7 H 152 Z"/>
  <path fill="#a27e54" d="M 222 336 h 24 l -4 9 h -16 Z"/>
  <path fill="#5b4130" d="M 158 142 H 1000 V 186 Q 800 194 600 186 T 168 184 Z"/>
  <path fill="#6fa24e" d="M 152 146 Q 152 136 168 137 H 1000 V 150 H 170 l -8 6 Z"/>

  // The telescope's view opens out from the cave.
  <path
    class="sightline"
    d="M {cave.x + 38.0} {cave.y - 20.0} L 300 290 V 590 L {cave.x + 4.0} {cave.y + 43.0} A 43 43 0 0 0 {cave.x + 38.0} {cave.y - 20.0}"
  />
  <circle class="lens" cx={cave.x} cy={cave.y} r="43"/>
}

view Forager(parent: Parent, angle: F64) {
  live pose = routes.pose_of(parent, clock.between_ticks).alarmed(@depth, angle)

  <g
    class="forager"
    transform="translate({@pose.at.coordinates()}) scale({if @pose.faces_left { -1 } else { 1 }} 1)"
  >
    if @pose.is_flying {
      if parent.grubs > 0 {
        <g transform="translate(35 7) rotate(80) scale(0.7)"><chough.Grub/></g>
      }
      <chough.Flying/>
    } else {
      <g class.digging={parent.stage == :digging}>
        <g transform="scale(0.3)"><chough.Standing/></g>
      </g>
    }
  </g>
}
