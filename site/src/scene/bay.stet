// The bay on the last morning, with the youngsters on the ledge, in the air or where they landed.
import math { pi }
import ../rules/flight { Flight, Landing }
import ../rules/weather { Weather }
import ./backdrop
import ./chough
import ./point { Point }

// The middle of each landing place, and the point that a flight there bends toward.
table course(landing: Landing) -> (Point, Point) {
  :rocks    => (Point(742, 556), Point(700, 280))
  :sandbar  => (Point(520, 506), Point(620, 210))
  :stack    => (Point(340, 322), Point(560, 90))
  :headland => (Point(104, 196), Point(480, -10))
}

// Where a youngster is, when it has flown this share of the way.
fn position(flight: Flight, share: F64) -> Point {
  (middle, bend) = course(flight.landing)
  rank = F64(Int(flight.name)) - 1.5
  start = Point(826.0 + 42.0 * rank, 262)
  end = middle + Point(40.0 * rank, 0)
  wobble = (share * 7.0 * pi).sin() * (1.0 - share) * if flight.is_strong() { 7.0 } else { 16.0 }
  start.curving(bend + Point(20.0 * rank, 34.0 * rank), end, share) + Point(0, wobble)
}

// `progress` counts flights, so at 1.5 the first has landed and the second is halfway.
pub view Bay(flights: [Flight], progress: F64, weather: Weather) {
  <svg viewBox="0 0 1000 620" role="img" aria-label="The youngsters' first flights across the bay">
    <backdrop.Sky weather={weather} daylight={0.84}/>
    <backdrop.Sea/>
    <Coast/>
    for landing in Landing.all {
      (middle, _) = course(landing)
      <text class="place-name" x={middle.x} y={middle.y + 42.0}>{landing.place}</text>
    }
    for index, flight in flights {
      <Youngster flight={flight} share={(progress - F64(index)).clamp(0.0, 1.0)}/>
    }
    if weather == :wet { <backdrop.Rain/> }
  </svg>
}

view Coast() {
  <path fill="#8b9296" d="M 0 194 H 196 L 214 232 L 222 258 L 250 286 Q 120 296 0 290 Z"/>
  <path fill="#94bb72" d="M 0 186 Q 100 188 194 192 l 8 14 Q 100 200 0 206 Z"/>
  <path
    fill="#857d79"
    d="M 254 322 H 424 L 414 366 L 436 436 H 372 Q 366 388 344 388 Q 322 392 320 436 H 246 L 264 372 Z"
  />
  <path fill="#7fae5c" d="M 250 328 Q 252 318 270 318 H 414 Q 428 320 426 330 Q 340 324 250 328 Z"/>
  <path fill="#ffffff55" d="M 384 514 Q 520 468 660 512 Q 530 544 384 514 Z"/>
  <path fill="#ecd9a0" d="M 402 512 Q 520 476 642 510 Q 530 532 402 512 Z"/>
  <path
    fill="#8b7d72"
    d="M 800 134 L 812 190 L 790 262 H 738 L 790 306 L 824 380 L 816 460 L 846 530 L 830 620 H 1000 V 124 Z"
  />
  <path
    fill="#a59686"
    d="M 738 262 L 790 306 L 824 380 L 816 460 L 846 530 L 878 440 L 866 350 L 920 262 Z"
  />
  <path fill="#6f625b" d="M 806 262 Q 818 180 872 176 Q 926 186 930 262 Z"/>
  <path fill="#6fa24e" d="M 792 138 Q 796 124 830 122 L 1000 108 V 134 L 806 144 Z"/>
  <path fill="#5f5958" d="M 604 620 L 622 592 L 646 596 L 664 554 H 820 L 862 590 L 870 620 Z"/>
  <path
    fill="#857d79"
    d="M 664 554 l 36 -4 l 8 16 l -50 12 Z M 712 552 l 62 -2 l -8 24 l -48 -6 Z M 780 552 h 40 l 22 26 l -66 -6 Z"
  />
  <path
    class="surf"
    d="M 238 437 q 22 6 44 0 t 44 0 M 366 437 q 20 6 40 0 t 40 0 M 170 292 q 44 2 86 -5"
  />

  // The parents watch from the clifftop.
  <g transform="translate(842 126) scale(-0.34 0.34)"><chough.Standing/></g>
  <g transform="translate(912 121) scale(-0.34 0.34)"><chough.Standing/></g>
}

view Youngster(flight: Flight, share: F64) {
  live trail = List.filled_by(61, step => position(flight, share * F64(step) / 60.0).coordinates())

  <polyline points={@trail.join(" ")} style.stroke={flight.name.color}/>
  <g
    class="youngster {flight.name.name}"
    transform="translate({position(flight, share).coordinates()})"
  >
    if 0.0 < share < 1.0 {
      <g transform="translate(0 -18) scale(-1.15 1.15)"><chough.Flying/></g>
    } else {
      <g transform="scale(-0.28 0.3)"><chough.Standing/></g>
    }
    <circle cx="-14" cy="-56" r="11" style.stroke={flight.name.color}/>
    <text class="initial" x="-14" y="-51.5">{flight.name.label.first_bytes(1)}</text>
  </g>
}
