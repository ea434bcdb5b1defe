// The sky, the sea and the weather, for a picture that's 1000 by 620.
import math { pi }
import ../rules/weather { Weather }

// `daylight` goes from 0 at dawn to 1 at dusk.
pub view Sky(weather: Weather, daylight: F64) {
  live sun_height = (daylight * pi).sin()

  <defs>
    <linearGradient id="haze" x2="0" y2="1">
      <stop offset="0" stop-color="#fff" stop-opacity="0"/>
      <stop offset="1" stop-color="#fffaf0" stop-opacity="0.85"/>
    </linearGradient>
    <linearGradient id="glow" x2="0" y2="1">
      <stop offset="0" stop-color="#8f8cc9" stop-opacity="0.5"/>
      <stop offset="0.55" stop-color="#ffc08a"/>
    </linearGradient>
  </defs>
  <g class="weather-{weather.name}">
    <rect class="sky" width="1000" height="280"/>
    <rect width="1000" height="280" fill="url(#haze)"/>
    <rect width="1000" height="280" fill="url(#glow)" opacity={0.8 * (1.0 - @sun_height).powi(2)}/>
    <circle class="sun" cx={940.0 - 680.0 * daylight} cy={185.0 - 150.0 * @sun_height} r="22"/>
    <Cloud x={70} y={62} size={1.0}/>
    <Cloud x={430} y={40} size={0.7}/>
    <Cloud x={770} y={56} size={1.15}/>
  </g>
}

view Cloud(x: Int, y: Int, size: F64) {
  <g transform="translate({x} {y}) scale({size})">
    <path class="cloud" d="M -60 0 q 0 -16 22 -15 q 8 -22 36 -14 q 22 -10 32 12 q 28 -2 30 17 Z"/>
  </g>
}

pub view Sea() {
  <defs>
    <linearGradient id="water" x2="0" y2="1">
      <stop offset="0" stop-color="#68b0c0"/>
      <stop offset="1" stop-color="#1c6379"/>
    </linearGradient>
  </defs>
  <rect y="270" width="1000" height="350" fill="url(#water)"/>
  <g class="waves">
    for index in 0..70 {
      width = 8 + index / 4
      <path d="M {index * 377 % 1000 - 20} {280 + index * (index + 30) / 21} q {width / 2} -4 {width} 0 t {width} 0"/>
    }
  </g>
}

pub view Rain() {
  <defs>
    <pattern
      id="drops"
      width="70"
      height="80"
      patternUnits="userSpaceOnUse"
      patternTransform="skewX(12)"
    >
      <path
        d="M 8 4 v 16 M 34 44 v 18 M 56 20 v 13"
        stroke="#fff"
        stroke-opacity="0.5"
        stroke-width="1.4"
      />
    </pattern>
  </defs>
  <rect class="rain" x="-20" y="-80" width="1020" height="700" fill="url(#drops)"/>
}
