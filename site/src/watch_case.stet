// The part of the picture that never moves. It has an <svg> of its own, so that the browser doesn't
// paint its engraving again for every frame.
import ./geometry { direction }
import ./room { wall }
import ./shapes { rays }

const numerals: List<Text> = [
  "XII", "I", "II", "III", "IV", "V", "VI", "VII", "VIII", "IX", "X", "XI",
]

pub view WatchCase() {
  <svg viewBox="-430 -430 860 860" aria-hidden="true">
    <Metals/>
    <circle r="428" fill="url(#gilt)"/>
    <circle class="enamel" r="420"/>
    <circle r={wall.radius + 3.0} fill="url(#gilt)"/>
    <circle r={wall.radius} fill="url(#velvet)"/>
    for petal in 0..60 {
      <ellipse class="engraving" cx="179" rx="179" ry="96" transform="rotate({6 * petal})"/>
    }
    <path class="minutes" d={rays(60, 366.0, 374.0)}/>
    <path class="hours" d={rays(12, 364.0, 381.0)}/>
    <Numerals/>
  </svg>
}

pub view Numerals(is_outlined: Bool = false) {
  <g class="numerals" class.outlined={is_outlined}>
    for hour, numeral in numerals key hour {
      spot = direction(30.0 * F64(hour) - 90.0) * 400.0
      tilt = 30 * hour + (if 3 < hour < 9 { 180 } else { 0 })
      <text transform={shapes.placement(spot, degrees: F64(tilt))}>{numeral}</text>
    }
  </g>
}

// The gradients that the whole picture shares.
view Metals() {
  <defs>
    <linearGradient id="gilt" x2="1" y2="1">
      <stop stop-color="#fff0c0"/>
      <stop offset="0.35" stop-color="#c79c4e"/>
      <stop offset="0.55" stop-color="#7a5726"/>
      <stop offset="0.75" stop-color="#e0bb70"/>
      <stop offset="1" stop-color="#6b4a1e"/>
    </linearGradient>
    <linearGradient id="silver">
      <stop stop-color="#9db8e0"/>
      <stop offset="0.3" stop-color="#ffffff"/>
      <stop offset="0.6" stop-color="#b2c9ec"/>
      <stop offset="1" stop-color="#f2f8ff"/>
    </linearGradient>
    <linearGradient id="brass">
      <stop stop-color="#d9861c"/>
      <stop offset="0.3" stop-color="#ffd27a"/>
      <stop offset="0.6" stop-color="#e8962a"/>
      <stop offset="1" stop-color="#ffc45c"/>
    </linearGradient>
    <radialGradient id="velvet" fx="0.4" fy="0.35">
      <stop stop-color="#1c1b3d"/>
      <stop offset="0.8" stop-color="#100e24"/>
      <stop offset="1" stop-color="#07060f"/>
    </radialGradient>
    <radialGradient id="onyx" cx="0.35" cy="0.3" r="0.7">
      <stop stop-color="#8f93a8"/>
      <stop offset="0.2" stop-color="#2a2b38"/>
      <stop offset="1" stop-color="#020204"/>
    </radialGradient>
    <radialGradient id="halo">
      <stop stop-color="#ff3554" stop-opacity="0.9"/>
      <stop offset="0.5" stop-color="#ff2048" stop-opacity="0.25"/>
      <stop offset="1" stop-color="#ff2048" stop-opacity="0"/>
    </radialGradient>
  </defs>
}
