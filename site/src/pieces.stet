// The things that stand in a room.
import ./clockwork { Mirror, Motion, Notch }
import ./geometry { Circle, direction }
import ./room { Lantern }
import ./shapes { facets, gear, placement, rays, spiral }

const square_tooth = [(0.0, 0.88), (0.15, 1.0), (0.45, 1.0), (0.6, 0.88)]
const saw_tooth = [(0.0, 1.0), (0.0, 0.74), (0.5, 0.86)]

// The works lie under the floor of the room, so light passes over them.
pub view Works(mirror: Mirror, time: F64) {
  <g transform={placement(mirror.pivot)}>
    <circle class="well" r={mirror.reach}/>
    <g class="works" transform="rotate({mirror.angle_at(time).to_fixed(2)})">
      <Wheel motion={mirror.motion} radius={mirror.reach * 0.66}/>
    </g>
  </g>
}

view Wheel(motion: Motion, radius: F64) {
  match motion {
    :wheel(_) => {
      <path d={gear(radius, 22, square_tooth)}/>
      <circle class="hollow" r={radius * 0.7}/>
      <path class="spokes" d={rays(6, 0.0, radius * 0.74)} transform="rotate(30)"/>
    }
    :pendulum(_, _) => {
      <path class="spokes" d={rays(12, radius * 0.8, radius)}/>
      <circle r={radius * 0.9}/>
      <circle class="hollow" r={radius * 0.78}/>
      <path class="spring" d={spiral(radius * 0.76)}/>
    }
    :ratchet(steps) => {
      <path d={gear(radius, 2 * steps.abs(), saw_tooth)}/>
      <circle class="hollow" r={radius * 0.54}/>
      <path class="spokes" d={rays(4, 0.0, radius * 0.58)} transform="rotate(45)"/>
    }
  }
}

// The key in a brass mirror's works. It stands square to the glass, so that the glass never crosses
// the number on its bow.
pub view Winder(mirror: Mirror, notch: Notch, time: F64) {
  live bow = direction(mirror.angle_at(time) - 90.0) * (mirror.reach - 26.0)

  <g class="winder" transform={placement(mirror.pivot)}>
    <circle class="collar" r={mirror.reach}/>
    <path class="stem" d="M0 0L{shapes.point(@bow)}"/>
    <g transform={placement(@bow)}>
      <circle class="bow" r="22"/>
      <text>"{notch}"</text>
    </g>
  </g>
}

pub view Glass(mirror: Mirror, time: F64) {
  live thickness = if mirror.is_brass { 8.0 } else { 5.0 }

  <g
    class="mirror"
    class.brass={mirror.is_brass}
    transform={placement(mirror.pivot, degrees: mirror.angle_at(time))}
  >
    <path class="gleam" d="M{-mirror.reach} 0H{mirror.reach}"/>
    <rect
      x={-mirror.reach}
      y={-@thickness / 2.0}
      width={2.0 * mirror.reach}
      height={@thickness}
      rx="2.5"
      fill={if mirror.is_brass { "url(#brass)" } else { "url(#silver)" }}
    />
    <circle r="5.5" fill="url(#gilt)"/>
    <circle class="jewel" r="2.5"/>
  </g>
}

pub view Onyx(stone: Circle) {
  <g transform={placement(stone.center)}>
    <circle class="onyx" r={stone.radius - 1.0} fill="url(#onyx)"/>
    <path class="claws" d={rays(6, stone.radius - 4.0, stone.radius - 1.0)}/>
  </g>
}

// `level` runs from 0 for an empty ruby to 1 for a full one.
pub view Ruby(stone: Circle, level: F64) {
  live radius = stone.radius

  <g class="ruby" class.full={level >= 1.0} transform={placement(stone.center)}>
    <circle r={@radius * (1.6 + 1.4 * level)} opacity={0.3 + 0.7 * level} fill="url(#halo)"/>
    <circle r={@radius + 2.0} fill="url(#gilt)"/>
    <Facets radius={@radius} darkest={7.0} brightest={34.0}/>
    <clipPath id="level">
      <rect
        x={-@radius}
        y={@radius * (1.0 - 2.0 * level)}
        width={2.0 * @radius}
        height={2.0 * @radius}
      />
    </clipPath>
    <g clip-path="url(#level)"><Facets radius={@radius} darkest={30.0} brightest={80.0}/></g>
    <path class="claws" d={rays(8, @radius - 3.0, @radius + 1.0)}/>
    if level >= 1.0 {
      <circle class="ripple" r={@radius}/>
      <path class="sparkle" d="M0-70Q3-3 70 0Q3 3 0 70Q-3 3-70 0Q-3-3 0-70"/>
    }
  </g>
}

view Facets(radius: F64, darkest: F64, brightest: F64) {
  for i, facet in facets(radius) key i {
    lightness = darkest + (brightest - darkest) * facet.shine
    <path class="facet" d={facet.outline} fill="hsl(347 92% {lightness}%)"/>
  }
}

pub view Lamp(lantern: Lantern, is_lit: Bool) {
  <g
    class="lantern"
    class.lit={is_lit}
    transform={placement(lantern.mouth(), degrees: lantern.aim)}
  >
    <circle class="flare" cx="-4" r="56" fill="url(#halo)"/>
    <path class="aim" d="M10 0H70"/>
    <path d="M-14-7L1-11V11L-14 7Z" fill="url(#gilt)"/>
    <g transform="translate(-25 0)">
      <path d={gear(19.0, 14, square_tooth)} fill="url(#gilt)"/>
      <circle class="ember" r="11"/>
      <circle class="glint" cx="-3" cy="-4" r="2.5"/>
    </g>
  </g>
}
