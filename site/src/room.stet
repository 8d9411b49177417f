import ./clockwork { Mirror, Notch }
import ./geometry { Circle, Vector, checked_direction }

// Every room is the inside of a watch case.
pub const wall = Circle { center: Vector {}, radius: 360.0 }

const lantern_distance = 316.0
const lantern_size = 44.0
const clearance = 12.0

// The lantern stands by the wall, `bearing` degrees around the room, and shines along `aim`.
pub data Lantern { bearing: F64, aim: F64 }

pub fn Lantern.mouth(self) -> Vector {
  claim result.is_within(360.0)

  checked_direction(@bearing) * lantern_distance
}

// `capacity` is the number of bits of light that fill the ruby.
pub data Room {
  lantern: Lantern,
  mirrors: List<Mirror>,
  onyxes: List<Circle> = [],
  ruby: Circle,
  capacity: Int,
}

pub fn Room.has_key(self) -> Bool { @mirrors.any(mirror => mirror.is_brass) }

// The room that light meets when the key is on this notch. Rooms are laid out on notch 0.
pub fn Room.on_notch(self, notch: Notch) -> Room {
  // Each notch adds 15° to the brass mirror, and changes nothing else, not even its clockwork. The
  // 15° is spelled out on purpose, so that changing `notch_count` breaks this.
  claim identical(result, Room { ..self, mirrors: result.mirrors })
  claim result.mirrors.size == @mirrors.size
  claim every i, mirror in @mirrors {
    angle = if mirror.is_brass { mirror.angle + 15.0 * F64(notch) } else { mirror.angle }
    identical(result.mirrors[i], Mirror { ..mirror, angle })
  }

  Room { ..self, mirrors: @mirrors.map(mirror => mirror.on_notch(notch)) }
}

// Whether every piece is inside the wall, with a little space around it.
pub fn Room.is_tidy(self) -> Bool {
  var placed: List<Circle> = [Circle { center: @lantern.mouth(), radius: lantern_size }]
  for piece in @mirrors.map(mirror => mirror.ring()) + @onyxes + [@ruby] {
    if piece.center.length() + piece.radius + clearance > wall.radius { return false }
    if placed.any(other => piece.gap_to(other) < clearance) { return false }
    placed.push(piece)
  }

  true
}
