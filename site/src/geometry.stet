// A position or a direction. The origin is the middle of the room, and y points down.
pub data Vector { x: F64 = 0.0, y: F64 = 0.0 }
pub Vector is vector

pub fn Vector.new(x: F64, y: F64) -> Vector { Vector { x, y } }

// A direction of length 1, measured in degrees clockwise from the right.
pub fn direction(degrees: F64) -> Vector {
  radians = degrees.floor_mod(360.0).to_radians()
  Vector(radians.cos(), radians.sin())
}

pub fn Vector.dot(self, other: Vector) -> F64 { @x * other.x + @y * other.y }
pub fn Vector.cross(self, other: Vector) -> F64 { @x * other.y - @y * other.x }
pub fn Vector.length(self) -> F64 { @dot(self).sqrt() }
pub fn Vector.distance_to(self, other: Vector) -> F64 { (other - self).length() }
pub fn Vector.degrees(self) -> F64 { @y.atan2(@x).to_degrees() }

// Where light is heading once it has bounced off glass that lies along the direction `glass`.
pub fn reflect(heading: Vector, glass: Vector) -> Vector {
  glass * (2.0 * heading.dot(glass)) - heading
}

spec fn is_direction(v: Vector) -> Bool {
  v.x.abs() <= 1.001 and v.y.abs() <= 1.001 and (v.dot(v) - 1.0).abs() <= 1e-12
}

// Light keeps its motion along the glass, and its motion across the glass is reversed.
pub proof fn law_of_reflection(heading: Vector, glass: Vector) {
  require is_direction(heading), is_direction(glass)

  claim (reflect(heading, glass).dot(glass) - heading.dot(glass)).abs() <= 1e-9
  claim (reflect(heading, glass).cross(glass) + heading.cross(glass)).abs() <= 1e-9
}

pub data Circle { center: Vector, radius: F64 }

// How far along a line it enters and leaves the circle. A distance is negative if it's behind
// `start`, and the result is none if the line misses.
pub fn Circle.crossing(self, start: Vector, heading: Vector) -> (F64, F64)? {
  offset = @center - start
  miss = offset.cross(heading)
  if miss.abs() >= @radius { return none }
  half_chord = (@radius * @radius - miss * miss).sqrt()
  (offset.dot(heading) - half_chord, offset.dot(heading) + half_chord)
}

// The space between two circles, which is negative if they overlap.
pub fn Circle.gap_to(self, other: Circle) -> F64 {
  @center.distance_to(other.center) - @radius - other.radius
}
