// A position or a direction. The origin is the middle of the room, and y points down.
pub data Vector { x: F64 = 0.0, y: F64 = 0.0 }
pub Vector is vector

pub fn Vector.new(x: F64, y: F64) -> Vector { Vector { x, y } }

// Whether its length is 1, apart from rounding.
pub fn Vector.is_direction(self) -> Bool {
  @x.abs() <= 1.001 and @y.abs() <= 1.001 and (@dot(self) - 1.0).abs() <= 1e-12
}

// Angles are measured in degrees clockwise from the right.
pub fn direction(degrees: F64) -> Vector {
  radians = degrees.floor_mod(360.0).to_radians()
  Vector(radians.cos(), radians.sin())
}

// The prover can't follow a sine, so where a proof needs the length, it's checked on every call.
pub fn checked_direction(degrees: F64) -> Vector {
  claim identical(result, direction(degrees)) and result.is_direction()

  found = direction(degrees)
  if not found.is_direction() { panic("{degrees} isn't an angle") }
  found
}

pub fn Vector.dot(self, other: Vector) -> F64 { @x * other.x + @y * other.y }
pub fn Vector.cross(self, other: Vector) -> F64 { @x * other.y - @y * other.x }
pub fn Vector.length(self) -> F64 { @dot(self).sqrt() }
pub fn Vector.distance_to(self, other: Vector) -> F64 { (other - self).length() }
pub fn Vector.is_within(self, limit: F64) -> Bool { @x.abs() <= limit and @y.abs() <= limit }
pub fn Vector.degrees(self) -> F64 { @y.atan2(@x).to_degrees() }

// Light keeps its motion along the glass, and its motion across the glass is reversed.
pub spec fn obeys_law_of_reflection(coming: Vector, glass: Vector, going: Vector) -> Bool {
  (going.dot(glass) - coming.dot(glass)).abs() <= 1e-9
    and (going.cross(glass) + coming.cross(glass)).abs() <= 1e-9
}

// Where light is heading once it has bounced off glass that lies along the direction `glass`.
pub fn reflect(heading: Vector, glass: Vector) -> Vector {
  proved require heading.is_direction(), glass.is_direction()
  claim result.is_direction()
  claim obeys_law_of_reflection(heading, glass, result)

  turned = glass * (2.0 * heading.dot(glass)) - heading
  prove (turned.dot(glass) - heading.dot(glass)).abs() <= 1e-10
  prove (turned.cross(glass) + heading.cross(glass)).abs() <= 1e-10
  rescaled(turned)
}

// Brings a length back to 1, so that rounding doesn't build up from one bounce to the next.
fn rescaled(nearly: Vector) -> Vector {
  proved require nearly.x.abs() <= 10.0, nearly.y.abs() <= 10.0
  proved require (nearly.dot(nearly) - 1.0).abs() <= 1e-10
  claim result.is_direction()
  claim (result.x - nearly.x).abs() <= 2e-10 and (result.y - nearly.y).abs() <= 2e-10

  length = nearly.length()
  Vector(nearly.x / length, nearly.y / length)
}

// The whole watch has a radius of 360. Rounding can only be bounded if sizes are.
pub data Circle { center: Vector, radius: F64 }
  where center.is_within(1000.0) and 1.0 <= radius <= 1000.0

// How far along a line it enters and leaves the circle. A distance is negative if it's behind
// `start`, and the result is none if the line misses.
pub fn Circle.crossing(self, start: Vector, heading: Vector) -> (F64, F64)? {
  offset = @center - start
  miss = offset.cross(heading)
  if miss.abs() >= @radius { return none }
  half_chord = (@radius * @radius - miss * miss).sqrt()
  (offset.dot(heading) - half_chord, offset.dot(heading) + half_chord)
}

// The space between two circles, which is negative if they overlap.
pub fn Circle.gap_to(self, other: Circle) -> F64 {
  @center.distance_to(other.center) - @radius - other.radius
}
