// What it means for light to touch a circle, and the proof that `Circle.crossing` finds where it
// does. Nothing here runs. The loose bounds in the lemmas, such as 2e4, are what those in
// bounds.stet and a Circle's own 1000 add up to, with room to spare.
import ./bounds { farthest_start, longest_path }
import ./geometry { Circle, Vector }

// What the claims allow for rounding. The watch is 720 units wide.
const hair = 0.01

pub spec fn touches(point: Vector, circle: Circle) -> Bool {
  opaque
  circle.center.distance_to(point) <= circle.radius + hair
}

// A point on the edge both touches a circle and stays out of it.
pub spec fn stays_out(point: Vector, circle: Circle) -> Bool {
  opaque
  circle.center.distance_to(point) >= circle.radius - hair
}

pub proof fn touching_is_near(point: Vector, circle: Circle) {
  claim if touches(point, circle) { point.is_within(farthest_start) }
}

spec fn squared(x: F64) -> F64 { x * x }

// A line is in the circle between its crossings, and out of it everywhere else. `distance` may be a
// little off, as it is once it has been turned into a time and back.
pub proof fn crossing_is_right(circle: Circle, start: Vector, heading: Vector, distance: F64) {
  require start.is_within(farthest_start), heading.is_direction(), distance.abs() <= longest_path

  spec point = start + heading * distance
  claim if circle.crossing(start, heading) is some((near, far)) { -2e4 <= near <= far <= 2e4 }
  claim match circle.crossing(start, heading) {
    none => stays_out(point, circle)
    some((near, far)) => (if near - 2e-6 <= distance <= far + 2e-6 { touches(point, circle) })
      and (if distance <= near + 2e-6 or distance >= far - 2e-6 { stays_out(point, circle) })
  }

  spec offset = circle.center - start
  spec square = (point - circle.center).dot(point - circle.center)
  pythagoras(circle.center, start, heading, distance)
  compare_squares(square, circle.radius)
  if offset.cross(heading).abs() >= circle.radius {
    missing(square, circle.radius, distance - offset.dot(heading), offset.cross(heading))
  } else {
    spec miss = offset.cross(heading)
    half_chord(circle.radius, miss)
    cutting(
      square,
      circle.radius,
      distance,
      offset.dot(heading),
      miss,
      (circle.radius * circle.radius - miss * miss).sqrt(),
    )
  }
}

proof fn pythagoras(center: Vector, start: Vector, heading: Vector, distance: F64) {
  require center.is_within(1000.0), start.is_within(farthest_start)
  require heading.is_direction(), distance.abs() <= longest_path

  spec offset = center - start
  spec spoke = start + heading * distance - center
  claim offset.dot(heading).abs() <= 1e4 and offset.cross(heading).abs() <= 1e4
  claim 0.0 <= spoke.dot(spoke) <= 1e9
  claim (
    spoke.dot(spoke) - squared(distance - offset.dot(heading)) - squared(offset.cross(heading))
  ).abs() <= 1e-3
}

proof fn compare_squares(square: F64, radius: F64) {
  require 0.0 <= square <= 1e9, 1.0 <= radius <= 1000.0

  claim if square <= squared(radius) + 0.01 { square.sqrt() <= radius + hair }
  claim if square >= squared(radius) - 0.01 { square.sqrt() >= radius - hair }
}

// Here and below, `square` is the squared distance from the center to a point on the line.
proof fn missing(square: F64, radius: F64, along: F64, miss: F64) {
  require 0.0 <= square <= 1e9,
    1.0 <= radius <= 1000.0,
    along.abs() <= 2e4,
    radius <= miss.abs() <= 1e4
  require (square - squared(along) - squared(miss)).abs() <= 1e-3

  claim square >= squared(radius) - 0.01
}

proof fn half_chord(radius: F64, miss: F64) {
  require 1.0 <= radius <= 1000.0, miss.abs() < radius

  spec half = (radius * radius - miss * miss).sqrt()
  claim 0.0 <= half <= 1001.0
  claim (squared(half) + squared(miss) - squared(radius)).abs() <= 1e-6
}

proof fn cutting(square: F64, radius: F64, distance: F64, middle: F64, miss: F64, half: F64) {
  require 0.0 <= square <= 1e9, 1.0 <= radius <= 1000.0, distance.abs() <= longest_path
  require middle.abs() <= 1e4, miss.abs() <= 1000.0, 0.0 <= half <= 1001.0
  require (square - squared(distance - middle) - squared(miss)).abs() <= 1e-3
  require (squared(half) + squared(miss) - squared(radius)).abs() <= 1e-6

  claim -2e4 <= middle - half <= middle + half <= 2e4
  claim if middle - half - 2e-6 <= distance <= middle + half + 2e-6 {
    square <= squared(radius) + 0.01
  }

  claim if distance <= middle - half + 2e-6 or distance >= middle + half - 2e-6 {
    square >= squared(radius) - 0.01
  }

  squares_keep_order(distance - middle, half)
}

proof fn squares_keep_order(x: F64, limit: F64) {
  require x.abs() <= 2e4, 0.0 <= limit <= 1001.0

  claim if x.abs() <= limit + 3e-6 { squared(x) <= squared(limit) + 0.007 }
  claim if x.abs() >= limit - 3e-6 { squared(x) >= squared(limit) - 0.007 }
}
