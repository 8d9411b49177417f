fn is_close(a: Vector, b: Vector) -> Bool { a.distance_to(b) < 1e-9 }

test "angles run clockwise from the right, and wrap around" {
  expect is_close(direction(0.0), Vector(1.0, 0.0))
  expect is_close(direction(90.0), Vector(0.0, 1.0))
  expect is_close(direction(-90.0 + 360.0 * 1e6), Vector(0.0, -1.0))
}

test "light leaves glass at the angle at which it came" (heading: i16, glass: i16) {
  reflected = reflect(direction(F64(heading)), direction(F64(glass)))
  expect is_close(reflected, direction(2.0 * F64(glass) - F64(heading)))
}

test "a line crosses a circle that's ahead, around its start or behind, or misses it" {
  circle = Circle { center: Vector(10.0, 3.0), radius: 5.0 }
  right = Vector(1.0, 0.0)
  expect circle.crossing(Vector(0.0, 0.0), right) == some((6.0, 14.0))
  expect circle.crossing(Vector(9.0, 0.0), right) == some((-3.0, 5.0))
  expect circle.crossing(Vector(20.0, 0.0), right) == some((-14.0, -6.0))
  expect circle.crossing(Vector(0.0, 8.5), right) is none
}

test "any finite angle gives a direction" (degrees: F64) {
  if degrees.is_finite() {
    expect checked_direction(degrees).length().is_near(1.0, 1e-15)
  }
}
