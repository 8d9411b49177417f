// The outlines of things, as SVG path data.
import ./geometry { Vector, direction }

pub fn point(at: Vector) -> Text { "{at.x.to_fixed(1)} {at.y.to_fixed(1)}" }
pub fn line(points: [Vector]) -> Text { "M" + points.map(point).join("L") }
pub fn polygon(points: [Vector]) -> Text { line(points) + "Z" }

// A transform for a thing that's drawn at the origin, facing right.
pub fn placement(at: Vector, degrees: F64 = 0.0) -> Text {
  "translate({point(at)}) rotate({degrees.to_fixed(2)})"
}

// A toothed wheel. `profile` gives one tooth's corners, each as how far it is through the tooth and
// how far out from the middle, from 0 to 1.
pub fn gear(radius: F64, teeth: Int, profile: [(F64, F64)]) -> Text {
  var corners = List<Vector>()
  for tooth in 0..teeth {
    for (along, out) in profile {
      corners.push(direction(360.0 * (F64(tooth) + along) / F64(teeth)) * (radius * out))
    }
  }

  polygon(corners)
}

pub fn spiral(radius: F64) -> Text {
  line(List.filled_by(121, i => direction(12.0 * F64(i)) * (radius * F64(i) / 120.0)))
}

// Evenly spaced strokes that point away from the middle.
pub fn rays(count: Int, inner: F64, outer: F64) -> Text {
  List
    .filled_by(count, i => direction(360.0 * F64(i) / F64(count)))
    .map(out => line([out * inner, out * outer]))
    .join("")
}

// `shine` runs from 0 for the darkest facet to 1 for the brightest.
pub data Facet { outline: Text, shine: F64 }

// A round brilliant seen from above, and lit from the top left.
pub fn facets(radius: F64) -> List<Facet> {
  top = List.filled_by(8, i => direction(45.0 * F64(i)) * (radius * 0.5))
  var cut: List<Facet> = [Facet { outline: polygon(top), shine: 0.62 }]
  for i, corner in top {
    angle = 45.0 * F64(i)
    lit = 0.35 + 0.3 * direction(angle + 135.0).x
    rim = direction(angle) * radius
    before = direction(angle - 22.5)
    after = direction(angle + 22.5)
    (left, right) = (before * (radius * 0.76), after * (radius * 0.76))
    cut.push(Facet { outline: polygon([corner, left, rim, right]), shine: lit + 0.1 })
    cut.push(Facet { outline: polygon([corner, right, top[(i + 1) % 8]]), shine: lit + 0.35 })
    cut.push(Facet { outline: polygon([rim, right, after * radius]), shine: lit - 0.05 })
    cut.push(Facet { outline: polygon([rim, left, before * radius]), shine: lit + 0.22 })
  }

  cut
}
