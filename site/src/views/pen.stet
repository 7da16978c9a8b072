// Draws a stroke that swells and thins as a nib's does, which is what makes a clef look engraved.

// A point that the stroke passes through, as its x, its y and the stroke's width there.
pub type Knot = (F64, F64, F64)

const samples_between_knots = 6

// A Catmull-Rom spline, at `t` of the way from b to c.
fn spline(a: F64, b: F64, c: F64, d: F64, t: F64) -> F64 {
  b + 0.5 * t * (c - a + t * (2.0 * a - 5.0 * b + 4.0 * c - d + t * (3.0 * (b - c) + d - a)))
}

fn smoothed(knots: [Knot]) -> List<Knot> {
  var points = List<Knot>()
  last = knots.size - 1
  for at in 0..last {
    (a, b, c, d) = (knots[max(at - 1, 0)], knots[at], knots[at + 1], knots[min(at + 2, last)])
    for sample in 0..samples_between_knots {
      t = F64(sample) / F64(samples_between_knots)
      points.push(
        (
          spline(a.0, b.0, c.0, d.0, t),
          spline(a.1, b.1, c.1, d.1, t),
          spline(a.2, b.2, c.2, d.2, t),
        )
      )
    }
  }

  points + [knots[last]]
}

// The stroke's outline as an SVG path, which goes up one side and back down the other.
pub fn stroke(knots: [Knot]) -> Text {
  points = smoothed(knots)
  var left = List<Text>(), right = List<Text>()
  for at, (x, y, width) in points {
    (before, after) = (points[max(at - 1, 0)], points[min(at + 1, points.size - 1)])
    (dx, dy) = (after.0 - before.0, after.1 - before.1)
    reach = width / 2.0 / (dx * dx + dy * dy).sqrt()
    left.push(point(x - dy * reach, y + dx * reach))
    right.push(point(x + dy * reach, y - dx * reach))
  }

  "M{(left + right.reversed()).join("L")}Z"
}

pub fn dot(x: F64, y: F64, radius: F64) -> Text {
  half_turn = "a{radius} {radius} 0 1 0"
  "M{point(x - radius, y)}{half_turn} {2.0 * radius} 0{half_turn} {-2.0 * radius} 0Z"
}

fn point(x: F64, y: F64) -> Text { "{x.to_fixed(2)} {y.to_fixed(2)}" }
