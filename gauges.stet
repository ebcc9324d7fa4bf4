// Measures insets and cuts, which are in the caller's coordinates. It does so in units of their
// polygon's size, so that no product overflows.

import ./polygon { Point }
import ./tolerances { rounding }

pub data Gauge {
  size: F64,
  sense: F64,  // 1 if the polygon runs counterclockwise, and otherwise -1.
  slack: F64,  // How far rounding may move a point. It's more when far from the origin.
  // Holes only grow, so a backward outline with less area is just an inside-out sliver.
  least_hole: F64 = F64.infinity(),
}

pub fn Gauge.of(points: [Point], is_clockwise: Bool) -> Gauge {
  var size = 0.0, furthest = 0.0
  for point in points {
    size = max(size, (point - points[0]).max_abs_component())
    furthest = max(furthest, point.max_abs_component())
  }

  Gauge {
    size,
    sense: if is_clockwise { -1.0 } else { 1.0 },
    slack: max(rounding, furthest / size * F64.epsilon()),
  }
}

// Half of the hole's area leaves room for rounding.
pub fn Gauge.allow_for_hole(edit self, points: [Point]) {
  @least_hole = min(@least_hole, @area(points).abs() / 2.0)
}

// Cutting a side rounds its new end, so mended outlines need a little more slack.
pub fn Gauge.after_cutting(self) -> Gauge { Gauge { ..self, slack: 2.0 * @slack } }

pub fn Gauge.offset(self, from: Point, to: Point) -> Point { (to - from) / @size }

// How far a spot is to the left of the line from one point to another.
pub fn Gauge.left_of(self, from: Point, to: Point, spot: Point) -> F64 {
  along = @offset(from, to)
  along.cross(@offset(from, spot)) / along.length()
}

// Whether one distance is to the left and the other to the right, both by more than rounding.
pub fn Gauge.are_opposite(self, first: F64, second: F64) -> Bool {
  min(first, second) < -@slack and max(first, second) > @slack
}

// It's negative if the points run the opposite way round to the polygon.
pub fn Gauge.area(self, points: [Point]) -> F64 {
  var total = 0.0
  for at in 2..points.size {
    total += @offset(points[0], points[at - 1]).cross(@offset(points[0], points[at]))
  }

  @sense * total / 2.0
}

pub fn Gauge.is_hole(self, points: [Point]) -> Bool { @is_hole_area(@area(points)) }

pub fn Gauge.is_hole_area(self, signed: F64) -> Bool { signed < -@least_hole }
