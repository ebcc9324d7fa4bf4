// Polygons that several tests use.

import math { pi, tau }
import vectors { vec2 }
import ./insets { Outline }
import ./polygon { Point }

pub fn outline(pairs: [(F64, F64)]) -> List<Point> { pairs.map(((x, y)) => vec2(x, y)) }

// An inset's outline whose side i came from edge i.
pub fn numbered(points: [Point]) -> Outline {
  Outline { points, edges: List.filled_by(points.size, at => at) }
}

pub fn rectangle(width: F64, height: F64) -> List<Point> {
  outline([(0.0, 0.0), (width, 0.0), (width, height), (0.0, height)])
}

pub fn box(left: F64, bottom: F64, right: F64, top: F64) -> List<Point> {
  outline([(left, bottom), (right, bottom), (right, top), (left, top)])
}

pub fn regular(count: Size) -> List<Point> {
  List.filled_by(count, at => heading(tau * F64(at) / F64(count)))
}

pub fn turned(points: [Point], angle: F64) -> List<Point> {
  points.map(point => point.rotate(heading(angle)))
}

pub fn heading(angle: F64) -> Point { vec2(angle.cos(), angle.sin()) }

// Two rooms of 4 by 4, joined by a corridor that's 2 wide.
pub fn dumbbell() -> List<Point> {
  lower = outline([(0, 0), (4, 0), (4, 1), (8, 1), (8, 0), (12, 0)])
  lower + lower.map(point => vec2(12.0, 4.0) - point)
}

// Four arms that are 2 wide, around the origin.
pub fn cross() -> List<Point> {
  arm = outline([(1, -1), (3, -1), (3, 1)])
  next = arm.map(point => point.perpendicular())
  arm + next + arm.map(point => -point) + next.map(point => -point)
}

// A square C from (12, 12) to (28, 28), which is 2 thick and has a gap in its right side.
pub fn large_moat(gap: F64) -> List<Point> {
  (above, below) = (20.0 + gap / 2.0, 20.0 - gap / 2.0)
  outline([(12, 12), (12, 28), (28, 28), (28, above), (26, above), (26, 26)])
    + outline([(14, 26), (14, 14), (26, 14), (26, below), (28, below), (28, 12)])
}

pub fn star(tips: Size, inner_radius: F64) -> List<Point> {
  points = regular(2 * tips)
  List.filled_by(points.size, at => if at % 2 == 0 {
    points[at]
  } else {
    points[at] * inner_radius
  })
}

// A star whose coordinates are rounded, so that its events crowd together and don't quite coincide.
pub fn rounded_star(tips: Size, outer: F64, inner: F64, turn: F64, places: Int = 3) -> List<Point> {
  List.filled_by(2 * tips, at => {
    radius = if at % 2 == 0 { outer } else { inner }
    (heading(turn + F64(at) * pi / F64(tips)) * radius).map(x => x.round_to(places))
  })
}
