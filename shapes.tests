// Polygons that several tests use.

import math { tau }
import vectors { vec2 }
import ./polygon { Point }

pub fn outline(pairs: [(F64, F64)]) -> List<Point> { pairs.map(((x, y)) => vec2(x, y)) }

pub fn rectangle(width: F64, height: F64) -> List<Point> {
  outline([(0.0, 0.0), (width, 0.0), (width, height), (0.0, height)])
}

pub fn regular(count: Size) -> List<Point> {
  List.filled_by(count, at => heading(tau * F64(at) / F64(count)))
}

pub fn turned(points: [Point], angle: F64) -> List<Point> {
  points.map(point => point.rotate(heading(angle)))
}

pub fn heading(angle: F64) -> Point { vec2(angle.cos(), angle.sin()) }
