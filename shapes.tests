// Polygons that several tests use.

import vectors { vec2 }
import ./polygon { Point }

pub fn outline(pairs: [(F64, F64)]) -> List<Point> { pairs.map(((x, y)) => vec2(x, y)) }

pub fn rectangle(width: F64, height: F64) -> List<Point> {
  outline([(0.0, 0.0), (width, 0.0), (width, height), (0.0, height)])
}
