import random
import vectors { vec2 }
import ./random_shapes { Kind, random_shape }
import ./rules { area, winding }
import ./shapes { dumbbell, outline, rectangle, turned }

// Whether the check passes a facet with this outline, whose edge lies along the x axis.
fn passes(points: [Point], tolerance: F64 = 0.0) -> Bool {
  edge = Edge {
    from: 0,
    to: 1,
    start: vec2(0.0, 0.0),
    end: vec2(1.0, 0.0),
    direction: vec2(1.0, 0.0),
  }

  facet = Facet { edge: 0, nodes: List.filled_by(points.size, at => at) }
  do_cover([facet], [edge], points.map(point => Node { point, depth: point.y }), tolerance)
}

test "a simple outline passes if it runs counterclockwise, and only then" (seed: u32) {
  var rng = random.new(seed)
  var points = random_shape(each(Kind.all), edit rng)
  if rng.chance(0.5) { points = turned(points, rng.float()) }
  if rng.chance(0.5) { points.reverse() }
  expect passes(points, each(0.0, 1e300)) == (area(points) > 0.0)
}

test "the area that's inside out is measured" {
  expect backward_area(dumbbell()) == 0.0
  expect backward_area(dumbbell().reversed()) == 40.0
}

// A unit square with a loop at one corner, whose area is half the square of `size`.
fn twisted(size: F64) -> List<Point> {
  outline([(0, 0), (1, 0), (1, 1.0 + size), (1.0 + size, 1), (0, 1)])
}

test "a twisted corner is refused, unless it's as small as rounding" {
  expect passes(twisted(8e-7)) and not passes(twisted(1e-6))
}

test "a tolerance excuses a twist that would fit in a fringe of that width" {
  expect passes(twisted(0.08), tolerance: 0.001) and not passes(twisted(0.1), tolerance: 0.001)
}

test "a corner that isn't a number is refused" {
  var points = rectangle(1.0, 1.0)
  points[each(0..4)] = each(vec2(F64.nan(), 0.0), vec2(0.0, F64.nan()))
  expect not passes(points)
}

type Coordinate = Int where 0 <= it <= 3

test "any outline that winds backward round a spot is refused" (
  all: [(Coordinate, Coordinate); 7],
) {
  points = all[..each(3..8)].map(((x, y)) => vec2(F64(x), F64(y)))
  for cell in 0..144 {
    spot = vec2(F64(cell % 12) + 0.31, F64(cell / 12) + 0.57) / 4.0
    if winding(points, spot) < 0 { expect not passes(points) }
  }
}
