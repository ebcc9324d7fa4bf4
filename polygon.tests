import random
import ./shapes { box, outline, rectangle }

test "either winding gives edges with the inside on their left" {
  points = rectangle(4.0, 2.0)
  polygon = Polygon.of(if each(false, true) { points.reversed() } else { points })
  middle = (polygon.edges[0].start + polygon.edges[2].start) / 2.0
  expect polygon.edges.all(edge => edge.depth_of(middle) > 0.0)
  expect polygon.edges.map(edge => polygon.frame.caller_point(edge.start)) == polygon.points
}

test "a polygon of any size is about one unit across in standard form" {
  size = each(1e-300, 1.0, 1e300)
  expect 0.5 <= Polygon.of(rectangle(size, size)).edges[0].end.x < 1.0
}

test "the first point may be repeated at the end" {
  points = rectangle(4.0, 2.0)
  expect Polygon.of(points + [points[0]]).points == points
}

test "points that make no polygon are refused" {
  expect Polygon.of([]) fails :too_few_points
  expect Polygon.of(outline([(0, 0), (1, 0), (0, 0)])) fails :too_few_points
  expect Polygon.of(outline([(0, 0), (1, F64.nan()), (0, 1)])) fails :not_finite(1)
  expect Polygon.of(outline([(0, 0), (1, 0), (0, F64.infinity())])) fails :not_finite(2)
  expect Polygon.of(outline([(-1e308, 0), (1e308, 0), (0, 1e308)])) fails :too_large
  expect Polygon.of(outline([(0, 0), (1, 0), (1, 0), (0, 1)])) fails :empty_edge(1)
}

test "a polygon that crosses, touches or folds back on itself is refused" {
  expect Polygon.of(outline([(0, 0), (2, 2), (2, 0), (0, 2)])) fails :edges_touch(0, 2)
  expect Polygon.of(outline([(0, 0), (4, 0), (4, 3), (2, 0), (0, 3)])) fails :edges_touch(0, 3)
  expect Polygon.of(outline([(0, 0), (1, 0), (2, 0)])) fails :edges_touch(0, 2)
}

test "parts of an outline touch if they're within about 1e-12 of its size" {
  (scale, (gap, is_accepted)) = (each(1e-9, 1.0, 1e9), each((0.9e-12, false), (2.1e-12, true)))
  notched = outline([(0, 0), (1, 0), (1, 1), (0.5, gap), (0, 1)]).map(point => point * scale)
  expect ((Polygon.of(notched).points == notched) catch _ { false }) == is_accepted
}

type Coordinate = Int where 0 <= it <= 4
type GridPoint = (Int, Int)

fn side(a: GridPoint, b: GridPoint, c: GridPoint) -> Int {
  ((b.0 - a.0) * (c.1 - a.1) - (b.1 - a.1) * (c.0 - a.0)).sign()
}

fn lies_on(a: GridPoint, b: GridPoint, c: GridPoint) -> Bool {
  side(a, b, c) == 0 and (a.0 - c.0) * (b.0 - c.0) + (a.1 - c.1) * (b.1 - c.1) <= 0
}

// Compares every pair of edges, in exact arithmetic.
fn is_simple(points: [GridPoint]) -> Bool {
  count = points.size
  for i in 0..count {
    (a, b) = (points[i], points[(i + 1) % count])
    for j in 0..count {
      (c, d) = (points[j], points[(j + 1) % count])
      if j != i and j != (i + 1) % count and lies_on(a, b, c) { return false }
      if side(a, b, c) * side(a, b, d) < 0 and side(c, d, a) * side(c, d, b) < 0 { return false }
    }
  }

  true
}

test "a polygon is accepted exactly when it's simple" (all: [(Coordinate, Coordinate); 7]) {
  points = all[..each(3..8)].map(((x, y)) => (Int(x), Int(y)))

  // Tenths aren't exact in binary, so points that should be in line are a little out of it.
  tenths = points.map(((x, y)) => vec2(F64(x) / 10.0, F64(y) / 10.0))
  is_accepted = (Polygon.of(tenths + [tenths[0]]).points.size == points.size) catch _ { false }
  expect is_accepted == is_simple(points)
}

test "a hole's edges have the ground on their left, whichever way it and the outline run" {
  (walls, court) = (box(0.0, 0.0, 20.0, 20.0), box(6.0, 6.0, 14.0, 14.0))
  (is_clockwise, is_hole_clockwise) = (each(false, true), each(false, true))
  outer = if is_clockwise { walls.reversed() } else { walls }
  hole = if is_hole_clockwise { court.reversed() } else { court }
  polygon = Polygon.with_holes(outer, [if each(false, true) { hole + [hole[0]] } else { hole }])
  expect polygon.points == outer + hole
  expect polygon.contours[1]
    == Contour { first: 4, end: 8, is_reversed: is_clockwise == is_hole_clockwise }

  middle = (polygon.edges[0].start + polygon.edges[2].start) / 2.0
  expect polygon.edges[4..].all(edge => edge.depth_of(middle) < 0.0)
  expect List.filled_by(8, at => polygon.frame.caller_point(polygon.standard_point(at)))
    == polygon.points
}

fn refusal(holes: [List<Point>], size: F64 = 20.0) -> (Size, HoleProblem)? {
  _ = Polygon.with_holes(rectangle(size, size), holes) catch HoleError(error) {
    return (error.hole, error.problem)
  }

  none
}

test "a misplaced hole is refused, and the caller is told why" {
  expect refusal([box(30.0, 5.0, 35.0, 10.0)]) == (0, :outside_outline)
  expect refusal([box(-5.0, -5.0, 25.0, 25.0)]) == (0, :outside_outline)
  expect refusal([outline([(10, 0), (12, 4), (8, 4)])]) == (0, :touches_outline(0, 6))
  expect refusal([box(2.0, 2.0, 6.0, 6.0), box(6.0, 6.0, 10.0, 10.0)])
    == (1, :touches_hole(0, 6, 8))

  (small, large) = (box(8.0, 8.0, 10.0, 10.0), box(4.0, 4.0, 16.0, 16.0))
  expect refusal([small, large]) == (0, :inside_hole(1))
  expect refusal([large, small]) == (1, :inside_hole(0))
  expect refusal([small, small]) is some((1, :touches_hole(0, _, _)))
  expect refusal([small, box(-5.0, -5.0, 25.0, 25.0)]) == (1, :outside_outline)
}

test "a hole is refused for whatever an outline is, with its points numbered straight through" {
  bow = outline([(5, 5), (9, 9), (9, 5), (5, 9)])
  expect refusal([bow]) == (0, :malformed(:edges_touch(4, 6)))
  expect refusal([each(outline([(5, 5), (9, 9)]), [])]) == (0, :malformed(:too_few_points))

  closed = outline([(1, 1), (2, 1), (2, 2), (1, 1)])
  expect refusal([closed, outline([(5, 5), (9, F64.nan()), (5, 9)])])
    == (1, :malformed(:not_finite(8)))
  expect refusal([closed, outline([(5, 5), (9, 5), (9, 5), (5, 9)])])
    == (1, :malformed(:empty_edge(8)))
  expect refusal([box(-1e308, 1.0, 1e308, 2.0)]) == (0, :malformed(:too_large))
}

test "a hole's clearance goes by the outline's size" {
  expect refusal([box(0.0, 1.0, 1.0, 2.0).map(point => point + 1e-11)])
    is some((0, :touches_outline(3, _)))
  expect refusal([box(0.0, 1.0, 1.0, 2.0).map(point => point + 5e-11)]) is none
  expect refusal([box(1.0, 1.0, 2.0, 1.0 + 1e-11)]) == (0, :malformed(:empty_edge(5)))
  expect refusal([outline([(1, 1), (2, 1), (1.5, 1.0 + 1e-11)])])
    is some((0, :malformed(:edges_touch(4, _))))
}

test "a hole is outside however far off or vast it is" {
  (size, far) = (each(1e-300, 20.0), each(1e3, 1e17, 1e90, 1e200, 1e307))
  hole = each(box(far, far, 2.0 * far, 2.0 * far), box(-far, -far, far, far))
  expect refusal([hole], size) == (0, :outside_outline)
}

// Whether two edges have any point in common.
fn do_meet(a: GridPoint, b: GridPoint, c: GridPoint, d: GridPoint) -> Bool {
  (side(a, b, c) * side(a, b, d) < 0 and side(c, d, a) * side(c, d, b) < 0)
    or lies_on(a, b, c)
    or lies_on(a, b, d)
    or lies_on(c, d, a)
    or lies_on(c, d, b)
}

fn do_triangles_meet(first: [GridPoint], second: [GridPoint]) -> Bool {
  [0, 1, 2].any(i => [0, 1, 2].any(j => {
    do_meet(first[i], first[(i + 1) % 3], second[j], second[(j + 1) % 3])
  }))
}

fn is_in_triangle(triangle: [GridPoint], spot: GridPoint) -> Bool {
  [0, 1, 2].sum(at => side(triangle[at], triangle[(at + 1) % 3], spot)).abs() == 3
}

test "holes are accepted exactly when they're inside the outline and clear of all else" (
  seed: u32,
) {
  var rng = random.new(seed)
  walls: List<GridPoint> = [(0, 0), (14, 1), (1, 14)]
  for _ in 0..20 {
    holes = List.filled_by(2, _ => {
      (x, y, size) = (rng.below(7), rng.below(7), rng.between(2, 7))
      List.filled_by(3, _ => (x + rng.below(size), y + rng.below(size)))
    })

    is_well_placed = not do_triangles_meet(holes[0], holes[1]) and [0, 1].all(at => {
      is_simple(holes[at])
        and holes[at].all(point => is_in_triangle(walls, point))
        and not is_in_triangle(holes[1 - at], holes[at][0])
    })

    rings = ([walls] + holes).map(ring => ring.map(((x, y)) => vec2(F64(x) / 10.0, F64(y) / 10.0)))
    is_accepted = (Polygon.with_holes(rings[0], rings[1..]).points.size == 9) catch _ { false }
    expect is_accepted == is_well_placed
  }
}
