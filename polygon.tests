import ./shapes { outline, rectangle }

test "either winding gives edges with the inside on their left" {
  points = rectangle(4.0, 2.0)
  polygon = Polygon.of(if each(false, true) { points.reversed() } else { points })
  middle = (polygon.edges[0].start + polygon.edges[2].start) / 2.0
  expect polygon.edges.all(edge => edge.depth_of(middle) > 0.0)
  expect polygon.edges.map(edge => polygon.frame.caller_point(edge.start)) == polygon.points
}

test "a polygon of any size is about one unit across in standard form" {
  size = each(1e-300, 1.0, 1e300)
  expect 0.5 <= Polygon.of(rectangle(size, size)).edges[0].end.x < 1.0
}

test "the first point may be repeated at the end" {
  points = rectangle(4.0, 2.0)
  expect Polygon.of(points + [points[0]]).points == points
}

test "points that make no polygon are refused" {
  expect Polygon.of([]) fails :too_few_points
  expect Polygon.of(outline([(0, 0), (1, 0), (0, 0)])) fails :too_few_points
  expect Polygon.of(outline([(0, 0), (1, F64.nan()), (0, 1)])) fails :not_finite(1)
  expect Polygon.of(outline([(0, 0), (1, 0), (0, F64.infinity())])) fails :not_finite(2)
  expect Polygon.of(outline([(-1e308, 0), (1e308, 0), (0, 1e308)])) fails :too_large
  expect Polygon.of(outline([(0, 0), (1, 0), (1, 0), (0, 1)])) fails :empty_edge(1)
}

test "a polygon that crosses, touches or folds back on itself is refused" {
  expect Polygon.of(outline([(0, 0), (2, 2), (2, 0), (0, 2)])) fails :edges_touch(0, 2)
  expect Polygon.of(outline([(0, 0), (4, 0), (4, 3), (2, 0), (0, 3)])) fails :edges_touch(0, 3)
  expect Polygon.of(outline([(0, 0), (1, 0), (2, 0)])) fails :edges_touch(0, 2)
}

test "parts of an outline touch if they're within about 1e-12 of its size" {
  (scale, (gap, is_accepted)) = (each(1e-9, 1.0, 1e9), each((0.9e-12, false), (2.1e-12, true)))
  notched = outline([(0, 0), (1, 0), (1, 1), (0.5, gap), (0, 1)]).map(point => point * scale)
  expect ((Polygon.of(notched).points == notched) catch _ { false }) == is_accepted
}

type Coordinate = Int where 0 <= it <= 4
type GridPoint = (Int, Int)

fn side(a: GridPoint, b: GridPoint, c: GridPoint) -> Int {
  ((b.0 - a.0) * (c.1 - a.1) - (b.1 - a.1) * (c.0 - a.0)).sign()
}

fn lies_on(a: GridPoint, b: GridPoint, c: GridPoint) -> Bool {
  side(a, b, c) == 0 and (a.0 - c.0) * (b.0 - c.0) + (a.1 - c.1) * (b.1 - c.1) <= 0
}

// Compares every pair of edges, in exact arithmetic.
fn is_simple(points: [GridPoint]) -> Bool {
  count = points.size
  for i in 0..count {
    (a, b) = (points[i], points[(i + 1) % count])
    for j in 0..count {
      (c, d) = (points[j], points[(j + 1) % count])
      if j != i and j != (i + 1) % count and lies_on(a, b, c) { return false }
      if side(a, b, c) * side(a, b, d) < 0 and side(c, d, a) * side(c, d, b) < 0 { return false }
    }
  }

  true
}

test "a polygon is accepted exactly when it's simple" (all: [(Coordinate, Coordinate); 7]) {
  points = all[..each(3..8)].map(((x, y)) => (Int(x), Int(y)))

  // Tenths aren't exact in binary, so points that should be in line are a little out of it.
  tenths = points.map(((x, y)) => vec2(F64(x) / 10.0, F64(y) / 10.0))
  is_accepted = (Polygon.of(tenths + [tenths[0]]).points.size == points.size) catch _ { false }
  expect is_accepted == is_simple(points)
}
