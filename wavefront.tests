import ./shapes { outline, rectangle, regular, turned }

// The events as (x, y, depth), in the caller's coordinates, rounded and sorted.
fn events_of(points: [Point], tolerance: F64 = 1e-9) -> List<(F64, F64, F64)> {
  shape = Polygon.of(points)
  tracks = shrink(shape, shape.frame.standard_length(tolerance))
  events = tracks.nodes[points.size..].map(node => {
    point = shape.frame.caller_point(node.point)
    (point.x.round_to(6), point.y.round_to(6), shape.frame.caller_length(node.depth).round_to(6))
  })

  events.sorted_by(((x, y, _)) => (x, y))
}

test "a triangle shrinks to the center of its inscribed circle" {
  expect events_of(outline([(0, 0), (4, 0), (0, 3)])) == [(1, 1, 1)]
}

test "a square has one peak, and a rectangle has a ridge" {
  expect events_of(rectangle(2.0, 2.0)) == [(1, 1, 1)]
  expect events_of(rectangle(5.0, 2.0)) == [(1, 1, 1), (4, 1, 1)]
}

test "a regular polygon has one peak, however it's turned" {
  expect events_of(turned(regular(each(3, 4, 5, 6, 12, 360)), each(0.0, 0.1, 2.0))).size == 1
}

test "the tolerance decides whether a short ridge is a peak" {
  expect events_of(rectangle(2.01, 2.0), tolerance: 0.01).size == 1
  expect events_of(rectangle(2.01, 2.0), tolerance: 0.004).size == 2
}

test "a point in the middle of a straight wall moves straight in" {
  points = outline([(0, 0), (3, 0), (6, 0), (6, 2), (0, 2)])
  expect events_of(points) == [(1, 1, 1), (3, 1, 1), (5, 1, 1)]
}
