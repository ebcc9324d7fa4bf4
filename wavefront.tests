import ./shapes { box, cross, dumbbell, large_moat, outline, rectangle, regular, star, turned }

// The events as (x, y, depth), in the caller's coordinates, rounded and sorted.
fn events_of(
  points: [Point],
  tolerance: F64 = 1e-9,
  holes: [List<Point>] = [],
) -> List<(F64, F64, F64)> {
  shape = Polygon.with_holes(points, holes)
  tracks = shrink(shape, shape.frame.standard_length(tolerance))
  events = tracks.nodes[shape.points.size..].map(node => {
    point = shape.frame.caller_point(node.point)
    (point.x.round_to(6), point.y.round_to(6), shape.frame.caller_length(node.depth).round_to(6))
  })

  events.sorted_by(((x, y, _)) => (x, y))
}

test "a triangle shrinks to the center of its inscribed circle" {
  expect events_of(outline([(0, 0), (4, 0), (0, 3)])) == [(1, 1, 1)]
}

test "a square has one peak, and a rectangle has a ridge" {
  expect events_of(rectangle(2.0, 2.0)) == [(1, 1, 1)]
  expect events_of(rectangle(5.0, 2.0)) == [(1, 1, 1), (4, 1, 1)]
}

test "a regular polygon has one peak, however it's turned" {
  expect events_of(turned(regular(each(3, 4, 5, 6, 12, 360)), each(0.0, 0.1, 2.0))).size == 1
}

test "the tolerance decides whether a short ridge is a peak" {
  expect events_of(rectangle(2.01, 2.0), tolerance: 0.01).size == 1
  expect events_of(rectangle(2.01, 2.0), tolerance: 0.004).size == 2
}

test "a point in the middle of a straight wall moves straight in" {
  points = outline([(0, 0), (3, 0), (6, 0), (6, 2), (0, 2)])
  expect events_of(points) == [(1, 1, 1), (3, 1, 1), (5, 1, 1)]
}

test "an inward corner splits the shape in two" {
  // The notch's sides have a slope of 3 in 4, so its tip moves down at 5/4.
  points = outline([(0, 0), (16, 0), (16, 8.25), (8, 2.25), (0, 8.25)])
  expect events_of(points) == [(2.75, 2.75, 2.75), (8, 1, 1), (13.25, 2.75, 2.75)]
}

test "walls that meet face to face leave a level ridge" {
  expect events_of(dumbbell()) == [(2, 2, 2), (3, 2, 1), (9, 2, 1), (10, 2, 2)]
}

test "inward corners that meet are one event" {
  expect events_of(cross()) == [(-2, 0, 1), (0, -2, 1), (0, 0, 1), (0, 2, 1), (2, 0, 1)]
  expect events_of(turned(cross(), each(0.1, 1.0))).size == 5
  expect events_of(star(each(3, 5, 40), each(0.01, 0.4))).size == 1
}

test "a wall is straight again once a bay in it has closed" {
  points = outline([(0, 0), (9, 0), (9, -2), (11, -2), (11, 0), (20, 0), (20, 8), (0, 8)])
  expect events_of(points) == [(4, 4, 4), (10, -1, 1), (10, 1, 1), (10, 4, 4), (16, 4, 4)]
}

test "a courtyard meets its walls all round at once" {
  court = box(6.0, 6.0, 14.0, 14.0)
  expect events_of(rectangle(20.0, 20.0), holes: [each(court, court.reversed())])
    == [(3, 3, 3), (3, 17, 3), (17, 3, 3), (17, 17, 3)]
}

test "a hole opens into the outline, and then splits the shape" {
  events = events_of(rectangle(20.0, 12.0), holes: [outline([(10, 2), (7, 5), (10, 8), (13, 5)])])
  expect events.size == 8
  expect events.min_by(event => event.2) == (10, 0.828427, 0.828427)
  expect events.map(event => event.2).max() == 4.100505
}

test "four holes that meet at a point are one event" {
  holes = [(1.0, 1.0), (3.0, 3.0), (1.0, 3.0), (3.0, 1.0)].map(((x, y)) => {
    box(x, y, x + 1.0, y + 1.0)
  })

  angle = each(0.0, 0.3)
  events =
    events_of(turned(rectangle(5.0, 5.0), angle), holes: holes.map(hole => turned(hole, angle)))
  expect events.size == 9 and events.all(event => event.2 == 0.5)
}

test "a hole that's in an island stays with it" {
  moat = large_moat(gap: 1.0)
  events = events_of(rectangle(40.0, 40.0), holes: [box(19.0, 19.0, 21.0, 21.0), moat])
  expect [(16.5, 16.5), (16.5, 23.5), (23.5, 16.5), (23.5, 23.5)].all(
    ((x, y)) => events.has((x, y, 2.5))
  )
}
