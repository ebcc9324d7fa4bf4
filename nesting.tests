import ./shapes { box, numbered, outline, rectangle }

fn kept(outlines: [List<Point>]) -> List<List<Point>> {
  var gauge = Gauge.of(rectangle(8.0, 8.0), is_clockwise: false)
  gauge.allow_for_hole(rectangle(1.0, 1.0))
  only_boundaries(outlines.map(points => numbered(points)), gauge).map(boundary => boundary.points)
}

test "a piece that lies on another is dropped, even if they share a corner or a side" {
  square = rectangle(4.0, 4.0)
  sliver = each(
    outline([(1, 1), (2, 1), (2, 2)]),
    outline([(0, 0), (2, 1), (1, 2)]),
    outline([(4, 1), (4, 3), (3, 2)]),
    outline([(4, 3), (4, 4), (3, 4)]),
  )

  expect kept([square, sliver]) == [square] and kept([sliver, square]) == [square]
}

test "a piece in another's bay is kept, even if they share a side" {
  ell = outline([(0, 0), (8, 0), (8, 4), (4, 4), (4, 8), (0, 8)])
  sliver = each(outline([(5, 5), (6, 5), (6, 6)]), outline([(4, 4), (5, 4), (4, 5)]))
  expect kept([ell, sliver]) == [ell, sliver]
}

test "an island in a hole is kept, and a hole in no piece or in another hole is dropped" {
  (walls, hole, island) =
    (rectangle(8.0, 8.0), box(1.0, 1.0, 7.0, 7.0).reversed(), box(2.0, 2.0, 6.0, 6.0))
  expect kept([island, walls, hole]) == [island, walls, hole]
  expect kept([hole]).is_empty()
  expect kept([walls, hole, island.reversed()]) == [walls, hole]
}

test "a piece that has no width left never fills its hole" {
  (walls, island) = (box(1.0, 1.0, 7.0, 7.0), box(3.0, 3.0, 4.0, 4.0))
  (width, is_left) = each((1e-14, true), (0.0, true), (-1e-14, false), (-0.1, false))
  hole = box(1.0 + width, 1.0 + width, 7.0 - width, 7.0 - width).reversed()
  expect kept([walls, hole, island]) == if is_left { [walls, hole, island] } else { [island] }
}

test "a piece that has no width left doesn't fill its hole, though it has a long spur" {
  spurred = outline([(1, 1), (2, 1), (2, 1.5), (8, 1.5), (2, 1.5), (2, 2), (1, 2)])
  expect kept([spurred, box(1.0, 1.0, 2.0, 2.0 + 1e-14).reversed()]).is_empty()
}
