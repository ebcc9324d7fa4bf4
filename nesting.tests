import ./shapes { outline, rectangle }

fn piece_of(points: [Point]) -> Outline {
  Outline { points, edges: List.filled_by(points.size, at => at) }
}

fn kept(pieces: [List<Point>]) -> List<List<Point>> {
  gauge = Gauge.of(rectangle(8.0, 8.0), is_clockwise: false)
  uncovered(pieces.map(points => piece_of(points)), gauge).map(piece => piece.points)
}

test "a piece that lies on another is dropped, even if they share a corner or a side" {
  square = rectangle(4.0, 4.0)
  sliver = each(
    outline([(1, 1), (2, 1), (2, 2)]),
    outline([(0, 0), (2, 1), (1, 2)]),
    outline([(4, 1), (4, 3), (3, 2)]),
    outline([(4, 3), (4, 4), (3, 4)]),
  )

  expect kept([square, sliver]) == [square] and kept([sliver, square]) == [square]
}

test "a piece in another's bay is kept, even if they share a side" {
  ell = outline([(0, 0), (8, 0), (8, 4), (4, 4), (4, 8), (0, 8)])
  sliver = each(outline([(5, 5), (6, 5), (6, 6)]), outline([(4, 4), (5, 4), (4, 5)]))
  expect kept([ell, sliver]) == [ell, sliver]
}
